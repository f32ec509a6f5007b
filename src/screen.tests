// The claims stop at the replayed card. These tests read the figures back off the screen, for any
// entries, and check that they're the card's and that they add up.
import extra/term_ui as ui
import ./app { App }
import ./book { Book, Innings }
import ./delivery { Delivery, Dismissal, How, Kind, Player, Runs }
import ./entry { Event }
import ./order { Place }
import ./side { Name }
import ./view
import ./wording

// Only a few players are named, so that most dismissals are of someone who comes in.
type FewPlayers = Int where 0 <= it <= 3

type Step {
  kind: Kind,
  runs: Runs,
  bowler: FewPlayers,
  wicket: (How, FewPlayers)?,
  event_after: Event?,
}

type Steps = List<Step> where it.size <= 30
type Play { steps: Steps, swap: (Place, Place) }

// A player's name is one word, which is H or A and then a letter for their place on the team sheet.
fn name_of(innings: Innings, player: Int) -> Text {
  (if innings is :first { "H" } else { "A" }) + "abcdefghijk"[player..player + 1]
}

fn match_of(first: Play, chase: Play, shown: Innings) -> App {
  var scorebook = Book.new(2)
  for (innings, play) in [(Innings.first, first), (Innings.chase, chase)] {
    edit side = scorebook.side(innings)
    for player, edit name in side.players { name = name_of(innings, player) }
    side.order.swap(play.swap.0, play.swap.1)
    for step in play.steps {
      dismissal =
        step.wicket.map(((how, place)) => Dismissal { how, batter: side.order.players[place] })
      side.insert(side.entries.size, :ball(Delivery {
        kind: step.kind,
        runs: step.runs,
        bowler: step.bowler,
        dismissal,
      }))

      if step.event_after is some(event) { side.insert(side.entries.size, :event(event)) }
    }
  }

  var state = App.new(scorebook)
  state.show_innings(shown)
  state
}

fn screen_of(take state: App, columns: Int) -> Text {
  var session = ui.Session.new((columns, 70))
  session.render((edit provider) => with ui.View = edit provider { view.show(edit state) }).text()
}

// Returns the words of each row of a panel. The table is panel 0, and the scorecard is panel 1.
fn rows_of(screen: Str, panel: Int) -> List<List<Text>> {
  inside = screen.lines().filter_map(row => row.split_text("│").get(1 + 2 * panel))
  inside.map(row => row.words().map(word => Text(word))).filter(words => not words.is_empty())
}

fn number(word: Str) -> Int { word.to_int() else panic("{word} isn't a number") }

// Returns the row that starts with this name, whatever its mark.
fn row_for(rows: [List<Text>], name: Str) -> List<Text>? {
  rows.first_where(row => row[0].trim_suffix("*").trim_suffix("!") == name)
}

// Returns the batters who have rows, from the top down.
fn batters_listed(rows: [List<Text>], innings: Innings) -> List<Player> {
  names = List.filled_by(11, player => name_of(innings, player))
  rows.filter_map(row => names.find(row[0].trim_suffix("*").trim_suffix("!"))).map(at => Player(at))
}

test "the scorecard beside the table has the card's figures, and they add up to the total" (
  first: Play,
  chase: Play,
  shown: Innings,
) {
  state = match_of(first, chase, shown)
  card = state.card()
  screen = screen_of(state, 80)
  rows = rows_of(screen, 1)

  var sum = number((row_for(rows, "Extras") else panic("no extras"))[1])
  for player in 0..11 {
    if row_for(rows, name_of(shown, player)) is some(row) {
      expect row[1..] == ["{card.batting[player].runs}", "({card.batting[player].balls})"]
      sum += number(row[1])
    }

    figures = card.bowling[player]
    overs = "{figures.balls / 6}.{figures.balls % 6}"
    expect (row_for(rows, name_of(shown.other(), player)).map(row => row[1]) else "0.0-0-0-0")
      == "{overs}-{figures.maidens}-{figures.runs}-{figures.wickets}"
  }

  expect batters_listed(rows, shown) == card.lineup.appeared
  expect screen.lines()[0].contains(" {state.batters().name} {sum}/{card.wickets} (")
}

// Checks one innings' rows of a full scorecard.
fn expect_full_card(rows: [List<Text>], state: App, innings: Innings) {
  card = state.book.replay().of(innings)
  extras = row_for(rows, "Extras") else panic("no extras")
  kinds = card.extras
  penalties = if kinds.penalties == 0 { "" } else { ", pen {kinds.penalties}" }
  expect extras[1..extras.size - 1].join(" ")
    == "b {kinds.byes}, lb {kinds.leg_byes}, w {kinds.wides}, nb {kinds.no_balls}{penalties}"

  var sum = number(extras[extras.size - 1])
  for player in 0..11 {
    if row_for(rows, name_of(innings, player)) is some(row) {
      batter = card.batting[player]
      numbers = row.last_items(4).map(word => number(word))
      expect numbers == [batter.runs, batter.balls, batter.fours, batter.sixes].map(n => Int(n))
      is_hurt = card.lineup.roster.standings[player] is :hurt
      expect (row[1..3] == ["retired", "hurt"]) == is_hurt
      expect (row[1] == "not" or is_hurt) == card.cells.all(cell => cell.out != Player(player))
      sum += numbers[0]
    }

    bowler = card.bowling[player]
    figures = row_for(rows, name_of(innings.other(), player)).map(row => row[1..].join(" "))
    expect (figures else "0.0 0 0 0")
      == "{bowler.balls / 6}.{bowler.balls % 6} {bowler.maidens} {bowler.runs} {bowler.wickets}"
  }

  expect batters_listed(rows, innings) == card.lineup.appeared
  total = row_for(rows, "Total") else panic("no total")
  expect number(total[5]) == sum and sum == card.total and number(total[1]) == card.wickets
}

test "the full scorecard has the card's figures, on a wide terminal and on its own screen" (
  first: Play,
  chase: Play,
  shown: Innings,
) {
  var state = match_of(first, chase, shown)
  expect_full_card(rows_of(screen_of(state, 140), 1), state, shown)

  state.toggle(:scorecard)
  rows = rows_of(screen_of(state, 80), 0)
  chase_at = rows.find_where(row => row[0] == "Away") else rows.size
  expect_full_card(rows[..chase_at], state, :first)
  if not chase.steps.is_empty() { expect_full_card(rows[chase_at..], state, :chase) }
}

test "the table shows every entry in order, with its flag and its batter" (
  first: Play,
  chase: Play,
  shown: Innings,
) {
  state = match_of(first, chase, shown)
  card = state.card()

  // At this width, the cells and the names under them are in columns 15 to 42 of the panel.
  var cells = List<Text>(), batters = List<Text>(), sum = 0
  for row in screen_of(state, 80).lines().filter_map(row => row.split_text("│").get(1)) {
    characters = row.char_list()
    for word in characters[15..43].map(character => "{character}").join("").words() {
      if word.starts_with(name_of(shown, 0)[..1]) { batters.push(word) } else { cells.push(word) }
    }

    if row.trim().words().last()?.strip_prefix("+") is some(runs) { sum += number(runs) }
  }

  typed =
    card.cells.map(cell => wording.symbol(cell.entry) + if cell.problem is none { "" } else { "!" })
  expect cells == typed + [if card.is_over() { "end" } else { "_" }]

  var strikers = card.cells.filter_map(cell => match cell.entry {
    :ball(_) if cell.counts() => cell.crease.striker
    :event(:leaving(leaving)) => leaving.batter
    :event(:came_in(batter)) => batter
    else => none
  })

  if not card.is_over() { strikers.push(card.lineup.crease.striker) }
  expect batters == strikers.map(striker => name_of(shown, striker))
  expect sum == card.total
}

type Blows = Int where 0 <= it <= 280

// Both sides hit this many sixes and are then bowled out, which makes the widest score for it.
test "whatever the teams are called, a 50-over match's scores and target fit in 80 columns" (
  name: Name,
  sixes: Blows,
) {
  var scorebook = Book.new(50)
  for innings in Innings.all {
    edit side = scorebook.side(innings)
    side.name = name + "x".repeat(each(0, 20))
    for at in 0..sixes {
      side.insert(at, :ball(Delivery { kind: :fair, runs: 6, bowler: 0 }))
    }

    for batter in 1..=10 {
      dismissal = Dismissal { how: :run_out, batter: Player(batter) }
      side.insert(sixes + batter - 1, :ball(Delivery {
        kind: :fair,
        runs: 0,
        bowler: 0,
        dismissal,
      }))
    }
  }

  top = Text(screen_of(App.new(scorebook), 80).lines()[0])
  expect top.count(" {6 * sixes}/10 (") == 2 and top.trim().ends_with("Target {6 * sixes + 1}")
}
