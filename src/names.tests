// Some of these lay out an innings in which everyone bats and bowls, and read each player's name
// back from every place that shortens it. The rest shorten a side's names directly.
import ./app { App }
import ./book { Book }
import ./delivery { Delivery, Dismissal }
import ./line { Line }
import ./over_table
import ./scorecard

table Given | text: Str {
  no_name   | ""
  rohit     | "Rohit "
  rahul     | "Rahul "
  keeper    | "†Kumar "
  very_long | "Warnakulasuriya Patabendige "
}

// The last three are what a shortened name might look like.
table Family | text: Str {
  sharma     | "Sharma"
  shaw       | "Shaw"
  long       | "Sivaramakrishnan"
  longer     | "Sivaramakrishnanan"
  wide       | "山田太郎山田太郎"
  wider      | "山田太郎山田次郎"
  short      | "Li"
  initialed  | "RSh"
  numbered   | "R#1"
  number     | "#10"
}

data Person { given: Given, family: Family, is_captain: Bool, goes_by: Family? }

fn Person.name(self) -> Text {
  "{@given.text}{@family.text}{if @is_captain { " (c)" } else { "" }}"
}

// Both sides have these names. Each player faces the first ball of one over, which their namesake
// bowls. Some overs cost more, since a bowler's figures take room from their name.
fn innings_of(people: [Person; 11]) -> App {
  var scorebook = Book.new(20)
  for player, person in people {
    scorebook.first.players[player] = person.name()
    scorebook.chase.players[player] = person.name()
    if person.goes_by is some(short_name) {
      scorebook.first.short_names[player] = Text(short_name.text)
      scorebook.chase.short_names[player] = Text(short_name.text)
    }

    for ball in 0..6 {
      is_out = ball == 0 and player < 9
      scorebook.first.insert(player * 6 + ball, :ball(Delivery {
        kind: :fair,
        runs: if ball > 0 and player % 2 == 0 { 6 } else { 0 },
        bowler: player,
        dismissal: if is_out { Dismissal { how: :bowled, batter: player } } else { none },
      }))
    }
  }

  App.new(scorebook)
}

fn pieces(row: Line) -> List<Text> {
  row.runs.filter(run => not run.text.is_blank()).map(run => Text(run.text.trim()))
}

// Returns what a row says before this many figures, without a batter's mark.
fn before_figures(row: Line, figures: Size) -> Text {
  words = pieces(row)[0].words().list()
  words[..words.size - figures].join(" ").trim_suffix("*")
}

fn name_column(row: Line) -> Text {
  tui.truncate(pieces(row)[0], 18).trim_suffix("…").trim().trim_suffix("*")
}

fn bowled_by(row: Line) -> Text {
  before_figures(row, 4).cut_text(" b ").1 else panic("not bowled")
}

// Returns a list for each place, with the names in the order of the team sheet.
fn names_shown(state: App) -> List<List<Text>> {
  card = state.card()
  overs = over_table.lines(state, card, 100, 30)[..22].chunks(2).map(pair => copy pair)
  summary = scorecard.summary(card, state.batters(), state.fielders(), 30)
  full = scorecard.full(card, state.batters(), state.fielders())
  [
    overs.map(pair => pieces(pair[0])[1]),
    overs.map(pair => pieces(pair[1])[0]),
    summary[..11].map(row => before_figures(row, 2)),
    summary.last_items(11).map(row => before_figures(row, 1)),
    full[1..12].map(row => name_column(row)),
    full[1..10].map(row => bowled_by(row)),
    full.last_items(11).map(row => before_figures(row, 4)),
  ]
}

test "no two of a side look the same anywhere, and a shared surname is never alone" (
  people: [Person; 11],
) {
  for shown in names_shown(innings_of(people)) {
    for player, name in shown {
      person = people[player]
      for other in 0..shown.size {
        if people[other] != person { expect shown[other] != name }
      }

      is_shared = people.count(other => other.family == person.family) > 1
      if is_shared and person.given is not :no_name and person.goes_by != person.family {
        expect name != person.family.text or name.ends_with("#{player + 1}")
      }
    }
  }
}

// These are few, so that one player's short name is often what another's name is shortened to.
table Word  | text: Str {
  khan      | "Khan"
  initialed | "A Khan"
  numbered  | "Khan#1"
  long      | "Sivaramakrishnan"
}

// What a bowler bowls after their first over, and so how much room their figures leave on the card.
table Spell   | maidens: Int | wides: Int {
  brief       | 0            | 0
  costly      | 0            | 1
  very_costly | 0            | 10
  long        | 9            | 10
  marathon    | 10           | 100
}

type NameLength = Int where 0 <= it <= 9

data Bowler { first_name: NameLength, surname: Word, goes_by: Word?, spell: Spell }

fn Bowler.name(self) -> Text { "{"A".repeat(@first_name)} {@surname.text}".trim() }

// Each bowls one over that starts with a wicket, and then they each bowl their spell.
fn innings_against(bowlers: [Bowler; 4]) -> App {
  var scorebook = Book.new(50), balls = List<Delivery>()
  for at, person in bowlers {
    scorebook.chase.players[at] = person.name()
    scorebook.chase.short_names[at] = person.goes_by.map(word => side.Name(word.text))
    dot = Delivery { kind: :fair, runs: 0, bowler: Player(at) }
    balls.push(Delivery { ..dot, dismissal: Dismissal { how: :bowled, batter: Player(at) } })
    balls.grow_by(5, dot)
  }

  for at, person in bowlers {
    balls.grow_by(person.spell.maidens * 6, Delivery { kind: :fair, runs: 0, bowler: Player(at) })
    balls.grow_by(person.spell.wides, Delivery { kind: :wide, runs: 9, bowler: Player(at) })
  }

  for at, ball in balls { scorebook.first.insert(at, :ball(ball)) }
  App { book: scorebook }
}

test "no two bowlers look the same on either scorecard, or between one and the overs" (
  bowlers: [Bowler; 4],
) {
  state = innings_against(bowlers)
  card = state.card()
  overs = over_table.lines(state, card, 100, 8).chunks(2).map(pair => pieces(pair[0])[1])
  summary = scorecard.summary(card, state.batters(), state.fielders(), 30)
  full = scorecard.full(card, state.batters(), state.fielders())
  places = [
    overs,
    summary.last_items(4).map(row => before_figures(row, 1)),
    full[1..5].map(row => bowled_by(row)),
    full.last_items(4).map(row => before_figures(row, 4)),
  ]

  var owners = Map<Text, Int>()
  for shown in places {
    for player, name in shown { expect owners.get_or_insert(name, player) == player }
  }
}

fn within(team: Side, room: Size) -> List<Text> { fit_alone(team, Listing.of(:surname, room)) }

fn cut_to(team: Side, room: Size) -> List<Text> { fit_alone(team, Listing.of(:whole_name, room)) }

fn side_with(given: [Text]) -> Side {
  var team = Side.new("Home")
  for player, name in given { team.players[player] = name }
  team
}

test "a name that's like no other is shortened by itself, whoever else is told apart" {
  team =
    side_with(["Heather Knight", "Jo Root", "Rohit Sharma", "Rahul Sharma", "Sivaramakrishnan"])
  expect under_cells(team) == ["Kni", "Roo", "R#3", "R#4", "Siv", "6", "7", "8", "9", "10", "11"]
  expect within(team, 9)[..5] == ["Knight", "Jo Root", "R Sharm#3", "R Sharm#4", "Sivarama…"]
}

test "a surname is shared whatever its case, and whatever note is joined to it" {
  team = side_with(["Mitchell Marsh", "Shaun {each("MARSH", "Marsh†", "Marsh(c)")}"])
  expect within(team, 9)[0] == "M Marsh" and under_cells(team)[0] == "MMa"
}

test "names that differ only in what can't be seen are numbered" {
  team = side_with(["Zoë Li", each("Zoe\u{308} Li", "Zoë  Li", "Zoë Li\u{200b}", "Zoë Li*")])
  expect cut_to(team, 16)[0] == "Zoë Li#1" and cut_to(team, 16)[1].ends_with("#2")
}

type Columns = Int where 3 <= it <= 17

test "any names are told apart within the room that there is" (
  players: [side.Name; 11],
  short_names: [side.Name?; 11],
  columns: Columns,
) {
  var team = side_with(players)
  if each(false, true) { team.short_names = short_names }
  for shown in [within(team, columns), cut_to(team, columns)] {
    expect Set.of(shown).size == 11 and shown.all(name => tui.display_width(name) <= columns)
  }

  expect Set.of(under_cells(team)).size == 11
}

fn side_going_by(given: [(Text, Text)]) -> Side {
  var team = side_with(given.map(((name, _)) => name))
  for player, (_, short_name) in given { team.short_names[player] = side.Name.of(short_name) }
  team
}

test "a short name is used only once the name doesn't fit, and is cut only once it doesn't" {
  team = side_going_by([("Shakib Al Hasan", "Shakib (c)")])
  (columns, shown) =
    each((15, "Shakib Al Hasan"), (14, "Shakib (c)"), (10, "Shakib (c)"), (9, "Shakib (…"))
  expect within(team, columns)[0] == shown and cut_to(team, columns)[0] == shown
}

test "under a cell, a short name has three characters that aren't spaces, even if the name fits" {
  (short_name, shown) =
    each(("A B de V", "ABd"), ("d\u{a0}K", "dK"), ("Zoe\u{308}y", "Zoe\u{308}"), ("O'K", "O'K"))
  expect under_cells(side_going_by([("Li", short_name)]))[0] == shown
}

test "a player keeps their initial when their namesake gets a short name" {
  team = side_going_by([("Mitchell Marsh", "Bison"), ("Shaun Marsh", "")])
  expect within(team, 9)[..2] == ["Bison", "S Marsh"] and under_cells(team)[..2] == ["Bis", "SMa"]
}

test "a surname that looks like another's short name takes an initial, where that's shown" {
  team = side_going_by([("MS Dhoni", "Mahi"), ("Gurpreet Mahi", "")])
  expect under_cells(team)[..2] == ["Mah", "GMa"]
  expect within(team, 7)[..2] == ["Mahi", "G Mahi"] and within(team, 8)[..2] == ["MS Dhoni", "Mahi"]
}

test "short names that look alike are numbered" {
  team = side_going_by([
    ("Rassie van der Dussen", "van der Dussen"),
    ("Roelof van der Merwe", "van der Merwe"),
  ])
  expect under_cells(team)[..2] == ["v#1", "v#2"]
    and within(team, 9)[..2] == ["van der#1", "van der#2"]
  expect within(team, 11)[..2] == ["van der Du…", "van der Me…"]
}

test "two batters look different on the scorecard, though their figures leave them different room" {
  var scorebook = Book.new(2000)
  scorebook.first = side_going_by([("Hasan Ahmed", "Hasan"), ("Shakib Al Hasan", "")])
  for at in 0..2000 {
    scorebook.first.insert(at, :ball(Delivery { kind: :no_ball, runs: 6, bowler: 0 }))
  }

  summary = scorecard.summary(scorebook.replay().first, scorebook.first, scorebook.chase, 30)
  expect summary[..2].map(row => pieces(row)[0].words().list().join(" "))
    == ["Hasan* 12000(2000)", "S Hasan 0 (0)"]
}

// What a team sheet puts beside a name.
table Note | text: Str {
  captain  | "(c)"
  keeper   | "(wk)"
  both     | "(c & wk)"
  dagger   | "†"
  star     | "*"
}

type Notes = List<Note> where it.size <= 3

test "whatever notes stand around a name, it's shortened to its surname" (
  before: Notes,
  after: Notes,
) {
  (first, last) =
    each(("Nat", "Sciver-Brunt"), ("Kevin", "O'Brien"), ("Home", "10"), ("विराट", "कोहली"))
  words = before.map(note => note.text) + [first, last] + after.map(note => note.text)
  expect surname(words.join(" ")) == last
}
