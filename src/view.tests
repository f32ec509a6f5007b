// These are being moved to src/view_tests/, by subject.
import ./book { Innings }
import ./card { Overs }
import ./history
import ./side { Name }
import ./view_tests/typing {
  deliveries_of, down, escape, home, left, maidens, opening, reopened, right, screen_after,
  screen_in, state_after, symbols_after, to_player, type_and_read, type_into, up, yellow_after,
}

test "no ball is added to an innings that's over" {
  state = state_after(maidens(20) + "4")
  expect deliveries_of(state.batters()).size == 120 and state.notice.contains("wasn't entered")
}

test "the largest number of overs can be shown" {
  var state = App.new(Book.new(Int.max_value()))
  expect type_into(edit state, "ok4\tok1").text().contains("need 4 from 55340232221128654841 balls")
}

test "a long name keeps its marks on the scorecard" {
  var state = state_after("")
  state.book.first.players[0] = "Shivnarine Chanderpaul"
  expect type_into(edit state, "").text().contains("Chanderpaul*")
  expect type_into(edit state, "s").text().contains("Shivnarine Chan…*")
  expect type_into(edit state, "sxb{home}n0").text().contains("Chanderpaul!")
  expect type_into(edit state, "s").text().contains("Shivnarine Chan…!")
}

test "a name from a team sheet is shortened to its surname, and not to its (c) or (wk)" {
  var state = state_after("xsa")
  state.book.first.players[0] = "Ben Stokes (c)"
  state.book.chase.players[0] = "Alex Carey (wk)"
  expect type_into(edit state, "").text().contains("││ Stokes ")
  expect type_into(edit state, "s").text().contains("st Carey b Away 11")
}

test "the target fits in 80 columns beside two long names that were both bowled out" {
  var state = App.new(Book.new(20))
  state.book.first.name = "Kolkata Knight Riders"
  state.book.chase.name = "Royal Challengers Bengaluru"
  innings = opening + maidens(10) + "6".repeat(20) + "xb".repeat(10)
  expect type_into(edit state, "{innings}\t{innings}").text().contains("Target 121")
}

test "the banner gives each result, and says when it's provisional" {
  (keys, expected) = each(
    (".....4\tok1xb...", "Target 5 Away need 4 from 1 ball ╭"),
    (".....4\tok.....1", "Target 5 Home won by 3 runs ╭"),
    (".....4\tok.....4", "Target 5 Match tied ╭"),
    (".....4\tokxbxb6", "Target 5 Away won by 8 wickets ╭"),
    ("4\tok6", "Target 5 Away won by 10 wickets Provisional: first innings unfinished ╭"),
  )
  expect screen_after(keys, overs: 1).contains(expected)
}

test "an entry that isn't counted adds no ball to the banner, and no wicket to the scorecard" {
  screen = screen_after("4.....{home}is", overs: 1)
  expect screen.contains("Home 4/0 (1.0)") and not screen.contains("*")
  expect screen_after("xb4xb6xrn0b\r{home}x-s").contains("Wickets fell at 10 │")
}

test "the overs, the team and its players are typed one after another" {
  var state = state_after("t\r50\r Surrey \rRory Burns\r\rOllie Pope\r\x1b")
  expect state.book.overs == 50 and state.book.first.name == "Surrey"
  expect state.book.first.players[..3] == ["Rory Burns", "Home 2", "Ollie Pope"]
  _ = type_into(edit state, "\t{up}\rTom Lammonby\r")
  expect state.book.chase.players[2] == "Tom Lammonby"

  renamed = state_after("\tt{down}\rSomerset\r").book
  expect renamed.first.name == "Home" and renamed.chase.name == "Somerset"
}

test "after the order has changed, a new name goes to the batter on that row" {
  (tab, innings, other) = each(("", Innings.first, "Home 2"), ("\t", Innings.chase, "Away 2"))
  state = state_after("{tab}t{down}{down}+\rRory Burns\r")
  expect state.book.side(innings).players[..2] == ["Rory Burns", other]
  expect state.value_of(:player_name(0)) == other
    and state.value_of(:player_name(1)) == "Rory Burns"
}

test "a number of overs that makes no sense is refused" {
  state = state_after("t\r{each("0", "-1", "ten", "99999999999999999999")}\r")
  expect state.book.overs == 20 and state.notice.contains("whole number")
}

test "changing the batting order moves the runs, and flags a dismissal instead of moving it" {
  state = state_after("4xb6t{down}{down}+")
  card = state.card()
  expect card.batting[1].runs == 4 and card.batting[0].runs == 0 and card.batting[2].runs == 6
  expect card.cells[1].out == 0 and card.cells[1].problem == :dismissal(:not_on_strike)
  expect state.notice == "Home 1 bats at 2. 2 balls changed batter."
}

test "the target is shown once the first innings has ended" {
  expect not screen_after(maidens(19)).contains("Target")
  expect screen_after(maidens(20)).contains("Target 1 Away need 1 from 120 balls")
}

// A match with namesakes on both sides.
fn namesakes(openers: [Name; 2]) -> Book {
  var scorebook = Book.new(20)
  for player, name in openers { scorebook.first.players[player] = name }
  scorebook.first.players[2] = "Travis Head"
  scorebook.chase.players[1] = "Hardik Pandya"
  scorebook.chase.players[2] = "Krunal Pandya"
  scorebook.chase.players[9] = "Suryakumar Yadav"
  scorebook.chase.players[10] = "Kuldeep Yadav"
  scorebook
}

test "two of a side who share a surname are shown with their initials" {
  marshes = namesakes(["Mitchell Marsh", "Shaun Marsh"])
  screen = screen_in(marshes, "1xcb")
  expect screen.contains("│ 1 K Yadav 1 W _ ") and screen.contains("│ MMa SMa Hea +1 │")
  expect screen.contains("││ M Marsh 1 (1)") and screen.contains("││ Kuldeep Yadav 0.2-0-1-1")
  expect screen_in(marshes, "1xcbs").contains("Shaun Marsh c H Pandya b K Yadav")
}

test "two of a side who share a surname and an initial are shown with their places in the order" {
  sharmas = namesakes(["Rohit Sharma", "Rahul Sharma"])
  screen = screen_in(sharmas, "1xcb")
  expect screen.contains("│ R#1 R#2 Hea +1 │")
  expect screen.contains("││ R Sharma#1 1 (1)") and screen.contains("││ R Sharma#2 0 (1)")
  expect screen_in(sharmas, "1xcbs").contains("Rahul Sharma c H Pandya")
  expect screen_in(sharmas, "1t{down}{down}{down}+t").contains("│ R#1 Hea +1 │")
  expect screen_in(sharmas, "t{down}{down}{down}+t1xb1").contains("│ R#1 Hea R#3 R#1 +2 │")
}

test "surnames that only begin alike get initials under a cell, and nowhere else" {
  screen = screen_in(namesakes(["Alyssa Healy (c)", "†Heather Knight"]), "1xcb")
  expect screen.contains("│ AHe Kni THe +1 │") and screen.contains("││ Healy 1 (1)")
}

test "the innings ends when nobody is yet to bat, even with wickets left" {
  keys = "ehs".repeat(10)
  expect screen_after("{keys}4").contains("That ball wasn't entered.")
  expect screen_after(keys).contains("Home 0/0 (0.0)") and screen_after(keys).contains("Target 1")
  expect screen_after("4.....\t{keys}", overs: 1).contains("Home won by 4 runs")
  expect screen_after("4\t{keys}", overs: 1).contains("First innings of 1 over ╭")
}

// Gives a player of the side on show both names on the teams screen, and goes back to the table.
fn name_player(edit state: App, place: Int, name: Str, short_name: Str) {
  _ = type_into(edit state, "{to_player(place)}\r{name}\r" + if place < 11 { escape } else { "" })
  _ = type_into(edit state, "{home}{down.repeat(place + 1)}n{short_name}\r{escape}")
}

fn with_de_kock(place: Int = 1) -> App {
  var state = App.new(Book.new(20))
  name_player(edit state, place, "Quinton de Kock", " de Kock ")
  state
}

test "n asks for a short name, which is trimmed and shown after the name" {
  var state = with_de_kock()
  expect type_and_read(edit state, "t").contains("│ No. 1 Quinton de Kock [de Kock] │")
  expect type_and_read(edit state, "n").contains("Short name for Quinton de Kock")
  expect type_and_read(edit state, "QdK\r").contains("Quinton de Kock [QdK] │ │ No. 2 Home 2 │")
  expect state.typed_short_name is none and state.setup_row == 2
}

test "an empty answer to n removes a short name, and Esc changes nothing" {
  var state = with_de_kock()
  before = state.book
  expect type_and_read(edit state, "tnQdK{escape}").contains("Quinton de Kock [de Kock]")
  expect state.book == before and state.typed_short_name is none
  expect type_and_read(edit state, "n{each("", "  ", "\u{a0}")}\r").contains("Quinton de Kock │")
  expect state.short_name_at(0) is none
}

test "an answer that leaves the short name as it was is no step to undo" {
  expect symbols_after("4{to_player(1)}n\ru") == ""
  expect state_after("{to_player(1)}nQ\rn Q\ru").short_name_at(0) is none
}

test "n asks nothing on a row that isn't a player's, and the line of keys that mentions it fits" {
  keys = "t{each("", down)}"
  expect screen_after("{keys}n") == screen_after(keys)
  expect state_after("{keys}n").kind is :fair and state_after("{keys}n").typed_short_name is none

  var state = state_after("")
  expect type_into(edit state, keys).text().lines()[23]
    == "enter edit  n short  tab other team  - up  + down  escape score  ? keys  q quit"
}

test "a short name goes to the batter on that row, of the side on show" {
  (tab, innings) = each(("", Innings.first), ("\t", Innings.chase))
  scorebook = state_after("{tab}{to_player(1)}+nBurns\r").book
  expect scorebook.side(innings).short_names[..2] == ["Burns", none]
  expect scorebook.side(innings.other()).short_names.all(name => name is none)
}

test "a name that fills its row doesn't hide its short name" {
  var state = App.new(Book.new(20))
  name_player(edit state, 1, "Amunugama ".repeat(8), "Raj")
  expect type_and_read(edit state, "t").contains("… [Raj] │")
}

test "a short name is under a cell and beside the table, and the name is whole where it fits" {
  var state = with_de_kock()
  screen = type_and_read(edit state, "ok4")
  expect screen.contains("│ deK deK +4 │") and screen.contains("││ de Kock* 4 (1)")
  expect screen.contains("0.2 Away 11 to Quinton de Kock ")
  expect type_and_read(edit state, "s").contains("│ Quinton de Kock* not out 4 1 ")
}

test "a bowler and a fielder go by their short names, but are whole in a question" {
  var state = App.new(Book.new(20))
  _ = type_into(edit state, "\t")
  name_player(edit state, 1, "Quinton de Kock", "de Kock")
  name_player(edit state, 11, "Roelof van der Merwe", "vd Merwe")
  question = type_and_read(edit state, "\to")
  expect question.contains("a Quinton de Kock ") and question.contains("k Roelof van der Merwe ")

  screen = type_and_read(edit state, "kxca")
  expect screen.contains("│ 1 vd Merwe W ") and screen.contains("││ vd Merwe 0.1-0-0-1 │")
  full = type_and_read(edit state, "s")
  expect full.contains("│ Home 1 c de Kock b vd Merwe 0 1 ")
    and full.contains("│ vd Merwe 0.1 0 0 1 │")
}

test "a short name that's too long is cut, and one that isn't needed is only under a cell" {
  var state = App.new(Book.new(20))
  name_player(edit state, 1, "Rassie van der Dussen", "van der Dussen")
  name_player(edit state, 2, "MS Dhoni", "Mahi")
  screen = type_and_read(edit state, "ok12")
  expect screen.contains("│ van Mah Mah +3 │")
  expect screen.contains("││ van der Du… 1 (1)") and screen.contains("││ MS Dhoni* 2 (1)")
  full = type_and_read(edit state, "s")
  expect full.contains("│ van der Dussen not out") and full.contains("│ MS Dhoni* not out")
}

test "a short name moves with its player, and stays when their name is retyped" {
  var state = with_de_kock()
  _ = type_into(edit state, "t+\rQuinton de Kock (wk)\r{escape}{escape}ok14")
  if each(false, true) { state = reopened(state) }
  expect type_and_read(edit state, "").contains("│ 2 deK deK +5 │")
  expect type_and_read(edit state, "s").contains("│ de Kock* not out 4 1 ")
  expect type_and_read(edit state, "t")
    .contains("No. 1 Home 2 │ │ No. 2 Quinton de Kock (wk) [de Kock] │")
}

test "removing a short name brings back the surname, and is undone and redone" {
  (keys, cell, beside) = each(("", "Koc", "Kock"), ("u", "deK", "de Kock"), ("ur", "Koc", "Kock"))
  var state = with_de_kock()
  screen = type_and_read(edit state, "ok4tnQdK{escape}n\r{keys}{escape}")
  expect screen.contains("│ {cell} {cell} +4 │") and screen.contains("││ {beside}* 4 (1)")
  expect screen.contains("Home 4/0 (0.1)")
}

test "a batter who's brought in is offered by their whole name, and then goes by their short name" {
  var state = with_de_kock(place: 7)
  question = type_and_read(edit state, "okxb4{home}{right}ei")
  expect ["d Home 4", "g Quinton de Kock", "k Home 11"].all(choice => question.contains(choice))
  expect not question.contains("c Home 3")

  screen = type_and_read(edit state, "g")
  expect screen.contains("│ 1 deK deK deK +4 │") and screen.contains("││ de Kock* 4 (1)")
}

// A new match opens on the teams screen.
fn new_match(overs: Overs = 20) -> App {
  var state = App.new(Book.new(overs))
  state.toggle(:setup)
  state
}

test "naming both teams leaves the scorer in the first innings" {
  var state = new_match()
  teams = type_and_read(edit state, "{down}\rIndia\r{escape}\t{up}\rAustralia\r{escape}")
  expect teams.contains("Batting second") and teams.contains("Team Australia")
  expect type_and_read(edit state, escape).contains("0.1 Home 1 to face")
  expect type_and_read(edit state, "4k")
    .starts_with("India 4/0 (0.1) Australia 0/0 (0.0) First innings of 20 overs ╭")
}

test "a bowler's name is mended, undone and redone without leaving the innings" {
  var state = state_after("12t\t{down.repeat(12)}\rStarc\r")
  expect type_and_read(edit state, escape).contains("0.3 Starc to Home 2")
  expect type_and_read(edit state, "u").contains("0.3 Away 11 to Home 2")
  expect type_and_read(edit state, "r").contains("0.3 Starc to Home 2")
  expect type_and_read(edit state, "4").starts_with("Home 7/0 (0.3) Away 0/0 (0.0)")
}

test "a look at the other team leaves the chase, the cell and a half-typed entry as they were" {
  expect screen_after("444444\tok1t\t{escape}2", overs: 1)
    .starts_with("Home 24/0 (1.0) Away 3/0 (0.2)")
  wide = screen_after("wt\t{escape}0")
  expect wide.starts_with("Home 1/0 (0.0)") and wide.contains("Away 11 wd _")
  expect screen_after("12{home}t\t\t{escape}4").starts_with("Home 6/0 (0.2)")
}

// All that can be done on the teams screen. What Enter's answers mean depends on the row.
table TeamsAction | keys: Str {
  other_team      | "\t"
  row_above       | up
  row_below       | down
  answer_word     | "\rStarc\r"
  answer_number   | "\r20\r"
  answer_nothing  | "\r\r"
  no_answer       | "\r"
  short_name      | "nMo\r"
  no_short_name   | "n\r"
  bat_earlier     | "-"
  bat_later       | "+"
  undo            | "u"
  redo            | "r"
  look_at_keys    | "?t"
}

type TeamsActions = List<TeamsAction> where it.size <= 8
type TopRow = Int where 0 <= it <= 3

test "whatever is done to the teams, scoring goes on where it was, in the same innings" (
  actions: TeamsActions,
  row: TopRow,
  is_chasing: Bool,
  is_correcting: Bool,
) {
  var state = state_after("123\tok1")

  // Undo can reach only changes to the teams, and one of those was made from the other innings.
  state.history = history.History.new()
  _ = type_into(edit state, "{if is_chasing { "\t" } else { "" }}{to_player(1)}+t\t")
  _ = type_into(edit state, "{if is_correcting { home } else { "" }}wt{home}{down.repeat(row)}")

  was = state
  var has_changed = false
  for action in actions {
    _ = type_into(edit state, action.keys)
    if state.typed_setting is not none { _ = type_into(edit state, escape) }
    if state.book != was.book { has_changed = true }
  }

  _ = type_into(edit state, escape)
  expect state.screen is :overs and (state.innings, state.cursor) == (was.innings, was.cursor)
  expect state.kind == if has_changed { :fair } else { :wide }

  for key in ["u", "uuuuuuuu", "r", "rrrrrrrr"] {
    _ = type_into(edit state, key)
    expect state.innings == was.innings
  }
}

test "a half-typed entry outlasts an answer or an undo on the teams screen that changes nothing" {
  keys =
    each("r", "\r\r", "\r20\r", "\rten\r", "{down}\rHome\r", "{down}{down}n\r", "{down}{down}-")
  var state = state_after("wt{keys}")
  if state.typed_setting is not none { _ = type_into(edit state, escape) }
  expect type_and_read(edit state, "{escape}0").starts_with("Home 1/0 (0.0)")
}

test "a change to the other team's order is reported, and turns nothing yellow in this innings" {
  keys = "44\tok444\t{to_player(1)}\t+"
  expect state_after(keys).notice == "Away 1 bats at 2. 3 balls changed batter."
  expect state_after(keys).book.first == state_after("44").book.first
  expect yellow_after("{keys}t").is_empty()
  expect yellow_after("144{home}2\rt\tt") == ["1", "1"]
}

test "the teams screen opens on the batting side, and undo there shows the team that it changes" {
  expect screen_after("t\ttt").contains("Batting first")
  expect screen_after("{to_player(1)}\t+\t{each("u", "u\tr")}").contains("Batting second")
}

test "nobody comes in after a wicket off the last ball of the last over" {
  beside = screen_after("11411xb", overs: 1)
  expect beside.starts_with("Home 8/1 (1.0)") and not beside.contains("Home 3")
  expect beside.contains("││ Home 1 6 (4)") and beside.contains("││ Home 2 2 (2)")
  expect screen_after("11411xbs", overs: 1)
    .contains("│ Home 1 b Away 11 6 4 1 0 │ │ Home 2 not out 2 2 0 0 │ │ Extras")

  chase = screen_after("444444\tok00000xb{each("", "s")}", overs: 1)
  expect chase.contains("│ Away 1 ") and chase.contains("│ Away 2 ")
  expect not chase.contains("│ Away 3")
}

test "after a last-ball wicket, a batter comes in if a correction or more overs leaves a ball" {
  corrected = screen_after("11411xb{home}w1", overs: 1)
  expect corrected.starts_with("Home 9/1 (0.5)") and not corrected.contains("flagged")
  expect corrected.contains("││ Home 3* 0 (0)")
  expect not screen_after("11411xb{home}w1u", overs: 1).contains("Home 3")
  expect screen_after("11411xb{home}w1ut\r2\r{escape}{escape}", overs: 1)
    .contains("││ Home 3 0 (0)")
}

test "a batter who came in for the last ball is on the card, though he didn't face it" {
  expect screen_after("0000xrn0ba0s", overs: 1).contains("│ Home 3 not out 0 0 0 0 │")
}

test "a wicket that's typed past the last over isn't given to the batter who was out to its last ball" {
  var state = state_after(".....xrn0baoj.")
  state.book.overs = 1
  _ = type_into(edit state, "{left}xb")
  state.book.overs = 2
  expect state.card().cells[6].out == 2 and state.card().flag_count() == 0
}

// A 50-over match in which one bowler's short name is another's surname.
fn hasans() -> Book {
  var scorebook = Book.new(50)
  scorebook.chase.players[0] = "Hasan Mahmud"
  scorebook.chase.short_names[0] = "Hasan"
  scorebook.chase.players[1] = "Shakib Al Hasan"
  scorebook
}

test "two bowlers look different on the scorecard, though their figures leave them different room" {
  screen = screen_in(hasans(), "oa111111ob{"1".repeat(108)}")
  expect screen.contains("││ Hasan 10.0-0-60-0") and screen.contains("││ S Hasan 9.0-0-54-0")
}

test "a bowler on the scorecard doesn't look as another does beside the overs" {
  screen = screen_in(hasans(), "oa000000ob111")
  expect screen.contains("│ 1 Hasan • ") and screen.contains("│ 2 S Hasan 1 ")
  expect screen.contains("││ Hasan Mahmud 1.0-1-0-0") and screen.contains("││ S Hasan 0.3-0-3-0")
}
