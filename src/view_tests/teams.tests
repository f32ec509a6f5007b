// The teams screen: the overs, the names and the batting order, and going back to the table.
import ../app { App }
import ../book { Book, Innings }
import ../card { Overs }
import ../history
import ./typing {
  down, escape, home, screen_after, state_after, to_player, type_and_read, type_into, up,
  yellow_after,
}

test "the overs, the team and its players are typed one after another" {
  var state = state_after("t\r50\r Surrey \rRory Burns\r\rOllie Pope\r\x1b")
  expect state.book.overs == 50 and state.book.first.name == "Surrey"
  expect state.book.first.players[..3] == ["Rory Burns", "Home 2", "Ollie Pope"]
  _ = type_into(edit state, "\t{up}\rTom Lammonby\r")
  expect state.book.chase.players[2] == "Tom Lammonby"

  renamed = state_after("\tt{down}\rSomerset\r").book
  expect renamed.first.name == "Home" and renamed.chase.name == "Somerset"
}

test "after the order has changed, a new name goes to the batter on that row" {
  (tab, innings, other) = each(("", Innings.first, "Home 2"), ("\t", Innings.chase, "Away 2"))
  state = state_after("{tab}t{down}{down}+\rRory Burns\r")
  expect state.book.side(innings).players[..2] == ["Rory Burns", other]
  expect state.value_of(:player_name(0)) == other
    and state.value_of(:player_name(1)) == "Rory Burns"
}

test "a number of overs that makes no sense is refused" {
  state = state_after("t\r{each("0", "-1", "ten", "99999999999999999999")}\r")
  expect state.book.overs == 20 and state.notice.contains("whole number")
}

test "changing the batting order moves the runs, and flags a dismissal instead of moving it" {
  state = state_after("4xb6t{down}{down}+")
  card = state.card()
  expect card.batting[1].runs == 4 and card.batting[0].runs == 0 and card.batting[2].runs == 6
  expect card.cells[1].out == 0 and card.cells[1].problem == :dismissal(:not_on_strike)
  expect state.notice == "Home 1 bats at 2. 2 balls changed batter."
}

test "a change to the other team's order is reported, and turns nothing yellow in this innings" {
  keys = "44\tok444\t{to_player(1)}\t+"
  expect state_after(keys).notice == "Away 1 bats at 2. 3 balls changed batter."
  expect state_after(keys).book.first == state_after("44").book.first
  expect yellow_after("{keys}t").is_empty()
  expect yellow_after("144{home}2\rt\tt") == ["1", "1"]
}

test "the teams screen opens on the batting side, and undo there shows the team that it changes" {
  expect screen_after("t\ttt").contains("Batting first")
  expect screen_after("{to_player(1)}\t+\t{each("u", "u\tr")}").contains("Batting second")
}

// A new match opens on the teams screen.
fn new_match(overs: Overs = 20) -> App {
  var state = App.new(Book.new(overs))
  state.toggle(:setup)
  state
}

test "naming both teams leaves the scorer in the first innings" {
  var state = new_match()
  teams = type_and_read(edit state, "{down}\rIndia\r{escape}\t{up}\rAustralia\r{escape}")
  expect teams.contains("Batting second") and teams.contains("Team Australia")
  expect type_and_read(edit state, escape).contains("0.1 Home 1 to face")
  expect type_and_read(edit state, "4k")
    .starts_with("India 4/0 (0.1) Australia 0/0 (0.0) First innings of 20 overs ╭")
}

test "a bowler's name is mended, undone and redone without leaving the innings" {
  var state = state_after("12t\t{down.repeat(12)}\rStarc\r")
  expect type_and_read(edit state, escape).contains("0.3 Starc to Home 2")
  expect type_and_read(edit state, "u").contains("0.3 Away 11 to Home 2")
  expect type_and_read(edit state, "r").contains("0.3 Starc to Home 2")
  expect type_and_read(edit state, "4").starts_with("Home 7/0 (0.3) Away 0/0 (0.0)")
}

test "a look at the other team leaves the chase, the cell and a half-typed entry as they were" {
  expect screen_after("444444\tok1t\t{escape}2", overs: 1)
    .starts_with("Home 24/0 (1.0) Away 3/0 (0.2)")
  wide = screen_after("wt\t{escape}0")
  expect wide.starts_with("Home 1/0 (0.0)") and wide.contains("Away 11 wd _")
  expect screen_after("12{home}t\t\t{escape}4").starts_with("Home 6/0 (0.2)")
}

test "a half-typed entry outlasts an answer or an undo on the teams screen that changes nothing" {
  keys =
    each("r", "\r\r", "\r20\r", "\rten\r", "{down}\rHome\r", "{down}{down}n\r", "{down}{down}-")
  var state = state_after("wt{keys}")
  if state.typed_answer?.prompt is some(:setting(_)) { _ = type_into(edit state, escape) }
  expect type_and_read(edit state, "{escape}0").starts_with("Home 1/0 (0.0)")
}

// All that can be done on the teams screen. What Enter's answers mean depends on the row.
table TeamsAction | keys: Str {
  other_team      | "\t"
  row_above       | up
  row_below       | down
  answer_word     | "\rStarc\r"
  answer_number   | "\r20\r"
  answer_nothing  | "\r\r"
  no_answer       | "\r"
  short_name      | "nMo\r"
  no_short_name   | "n\r"
  bat_earlier     | "-"
  bat_later       | "+"
  undo            | "u"
  redo            | "r"
  look_at_keys    | "?t"
}

type TeamsActions = List<TeamsAction> where it.size <= 8
type TopRow = Int where 0 <= it <= 3

test "whatever is done to the teams, scoring goes on where it was, in the same innings" (
  actions: TeamsActions,
  row: TopRow,
  is_chasing: Bool,
  is_correcting: Bool,
) {
  var state = state_after("123\tok1")

  // Undo can reach only changes to the teams, and one of those was made from the other innings.
  state.history = history.History.new()
  _ = type_into(edit state, "{if is_chasing { "\t" } else { "" }}{to_player(1)}+t\t")
  _ = type_into(edit state, "{if is_correcting { home } else { "" }}wt{home}{down.repeat(row)}")

  was = state
  var has_changed = false
  for action in actions {
    _ = type_into(edit state, action.keys)
    if state.typed_answer?.prompt is some(:setting(_)) { _ = type_into(edit state, escape) }
    if state.book != was.book { has_changed = true }
  }

  _ = type_into(edit state, escape)
  expect state.screen is :overs and (state.innings, state.cursor) == (was.innings, was.cursor)
  expect state.kind == if has_changed { :fair } else { :wide }

  for key in ["u", "uuuuuuuu", "r", "rrrrrrrr"] {
    _ = type_into(edit state, key)
    expect state.innings == was.innings
  }
}
