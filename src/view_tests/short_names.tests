// Giving a player a short name, and where it's shown.
import ../app { App }
import ../book { Book, Innings }
import ./typing {
  down, escape, home, reopened, right, screen_after, state_after, symbols_after, to_player,
  type_and_read, type_into,
}

// Gives a player of the side on show both names on the teams screen, and goes back to the table.
fn name_player(edit state: App, place: Int, name: Str, short_name: Str) {
  _ = type_into(edit state, "{to_player(place)}\r{name}\r" + if place < 11 { escape } else { "" })
  _ = type_into(edit state, "{home}{down.repeat(place + 1)}n{short_name}\r{escape}")
}

fn with_de_kock(place: Int = 1) -> App {
  var state = App.new(Book.new(20))
  name_player(edit state, place, "Quinton de Kock", " de Kock ")
  state
}

test "n asks for a short name, which is trimmed and shown after the name" {
  var state = with_de_kock()
  expect type_and_read(edit state, "t").contains("│ No. 1 Quinton de Kock [de Kock] │")
  expect type_and_read(edit state, "n").contains("Short name for Quinton de Kock")
  expect type_and_read(edit state, "QdK\r").contains("Quinton de Kock [QdK] │ │ No. 2 Home 2 │")
  expect state.typed_answer is none and state.setup_row == 2
}

test "an empty answer to n removes a short name, and Esc changes nothing" {
  var state = with_de_kock()
  before = state.book
  expect type_and_read(edit state, "tnQdK{escape}").contains("Quinton de Kock [de Kock]")
  expect state.book == before and state.typed_answer is none
  expect type_and_read(edit state, "n{each("", "  ", "\u{a0}")}\r").contains("Quinton de Kock │")
  expect state.short_name_at(0) is none
}

test "an answer that leaves the short name as it was is no step to undo" {
  expect symbols_after("4{to_player(1)}n\ru") == ""
  expect state_after("{to_player(1)}nQ\rn Q\ru").short_name_at(0) is none
}

test "giving a short name drops a half-typed entry" {
  screen = screen_after("wt{down}{down}nMo\r{escape}0")
  expect screen.starts_with("Home 0/0 (0.1)")
  expect screen.contains("│ 1 Away 11 • _ 0/0 │") and screen.contains("│ Mo Mo +0 │")
}

test "n asks nothing on a row that isn't a player's, and the line of keys that mentions it fits" {
  keys = "t{each("", down)}"
  expect screen_after("{keys}n") == screen_after(keys)
  expect state_after("{keys}n").kind is :fair and state_after("{keys}n").typed_answer is none

  var state = state_after("")
  expect type_into(edit state, keys).text().lines()[23]
    == "enter edit  n short  tab other team  - up  + down  escape score  ? keys  q quit"
}

test "a short name goes to the batter on that row, of the side on show" {
  (tab, innings) = each(("", Innings.first), ("\t", Innings.chase))
  scorebook = state_after("{tab}{to_player(1)}+nBurns\r").book
  expect scorebook.side(innings).short_names[..2] == ["Burns", none]
  expect scorebook.side(innings.other()).short_names.all(name => name is none)
}

test "a name that fills its row doesn't hide its short name" {
  var state = App.new(Book.new(20))
  name_player(edit state, 1, "Amunugama ".repeat(8), "Raj")
  expect type_and_read(edit state, "t").contains("… [Raj] │")
}

test "a short name moves with its player, and stays when their name is retyped" {
  var state = with_de_kock()
  _ = type_into(edit state, "t+\rQuinton de Kock (wk)\r{escape}{escape}ok14")
  if each(false, true) { state = reopened(state) }
  expect type_and_read(edit state, "").contains("│ 2 deK deK +5 │")
  expect type_and_read(edit state, "s").contains("│ de Kock* not out 4 1 ")
  expect type_and_read(edit state, "t")
    .contains("No. 1 Home 2 │ │ No. 2 Quinton de Kock (wk) [de Kock] │")
}

test "removing a short name brings back the surname, and is undone and redone" {
  (keys, cell, beside) = each(("", "Koc", "Kock"), ("u", "deK", "de Kock"), ("ur", "Koc", "Kock"))
  var state = with_de_kock()
  screen = type_and_read(edit state, "ok4tnQdK{escape}n\r{keys}{escape}")
  expect screen.contains("│ {cell} {cell} +4 │") and screen.contains("││ {beside}* 4 (1)")
  expect screen.contains("Home 4/0 (0.1)")
}

test "a short name is under a cell and beside the table, and the name is whole where it fits" {
  var state = with_de_kock()
  screen = type_and_read(edit state, "ok4")
  expect screen.contains("│ deK deK +4 │") and screen.contains("││ de Kock* 4 (1)")
  expect screen.contains("0.2 Away 11 to Quinton de Kock ")
  expect type_and_read(edit state, "s").contains("│ Quinton de Kock* not out 4 1 ")
}

test "a bowler and a fielder go by their short names, but are whole in a question" {
  var state = App.new(Book.new(20))
  _ = type_into(edit state, "\t")
  name_player(edit state, 1, "Quinton de Kock", "de Kock")
  name_player(edit state, 11, "Roelof van der Merwe", "vd Merwe")
  question = type_and_read(edit state, "\to")
  expect question.contains("a Quinton de Kock ") and question.contains("k Roelof van der Merwe ")

  screen = type_and_read(edit state, "kxca")
  expect screen.contains("│ 1 vd Merwe W ") and screen.contains("││ vd Merwe 0.1-0-0-1 │")
  full = type_and_read(edit state, "s")
  expect full.contains("│ Home 1 c de Kock b vd Merwe 0 1 ")
    and full.contains("│ vd Merwe 0.1 0 0 1 │")
}

test "a short name that's too long is cut, and one that isn't needed is only under a cell" {
  var state = App.new(Book.new(20))
  name_player(edit state, 1, "Rassie van der Dussen", "van der Dussen")
  name_player(edit state, 2, "MS Dhoni", "Mahi")
  screen = type_and_read(edit state, "ok12")
  expect screen.contains("│ van Mah Mah +3 │")
  expect screen.contains("││ van der Du… 1 (1)") and screen.contains("││ MS Dhoni* 2 (1)")
  full = type_and_read(edit state, "s")
  expect full.contains("│ van der Dussen not out") and full.contains("│ MS Dhoni* not out")
}

test "a batter who's brought in is offered by their whole name, and then goes by their short name" {
  var state = with_de_kock(place: 7)
  question = type_and_read(edit state, "okxb4{home}{right}ei")
  expect ["d Home 4", "g Quinton de Kock", "k Home 11"].all(choice => question.contains(choice))
  expect not question.contains("c Home 3")

  screen = type_and_read(edit state, "g")
  expect screen.contains("│ 1 deK deK deK +4 │") and screen.contains("││ de Kock* 4 (1)")
}
