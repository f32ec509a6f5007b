// What the view's tests share. They type keys into a Session, which needs no terminal.
import json
import extra/term_ui as ui
import extra/tui { Frame, Style }
import ../app { App }
import ../book { Book }
import ../card { Overs }
import ../delivery { Delivery, Dismissal }
import ../side { Side }
import ../view
import ../wording

pub const up = "\x1b[A"
pub const down = "\x1b[B"
pub const right = "\x1b[C"
pub const left = "\x1b[D"
pub const home = "\x1b[H"
pub const end = "\x1b[F"
pub const page_up = "\x1b[5~"
pub const page_down = "\x1b[6~"
pub const delete = "\x1b[3~"
pub const backspace = "\x7f"
pub const escape = "\x1b"

// Chooses the last player to open the bowling.
pub const opening = "ok"

// Six dot balls for each over, with the last two players bowling.
pub fn maidens(overs: Int) -> Text { "......oj" + ".".repeat((overs - 1) * 6) }

// Home 1 is hurt, and eight wickets then leave the last two who are fit to bat.
pub const last_pair_in: Text = "ehs" + "xb".repeat(6) + "ojxbxb"

// The ninth wicket leaves Home 9 with no partner.
pub const short_of_batters: Text = last_pair_in + "xb"

// From the table, opens the teams screen at this place in the order, counted from 1.
pub fn to_player(place: Int) -> Text { "t{home}{down.repeat(place + 1)}" }

pub fn type_into(edit state: App, keys: Str, columns: Int = 80) -> Frame {
  var session = ui.Session.new((columns, 24))

  // As in the program, Esc and the key after it aren't read as one.
  session.send_keys(keys, uses_alt: false)
  session.render((edit provider) => with ui.View = edit provider { view.show(edit state) })
}

// Returns the screen's text, with each run of spaces and line breaks as one space.
pub fn type_and_read(edit state: App, keys: Str, columns: Int = 80) -> Text {
  type_into(edit state, keys, columns).text().words().list().join(" ")
}

pub fn state_after(keys: Str) -> App {
  var state = App.new(Book.new(20))
  _ = type_into(edit state, opening + keys)
  state
}

pub fn screen_in(scorebook: Book, keys: Str) -> Text {
  var state = App.new(scorebook)
  type_and_read(edit state, opening + keys)
}

pub fn screen_after(keys: Str, overs: Overs = 20) -> Text { screen_in(Book.new(overs), keys) }

// Returns each piece of the screen's text whose style passes the test.
pub fn styled_after(keys: Str, is_wanted: fn(Style) -> Bool) -> List<Text> {
  var state = App.new(Book.new(20))
  runs = type_into(edit state, opening + keys).runs().flat_map(row => row)
  runs
    .filter(run => is_wanted(run.style) and not run.text.is_blank())
    .map(run => Text(run.text.trim()))
}

pub fn yellow_after(keys: Str) -> List<Text> { styled_after(keys, style => style.color is :yellow) }

pub fn deliveries_of(side: Side) -> List<Delivery> {
  side.entries.filter_map(entry => entry.as_ball())
}

pub fn symbols_after(keys: Str) -> Text {
  state_after(keys).batters().entries.map(entry => wording.symbol(entry)).join(" ")
}

pub fn bowlers_after(keys: Str) -> List<Int> {
  deliveries_of(state_after(keys).batters()).map(ball => Int(ball.bowler))
}

// Checks who bowled the balls from this one on, and that nothing is flagged.
pub fn expect_bowlers(keys: Str, from: Size, expected: [Int]) {
  expect bowlers_after(keys)[from..] == expected
  expect state_after(keys).card().flag_count() == 0
}

pub fn dismissals_after(keys: Str) -> List<Dismissal> {
  deliveries_of(state_after(keys).batters()).filter_map(ball => ball.dismissal)
}

pub fn strikers_after(keys: Str) -> List<Int> {
  faced = state_after(keys).card().cells.filter(cell => cell.entry is :ball(_) and cell.counts())
  faced.map(cell => cell.crease.striker + 1)
}

// Leaves and starts again, and goes back to the same cell.
pub fn reopened(state: App) -> App {
  scorebook = json.decode_saved<Book>(json.encode(state.book))
  App { ..App.new(scorebook), innings: state.innings, cursor: state.cursor }
}
