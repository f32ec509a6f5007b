// Undo and redo. See also bowlers.tests and teams.tests, for undoing a change to those.
import extra/term_ui as ui
import ../app { App }
import ../book { Book, Innings }
import ../delivery { Dismissal, Player }
import ../entry { Event }
import ../history
import ../view
import ./actions { Actions, act }
import ./typing {
  backspace, deliveries_of, down, home, left, opening, right, screen_after, short_of_batters,
  state_after, symbols_after, type_into,
}

test "every kind of change can be undone and redone" {
  keys = "14xb\t{opening}2\t"
  change = each(
    "6",
    "xl",
    "es",
    "{home}es",
    "{home}2",
    "{home}i",
    backspace,
    "oa",
    "{left}x-",
    "{left}xca",
    "t{down}{down}+",
    "t{down.repeat(12)}\rDan Worrall\r",
    "t{down}{down}nDan\r",
  )
  expect state_after(keys + change).book != state_after(keys).book
  expect state_after(keys + change + "u").book == state_after(keys).book
  expect state_after(keys + change + "ur").book == state_after(keys + change).book
}

test "undo goes to where the change was, and a new change ends the chance to redo" {
  expect symbols_after("123uu4r") == "1 4" and symbols_after("123uurr4") == "1 2 3 4"
  state = state_after("123{home}2\tu")
  expect state.innings == :first and state.cursor == 0

  // The first u takes back the choice of the opening bowler.
  expect state_after("uu").notice == "There's nothing to undo."
}

test "undoing a ball goes to its innings, even from the teams screen" {
  expect screen_after("12\ttut").contains("0.2 Away 11 to Home 2")
}

type Columns = Int where 0 <= it <= 140
type Rows = Int where 0 <= it <= 30

fn dismissals_in(scorebook: Book) -> List<Dismissal> {
  (deliveries_of(scorebook.first) + deliveries_of(scorebook.chase)).filter_map(
    ball => ball.dismissal
  )
}

fn events_in(scorebook: Book) -> List<Event> {
  entries = scorebook.first.entries + scorebook.chase.entries
  entries.filter_map(entry => if entry is :event(event) { event } else { none })
}

test "whatever is pressed, a dismissal or an event changes only on purpose, and undo takes it all back" (
  choices: List<u8>,
  columns: Columns,
  rows: Rows,
) {
  var state = App.new(Book.new(2)), session = ui.Session.new((columns, rows))
  keys = each(
    "ok1xb4xcaw0.3oj2xrn1bd\t{opening}6xl",
    "ok1ehn4xbeiaepesenk.\tep\t{home}{right}",
    "{opening}{short_of_batters}eia4{left}",
  )
  _ = type_into(edit state, keys)
  start = state.book
  state.history = history.History.new()

  _ = session.render((edit provider) => with ui.View = edit provider { view.show(edit state) })
  for choice in choices.first_items(60) {
    events = session.active_events().filter(event => event is not :key(:char('q'), _))
    event = events[choice % events.size]
    was = (dismissals_in(state.book), events_in(state.book))
    is_on_purpose = state.question is not none | some(:bowler_of_over | :relief_bowler)
      or event is :key(:char('u' | 'r') | :delete | :backspace, _)

    session.send_event(event)
    _ = session.render((edit provider) => with ui.View = edit provider { view.show(edit state) })
    expect is_on_purpose or (dismissals_in(state.book), events_in(state.book)) == was
    expect state.cursor <= state.batters().entries.size
  }

  for _ in choices { state.undo() }
  expect state.book == start
}

// What the scorer has entered, and who would get the next ball of each innings.
fn work_of(state: App) -> (Book, List<Player?>) {
  bowlers = Innings.all.map(innings => {
    shown = App { ..state, innings }
    shown.next_bowler(shown.card())
  })

  (state.book, bowlers)
}

test "undo and redo retrace every step, with who was to bowl next" (actions: Actions) {
  var state = App.new(Book.new(20))
  var trail: List<(Book, List<Player?>)> = [work_of(state)]
  for action in actions { act(edit state, action, now => trail.push(work_of(now))) }

  var undone: List<(Book, List<Player?>)> = [work_of(state)]
  for _ in trail {
    state.undo()
    undone.push(work_of(state))
  }

  var redone: List<(Book, List<Player?>)> = [work_of(state)]
  for _ in trail {
    state.redo()
    redone.push(work_of(state))
  }

  trail.dedup()
  undone.dedup()
  redone.dedup()
  expect undone.reversed() == trail and redone == trail
}
