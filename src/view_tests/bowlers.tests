// Who bowls each ball: the usual bowler, a chosen one, and a ball that's retyped. Changes of bowler
// within an over are in takeovers.tests.
import ../app { App }
import ../book { Innings }
import ../delivery { Player }
import ./actions { Action, Actions, act }
import ./typing {
  backspace, bowlers_after, delete, deliveries_of, expect_bowlers, home, last_pair_in, left,
  maidens, reopened, right, screen_after, state_after, symbols_after, type_into,
}

// Two overs that end with a four, and then Away 9 is chosen for the third.
const third_over_chosen = "......oj.....4oi"

// ---- Who bowls if the scorer doesn't say ----

test "the second over's bowler is asked for, and then the two openers alternate" {
  expect screen_after("......4").contains("Who bowled that ball?")
  expect symbols_after("......4c") == "• • • • • • 4"
  expect bowlers_after("......4c......")[5..] == [10, 2, 2, 2, 2, 2, 2, 10]
}

test "the next ball doesn't go to a bowler who was flagged, unless the scorer chooses them again" {
  expect bowlers_after("......oj.Ok..")[6..] == [9, 10, 9]
  expect screen_after("......ok..").contains("Who bowled that ball?")
}

test "deleting an old ball doesn't change who bowls next" {
  expect_bowlers("w0......oj...{home}{delete}\r4", 6, [9, 9, 9, 9])
  expect_bowlers("..Oj.{home}{delete}\r4", 0, [10, 9, 9])
}

test "a ball that becomes a wide leaves its over short, until the missing ball is inserted" {
  keys = maidens(3) + "{home}w0f"
  expect screen_after(keys).contains("0.6 was bowled by Away 10, but is in Away 11's over.")
  card = state_after(keys + "i").card()
  expect card.flag_count() == 0 and card.bowling[10].balls == 12 and card.bowling[10].maidens == 1
}

test "a wicket that slipped into another bowler's over is still flagged when it's typed again" {
  screen = screen_after("......ojxb{home}w0\r{backspace}xbf")
  expect screen.contains("0.6 was bowled by Away 10, but is in Away 11's over.")
}

// ---- Choosing a bowler ----

test "o changes the whole over's bowler, and O the rest of it" {
  expect bowlers_after("...oa.") == [0, 0, 0, 0]
  expect bowlers_after("...Oa..") == [10, 10, 10, 0, 0]
  expect bowlers_after("....{left}{left}Oa") == [10, 10, 0, 0]
  expect state_after(each("...Oa..", "....{left}{left}Oa")).card().flag_count() == 0
}

test "after o, the over's remaining balls go to that bowler" {
  expect_bowlers("...{backspace}oj4", 0, [9, 9, 9])
}

test "the bowler chosen for a new over isn't lost by a correction, or by retyping the first ball" {
  detour = each("{home}4\r", "{home}4u\r", "\t\t", "1u", "1{backspace}", "1{backspace}ur")
  expect bowlers_after(maidens(2) + "oa{detour}6")[11..] == [9, 0]
}

test "a chosen bowler isn't used in the wrong place" {
  expect bowlers_after(maidens(2) + "oa{backspace}6")[11..] == [9]
  expect bowlers_after(maidens(2) + "oaw0{backspace}u\rob6")[12..] == [1, 1]
  expect screen_after("\t4").contains("Who bowled that ball?")
}

test "undoing or redoing a change of bowler puts the next ball's bowler back too" {
  expect bowlers_after("...oa.uu4") == [10, 10, 10, 10]
  expect bowlers_after("...w0oauurr4") == [0, 0, 0, 0, 0]
}

test "undo takes back the choice of the next bowler, and not the ball before it" {
  expect symbols_after(".....6oau") == "• • • • • 6"
  expect bowlers_after("...Oau.") == [10, 10, 10, 10]
  expect bowlers_after(".....6oaur.")[5..] == [10, 0]
}

test "the bowler chosen for an over gets it, however many balls are taken back and retyped" {
  detour = each(backspace, "1{backspace}{backspace}", "{backspace.repeat(8)}.......")
  expect_bowlers("{third_over_chosen}{detour}61", 5, [10, 9, 9, 9, 9, 9, 9, 8])
}

test "the bowler chosen for an over gets it, whatever is done in the other innings" {
  expect_bowlers("{third_over_chosen}\toa.{backspace}.\t1", 11, [9, 8])
}

test "if a correction moves the overs, a choice stays with the over's number" {
  expect bowlers_after("{third_over_chosen}{home}w0\r61")[11..] == [9, 9, 8]
  expect bowlers_after("{third_over_chosen}{home}i\r61")[12..] == [9, 8, 8]
  expect bowlers_after("{third_over_chosen}.{home}w0\r1")[12..] == [8, 8]
  expect bowlers_after("{third_over_chosen}.{home}w0\r{backspace}61")[11..] == [9, 9, 8]
  expect_bowlers("...Oj{home}{delete}\r4", 0, [10, 10, 9])
}

test "once its bowler has had a ball, a choice doesn't take an over that has moved under it" {
  expect_bowlers("{third_over_chosen}..{home}{delete.repeat(6)}\r4", 6, [8, 8, 8])
}

test "an over that has been emptied goes to whoever was last chosen for it, however that was" {
  (keys, bowler) = each(
    ("......4j{home}w0\r", 9),
    ("{third_over_chosen}.Oh.{home}w0{right}w0\r", 7),
    ("{third_over_chosen}..{home}{delete.repeat(6)}\r{backspace}{backspace}", 9),
  )
  state = state_after(keys)
  expect state.next_bowler(state.card()) == Player(bowler)
}

// Returns the over that the cursor is in, with the indexes of its first ball and of the next
// over's.
fn over_at_cursor(state: App) -> (Size, (Size, Size)) {
  card = state.card()
  over = card.position_at(state.cursor) / 6
  (over, card.over_span(over))
}

test "whatever else is done, the first ball typed in an over goes to the bowler chosen for it" (
  actions: Actions,
  reopens: Bool,
) {
  var state = state_after(third_over_chosen)

  // An over is waiting if its bowler was chosen before it had a ball, and none has been typed
  // since.
  var chosen = Map<(Innings, Size), Player>(), waiting = Set<(Innings, Size)>()
  for over in 0..3 { chosen[(:first, over)] = Player(10 - over) }
  _ = waiting.add((:first, 2))
  for action in actions {
    for step in if action is :five_dots { List.filled(5, Action.dot) } else { [action] } {
      if reopens { state = reopened(state) }
      (over, (from, to)) = over_at_cursor(state)
      key = (state.innings, over)
      at = state.cursor
      was = copy state.batters().entries
      balls = List.filled_by(to - from, i => from + i).filter(cell => was[cell] is :ball(_))
      is_asked = state.next_bowler(state.card()) is none
      act(edit state, step, _ => {})

      if step is :over_to_a | :over_to_b | :relief {
        _ = waiting.swap_remove(key)
        if balls.is_empty() { _ = waiting.add(key) }
        chosen[key] = if step is :over_to_a { 0 } else if step is :over_to_b { 1 } else { 3 }
        if step is :relief and balls.any(cell => cell < at) { _ = chosen.swap_remove(key) }
      } else if step is :dot | :wide | :wicket | :insert
          and state.batters().entries.size > was.size
          and balls.all(cell => cell < at) {
        if chosen.get(key) is some(bowler) and (balls.is_empty() or waiting.has(key)) {
          expect state.batters().ball_at(at)?.bowler == bowler
        }

        _ = waiting.swap_remove(key)
        if is_asked { chosen[key] = 2 }
      }
    }
  }
}

// ---- Balls that are taken back and retyped ----

test "a chosen bowler who was flagged still gets the ball when it's retyped" {
  expect bowlers_after("......ok.{backspace}4")[6..] == [10]
  expect bowlers_after("......oj.Ok.{backspace}4")[6..] == [9, 10]
}

test "a wicket that was pushed into an over doesn't take it from its chosen bowler when retyped" {
  expect bowlers_after("......oj.....xb{each("o", "O")}i{home}i\r{backspace}4")[12..] == [8]
}

type TakenBack = Int where 0 <= it <= 14

test "balls that are taken back and retyped keep their bowlers, and so does the ball after" (
  actions: Actions,
  count: TakenBack,
  reopens: Bool,
) {
  var state = state_after("......oj...")
  for action in actions.filter(it => it is :dot | :five_dots | :wide | :over_to_a | :relief) {
    var next = copy state
    act(edit next, action, _ => {})
    if next.card().flag_count() == 0 { state = next }
  }

  var straight = copy state
  act(edit straight, :dot, _ => {})

  removed = deliveries_of(state.batters()).last_items(count).map(ball => ball.kind)
  _ = type_into(edit state, backspace.repeat(removed.size) + "\tob.{backspace}\t")
  if reopens { state = reopened(state) }
  for kind in removed {
    _ = type_into(edit state, if kind is :wide { "w0" } else { "." })
  }

  act(edit state, :dot, _ => {})
  expect deliveries_of(state.batters()) == deliveries_of(straight.batters())
}

// ---- Events between the balls ----

test "o and O on an event start from the next ball" {
  expect_bowlers("...es..{left.repeat(3)}Oj", 0, [10, 10, 10, 9, 9])
  expect_bowlers("...es{each("", left)}Oj\r.", 0, [10, 10, 10, 9])
  expect_bowlers("......es{each("o", "O")}j.", 5, [10, 9])
  expect_bowlers("......ojes..{left}{left}Oa", 5, [10, 0, 0])
}

test "a ball that's inserted before an event gets the bowler of that over" {
  expect_bowlers("......ojes.{left}{left}i", 5, [10, 9, 9])
  expect_bowlers("......ojes{left}i", 5, [10, 9])
  expect_bowlers("......es{left}ic\r.", 5, [10, 2, 2])
  expect symbols_after("1es{left}i4") == "1 4 swap"
  expect screen_after(".....es{left}i", overs: 1).contains("swap! end")
}

test "a ball with only events after it is retyped for the same bowler" {
  expect_bowlers("...Oj.es{left}{backspace}\r4", 0, [10, 10, 10, 9])
}

// Who bowled each ball and its flag, the bowlers' figures, and who is to bowl.
fn bowling_of(state: App) -> (List<(Player, Bool, Bool)>, List<(Size, Size, Size)>, Player?) {
  card = state.card()
  balls = card.cells.filter_map(
    cell => cell.entry.as_ball()
      .map(ball => (ball.bowler, ball.takes_over, cell.problem is :bowler(_)))
  )
  (balls, card.bowling.map(it => (it.balls, it.maidens, it.runs)), state.next_bowler(card))
}

// Returns the index of the cell that has this many balls before it, and is a ball or the end.
fn cell_of_ball(state: App, balls: Size) -> Size {
  var seen = 0
  for at, entry in state.batters().entries {
    if entry is :event(_) { continue }
    if seen == balls { return at }
    seen += 1
  }

  state.batters().entries.size
}

type Interrupted = List<(Action, Bool)> where it.size <= 25

test "whatever is done, events make no difference to who bowls or to their figures" (
  steps: Interrupted,
) {
  var plain = state_after(third_over_chosen), eventful = copy plain
  for (action, has_event) in steps {
    if action is :other_side | :wicket | :swap { continue }
    if has_event { _ = type_into(edit eventful, "es") }

    // Backspace would take the event, so both go back to the ball and delete that.
    if action is :take_back {
      if plain.cursor == 0 { continue }
      plain.move_to(plain.cursor - 1)
    }

    eventful.move_to(cell_of_ball(eventful, plain.cursor))
    same = if action is :take_back { Action.remove } else { action }
    act(edit plain, same, _ => {})
    act(edit eventful, same, _ => {})
    eventful.move_to(cell_of_ball(eventful, plain.cursor))
    expect bowling_of(eventful) == bowling_of(plain)
    expect eventful.batters().choices == plain.batters().choices
  }
}

// ---- Balls that wait for a hurt batter ----

// The ninth wicket is typed over 1.3, so the rest of overs 2 to 4 wait for Home 1 to come back.
const balls_waiting: Text = "{last_pair_in}1111ok222222oj44{home}{right.repeat(9)}xb"

test "choosing an over's bowler leaves alone the later overs that wait for a hurt batter" {
  (key, away_9, away_10) = each(("o", "1.0-0-3-3", "0.2-0-8-0"), ("O", "0.4-0-3-1", "0.4-0-8-2"))
  screen = screen_after("{balls_waiting}{key}i{right}eia")
  expect screen.starts_with("Home 23/9 (3.2)") and not screen.contains("flagged")
  expect screen.contains("││ Away 11 2.0-1-12-6")
  expect screen.contains("││ Away 9 {away_9}") and screen.contains("││ Away 10 {away_10}")
}

test "o leaves later overs alone though penalty runs are among the balls that wait" {
  screen = screen_after("{balls_waiting}{right.repeat(3)}epoi{home}{right.repeat(10)}eia")
  expect screen.starts_with("Home 28/9 (3.2)") and not screen.contains("flagged")
  expect screen.contains("││ Away 11 2.0-1-12-6") and screen.contains("││ Away 9 1.0-0-3-3")
  expect screen.contains("││ Away 10 0.2-0-8-0")
}

test "o leaves later overs alone even if the hurt batter was brought back after their balls" {
  keys = "{balls_waiting}\reia.{each("", left, left + left)}oi"
  expect bowlers_after(keys)[6..] == [8, 8, 8, 8, 8, 8, 10, 10, 10, 10, 10, 10, 9, 9, 8]
}

// What's typed once the hurt batter is back.
table Later | keys: Str {
  dot       | "."
  dots      | "..."
  wide      | "w0"
  swap      | "es"
}

type LaterPlay = List<Later> where it.size <= 10
type BallsBefore = Int where 0 <= it <= 3

test "wherever o or O is pressed while balls wait, it does what it would with the hurt batter back" (
  play: LaterPlay,
  balls_before: BallsBefore,
  cell: u8,
) {
  var back = state_after("{last_pair_in}{"2".repeat(balls_before)}xb")
  stop = back.cursor
  _ = type_into(edit back, "eia" + play.map(step => step.keys).join(""))
  var waiting = copy back
  waiting.book.first.remove(stop)

  // The cell is counted from the end, which is where the balls wait.
  at = waiting.batters().entries.size - cell % (waiting.batters().entries.size + 1)
  waiting.move_to(at)
  back.move_to(if at < stop { at } else { at + 1 })
  keys = each("oa", "Oa")
  _ = type_into(edit waiting, keys)
  _ = type_into(edit back, keys)

  waiting.book.first.insert(stop, :event(:came_in(0)))
  expect waiting.book == back.book
}

// README.md gives this as a limit.
test "a ball that's inserted among those that wait can get an earlier over's bowler" {
  keys = "{balls_waiting}{right.repeat(5)}iw0{home}{right.repeat(10)}eiaf"
  screen = screen_after(keys)
  expect screen.contains("1 entry flagged")
  expect screen.contains("2.2 was bowled by Away 10, who bowled in the over before.")
  expect state_after("{keys}ok").card().flag_count() == 0
}
