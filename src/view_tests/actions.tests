// Actions for the tests that draw a run of them at random.
import ../app { App }
import ./typing { backspace, delete, home, left, type_into }

// Whole actions, since single random keys seldom finish an over or a question.
pub table Action | keys: Str {
  dot            | "."
  five_dots      | "....."
  wide           | "w0"
  wicket         | "xb"
  swap           | "es"
  over_to_a      | "oa"
  over_to_b      | "ob"
  relief         | "Od"
  insert         | "i"
  remove         | delete
  take_back      | backspace
  step_back      | left
  to_first       | home
  to_next        | "\r"
  other_side     | "\t"
}

pub type Actions = List<Action> where it.size <= 25

// Presses the keys one at a time, and shows the state to `watch` after each. If it's asked who
// bowled a ball, it answers.
pub fn act(edit state: App, action: Action, watch: fn(App)) {
  presses = if action is :five_dots { List.filled(5, Text(".")) } else { [Text(action.keys)] }
  for keys in presses {
    _ = type_into(edit state, keys)
    if state.question is some(:bowler_of(_)) { _ = type_into(edit state, "c") }
    watch(state)
  }
}
