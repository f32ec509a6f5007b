// The dialogs that ask for the rest of an entry. Each is answered with one key.
import extra/term_ui as ui
import ./app { App, Question }
import ./delivery { Player, team_size }
import ./line { Line }

const player_keys: [Char; team_size] = ['a', 'b', 'c', 'd', 'e', 'f', 'g', 'h', 'i', 'j', 'k']

pub fn ask(edit state: App, question: Question) {
  ui.dialog("question", title(question), () => {
    if pick_fielder(state) is some(bowler) { state.choose_bowler(bowler) }
    if ui.is_pressed(:escape, help: "cancel") { state.cancel() }
    ui.key_help()
  })
}

fn title(question: Question) -> Text {
  match question {
    :bowler_of(_) => "Who bowled that ball?"
    :bowler_of_over => "Who bowls this whole over?"
    :relief_bowler => "Who takes over from this ball?"
  }
}

fn pick_fielder(state: App) -> Player? {
  var picked: Player? = none
  for player, name in state.fielders().players {
    if option(player_keys[player], name) { picked = player }
  }

  picked
}

// Shows a choice, and returns true when its key is pressed.
fn option(key: Char, text: Str) -> Bool {
  var choice = Line.of(" {key}  ", line.key)
  choice.add(text)
  ui.styled_text(choice.runs, wraps: false)
  ui.is_pressed(:char(key))
}
