// What the screen shows, and what each key does.
import extra/term_ui as ui
import ./app { App }
import ./delivery { Runs, balls_per_over }

// This runs again after every key, so the state may change only inside a handler.
pub fn show(edit state: App) {
  card = state.card()
  ui.label("{card.total} in {card.balls / balls_per_over}.{card.balls % balls_per_over} overs")
  ui.spacer()

  if ui.is_pressed(:char('w'), help: "wide") { state.type_kind(:wide) }
  if ui.is_pressed(:char('n'), help: "no-ball") { state.type_kind(:no_ball) }
  if ui.is_pressed(:char('b'), help: "bye") { state.type_kind(:bye) }
  if ui.is_pressed(:char('l'), help: "leg bye") { state.type_kind(:leg_bye) }
  if typed_runs() is some(runs) { state.type_runs(runs) }
  if ui.is_pressed(:char('q'), help: "quit") { ui.quit() }
  ui.key_help()
}

fn typed_runs() -> Runs? {
  var typed: Runs? = none
  for runs, digit in "0123456789".char_list() {
    if ui.is_pressed(:char(digit)) { typed = Runs(runs) }
  }

  if ui.is_pressed(:char('.')) { typed = 0 }
  typed
}
