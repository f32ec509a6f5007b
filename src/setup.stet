// The screen for the match's length, and for each team's names and batting order.
import extra/term_ui as ui
import ./app { App, Setting }
import ./delivery { team_size }
import ./line { Line, faint, fitted }
import ./order { Place }

// The overs and the team's name come before the players.
const first_player_row = 2
const row_count = first_player_row + team_size

fn setting_at(row: Size) -> Setting {
  match row {
    0 => :overs
    1 => :team_name
    else => :player_name(Place(row - first_player_row))
  }
}

pub fn show(edit state: App) {
  title = if state.innings is :first { "Batting first" } else { "Batting second" }
  ui.panel(title, padding: (1, 0), () => {
    state.setup_row = ui.list("settings", row_count, state.setup_row, row => {
      var entry = Line.of(fitted(label(setting_at(row)), 7), faint)
      entry.add(state.value_of(setting_at(row)))
      ui.styled_text(entry.runs, wraps: false)
    })
  })

  ui.text(state.notice, style: line.changed)

  if ui.is_pressed(:enter, help: "edit") { state.typed_setting = "" }
  if ui.is_pressed(:tab, help: "other team") { state.show_innings(state.innings.other()) }
  if ui.is_pressed(:char('-'), help: "up") { move_player(edit state, -1) }
  if ui.is_pressed(:char('+'), help: "down") { move_player(edit state, 1) }
  if ui.is_pressed(:char('u')) { state.undo() }
  if ui.is_pressed(:char('r')) { state.redo() }
  if state.typed_setting is not none { edit_dialog(edit state) }
}

fn label(setting: Setting) -> Text {
  match setting {
    :overs => "Overs"
    :team_name => "Team"
    :player_name(place) => "No. {place + 1}"
  }
}

fn move_player(edit state: App, step: Int) {
  :player_name(from) = setting_at(state.setup_row) else return
  to = Place.of(from + step) else return
  state.swap_batters(from, to)
  state.setup_row = first_player_row + to
}

// Enter goes on to the next row, so that a whole team can be typed in one go.
fn edit_dialog(edit state: App) {
  setting = setting_at(state.setup_row)
  ui.dialog("setting {state.setup_row}", label(setting), () => {
    var typed: Text = state.typed_setting else panic("no setting is being edited")
    is_entered = ui.text_input("value", edit typed, placeholder: state.value_of(setting))
    state.typed_setting = typed
    if is_entered and state.change_setting(setting, typed) {
      is_last_row = state.setup_row + 1 == row_count
      state.typed_setting = if is_last_row { none } else { "" }
      if not is_last_row { state.setup_row += 1 }
    }

    ui.label("Enter goes on to the next, and Esc stops.", style: faint)
    if ui.is_pressed(:escape) { state.typed_setting = none }
  })
}
