// The screen for the match's length, and for each team's names and batting order.
import extra/term_ui as ui
import extra/tui
import ./app { App, Setting }
import ./delivery { team_size }
import ./line { Line, faint, fitted }
import ./order { Place }

// The overs and the team's name come before the players.
const first_player_row = 2
const row_count = first_player_row + team_size

const label_width = 7

// A list keeps this free, even when it all fits.
const scrollbar_width = 1

fn setting_at(row: Size) -> Setting {
  match row {
    0 => :overs
    1 => :team_name
    else => :player_name(Place(row - first_player_row))
  }
}

pub fn show(edit state: App) {
  title = if state.setup_team is :first { "Batting first" } else { "Batting second" }
  ui.panel(title, padding: (1, 0), () => ui.with_size((columns, _) => {
    state.setup_row = ui.list("settings", row_count, state.setup_row, row => {
      var entry = Line.of(fitted(label(setting_at(row)), label_width), faint)
      entry.add(shown_value(state, setting_at(row), columns - label_width - scrollbar_width))
      ui.styled_text(entry.runs, wraps: false)
    })
  }))

  ui.text(state.notice, style: line.changed)

  if ui.is_pressed(:enter, help: "edit") { state.typed_setting = "" }
  if ui.is_pressed(:char('n'), help: "short") { ask_short_name(edit state) }
  if ui.is_pressed(:tab, help: "other team") { state.show_other_team() }
  if ui.is_pressed(:char('-'), help: "up") { move_player(edit state, -1) }
  if ui.is_pressed(:char('+'), help: "down") { move_player(edit state, 1) }
  if ui.is_pressed(:char('u')) { state.undo() }
  if ui.is_pressed(:char('r')) { state.redo() }
  if state.typed_setting is not none { edit_dialog(edit state) }
  if state.typed_short_name is not none { short_name_dialog(edit state) }
}

fn label(setting: Setting) -> Text {
  match setting {
    :overs => "Overs"
    :team_name => "Team"
    :player_name(place) => "No. {place + 1}"
  }
}

// A long name is cut, so that it doesn't push its short name off the row.
fn shown_value(state: App, setting: Setting, columns: Int) -> Text {
  value = state.value_of(setting)
  :player_name(place) = setting else return value
  tag = " [{state.short_name_at(place) else return value}]"
  tui.truncate(value, max(columns - tui.display_width(tag), 1)) + tag
}

fn move_player(edit state: App, step: Int) {
  :player_name(from) = setting_at(state.setup_row) else return
  to = Place.of(from + step) else return
  state.swap_batters(from, to)
  state.setup_row = first_player_row + to
}

// Enter goes on to the next row, so that a whole team can be typed in one go.
fn edit_dialog(edit state: App) {
  setting = setting_at(state.setup_row)
  ui.dialog("setting {state.setup_row}", label(setting), () => {
    var typed: Text = state.typed_setting else panic("no setting is being edited")
    is_entered = ui.text_input("value", edit typed, placeholder: state.value_of(setting))
    state.typed_setting = typed
    if is_entered and state.change_setting(setting, typed) {
      is_last_row = state.setup_row + 1 == row_count
      state.typed_setting = if is_last_row { none } else { "" }
      if not is_last_row { state.setup_row += 1 }
    }

    ui.label("Enter goes on to the next, and Esc stops.", style: faint)
    if ui.is_pressed(:escape) { state.typed_setting = none }
  })
}

fn ask_short_name(edit state: App) {
  if setting_at(state.setup_row) is :player_name(_) { state.typed_short_name = "" }
}

// It has no placeholder, which would suggest that Enter keeps the short name, as it does a name.
fn short_name_dialog(edit state: App) {
  :player_name(place) = setting_at(state.setup_row) else panic("only a player has a short name")
  ui.dialog("short name", "Short name for {state.value_of(:player_name(place))}", () => {
    var typed: Text = state.typed_short_name else panic("no short name is being asked for")
    is_entered = ui.text_input("value", edit typed)
    if is_entered { state.change_short_name(place, typed) }
    state.typed_short_name = if is_entered { none } else { typed }

    ui.label("Leave it empty for none. Esc changes nothing.", style: faint)
    if ui.is_pressed(:escape) { state.typed_short_name = none }
  })
}
