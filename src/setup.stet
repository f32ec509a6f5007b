// The screen for the match's length, and for each team's names and batting order.
import extra/term_ui as ui
import extra/tui
import ./app { App, Prompt, Setting, TypedAnswer }
import ./delivery { team_size }
import ./line { Line, faint, fitted }
import ./order { Place }

// The overs and the team's name come before the players.
const first_player_row = 2
const row_count = first_player_row + team_size

const label_width = 7

// A list keeps this free, even when it all fits.
const scrollbar_width = 1

fn setting_at(row: Size) -> Setting {
  match row {
    0 => :overs
    1 => :team_name
    else => :player_name(Place(row - first_player_row))
  }
}

pub fn show(edit state: App) {
  title = if state.setup_team is :first { "Batting first" } else { "Batting second" }
  ui.panel(title, padding: (1, 0), () => ui.with_size((columns, _) => {
    state.setup_row = ui.list("settings", row_count, state.setup_row, row => {
      var entry = Line.of(fitted(label(setting_at(row)), label_width), faint)
      entry.add(shown_value(state, setting_at(row), columns - label_width - scrollbar_width))
      ui.styled_text(entry.runs, wraps: false)
    })
  }))

  ui.text(state.notice, style: line.changed)

  if ui.is_pressed(:enter, help: "edit") { ask_setting(edit state) }
  if ui.is_pressed(:char('n'), help: "short") { ask_short_name(edit state) }
  if ui.is_pressed(:tab, help: "other team") { state.show_other_team() }
  if ui.is_pressed(:char('-'), help: "up") { move_player(edit state, -1) }
  if ui.is_pressed(:char('+'), help: "down") { move_player(edit state, 1) }
  if ui.is_pressed(:char('u')) { state.undo() }
  if ui.is_pressed(:char('r')) { state.redo() }
  if state.typed_answer is some(answer) { dialog(edit state, answer) }
}

fn label(setting: Setting) -> Text {
  match setting {
    :overs => "Overs"
    :team_name => "Team"
    :player_name(place) => "No. {place + 1}"
  }
}

// A long name is cut, so that it doesn't push its short name off the row.
fn shown_value(state: App, setting: Setting, columns: Int) -> Text {
  value = state.value_of(setting)
  :player_name(place) = setting else return value
  tag = " [{state.short_name_at(place) else return value}]"
  tui.truncate(value, max(columns - tui.display_width(tag), 1)) + tag
}

fn move_player(edit state: App, step: Int) {
  :player_name(from) = setting_at(state.setup_row) else return
  to = Place.of(from + step) else return
  state.swap_batters(from, to)
  state.setup_row = first_player_row + to
}

fn ask_setting(edit state: App) {
  state.typed_answer = TypedAnswer { prompt: :setting(setting_at(state.setup_row)) }
}

fn ask_short_name(edit state: App) {
  :player_name(place) = setting_at(state.setup_row) else return
  state.typed_answer = TypedAnswer { prompt: :short_name(place) }
}

data DialogText { title: Text, placeholder: Text = "", hint: Text }

fn text_for(state: App, prompt: Prompt) -> DialogText {
  match prompt {
    :setting(setting) => DialogText {
      title: label(setting),
      placeholder: state.value_of(setting),
      hint: "Enter goes on to the next, and Esc stops.",
    }

    // A placeholder would suggest that Enter keeps the short name, as it does a name.
    :short_name(place) => DialogText {
      title: "Short name for {state.value_of(:player_name(place))}",
      hint: "Leave it empty for none. Esc changes nothing.",
    }
  }
}

fn dialog(edit state: App, answer: TypedAnswer) {
  DialogText { title, placeholder, hint } = text_for(state, answer.prompt)
  ui.dialog("answer {state.setup_row}", title, () => {
    var typed = answer
    is_entered = ui.text_input("value", edit typed.text, placeholder: placeholder)
    state.typed_answer = typed
    if is_entered { enter_answer(edit state, typed) }

    ui.label(hint, style: faint)
    if ui.is_pressed(:escape) { state.typed_answer = none }
  })
}

fn enter_answer(edit state: App, answer: TypedAnswer) {
  match answer.prompt {
    :setting(setting) => if state.change_setting(setting, answer.text) {
      ask_next_setting(edit state)
    }
    :short_name(place) => {
      state.change_short_name(place, answer.text)
      state.typed_answer = none
    }
  }
}

// Going on to the next row lets a whole team be typed in one go.
fn ask_next_setting(edit state: App) {
  if state.setup_row + 1 == row_count {
    state.typed_answer = none
  } else {
    state.setup_row += 1
    ask_setting(edit state)
  }
}
