// What the screen shows, and what each key does.
import extra/term_ui as ui
import ./app { App }
import ./banner
import ./commentary
import ./line { Line }
import ./over_table
import ./questions

const overs_per_page = 5

// This runs again after every key, so the state may change only inside a handler.
pub fn show(edit state: App) {
  cards = state.book.replay()
  card = cards.of(state.innings)
  draw([banner.scores(state.book, cards, state.innings), banner.standing(state.book, cards)])
  ui.panel("Overs", padding: (1, 0), () => {
    ui.with_size((columns, rows) => draw(over_table.lines(state, card, columns, rows)))
  })

  draw([commentary.on_cell(state, card)])
  ui.text(if state.kind is :fair { state.notice } else { "{state.kind.title}: how many runs?" })

  scoring_keys(edit state)
  cursor_keys(edit state)
  if ui.is_pressed(:char('q'), help: "quit") { ui.quit() }
  ui.key_help()
  if state.question is some(question) { questions.ask(edit state, question) }
}

fn draw(lines: [Line]) {
  for each_line in lines { ui.styled_text(each_line.runs, wraps: false) }
}

fn scoring_keys(edit state: App) {
  if ui.is_pressed(:char('w'), help: "wide") { state.type_kind(:wide) }
  if ui.is_pressed(:char('n'), help: "no-ball") { state.type_kind(:no_ball) }
  if ui.is_pressed(:char('b'), help: "bye") { state.type_kind(:bye) }
  if ui.is_pressed(:char('l'), help: "leg bye") { state.type_kind(:leg_bye) }
  if questions.typed_runs() is some(runs) { state.type_runs(runs) }
  if ui.is_pressed(:char('x'), help: "wicket") { state.ask(:how_out) }
  if ui.is_pressed(:char('o'), help: "bowler") { state.ask(:bowler_of_over) }
  if ui.is_pressed(:char('O')) { state.ask(:relief_bowler) }
  if ui.is_pressed(:escape) { state.cancel() }
  if ui.is_pressed(:char('i')) { state.insert_ball() }
  if ui.is_pressed(:delete) { state.delete_ball() }
  if ui.is_pressed(:backspace) {
    if state.kind is :fair { state.delete_previous_ball() } else { state.cancel() }
  }
}

fn cursor_keys(edit state: App) {
  if ui.is_pressed(:left) { state.move_to(state.cursor - 1) }
  if ui.is_pressed(:right) { state.move_to(state.cursor + 1) }
  if ui.is_pressed(:up) { state.move_by_overs(-1) }
  if ui.is_pressed(:down) { state.move_by_overs(1) }
  if ui.is_pressed(:page_up) { state.move_by_overs(-overs_per_page) }
  if ui.is_pressed(:page_down) { state.move_by_overs(overs_per_page) }
  if ui.is_pressed(:home) { state.move_to(0) }
  if ui.is_pressed(:end) or ui.is_pressed(:enter) { state.move_to_end() }
  if ui.is_pressed(:tab, help: "innings") { state.show_innings(state.innings.other()) }
  if ui.is_pressed(:char('f')) { state.move_to_next_flag() }
}
