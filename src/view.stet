// What the screen shows, and what each key does.
import extra/term_ui as ui
import extra/tui { Style }
import ./app { App }
import ./banner
import ./book { Book, Cards }
import ./card { Card }
import ./commentary
import ./help
import ./line
import ./over_table
import ./questions
import ./scorecard
import ./setup

const overs_per_page = 5

// A panel's border and padding take this many columns.
const frame_width = 4

// With less room than this, an ordinary over would wrap.
const table_width = 53

// This runs again after every key, so the state may change only inside a handler.
pub fn show(edit state: App) {
  cards = state.book.replay()
  line.draw([banner.scores(state.book, cards, state.innings), banner.standing(state.book, cards)])
  if state.save_failure is some(reason) { ui.label(" Not saved: {reason}", style: line.alert) }
  match state.screen {
    :overs => overs_screen(edit state, cards.of(state.innings))
    :scorecard => ui.panel("Scorecard", padding: (1, 0), () => both_scorecards(state.book, cards))
    :setup => setup.show(edit state)
    :help => ui.panel("Keys", padding: (1, 0), () => help.show())
  }

  is_table = state.screen is :overs
  if not is_table and ui.is_pressed(:escape, help: "score") { state.toggle(:overs) }
  if ui.is_pressed(:char('s'), help: if is_table { "card" } else { "" }) {
    state.toggle(:scorecard)
  }

  if ui.is_pressed(:char('t'), help: if is_table { "teams" } else { "" }) { state.toggle(:setup) }
  if ui.is_pressed(:char('?'), help: "keys") { state.toggle(:help) }
  if ui.is_pressed(:char('q'), help: "quit") { ui.quit() }
  ui.key_help()
  if state.question is some(question) { questions.ask(edit state, question) }
}

fn overs_screen(edit state: App, card: Card) {
  ui.with_size((screen_columns, _) => ui.row(height: :fill, () => {
    title = if state.is_correcting() {
      "Correcting · Enter goes back to the next ball"
    } else {
      "Overs"
    }

    style = if state.is_correcting() { line.changed } else { Style {} }
    ui.panel(title, width: :fill, padding: (1, 0), border_style: style, () => {
      ui.with_size((columns, rows) => line.draw(over_table.lines(state, card, columns, rows)))
    })

    card_panel(state, card, screen_columns - table_width - frame_width)
  }))

  ui.column(height: :fixed(3), padding: (1, 0), () => {
    ui.styled_text(commentary.on_cell(state, card).runs)
    prompt = "{state.kind.title}: how many runs were taken? (x for a wicket)"
    ui.text(if state.kind is :fair { state.notice } else { prompt }, style: line.changed)
  })

  scoring_keys(edit state)
  cursor_keys(edit state)
}

// Shows as much of the scorecard as there are columns for.
fn card_panel(state: App, card: Card, room: Int) {
  if room < scorecard.summary_width { return }
  is_full = room >= scorecard.full_width
  width = if is_full { scorecard.full_width } else { scorecard.summary_width }
  ui.panel("Scorecard", width: :fixed(width + frame_width), padding: (1, 0), () => {
    ui.with_size(
      (_, rows) => line.draw(
        if is_full {
          scorecard.full(card, state.batters(), state.fielders())
        } else {
          scorecard.summary(card, state.batters(), state.fielders(), rows)
        }
      )
    )
  })
}

fn both_scorecards(scorebook: Book, cards: Cards) {
  ui.scroll("scorecards", () => {
    line.draw(scorecard.full(cards.first, scorebook.first, scorebook.chase))
    if not cards.chase.cells.is_empty() {
      ui.separator()
      line.draw(scorecard.full(cards.chase, scorebook.chase, scorebook.first))
    }
  })
}

fn scoring_keys(edit state: App) {
  if ui.is_pressed(:char('w'), help: "wide") { state.type_kind(:wide) }
  if ui.is_pressed(:char('n'), help: "no-ball") { state.type_kind(:no_ball) }
  if ui.is_pressed(:char('b')) { state.type_kind(:bye) }
  if ui.is_pressed(:char('l')) { state.type_kind(:leg_bye) }
  if questions.typed_runs() is some(runs) { state.type_runs(runs) }
  if ui.is_pressed(:char('x'), help: "wicket") { state.begin_wicket() }
  if ui.is_pressed(:char('e'), help: "event") { state.ask(:which_event) }
  if ui.is_pressed(:char('o')) { state.ask(:bowler_of_over) }
  if ui.is_pressed(:char('O')) { state.ask(:relief_bowler) }
  if ui.is_pressed(:escape) { state.cancel() }
  if ui.is_pressed(:char('i')) { state.insert_ball() }
  if ui.is_pressed(:char('u'), help: "undo") { state.undo() }
  if ui.is_pressed(:char('r')) { state.redo() }
  if ui.is_pressed(:delete) { state.delete_entry() }
  if ui.is_pressed(:backspace) {
    if state.kind is :fair { state.delete_previous_entry() } else { state.cancel() }
  }
}

fn cursor_keys(edit state: App) {
  if ui.is_pressed(:left) { state.move_to(state.cursor - 1) }
  if ui.is_pressed(:right) { state.move_to(state.cursor + 1) }
  if ui.is_pressed(:up) { state.move_by_overs(-1) }
  if ui.is_pressed(:down) { state.move_by_overs(1) }
  if ui.is_pressed(:page_up) { state.move_by_overs(-overs_per_page) }
  if ui.is_pressed(:page_down) { state.move_by_overs(overs_per_page) }
  if ui.is_pressed(:home) { state.move_to(0) }
  if ui.is_pressed(:end) or ui.is_pressed(:enter) { state.move_to_end() }
  if ui.is_pressed(:tab) { state.show_innings(state.innings.other()) }
  if ui.is_pressed(:char('f')) { state.move_to_next_flag() }
}
