// Describes the cell under the cursor, and says why if it's flagged.
import ./app { App }
import ./card { Card, Problem }
import ./line { Line }
import ./wording

pub fn on_cell(state: App, card: Card) -> Line {
  number = wording.ball_number(card.position_at(state.cursor))
  striker = state.batters().players[card.crease_at(state.cursor).striker]
  cell = card.cells.get(state.cursor) else return Line.of(
    if card.is_over() { "The innings is over." } else { "{number} {striker} to face" }
  )

  if cell.problem is some(problem) { return Line.of("{number} {explain(problem)}", line.alert) }
  Line.of("{number} {striker}: {cell.ball.runs} {cell.ball.kind.title}")
}

fn explain(problem: Problem) -> Text {
  match problem {
    :after_innings => "comes after the innings ended, so it isn't counted."
  }
}
