// Lays out the table of overs. Each entry is a cell, with its batter underneath.
import extra/tui { Style }
import ./app { App }
import ./card { Card, Cell }
import ./delivery { Player, balls_per_over }
import ./entry { Entry }
import ./line { Line, faint, strong }
import ./names
import ./widths
import ./wording

const number_width = 3
const heading_width = number_width + widths.beside_over + 2
const score_width = 7
const min_cell_width = 3

data Tile { symbol: Text, style: Style, batter: Text, batter_style: Style = faint }

// Each side's names, as the table shortens them.
data Labels { batters: List<Text>, bowlers: List<Text> }

// Returns the lines around the cursor that fit in this many columns and rows.
pub fn lines(state: App, card: Card, columns: Size, rows: Size) -> List<Line> {
  last_over = card.next_over()
  cursor_over = card.position_at(state.cursor) / balls_per_over
  labels = Labels {
    batters: names.under_cells(state.batters()),
    bowlers: names.of_fielders(card, state.fielders()).beside_overs,
  }

  // An over takes at least two lines, so any that's further from the cursor is out of sight.
  var all_lines = List<Line>(), cursor_line = 0
  for over in max(cursor_over - rows, 0)..=min(cursor_over + rows, last_over) {
    if add_over(edit all_lines, state, card, labels, over, columns) is some(at) { cursor_line = at }
  }

  // Lines come in pairs, which scrolling keeps together.
  room = rows - rows % 2
  first = max(min(cursor_line - room / 4 * 2, all_lines.size - room), 0)
  all_lines.truncate(first + room)
  all_lines.split_off(first)
}

// Returns the line that has the cursor, if it's in this over. A long over wraps.
fn add_over(
  edit out: List<Line>,
  state: App,
  card: Card,
  labels: Labels,
  over: Size,
  columns: Size,
) -> Size? {
  (from, to) = card.over_span(over)
  has_next_cell = card.next_over() == over
  tiles_end = columns - score_width

  var top = Line.of("{over + 1} ".pad_start(number_width + 1), faint), bottom = Line {}
  bowlers = bowlers_of(state, card, card.cells[from..to])
  if bowlers.first() is some(first) { top.add(labels.bowlers[first]) }
  if bowlers.size > 1 {
    bottom.pad_to(number_width + 1)
    bottom.add(labels.bowlers[bowlers[bowlers.size - 1]])
  }

  var cursor_line: Size? = none
  for at in from..if has_next_cell { to + 1 } else { to } {
    tile = tile_at(state, card, labels, at)
    width = max(tui.display_width(tile.symbol), tui.display_width(tile.batter))
    if at > from and top.width() + 1 + max(width, min_cell_width) > tiles_end {
      out.append([replace(edit top, Line {}), replace(edit bottom, Line {})])
    }

    top.pad_to(max(top.width() + 1, heading_width))
    bottom.pad_to(top.width())
    top.add(line.fitted(tile.symbol, max(width, min_cell_width)), Style {
      ..tile.style,
      reverse: at == state.cursor,
    })

    bottom.add(tile.batter, tile.batter_style)
    if at == state.cursor { cursor_line = out.size }
  }

  if card.cells[from..to].any(cell => cell.counts()) {
    runs = card.cells[from..to].sum(cell => if cell.counts() { cell.entry.team_runs() } else { 0 })
    last = card.cells[to - 1]
    top.pad_to(tiles_end)
    top.add("{last.total_after}/{last.wickets_after}".pad_start(score_width), strong)
    bottom.pad_to(tiles_end)
    bottom.add("+{runs}".pad_start(score_width), faint)
  }

  out.append([top, bottom])
  cursor_line
}

// Leaves out the bowler of a ball that has slipped in from another over, unless there's no other.
fn bowlers_of(state: App, card: Card, cells: [Cell]) -> List<Player> {
  first = cells.filter_map(cell => cell.entry.as_ball()).first() else {
    return if state.next_bowler(card) is some(next) and not card.is_over() { [next] } else { [] }
  }

  var bowlers = cells
    .filter(cell => cell.problem is not :bowler(_))
    .filter_map(cell => cell.entry.as_ball()?.bowler)
  bowlers.dedup()
  if bowlers.is_empty() { [first.bowler] } else { bowlers }
}

fn tile_at(state: App, card: Card, labels: Labels, at: Size) -> Tile {
  cell = card.cells.get(at) else {
    if card.is_over() { return Tile { symbol: "end", style: faint, batter: "" } }
    return Tile { symbol: "_", style: Style {}, batter: labels.batters[card.lineup.crease.striker] }
  }

  batter: Text = if batter_under(cell) is some(player) { labels.batters[player] } else { "" }
  batter_style = if state.reworked.has(at) { line.changed } else { faint }

  // The mark shows a flag on a terminal that has no colors.
  if cell.problem is not none {
    return Tile {
      symbol: "{wording.symbol(cell.entry)}!",
      style: Style { ..line.alert, underline: true, strike: not cell.counts() },
      batter,
      batter_style,
    }
  }

  Tile { symbol: wording.symbol(cell.entry), style: style_of(cell.entry), batter, batter_style }
}

// An event shows the batter that it names. Nobody faces a ball that isn't counted.
fn batter_under(cell: Cell) -> Player? {
  if cell.entry is :event(event) { return event.batter() }
  if cell.counts() { cell.crease.striker } else { none }
}

fn style_of(entry: Entry) -> Style {
  if entry.leaver() is not none { return Style { color: :magenta, bold: true } }
  ball = entry.as_ball() else return Style { color: :cyan }
  if ball.kind is not :fair { return Style { color: :cyan } }
  if ball.is_boundary() { Style { color: :green, bold: true } } else { Style {} }
}
