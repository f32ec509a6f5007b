// Styled lines of text, from which the screens are built.
import extra/term_ui as ui
import extra/tui { Run, Style }

pub const faint = Style { dim: true }
pub const strong = Style { bold: true }
pub const changed = Style { color: :yellow, bold: true }
pub const key = Style { color: :cyan, bold: true }
pub const alert = Style { color: :red, bold: true }

pub data Line { runs: List<Run> = [] }

pub fn Line.of(text: Str, style: Style = Style {}) -> Line { Line { runs: [Run { text, style }] } }

pub fn Line.add(edit self, text: Str, style: Style = Style {}) { @runs.push(Run { text, style }) }

pub fn Line.width(self) -> Int { tui.row_width(@runs) }

pub fn Line.pad_to(edit self, column: Int) { @add(" ".repeat(max(column - @width(), 0))) }

// Pads or cuts the text to exactly this many columns.
pub fn fitted(text: Str, columns: Size) -> Text {
  cut = tui.truncate(text, columns)
  cut + " ".repeat(max(columns - tui.display_width(cut), 0))
}

pub fn draw(lines: [Line]) {
  for each_line in lines { ui.styled_text(each_line.runs, wraps: false) }
}
