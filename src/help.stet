// The screen that lists every key.
import extra/term_ui as ui
import ./line { Line, fitted }

const keys: List<(Text, Text)> = [
  ("0-9 .", "Runs off the bat. On an old cell, this corrects it"),
  ("w n", "Wide or no-ball, and then any runs taken: w0, n4"),
  ("b l", "Byes or leg byes, and then how many: b1, lb2, nb4, nlb1"),
  ("x", "A wicket, after w or n if it fell to one. x - withdraws it"),
  ("e", "An event between balls, such as a retirement or penalty runs"),
  ("o O", "Choose this over's bowler, or who takes over from this ball"),
  ("Esc", "Drop an entry that's half typed"),
  ("", ""),
  ("Arrows", "Move about the table, as do Home, Page Up and Page Down"),
  ("Enter End", "Go back to the next ball"),
  ("f", "Go to the next flagged entry, which is marked with !"),
  ("i", "Insert a dot ball before this cell, to type over"),
  ("Del Bksp", "Delete this cell, or the one before it"),
  ("u r", "Undo, and redo"),
  ("", ""),
  ("Tab", "The other innings"),
  ("s", "The full scorecard"),
  ("t", "Teams: names, batting order and the number of overs"),
  ("q", "Quit"),
]

pub fn show() {
  ui.scroll(
    "help",
    () => for (key, meaning) in keys {
      var entry = Line.of(fitted(key, 11), line.key)
      entry.add(meaning)
      ui.styled_text(entry.runs)
    },
  )
}
