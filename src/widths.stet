// How many columns a player's name has in each place on the screen. The table and the scorecards
// are laid out to these widths, and src/names.stet shortens the names to them.
pub const under_cell = 3
pub const beside_over = 9
pub const in_how_out = 11
pub const in_full_card = 17

// A whole row of the summary, which is the short scorecard beside the table.
pub const summary_row = 23

// The most that a batter's name has in the summary, even if their figures leave more.
pub const batter_in_summary = 11

// Returns what these figures leave of a row of the summary.
pub fn beside_figures(figures: Str) -> Size { max(summary_row - figures.size - 1, 1) }
