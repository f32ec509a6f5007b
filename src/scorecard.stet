// Lays out an innings' scorecard, in full or as a summary to go beside the table.
import extra/tui { Style }
import ./card { Card, Cell }
import ./delivery { Delivery, Dismissal, Player }
import ./entry { Exit }
import ./figures { Extras }
import ./line { Line, faint, fitted, strong }
import ./names
import ./side { Side }
import ./widths
import ./wording

pub const summary_width = widths.summary_row
pub const full_width = 66
const how_out_width = 28
const column_width = 5

pub fn full(card: Card, batters: Side, fielders: Side) -> List<Line> {
  var lines: List<Line> = [Line.of(row(batters.name, "", ["R", "B", "4s", "6s"]), strong)]
  batter_names = names.batters_in_full(batters)
  fielding = names.of_fielders(card, fielders)
  for batter in card.lineup.appeared {
    figures = card.batting[batter]
    numbers = [figures.runs, figures.balls, figures.fours, figures.sixes].map(n => "{n}")
    detail = how_out(card, batter, fielding.in_how_out)
    text = row(marked(card, batter, batter_names[batter]), detail, numbers)
    lines.push(Line.of(text, batter_style(card, batter)))
  }

  lines.push(Line.of(extras_row(card.extras)))
  progress = "{card.wickets.with_noun("wicket", "wickets")}, {wording.overs(card.balls)} overs"
  lines.push(Line.of(row("Total", progress, ["{card.total}"]), strong))

  falls = card.cells.filter(cell => cell.out is not none).map(cell => "{cell.total_after}")
  if not falls.is_empty() {
    lines.push(Line.of("Wickets fell at {falls.join(", ")}", faint))
  }

  lines.append([Line {}, Line.of(row("Bowling", "", ["O", "M", "R", "W"]), strong)])
  for bowler in card.bowling_order {
    figures = wording.bowling_figures(card.bowling[bowler])
    lines.push(Line.of(row(fielding.in_full[bowler], "", figures)))
  }

  lines
}

fn row(name: Str, detail: Str, numbers: [Text]) -> Text {
  "{fitted(name, widths.in_full_card)} {fitted(detail, how_out_width)}{columns(numbers)}"
}

fn columns(numbers: [Text]) -> Text {
  numbers.map(number => " {number}".pad_start(column_width)).join("")
}

// With penalty runs the list may not fit its column, so it starts further left and is never cut.
fn extras_row(extras: Extras) -> Text {
  var kinds = "b {extras.byes}, lb {extras.leg_byes}, w {extras.wides}, nb {extras.no_balls}"
  if extras.penalties > 0 { kinds.add(", pen {extras.penalties}") }
  detail = kinds.pad_end(how_out_width)
  heading = "Extras ".pad_end(max(widths.in_full_card + 1 + how_out_width - detail.size, 0))
  "{heading}{detail}{columns(["{extras.total()}"])}"
}

// If there aren't enough rows, the first batters who have gone are left off.
pub fn summary(card: Card, batters: Side, fielders: Side, rows: Size) -> List<Line> {
  var lower: List<Line> = [Line.of(summary_row("Extras", "{card.extras.total()}      ")), Line {}]
  bowler_names = names.of_fielders(card, fielders).in_summary
  for bowler in card.bowling_order {
    style = if card.attack.bowler_on() == bowler { strong } else { Style {} }
    figures = wording.bowling_summary(card.bowling[bowler])
    lower.push(Line.of(summary_row(bowler_names[bowler], figures), style))
  }

  var lines = List<Line>(), surplus = card.lineup.appeared.size + lower.size - rows
  if surplus > 0 {
    lines.push(Line.of("… s shows them all", faint))
    surplus += 1
  }

  batter_names = names.batters_in_summary(card, batters)
  for batter in card.lineup.appeared {
    if surplus > 0 and not is_batting(card, batter) {
      surplus -= 1
      continue
    }

    name = marked(card, batter, batter_names[batter])
    figures = wording.batting_summary(card.batting[batter])
    lines.push(Line.of(summary_row(name, figures), batter_style(card, batter)))
  }

  lines + lower
}

fn summary_row(name: Str, figures: Str) -> Text {
  "{fitted(name, widths.beside_figures(figures))} {figures}"
}

// Marks the striker with a star, and a batter whose leaving is flagged with an exclamation mark.
fn marked(card: Card, batter: Player, name: Str) -> Text {
  if card.is_leaving_flagged(batter) { return "{name}!" }
  if batter == card.lineup.crease.striker and not card.is_over() { "{name}*" } else { name }
}

fn batter_style(card: Card, batter: Player) -> Style {
  if card.is_leaving_flagged(batter) { return line.alert }
  if is_batting(card, batter) { strong } else { Style {} }
}

fn is_batting(card: Card, batter: Player) -> Bool {
  card.lineup.roster.standings[batter] is :batting
}

fn how_out(card: Card, batter: Player, fielders: [Text]) -> Text {
  if card.lineup.roster.standings[batter] is :hurt { return Exit.retired_hurt.title }
  match card.exit_of(batter)?.entry {
    none => "not out"
    some(:ball(ball)) => how_dismissed(ball, fielders)
    some(:event(:leaving(leaving))) if leaving.exit is :run_out =>
      run_out_by(leaving.fielder, fielders)
    some(:event(:leaving(leaving))) => leaving.exit.title
    some(:event(_)) => panic("no other event takes a wicket")
  }
}

fn fielder_name(fielder: Player?, fielders: [Text]) -> Text {
  if fielder is some(player) { fielders[player] } else { "sub" }
}

fn run_out_by(fielder: Player?, fielders: [Text]) -> Text {
  "run out ({fielder_name(fielder, fielders)})"
}

fn how_dismissed(ball: Delivery, fielders: [Text]) -> Text {
  dismissal = ball.dismissal else panic("a batter is only out by a dismissal")
  bowler = fielders[ball.bowler]
  fielder = fielder_name(dismissal.fielder, fielders)
  match dismissal.how {
    :bowled => "b {bowler}"
    :caught if dismissal.fielder == ball.bowler => "c & b {bowler}"
    :caught => "c {fielder} b {bowler}"
    :stumped => "st {fielder} b {bowler}"
    :lbw | :hit_wicket => "{dismissal.how.title} b {bowler}"
    :run_out => run_out_by(dismissal.fielder, fielders)
    :hit_twice | :obstructing => dismissal.how.title
  }
}
