// Lays out an innings' scorecard, in full or as a summary to go beside the table.
import extra/tui { Style }
import ./card { Card, Cell }
import ./delivery { Delivery, Dismissal, Player, team_size }
import ./entry { Exit }
import ./figures { Extras }
import ./line { Line, faint, fitted, strong }
import ./names { Listing, beside_over_width }
import ./side { Side }
import ./wording

pub const summary_width = 23
pub const full_width = 66
const name_width = 18
const how_out_width = 28
const surname_width = 11
const column_width = 5

// The fielding side's names in each place that shortens them.
pub data FielderNames {
  beside_overs: List<Text>,
  in_summary: List<Text>,
  in_how_out: List<Text>,
  in_full: List<Text>,
}

// The table is seen beside either scorecard, so these are all told apart together.
pub fn fielder_names(card: Card, fielders: Side) -> FielderNames {
  rooms = List.filled_by(team_size, bowler => room_beside(short_figures(card, Player(bowler))))
  narrowest = min(least(rooms), beside_over_width)
  shown = names.together(fielders, [
    Listing.of(names.within(fielders, beside_over_width, narrowest), beside_over_width),
    names.within_each(fielders, rooms, narrowest),
    Listing.of(names.within(fielders, surname_width, narrowest), surname_width),
    Listing.of(names.cut_to(fielders, name_width - 1), name_width - 1),
  ])

  FielderNames {
    beside_overs: shown[0],
    in_summary: shown[1],
    in_how_out: shown[2],
    in_full: shown[3],
  }
}

// One column is left for the batter's mark.
fn summary_batter_names(card: Card, batters: Side) -> List<Text> {
  rooms = List.filled_by(
    team_size,
    batter => Size(min(surname_width, room_beside(score(card, Player(batter))) - 1)),
  )
  names.together(batters, [names.within_each(batters, rooms, least(rooms))])[0]
}

fn least(rooms: [Size]) -> Size { rooms.min() else panic("a side has players") }

pub fn full(card: Card, batters: Side, fielders: Side) -> List<Line> {
  var lines: List<Line> = [Line.of(row(batters.name, "", ["R", "B", "4s", "6s"]), strong)]

  // The names are cut first, to leave room for their marks.
  batter_names = names.cut_to(batters, name_width - 2)
  fielding = fielder_names(card, fielders)
  for batter in card.lineup.appeared {
    figures = card.batting[batter]
    numbers = [figures.runs, figures.balls, figures.fours, figures.sixes].map(n => "{n}")
    detail = how_out(card, batter, fielding.in_how_out)
    text = row(marked(card, batter, batter_names[batter]), detail, numbers)
    lines.push(Line.of(text, batter_style(card, batter)))
  }

  lines.push(Line.of(extras_row(card.extras)))
  progress = "{card.wickets.with_noun("wicket", "wickets")}, {wording.overs(card.balls)} overs"
  lines.push(Line.of(row("Total", progress, ["{card.total}"]), strong))

  falls = card.cells.filter(cell => cell.out is not none).map(cell => "{cell.total_after}")
  if not falls.is_empty() {
    lines.push(Line.of("Wickets fell at {falls.join(", ")}", faint))
  }

  lines.append([Line {}, Line.of(row("Bowling", "", ["O", "M", "R", "W"]), strong)])
  for bowler in card.bowling_order {
    lines.push(Line.of(row(fielding.in_full[bowler], "", bowling_figures(card, bowler))))
  }

  lines
}

fn row(name: Str, detail: Str, numbers: [Text]) -> Text {
  "{fitted(name, name_width - 1)} {fitted(detail, how_out_width)}{columns(numbers)}"
}

fn columns(numbers: [Text]) -> Text {
  numbers.map(number => " {number}".pad_start(column_width)).join("")
}

// With penalty runs the list may not fit its column, so it starts further left and is never cut.
fn extras_row(extras: Extras) -> Text {
  var kinds = "b {extras.byes}, lb {extras.leg_byes}, w {extras.wides}, nb {extras.no_balls}"
  if extras.penalties > 0 { kinds.add(", pen {extras.penalties}") }
  detail = kinds.pad_end(how_out_width)
  heading = "Extras ".pad_end(max(name_width + how_out_width - detail.size, 0))
  "{heading}{detail}{columns(["{extras.total()}"])}"
}

// If there aren't enough rows, the first batters who have gone are left off.
pub fn summary(card: Card, batters: Side, fielders: Side, rows: Size) -> List<Line> {
  var lower: List<Line> = [Line.of(summary_row("Extras", "{card.extras.total()}      ")), Line {}]
  bowler_names = fielder_names(card, fielders).in_summary
  for bowler in card.bowling_order {
    style = if card.attack.bowler_on() == bowler { strong } else { Style {} }
    lower.push(Line.of(summary_row(bowler_names[bowler], short_figures(card, bowler)), style))
  }

  var lines = List<Line>(), surplus = card.lineup.appeared.size + lower.size - rows
  if surplus > 0 {
    lines.push(Line.of("… s shows them all", faint))
    surplus += 1
  }

  batter_names = summary_batter_names(card, batters)
  for batter in card.lineup.appeared {
    if surplus > 0 and not is_batting(card, batter) {
      surplus -= 1
      continue
    }

    name = marked(card, batter, batter_names[batter])
    lines.push(Line.of(summary_row(name, score(card, batter)), batter_style(card, batter)))
  }

  lines + lower
}

fn room_beside(figures: Str) -> Size { max(summary_width - figures.size - 1, 1) }

fn summary_row(name: Str, figures: Str) -> Text { "{fitted(name, room_beside(figures))} {figures}" }

fn score(card: Card, batter: Player) -> Text {
  figures = card.batting[batter]
  "{figures.runs}{"({figures.balls})".pad_start(6)}"
}

fn short_figures(card: Card, bowler: Player) -> Text { bowling_figures(card, bowler).join("-") }

fn bowling_figures(card: Card, bowler: Player) -> List<Text> {
  figures = card.bowling[bowler]
  [wording.overs(figures.balls), "{figures.maidens}", "{figures.runs}", "{figures.wickets}"]
}

// Marks the striker with a star, and a batter whose leaving is flagged with an exclamation mark.
fn marked(card: Card, batter: Player, name: Str) -> Text {
  if card.is_leaving_flagged(batter) { return "{name}!" }
  if batter == card.lineup.crease.striker and not card.is_over() { "{name}*" } else { name }
}

fn batter_style(card: Card, batter: Player) -> Style {
  if card.is_leaving_flagged(batter) { return line.alert }
  if is_batting(card, batter) { strong } else { Style {} }
}

fn is_batting(card: Card, batter: Player) -> Bool {
  card.lineup.roster.standings[batter] is :batting
}

fn how_out(card: Card, batter: Player, fielders: [Text]) -> Text {
  if card.lineup.roster.standings[batter] is :hurt { return Exit.retired_hurt.title }
  match card.exit_of(batter)?.entry {
    none => "not out"
    some(:ball(ball)) => how_dismissed(ball, fielders)
    some(:event(:leaving(leaving))) if leaving.exit is :run_out =>
      "run out ({fielder_name(leaving.fielder, fielders)})"
    some(:event(:leaving(leaving))) => leaving.exit.title
    some(:event(_)) => panic("no other event takes a wicket")
  }
}

fn fielder_name(fielder: Player?, fielders: [Text]) -> Text {
  if fielder is some(player) { fielders[player] } else { "sub" }
}

fn how_dismissed(ball: Delivery, fielders: [Text]) -> Text {
  dismissal = ball.dismissal else panic("a batter is only out by a dismissal")
  bowler = fielders[ball.bowler]
  fielder = fielder_name(dismissal.fielder, fielders)
  match dismissal.how {
    :bowled => "b {bowler}"
    :caught if dismissal.fielder == ball.bowler => "c & b {bowler}"
    :caught => "c {fielder} b {bowler}"
    :stumped => "st {fielder} b {bowler}"
    :lbw | :hit_wicket => "{dismissal.how.title} b {bowler}"
    :run_out => "run out ({fielder})"
    :hit_twice | :obstructing => dismissal.how.title
  }
}
