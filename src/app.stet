// The state of the interface, and what the scorer can do to it.
import ./card { Card }
import ./delivery { Delivery, Kind, Runs, balls_per_over }
import ./side { Side }
import ./wording

pub data App {
  side: Side,
  // A delivery's index, or the number of deliveries for the empty cell where the next one goes.
  cursor: Size = 0,
  // What has been typed so far of an entry, which its runs will finish.
  kind: Kind = :fair,
  // The deliveries that the last correction gave to another batter.
  reworked: Set<Size> = Set(),
  notice: Text = "",
}

pub fn App.new() -> App { App { side: Side.new("Home") } }

pub fn App.card(self) -> Card { card.replay(@side.deliveries) }

pub fn App.is_correcting(self) -> Bool { @cursor < @side.deliveries.size }

// Moving discards an entry that's half typed. It stops at either end of the innings.
pub fn App.move_to(edit self, at: Int) {
  @cursor = at.clamp(0, @side.deliveries.size)
  @cancel()
}

// Keeps to the same column, as far as that over reaches.
pub fn App.move_by_overs(edit self, overs: Int) {
  card = @card()
  over = card.position_at(@cursor) / balls_per_over
  column = @cursor - card.over_span(over).0
  (from, to) = card.over_span(max(over + overs, 0))
  is_last_over = card.position_at(to) / balls_per_over <= over + overs
  @move_to(min(from + column, if is_last_over { to } else { to - 1 }))
}

pub fn App.cancel(edit self) {
  @kind = :fair
  @notice.clear()
}

// Byes and leg byes combine with a no-ball that was typed first. Any other kind starts again.
table combine(typed: Kind, added: Kind) -> Kind {
  :no_ball or :no_ball_bye or :no_ball_leg_bye | :bye => :no_ball_bye
  :no_ball or :no_ball_bye or :no_ball_leg_bye | :leg_bye => :no_ball_leg_bye
  _ | _ => added
}

// There's no such thing as no byes.
table kind_for(typed: Kind, runs: Runs) -> Kind {
  :bye or :leg_bye                 | 0 => :fair
  :no_ball_bye or :no_ball_leg_bye | 0 => :no_ball
  _                                | _ => typed
}

pub fn App.type_kind(edit self, kind: Kind) { @kind = combine(@kind, kind) }

pub fn App.type_runs(edit self, runs: Runs) {
  kind = kind_for(@kind, runs)
  if not @is_correcting() { return @add(Delivery { kind, runs }) }

  before = @card()
  @side.correct_runs(@cursor, kind, runs)
  now = wording.symbol(@side.deliveries[@cursor])
  @report(before, "{wording.symbol(before.cells[@cursor].ball)} is now {now}")
}

fn App.add(edit self, ball: Delivery) {
  @side.insert(@cursor, ball)
  @reworked.clear()
  @move_to(@cursor + 1)
}

// Makes room for a delivery that was missed. It starts as a dot ball, to be typed over.
pub fn App.insert_ball(edit self) {
  if not @is_correcting() { return }
  before = @card()
  @side.insert(@cursor, Delivery { kind: :fair, runs: 0 })
  @report(before, "inserted a dot ball")
}

pub fn App.delete_ball(edit self) {
  if not @is_correcting() { return }
  before = @card()
  @side.remove(@cursor)
  @report(before, "deleted {wording.symbol(before.cells[@cursor].ball)}")
}

pub fn App.delete_previous_ball(edit self) {
  if @cursor == 0 { return }
  @move_to(@cursor - 1)
  @delete_ball()
}

// Says what a correction at the cursor has done to the rest of the innings.
fn App.report(edit self, before: Card, change: Str) {
  after = @card()
  @cancel()
  @reworked = reworked_cells(before, after, @cursor)
  @notice = "{wording.ball_number(before.position_at(@cursor))}: {change}."
  if after.total != before.total { @notice.add(" Total {before.total} → {after.total}.") }
  if not @reworked.is_empty() {
    @notice.add(" {@reworked.size.with_noun("ball", "balls")} changed batter.")
  }
}

// Compares the cells from `at` on. They're matched from the end, as one may have come or gone.
fn reworked_cells(before: Card, after: Card, at: Size) -> Set<Size> {
  shift = after.cells.size - before.cells.size
  var reworked = Set<Size>()
  for i in at + max(shift, 0)..after.cells.size {
    if after.cells[i].crease.striker != before.cells[i - shift].crease.striker { reworked.add(i) }
  }

  reworked
}
