// The two batters who are in, and whether a recorded dismissal fits them.
import ./delivery { Delivery, Dismissal, End, Player }

pub data Crease { striker: Player, non_striker: Player }

pub fn Crease.has(self, batter: Player) -> Bool { batter == @striker or batter == @non_striker }

pub fn Crease.swapped(self) -> Crease { Crease { striker: @non_striker, non_striker: @striker } }

pub fn Crease.end_of(self, batter: Player) -> End {
  if batter == @striker { :strikers } else { :bowlers }
}

// The new batter goes to the end where the wicket fell, whichever way the two had run.
pub fn Crease.replacing(self, out: Player, incoming: Player, end: End) -> Crease {
  survivor = if out == @striker { @non_striker } else { @striker }
  match end {
    :strikers => Crease { striker: incoming, non_striker: survivor }
    :bowlers => Crease { striker: survivor, non_striker: incoming }
  }
}

// The ways in which a dismissal can contradict the replay. Where it still `stands`, the batter it
// names is out. Otherwise nobody is.
pub table Contradiction | stands: Bool {
  already_won           | false
  not_batting           | false
  not_off_this_ball     | true
  off_a_boundary        | true
  not_on_strike         | true
  stumped_by_bowler     | true
}

// `is_won` says whether this ball's runs reach the target, since they come before its wicket.
pub fn Crease.contradiction(
  self,
  ball: Delivery,
  dismissal: Dismissal,
  is_won: Bool,
) -> Contradiction? {
  if is_won { return :already_won }
  if not @has(dismissal.batter) { return :not_batting }
  if not dismissal.how.is_possible(ball.kind, ball.runs) { return :not_off_this_ball }
  if ball.is_boundary() { return :off_a_boundary }
  if dismissal.how.is_striker_only and dismissal.batter != @striker { return :not_on_strike }
  if dismissal.how is :stumped and dismissal.fielder == ball.bowler { return :stumped_by_bowler }
  none
}
