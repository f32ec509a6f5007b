// The rules of the replay, as terms for its claims. They're written from the spec and the Laws of
// cricket, and share no arithmetic with the code that they check.
import ./card { Cell, Terms }
import ./crease { Contradiction, Crease }
import ./delivery { Delivery, How, Player }

pub spec fn uses_a_ball(ball: Delivery) -> Bool {
  ball.kind is not :wide | :no_ball | :no_ball_bye | :no_ball_leg_bye
}

pub spec fn is_played(cell: Cell) -> Bool { cell.problem is not :after_innings }

pub spec fn scored(cell: Cell) -> Int {
  if not is_played(cell) {
    0
  } else if uses_a_ball(cell.ball) {
    cell.ball.runs
  } else {
    cell.ball.runs + 1
  }
}

pub spec fn scored_by(batter: Int, cell: Cell) -> Int {
  is_off_the_bat = cell.ball.kind is :fair | :no_ball
  if is_played(cell) and is_off_the_bat and cell.crease.striker == batter {
    cell.ball.runs
  } else {
    0
  }
}

pub spec fn conceded_by(bowler: Int, cell: Cell) -> Int {
  has_byes = cell.ball.kind is :bye | :leg_bye | :no_ball_bye | :no_ball_leg_bye
  if not is_played(cell) or cell.ball.bowler != bowler { return 0 }
  if has_byes { scored(cell) - cell.ball.runs } else { scored(cell) }
}

pub spec fn is_faced_by(batter: Int, cell: Cell) -> Bool {
  is_played(cell) and cell.crease.striker == batter and cell.ball.kind is not :wide
}

pub spec fn is_legal_ball_by(bowler: Int, cell: Cell) -> Bool {
  is_played(cell) and cell.ball.bowler == bowler and uses_a_ball(cell.ball)
}

pub spec fn is_wicket_for(bowler: Int, cell: Cell) -> Bool {
  dismissal = cell.ball.dismissal else return false
  cell.out is not none
    and cell.ball.bowler == bowler
    and dismissal.how is :bowled | :caught | :lbw | :stumped | :hit_wicket
}

pub spec fn wides(cell: Cell) -> Int {
  if cell.ball.kind is :wide { scored(cell) } else { 0 }
}

pub spec fn is_no_ball(cell: Cell) -> Bool {
  is_played(cell) and cell.ball.kind is :no_ball | :no_ball_bye | :no_ball_leg_bye
}

pub spec fn byes(cell: Cell) -> Int {
  if is_played(cell) and cell.ball.kind is :bye | :no_ball_bye { cell.ball.runs } else { 0 }
}

pub spec fn leg_byes(cell: Cell) -> Int {
  if is_played(cell) and cell.ball.kind is :leg_bye | :no_ball_leg_bye { cell.ball.runs } else { 0 }
}

pub spec fn has_ended(terms: Terms, balls: Int, total: Int, wickets: Int) -> Bool {
  balls >= terms.overs * 6 or wickets >= 10 or (terms.target is some(target) and total >= target)
}

pub spec fn has_ended_after(terms: Terms, cells: [Cell]) -> Bool {
  balls = cells.count(cell => is_played(cell) and uses_a_ball(cell.ball))
  wickets = cells.count(cell => cell.out is not none)
  has_ended(terms, balls, cells.sum(cell => scored(cell)), wickets)
}

spec fn ends_over(cell: Cell) -> Bool { uses_a_ball(cell.ball) and cell.position % 6 == 5 }

// Odd runs swap the batters, and so does the sixth legal ball of an over. Both together cancel.
pub spec fn ends_follow(cell: Cell, next: Crease) -> Bool {
  is_swapped = (cell.ball.runs % 2 == 1) != ends_over(cell)
  if not is_played(cell) or cell.out is not none { return true }
  if is_swapped {
    next.striker == cell.crease.non_striker and next.non_striker == cell.crease.striker
  } else {
    next == cell.crease
  }
}

// After the first wicket the third batter in the order comes in, and so on until the tenth. They go
// to the end where it fell, so they face next if that was the striker's, unless the over has ended.
pub spec fn new_batter_follows(cell: Cell, next: Crease, order: [Player]) -> Bool {
  if cell.out is none or cell.wickets_after == 10 { return true }
  dismissal = cell.ball.dismissal else return false
  incoming = order.get(cell.wickets_after + 1) else return false
  (newcomer, partner) = if (dismissal.end is :strikers) != ends_over(cell) {
    (next.striker, next.non_striker)
  } else {
    (next.non_striker, next.striker)
  }

  newcomer == incoming and partner != dismissal.batter and is_in(partner, cell.crease)
}

pub spec fn is_in(batter: Player, crease: Crease) -> Bool {
  batter == crease.striker or batter == crease.non_striker
}

// A ball's runs come before its wicket, and the match is over as soon as they reach the target.
spec fn is_won_by(terms: Terms, cell: Cell) -> Bool {
  terms.target is some(target) and cell.total_after >= target
}

spec fn can_be_either_batter(how: How) -> Bool { how is :run_out | :obstructing }

// A batter can be run out or obstruct the field off anything. The other ways leave no runs to take.
// A no-ball allows only hitting the ball twice, and a wide only a stumping or hitting the wicket.
spec fn can_fall_to(how: How, ball: Delivery) -> Bool {
  if can_be_either_batter(how) { return true }
  if ball.runs > 0 { return false }
  match ball.kind {
    :fair => true
    :no_ball => how is :hit_twice
    :wide => how is :stumped | :hit_wicket
    :bye | :leg_bye | :no_ball_bye | :no_ball_leg_bye => false
  }
}

pub spec fn is_true_of(contradiction: Contradiction, terms: Terms, cell: Cell) -> Bool {
  dismissal = cell.ball.dismissal else return false
  match contradiction {
    :already_won => is_won_by(terms, cell)
    :not_batting => not is_in(dismissal.batter, cell.crease)
    :not_off_this_ball => not can_fall_to(dismissal.how, cell.ball)
    :off_a_boundary => (cell.ball.runs == 4 or cell.ball.runs == 6) and not cell.ball.is_all_run
    :not_on_strike => {
      dismissal.batter == cell.crease.non_striker and not can_be_either_batter(dismissal.how)
    }
    :stumped_by_bowler => dismissal.how is :stumped and dismissal.fielder == cell.ball.bowler
  }
}

// Nobody is out but the batter who was recorded. That batter is out, flagged or not, if they were
// in and the match was still to be won.
pub spec fn honors_dismissal(terms: Terms, cell: Cell) -> Bool {
  dismissal = cell.ball.dismissal else return cell.out is none
  if is_played(cell) and is_in(dismissal.batter, cell.crease) and not is_won_by(terms, cell) {
    cell.out == dismissal.batter
  } else {
    cell.out is none
  }
}

// A flag on a dismissal gives a true reason. A dismissal with no such flag has nothing against it,
// so a bowler's flag can't stand in for one.
pub spec fn is_fairly_flagged(terms: Terms, cell: Cell) -> Bool {
  match cell.problem {
    some(:after_innings) => true
    some(:dismissal(contradiction)) => is_true_of(contradiction, terms, cell)
    none | some(:bowler(_)) => every reason: Contradiction { not is_true_of(reason, terms, cell) }
  }
}

pub spec fn stays_out(earlier: Cell, later: Cell) -> Bool {
  batter = earlier.out else return true
  later.out != batter and not (is_played(later) and is_in(batter, later.crease))
}

pub spec fn over_of(cell: Cell) -> Int { cell.position / 6 }

pub spec fn has_bowled(bowler: Player, over: Int, cells: [Cell]) -> Bool {
  cells.count(cell => over_of(cell) == over and cell.ball.bowler == bowler) > 0
}

// A flag on a bowler gives a true reason. It doesn't say that the over is another's if this bowler
// takes over, or carries on from an unflagged ball.
spec fn is_bowler_fairly_flagged(cell: Cell, earlier: [Cell]) -> Bool {
  some(:bowler(misfit)) = cell.problem else return true
  match misfit {
    :nobody_to_relieve => {
      cell.ball.takes_over
        and every other in earlier { over_of(other) != over_of(cell) or other.problem is not none }
    }
    :bowled_last_over => has_bowled(cell.ball.bowler, over_of(cell) - 1, earlier)
    :over_belongs_to(other) => {
      last = earlier.last() else return false
      has_bowled(other, over_of(cell), earlier)
        and other != cell.ball.bowler
        and not cell.ball.takes_over
        and (last.problem is not none or last.ball.bowler == other)
    }
  }
}

// Unless one of the two balls is flagged, nobody bowls in two overs running.
spec fn bowler_rests(earlier: Cell, later: Cell) -> Bool {
  earlier.problem is not none
    or later.problem is not none
    or over_of(later) != over_of(earlier) + 1
    or later.ball.bowler != earlier.ball.bowler
}

// Unless one of the two balls is flagged, an over changes hands only where the scorer said so.
spec fn bowler_carries_on(cells: [Cell], earlier: Int, later: Int) -> Bool {
  if not 0 <= earlier < later < cells.size { return true }
  cells[earlier].problem is not none
    or cells[later].problem is not none
    or over_of(cells[later]) != over_of(cells[earlier])
    or cells[later].ball.bowler == cells[earlier].ball.bowler
    or any at in earlier + 1..later + 1 { cells[at].ball.takes_over }
}

// Unless it's flagged, a takeover comes partway through an over.
spec fn takes_over_partway(cell: Cell, earlier: [Cell]) -> Bool {
  cell.problem is not none
    or not cell.ball.takes_over
    or any bowler in 0..11 { has_bowled(bowler, over_of(cell), earlier) }
}

pub spec fn bowlers_are_fairly_flagged(cells: [Cell]) -> Bool {
  opaque
  every later, cell in cells {
    is_bowler_fairly_flagged(cell, cells[..later])
      and takes_over_partway(cell, cells[..later])
      and every earlier in 0..later {
        bowler_rests(cells[earlier], cell) and bowler_carries_on(cells, earlier, later)
      }
  }
}
