// The rules of the replay, as terms for its claims. They're written from the spec and the Laws of
// cricket, and share no arithmetic with the code that they check.
import ./card { Card, Cell, Problem, Terms }
import ./crease { Contradiction, Crease }
import ./delivery { Delivery, Dismissal, How, Player }
import ./entry { Entry, Event }
import ./lineup { Lineup, Roster, Standing }

pub spec fn uses_a_ball(entry: Entry) -> Bool {
  entry is :ball(ball) and ball.kind is not :wide | :no_ball | :no_ball_bye | :no_ball_leg_bye
}

pub spec fn is_played(cell: Cell) -> Bool { cell.problem is not :after_innings }

// The cell's delivery, if it has one and that came before the innings ended.
spec fn played_ball(cell: Cell) -> Delivery? {
  if is_played(cell) and cell.entry is :ball(ball) { ball } else { none }
}

pub spec fn dismissal_in(cell: Cell) -> Dismissal? {
  if cell.entry is :ball(ball) { ball.dismissal } else { none }
}

pub spec fn penalties(cell: Cell) -> Int {
  if is_played(cell) and cell.entry is :event(:penalty) { 5 } else { 0 }
}

pub spec fn scored(cell: Cell) -> Int {
  ball = played_ball(cell) else return penalties(cell)
  if uses_a_ball(cell.entry) { ball.runs } else { ball.runs + 1 }
}

pub spec fn scored_by(batter: Int, cell: Cell) -> Int {
  ball = played_ball(cell) else return 0
  if ball.kind is :fair | :no_ball and cell.crease.striker == batter { ball.runs } else { 0 }
}

pub spec fn conceded_by(bowler: Int, cell: Cell) -> Int {
  ball = played_ball(cell) else return 0
  has_byes = ball.kind is :bye | :leg_bye | :no_ball_bye | :no_ball_leg_bye
  if ball.bowler != bowler { return 0 }
  if has_byes { scored(cell) - ball.runs } else { scored(cell) }
}

pub spec fn is_faced_by(batter: Int, cell: Cell) -> Bool {
  played_ball(cell) is some(ball) and cell.crease.striker == batter and ball.kind is not :wide
}

pub spec fn is_legal_ball_by(bowler: Int, cell: Cell) -> Bool {
  played_ball(cell) is some(ball) and ball.bowler == bowler and uses_a_ball(cell.entry)
}

pub spec fn is_wicket_for(bowler: Int, cell: Cell) -> Bool {
  :ball(ball) = cell.entry else return false
  dismissal = ball.dismissal else return false
  cell.out is not none
    and ball.bowler == bowler
    and dismissal.how is :bowled | :caught | :lbw | :stumped | :hit_wicket
}

pub spec fn wides(cell: Cell) -> Int {
  if played_ball(cell) is some(ball) and ball.kind is :wide { scored(cell) } else { 0 }
}

pub spec fn is_no_ball(cell: Cell) -> Bool {
  played_ball(cell) is some(ball) and ball.kind is :no_ball | :no_ball_bye | :no_ball_leg_bye
}

pub spec fn byes(cell: Cell) -> Int {
  ball = played_ball(cell) else return 0
  if ball.kind is :bye | :no_ball_bye { ball.runs } else { 0 }
}

pub spec fn leg_byes(cell: Cell) -> Int {
  ball = played_ball(cell) else return 0
  if ball.kind is :leg_bye | :no_ball_leg_bye { ball.runs } else { 0 }
}

pub spec fn has_ended(terms: Terms, balls: Int, total: Int, wickets: Int) -> Bool {
  balls >= terms.overs * 6 or wickets >= 10 or (terms.target is some(target) and total >= target)
}

pub spec fn is_over(card: Card) -> Bool {
  card.lineup.roster.opening is :empty(_)
    or has_ended(card.terms, card.balls, card.total, card.wickets)
}

spec fn has_ended_after(terms: Terms, cells: [Cell]) -> Bool {
  balls = cells.count(cell => is_played(cell) and uses_a_ball(cell.entry))
  wickets = cells.count(cell => cell.out is not none)
  has_ended(terms, balls, cells.sum(cell => scored(cell)), wickets)
}

// A legal ball has its own place in an over, even after the innings, unless that might yet go on.
pub spec fn takes_a_place(terms: Terms, cell: Cell) -> Bool {
  uses_a_ball(cell.entry)
    and (is_played(cell) or has_ended(terms, cell.position, cell.total_after, cell.wickets_after))
}

// A batter can come in while nothing but a lack of batters has ended the innings. Penalty runs
// count whenever there's no target. They also count before a chase's first delivery, unless the
// side is already out.
pub spec fn is_in_time(terms: Terms, earlier: [Cell], cell: Cell) -> Bool {
  is_short = cell.roster.opening is :empty(_)
  can_go_on = not is_short or cell.entry is :event(:came_in(_))
  if can_go_on and not has_ended_after(terms, earlier) { return true }
  is_before_first_ball = not earlier.any(other => other.entry is :ball(_))
  is_out = is_short or earlier.count(other => other.out is not none) >= 10
  cell.entry is :event(:penalty) and (terms.target is none or (is_before_first_ball and not is_out))
}

spec fn ends_over(cell: Cell) -> Bool { uses_a_ball(cell.entry) and cell.position % 6 == 5 }

spec fn ends_last_over(terms: Terms, cell: Cell) -> Bool {
  uses_a_ball(cell.entry) and cell.position + 1 == terms.overs * 6
}

// Who leaves the crease at this cell, whether they're out or hurt.
pub spec fn leaver(cell: Cell) -> Player? {
  :event(:leaving(leaving)) = cell.entry else return cell.out
  if is_played(cell) and is_in(leaving.batter, cell.crease) { leaving.batter } else { none }
}

// Where the batting side stands between two entries.
pub spec data Batters { crease: Crease, roster: Roster }

pub spec fn batters_at(cell: Cell) -> Batters {
  Batters { crease: cell.crease, roster: cell.roster }
}

pub spec fn batters_of(lineup: Lineup) -> Batters {
  Batters { crease: lineup.crease, roster: lineup.roster }
}

// What one cell does to the batters.
pub spec fn batters_follow(terms: Terms, order: [Player], cell: Cell, now: Batters) -> Bool {
  was = batters_at(cell)
  if not is_played(cell) { return now == was }
  match cell.entry {
    :ball(ball) => {
      dismissal = if cell.out is none { none } else { ball.dismissal }
      follows_ball(order, ball, dismissal, ends_over(cell), ends_last_over(terms, cell), was, now)
    }
    :event(event) => follows_event(order, event, was, now)
  }
}

// Odd runs swap the batters, and so does the sixth legal ball of an over. Both together cancel.
// A new batter goes to the end where the wicket fell, so they face next if that was the striker's,
// unless the over has ended. They're new until the next ball. After the last over, nobody comes in.
pub spec fn follows_ball(
  order: [Player],
  ball: Delivery,
  dismissal: Dismissal?,
  is_sixth: Bool,
  is_last: Bool,
  was: Batters,
  now: Batters,
) -> Bool {
  opaque
  if dismissal is some(wicket) {
    next = if is_last { none } else { first_yet_to_bat(order, was.roster) }
    return is_replaced(next, wicket.batter, :out, (wicket.end is :strikers) != is_sixth, was, now)
  }

  now.roster.standings == was.roster.standings
    and now.roster.opening is :closed
    and if (ball.runs % 2 == 1) != is_sixth {
      is_swapped(was.crease, now.crease)
    } else {
      now.crease == was.crease
    }
}

// A batter who leaves is replaced at the end where they stood. An event does nothing if its batter
// isn't there to leave, or isn't free to come in.
pub spec fn follows_event(order: [Player], event: Event, was: Batters, now: Batters) -> Bool {
  opaque
  match event {
    :leaving(leaving) if is_in(leaving.batter, was.crease) => {
      standing: Standing = if leaving.exit is :retired_hurt { :hurt } else { :out }
      next = first_yet_to_bat(order, was.roster)
      is_replaced(next, leaving.batter, standing, leaving.batter == was.crease.striker, was, now)
    }
    :came_in(batter) if is_free_to_come(batter, was.roster) => is_brought_in(batter, was, now)
    :swap => is_swapped(was.crease, now.crease) and now.roster == was.roster
    :leaving(_) | :came_in(_) | :penalty => now == was
  }
}

spec fn is_swapped(was: Crease, now: Crease) -> Bool {
  now.striker == was.non_striker and now.non_striker == was.striker
}

spec fn first_yet_to_bat(order: [Player], roster: Roster) -> Player? {
  order.first_where(p => roster.standings[p] is :yet_to_bat)
}

// The next batter comes in, if there is one. Otherwise that end is left empty.
spec fn is_replaced(
  next: Player?,
  batter: Player,
  standing: Standing,
  faces_next: Bool,
  was: Batters,
  now: Batters,
) -> Bool {
  (newcomer, partner) = if faces_next {
    (now.crease.striker, now.crease.non_striker)
  } else {
    (now.crease.non_striker, now.crease.striker)
  }

  is_filled = match next {
    some(first) => newcomer == first and now.roster.opening == :new_batter(first, :yet_to_bat)
    none => newcomer == batter and now.roster.opening == :empty(batter)
  }

  is_filled
    and partner != batter
    and is_in(partner, was.crease)
    and now.roster.standings[batter] == standing
    and every p in 0..11 {
      p == batter or p == newcomer or now.roster.standings[p] == was.roster.standings[p]
    }
}

spec fn is_new(batter: Player, roster: Roster) -> Bool {
  roster.opening is :new_batter(latest, _) and latest == batter
}

spec fn is_free_to_come(batter: Player, roster: Roster) -> Bool {
  roster.opening is not :closed and roster.standings[batter] is :yet_to_bat | :hurt
}

// The batter takes the end that was last left, and whoever had it goes back to being as they were.
spec fn is_brought_in(batter: Player, was: Batters, now: Batters) -> Bool {
  before = was.roster.standings
  (displaced, standing) = match was.roster.opening {
    :new_batter(latest, earlier) => (latest, earlier)
    :empty(gone) => (gone, before[gone])
    :closed => return false
  }

  expected = if was.crease.striker == displaced {
    Crease { ..was.crease, striker: batter }
  } else {
    Crease { ..was.crease, non_striker: batter }
  }

  now.crease == expected
    and now.roster.opening == :new_batter(batter, before[batter])
    and every p in 0..11 {
      p == batter or now.roster.standings[p] == if p == displaced { standing } else { before[p] }
    }
}

// Those who are batting are the two at the crease, unless one has left and nobody replaced them.
pub spec fn is_consistent(crease: Crease, roster: Roster) -> Bool {
  crease.striker != crease.non_striker
    and (every p in 0..11 {
      (roster.standings[p] is :batting)
        == (is_in(p, crease) and not (roster.opening is :empty(gone) and gone == p))
    })
    and match roster.opening {
      :closed => true
      :new_batter(batter, was) => is_in(batter, crease) and was is :yet_to_bat | :hurt
      :empty(batter) => is_in(batter, crease) and roster.standings[batter] is :hurt | :out
    }
}

// The first two in the order open. They aren't new batters, and nobody has left yet.
pub spec fn opens_in_order(card: Card) -> Bool {
  order = card.lineup.order.players
  start = at_start(card)
  start.crease == Crease { striker: order[0], non_striker: order[1] }
    and start.roster.opening is :closed
    and every p in 0..11 { start.roster.standings[p] is :yet_to_bat | :batting }
}

pub spec fn at_start(card: Card) -> Batters {
  if card.cells.first() is some(first) { batters_at(first) } else { batters_of(card.lineup) }
}

// The index of the entry that brought this batter in: the last before which they were yet to bat.
// So a hurt batter's return doesn't count, and nor does a visit that an `in` took back. For an
// opener it's -1.
pub spec fn came_in_at(batter: Player, cells: [Cell]) -> Int {
  cells.find_last_where(cell => cell.roster.standings[batter] is :yet_to_bat) else -1
}

// The openers have the first two rows, and everyone else is below all who came in before them.
pub spec fn rows_are_in_order(cells: [Cell], lineup: Lineup) -> Bool {
  opaque
  rows = lineup.appeared
  rows.size >= 2
    and (every row in 0..2 {
      rows[row] == lineup.order.players[row] and came_in_at(rows[row], cells) == -1
    })
    and every lower in 2..rows.size {
      every upper in 0..lower {
        came_in_at(rows[upper], cells) < came_in_at(rows[lower], cells)
      }
    }
}

// What one entry may do to the rows. Each stays where it is, except that of a new batter who makes
// way and is yet to bat again. At most one is added below them.
pub spec fn rows_follow(was: Lineup, now: Lineup) -> Bool {
  opaque
  makes_way = was.roster.opening is :new_batter(batter, :yet_to_bat)
    and now.roster.standings[batter] is :yet_to_bat
  kept = if makes_way { was.appeared.size - 1 } else { was.appeared.size }
  2 <= kept <= now.appeared.size <= kept + 1
    and (every row in 0..kept { now.appeared[row] == was.appeared[row] })
    and (now.appeared.size == kept or was.roster.standings[now.appeared[kept]] is :yet_to_bat)
}

pub spec fn is_in(batter: Int, crease: Crease) -> Bool {
  batter == crease.striker or batter == crease.non_striker
}

// Penalty runs show nothing of who was in, since they can count after the innings has ended.
pub spec fn is_in_for(batter: Int, cell: Cell) -> Bool {
  is_played(cell) and cell.entry is not :event(:penalty) and is_in(batter, cell.crease)
}

// A ball's runs come before its wicket, and the match is over as soon as they reach the target.
spec fn is_won_by(terms: Terms, cell: Cell) -> Bool {
  terms.target is some(target) and cell.total_after >= target
}

spec fn can_be_either_batter(how: How) -> Bool { how is :run_out | :obstructing }

// A batter can be run out or obstruct the field off anything. The other ways leave no runs to take.
// A no-ball allows only hitting the ball twice, and a wide only a stumping or hitting the wicket.
spec fn can_fall_to(how: How, ball: Delivery) -> Bool {
  if can_be_either_batter(how) { return true }
  if ball.runs > 0 { return false }
  match ball.kind {
    :fair => true
    :no_ball => how is :hit_twice
    :wide => how is :stumped | :hit_wicket
    :bye | :leg_bye | :no_ball_bye | :no_ball_leg_bye => false
  }
}

pub spec fn is_true_of(contradiction: Contradiction, terms: Terms, cell: Cell) -> Bool {
  :ball(ball) = cell.entry else return false
  dismissal = ball.dismissal else return false
  match contradiction {
    :already_won => is_won_by(terms, cell)
    :not_batting => not is_in(dismissal.batter, cell.crease)
    :not_off_this_ball => not can_fall_to(dismissal.how, ball)
    :off_a_boundary => (ball.runs == 4 or ball.runs == 6) and not ball.is_all_run
    :not_on_strike => {
      dismissal.batter == cell.crease.non_striker and not can_be_either_batter(dismissal.how)
    }
    :stumped_by_bowler => dismissal.how is :stumped and dismissal.fielder == ball.bowler
  }
}

// Nobody is out but the batter who was recorded. That batter is out, flagged or not, if they were
// in and the match was still to be won.
pub spec fn honors_dismissal(terms: Terms, cell: Cell) -> Bool {
  if cell.entry is :event(:leaving(leaving)) and leaving.exit is not :retired_hurt {
    is_out = is_played(cell) and is_in(leaving.batter, cell.crease)
    return if is_out { cell.out == leaving.batter } else { cell.out is none }
  }

  dismissal = dismissal_in(cell) else return cell.out is none
  if is_played(cell) and is_in(dismissal.batter, cell.crease) and not is_won_by(terms, cell) {
    cell.out == dismissal.batter
  } else {
    cell.out is none
  }
}

// The event's batter wasn't batting, wasn't the non-striker, wasn't the new batter or couldn't come
// in. It's no fault to name someone who came in then anyway.
pub spec fn names_wrong_batter(cell: Cell) -> Bool {
  if cell.entry is :event(:came_in(batter)) {
    return not is_free_to_come(batter, cell.roster) and not is_new(batter, cell.roster)
  }

  :event(:leaving(leaving)) = cell.entry else return false
  match leaving.exit {
    :retired_hurt | :retired_out => cell.roster.standings[leaving.batter] is not :batting
    :run_out => leaving.batter != cell.crease.non_striker
    :timed_out => not is_new(leaving.batter, cell.roster)
  }
}

// A flag on a dismissal or an event gives a true reason. One with no such flag has nothing against
// it, so a bowler's flag can't stand in for one. An event never has a bowler's flag.
pub spec fn is_fairly_flagged(terms: Terms, cell: Cell) -> Bool {
  match cell.problem {
    some(:after_innings) => true
    some(:dismissal(contradiction)) => is_true_of(contradiction, terms, cell)
    some(:wrong_batter) => names_wrong_batter(cell)
    none | some(:bowler(_)) => {
      (cell.problem is none or cell.entry is :ball(_))
        and not names_wrong_batter(cell)
        and every reason: Contradiction { not is_true_of(reason, terms, cell) }
    }
  }
}

pub spec fn stays_out(earlier: Cell, later: Cell) -> Bool {
  batter = earlier.out else return true
  later.out != batter and not (played_ball(later) is not none and is_in(batter, later.crease))
}

pub spec fn over_of(cell: Cell) -> Int { cell.position / 6 }

pub spec fn roster_at(card: Card, at: Int) -> Roster {
  card.cells.get(at)?.roster else card.lineup.roster
}

pub spec fn due_over_of(cell: Cell) -> Int { (cell.position + cell.balls_waiting) / 6 }

// The rules for bowlers are about the deliveries alone, so no event can have a say in them.
pub spec data Bowled { ball: Delivery, over: Int, problem: Problem? }

pub spec fn balls_of(cells: [Cell]) -> [Bowled] { cells.filter_map(cell => as_bowled(cell)) }

spec fn as_bowled(cell: Cell) -> Bowled? {
  :ball(ball) = cell.entry else return none
  Bowled { ball, over: over_of(cell), problem: cell.problem }
}

pub spec fn has_bowled(bowler: Player, over: Int, cells: [Bowled]) -> Bool {
  cells.count(cell => cell.over == over and cell.ball.bowler == bowler) > 0
}

// A flag on a bowler gives a true reason. It doesn't say that the over is another's if this bowler
// takes over, or carries on from an unflagged ball.
spec fn is_bowler_fairly_flagged(cell: Bowled, earlier: [Bowled]) -> Bool {
  some(:bowler(misfit)) = cell.problem else return true
  match misfit {
    :nobody_to_relieve => {
      cell.ball.takes_over
        and every other in earlier { other.over != cell.over or other.problem is not none }
    }
    :bowled_last_over => has_bowled(cell.ball.bowler, cell.over - 1, earlier)
    :over_belongs_to(other) => {
      last = earlier.last() else return false
      has_bowled(other, cell.over, earlier)
        and other != cell.ball.bowler
        and not cell.ball.takes_over
        and (last.problem is not none or last.ball.bowler == other)
    }
  }
}

// Unless one of the two balls is flagged, nobody bowls in two overs running.
spec fn bowler_rests(earlier: Bowled, later: Bowled) -> Bool {
  earlier.problem is not none
    or later.problem is not none
    or later.over != earlier.over + 1
    or later.ball.bowler != earlier.ball.bowler
}

// Unless one of the two balls is flagged, an over changes hands only where the scorer said so.
spec fn bowler_carries_on(cells: [Bowled], earlier: Int, later: Int) -> Bool {
  if not 0 <= earlier < later < cells.size { return true }
  cells[earlier].problem is not none
    or cells[later].problem is not none
    or cells[later].over != cells[earlier].over
    or cells[later].ball.bowler == cells[earlier].ball.bowler
    or any at in earlier + 1..later + 1 { cells[at].ball.takes_over }
}

// Unless it's flagged, a takeover comes partway through an over.
spec fn takes_over_partway(cell: Bowled, earlier: [Bowled]) -> Bool {
  cell.problem is not none
    or not cell.ball.takes_over
    or any bowler in 0..11 { has_bowled(bowler, cell.over, earlier) }
}

pub spec fn bowlers_are_fairly_flagged(cells: [Bowled]) -> Bool {
  opaque
  every later, cell in cells {
    is_bowler_fairly_flagged(cell, cells[..later])
      and takes_over_partway(cell, cells[..later])
      and every earlier in 0..later {
        bowler_rests(cells[earlier], cell) and bowler_carries_on(cells, earlier, later)
      }
  }
}
