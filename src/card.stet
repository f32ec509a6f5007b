// Replays an innings' entries, to work out who faced each ball and to build the scorecard.
part stopping, proofs/card, proofs/bowlers, proofs/rows

import ./attack { Attack, Misfit }
import ./crease { Contradiction, Crease }
import ./delivery { Delivery, Player, balls_per_over, team_size }
import ./entry { Entry, Event, penalty_runs }
import ./figures { Batting, Bowling, Extras }
import ./laws
import ./lineup { Lineup, Roster }
import ./order { Order }

pub type Overs = Int where it >= 1

// What ends an innings. Only the chase has a target, once it has begun.
pub data Terms { overs: Overs, target: Size? = none }

// Why an entry doesn't fit what came before it. `wrong_batter` is for an event.
pub type Problem = after_innings | dismissal(Contradiction) | bowler(Misfit) | wrong_batter

// An entry, with what the replay found out about it. `position`, `crease`, `roster` and `bowler_on`
// are as they were before it, and `position` counts legal balls.
pub data Cell {
  entry: Entry,
  position: Size,
  // The legal balls before it that wait for the same hurt batter. See `Card.balls_waiting`.
  balls_waiting: Size,
  crease: Crease,
  roster: Roster,
  bowler_on: Player?,
  total_after: Size,
  wickets_after: Size,
  // Who the card has as out by this entry.
  out: Player?,
  problem: Problem?,
}

// An entry that comes after the innings has ended stays in the table, but adds nothing to the card.
pub fn Cell.counts(self) -> Bool { @problem is not :after_innings }

pub type Card {
  pub readonly terms: Terms,
  pub readonly cells: List<Cell> = [],
  pub readonly total: Size = 0,
  pub readonly wickets: Size = 0,
  pub readonly balls: Size = 0,
  pub readonly extras: Extras = Extras {},
  pub readonly batting: [Batting; team_size] = [Batting {}; team_size],
  pub readonly lineup: Lineup,
  pub readonly bowling: [Bowling; team_size] = [Bowling {}; team_size],
  pub readonly bowling_order: List<Player> = [],
  pub readonly attack: Attack = Attack.new(),
  pub readonly has_delivery: Bool = false,
  // Unlike `balls`, this goes on past the end of the innings, so that every entry has its place.
  next_position: Size = 0,
  // A correction can leave balls after the side ran short of batters. They wait for a hurt batter,
  // and aren't in `next_position`, since his return would resume the over where it stopped. This
  // counts the legal ones since the end was left empty, to tell which over each is due in.
  balls_waiting: Size = 0,
}
  // The team's total is the batters' runs plus the extras.
  claim @total == @batting.sum(batter => batter.runs) + @extras.total()
  // The bowlers' figures account for every legal ball, and every run but byes, leg byes and
  // penalties.
  claim @balls == @bowling.sum(bowler => bowler.balls)
  claim @total
    == @bowling.sum(bowler => bowler.runs) + @extras.byes + @extras.leg_byes + @extras.penalties

  // The scorecard's rows leave nobody out.
  claim every p in 0..team_size { @lineup.appeared.has(p) or @batting[p] == Batting {} }
  claim every p in 0..team_size {
    if @lineup.roster.opening is :new_batter(batter, :yet_to_bat) and batter == p {
      @batting[p] == Batting {}
    }
  }
  claim every p in 0..team_size { @bowling_order.has(p) or @bowling[p] == Bowling {} }
  claim every p in 0..team_size { @bowling_order.count(bowler => bowler == p) <= 1 }
  claim every cell in @cells {
    if cell.out is some(batter) { @lineup.appeared.has(batter) }
  }

  // Nobody has a row who didn't come in: they were in the middle for something that counted, or are
  // there now with a ball still to be bowled.
  claim every p in 0..team_size {
    not @lineup.appeared.has(p)
      or @cells.count(cell => laws.is_in_for(p, cell)) > 0
      or (laws.is_in(p, @lineup.crease) and @balls < @terms.overs * 6)
  }

  // The rows are in the order that the batters came in, and one who returns keeps their row.
  claim laws.rows_are_in_order(@cells, @lineup)

  // Each figure is what the entries add up to.
  claim @total == @cells.sum(cell => laws.scored(cell))
  claim @wickets == @cells.count(cell => cell.out is not none)
  claim every p in 0..team_size {
    @batting[p].runs == @cells.sum(cell => laws.scored_by(p, cell))
  }
  claim every p in 0..team_size {
    @bowling[p].runs == @cells.sum(cell => laws.conceded_by(p, cell))
  }
  claim every p in 0..team_size {
    @batting[p].balls == @cells.count(cell => laws.is_faced_by(p, cell))
  }
  claim every p in 0..team_size {
    @bowling[p].balls == @cells.count(cell => laws.is_legal_ball_by(p, cell))
  }
  claim every p in 0..team_size {
    @bowling[p].wickets == @cells.count(cell => laws.is_wicket_for(p, cell))
  }
  claim @extras.wides == @cells.sum(cell => laws.wides(cell))
  claim @extras.no_balls == @cells.count(cell => laws.is_no_ball(cell))
  claim @extras.byes == @cells.sum(cell => laws.byes(cell))
  claim @extras.leg_byes == @cells.sum(cell => laws.leg_byes(cell))
  claim @extras.penalties == @cells.sum(cell => laws.penalties(cell))
  claim @has_delivery == @cells.any(cell => cell.entry is :ball(_))

  // So is the score after each entry.
  claim every i, cell in @cells {
    cell.total_after == @cells[..i + 1].sum(earlier => laws.scored(earlier))
  }
  claim every i, cell in @cells {
    cell.wickets_after == @cells[..i + 1].count(earlier => earlier.out is not none)
  }

  // Only legal deliveries use up a ball.
  claim @balls == @cells.count(cell => laws.is_played(cell) and laws.uses_a_ball(cell.entry))
  claim @balls <= @next_position
  claim @next_position == @cells.count(cell => laws.takes_a_place(@terms, cell))
  claim every i, cell in @cells {
    cell.position == @cells[..i].count(earlier => laws.takes_a_place(@terms, earlier))
  }
  claim every later, cell in @cells {
    cell.position <= @next_position
      and every earlier in 0..later { @cells[earlier].position <= cell.position }
  }

  // Balls wait only while an end is empty, so never before a delivery that counts.
  claim @balls_waiting == 0 or @lineup.roster.opening is :empty(_)
  claim every cell in @cells { cell.balls_waiting == 0 or cell.roster.opening is :empty(_) }

  // The right batter faces each ball, and whoever leaves is replaced at the right end.
  claim every i in 1..@cells.size {
    laws.batters_follow(@terms, @lineup.order.players, @cells[i - 1], laws.batters_at(@cells[i]))
  }
  claim @cells.size == 0
    or laws.batters_follow(
      @terms,
      @lineup.order.players,
      @cells[@cells.size - 1],
      laws.batters_of(@lineup),
    )
  claim every cell in @cells { laws.is_consistent(cell.crease, cell.roster) }

  // No dismissal or event is reassigned, and one that doesn't fit is flagged.
  claim every cell in @cells { laws.honors_dismissal(@terms, cell) }
  claim every cell in @cells { laws.is_fairly_flagged(@terms, cell) }

  // A batter who's out takes no further part, and so can't be out twice.
  claim every later in 0..@cells.size {
    every earlier in 0..later { laws.stays_out(@cells[earlier], @cells[later]) }
  }
  claim every cell in @cells {
    if cell.out is some(batter) { @lineup.roster.standings[batter] is :out }
  }

  // A bowler's flag is true, and a ball in the wrong over doesn't go unflagged.
  claim laws.bowlers_are_fairly_flagged(laws.balls_of(@cells))
  claim is_tracking(@attack, @balls, laws.balls_of(@cells))

  // Entries are played until the innings ends, and after that only as `is_in_time` allows.
  claim @wickets <= 10
  claim laws.has_ended(@terms, @balls, @total, @wickets) or @balls == @next_position
  claim @balls <= @terms.overs * 6
  claim if @terms.target is some(target) and @total >= target { @wickets < 10 }
  claim every i, cell in @cells {
    laws.is_played(cell) == laws.is_in_time(@terms, @cells[..i], cell)
  }

pub fn replay(entries: [Entry], order: Order, terms: Terms) -> Card {
  // Every entry has its cell, as it was typed.
  claim result.cells.map(cell => cell.entry) == entries
  claim result.terms == terms
  claim result.lineup.order == order and laws.opens_in_order(result)

  var card = Card { terms, lineup: Lineup.new(order) }
  for at, entry in entries {
    // Without this, the prover has to search for it among all of the card's claims.
    invariant card.cells.map(cell => cell.entry) == entries[..at]

    match entry {
      :ball(ball) => card.add_ball(ball)
      :event(event) => card.add_event(event)
    }
  }

  card
}

// Returns the card as it was before this cell.
pub fn Card.before(self, at: Size) -> Card {
  replay(@cells[..at].map(cell => cell.entry), @lineup.order, @terms)
}

fn Card.add_ball(edit self, ball: Delivery) {
  claim @cells.map(cell => cell.entry) == (old @cells).map(cell => cell.entry) + [:ball(ball)]
  claim @terms == old @terms and @lineup.order == old @lineup.order
  claim laws.at_start(self) == laws.at_start(old self)

  problem = @problem_with(ball)
  is_waiting = problem is :after_innings and @stop() is :short_of_batters
  dismissal = if lets_dismissal_stand(problem) { ball.dismissal } else { none }
  ends_over = ball.kind.is_legal and @balls % balls_per_over == balls_per_over - 1
  ends_last_over = ends_over and @balls / balls_per_over + 1 == @terms.overs
  is_maiden = ends_over and @is_maiden_so_far(ball)
  crease = @lineup.crease
  roster = @lineup.roster
  bowler_on = @attack.bowler_on()

  if problem is not :after_innings {
    @total += ball.team_runs()
    @batting[crease.striker].add(ball)
    @bowling[ball.bowler].add(ball, dismissal, is_maiden)
    @extras.add(ball)

    // Each run is charged to the bowler or is a bye. Saying so here keeps the proof short.
    prove @total
      == @bowling.sum(bowler => bowler.runs) + @extras.byes + @extras.leg_byes + @extras.penalties

    if ball.kind.is_legal { @balls += 1 }
    if dismissal is not none { @wickets += 1 }

    @lineup.add_ball(ball, dismissal, ends_over, ends_last_over)

    @bowling_order.push_unique(ball.bowler)
    @attack.add(ball)
    if ends_over { @attack.end_over(ball.bowler) }
  }

  @cells.push(Cell {
    entry: :ball(ball),
    position: @next_position,
    balls_waiting: @balls_waiting,
    crease,
    roster,
    bowler_on,
    total_after: @total,
    wickets_after: @wickets,
    out: dismissal?.batter,
    problem,
  })

  @has_delivery = true
  if ball.kind.is_legal {
    if is_waiting { @balls_waiting += 1 } else { @next_position += 1 }
  }

  proof rows_stay_in_order(old @cells, @cells, old @lineup, @lineup)
  proof bowlers_stay_fair(
    laws.balls_of(old @cells),
    laws.balls_of(@cells),
    old @attack,
    @attack,
    old @balls,
    @balls,
  )
}

fn Card.add_event(edit self, event: Event) {
  claim @cells.map(cell => cell.entry) == (old @cells).map(cell => cell.entry) + [:event(event)]
  claim @terms == old @terms and @lineup.order == old @lineup.order
  claim laws.at_start(self) == laws.at_start(old self)

  // An event never uses up a ball, changes a bowler's figures or has a say in whose over it is.
  claim @balls == old @balls and @bowling == old @bowling and @attack == old @attack

  problem = @problem_with_event(event)
  crease = @lineup.crease
  roster = @lineup.roster
  var out: Player? = none
  if problem is not :after_innings {
    @lineup.add_event(event)
    if not @lineup.has_empty_end() { @balls_waiting = 0 }
    if event is :leaving(leaving) and leaving.exit.is_wicket and crease.has(leaving.batter) {
      @wickets += 1
      out = leaving.batter
    }

    if event is :penalty {
      @total += penalty_runs
      @extras.penalties += penalty_runs
    }
  }

  @cells.push(Cell {
    entry: :event(event),
    position: @next_position,
    balls_waiting: @balls_waiting,
    crease,
    roster,
    bowler_on: @attack.bowler_on(),
    total_after: @total,
    wickets_after: @wickets,
    out,
    problem,
  })

  proof rows_stay_in_order(old @cells, @cells, old @lineup, @lineup)
}

// Returns the most serious problem, if there are several.
fn Card.problem_with(self, ball: Delivery) -> Problem? {
  if @is_over() { return :after_innings }
  if ball.dismissal is some(dismissal) {
    is_won = @reaches_target(@total + ball.team_runs())
    if @lineup.crease.contradiction(ball, dismissal, is_won) is some(found) {
      return :dismissal(found)
    }
  }

  :bowler(try @attack.misfit(ball))
}

fn Card.problem_with_event(self, event: Event) -> Problem? {
  if not @timing_of(event).counts { return :after_innings }
  if @lineup.fits(event) { none } else { :wrong_batter }
}

fn lets_dismissal_stand(problem: Problem?) -> Bool {
  match problem {
    none | some(:bowler(_)) => true
    some(:dismissal(contradiction)) => contradiction.stands
    some(:after_innings | :wrong_batter) => false
  }
}

fn Card.is_maiden_so_far(self, next: Delivery) -> Bool {
  (from, _) = @over_span(@next_position / balls_per_over)
  next.bowler_runs() == 0 and @cells[from..].all(cell => {
    ball = cell.entry.as_ball() else return true
    not cell.counts() or (ball.bowler == next.bowler and ball.bowler_runs() == 0)
  })
}

// Returns the cell in which this batter was out.
pub fn Card.exit_of(self, batter: Player) -> read Cell? {
  @cells.last_where(cell => cell.out == batter)
}

pub fn Card.is_leaving_flagged(self, batter: Player) -> Bool {
  @cells.any(cell => cell.problem is not none and cell.entry.leaver() == batter)
}

pub fn Card.flag_count(self) -> Size { @cells.count(cell => cell.problem is not none) }

pub fn Card.first_flag_from(self, start: Size) -> Size? {
  claim if result is some(found) {
    start <= found < @cells.size and @cells[found].problem is not none
  }

  claim every at in start..(result else @cells.size) { @cells[at].problem is none }

  for at in start..@cells.size {
    if @cells[at].problem is not none { return at }
  }

  none
}

// How things stand before an entry.
data Situation { position: Size, balls_waiting: Size, crease: Crease, roster: Roster }

// The index may be that of the empty cell at the end, where the next entry goes.
fn Card.situation_at(self, at: Size) -> Situation {
  if @cells.get(at) is some(Cell { position, balls_waiting, crease, roster, .. }) {
    return Situation { position, balls_waiting, crease, roster }
  }

  Situation {
    position: @next_position,
    balls_waiting: @balls_waiting,
    crease: @lineup.crease,
    roster: @lineup.roster,
  }
}

// Returns how many legal balls come before the cell at this index.
pub fn Card.position_at(self, at: Size) -> Size { @situation_at(at).position }

// Returns the batters whom an entry at this index would be for, even after the innings has stopped.
pub fn Card.crease_at(self, at: Size) -> Crease {
  situation = @situation_at(at)
  situation.roster.next_pair(situation.crease, @lineup.order)
}

// Returns the over that a new ball would go in, counted from 0.
pub fn Card.next_over(self) -> Size { @next_position / balls_per_over }

// Whoever bowled the last ball carries on, even in another's over, since that one has gone off.
pub fn Card.likely_bowler(self) -> Player? {
  last = @cells.last_where(cell => cell.entry is :ball(_) and cell.counts())
  if last?.entry is some(:ball(ball)) and @attack.misfit(ball) is :over_belongs_to(_) {
    return ball.bowler
  }

  @attack.likely_bowler()
}

// Returns the over that the cell at this index is in, or that it would be in if the hurt batter
// whom it's waiting for had come straight back.
pub fn Card.due_over_at(self, at: Size) -> Size {
  claim result == @position_at(at) / 6 or laws.roster_at(self, at).opening is :empty(_)

  situation = @situation_at(at)
  (situation.position + situation.balls_waiting) / balls_per_over
}

// Returns the indexes of the deliveries that share an over with this cell. Those that wait for a
// hurt batter all sit in one over, but share it only if they're due to.
pub fn Card.balls_of_over_at(self, at: Size) -> List<Size> {
  claim every other in result { other < @cells.size }
  claim every other, cell in @cells {
    result.has(other)
      == (cell.entry is :ball(_)
        and laws.over_of(cell) == @position_at(at) / 6
        and laws.due_over_of(cell) == @due_over_at(at))
  }

  (from, to) = @over_span(@position_at(at) / balls_per_over)
  due_over = @due_over_at(at)
  var balls = List<Size>()
  for other in from..to {
    invariant every i, cell in @cells {
      balls.has(i)
        == (from <= i < other and cell.entry is :ball(_) and laws.due_over_of(cell) == due_over)
    }

    if @cells[other].entry is :ball(_) and @due_over_at(other) == due_over { balls.push(other) }
  }

  balls
}

// Returns the indexes of an over's first cell and of the cell after its last. Overs count from 0.
pub fn Card.over_span(self, over: Size) -> (Size, Size) {
  claim every at, cell in @cells { (result.0 <= at < result.1) == (laws.over_of(cell) == over) }

  from = @cells.partition_point(cell => cell.position / balls_per_over < over)
  (from, @cells.partition_point(cell => cell.position / balls_per_over <= over))
}
