// Replays an innings' deliveries, to work out who faced each one and to build the scorecard.
import ./attack { Attack, Misfit }
import ./crease { Contradiction, Crease }
import ./delivery { Delivery, Dismissal, Player, balls_per_over, team_size }
import ./figures { Batting, Bowling, Extras }
import ./order { Order }

pub type Overs = Int where it >= 1

// What ends an innings. Only the chase has a target.
pub data Terms { overs: Overs, target: Size? = none }

// Why an entry doesn't fit what came before it.
pub type Problem = after_innings | dismissal(Contradiction) | bowler(Misfit)

// A delivery, with what the replay found out about it. `position`, `crease` and `bowler_on` are as
// they were before it was bowled, and `position` counts legal balls.
pub data Cell {
  ball: Delivery,
  position: Size,
  crease: Crease,
  bowler_on: Player?,
  total_after: Size,
  wickets_after: Size,
  // Who the card has as out off this ball.
  out: Player?,
  problem: Problem?,
}

// An entry that comes after the innings has ended stays in the table, but adds nothing to the card.
pub fn Cell.counts(self) -> Bool { @problem is not :after_innings }

pub type Card {
  pub readonly terms: Terms,
  pub readonly cells: List<Cell> = [],
  pub readonly total: Size = 0,
  pub readonly wickets: Size = 0,
  pub readonly balls: Size = 0,
  pub readonly extras: Extras = Extras {},
  pub readonly batting: [Batting; team_size] = [Batting {}; team_size],
  pub readonly crease: Crease,
  pub readonly batting_order: List<Player>,
  pub readonly waiting: List<Player>,
  is_all_out: Bool = false,
  pub readonly bowling: [Bowling; team_size] = [Bowling {}; team_size],
  pub readonly bowling_order: List<Player> = [],
  pub readonly attack: Attack = Attack.new(),
  // Unlike `balls`, this goes on past the end of the innings, so that every entry has its place.
  next_position: Size = 0,
}
  // The team's total is the batters' runs plus the extras.
  claim @total == @batting.sum(batter => batter.runs) + @extras.total()
  // The bowlers' figures account for every legal ball, and every run but the byes and leg byes.
  claim @balls == @bowling.sum(bowler => bowler.balls)
  claim @total == @bowling.sum(bowler => bowler.runs) + @extras.byes + @extras.leg_byes

pub fn replay(deliveries: [Delivery], order: Order, terms: Terms) -> Card {
  var card = Card {
    terms,
    crease: Crease { striker: order.players[0], non_striker: order.players[1] },
    batting_order: copy order.players[..2],
    waiting: copy order.players[2..],
  }

  for ball in deliveries { card.add(ball) }
  card
}

pub fn Card.is_over(self) -> Bool {
  @is_all_out or @balls / balls_per_over >= @terms.overs or @reaches_target(@total)
}

fn Card.reaches_target(self, total: Int) -> Bool {
  @terms.target is some(target) and total >= target
}

fn Card.add(edit self, ball: Delivery) {
  crease = @crease
  bowler_on = @attack.bowler_on()
  problem = @problem_with(ball)
  dismissal = if lets_dismissal_stand(problem) { ball.dismissal } else { none }
  if problem is not :after_innings { @play(ball, dismissal) }

  @cells.push(Cell {
    ball,
    position: @next_position,
    crease,
    bowler_on,
    total_after: @total,
    wickets_after: @wickets,
    out: dismissal?.batter,
    problem,
  })

  if ball.kind.is_legal { @next_position += 1 }
}

// Returns the most serious problem, if there are several.
fn Card.problem_with(self, ball: Delivery) -> Problem? {
  if @is_over() { return :after_innings }
  if ball.dismissal is some(dismissal) {
    is_won = @reaches_target(@total + ball.team_runs())
    if @crease.contradiction(ball, dismissal, is_won) is some(found) { return :dismissal(found) }
  }

  :bowler(try @attack.misfit(ball))
}

fn lets_dismissal_stand(problem: Problem?) -> Bool {
  match problem {
    none | some(:bowler(_)) => true
    some(:dismissal(contradiction)) => contradiction.stands
    some(:after_innings) => false
  }
}

fn Card.play(edit self, ball: Delivery, dismissal: Dismissal?) {
  @total += ball.team_runs()
  @batting[@crease.striker].add(ball)
  @bowling[ball.bowler].add(ball)
  @extras.add(ball)
  if ball.kind.is_legal { @balls += 1 }

  @bowling_order.push_unique(ball.bowler)
  @attack.add(ball)
  if ball.runs % 2 == 1 { @crease = @crease.swapped() }
  if dismissal is some(standing) { @dismiss(standing, ball.bowler) }
  if ball.kind.is_legal and @balls % balls_per_over == 0 { @end_over(ball) }
}

fn Card.dismiss(edit self, dismissal: Dismissal, bowler: Player) {
  @wickets += 1
  if dismissal.how.credits_bowler { @bowling[bowler].wickets += 1 }
  if @waiting.is_empty() {
    @is_all_out = true
  } else {
    incoming = @waiting.remove(0)
    @batting_order.push(incoming)
    @crease = @crease.replacing(dismissal.batter, incoming, dismissal.end)
  }
}

// The last ball doesn't have its cell yet.
fn Card.end_over(edit self, last_ball: Delivery) {
  bowler = last_ball.bowler
  earlier = @cells[@over_span(@next_position / balls_per_over).0..]
  is_maiden = last_ball.bowler_runs() == 0
    and earlier.all(cell => cell.ball.bowler == bowler and cell.ball.bowler_runs() == 0)
  if is_maiden { @bowling[bowler].maidens += 1 }

  @attack.end_over(bowler)
  @crease = @crease.swapped()
}

// Returns the cell in which this batter was out.
pub fn Card.exit_of(self, batter: Player) -> read Cell? {
  @cells.last_where(cell => cell.out == batter)
}

pub fn Card.is_dismissal_flagged(self, batter: Player) -> Bool {
  @cells.any(cell => cell.problem is not none and cell.ball.dismissal?.batter == batter)
}

pub fn Card.flag_count(self) -> Size { @cells.count(cell => cell.problem is not none) }

pub fn Card.first_flag_from(self, start: Size) -> Size? {
  for at in start..@cells.size {
    if @cells[at].problem is not none { return at }
  }

  none
}

// Returns how many legal balls come before the cell at this index, which may be the next one.
pub fn Card.position_at(self, at: Size) -> Size { @cells.get(at)?.position else @next_position }

pub fn Card.crease_at(self, at: Size) -> Crease { @cells.get(at)?.crease else @crease }

// Returns the indexes of an over's first cell and of the cell after its last. Overs count from 0.
pub fn Card.over_span(self, over: Size) -> (Size, Size) {
  from = @cells.partition_point(cell => cell.position / balls_per_over < over)
  (from, @cells.partition_point(cell => cell.position / balls_per_over <= over))
}
