// Replays an innings' deliveries, to work out who faced each one and to build the scorecard.
import ./delivery { Delivery, Kind, Player, Runs, balls_per_over, team_size }

pub data Batting { runs: Size = 0, balls: Size = 0, fours: Size = 0, sixes: Size = 0 }

pub data Extras { wides: Size = 0, no_balls: Size = 0, byes: Size = 0, leg_byes: Size = 0 }

pub fn Extras.total(self) -> Int { @wides + @no_balls + @byes + @leg_byes }

fn Extras.add(edit self, ball: Delivery) {
  if ball.kind is :no_ball | :no_ball_bye | :no_ball_leg_bye { @no_balls += 1 }
  match ball.kind {
    :fair | :no_ball => {}
    :wide => @wides += 1 + ball.runs
    :bye | :no_ball_bye => @byes += ball.runs
    :leg_bye | :no_ball_leg_bye => @leg_byes += ball.runs
  }
}

fn Batting.add(edit self, ball: Delivery) {
  @runs += ball.batter_runs()
  if ball.kind is not :wide { @balls += 1 }
  if ball.batter_runs() == 4 { @fours += 1 }
  if ball.batter_runs() == 6 { @sixes += 1 }
}

// The two batters who are in.
pub data Crease { striker: Player, non_striker: Player }

pub fn Crease.swapped(self) -> Crease { Crease { striker: @non_striker, non_striker: @striker } }

pub type Overs = Int where it >= 1

// What ends an innings. Only the chase has a target.
pub data Terms { overs: Overs, target: Size? = none }

// Why an entry doesn't fit what came before it.
pub type Problem = after_innings

// A delivery, with what the replay found out about it. `crease` and `position` are as they were
// before it was bowled, and `position` counts legal balls.
pub data Cell {
  ball: Delivery,
  position: Size,
  crease: Crease,
  total_after: Size,
  problem: Problem?,
}

// An entry that comes after the innings has ended stays in the table, but adds nothing to the card.
pub fn Cell.counts(self) -> Bool { @problem is not :after_innings }

pub type Card {
  pub readonly terms: Terms,
  pub readonly cells: List<Cell> = [],
  pub readonly total: Size = 0,
  pub readonly balls: Size = 0,
  pub readonly extras: Extras = Extras {},
  pub readonly batting: [Batting; team_size] = [Batting {}; team_size],
  pub readonly crease: Crease = Crease { striker: 0, non_striker: 1 },
  // Unlike `balls`, this goes on past the end of the innings, so that every entry has its place.
  next_position: Size = 0,
}
  // The team's total is the batters' runs plus the extras.
  claim @total == @batting.sum(batter => batter.runs) + @extras.total()

pub fn replay(deliveries: [Delivery], terms: Terms) -> Card {
  var card = Card { terms }
  for ball in deliveries { card.add(ball) }
  card
}

pub fn Card.is_over(self) -> Bool {
  @balls / balls_per_over >= @terms.overs or @has_reached_target()
}

fn Card.has_reached_target(self) -> Bool { @terms.target is some(target) and @total >= target }

fn Card.add(edit self, ball: Delivery) {
  crease = @crease
  var problem: Problem? = :after_innings
  if not @is_over() {
    @play(ball)
    problem = none
  }

  @cells.push(Cell { ball, position: @next_position, crease, total_after: @total, problem })
  if ball.kind.is_legal { @next_position += 1 }
}

fn Card.play(edit self, ball: Delivery) {
  @total += ball.team_runs()
  @batting[@crease.striker].add(ball)
  @extras.add(ball)
  if ball.kind.is_legal { @balls += 1 }

  if ball.runs % 2 == 1 { @crease = @crease.swapped() }
  if ball.kind.is_legal and @balls % balls_per_over == 0 { @crease = @crease.swapped() }
}

pub fn Card.flag_count(self) -> Size { @cells.count(cell => cell.problem is not none) }

pub fn Card.first_flag_from(self, start: Size) -> Size? {
  for at in start..@cells.size {
    if @cells[at].problem is not none { return at }
  }

  none
}

// Returns how many legal balls come before the cell at this index, which may be the next one.
pub fn Card.position_at(self, at: Size) -> Size { @cells.get(at)?.position else @next_position }

pub fn Card.crease_at(self, at: Size) -> Crease { @cells.get(at)?.crease else @crease }

// Returns the indexes of an over's first cell and of the cell after its last. Overs count from 0.
pub fn Card.over_span(self, over: Size) -> (Size, Size) {
  from = @cells.partition_point(cell => cell.position / balls_per_over < over)
  (from, @cells.partition_point(cell => cell.position / balls_per_over <= over))
}
