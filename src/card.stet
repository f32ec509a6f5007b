// Replays an innings' deliveries, to work out who faced each one and to build the scorecard.
import ./delivery { Delivery, Kind, Player, Runs, balls_per_over, team_size }

pub data Batting { runs: Size = 0, balls: Size = 0, fours: Size = 0, sixes: Size = 0 }

pub data Extras { wides: Size = 0, no_balls: Size = 0, byes: Size = 0, leg_byes: Size = 0 }

pub fn Extras.total(self) -> Int { @wides + @no_balls + @byes + @leg_byes }

fn Extras.add(edit self, ball: Delivery) {
  if ball.kind is :no_ball | :no_ball_bye | :no_ball_leg_bye { @no_balls += 1 }
  match ball.kind {
    :fair | :no_ball => {}
    :wide => @wides += 1 + ball.runs
    :bye | :no_ball_bye => @byes += ball.runs
    :leg_bye | :no_ball_leg_bye => @leg_byes += ball.runs
  }
}

fn Batting.add(edit self, ball: Delivery) {
  @runs += ball.batter_runs()
  if ball.kind is not :wide { @balls += 1 }
  if ball.batter_runs() == 4 { @fours += 1 }
  if ball.batter_runs() == 6 { @sixes += 1 }
}

// The two batters who are in.
pub data Crease { striker: Player, non_striker: Player }

pub fn Crease.swapped(self) -> Crease { Crease { striker: @non_striker, non_striker: @striker } }

// A delivery, with what the replay found out about it. `crease` and `position` are as they were
// before it was bowled, and `position` counts legal balls.
pub data Cell { ball: Delivery, position: Size, crease: Crease, total_after: Size }

pub type Card {
  pub readonly cells: List<Cell> = [],
  pub readonly total: Size = 0,
  pub readonly balls: Size = 0,
  pub readonly extras: Extras = Extras {},
  pub readonly batting: [Batting; team_size] = [Batting {}; team_size],
  pub readonly crease: Crease = Crease { striker: 0, non_striker: 1 },
}
  // The team's total is the batters' runs plus the extras.
  claim @total == @batting.sum(batter => batter.runs) + @extras.total()

pub fn replay(deliveries: [Delivery]) -> Card {
  var card = Card {}
  for ball in deliveries { card.add(ball) }
  card
}

fn Card.add(edit self, ball: Delivery) {
  crease = @crease
  position = @balls

  @total += ball.team_runs()
  @batting[crease.striker].add(ball)
  @extras.add(ball)
  if ball.kind.is_legal { @balls += 1 }

  if ball.runs % 2 == 1 { @crease = @crease.swapped() }
  if ball.kind.is_legal and @balls % balls_per_over == 0 { @crease = @crease.swapped() }

  @cells.push(Cell { ball, position, crease, total_after: @total })
}

// Returns how many legal balls come before the cell at this index, which may be the next one.
pub fn Card.position_at(self, at: Size) -> Size { @cells.get(at)?.position else @balls }

pub fn Card.crease_at(self, at: Size) -> Crease { @cells.get(at)?.crease else @crease }

// Returns the indexes of an over's first cell and of the cell after its last. Overs count from 0.
pub fn Card.over_span(self, over: Size) -> (Size, Size) {
  from = @cells.partition_point(cell => cell.position / balls_per_over < over)
  (from, @cells.partition_point(cell => cell.position / balls_per_over <= over))
}
