// The columns of a scorecard, and what one delivery adds to each.
import ./delivery { Delivery, Dismissal }

pub data Batting { runs: Size = 0, balls: Size = 0, fours: Size = 0, sixes: Size = 0 }

pub data Extras {
  wides: Size = 0,
  no_balls: Size = 0,
  byes: Size = 0,
  leg_byes: Size = 0,
  penalties: Size = 0,
}

pub fn Extras.total(self) -> Int { @wides + @no_balls + @byes + @leg_byes + @penalties }

pub fn Extras.add(edit self, ball: Delivery) {
  if ball.kind is :no_ball | :no_ball_bye | :no_ball_leg_bye { @no_balls += 1 }
  match ball.kind {
    :fair | :no_ball => {}
    :wide => @wides += 1 + ball.runs
    :bye | :no_ball_bye => @byes += ball.runs
    :leg_bye | :no_ball_leg_bye => @leg_byes += ball.runs
  }
}

pub fn Batting.add(edit self, ball: Delivery) {
  @runs += ball.batter_runs()
  if ball.kind is not :wide { @balls += 1 }
  if ball.is_boundary() and ball.batter_runs() == 4 { @fours += 1 }
  if ball.is_boundary() and ball.batter_runs() == 6 { @sixes += 1 }
}

pub data Bowling { balls: Size = 0, maidens: Size = 0, runs: Size = 0, wickets: Size = 0 }

// `dismissal` is the ball's own, if the replay lets it stand.
pub fn Bowling.add(edit self, ball: Delivery, dismissal: Dismissal?, completes_maiden: Bool) {
  @runs += ball.bowler_runs()
  if ball.kind.is_legal { @balls += 1 }
  if completes_maiden { @maidens += 1 }
  if dismissal is some(standing) and standing.how.credits_bowler { @wickets += 1 }
}
