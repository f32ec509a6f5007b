// What the scorer records for one ball. Who faced it isn't here, since the replay works that out.
import json { Json }

pub const team_size = 11
pub const balls_per_over = 6

// A player's place on the team sheet.
pub type Player = Int where 0 <= it < team_size

// The runs that were run or that came from a boundary. They're typed as one digit.
pub type Runs = Int where 0 <= it <= 9

pub table Kind    | is_legal: Bool | title: Str {
  fair            | true           | "off the bat"
  bye             | true           | "byes"
  leg_bye         | true           | "leg byes"
  wide            | false          | "wide"
  no_ball         | false          | "no-ball"
  no_ball_bye     | false          | "no-ball and byes"
  no_ball_leg_bye | false          | "no-ball and leg byes"
}

pub table How | is_striker_only: Bool | credits_bowler: Bool | has_fielder: Bool | title: Str {
  bowled      | true                  | true                 | false             | "bowled"
  caught      | true                  | true                 | true              | "caught"
  lbw         | true                  | true                 | false             | "lbw"
  stumped     | true                  | true                 | true              | "stumped"
  hit_wicket  | true                  | true                 | false             | "hit wicket"
  hit_twice   | true                  | false                | false             | "hit the ball twice"
  run_out     | false                 | false                | true              | "run out"
  obstructing | false                 | false                | false             | "obstructing the field"
}

pub fn How.is_possible(self, kind: Kind, runs: Runs) -> Bool {
  match self {
    :bowled | :caught | :lbw => runs == 0 and kind is :fair
    :stumped | :hit_wicket => runs == 0 and kind is :fair | :wide
    :hit_twice => runs == 0 and kind is :fair | :no_ball
    :run_out | :obstructing => true
  }
}

pub type End = strikers | bowlers

// It names the batter that the scorer saw walk off, so that a replay can be checked against it.
pub data Dismissal { how: How, batter: Player, end: End = :strikers, fielder: Player? = none }

pub data Delivery {
  kind: Kind,
  // This leaves out the one run that a wide or a no-ball costs by itself.
  runs: Runs,
  // This is kept for each ball and not each over, since a correction can move where overs end.
  bowler: Player,
  // The scorer said that this bowler replaced another, partway through an over.
  takes_over: Bool = false,
  dismissal: Dismissal? = none,
  // The runs were given with a wicket, as runs completed, so a 4 or a 6 wasn't a boundary.
  is_all_run: Bool = false,
}

pub Delivery is Json {
  version = 2

  fn upgrade(take old: DeliveryV1) -> Delivery {
    DeliveryV1 { kind, runs, bowler, takes_over, dismissal } = take old
    is_all_run = dismissal?.how is some(:run_out | :obstructing)
    Delivery { kind, runs, bowler, takes_over, dismissal, is_all_run }
  }
}

// Older files don't say how the runs were given.
data DeliveryV1 {
  kind: Kind,
  runs: Runs,
  bowler: Player,
  takes_over: Bool = false,
  dismissal: Dismissal? = none,
}

pub DeliveryV1 is Json

pub fn Delivery.is_boundary(self) -> Bool { @runs is 4 | 6 and not @is_all_run }

pub fn Delivery.team_runs(self) -> Size {
  if @kind.is_legal { @runs } else { @runs + 1 }
}

pub fn Delivery.batter_runs(self) -> Size {
  if @kind is :fair | :no_ball { @runs } else { 0 }
}

// Byes and leg byes aren't the bowler's fault.
pub fn Delivery.bowler_runs(self) -> Size {
  match @kind {
    :fair | :wide | :no_ball => @team_runs()
    :no_ball_bye | :no_ball_leg_bye => 1
    :bye | :leg_bye => 0
  }
}
