// What the scorer records in one cell: a delivery, or something that happened between two.
import json { Json }
import ./delivery { Delivery, Player }

pub const penalty_runs = 5

// The ways to leave between deliveries. Only the non-striker can be run out then.
pub table Exit | is_wicket: Bool | title: Str {
  retired_hurt | false           | "retired hurt"
  retired_out  | true            | "retired out"
  run_out      | true            | "run out"
  timed_out    | true            | "timed out"
}

// Like a dismissal, it names the batter, so that a replay can be checked against it.
pub data Leaving { exit: Exit, batter: Player, fielder: Player? = none }

// `came_in` names who came in, in place of the new batter.
pub type Event = leaving(Leaving) | came_in(Player) | swap | penalty

pub fn Event.batter(self) -> Player? {
  match self {
    :leaving(leaving) => leaving.batter
    :came_in(batter) => batter
    :swap | :penalty => none
  }
}

pub type Entry = ball(Delivery) | event(Event)

pub Entry is Json

pub fn Entry.as_ball(self) -> Delivery? {
  if self is :ball(ball) { ball } else { none }
}

pub fn Entry.team_runs(self) -> Size {
  match self {
    :ball(ball) => ball.team_runs()
    :event(:penalty) => penalty_runs
    :event(_) => 0
  }
}

// Returns the batter who's recorded as leaving, whether they're out or hurt.
pub fn Entry.leaver(self) -> Player? {
  match self {
    :ball(ball) => ball.dismissal?.batter
    :event(:leaving(leaving)) => leaving.batter
    :event(_) => none
  }
}
