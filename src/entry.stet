// What the scorer records in one cell: a delivery, or something that happened between two.
import json { Json }
import ./delivery { Delivery }

pub const penalty_runs = 5

pub type Event = swap | penalty

pub type Entry = ball(Delivery) | event(Event)

pub Entry is Json

pub fn Entry.delivery(self) -> Delivery? {
  if self is :ball(ball) { ball } else { none }
}

pub fn Entry.team_runs(self) -> Size {
  match self {
    :ball(ball) => ball.team_runs()
    :event(:penalty) => penalty_runs
    :event(_) => 0
  }
}
