// How an innings stops, and what can still happen once it has.
part of card

// Only a side that's short of batters can go on. It has an end empty and nobody yet to bat, but a
// hurt batter could come back.
type Stop = all_out | overs_bowled | target_reached | short_of_batters

// Returns none while the innings goes on. The tenth wicket leaves an end empty too, and so does a
// wicket off the last ball, which is why that's looked at last.
fn Card.stop(self) -> Stop? {
  if @wickets == team_size - 1 { return :all_out }
  if @balls / balls_per_over >= @terms.overs { return :overs_bowled }
  if @reaches_target(@total) { return :target_reached }
  if @lineup.has_empty_end() { :short_of_batters } else { none }
}

pub fn Card.is_over(self) -> Bool { @stop() is not none }

fn Card.reaches_target(self, total: Int) -> Bool {
  @terms.target is some(target) and total >= target
}

// Whether an event that comes now counts, and whether the scorer may add one.
table Timing | counts: Bool | may_be_added: Bool {
  in_time    | true         | true
  head_start | true         | false
  too_late   | false        | false
}

fn Card.timing_of(self, event: Event) -> Timing {
  stop = @stop() else return :in_time
  match event {
    :came_in(_) if stop is :short_of_batters => :in_time
    :penalty => @timing_of_late_penalty(stop)
    :came_in(_) | :leaving(_) | :swap => :too_late
  }
}

// A side with no target can always be given penalty runs. Those before a chase's first ball may
// have been awarded before there was a target, so reaching it doesn't cancel them.
fn Card.timing_of_late_penalty(self, stop: Stop) -> Timing {
  if @terms.target is none { return :in_time }
  is_out = stop is :all_out or @lineup.has_empty_end()
  if @has_delivery or is_out { :too_late } else { :head_start }
}

// Says whether this event may be added at the end.
pub fn Card.accepts(self, event: Event) -> Bool { @timing_of(event).may_be_added }

// Returns who could be brought in now, in batting order.
pub fn Card.could_come_in(self) -> List<Player> {
  @lineup.order.players.filter(batter => @lineup.can_come_in(batter) and @accepts(:came_in(batter)))
}
