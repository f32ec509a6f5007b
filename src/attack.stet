// Follows whose turn it is to bowl.
import ./delivery { Delivery, Player }

pub type Misfit = over_belongs_to(Player) | bowled_last_over | nobody_to_relieve

// A correction can push a delivery into the over before or after its own. Such a delivery is left
// out of these lists, so that it's flagged, and the over's other deliveries aren't.
pub type Attack {
  pub readonly this_over: List<Player> = [],
  pub readonly last_over: List<Player> = [],
  // Who bowled the last over from this end, until the new over's first delivery.
  same_end: Player? = none,
}

pub fn Attack.new() -> Attack { Attack {} }

pub fn Attack.bowler_on(self) -> Player? { @this_over.last() }

// Bowlers usually carry on from their end.
pub fn Attack.likely_bowler(self) -> Player? { @bowler_on() else @same_end }

pub fn Attack.misfit(self, ball: Delivery) -> Misfit? {
  if @last_over.has(ball.bowler) { return :bowled_last_over }
  bowler = @bowler_on() else return if ball.takes_over { :nobody_to_relieve } else { none }
  if bowler == ball.bowler or ball.takes_over { none } else { :over_belongs_to(bowler) }
}

pub fn Attack.add(edit self, ball: Delivery) {
  @same_end = none
  if @misfit(ball) is none and @bowler_on() != ball.bowler { @this_over.push(ball.bowler) }
}

pub fn Attack.end_over(edit self, last_bowler: Player) {
  if @this_over.is_empty() { @this_over.push(last_bowler) }
  @same_end = @last_over.last()
  @last_over = replace(edit @this_over, [])
}
