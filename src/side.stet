// A team, with the deliveries of its innings as the scorer typed them.
import json { Json }
import ./bowler_choice { BowlerChoices }
import ./delivery { Delivery, Dismissal, Kind, Player, Runs, team_size }
import ./order { Order }

pub type Name = Text where not it.is_blank(), "can't be blank"

pub type Side {
  pub name: Name,
  pub players: [Name; team_size],
  pub order: Order = Order.new(),
  pub readonly deliveries: List<Delivery> = [],
  // Who is to bowl to this team.
  pub choices: BowlerChoices = BowlerChoices.new(),
}

pub Side is Json

pub fn Side.new(name: Name) -> Side {
  var players: [Name; team_size] = [name; team_size]
  for place, edit player in players { player = "{name} {place + 1}" }
  Side { name, players }
}

pub fn Side.insert(edit self, at: Size, ball: Delivery) {
  require at <= @deliveries.size
  claim @deliveries == (old @deliveries)[..at] + [ball] + (old @deliveries)[at..]

  @deliveries.insert(at, ball)
}

pub fn Side.remove(edit self, at: Size) {
  require at < @deliveries.size
  claim @deliveries == (old @deliveries)[..at] + (old @deliveries)[at + 1..]

  _ = @deliveries.remove(at)
}

pub fn Side.correct_runs(edit self, at: Size, kind: Kind, runs: Runs, is_all_run: Bool) {
  require at < @deliveries.size
  claim @deliveries[at] == Delivery { ..(old @deliveries)[at], kind, runs, is_all_run }
  claim differ_only_in(@deliveries, old @deliveries, at, at + 1)

  @deliveries[at].kind = kind
  @deliveries[at].runs = runs
  @deliveries[at].is_all_run = is_all_run
}

// This is the only way to change a delivery's dismissal.
pub fn Side.correct_dismissal(edit self, at: Size, dismissal: Dismissal?) {
  require at < @deliveries.size
  claim @deliveries[at] == Delivery { ..(old @deliveries)[at], dismissal }
  claim differ_only_in(@deliveries, old @deliveries, at, at + 1)

  @deliveries[at].dismissal = dismissal
}

// Gives a run of deliveries to one bowler, who may have taken over from another at the first.
pub fn Side.correct_bowler(edit self, from: Size, to: Size, bowler: Player, takes_over: Bool) {
  require from <= to <= @deliveries.size
  claim differ_only_in(@deliveries, old @deliveries, from, to)
  claim every i in from..to {
    @deliveries[i]
      == Delivery { ..(old @deliveries)[i], bowler, takes_over: takes_over and i == from }
  }

  for i in from..to {
    @deliveries[i].bowler = bowler
    @deliveries[i].takes_over = takes_over and i == from
  }
}

spec fn differ_only_in(after: [Delivery], before: [Delivery], from: Int, to: Int) -> Bool {
  after.size == before.size and every i in 0..after.size { from <= i < to or after[i] == before[i] }
}
