// A team, with the entries of its innings as the scorer typed them.
import json { Json }
import ./bowler_choice { BowlerChoices }
import ./delivery { Delivery, Dismissal, Kind, Player, Runs, team_size }
import ./entry { Entry }
import ./order { Order }

pub type Name = Text where not it.is_blank(), "can't be blank"

pub type Side {
  pub name: Name,
  pub players: [Name; team_size],
  // What each player goes by, if the scorer has said. Like `players`, it's in team sheet order.
  pub short_names: [Name?; team_size] = [none; team_size],
  pub order: Order = Order.new(),
  pub readonly entries: List<Entry> = [],
  // Who is to bowl to this team.
  pub choices: BowlerChoices = BowlerChoices.new(),
}

pub Side is Json {
  version = 2

  fn upgrade(take old: SideV1) -> Side {
    SideV1 { name, players, order, deliveries, choices } = take old
    Side { name, players, order, entries: deliveries.map(ball => Entry.ball(ball)), choices }
  }
}

// Older files have no events.
data SideV1 {
  name: Name,
  players: [Name; team_size],
  order: Order = Order.new(),
  deliveries: List<Delivery> = [],
  choices: BowlerChoices = BowlerChoices.new(),
}

pub SideV1 is Json

pub fn Side.new(name: Name) -> Side {
  var players: [Name; team_size] = [name; team_size]
  for place, edit player in players { player = "{name} {place + 1}" }
  Side { name, players }
}

// Returns none for an event, or for the empty cell at the end.
pub fn Side.ball_at(self, at: Size) -> Delivery? { (try @entries.get(at)).as_ball() }

// Returns the first delivery from this cell on.
pub fn Side.ball_from(self, at: Size) -> Delivery? {
  (try @entries[at..].first_where(entry => entry is :ball(_))).as_ball()
}

pub fn Side.insert(edit self, at: Size, entry: Entry) {
  require at <= @entries.size
  claim @entries == (old @entries)[..at] + [entry] + (old @entries)[at..]

  @entries.insert(at, entry)
}

pub fn Side.remove(edit self, at: Size) {
  require at < @entries.size
  claim @entries == (old @entries)[..at] + (old @entries)[at + 1..]

  _ = @entries.remove(at)
}

pub fn Side.correct_runs(edit self, at: Size, kind: Kind, runs: Runs, is_all_run: Bool) {
  require at < @entries.size
  claim (old @entries)[at] is :ball(was)
    and @entries[at] == :ball(Delivery { ..was, kind, runs, is_all_run })
  claim differ_only_at(@entries, old @entries, at)

  ball = @ball_at(at) else panic("an event has no runs to correct")
  @entries[at] = :ball(Delivery { ..ball, kind, runs, is_all_run })
}

// This is the only way to change a delivery's dismissal.
pub fn Side.correct_dismissal(edit self, at: Size, dismissal: Dismissal?) {
  require at < @entries.size
  claim (old @entries)[at] is :ball(was) and @entries[at] == :ball(Delivery { ..was, dismissal })
  claim differ_only_at(@entries, old @entries, at)

  ball = @ball_at(at) else panic("an event has no dismissal to correct")
  @entries[at] = :ball(Delivery { ..ball, dismissal })
}

// Gives these deliveries to one bowler, who may have taken over from another at the first.
pub fn Side.correct_bowler(edit self, balls: [Size], bowler: Player, takes_over: Bool) {
  require every at in balls { at < @entries.size }
  claim @entries.size == (old @entries).size and every i, entry in old @entries {
    if entry is :ball(was) and balls.has(i) {
      @entries[i] == :ball(Delivery { ..was, bowler, takes_over: takes_over and i == balls[0] })
    } else {
      @entries[i] == entry
    }
  }

  for at in balls {
    @entries[at] = with_bowler(@entries[at], bowler, takes_over and at == balls[0])
  }
}

fn with_bowler(entry: Entry, bowler: Player, takes_over: Bool) -> Entry {
  if entry is :ball(ball) { :ball(Delivery { ..ball, bowler, takes_over }) } else { entry }
}

spec fn differ_only_at(after: [Entry], before: [Entry], at: Int) -> Bool {
  after.size == before.size and every i in 0..after.size { i == at or after[i] == before[i] }
}
