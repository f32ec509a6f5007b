// Who is batting, who has batted, and who is still to come.
import ./crease { Crease }
import ./delivery { Delivery, Dismissal, End, Player, team_size }
import ./entry { Event, Leaving }
import ./laws
import ./order { Order }

pub type Standing = yet_to_bat | batting | hurt | out

// What became of the end that a batter last left. It's `closed` from the next delivery on. A new
// batter `was` hurt or yet to bat. If it's `empty`, nobody was yet to bat or the overs had been
// bowled, and the crease still names the batter who left.
pub type Opening = closed | new_batter(batter: Player, was: Standing) | empty(Player)

// How each of the team stands, by their place on the team sheet.
pub data Roster { standings: [Standing; team_size], opening: Opening = :closed }

// Returns the first in the order who's yet to bat.
pub fn Roster.next_in(self, order: Order) -> Player? {
  order.players.first_where(player => @standings[player] is :yet_to_bat)
}

// Returns who would bat if the innings went on. A wicket off the last ball leaves an end empty, but
// more overs or a correction would bring the next batter in there.
pub fn Roster.next_pair(self, crease: Crease, order: Order) -> Crease {
  :empty(gone) = @opening else return crease
  incoming = @next_in(order) else return crease
  crease.replacing(gone, incoming, crease.end_of(gone))
}

pub type Lineup {
  pub readonly order: Order,
  pub readonly crease: Crease,
  pub readonly roster: Roster,
  // Everyone who has come in, including the two at the crease.
  pub readonly appeared: List<Player>,
}
  // Nobody is in two places at once.
  claim laws.is_consistent(@crease, @roster)

  // Each batter appears once, on coming in.
  claim every p in 0..team_size {
    @appeared.has(p) == (@roster.standings[p] is not :yet_to_bat)
  }
  claim every p in 0..team_size { @appeared.count(batter => batter == p) <= 1 }

  // A new batter who hasn't batted before has the last row, which is below the openers'.
  claim @appeared.size >= 2
  claim if @roster.opening is :new_batter(batter, :yet_to_bat) {
    @appeared.size > 2 and @appeared[@appeared.size - 1] == batter
  }

pub fn Lineup.new(order: Order) -> Lineup {
  crease = Crease { striker: order.players[0], non_striker: order.players[1] }
  var standings = [Standing.yet_to_bat; team_size]
  standings[crease.striker] = :batting
  standings[crease.non_striker] = :batting
  Lineup {
    order,
    crease,
    roster: Roster { standings },
    appeared: [crease.striker, crease.non_striker],
  }
}

pub fn Lineup.has_empty_end(self) -> Bool { @roster.opening is :empty(_) }

pub fn Lineup.new_batter(self) -> Player? {
  if @roster.opening is :new_batter(batter, _) { batter } else { none }
}

pub fn Lineup.can_come_in(self, batter: Player) -> Bool {
  @roster.opening is not :closed and @roster.standings[batter] is :yet_to_bat | :hurt
}

// Says whether this event could happen to the batter that it names.
pub fn Lineup.fits(self, event: Event) -> Bool {
  match event {
    :leaving(leaving) => match leaving.exit {
      :retired_hurt | :retired_out => @crease.has(leaving.batter)
      :run_out => @crease.non_striker == leaving.batter
      :timed_out => @new_batter() == leaving.batter
    }
    :came_in(batter) => @can_come_in(batter) or @new_batter() == batter
    :swap | :penalty => true
  }
}

fn Lineup.swap_ends(edit self) { @crease = @crease.swapped() }

// `dismissal` is the ball's own, if the replay lets it stand. Nobody comes in after the last ball
// of the last over.
pub fn Lineup.add_ball(
  edit self,
  ball: Delivery,
  dismissal: Dismissal?,
  ends_over: Bool,
  ends_last_over: Bool,
) {
  require not @has_empty_end()
  claim @order == old @order and laws.rows_follow(old self, self)
  claim laws.follows_ball(
    @order.players,
    ball,
    dismissal,
    ends_over,
    ends_last_over,
    laws.batters_of(old self),
    laws.batters_of(self),
  )

  // Whoever has been in is still on the card, and isn't new.
  claim every p in 0..team_size {
    if (old @appeared).has(p) {
      @appeared.has(p) and not (@roster.opening is :new_batter(batter, _) and batter == p)
    }
  }

  @roster.opening = :closed
  if ball.runs % 2 == 1 { @swap_ends() }
  if dismissal is some(standing) {
    next = if ends_last_over { none } else { @roster.next_in(@order) }
    @replace_batter(standing.batter, standing.end, next, is_out: true)
  }

  if ends_over { @swap_ends() }
}

// A batter who's at the crease leaves it even if the event doesn't otherwise fit.
pub fn Lineup.add_event(edit self, event: Event) {
  claim @order == old @order and laws.rows_follow(old self, self)
  claim laws.follows_event(@order.players, event, laws.batters_of(old self), laws.batters_of(self))

  match event {
    :leaving(Leaving { exit, batter, .. }) => if @crease.has(batter) {
      next = @roster.next_in(@order)
      @replace_batter(batter, @crease.end_of(batter), next, is_out: exit.is_wicket)
    }
    :came_in(batter) => if @can_come_in(batter) { @bring_in(batter) }
    :swap => @swap_ends()
    :penalty => {}
  }
}

// The `next` batter goes to `end`. If there's none, it's left empty.
fn Lineup.replace_batter(edit self, batter: Player, end: End, next: Player?, is_out: Bool) {
  require @crease.has(batter) and not @has_empty_end()
  require if next is some(incoming) { @roster.standings[incoming] is :yet_to_bat }

  @crease = @crease.replacing(batter, next else batter, end)
  @roster.standings[batter] = if is_out { :out } else { :hurt }
  if next is some(incoming) {
    @roster.standings[incoming] = :batting
    @roster.opening = :new_batter(incoming, :yet_to_bat)
    @appeared.push(incoming)
  } else {
    @roster.opening = :empty(batter)
  }
}

// The new batter, if there is one, makes way and goes back to being as they were.
fn Lineup.bring_in(edit self, batter: Player) {
  require @can_come_in(batter)

  (displaced, was) = match @roster.opening {
    :new_batter(latest, standing) => (latest, standing)
    :empty(gone) => (gone, @roster.standings[gone])
    :closed => panic("no end is open")
  }

  @roster.standings[displaced] = was
  if was is :yet_to_bat { _ = @appeared.pop() }

  @crease = @crease.replacing(displaced, batter, @crease.end_of(displaced))
  @roster.opening = :new_batter(batter, @roster.standings[batter])
  @roster.standings[batter] = :batting
  @appeared.push_unique(batter)
}
