// Compares the replay with a plain model of the pitch, in which the batters stand at fixed ends
// and the bowling changes ends. The model calls none of the program's rules.
import ./card { Terms }
import ./delivery { Delivery, Dismissal, End, How, Kind, Player, Runs }
import ./entry { Entry, Event, Exit, Leaving }
import ./order { Order, Place }

type Named = striker | non_striker | newest | anyone(Player)

type Step {
  kind: Kind,
  runs: Runs,
  wicket: (How, Named, End)?,
  is_plain: Bool,
  were_run: Bool,
  before: List<Between>,
}

type Between = leaves(Exit, Named) | comes_in(Named) | hurt_one_returns | swap | penalty
type FewEvents = Int where 0 <= it <= 4
type FewOvers = Int where 1 <= it <= 5

type Pitch {
  overs: Int,
  order: List<Player>,
  // An end is empty if nobody was left to come in, or the overs had been bowled.
  at_end: [Player?; 2],
  legal: Int = 0,
  total: Int = 0,
  out: List<Player> = [],
  // Everyone on the card, in order. Those who aren't out or at an end are hurt.
  rows: List<Player>,
  // The new batter, and the rows from before they came in.
  newest: (Player, List<Player>)? = none,
  has_had_ball: Bool = false,
  penalties: Int = 0,
  runs: [Int; 11] = [0; 11],
  faced: [Int; 11] = [0; 11],
  hits: List<(Player, Runs)> = [],
  conceded_in_over: Map<Int, Int> = Map(),
  taken: [Int; 2] = [0, 0],
}

fn Pitch.batting_end(self) -> Int { @legal / 6 % 2 }

fn Pitch.hurt(self) -> List<Player> { @rows.filter(p => not @out.has(p) and not @at_end.has(p)) }

fn Pitch.player(self, named: Named) -> Player {
  match named {
    :striker => @at_end[@batting_end()] else 0
    :non_striker => @at_end[1 - @batting_end()] else 0
    :newest => @newest?.0 else 0
    :anyone(player) => player
  }
}

fn Pitch.walk_in(edit self, batter: Player, end: Int) {
  @newest = (batter, @rows)
  @rows.push_unique(batter)
  @at_end[end] = batter
}

fn Pitch.walk_off(edit self, end: Int) {
  @at_end[end] = none
  @newest = none
  if @legal == @overs * 6 { return }
  if @order.first_where(p => not @rows.has(p)) is some(next) { @walk_in(next, end) }
}

fn Pitch.event_for(self, between: Between) -> Event {
  match between {
    :leaves(exit, named) => :leaving(Leaving { exit, batter: @player(named) })
    :comes_in(named) => :came_in(@player(named))
    :hurt_one_returns => :came_in(@hurt().first() else 0)
    :swap => :swap
    :penalty => :penalty
  }
}

// Returns false if the event should be flagged.
fn Pitch.happen(edit self, event: Event) -> Bool {
  match event {
    :swap => @at_end.reverse()
    :penalty => {
      @total += 5
      @penalties += 5
    }
    :leaving(Leaving { exit, batter, .. }) => {
      end = @at_end.find(batter) else return false
      is_wrong = (exit is :run_out and end == @batting_end())
        or (exit is :timed_out and @newest?.0 != batter)
      if exit is not :retired_hurt { @out.push(batter) }
      @walk_off(end)
      return not is_wrong
    }
    :came_in(batter) => {
      if @newest?.0 == batter { return true }
      if @out.has(batter) or @at_end.has(batter) { return false }

      // With no new batter, this looks for an empty end.
      end = @at_end.find(@newest?.0) else return false
      if @newest is some((_, rows)) { @rows = rows }
      @walk_in(batter, end)
    }
  }

  true
}

fn Pitch.counts(self, entry: Entry, target: Int?) -> Bool {
  has_time = @legal < @overs * 6 and @total < (target else Int.max_value())
  has_pair = not @at_end.has(none)
  match entry {
    :event(:penalty) => target is none or (has_pair and (has_time or not @has_had_ball))
    :event(:came_in(_)) => has_time and (has_pair or not @hurt().is_empty())
    else => has_time and has_pair
  }
}

// Players 0 and 1 bowl, each from their own end.
fn Pitch.delivery_for(self, step: Step) -> Delivery {
  bowler = Player(@batting_end())
  (kind, runs) = if step.is_plain { (Kind.fair, Runs(0)) } else { (step.kind, step.runs) }
  (how, named, end) = step.wicket else return Delivery { kind, runs, bowler }
  batter = @player(named)
  Delivery {
    kind,
    runs,
    bowler,
    dismissal: Dismissal { how, batter, end },
    is_all_run: step.were_run,
  }
}

// Returns false if the ball should be flagged.
fn Pitch.bowl(edit self, ball: Delivery, target: Int) -> Bool {
  batting_end = @batting_end()
  striker = @player(:striker)
  is_wide = ball.kind is :wide
  is_no_ball = ball.kind.name.starts_with("no_ball")
  is_byes = ball.kind.name.ends_with("bye")
  reached_rope = [4, 6].has(ball.runs) and not ball.is_all_run
  penalty = if is_wide or is_no_ball { 1 } else { 0 }

  @total += penalty + ball.runs
  @conceded_in_over.get_or_insert(@legal / 6, 0) += penalty + if is_byes { 0 } else { ball.runs }
  if not is_wide { @faced[striker] += 1 }
  if not is_wide and not is_byes {
    @runs[striker] += ball.runs
    if reached_rope { @hits.push((striker, ball.runs)) }
  }

  for _ in 0..ball.runs { @at_end.reverse() }

  @legal += 1 - penalty
  @newest = none
  var fits = true
  if ball.dismissal is some(wicket) {
    is_out = @at_end.has(wicket.batter) and @total < target
    is_clean = wicket.batter == striker and ball.runs == 0 and not is_byes
    is_believable = match wicket.how {
      :run_out | :obstructing => not reached_rope
      :stumped | :hit_wicket => is_clean and not is_no_ball
      :hit_twice => is_clean and not is_wide
      :bowled | :caught | :lbw => is_clean and penalty == 0
    }

    fits = is_out and is_believable
    if is_out {
      @out.push(wicket.batter)
      if wicket.how is not :run_out | :obstructing | :hit_twice { @taken[batting_end] += 1 }
      empty_end = if wicket.end is :strikers { batting_end } else { 1 - batting_end }
      if @at_end[empty_end] != wicket.batter { @at_end.reverse() }
      @walk_off(empty_end)
    }
  }

  fits
}

test "the replay agrees with a model of the pitch" (
  steps: List<Step>,
  overs: FewOvers,
  runs_to_win: u8?,
  most_events: FewEvents,
  swaps: List<(Place, Place)>,
) {
  var batting = Order.new()
  for (a, b) in swaps { batting.swap(a, b) }
  var pitch = Pitch {
    overs,
    order: batting.players,
    at_end: [batting.players[0], batting.players[1]],
    rows: copy batting.players[..2],
  }

  // For each entry: whether it counts, whether it fits, and who's on strike if it's a ball.
  var entries = List<Entry>(), expected = List<(Bool, Bool, Player?)>()
  target = runs_to_win.map(runs => Size(runs))

  // The steps are repeated, so that a short list still reaches the end of an innings.
  for step in steps + steps + steps {
    events = step.before.first_items(most_events)
    for at in 0..=events.size {
      entry: Entry = match events.get(at) {
        some(between) => :event(pitch.event_for(between))
        none => :ball(pitch.delivery_for(step))
      }

      entries.push(entry)
      striker = pitch.player(:striker)
      expected.push(match entry {
        _ if not pitch.counts(entry, target) => (false, false, none)
        :ball(ball) => (true, pitch.bowl(ball, target else Int.max_value()), striker)
        :event(event) => (true, pitch.happen(event), none)
      })

      if entry is :ball(_) { pitch.has_had_ball = true }
    }
  }

  replayed = card.replay(entries, batting, Terms { overs, target })
  expect replayed.total == pitch.total and replayed.balls == pitch.legal
  expect replayed.extras.penalties == pitch.penalties
  expect replayed.cells.filter_map(cell => cell.out) == pitch.out
  expect replayed.lineup.appeared == pitch.rows
  expect pitch.rows.filter(p => replayed.lineup.roster.standings[p] is :hurt) == pitch.hurt()
  for at, cell in replayed.cells {
    (counts, fits, striker) = expected[at]
    expect cell.counts() == counts and (cell.problem is none) == fits
    if striker is some(batter) { expect cell.crease.striker == batter }
  }

  for batter, figures in replayed.batting {
    expect figures.runs == pitch.runs[batter] and figures.balls == pitch.faced[batter]
    expect figures.fours == pitch.hits.count(hit => hit.0 == batter and hit.1 == 4)
    expect figures.sixes == pitch.hits.count(hit => hit.0 == batter and hit.1 == 6)
  }

  for end in 0..2 {
    figures = replayed.bowling[end]
    maidens = pitch.conceded_in_over.count(
      (over, runs) => over % 2 == end and runs == 0 and over < pitch.legal / 6
    )
    expect figures.wickets == pitch.taken[end] and figures.maidens == maidens
  }
}
