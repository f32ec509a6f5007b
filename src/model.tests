// Compares the replay with a plain model of the pitch, in which the batters stand at fixed ends
// and the bowling changes ends. The model calls none of the program's rules.
import ./card { Terms }
import ./delivery { Delivery, Dismissal, End, How, Kind, Player, Runs }
import ./entry { Entry }
import ./order { Order, Place }

type Named = striker | non_striker | anyone(Player)
type Step { kind: Kind, runs: Runs, wicket: (How, Named, End)?, is_plain: Bool, were_run: Bool }
type FewOvers = Int where 1 <= it <= 5

type Pitch {
  order: List<Player>,
  at_end: [Player; 2],
  legal: Int = 0,
  total: Int = 0,
  out: List<Player> = [],
  strikers: List<Player> = [],
  doubted: List<Int> = [],
  runs: [Int; 11] = [0; 11],
  faced: [Int; 11] = [0; 11],
  hits: List<(Player, Runs)> = [],
  conceded_in_over: Map<Int, Int> = Map(),
  taken: [Int; 2] = [0, 0],
}

fn Pitch.batting_end(self) -> Int { @legal / 6 % 2 }

// Players 0 and 1 bowl, each from their own end.
fn Pitch.delivery_for(self, step: Step) -> Delivery {
  bowler = Player(@batting_end())
  (kind, runs) = if step.is_plain { (Kind.fair, Runs(0)) } else { (step.kind, step.runs) }
  (how, named, end) = step.wicket else return Delivery { kind, runs, bowler }
  batter = match named {
    :striker => @at_end[@batting_end()]
    :non_striker => @at_end[1 - @batting_end()]
    :anyone(player) => player
  }

  Delivery {
    kind,
    runs,
    bowler,
    dismissal: Dismissal { how, batter, end },
    is_all_run: step.were_run,
  }
}

fn Pitch.bowl(edit self, ball: Delivery, target: Int) {
  batting_end = @batting_end()
  striker = @at_end[batting_end]
  is_wide = ball.kind is :wide
  is_no_ball = ball.kind.name.starts_with("no_ball")
  is_byes = ball.kind.name.ends_with("bye")
  reached_rope = [4, 6].has(ball.runs) and not ball.is_all_run
  penalty = if is_wide or is_no_ball { 1 } else { 0 }

  @total += penalty + ball.runs
  @conceded_in_over.get_or_insert(@legal / 6, 0) += penalty + if is_byes { 0 } else { ball.runs }
  if not is_wide { @faced[striker] += 1 }
  if not is_wide and not is_byes {
    @runs[striker] += ball.runs
    if reached_rope { @hits.push((striker, ball.runs)) }
  }

  for _ in 0..ball.runs { @at_end.reverse() }

  if ball.dismissal is some(wicket) {
    is_out = @at_end.has(wicket.batter) and @total < target
    is_clean = wicket.batter == striker and ball.runs == 0 and not is_byes
    is_believable = match wicket.how {
      :run_out | :obstructing => not reached_rope
      :stumped | :hit_wicket => is_clean and not is_no_ball
      :hit_twice => is_clean and not is_wide
      :bowled | :caught | :lbw => is_clean and penalty == 0
    }

    if not is_out or not is_believable { @doubted.push(@strikers.size) }
    if is_out {
      @out.push(wicket.batter)
      if wicket.how is not :run_out | :obstructing | :hit_twice { @taken[batting_end] += 1 }
      empty_end = if wicket.end is :strikers { batting_end } else { 1 - batting_end }
      if @at_end[empty_end] != wicket.batter { @at_end.reverse() }
      if @order.get(@out.size + 1) is some(next) { @at_end[empty_end] = next }
    }
  }

  @strikers.push(striker)
  @legal += 1 - penalty
}

test "the replay agrees with a model of the pitch" (
  steps: List<Step>,
  overs: FewOvers,
  target: u8,
  swaps: List<(Place, Place)>,
) {
  var batting = Order.new()
  for (a, b) in swaps { batting.swap(a, b) }
  var pitch = Pitch { order: batting.players, at_end: [batting.players[0], batting.players[1]] }

  // The steps are repeated, so that a short list still reaches the end of an innings.
  var entries = List<Entry>()
  for step in steps + steps + steps {
    ball = pitch.delivery_for(step)
    entries.push(:ball(ball))
    if pitch.legal < overs * 6 and pitch.out.size < 10 and pitch.total < target {
      pitch.bowl(ball, target)
    }
  }

  replayed = card.replay(entries, batting, Terms { overs, target: Size(target) })
  expect replayed.total == pitch.total and replayed.balls == pitch.legal
  expect replayed.cells.filter_map(cell => cell.out) == pitch.out
  for at, cell in replayed.cells {
    expect cell.counts() == (at < pitch.strikers.size)
    if not cell.counts() { continue }
    expect cell.crease.striker == pitch.strikers[at]
    expect (cell.problem is not none) == pitch.doubted.has(at)
  }

  for batter, figures in replayed.batting {
    expect figures.runs == pitch.runs[batter] and figures.balls == pitch.faced[batter]
    expect figures.fours == pitch.hits.count(hit => hit.0 == batter and hit.1 == 4)
    expect figures.sixes == pitch.hits.count(hit => hit.0 == batter and hit.1 == 6)
  }

  for end in 0..2 {
    figures = replayed.bowling[end]
    maidens = pitch.conceded_in_over.count(
      (over, runs) => over % 2 == end and runs == 0 and over < pitch.legal / 6
    )
    expect figures.wickets == pitch.taken[end] and figures.maidens == maidens
  }
}
