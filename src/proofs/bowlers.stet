// Why each ball that's added keeps the bowlers' flags true. It's apart from `Card.add_ball` so that
// the card's other proofs don't have to search through it.
part of card

// The attack lists only bowlers who bowled in this over and the last, and lists every one of them
// who wasn't flagged.
spec fn is_tracking(attack: Attack, balls: Int, cells: [laws.Bowled]) -> Bool {
  opaque
  over = balls / 6
  (every p in 0..team_size {
    if attack.this_over.has(p) { laws.has_bowled(p, over, cells) }
  })
    and (every p in 0..team_size {
      if attack.last_over.has(p) { laws.has_bowled(p, over - 1, cells) }
    })
    and (every cell in cells { is_listed(attack, over, cell) })
    and (every at in 0..cells.size { is_on_or_relieved(attack, over, cells, at) })
    and (cells.size == 0 or is_still_on(attack, cells[cells.size - 1]))
}

spec fn is_listed(attack: Attack, over: Int, cell: laws.Bowled) -> Bool {
  cell.problem is not none
    or (cell.over == over and attack.this_over.has(cell.ball.bowler))
    or (cell.over == over - 1 and attack.last_over.has(cell.ball.bowler))
    or cell.over < over - 1
}

spec fn is_still_on(attack: Attack, cell: laws.Bowled) -> Bool {
  cell.problem is not none
    or attack.this_over.is_empty()
    or attack.this_over.last() == cell.ball.bowler
}

spec fn is_on_or_relieved(attack: Attack, over: Int, cells: [laws.Bowled], at: Int) -> Bool {
  cell = cells.get(at) else return true
  cell.problem is not none
    or cell.over != over
    or attack.this_over.last() == cell.ball.bowler
    or any later in at + 1..cells.size { cells[later].ball.takes_over }
}

// What one cell does to the attack and to the count of balls.
spec fn moves_on(
  cell: laws.Bowled,
  before: Attack,
  after: Attack,
  balls: Int,
  next_balls: Int,
) -> Bool {
  if cell.problem is :after_innings { return after == before and next_balls == balls }
  bowler = cell.ball.bowler
  misfit = before.misfit(cell.ball)
  is_new = misfit is none and before.this_over.last() != bowler
  bowlers = if is_new { before.this_over[..] + [bowler] } else { before.this_over[..] }
  cell.over == balls / 6
    and balls <= next_balls <= balls + 1
    and match cell.problem {
      none => misfit is none
      some(:bowler(found)) => misfit == found
      else => true
    }
    and if next_balls / 6 == balls / 6 {
      after.this_over == bowlers and after.last_over == before.last_over
    } else {
      after.this_over.is_empty()
        and after.last_over == if bowlers.is_empty() { [bowler] } else { bowlers }
    }
}

proof fn bowlers_stay_fair(
  cells: [laws.Bowled],
  next_cells: [laws.Bowled],
  before: Attack,
  after: Attack,
  balls: Size,
  next_balls: Size,
) {
  require next_cells.size == cells.size + 1 and next_cells[..cells.size] == cells
  require moves_on(next_cells[cells.size], before, after, balls, next_balls)
  require laws.bowlers_are_fairly_flagged(cells) and is_tracking(before, balls, cells)
  claim is_tracking(after, next_balls, next_cells)
  claim laws.bowlers_are_fairly_flagged(next_cells)
}
