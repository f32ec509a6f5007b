// What follows from a card's claims.
part of card

// A recorded wicket never drops off the card, or stays on it with the wrong batter, unflagged.
pub proof fn no_silent_dismissal(card: Card, at: Size) {
  require at < card.cells.size and card.cells[at].problem is none | some(:bowler(_))
  claim laws.leaver(card.cells[at]) == card.cells[at].entry.leaver()
  claim if card.cells[at].entry is :ball(ball) { card.cells[at].out == ball.dismissal?.batter }
  claim if laws.dismissal_in(card.cells[at]) is some(dismissal) {
    dismissal.batter == card.cells[at].crease.striker or dismissal.how is :run_out | :obstructing
  }

  // No contradiction is true of this cell, and this is the one that says who was on strike.
  prove not laws.is_true_of(:not_on_strike, card.terms, card.cells[at])
}

// Whatever was corrected, the card never has one player at both ends of an unflagged stumping.
pub proof fn keeper_is_not_bowling(card: Card, cell: Cell) {
  require card.cells.has(cell) and cell.problem is none | some(:bowler(_))
  claim if cell.entry is :ball(ball)
      and ball.dismissal is some(dismissal)
      and dismissal.how is :stumped {
    dismissal.fielder != ball.bowler
  }
}

// The runs of the batters that the scorecard lists, with the extras, make up the total.
pub proof fn listed_runs_add_up(card: Card) {
  claim card.total == card.lineup.appeared.sum(p => card.batting[p].runs) + card.extras.total()

  runs = card.batting[..].map(batter => Int(batter.runs))
  sum_of_listed(card.lineup.appeared, runs)
}

// A list that names once each player who has runs adds up to the whole team's runs.
proof fn sum_of_listed(listed: [Player], runs: [Int]) {
  require runs.size == team_size
  require every p in 0..team_size { listed.count(other => other == p) <= 1 }
  require every p in 0..team_size { listed.has(p) or runs[p] == 0 }
  claim listed.sum(p => runs[p]) == runs.sum()

  if listed.last() is some(last) {
    rest = listed[..listed.size - 1]
    without_last = runs.with_item_at(last, 0)
    sum_of_listed(rest, without_last)
    sum_same(rest, p => runs[p], p => without_last[p])
  }
}
