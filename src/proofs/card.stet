// What follows from a card's claims.
part of card

// A recorded wicket never drops off the card, or stays on it with the wrong batter, unflagged.
pub proof fn no_silent_dismissal(card: Card, at: Size) {
  require at < card.cells.size and card.cells[at].problem is none | some(:bowler(_))
  claim laws.leaver(card.cells[at]) == card.cells[at].entry.leaver()
  claim if card.cells[at].entry is :ball(ball) { card.cells[at].out == ball.dismissal?.batter }
  claim if laws.dismissal_in(card.cells[at]) is some(dismissal) {
    dismissal.batter == card.cells[at].crease.striker or dismissal.how is :run_out | :obstructing
  }

  // No contradiction is true of this cell, and this is the one that says who was on strike.
  prove not laws.is_true_of(:not_on_strike, card.terms, card.cells[at])
}

// A batter who has gone off faces no ball, unless they were hurt and the scorer brought them back.
pub proof fn gone_batter_faces_no_ball(card: Card, left: Size, faced: Size, batter: Player) {
  require left < faced < card.cells.size and laws.leaver(card.cells[left]) == batter
  require card.cells[faced].entry is :ball(_) and laws.is_played(card.cells[faced])
  require laws.is_in(batter, card.cells[faced].crease)
  claim card.cells[left].entry is :event(:leaving(leaving)) and leaving.exit is :retired_hurt
  claim any at in left + 1..faced { card.cells[at].entry == :event(:came_in(batter)) }

  stays_off(card, left, faced, batter)
}

proof fn stays_off(card: Card, left: Size, later: Size, batter: Player) {
  require left < later < card.cells.size and laws.leaver(card.cells[left]) == batter
  claim card.cells[later].roster.standings[batter] is :hurt | :out
    or any at in left + 1..later { card.cells[at].entry == :event(:came_in(batter)) }

  if later > left + 1 { stays_off(card, left, later - 1, batter) }
  is_off_after(
    card.terms,
    card.lineup.order.players,
    card.cells[later - 1],
    laws.batters_at(card.cells[later]),
    batter,
  )
}

proof fn is_off_after(
  terms: Terms,
  order: [Player],
  cell: Cell,
  now: laws.Batters,
  batter: Player,
) {
  require laws.is_consistent(cell.crease, cell.roster)
    and laws.batters_follow(terms, order, cell, now)
  claim if cell.roster.standings[batter] is :hurt | :out
      and cell.entry != :event(:came_in(batter)) {
    now.roster.standings[batter] is :hurt | :out
  }
}

// Whatever was corrected, the card never has one player at both ends of an unflagged stumping.
pub proof fn keeper_is_not_bowling(card: Card, cell: Cell) {
  require card.cells.has(cell) and cell.problem is none | some(:bowler(_))
  claim if cell.entry is :ball(ball)
      and ball.dismissal is some(dismissal)
      and dismissal.how is :stumped {
    dismissal.fielder != ball.bowler
  }
}

// The runs of the batters that the scorecard lists, with the extras, make up the total.
pub proof fn listed_runs_add_up(card: Card) {
  claim card.total == card.lineup.appeared.sum(p => card.batting[p].runs) + card.extras.total()

  runs = card.batting[..].map(batter => Int(batter.runs))
  sum_of_listed(card.lineup.appeared, runs)
}

// A list that names once each player who has runs adds up to the whole team's runs.
proof fn sum_of_listed(listed: [Player], runs: [Int]) {
  require runs.size == team_size
  require every p in 0..team_size { listed.count(other => other == p) <= 1 }
  require every p in 0..team_size { listed.has(p) or runs[p] == 0 }
  claim listed.sum(p => runs[p]) == runs.sum()

  if listed.last() is some(last) {
    rest = listed[..listed.size - 1]
    without_last = runs.with_item_at(last, 0)
    sum_of_listed(rest, without_last)
    sum_same(rest, p => runs[p], p => without_last[p])
  }
}
