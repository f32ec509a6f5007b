// Why the card's rows are in the order that the batters came in.
part of card

// Once a batter has retired hurt, nothing changes when they first came in, not even their return.
// So they still have a row, and everyone who's above it had come in before they were hurt.
pub proof fn hurt_batter_keeps_row(card: Card, at: Size, batter: Player) {
  require at < card.cells.size and card.cells[at].roster.standings[batter] is :hurt
  claim card.lineup.appeared.has(batter)
  claim laws.came_in_at(batter, card.cells) == laws.came_in_at(batter, card.cells[..at])
  claim every row, listed in card.lineup.appeared {
    listed != batter or every upper in 0..row {
      laws.came_in_at(card.lineup.appeared[upper], card.cells) < at
    }
  }

  prove every later in at..card.cells.size { has_batted(batter, card.cells[later].roster) } by {
    stays_batted(card, at, later, batter)
  }

  last = card.cells[card.cells.size - 1]
  has_batted_after(
    card.terms,
    card.lineup.order.players,
    last,
    laws.batters_of(card.lineup),
    batter,
  )
}

// No `in` can send this batter back to being yet to bat.
spec fn has_batted(batter: Player, roster: Roster) -> Bool {
  roster.standings[batter] is not :yet_to_bat and roster.opening != :new_batter(batter, :yet_to_bat)
}

proof fn stays_batted(card: Card, at: Size, later: Size, batter: Player) {
  require at <= later < card.cells.size and card.cells[at].roster.standings[batter] is :hurt
  claim has_batted(batter, card.cells[later].roster)

  if later > at {
    stays_batted(card, at, later - 1, batter)
    now = laws.batters_at(card.cells[later])
    has_batted_after(card.terms, card.lineup.order.players, card.cells[later - 1], now, batter)
  }
}

proof fn has_batted_after(
  terms: Terms,
  order: [Player],
  cell: Cell,
  now: laws.Batters,
  batter: Player,
) {
  require laws.is_consistent(cell.crease, cell.roster)
    and laws.batters_follow(terms, order, cell, now)
  require laws.is_consistent(now.crease, now.roster) and has_batted(batter, cell.roster)
  claim has_batted(batter, now.roster)
}

proof fn rows_stay_in_order(cells: [Cell], next_cells: [Cell], before: Lineup, after: Lineup) {
  require next_cells.size == cells.size + 1 and next_cells[..cells.size] == cells
  require next_cells[cells.size].roster == before.roster and after.order == before.order
  require laws.rows_follow(before, after)
  require laws.rows_are_in_order(cells, before)
  claim laws.rows_are_in_order(next_cells, after)
}
