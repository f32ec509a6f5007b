// A whole match: two innings, the target for the chase, and the result.
import json { Json }
import ./card { Card, Overs, Terms }
import ./delivery { team_size }
import ./laws
import ./side { Side }

pub type Innings = first | chase

pub fn Innings.other(self) -> Innings {
  if self is :first { :chase } else { :first }
}

// This is all that's stored. The rest is replayed from it whenever it's wanted, so it can't be
// stale.
pub data Book { overs: Overs, first: Side, chase: Side }

pub Book is Json { is_saved = true }

pub fn Book.new(overs: Overs) -> Book {
  Book { overs, first: Side.new("Home"), chase: Side.new("Away") }
}

// Returns the team that bats in this innings.
pub fn Book.side(self, innings: Innings) -> edit Side {
  if innings is :first { @first } else { @chase }
}

pub data Cards { first: Card, chase: Card }

pub fn Book.replay(self) -> Cards {
  // The chase is played against the first innings' total as it stands now, once it has begun.
  claim if laws.is_over(result.first) or @chase.entries.any(entry => entry is :ball(_)) {
    result.chase.terms == Terms { overs: @overs, target: result.first.total + 1 }
      and result.chase.terms.target == result.target()
  } else {
    result.chase.terms == Terms { overs: @overs }
  }

  claim result.first.terms == Terms { overs: @overs }
  claim result.first.cells.map(cell => cell.entry) == @first.entries
  claim result.chase.cells.map(cell => cell.entry) == @chase.entries

  // Each side bats in its own order.
  claim result.first.lineup.order == @first.order and result.chase.lineup.order == @chase.order
  claim laws.opens_in_order(result.first) and laws.opens_in_order(result.chase)

  // A side that has passed the other's total in a chase has won, and nobody wins by no wickets.
  claim (result.has_chase_begun() and result.chase.total > result.first.total)
    == (result.outcome() is :chased(wickets) and wickets >= 1)

  first = card.replay(@first.entries, @first.order, Terms { overs: @overs })
  has_begun = first.is_over() or @chase.ball_from(0) is not none
  target: Size? = if has_begun { first.total + 1 } else { none }
  chase = card.replay(@chase.entries, @chase.order, Terms { overs: @overs, target })
  Cards { first, chase }
}

pub fn Cards.of(self, innings: Innings) -> read Card {
  if innings is :first { @first } else { @chase }
}

// Until it has, the chasing side may have penalty runs, but there's nothing to chase.
pub fn Cards.has_chase_begun(self) -> Bool { @chase.terms.target is not none }

pub fn Cards.target(self) -> Size { @first.total + 1 }

pub fn Cards.flag_count(self) -> Int {
  claim result == (@first.cells + @chase.cells).count(cell => cell.problem is not none)

  @first.flag_count() + @chase.flag_count()
}

// A correction can leave the first innings a ball short after the chase has begun.
pub fn Cards.is_first_innings_short(self) -> Bool { not @first.is_over() and @has_chase_begun() }

// Returns the next flagged cell after this one, going round both innings.
pub fn Cards.next_flag(self, innings: Innings, at: Size) -> (Innings, Size)? {
  // It says that nothing is flagged only if that's so.
  claim match result {
    some((found_in, found)) => @of(found_in).cells.get(found)?.problem is not none
    none => @flag_count() == 0
  }

  if @of(innings).first_flag_from(at + 1) is some(later) { return (innings, later) }
  if @of(innings.other()).first_flag_from(0) is some(other) { return (innings.other(), other) }
  (innings, try @of(innings).first_flag_from(0))
}

pub type Outcome = undecided | chased(wickets: Size) | defended(runs: Size) | tied

pub fn Cards.outcome(self) -> Outcome {
  // There's a result once the chase has begun and ended, and the side with more runs wins.
  claim (result is :undecided) != (@has_chase_begun() and laws.is_over(@chase))
  claim match result {
    :chased(wickets) => @chase.total > @first.total and wickets + @chase.wickets == 10
    :defended(runs) => runs > 0 and @chase.total + runs == @first.total
    :tied => @chase.total == @first.total
    :undecided => true
  }

  if not @has_chase_begun() or not @chase.is_over() { return :undecided }
  if @chase.total > @first.total { return :chased(team_size - 1 - @chase.wickets) }
  if @chase.total == @first.total { :tied } else { :defended(@first.total - @chase.total) }
}
