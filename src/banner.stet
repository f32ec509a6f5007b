// The lines at the top of the screen: the scores, and how the match stands.
import extra/tui { Style }
import ./book { Book, Cards, Innings }
import ./delivery { balls_per_over }
import ./line { Line, faint, strong }
import ./wording

// In 80 columns, this leaves room for two scores such as 1000/10 (49.5) and the target.
const name_width = 16

pub fn scores(scorebook: Book, cards: Cards, shown: Innings) -> Line {
  var scores = Line {}
  for innings in Innings.all {
    card = cards.of(innings)
    name = tui.truncate(scorebook.side(innings).name, name_width)
    style = if innings == shown { Style { bold: true, reverse: true } } else { Style {} }
    scores.add(" {name} {card.total}/{card.wickets} ({wording.overs(card.balls)}) ", style)
    scores.add(" ")
  }

  if cards.has_chase_begun() {
    scores.add(" Target ", faint)
    scores.add("{cards.target()}", strong)
  }

  scores
}

pub fn standing(scorebook: Book, cards: Cards) -> Line {
  var standing = Line.of(" {match_status(scorebook, cards)}", strong)
  if doubt(cards) is some(reason) { standing.add("  Provisional: {reason}", line.alert) }
  standing
}

fn match_status(scorebook: Book, cards: Cards) -> Text {
  chasers = tui.truncate(scorebook.chase.name, name_width)
  defenders = tui.truncate(scorebook.first.name, name_width)
  match cards.outcome() {
    :chased(wickets) => "{chasers} won by {wickets.with_noun("wicket", "wickets")}"
    :defended(runs) => "{defenders} won by {runs.with_noun("run", "runs")}"
    :tied => "Match tied"
    :undecided if cards.has_chase_begun() => {
      balls_left = i128(scorebook.overs) * balls_per_over - cards.chase.balls
      balls = if balls_left == 1 { "ball" } else { "balls" }
      "{chasers} need {cards.target() - cards.chase.total} from {balls_left} {balls}"
    }
    :undecided => "First innings of {scorebook.overs.with_noun("over", "overs")}"
  }
}

fn doubt(cards: Cards) -> Text? {
  flags = cards.flag_count()
  if flags > 0 {
    return "{flags.with_noun("entry", "entries")} flagged (press f)"
  }

  if cards.is_first_innings_short() { "first innings unfinished" } else { none }
}
