// Describes the cell under the cursor, and says why if it's flagged.
import ./app { App }
import ./attack { Misfit }
import ./card { Card, Cell, Problem }
import ./crease { Contradiction }
import ./delivery { Player }
import ./entry { Leaving }
import ./line { Line }
import ./wording

pub fn on_cell(state: App, card: Card) -> Line {
  number = wording.ball_number(card.position_at(state.cursor))
  striker = state.batters().players[card.crease_at(state.cursor).striker]
  cell = card.cells.get(state.cursor) else {
    if card.is_over() and not card.could_come_in().is_empty() {
      return Line.of(
        "The innings is over, unless e brings back a hurt batter. Tab shows the other."
      )
    }

    if card.is_over() {
      return Line.of("The innings is over. Tab shows the other one.")
    }

    bowler = state.next_bowler(card) else return Line.of("{number} {striker} to face")
    return Line.of("{number} {state.fielders().players[bowler]} to {striker}")
  }

  if cell.problem is some(problem) {
    return Line.of("{number} {explain(state, cell, problem)}", line.alert)
  }

  ball = match cell.entry {
    :ball(ball) => ball
    :event(event) => return Line.of("{number} {state.describe_event(event)}")
  }

  bowler = state.fielders().players[ball.bowler]
  var commentary = Line.of("{number} {bowler} to {striker}: {wording.describe_ball(ball)}")
  if ball.dismissal is some(dismissal) { commentary.add(", {state.describe_dismissal(dismissal)}") }

  commentary
}

fn explain(state: App, cell: Cell, problem: Problem) -> Text {
  match problem {
    :after_innings => "comes after the innings ended, so it isn't counted."
    :dismissal(contradiction) => explain_dismissal(state, cell, contradiction)
    :bowler(misfit) => explain_bowler(state, cell, misfit)
    :wrong_batter => explain_event(state, cell)
  }
}

fn explain_event(state: App, cell: Cell) -> Text {
  match cell.entry {
    :event(:leaving(leaving)) => explain_leaving(state, cell, leaving)
    :event(:came_in(batter)) => explain_arrival(state, cell, batter)
    :event(:swap | :penalty) | :ball(_) => panic("it's not an event that names a batter")
  }
}

fn explain_arrival(state: App, cell: Cell, batter: Player) -> Text {
  reason = match cell.roster.standings[batter] {
    :batting => "they were already batting"
    :out => "they were out"
    :yet_to_bat | :hurt => "there was no new batter"
  }

  "has {state.batters().players[batter]} in, but they couldn't come in, as {reason}."
}

fn explain_leaving(state: App, cell: Cell, leaving: Leaving) -> Text {
  is_in = cell.crease.has(leaving.batter)
  reason = match leaving.exit {
    :retired_hurt | :retired_out => "wasn't batting"
    :run_out if is_in => "was on strike, not the non-striker"
    :run_out => "wasn't the non-striker"
    :timed_out => "wasn't the new batter"
  }

  name = state.batters().players[leaving.batter]
  "has {name} {leaving.exit.title}, but {name} {reason}{if is_in { "" } else { ", so it isn't counted" }}."
}

fn explain_bowler(state: App, cell: Cell, misfit: Misfit) -> Text {
  ball = cell.entry.as_ball() else panic("only a ball has a bowler")
  bowlers = state.fielders().players
  bowler = bowlers[ball.bowler]
  match misfit {
    :over_belongs_to(other) => "was bowled by {bowler}, but is in {bowlers[other]}'s over."
    :bowled_last_over => "was bowled by {bowler}, who bowled in the over before."
    :nobody_to_relieve => "has {bowler} taking over, but nobody had this over."
  }
}

fn explain_dismissal(state: App, cell: Cell, contradiction: Contradiction) -> Text {
  ball = cell.entry.as_ball() else panic("only a ball has a dismissal")
  dismissal = ball.dismissal else panic("only a dismissal can be contradicted")
  batters = state.batters().players
  striker = batters[cell.crease.striker]
  bowler = state.fielders().players[ball.bowler]
  reason = match contradiction {
    :already_won => "the match was already won, so it isn't counted"
    :not_batting => {
      "{striker} and {batters[cell.crease.non_striker]} were batting, so it isn't counted"
    }
    :not_off_this_ball => "that can't happen with {wording.describe_ball(ball)}"
    :off_a_boundary => "the ball is dead after a boundary"
    :not_on_strike => "{striker} was on strike"
    :stumped_by_bowler => "{bowler} can't both bowl and keep wicket"
  }

  "has {state.describe_dismissal(dismissal)}, but {reason}."
}
