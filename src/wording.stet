// How the scorebook writes things down.
import ./delivery { Delivery, balls_per_over }
import ./entry { Entry, penalty_runs }
import ./figures { Batting, Bowling }

// A count of legal balls, as in 3.2 for three overs and two balls.
pub fn overs(balls: Size) -> Text { "{balls / balls_per_over}.{balls % balls_per_over}" }

// Names the delivery that follows this many legal balls, from 0.1 to 0.6 and then 1.1.
pub fn ball_number(position: Size) -> Text {
  "{position / balls_per_over}.{position % balls_per_over + 1}"
}

// What a cell of the table shows.
pub fn symbol(entry: Entry) -> Text {
  match entry {
    :ball(ball) => ball_symbol(ball)
    :event(:leaving(leaving)) => if leaving.exit.is_wicket { "out" } else { "hurt" }
    :event(:came_in(_)) => "in"
    :event(:swap) => "swap"
    :event(:penalty) => "{penalty_runs}pen"
  }
}

fn ball_symbol(ball: Delivery) -> Text {
  if ball.dismissal is none { return runs_symbol(ball) }
  if ball.team_runs() == 0 { "W" } else { "{runs_symbol(ball)}+W" }
}

fn runs_symbol(ball: Delivery) -> Text {
  runs = ball.runs
  match ball.kind {
    :fair => if runs == 0 { "•" } else { "{runs}" }
    :bye => "{runs}b"
    :leg_bye => "{runs}lb"
    :wide => if runs == 0 { "wd" } else { "wd+{runs}" }
    :no_ball => if runs == 0 { "nb" } else { "nb+{runs}" }
    :no_ball_bye => "nb+{runs}b"
    :no_ball_leg_bye => "nb+{runs}lb"
  }
}

pub fn describe_ball(ball: Delivery) -> Text {
  runs = ball.runs
  match ball.kind {
    :fair => if runs == 0 { "no run" } else { runs.with_noun("run", "runs") }
    :bye => runs.with_noun("bye", "byes")
    :leg_bye => runs.with_noun("leg bye", "leg byes")
    :wide => (runs + 1).with_noun("wide", "wides")
    :no_ball => if runs == 0 { "no-ball" } else { "no-ball and {runs} off the bat" }
    :no_ball_bye => "no-ball and {runs.with_noun("bye", "byes")}"
    :no_ball_leg_bye => "no-ball and {runs.with_noun("leg bye", "leg byes")}"
  }
}

// Runs, and then balls faced in brackets.
pub fn batting_summary(figures: Batting) -> Text {
  "{figures.runs}{"({figures.balls})".pad_start(6)}"
}

// Overs, maidens, runs and wickets.
pub fn bowling_figures(figures: Bowling) -> List<Text> {
  [overs(figures.balls), "{figures.maidens}", "{figures.runs}", "{figures.wickets}"]
}

pub fn bowling_summary(figures: Bowling) -> Text { bowling_figures(figures).join("-") }

expect overs(6) == "1.0" and ball_number(5) == "0.6" and ball_number(6) == "1.1"
