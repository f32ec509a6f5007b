// The dialogs that ask for the rest of an entry. Each is answered with one key.
import extra/term_ui as ui
import ./app { App, Question }
import ./delivery { Dismissal, How, Player, Runs, team_size }
import ./entry { Leaving, penalty_runs }
import ./line { Line }

const player_keys: [Char; team_size] = ['a', 'b', 'c', 'd', 'e', 'f', 'g', 'h', 'i', 'j', 'k']

table key_for(how: How) -> Char {
  :bowled      => 'b'
  :caught      => 'c'
  :lbw         => 'l'
  :stumped     => 's'
  :hit_wicket  => 'h'
  :hit_twice   => 't'
  :run_out     => 'r'
  :obstructing => 'o'
}

pub fn ask(edit state: App, question: Question) {
  ui.dialog("question", title(question), () => {
    answers(edit state, question)
    if ui.is_pressed(:escape, help: "cancel") { state.cancel() }
    ui.key_help()
  })
}

table title(question: Question) -> Str {
  :bowler_of(_)      => "Who bowled that ball?"
  :bowler_of_over    => "Who bowls this whole over?"
  :relief_bowler     => "Who takes over from this ball?"
  :how_out           => "How out?"
  :who_is_out(_)     => "Who is out?"
  :runs_completed(_) => "How many runs were completed?"
  :which_end(_, _)   => "At which end?"
  :fielder(_, _)     => "Which fielder?"
  :which_event       => "Which event?"
  :who_retires(_)    => "Who retires?"
  :who_ran_out(_)    => "Which fielder?"
  :who_came_in       => "Who came in?"
}

fn answers(edit state: App, question: Question) {
  match question {
    :bowler_of(_) | :bowler_of_over | :relief_bowler => {
      if pick_fielder(state) is some(bowler) { state.choose_bowler(bowler) }
    }
    :how_out => pick_how(edit state)
    :who_is_out(how) => {
      if pick_batter(state) is some(batter) {
        state.ask(:runs_completed(Dismissal { how, batter }))
      }
    }
    :runs_completed(dismissal) => {
      ui.label(" Type 0 to 9.")
      if typed_runs() is some(runs) { state.ask(:which_end(runs, dismissal)) }
    }
    :which_end(runs, dismissal) => {
      if option('s', "the striker's end") { state.choose_end(runs, dismissal, :strikers) }
      if option('b', "the bowler's end") { state.choose_end(runs, dismissal, :bowlers) }
    }
    :fielder(runs, dismissal) => {
      if pick_fielder_or_substitute(state) is some(fielder) {
        state.enter_wicket(runs, Dismissal { ..dismissal, fielder })
      }
    }
    :which_event => pick_event(edit state)
    :who_retires(exit) => {
      if pick_batter(state) is some(batter) {
        state.enter_event(:leaving(Leaving { exit, batter }))
      }
    }
    :who_ran_out(batter) => {
      if pick_fielder_or_substitute(state) is some(fielder) {
        state.enter_event(:leaving(Leaving { exit: :run_out, batter, fielder }))
      }
    }
    :who_came_in => {
      for batter in state.card().before(state.cursor).could_come_in() {
        name = state.batters().players[batter]
        if option(player_keys[batter], name) { state.enter_event(:came_in(batter)) }
      }
    }
  }
}

// Offers only the ways that are possible off the kind of ball that has been typed.
fn pick_how(edit state: App) {
  striker = state.batters().players[state.card().crease_at(state.cursor).striker]
  ui.label(" {striker} is on strike.")
  for how in How.all {
    if how.is_possible(state.kind, 0) and option(key_for(how), how.title) { state.choose_how(how) }
  }

  if state.recorded_dismissal() is some(recorded) {
    ui.label(" Recorded: {state.describe_dismissal(recorded)}.", style: line.changed)
    if option('-', "nobody was out") { state.withdraw_dismissal() }
  }
}

fn pick_event(edit state: App) {
  card = state.card().before(state.cursor)
  names = state.batters().players
  non_striker = card.crease_at(state.cursor).non_striker
  if option('h', "retired hurt") { state.ask(:who_retires(:retired_hurt)) }
  if option('r', "retired out") { state.ask(:who_retires(:retired_out)) }
  if option('n', "non-striker run out: {names[non_striker]}") {
    state.ask(:who_ran_out(non_striker))
  }

  if not card.is_over() and card.lineup.new_batter() is some(batter) {
    if option('t', "timed out: {names[batter]}") {
      state.enter_event(:leaving(Leaving { exit: :timed_out, batter }))
    }
  }

  if not card.could_come_in().is_empty() and option('i', "someone else came in") {
    state.ask(:who_came_in)
  }

  if option('s', "the batters change ends") { state.enter_event(:swap) }
  if option('p', "{penalty_runs} penalty runs to {state.batters().name}") {
    state.enter_event(:penalty)
  }
}

fn pick_batter(state: App) -> Player? {
  crease = state.card().crease_at(state.cursor)
  names = state.batters().players
  var picked: Player? = none
  if option('s', "{names[crease.striker]}, the striker") { picked = crease.striker }
  if option('n', "{names[crease.non_striker]}, the non-striker") { picked = crease.non_striker }
  picked
}

fn pick_fielder(state: App) -> Player? {
  var picked: Player? = none
  for player, name in state.fielders().players {
    if option(player_keys[player], name) { picked = player }
  }

  picked
}

// A substitute isn't on the team sheet, so that answer is `some(none)`.
fn pick_fielder_or_substitute(state: App) -> (Player?)? {
  picked = pick_fielder(state)
  if ui.is_pressed(:enter, help: "a substitute") { return some(none) }
  some(some(try picked))
}

// Shows a choice, and returns true when its key is pressed.
fn option(key: Char, text: Str) -> Bool {
  var choice = Line.of(" {key}  ", line.key)
  choice.add(text)
  ui.styled_text(choice.runs, wraps: false)
  ui.is_pressed(:char(key))
}

pub fn typed_runs() -> Runs? {
  var typed: Runs? = none
  for runs, digit in "0123456789".char_list() {
    if ui.is_pressed(:char(digit)) { typed = Runs(runs) }
  }

  if ui.is_pressed(:char('.')) { typed = 0 }
  typed
}
