// The state of the interface, and what the scorer can do to it.
part balls, wickets, bowlers, events, insert_delete, settings, changes, app_laws

import unicode
import ./book { Book, Cards, Innings }
import ./bowler_choice { BowlerChoice, BowlerChoices }
import ./card { Card, Cell, Overs }
import ./delivery { Delivery, Dismissal, End, How, Kind, Player, Runs, balls_per_over, team_size }
import ./entry { Entry, Event, Exit, penalty_runs }
import ./history { Change, History, Version }
import ./laws
import ./order { Place }
import ./side { Name, Side }
import ./wording

// What happened to a ball, without who bowled it.
pub data TypedBall {
  kind: Kind,
  runs: Runs,
  dismissal: Dismissal? = none,
  is_all_run: Bool = false,
}

// Each question holds the answers that came before it.
pub type Question =
  | bowler_of(TypedBall)
  | bowler_of_over
  | relief_bowler
  | how_out
  | who_is_out(How)
  | runs_completed(Dismissal)
  | which_end(Runs, Dismissal)
  | fielder(Runs, Dismissal)
  | which_event
  | who_retires(Exit)
  | who_ran_out(non_striker: Player)
  | who_came_in

pub type Screen = overs | scorecard | setup | help

pub type Setting = overs | team_name | player_name(Place)

// What a dialog on the teams screen asks for.
pub type Prompt = setting(Setting) | short_name(Place)

pub data TypedAnswer { prompt: Prompt, text: Text = "" }

pub data App {
  book: Book,
  screen: Screen = :overs,
  // The innings that's being scored.
  innings: Innings = :first,
  // An entry's index, or the number of entries for the empty cell where the next one goes.
  cursor: Size = 0,
  // What has been typed so far of an entry, which its runs will finish.
  kind: Kind = :fair,
  question: Question? = none,
  // The deliveries that the last correction gave to another batter.
  reworked: Set<Size> = Set(),
  notice: Text = "",
  // The teams screen shows the team that bats in this innings.
  setup_team: Innings = :first,
  setup_row: Size = 0,
  // This is none unless the teams screen has a dialog open.
  typed_answer: TypedAnswer? = none,
  save_failure: Text? = none,
  history: History = History.new(),
}

// Starts at the end of the innings that's in progress.
pub fn App.new(scorebook: Book) -> App {
  var state = App { book: scorebook }
  is_chasing = not scorebook.chase.entries.is_empty() and scorebook.replay().has_chase_begun()
  state.show_innings(if is_chasing { :chase } else { :first })
  state
}

pub fn App.batters(self) -> read Side { @book.side(@innings) }

pub fn App.fielders(self) -> read Side { @book.side(@innings.other()) }

pub fn App.card(self) -> Card { @book.replay().of(@innings) }

pub fn App.is_correcting(self) -> Bool { @cursor < @batters().entries.size }

// Moving discards an entry that's half typed. It stops at either end of the innings.
pub fn App.move_to(edit self, at: Int) {
  @cursor = at.clamp(0, @batters().entries.size)
  @cancel()
}

// Keeps to the same column, as far as that over reaches.
pub fn App.move_by_overs(edit self, overs: Int) {
  card = @card()
  over = card.position_at(@cursor) / balls_per_over
  column = @cursor - card.over_span(over).0
  (from, to) = card.over_span(max(over + overs, 0))
  is_last_over = card.position_at(to) / balls_per_over <= over + overs
  @move_to(min(from + column, if is_last_over { to } else { to - 1 }))
}

pub fn App.move_to_end(edit self) { @move_to(@batters().entries.size) }

pub fn App.show_innings(edit self, innings: Innings) {
  if innings != @innings { @reworked.clear() }
  @innings = innings
  @move_to_end()
}

pub fn App.move_to_next_flag(edit self) {
  (innings, at) =
    @book.replay().next_flag(@innings, @cursor) else return @say("Nothing is flagged.")
  @show_innings(innings)
  @move_to(at)
}

// An entry that's half typed waits for the scorer to come back.
pub fn App.toggle(edit self, screen: Screen) {
  @notice.clear()
  if @screen is :overs { @setup_team = @innings }
  @screen = if @screen == screen { :overs } else { screen }
}

pub fn App.ask(edit self, question: Question) { @question = question }

pub fn App.cancel(edit self) {
  @kind = :fair
  @question = none
  @notice.clear()
}
