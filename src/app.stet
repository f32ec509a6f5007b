// The state of the interface, and what the scorer can do to it.
import unicode
import ./book { Book, Cards, Innings }
import ./card { Card, Cell, Overs }
import ./delivery { Delivery, Dismissal, End, How, Kind, Player, Runs, balls_per_over }
import ./history { History, Version }
import ./order { Place }
import ./side { Name, Side }
import ./wording

// What happened to a ball, without who bowled it.
pub data Entry { kind: Kind, runs: Runs, dismissal: Dismissal? = none }

// Each question holds the answers that came before it.
pub type Question =
  | bowler_of(Entry)
  | bowler_of_over
  | relief_bowler
  | how_out
  | who_is_out(How)
  | runs_completed(Dismissal)
  | which_end(Runs, Dismissal)
  | fielder(Runs, Dismissal)

pub type Screen = overs | scorecard | setup | help

pub type Setting = overs | team_name | player_name(Place)

// The bowler of the next ball, which has no delivery yet to hold them. The choice lapses if a
// correction changes which ball is next.
pub data BowlerChoice { innings: Innings, position: Size, bowler: Player }

pub data App {
  book: Book,
  screen: Screen = :overs,
  innings: Innings = :first,
  // A delivery's index, or the number of deliveries for the empty cell where the next one goes.
  cursor: Size = 0,
  // What has been typed so far of an entry, which its runs will finish.
  kind: Kind = :fair,
  question: Question? = none,
  chosen_bowler: BowlerChoice? = none,
  // The deliveries that the last correction gave to another batter.
  reworked: Set<Size> = Set(),
  notice: Text = "",
  setup_row: Size = 0,
  // This is none unless a setting is being edited.
  typed_setting: Text? = none,
  save_failure: Text? = none,
  history: History = History.new(),
}

// Starts at the end of the innings that's in progress.
pub fn App.new(scorebook: Book) -> App {
  var state = App { book: scorebook }
  state.show_innings(if scorebook.chase.deliveries.is_empty() { :first } else { :chase })
  state
}

pub fn App.batters(self) -> read Side { @book.side(@innings) }

pub fn App.fielders(self) -> read Side { @book.side(@innings.other()) }

pub fn App.card(self) -> Card { @book.replay().of(@innings) }

pub fn App.is_correcting(self) -> Bool { @cursor < @batters().deliveries.size }

// Moving discards an entry that's half typed. It stops at either end of the innings.
pub fn App.move_to(edit self, at: Int) {
  @cursor = at.clamp(0, @batters().deliveries.size)
  @cancel()
}

// Keeps to the same column, as far as that over reaches.
pub fn App.move_by_overs(edit self, overs: Int) {
  card = @card()
  over = card.position_at(@cursor) / balls_per_over
  column = @cursor - card.over_span(over).0
  (from, to) = card.over_span(max(over + overs, 0))
  is_last_over = card.position_at(to) / balls_per_over <= over + overs
  @move_to(min(from + column, if is_last_over { to } else { to - 1 }))
}

pub fn App.move_to_end(edit self) { @move_to(@batters().deliveries.size) }

pub fn App.show_innings(edit self, innings: Innings) {
  if innings != @innings { @reworked.clear() }
  @innings = innings
  @move_to_end()
}

pub fn App.move_to_next_flag(edit self) {
  (innings, at) =
    @book.replay().next_flag(@innings, @cursor) else return @say("Nothing is flagged.")
  @show_innings(innings)
  @move_to(at)
}

pub fn App.toggle(edit self, screen: Screen) {
  @cancel()
  @screen = if @screen == screen { :overs } else { screen }
}

pub fn App.cancel(edit self) {
  @kind = :fair
  @question = none
  @notice.clear()
}

// Byes and leg byes combine with a no-ball that was typed first. Any other kind starts again.
table combine(typed: Kind, added: Kind) -> Kind {
  :no_ball or :no_ball_bye or :no_ball_leg_bye | :bye => :no_ball_bye
  :no_ball or :no_ball_bye or :no_ball_leg_bye | :leg_bye => :no_ball_leg_bye
  _ | _ => added
}

// There's no such thing as no byes.
table kind_for(typed: Kind, runs: Runs) -> Kind {
  :bye or :leg_bye                 | 0 => :fair
  :no_ball_bye or :no_ball_leg_bye | 0 => :no_ball
  _                                | _ => typed
}

pub fn App.type_kind(edit self, kind: Kind) { @kind = combine(@kind, kind) }

// Typing runs over a wicket keeps the dismissal, which is flagged if the two can't go together.
pub fn App.type_runs(edit self, runs: Runs) {
  kind = kind_for(@kind, runs)
  if not @is_correcting() { return @add(Entry { kind, runs }) }

  before = @begin_correction()
  was = wording.symbol(@batters().deliveries[@cursor])
  @book.side(@innings).correct_runs(@cursor, kind, runs)
  now = wording.symbol(@batters().deliveries[@cursor])
  @report(before, "{was} is now {now}")
}

fn App.add(edit self, entry: Entry) {
  card = @card()
  if card.is_over() { return @say("That ball wasn't entered.") }

  bowler = @next_bowler(card) else return @ask(:bowler_of(entry))
  takes_over = card.attack.bowler_on() is some(other) and other != bowler
  ball = Delivery {
    kind: entry.kind,
    runs: entry.runs,
    bowler,
    takes_over,
    dismissal: entry.dismissal,
  }

  @remember()
  @book.side(@innings).insert(@cursor, ball)
  @chosen_bowler = none
  @reworked.clear()
  @move_to(@cursor + 1)
  if entry.dismissal is some(dismissal) { @notice = "{@describe(dismissal)}." }
}

pub fn App.next_bowler(self, card: Card) -> Player? {
  choice = @chosen_bowler else return card.attack.likely_bowler()
  is_current = choice.innings == @innings and choice.position == card.position_at(card.cells.size)
  if is_current { choice.bowler } else { card.attack.likely_bowler() }
}

fn App.set_next_bowler(edit self, bowler: Player) {
  card = @card()
  position = card.position_at(card.cells.size)
  @chosen_bowler = BowlerChoice { innings: @innings, position, bowler }
}

// A last ball that's taken back is about to be typed again, for the same bowler.
fn App.keep_bowler_of(edit self, removed: Cell) {
  if not @is_correcting() and removed.problem is not :bowler(_) {
    @set_next_bowler(removed.ball.bowler)
  }
}

pub fn App.ask(edit self, question: Question) { @question = question }

pub fn App.choose_bowler(edit self, bowler: Player) {
  match @question.take() {
    some(:bowler_of(entry)) => {
      @set_next_bowler(bowler)
      @add(entry)
    }
    some(:bowler_of_over) => @change_bowler(bowler, takes_over: false)
    some(:relief_bowler) => @change_bowler(bowler, takes_over: true)
    else => panic("the question isn't about a bowler")
  }
}

// Changes the whole over, or the rest of it if this bowler takes over.
fn App.change_bowler(edit self, bowler: Player, takes_over: Bool) {
  card = @card()
  over = card.position_at(@cursor) / balls_per_over
  (start, to) = card.over_span(over)
  from = if takes_over { @cursor } else { start }
  if from == to {
    @set_next_bowler(bowler)
    return @cancel()
  }

  before = @begin_correction()
  @book.side(@innings).correct_bowler(from, to, bowler, takes_over: from > start)
  if card.position_at(card.cells.size) / balls_per_over == over { @chosen_bowler = none }
  balls = if takes_over { "the rest of the over" } else { "the over" }
  wickets = card.cells[from..to].count(cell => cell.ball.dismissal is not none)
  moved = if wickets == 0 { "" } else { ", with its {wickets.with_noun("wicket", "wickets")}" }
  @report(before, "{balls} goes to {@fielders().players[bowler]}{moved}")
}

pub fn App.choose_how(edit self, how: How) {
  if not how.is_striker_only { return @ask(:who_is_out(how)) }
  dismissal = Dismissal { how, batter: @card().crease_at(@cursor).striker }
  @ask_for_fielder(0, dismissal)
}

pub fn App.choose_end(edit self, runs: Runs, dismissal: Dismissal, end: End) {
  @ask_for_fielder(runs, Dismissal { ..dismissal, end })
}

fn App.ask_for_fielder(edit self, runs: Runs, dismissal: Dismissal) {
  if dismissal.how.has_fielder {
    @ask(:fielder(runs, dismissal))
  } else {
    @enter_wicket(runs, dismissal)
  }
}

pub fn App.enter_wicket(edit self, runs: Runs, dismissal: Dismissal) {
  kind = kind_for(@kind, runs)
  if not @is_correcting() { return @add(Entry { kind, runs, dismissal }) }

  before = @begin_correction()
  was = @batters().deliveries[@cursor]
  @book.side(@innings).correct_runs(@cursor, kind, runs)
  @book.side(@innings).correct_dismissal(@cursor, dismissal)
  var change = @describe(dismissal)
  if was.dismissal is some(earlier) and earlier.batter != dismissal.batter {
    change.add(", instead of {@batters().players[earlier.batter]}")
  }

  if was.kind != kind or was.runs != runs {
    change.add("; {wording.symbol(was)} is now {wording.symbol(@batters().deliveries[@cursor])}")
  }

  @report(before, change)
}

pub fn App.recorded_dismissal(self) -> Dismissal? { @batters().deliveries.get(@cursor)?.dismissal }

pub fn App.withdraw_dismissal(edit self) {
  dismissal = @recorded_dismissal() else return
  before = @begin_correction()
  @book.side(@innings).correct_dismissal(@cursor, none)
  @report(before, "{@batters().players[dismissal.batter]} wasn't out")
}

pub fn App.describe(self, dismissal: Dismissal) -> Text {
  "{@batters().players[dismissal.batter]} out, {dismissal.how.title}"
}

// Makes room for a delivery that was missed. It starts as a dot ball, to be typed over.
pub fn App.insert_ball(edit self) {
  if not @is_correcting() { return }
  before = @begin_correction()
  cell = before.of(@innings).cells[@cursor]
  bowler = cell.bowler_on else cell.ball.bowler
  @book.side(@innings).insert(@cursor, Delivery { kind: :fair, runs: 0, bowler })
  @report(before, "inserted a dot ball")
}

pub fn App.delete_ball(edit self) {
  if not @is_correcting() { return }
  before = @begin_correction()
  ball = @batters().deliveries[@cursor]
  @book.side(@innings).remove(@cursor)
  @keep_bowler_of(before.of(@innings).cells[@cursor])
  var change = "deleted {wording.symbol(ball)}"
  if ball.dismissal is some(dismissal) { change.add(" ({@describe(dismissal)})") }
  @report(before, change)
}

pub fn App.delete_previous_ball(edit self) {
  if @cursor == 0 { return }
  @move_to(@cursor - 1)
  @delete_ball()
}

pub fn App.value_of(self, setting: Setting) -> Text {
  match setting {
    :overs => "{@book.overs}"
    :team_name => @batters().name
    :player_name(place) => @batters().players[@batters().order.players[place]]
  }
}

// Returns false if the value is refused. A blank one leaves the setting as it is.
pub fn App.change_setting(edit self, setting: Setting, typed: Str) -> Bool {
  @cancel()
  value = Name.of(unicode.trim(typed)) else return true
  var changed = copy @book
  match setting {
    :overs => changed.overs = parse_overs(value) else {
      @say("The overs have to be a whole number, from 1 up.")
      return false
    }
    :team_name => changed.side(@innings).name = value
    :player_name(place) => changed.side(@innings).players[@batters().order.players[place]] = value
  }

  @remember()
  @book = changed
  true
}

fn parse_overs(text: Str) -> Overs? { Overs.of(try text.to_int()) }

pub fn App.swap_batters(edit self, a: Place, b: Place) {
  before = @begin_correction()
  @book.side(@innings).order.swap(a, b)
  @report_from(0, before, "{@value_of(:player_name(b))} bats at {b + 1}.")
}

// Call this before each change to the book, so that it can be undone.
fn App.remember(edit self) {
  @history.remember(Version { book: Frozen.of(@book), innings: @innings, cursor: @cursor })
}

// Returns the cards as they are, for `report` to compare with.
fn App.begin_correction(edit self) -> Cards {
  @remember()
  @book.replay()
}

pub fn App.undo(edit self) {
  version = @history.undo(@book) else return @say("There's nothing to undo.")
  @restore(version)
  @say("Undone. Press r to redo it.")
}

pub fn App.redo(edit self) {
  version = @history.redo(@book) else return @say("There's nothing to redo.")
  was_new_ball = version.cursor == @book.side(version.innings).deliveries.size
  @restore(version)
  if was_new_ball { @move_to_end() }
  @say("Redone.")
}

fn App.restore(edit self, version: Version) {
  before = @book.replay()
  @book = version.book.value
  @innings = version.innings
  @reworked.clear()
  @move_to(version.cursor)
  if before.of(@innings).cells.get(@cursor) is some(removed) { @keep_bowler_of(removed) }
}

fn App.say(edit self, notice: Str) {
  @cancel()
  @notice = notice
}

fn App.report(edit self, before: Cards, change: Str) {
  number = wording.ball_number(before.of(@innings).position_at(@cursor))
  @report_from(@cursor, before, "{number}: {change}.")
}

// Says what a correction at this cell has done to the rest of the match.
fn App.report_from(edit self, at: Size, before: Cards, change: Str) {
  after = @book.replay()
  was = before.of(@innings)
  now = after.of(@innings)
  @cancel()
  @reworked = reworked_cells(was, now, at)
  @notice = change
  if now.total != was.total { @notice.add(" Total {was.total} → {now.total}.") }
  if after.target() != before.target() {
    @notice.add(" Target {before.target()} → {after.target()}.")
  }

  if not @reworked.is_empty() {
    @notice.add(" {@reworked.size.with_noun("ball", "balls")} changed batter.")
  }
}

// Compares the cells from `at` on. They're matched from the end, as one may have come or gone.
fn reworked_cells(before: Card, after: Card, at: Size) -> Set<Size> {
  shift = after.cells.size - before.cells.size
  var reworked = Set<Size>()
  for i in at + max(shift, 0)..after.cells.size {
    was = before.cells[i - shift]
    now = after.cells[i]
    if was.counts() and now.counts() and was.crease.striker != now.crease.striker {
      reworked.add(i)
    }
  }

  reworked
}
