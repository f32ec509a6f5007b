// Entering and correcting deliveries, with their bowlers and dismissals.
part of app

spec fn entries(state: App) -> [Entry] { state.book.side(state.innings).entries }

spec fn choices_in(state: App) -> BowlerChoices { state.book.side(state.innings).choices }

spec fn has_ball_from(state: App, from: Int) -> Bool {
  any at, entry in entries(state) { at >= from and entry is :ball(_) }
}

// The book is as it was, except that the innings on show now has exactly these entries. It says
// nothing about that innings' choices of bowler.
spec fn has_only_entries_changed(now: App, was: App, expected: [Entry]) -> Bool {
  side = now.book.side(was.innings)
  earlier = was.book.side(was.innings)
  side.entries == expected
    and (side.name, side.players, side.order) == (earlier.name, earlier.players, earlier.order)
    and side.short_names == earlier.short_names
    and now.book.side(was.innings.other()) == was.book.side(was.innings.other())
    and now.book.overs == was.book.overs
    and now.innings == was.innings
}

// The cell under the cursor keeps its bowler and has this ball, and nothing else has changed. At
// the end of the innings it's a new cell, unless the ball was refused or is waiting for its bowler.
// An event is left as it is.
spec fn has_entered(now: App, was: App, typed: TypedBall) -> Bool {
  TypedBall { kind, runs, dismissal, is_all_run } = typed
  at = was.cursor
  if entries(was).get(at) is some(entry) {
    :ball(ball) = entry else return now.book == was.book
    retyped = Entry.ball(Delivery { ..ball, kind, runs, dismissal, is_all_run })
    return has_only_entries_changed(now, was, entries(was).with_item_at(at, retyped))
      and choices_in(now) == choices_in(was)
  }

  some(:ball(added)) = entries(now).get(at) else return now.book == was.book
  (added.kind, added.runs, added.dismissal, added.is_all_run) == (kind, runs, dismissal, is_all_run)
    and has_only_entries_changed(now, was, entries(was) + [:ball(added)])
}

// If `w` or `n` had been typed, the cell that it was typed on now uses up none of the over, unless
// nothing was entered.
spec fn keeps_illegal(now: App, was: App) -> Bool {
  was.kind is :fair | :bye | :leg_bye
    or now.book == was.book
    or (entries(now).get(was.cursor) is some(entry) and not laws.uses_a_ball(entry))
}

// Byes and leg byes combine with a no-ball that was typed first, and off a wide they're wides. The
// b of lb is only the rest of the word. Any other kind starts again.
table combine(typed: Kind, added: Kind) -> Kind {
  :wide                        | :bye or :leg_bye         => :wide
  :leg_bye or :no_ball_leg_bye | :bye                     => typed
  :no_ball or :no_ball_bye     | :bye                     => :no_ball_bye
  :no_ball or :no_ball_bye or :no_ball_leg_bye | :leg_bye => :no_ball_leg_bye
  _                            | _                        => added
}

// There's no such thing as no byes.
table kind_for(typed: Kind, runs: Runs) -> Kind {
  :bye or :leg_bye                 | 0 => :fair
  :no_ball_bye or :no_ball_leg_bye | 0 => :no_ball
  _                                | _ => typed
}

pub fn App.type_kind(edit self, kind: Kind) {
  require kind is not :fair  // It has no letter.

  // No later letter makes a wide or a no-ball legal again, and nor do its runs.
  claim (old self).is_on_event() or every runs: Runs {
    kind_for(@kind, runs).is_legal == ((old @kind).is_legal and kind.is_legal)
  }

  if @refuse_on_event() { return }
  @kind = combine(@kind, kind)
}

// Typing runs over a wicket keeps the dismissal, which is flagged if the two can't go together.
pub fn App.type_runs(edit self, runs: Runs) {
  claim keeps_illegal(self, old self)
  claim has_entered(self, old self, TypedBall {
    kind: kind_for(old @kind, runs),
    runs,
    dismissal: (old self).recorded_dismissal(),
    is_all_run: false,
  })

  if @refuse_on_event() { return }
  kind = kind_for(@kind, runs)
  if not @is_correcting() { return @add(TypedBall { kind, runs }) }

  before = @begin_correction()
  was = wording.symbol(@batters().entries[@cursor])
  @book.side(@innings).correct_runs(@cursor, kind, runs, is_all_run: false)
  now = wording.symbol(@batters().entries[@cursor])
  @report(before, "{was} is now {now}")
}

// Returns true, with a notice, if the cursor is on an event.
fn App.refuse_on_event(edit self) -> Bool {
  if not @is_on_event() { return false }
  @say("An event can't be typed over. Delete it, or press i to put a ball before it.")
  true
}

fn App.is_on_event(self) -> Bool { @batters().entries.get(@cursor) is some(:event(_)) }

// Enters a ball that has no other after it, though it may have events. `answer` is who bowled it,
// if the scorer has been asked.
fn App.add(edit self, entry: TypedBall, answer: Player? = none) {
  before = @book.replay()
  card = before.of(@innings)
  is_inserted = @is_correcting()
  if card.is_over() and not is_inserted { return @say("That ball wasn't entered.") }

  bowler = (answer else @next_bowler(card)) else return @ask(:bowler_of(entry))
  is_relief = @current_choice(card)?.takes_over else false
  takes_over = is_relief and card.attack.bowler_on() is some(other) and other != bowler
  ball = Delivery {
    kind: entry.kind,
    runs: entry.runs,
    bowler,
    takes_over,
    dismissal: entry.dismissal,
    is_all_run: entry.is_all_run,
  }

  @remember()
  @book.side(@innings).insert(@cursor, :ball(ball))
  over = card.next_over()
  edit choices = @book.side(@innings).choices
  if answer is not none {
    choices.choose(BowlerChoice { over, bowler }, has_a_ball: true)
  }

  choices.use_one(over)
  if is_inserted { return @report(before, "inserted a dot ball") }

  @reworked.clear()
  @move_to(@cursor + 1)
  if entry.dismissal is some(dismissal) { @notice = "{@describe(dismissal)}." }
}

pub fn App.next_bowler(self, card: Card) -> Player? {
  @current_choice(card)?.bowler else card.likely_bowler()
}

fn App.current_choice(self, card: Card) -> BowlerChoice? {
  (from, to) = card.over_span(card.next_over())
  is_over_empty = card.cells[from..to].all(cell => cell.entry is :event(_))
  @batters().choices.next(card.next_over(), is_over_empty)
}

// A last ball that's taken back is about to be typed again, for the same bowler.
fn App.keep_bowler_of(edit self, removed: Cell) {
  ball = removed.ball() else return
  if @batters().ball_from(@cursor) is not none { return }
  choice = BowlerChoice {
    over: removed.position / balls_per_over,
    bowler: ball.bowler,
    takes_over: ball.takes_over,
  }

  @book.side(@innings).choices.take_back(choice, is_bowler_flagged: removed.problem is :bowler(_))
}

pub fn App.ask(edit self, question: Question) { @question = question }

pub fn App.choose_bowler(edit self, bowler: Player) {
  half_typed = @kind
  match @question.take() {
    some(:bowler_of(entry)) => return @add(entry, answer: bowler)
    some(:bowler_of_over) => @change_bowler(bowler, takes_over: false)
    some(:relief_bowler) => @change_bowler(bowler, takes_over: true)
    else => panic("the question isn't about a bowler")
  }

  @kind = half_typed
}

// Changes the whole over, or the rest of it if this bowler takes over.
fn App.change_bowler(edit self, bowler: Player, takes_over: Bool) {
  claim has_only_entries_changed(self, old self, entries(self))
  claim entries(self).size == entries(old self).size and every at, entry in entries(self) {
    if entry is :ball(ball) and entries(old self)[at] is :ball(was) {
      ball == Delivery { ..was, bowler: ball.bowler, takes_over: ball.takes_over }
    } else {
      entry == entries(old self)[at]
    }
  }

  claim if (old self).card() returns was {
    every at, cell in was.cells {
      if cell.entry is :ball(_)
          and cell.position / 6 == was.position_at(old @cursor) / 6
          and laws.due_over_of(cell) == was.due_over_at(old @cursor)
          and (not takes_over or at >= old @cursor) {
        entries(self)[at] is :ball(ball) and ball.bowler == bowler
      } else {
        entries(self)[at] == cell.entry
      }
    }
  }

  card = @card()
  whole_over = card.balls_of_over_at(@cursor)
  reached = whole_over.filter(at => not takes_over or at >= @cursor)
  is_partway = takes_over and whole_over.any(at => at < @cursor)
  before = @begin_correction()
  choice = BowlerChoice { over: card.due_over_at(@cursor), bowler, takes_over: is_partway }
  @book.side(@innings).choices.choose(choice, has_a_ball: not reached.is_empty())
  first = reached.first() else return @cancel()

  is_relief = is_partway and has_bowler_to_relieve(card.cells[first], bowler)
  @book.side(@innings).correct_bowler(reached, bowler, takes_over: is_relief)
  balls = if takes_over { "the rest of the over" } else { "the over" }
  wickets = reached.count(at => card.cells[at].ball()?.dismissal is not none)
  moved = if wickets == 0 { "" } else { ", with its {wickets.with_noun("wicket", "wickets")}" }
  @report(before, "{balls} goes to {@fielders().players[bowler]}{moved}")
}

// The replay doesn't follow the bowlers past the end of the innings, so there the scorer is
// trusted.
fn has_bowler_to_relieve(cell: Cell, bowler: Player) -> Bool {
  not cell.counts() or (cell.bowler_on is some(other) and other != bowler)
}

pub fn App.begin_wicket(edit self) {
  if not @refuse_on_event() { @ask(:how_out) }
}

pub fn App.choose_how(edit self, how: How) {
  if not how.is_striker_only { return @ask(:who_is_out(how)) }
  dismissal = Dismissal { how, batter: @card().crease_at(@cursor).striker }
  @ask_for_fielder(0, dismissal)
}

pub fn App.choose_end(edit self, runs: Runs, dismissal: Dismissal, end: End) {
  @ask_for_fielder(runs, Dismissal { ..dismissal, end })
}

fn App.ask_for_fielder(edit self, runs: Runs, dismissal: Dismissal) {
  if dismissal.how.has_fielder {
    @ask(:fielder(runs, dismissal))
  } else {
    @enter_wicket(runs, dismissal)
  }
}

// This retypes the whole cell, so an old cell's runs and kind go too.
pub fn App.enter_wicket(edit self, runs: Runs, dismissal: Dismissal) {
  claim keeps_illegal(self, old self)
  claim has_entered(self, old self, TypedBall {
    kind: kind_for(old @kind, runs),
    runs,
    dismissal,
    is_all_run: true,
  })

  if @refuse_on_event() { return }
  kind = kind_for(@kind, runs)
  was = @batters().ball_at(@cursor)
    else return @add(TypedBall { kind, runs, dismissal, is_all_run: true })

  before = @begin_correction()
  @book.side(@innings).correct_runs(@cursor, kind, runs, is_all_run: true)
  @book.side(@innings).correct_dismissal(@cursor, dismissal)
  var change = @describe(dismissal)
  if was.dismissal is some(earlier) and earlier.batter != dismissal.batter {
    change.add(", instead of {@batters().players[earlier.batter]}")
  }

  @report(before, change + @retyping_of(was))
}

// Returns the end of a notice, if the ball at the cursor no longer has the kind or runs that it
// had.
fn App.retyping_of(self, was: Delivery) -> Text {
  now = @batters().ball_at(@cursor) else panic("a retyped ball is still a ball")
  if now.kind == was.kind and now.runs == was.runs { return "" }
  "; {wording.symbol(:ball(was))} is now {wording.symbol(:ball(now))}"
}

pub fn App.recorded_dismissal(self) -> Dismissal? { @batters().ball_at(@cursor)?.dismissal }

// The ball keeps its runs. It keeps its kind too, unless letters have been typed for it.
pub fn App.withdraw_dismissal(edit self) {
  claim keeps_illegal(self, old self)
  claim match entries(old self).get(old @cursor) {
    some(:ball(ball)) if ball.dismissal is not none => has_entered(self, old self, TypedBall {
      kind: if old @kind is :fair { ball.kind } else { kind_for(old @kind, ball.runs) },
      runs: ball.runs,
      is_all_run: ball.is_all_run,
    })
    else => @book == old @book
  }

  was = @batters().ball_at(@cursor) else return
  dismissal = was.dismissal else return
  kind = if @kind is :fair { was.kind } else { kind_for(@kind, was.runs) }
  before = @begin_correction()
  @book.side(@innings).correct_runs(@cursor, kind, was.runs, was.is_all_run)
  @book.side(@innings).correct_dismissal(@cursor, none)
  @report(before, "{@batters().players[dismissal.batter]} wasn't out{@retyping_of(was)}")
}

pub fn App.describe(self, dismissal: Dismissal) -> Text {
  "{@batters().players[dismissal.batter]} out, {dismissal.how.title}"
}

// Makes room for a delivery that was missed. It starts as a dot ball, to be typed over.
pub fn App.insert_ball(edit self) {
  claim if (old self).is_correcting() and @book != old @book {
    entries(self).get(old @cursor) is some(:ball(dot))
      and dot == Delivery { kind: :fair, runs: 0, bowler: dot.bowler, takes_over: dot.takes_over }
      and has_only_entries_changed(
        self,
        old self,
        entries(old self)[..old @cursor] + [:ball(dot)] + entries(old self)[old @cursor..],
      )
  } else {
    @book == old @book and (not (old self).is_correcting() or @question is some(:bowler_of(_)))
  }

  // Where only events follow, it gets its bowler as a new ball does, and may have to ask.
  claim if has_ball_from(old self, old @cursor) {
    @book != old @book
      and choices_in(self) == choices_in(old self)
      and entries(self).get(old @cursor) is some(:ball(dot))
      and not dot.takes_over
  }

  if not @is_correcting() { return }
  next = @batters().ball_from(@cursor) else return @add(TypedBall { kind: :fair, runs: 0 })
  before = @begin_correction()
  bowler = before.of(@innings).cells[@cursor].bowler_on else next.bowler
  @book.side(@innings).insert(@cursor, :ball(Delivery { kind: :fair, runs: 0, bowler }))
  @report(before, "inserted a dot ball")
}

pub fn App.delete_entry(edit self) {
  claim if (old self).is_correcting() {
    has_only_entries_changed(self, old self, entries(old self).without(old @cursor))
  } else {
    @book == old @book
  }

  // Only taking back the last ball has a say in who bowls next.
  claim choices_in(self) == choices_in(old self)
    or (entries(old self).get(old @cursor) is some(:ball(_))
      and not has_ball_from(old self, old @cursor + 1))

  if not @is_correcting() { return }
  before = @begin_correction()
  entry = @batters().entries[@cursor]
  @book.side(@innings).remove(@cursor)
  @keep_bowler_of(before.of(@innings).cells[@cursor])
  var change = "deleted {wording.symbol(entry)}"
  if entry is :event(event) { change.add(" ({@describe_event(event)})") }
  if entry.delivery()?.dismissal is some(dismissal) { change.add(" ({@describe(dismissal)})") }
  @report(before, change)
}

pub fn App.delete_previous_entry(edit self) {
  if @cursor == 0 { return }
  @move_to(@cursor - 1)
  @delete_entry()
}
