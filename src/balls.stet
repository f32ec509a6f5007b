// Typing a ball's letters and runs, as a new ball or over an old one.
part of app

// Byes and leg byes combine with a no-ball that was typed first, and off a wide they're wides. The
// b of lb is only the rest of the word. Any other kind starts again.
table combine(typed: Kind, added: Kind) -> Kind {
  :wide                        | :bye or :leg_bye         => :wide
  :leg_bye or :no_ball_leg_bye | :bye                     => typed
  :no_ball or :no_ball_bye     | :bye                     => :no_ball_bye
  :no_ball or :no_ball_bye or :no_ball_leg_bye | :leg_bye => :no_ball_leg_bye
  _                            | _                        => added
}

// There's no such thing as no byes.
table kind_for(typed: Kind, runs: Runs) -> Kind {
  :bye or :leg_bye                 | 0 => :fair
  :no_ball_bye or :no_ball_leg_bye | 0 => :no_ball
  _                                | _ => typed
}

pub fn App.type_kind(edit self, kind: Kind) {
  require kind is not :fair  // It has no letter.

  // No later letter makes a wide or a no-ball legal again, and nor do its runs.
  claim (old self).is_on_event() or every runs: Runs {
    kind_for(@kind, runs).is_legal == ((old @kind).is_legal and kind.is_legal)
  }

  if @refuse_on_event() { return }
  @kind = combine(@kind, kind)
}

// Typing runs over a wicket keeps the dismissal, which is flagged if the two can't go together.
pub fn App.type_runs(edit self, runs: Runs) {
  claim keeps_illegal(self, old self)
  claim has_entered(self, old self, TypedBall {
    kind: kind_for(old @kind, runs),
    runs,
    dismissal: (old self).recorded_dismissal(),
    is_all_run: false,
  })

  if @refuse_on_event() { return }
  typed = TypedBall { kind: kind_for(@kind, runs), runs, dismissal: @recorded_dismissal() }
  if @is_correcting() { @retype(typed) } else { @add(typed) }
}

// Types over the ball at the cursor, which keeps its bowler. If the correction is about a wicket,
// the notice starts with `wicket_news`, and gives the cell only if its kind or its runs changed.
fn App.retype(edit self, typed: TypedBall, wicket_news: Text? = none) {
  was = @batters().ball_at(@cursor) else panic("only a ball can be typed over")
  before = @begin_correction()
  @book.side(@innings).correct_runs(@cursor, typed.kind, typed.runs, typed.is_all_run)
  @book.side(@innings).correct_dismissal(@cursor, typed.dismissal)

  cell_news = "{wording.symbol(:ball(was))} is now {wording.symbol(@batters().entries[@cursor])}"
  @report(before, match wicket_news {
    none => cell_news
    some(news) if (typed.kind, typed.runs) == (was.kind, was.runs) => news
    some(news) => "{news}; {cell_news}"
  })
}

// Returns true, with a notice, if the cursor is on an event.
fn App.refuse_on_event(edit self) -> Bool {
  if not @is_on_event() { return false }
  @say("An event can't be typed over. Delete it, or press i to put a ball before it.")
  true
}

fn App.is_on_event(self) -> Bool { @batters().entries.get(@cursor) is some(:event(_)) }

// Adds a ball at the end of the innings. `answer` is who bowled it, if the scorer has been asked.
fn App.add(edit self, typed: TypedBall, answer: Player? = none) {
  cards = @book.replay()
  card = cards.of(@innings)
  if card.is_over() { return @say("That ball wasn't entered.") }
  if not @put_last_ball(typed, card, answer) { return }

  @reworked.clear()
  @move_to_end()
  if typed.dismissal is some(dismissal) { @notice = "{@describe_dismissal(dismissal)}." }
}
