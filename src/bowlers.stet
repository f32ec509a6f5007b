// Choosing bowlers, and working out who bowls the next ball.
part of app

pub fn App.next_bowler(self, card: Card) -> Player? {
  @current_choice(card)?.bowler else card.likely_bowler()
}

fn App.current_choice(self, card: Card) -> BowlerChoice? {
  (from, to) = card.over_span(card.next_over())
  is_over_empty = card.cells[from..to].all(cell => cell.entry is :event(_))
  @batters().choices.next(card.next_over(), is_over_empty)
}

// Puts in a ball at the cursor, where no other ball follows, and gives it to whoever bowls next. If
// nobody is known to, it asks and returns false, and is called again with the `answer`.
fn App.put_last_ball(edit self, typed: TypedBall, card: Card, answer: Player?) -> Bool {
  bowler = (answer else @next_bowler(card)) else {
    @ask(:bowler_of(typed))
    return false
  }

  is_relief = @current_choice(card)?.takes_over else false
  takes_over = is_relief and card.attack.bowler_on() is some(other) and other != bowler
  TypedBall { kind, runs, dismissal, is_all_run } = typed
  ball = Delivery { kind, runs, bowler, takes_over, dismissal, is_all_run }

  @remember()
  @book.side(@innings).insert(@cursor, :ball(ball))
  over = card.next_over()
  edit choices = @book.side(@innings).choices
  if answer is not none {
    choices.choose(BowlerChoice { over, bowler }, has_a_ball: true)
  }

  choices.use_one(over)
  true
}

// A last ball that's taken back is about to be typed again, for the same bowler.
fn App.keep_bowler_of(edit self, removed: Cell) {
  ball = removed.entry.as_ball() else return
  if @batters().ball_from(@cursor) is not none { return }
  choice = BowlerChoice {
    over: removed.position / balls_per_over,
    bowler: ball.bowler,
    takes_over: ball.takes_over,
  }

  @book.side(@innings).choices.take_back(choice, is_bowler_flagged: removed.problem is :bowler(_))
}

pub fn App.choose_bowler(edit self, bowler: Player) {
  half_typed = @kind
  match @question.take() {
    some(:bowler_of(_)) if @is_correcting() => return @insert_ball(answer: bowler)
    some(:bowler_of(typed)) => return @add(typed, answer: bowler)
    some(:bowler_of_over) => @change_bowler(bowler, takes_over: false)
    some(:relief_bowler) => @change_bowler(bowler, takes_over: true)
    else => panic("the question isn't about a bowler")
  }

  @kind = half_typed
}

// Changes the whole over, or the rest of it if this bowler takes over.
fn App.change_bowler(edit self, bowler: Player, takes_over: Bool) {
  claim has_only_entries_changed(self, old self, entries(self))
  claim entries(self).size == entries(old self).size and every at, entry in entries(self) {
    if entry is :ball(ball) and entries(old self)[at] is :ball(was) {
      ball == Delivery { ..was, bowler: ball.bowler, takes_over: ball.takes_over }
    } else {
      entry == entries(old self)[at]
    }
  }

  claim if (old self).card() returns was {
    every at, cell in was.cells {
      if cell.entry is :ball(_)
          and cell.position / 6 == was.position_at(old @cursor) / 6
          and laws.due_over_of(cell) == was.due_over_at(old @cursor)
          and (not takes_over or at >= old @cursor) {
        entries(self)[at] is :ball(ball) and ball.bowler == bowler
      } else {
        entries(self)[at] == cell.entry
      }
    }
  }

  card = @card()
  whole_over = card.balls_of_over_at(@cursor)
  reached = whole_over.filter(at => not takes_over or at >= @cursor)
  is_partway = takes_over and whole_over.any(at => at < @cursor)
  before = @begin_correction()
  choice = BowlerChoice { over: card.due_over_at(@cursor), bowler, takes_over: is_partway }
  @book.side(@innings).choices.choose(choice, has_a_ball: not reached.is_empty())
  first = reached.first() else return @cancel()

  is_relief = is_partway and has_bowler_to_relieve(card.cells[first], bowler)
  @book.side(@innings).correct_bowler(reached, bowler, takes_over: is_relief)
  balls = if takes_over { "the rest of the over" } else { "the over" }
  wickets = reached.count(at => card.cells[at].entry.as_ball()?.dismissal is not none)
  moved = if wickets == 0 { "" } else { ", with its {wickets.with_noun("wicket", "wickets")}" }
  @report(before, "{balls} goes to {@fielders().players[bowler]}{moved}")
}

// The replay doesn't follow the bowlers past the end of the innings, so there the scorer is
// trusted.
fn has_bowler_to_relieve(cell: Cell, bowler: Player) -> Bool {
  not cell.counts() or (cell.bowler_on is some(other) and other != bowler)
}
