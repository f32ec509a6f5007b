// Inserting a ball that was missed, and deleting an entry.
part of app

// Makes room for a delivery that was missed. It starts as a dot ball, to be typed over. `answer`
// is who bowled it, if the scorer has been asked.
pub fn App.insert_ball(edit self, answer: Player? = none) {
  claim if (old self).is_correcting() and @book != old @book {
    entries(self).get(old @cursor) is some(:ball(dot))
      and dot == Delivery { kind: :fair, runs: 0, bowler: dot.bowler, takes_over: dot.takes_over }
      and has_only_entries_changed(
        self,
        old self,
        entries(old self)[..old @cursor] + [:ball(dot)] + entries(old self)[old @cursor..],
      )
  } else {
    @book == old @book and (not (old self).is_correcting() or @question is some(:bowler_of(_)))
  }

  // Where only events follow, it gets its bowler as a new ball does, and may have to ask.
  claim if has_ball_from(old self, old @cursor) {
    @book != old @book
      and choices_in(self) == choices_in(old self)
      and entries(self).get(old @cursor) is some(:ball(dot))
      and not dot.takes_over
  }

  if not @is_correcting() { return }
  before = @book.replay()
  card = before.of(@innings)
  if @batters().ball_from(@cursor) is some(next) {
    bowler = card.cells[@cursor].bowler_on else next.bowler
    @remember()
    @book.side(@innings).insert(@cursor, :ball(Delivery { kind: :fair, runs: 0, bowler }))
  } else if not @put_last_ball(TypedBall { kind: :fair, runs: 0 }, card, answer) {
    return
  }

  @report(before, "inserted a dot ball")
}

pub fn App.delete_entry(edit self) {
  claim if (old self).is_correcting() {
    has_only_entries_changed(self, old self, entries(old self).without(old @cursor))
  } else {
    @book == old @book
  }

  // Only taking back the last ball has a say in who bowls next.
  claim choices_in(self) == choices_in(old self)
    or (entries(old self).get(old @cursor) is some(:ball(_))
      and not has_ball_from(old self, old @cursor + 1))

  if not @is_correcting() { return }
  before = @begin_correction()
  entry = @batters().entries[@cursor]
  @book.side(@innings).remove(@cursor)
  @keep_bowler_of(before.of(@innings).cells[@cursor])
  var change = "deleted {wording.symbol(entry)}"
  if entry is :event(event) { change.add(" ({@describe_event(event)})") }
  if entry.as_ball()?.dismissal is some(dismissal) {
    change.add(" ({@describe_dismissal(dismissal)})")
  }

  @report(before, change)
}

pub fn App.delete_previous_entry(edit self) {
  if @cursor == 0 { return }
  @move_to(@cursor - 1)
  @delete_entry()
}
