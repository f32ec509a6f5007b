// What an action may do to the book, as terms for the claims on entering and correcting. Like
// src/laws.stet, they're kept apart from the code that they check.
part of app

spec fn entries(state: App) -> [Entry] { state.book.side(state.innings).entries }

spec fn choices_in(state: App) -> BowlerChoices { state.book.side(state.innings).choices }

spec fn has_ball_from(state: App, from: Int) -> Bool {
  any at, entry in entries(state) { at >= from and entry is :ball(_) }
}

// The book is as it was, except that the innings on show now has exactly these entries. It says
// nothing about that innings' choices of bowler.
spec fn has_only_entries_changed(now: App, was: App, expected: [Entry]) -> Bool {
  side = now.book.side(was.innings)
  earlier = was.book.side(was.innings)
  side.entries == expected
    and (side.name, side.players, side.order) == (earlier.name, earlier.players, earlier.order)
    and side.short_names == earlier.short_names
    and now.book.side(was.innings.other()) == was.book.side(was.innings.other())
    and now.book.overs == was.book.overs
    and now.innings == was.innings
}

// The cell under the cursor keeps its bowler and has this ball, and nothing else has changed. At
// the end of the innings it's a new cell, unless the ball was refused or is waiting for its bowler.
// An event is left as it is.
spec fn has_entered(now: App, was: App, typed: TypedBall) -> Bool {
  TypedBall { kind, runs, dismissal, is_all_run } = typed
  at = was.cursor
  if entries(was).get(at) is some(entry) {
    :ball(ball) = entry else return now.book == was.book
    retyped = Entry.ball(Delivery { ..ball, kind, runs, dismissal, is_all_run })
    return has_only_entries_changed(now, was, entries(was).with_item_at(at, retyped))
      and choices_in(now) == choices_in(was)
  }

  some(:ball(added)) = entries(now).get(at) else return now.book == was.book
  (added.kind, added.runs, added.dismissal, added.is_all_run) == (kind, runs, dismissal, is_all_run)
    and has_only_entries_changed(now, was, entries(was) + [:ball(added)])
}

// If `w` or `n` had been typed, the cell that it was typed on now uses up none of the over, unless
// nothing was entered.
spec fn keeps_illegal(now: App, was: App) -> Bool {
  was.kind is :fair | :bye | :leg_bye
    or now.book == was.book
    or (entries(now).get(was.cursor) is some(entry) and not laws.uses_a_ball(entry))
}
