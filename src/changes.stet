// What goes with every change to the book: undoing it, and saying what it did.
part of app

// Call this before each change to the book, so that it can be undone.
fn App.remember(edit self) {
  change: Change = if @screen is :setup { :teams(@setup_team) } else { :scoring }
  @history.remember(Version { book: Frozen.of(@book), change, innings: @innings, cursor: @cursor })
}

// Returns the cards as they are, for `report` to compare with.
fn App.begin_correction(edit self) -> Cards {
  @remember()
  @book.replay()
}

pub fn App.undo(edit self) {
  version = @history.undo(Frozen.of(@book)) else return @say("There's nothing to undo.")
  @restore(version)
  @say("Undone. Press r to redo it.")
}

pub fn App.redo(edit self) {
  version = @history.redo(Frozen.of(@book)) else return @say("There's nothing to redo.")
  was_added_at_end =
    version.change is :scoring and version.cursor == @book.side(version.innings).entries.size
  @restore(version)
  if was_added_at_end { @move_to_end() }
  @say("Redone.")
}

fn App.restore(edit self, version: Version) {
  claim version.change is :scoring or @innings == old @innings

  if version.book.value != @book { @cancel() }
  @book = version.book.value
  @reworked.clear()
  match version.change {
    :scoring => {
      @innings = version.innings
      @setup_team = version.innings
      @move_to(version.cursor)
    }

    // This never leads to the other innings, or moves a cursor that's out of sight.
    :teams(shown) => {
      @setup_team = shown
      if version.innings == @innings and @screen is not :setup { @move_to(version.cursor) }
    }
  }
}

// On the table, the notice takes the place of an entry that's half typed.
fn App.say(edit self, notice: Str) {
  if @screen is :overs { @cancel() }
  @notice = notice
}

fn App.report(edit self, before: Cards, change: Str) {
  number = wording.ball_number(before.of(@innings).position_at(@cursor))
  @report_from(@innings, @cursor, before, "{number}: {change}.")
}

// Says what a correction at this cell has done to the rest of the match.
fn App.report_from(edit self, innings: Innings, at: Size, before: Cards, change: Str) {
  after = @book.replay()
  was = before.of(innings)
  now = after.of(innings)
  reworked = reworked_cells(was, now, at)
  @cancel()
  @reworked = if innings == @innings { reworked } else { Set() }
  @notice = change
  if now.total != was.total { @notice.add(" Total {was.total} → {now.total}.") }
  if after.target() != before.target() {
    @notice.add(" Target {before.target()} → {after.target()}.")
  }

  if not reworked.is_empty() {
    @notice.add(" {reworked.size.with_noun("ball", "balls")} changed batter.")
  }
}

// Compares the cells from `at` on. They're matched from the end, as one may have come or gone.
fn reworked_cells(before: Card, after: Card, at: Size) -> Set<Size> {
  shift = after.cells.size - before.cells.size
  var reworked = Set<Size>()
  for i in at + max(shift, 0)..after.cells.size {
    was = before.cells[i - shift]
    now = after.cells[i]
    is_faced = now.entry is :ball(_) and was.counts() and now.counts()
    if is_faced and was.crease.striker != now.crease.striker { reworked.add(i) }
  }

  reworked
}
