// Entering what happens between deliveries.
part of app

// The event goes before the cell that the cursor is on, and the cursor stays with that cell.
pub fn App.enter_event(edit self, event: Event) {
  claim if (old self).is_correcting() or @book != old @book {
    has_only_entries_changed(
      self,
      old self,
      entries(old self)[..old @cursor] + [:event(event)] + entries(old self)[old @cursor..],
    )
  }

  claim choices_in(self) == choices_in(old self)

  if not @is_correcting() and not @card().accepts(event) {
    return @say("That event wasn't entered.")
  }

  before = @begin_correction()
  @book.side(@innings).insert(@cursor, :event(event))
  @report(before, @describe_event(event))
  @cursor += 1
}

pub fn App.describe_event(self, event: Event) -> Text {
  match event {
    :leaving(leaving) => "{@batters().players[leaving.batter]} {leaving.exit.title}"
    :came_in(batter) => "{@batters().players[batter]} comes in"
    :swap => "the batters change ends"
    :penalty => "{penalty_runs} penalty runs"
  }
}
