// Changing the match's length, the names and the batting order.
part of app

// Returns the team that the teams screen shows.
fn App.team(self) -> read Side { @book.side(@setup_team) }

spec fn other_team(state: App) -> Side { state.book.side(state.setup_team.other()) }

// The scorer is in the same innings and on the same cell. An entry that's half typed is still there
// unless the match has changed.
spec fn keeps_place(now: App, was: App) -> Bool {
  (now.innings, now.cursor) == (was.innings, was.cursor)
    and (now.kind == was.kind or now.book != was.book)
}

pub fn App.show_other_team(edit self) {
  claim keeps_place(self, old self) and @book == old @book

  @notice.clear()
  @setup_team = @setup_team.other()
}

pub fn App.value_of(self, setting: Setting) -> Text {
  match setting {
    :overs => "{@book.overs}"
    :team_name => @team().name
    :player_name(place) => @team().players[@team().order.players[place]]
  }
}

// Returns false if the value is refused. A blank one leaves the setting as it is.
pub fn App.change_setting(edit self, setting: Setting, typed: Str) -> Bool {
  claim keeps_place(self, old self)

  // No entry changes, and the only player to be renamed is the one who bats at that place.
  claim @book.first.entries == old @book.first.entries
    and @book.chase.entries == old @book.chase.entries
  claim other_team(self) == other_team(old self) and @team().order == (old self).team().order
  claim every p in 0..team_size {
    @team().players[p] == (old self).team().players[p]
      or (setting is :player_name(place) and @team().order.players[place] == p)
  }

  claim @team().short_names == (old self).team().short_names
  claim if setting is :player_name(_) and not unicode.trim(typed).is_blank() {
    @value_of(setting) == unicode.trim(typed)
  }

  @notice.clear()
  value = Name.of(unicode.trim(typed)) else return true
  var changed = copy @book
  match setting {
    :overs => changed.overs = parse_overs(value) else {
      @notice = "The overs have to be a whole number, from 1 up."
      return false
    }
    :team_name => changed.side(@setup_team).name = value
    :player_name(place) => changed.side(@setup_team).players[@team().order.players[place]] = value
  }

  if changed != @book { @cancel() }
  @remember()
  @book = changed
  true
}

fn parse_overs(text: Str) -> Overs? { Overs.of(try text.to_int()) }

pub fn App.short_name_at(self, place: Place) -> Name? {
  @team().short_names[@team().order.players[place]]
}

// A blank answer removes the short name.
pub fn App.change_short_name(edit self, place: Place, typed: Str) {
  // It goes to whoever bats at that place, and nobody else's changes.
  claim every p in 0..team_size {
    @team().short_names[p]
      == if p == (old self).team().order.players[place] {
        Name.of(unicode.trim(typed))
      } else {
        (old self).team().short_names[p]
      }
  }

  // Nothing else in the match changes, so no entry, no full name and no score does.
  claim keeps_place(self, old self)
  claim @setup_team == old @setup_team and @book.overs == old @book.overs
  claim other_team(self) == other_team(old self)
  claim differs_only_in_short_names(@team(), (old self).team())
  claim @book.replay() == (old @book).replay()

  @notice.clear()
  short_name = Name.of(unicode.trim(typed))
  if short_name == @short_name_at(place) { return }

  @cancel()
  @remember()
  player = @team().order.players[place]
  @book.side(@setup_team).short_names[player] = short_name
}

spec fn differs_only_in_short_names(now: Side, was: Side) -> Bool {
  (now.name, now.players, now.order) == (was.name, was.players, was.order)
    and now.entries == was.entries
    and now.choices == was.choices
}

pub fn App.swap_batters(edit self, a: Place, b: Place) {
  require a != b
  claim keeps_place(self, old self)
  claim @team().entries == (old self).team().entries and other_team(self) == other_team(old self)

  // A player takes both of their names to their new place.
  claim @team().players == (old self).team().players
    and @team().short_names == (old self).team().short_names
  claim @team().order.players[b] == (old self).team().order.players[a]
    and @short_name_at(b) == (old self).short_name_at(a)
    and @short_name_at(a) == (old self).short_name_at(b)

  before = @begin_correction()
  @book.side(@setup_team).order.swap(a, b)
  @report_from(@setup_team, 0, before, "{@value_of(:player_name(b))} bats at {b + 1}.")
}
