// Changing the match's length, the names and the batting order.
part of app

pub fn App.value_of(self, setting: Setting) -> Text {
  match setting {
    :overs => "{@book.overs}"
    :team_name => @batters().name
    :player_name(place) => @batters().players[@batters().order.players[place]]
  }
}

// Returns false if the value is refused. A blank one leaves the setting as it is.
pub fn App.change_setting(edit self, setting: Setting, typed: Str) -> Bool {
  // No entry changes, and the only player to be renamed is the one who bats at that place.
  claim @book.first.entries == old @book.first.entries
    and @book.chase.entries == old @book.chase.entries
  claim @fielders() == (old self).fielders() and @batters().order == (old self).batters().order
  claim every p in 0..team_size {
    @batters().players[p] == (old self).batters().players[p]
      or (setting is :player_name(place) and @batters().order.players[place] == p)
  }

  claim @batters().short_names == (old self).batters().short_names
  claim if setting is :player_name(_) and not unicode.trim(typed).is_blank() {
    @value_of(setting) == unicode.trim(typed)
  }

  @cancel()
  value = Name.of(unicode.trim(typed)) else return true
  var changed = copy @book
  match setting {
    :overs => changed.overs = parse_overs(value) else {
      @say("The overs have to be a whole number, from 1 up.")
      return false
    }
    :team_name => changed.side(@innings).name = value
    :player_name(place) => changed.side(@innings).players[@batters().order.players[place]] = value
  }

  @remember()
  @book = changed
  true
}

fn parse_overs(text: Str) -> Overs? { Overs.of(try text.to_int()) }

pub fn App.short_name_at(self, place: Place) -> Name? {
  @batters().short_names[@batters().order.players[place]]
}

// A blank answer removes the short name.
pub fn App.change_short_name(edit self, place: Place, typed: Str) {
  // It goes to whoever bats at that place, and nobody else's changes.
  claim every p in 0..team_size {
    @batters().short_names[p]
      == if p == (old self).batters().order.players[place] {
        Name.of(unicode.trim(typed))
      } else {
        (old self).batters().short_names[p]
      }
  }

  // Nothing else in the match changes, so no entry, no full name and no score does.
  claim @innings == old @innings and @book.overs == old @book.overs
  claim @fielders() == (old self).fielders()
  claim differs_only_in_short_names(@batters(), (old self).batters())
  claim @book.replay() == (old @book).replay()

  @cancel()
  short_name = Name.of(unicode.trim(typed))
  if short_name == @short_name_at(place) { return }

  @remember()
  player = @batters().order.players[place]
  @book.side(@innings).short_names[player] = short_name
}

spec fn differs_only_in_short_names(now: Side, was: Side) -> Bool {
  (now.name, now.players, now.order) == (was.name, was.players, was.order)
    and now.entries == was.entries
    and now.choices == was.choices
}

pub fn App.swap_batters(edit self, a: Place, b: Place) {
  claim @batters().entries == (old self).batters().entries and @fielders() == (old self).fielders()

  // A player takes both of their names to their new place.
  claim @batters().players == (old self).batters().players
    and @batters().short_names == (old self).batters().short_names
  claim @batters().order.players[b] == (old self).batters().order.players[a]
    and @short_name_at(b) == (old self).short_name_at(a)
    and @short_name_at(a) == (old self).short_name_at(b)

  before = @begin_correction()
  @book.side(@innings).order.swap(a, b)
  @report_from(0, before, "{@value_of(:player_name(b))} bats at {b + 1}.")
}
