// Shortens a side's names all together, so that no two of its players look the same. Each list is
// in the order of the team sheet.
import unicode
import extra/tui
import ./delivery { Player, team_size }
import ./side { Side }

const cell_letters = 3
pub const beside_over_width = 9

// The names that one place shows, and the room that each has there.
pub data Listing { names: List<Text>, rooms: List<Size> }

pub fn Listing.of(names: [Text], columns: Size) -> Listing {
  Listing { names, rooms: List.filled(team_size, columns) }
}

// If the whole name doesn't fit, falls back on the short name, or else on the surname. That takes
// an initial if another has it too, as a surname or as the short name that's shown for them, here
// or in the `narrowest` room that the screen has for this side's names.
pub fn within(side: Side, columns: Size, narrowest: Size? = none) -> List<Text> {
  surnames = side.players.map(name => spelling(surname(name)))
  short_names = short_names_needed(side, columns)
  short_names_on_show = short_names_needed(side, narrowest else columns)
  var shown = List<Text>()
  for player, name in side.players {
    shown.push(
      if tui.display_width(name) <= columns {
        name
      } else if short_names[player] is some(short_name) {
        tui.truncate(short_name, columns)
      } else if is_shared(surnames, short_names_on_show, player) and initial(name) is some(letter) {
        tui.truncate("{letter} {surname(name)}", columns)
      } else {
        tui.truncate(surname(name), columns)
      }
    )
  }

  told_apart(side, shown, columns)
}

// As `within`, where each player has a room of their own. Pass it to `together` before it's shown.
pub fn within_each(side: Side, rooms: [Size], narrowest: Size) -> Listing {
  var by_room = Map<Size, List<Text>>(), names = List<Text>()
  for player, room in rooms {
    names.push(by_room.get_or_insert_by(room, () => within(side, room, narrowest))[player])
  }

  Listing { names, rooms }
}

// If the whole name doesn't fit, falls back on the short name, or else cuts off the end.
pub fn cut_to(side: Side, columns: Size) -> List<Text> {
  var shown = List<Text>()
  for player, short_name in short_names_needed(side, columns) {
    shown.push(tui.truncate(short_name else side.players[player], columns))
  }

  told_apart(side, shown, columns)
}

// The start of the short name, or else of the surname. That has an initial in place of one letter
// if another's surname or short name starts the same.
pub fn under_cells(side: Side) -> List<Text> {
  var shown = side.players.map(name => surname_start(name, cell_letters))
  starts = shown.map(start => spelling(start))
  short_starts = side.short_names.map(given => given.map(short_name => short_start(short_name)))
  for player, name in side.players {
    if short_starts[player] is some(start) {
      shown[player] = start
    } else if is_shared(starts, short_starts, player) and initial(name) is some(letter) {
      shown[player] = "{letter}{surname_start(name, cell_letters - 1)}"
    }
  }

  told_apart(side, shown, cell_letters)
}

// Has none for a player whose whole name fits.
fn short_names_needed(side: Side, columns: Size) -> List<Text?> {
  var needed = List<Text?>()
  for player, name in side.players {
    needed.push(if tui.display_width(name) > columns { side.short_names[player] } else { none })
  }

  needed
}

fn is_mark(c: Char) -> Bool { not unicode.is_letter(c) and not c.is_digit() }

// The words that aren't a team sheet's notes, such as (c & wk) or †.
fn name_words(name: Str) -> List<Str> {
  var found = List<Str>(), is_in_brackets = false
  for word in unicode.words(name) {
    if word.starts_with("(") { is_in_brackets = true }
    if not is_in_brackets and not word.chars.all(c => is_mark(c)) { found.push(word) }
    if word.contains(")") { is_in_brackets = false }
  }

  found
}

fn surname(name: Str) -> Str { name_words(name).last() else name }

// A name of one word has none.
fn initial(name: Str) -> Str? {
  [first, _, ..] = name_words(name) else return none
  unicode.first_graphemes(unicode.split_prefix_where(first, c => is_mark(c)).1, 1)
}

expect initial("(c) †Alex Carey") == "A" and initial("Carey (wk)") is none

fn surname_start(name: Str, letters: Size) -> Text {
  unicode.first_graphemes(surname(name), letters)
}

fn short_start(short_name: Str) -> Text {
  unicode.first_graphemes(unicode.words(short_name).join(""), cell_letters)
}

fn is_shared(spellings: [Text], short_names: [Text?], player: Player) -> Bool {
  is_anothers(spellings[player], spellings, player)
    or short_names.any(other => other is some(name) and spelling(name) == spellings[player])
}

fn told_apart(side: Side, names: [Text], columns: Size) -> List<Text> {
  together(side, [Listing.of(names, columns)])[0]
}

// Returns each listing's names, with a number on any that looks like another player's in any of
// them. That can make one look like a third, whose own name ends that way, so it goes round again.
// It ends because no two players have the same number.
pub fn together(side: Side, listings: [Listing]) -> List<List<Text>> {
  var shown = listings.map(listing => listing.names)
  loop {
    looks = shown.map(names => names.map(name => look(name)))
    var is_clear = true
    for at, listing in listings {
      for place, player in side.order.players {
        if looks.any(others => is_anothers(looks[at][player], others, player)) {
          shown[at][player] =
            ending_in("#{place + 1}", listing.names[player], listing.rooms[player])
          is_clear = false
        }
      }
    }

    if is_clear { return shown }
  }
}

// Cuts the name to make room for the tag, which stands where the … would have been.
fn ending_in(tag: Str, name: Str, columns: Size) -> Text {
  room = max(columns - tag.size, 0)
  tui.truncate("{name}…", room + 1).trim_suffix("…").trim_end() + tag
}

fn is_anothers(key: Str, keys: [Text], player: Player) -> Bool {
  keys[..player].has(key) or keys[player + 1..].has(key)
}

// Leaves out case, and a note that's joined on, as in Marsh† or Marsh(c).
fn spelling(name: Str) -> Text {
  unicode.name_key(unicode.trim_where(name.cut('(').0, c => unicode.is_punctuation_or_symbol(c)))
}

// What the eye can tell of a name: nothing of spaces, of characters that aren't drawn, or of the
// marks that a scorecard may add to another.
fn look(name: Str) -> Text {
  var seen = ""
  for c in unicode.nfc(name).chars {
    is_plain = not (c.is_space() or c.is_unsafe_to_print() or unicode.is_default_ignorable(c))
    if is_plain and c is not '*' | '!' | '?' { seen.push_char(c) }
  }

  seen
}
