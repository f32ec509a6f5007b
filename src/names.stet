// Shortens a side's names for each place on the screen, so that no two of its players look the
// same. Each list is in the order of the team sheet, and every public function's is fit to show.
import unicode
import extra/tui
import ./card { Card }
import ./delivery { Player, team_size }
import ./side { Side }
import ./widths
import ./wording

// ---- The places that show names ----

pub data FielderNames {
  beside_overs: List<Text>,
  in_summary: List<Text>,
  in_how_out: List<Text>,
  in_full: List<Text>,
}

// The table is seen beside either scorecard, so these are all told apart together.
pub fn of_fielders(card: Card, side: Side) -> FielderNames {
  rooms = card.bowling.map(figures => widths.beside_figures(wording.bowling_summary(figures)))
  [beside_overs, in_summary, in_how_out, in_full] = fit(side, [
    Listing.of(:surname, widths.beside_over),
    Listing { fallback: :surname, rooms },
    Listing.of(:surname, widths.in_how_out),
    Listing.of(:whole_name, widths.in_full_card),
  ]) else panic("each listing has its names")

  FielderNames { beside_overs, in_summary, in_how_out, in_full }
}

// A batter's row ends in a mark, such as the striker's star.
const mark_width = 1

pub fn batters_in_full(side: Side) -> List<Text> {
  fit_alone(side, Listing.of(:whole_name, widths.in_full_card - mark_width))
}

pub fn batters_in_summary(card: Card, side: Side) -> List<Text> {
  rooms = card.batting.map(figures => {
    room = widths.beside_figures(wording.batting_summary(figures)) - mark_width
    Size(min(room, widths.batter_in_summary))
  })

  fit_alone(side, Listing { fallback: :surname, rooms })
}

// The start of the short name, or else of the surname. That has an initial in place of one letter
// if another's surname or short name starts the same.
pub fn under_cells(side: Side) -> List<Text> {
  var names = side.players.map(name => surname_start(name, widths.under_cell))
  starts = names.map(start => spelling(start))
  short_starts = side.short_names.map(given => given.map(short_name => short_start(short_name)))
  for player, name in side.players {
    if short_starts[player] is some(start) {
      names[player] = start
    } else if is_shared(starts, short_starts, player) and initial(name) is some(letter) {
      names[player] = "{letter}{surname_start(name, widths.under_cell - 1)}"
    }
  }

  numbered_in_room(side, names, widths.under_cell)
}

fn surname_start(name: Str, letters: Size) -> Text {
  unicode.first_graphemes(surname(name), letters)
}

fn short_start(short_name: Str) -> Text {
  unicode.first_graphemes(unicode.words(short_name).join(""), widths.under_cell)
}

// ---- Fitting names to their room ----

// What's shown, cut if it has to be, for a name that doesn't fit and has no short name.
type Fallback = surname | whole_name

// One place that lists a side's names, with the room that each player has there.
data Listing { fallback: Fallback, rooms: List<Size> }

fn Listing.of(fallback: Fallback, room: Size) -> Listing {
  Listing { fallback, rooms: List.filled(team_size, room) }
}

// Returns the names for listings that can be on the screen together.
//
// Those that look alike in the same room get their numbers first, and only then are the listings
// compared. Otherwise R Sharma would be numbered even in full, for looking like Rohit Sharma
// beside an over, who by then is R Sharm#1.
fn fit(side: Side, listings: [Listing]) -> List<List<Text>> {
  narrowest = listings.flat_map(listing => listing.rooms).min() else panic("a side has players")
  surnames = surnames_of(side, narrowest)
  drafts = listings.map(listing => {
    fallbacks = if listing.fallback is :surname {
      surnames
    } else {
      side.players.map(name => Text(name))
    }

    draft_for(side, fallbacks, listing.rooms)
  })

  numbered(side, drafts)
}

fn fit_alone(side: Side, listing: Listing) -> List<Text> { fit(side, [listing])[0] }

// Each player is named as they would be if the whole side had the same room as they have.
fn draft_for(side: Side, fallbacks: [Text], rooms: [Size]) -> Draft {
  var by_room = Map<Size, List<Text>>(), names = List<Text>()
  for player, room in rooms {
    whole_side = by_room.get_or_insert_by(
      room,
      () => numbered_in_room(side, shortened(side, fallbacks, room), room),
    )
    names.push(whole_side[player])
  }

  Draft { names, rooms }
}

// A name that doesn't fit gives way to the short name, or else to its fallback.
fn shortened(side: Side, fallbacks: [Text], room: Size) -> List<Text> {
  List.filled_by(team_size, player => {
    name = side.players[player]
    if tui.display_width(name) <= room { return name }
    tui.truncate(side.short_names[player] else fallbacks[player], room)
  })
}

// ---- Surnames and initials ----

// A surname takes an initial if another player has it too, as a surname or as a short name that's
// on show. The narrowest room decides that, since it's where the most short names are needed.
fn surnames_of(side: Side, narrowest: Size) -> List<Text> {
  spellings = side.players.map(name => spelling(surname(name)))
  short_names_on_show: List<Text?> = List.filled_by(team_size, player => {
    if tui.display_width(side.players[player]) > narrowest {
      side.short_names[player]
    } else {
      none
    }
  })

  List.filled_by(team_size, player => {
    name = side.players[player]
    if is_shared(spellings, short_names_on_show, Player(player)) and initial(name) is some(letter) {
      "{letter} {surname(name)}"
    } else {
      Text(surname(name))
    }
  })
}

fn is_shared(spellings: [Text], short_names: [Text?], player: Player) -> Bool {
  is_anothers(spellings[player], spellings, player)
    or short_names.any(other => other is some(name) and spelling(name) == spellings[player])
}

// Leaves out case, and a note that's joined on, as in Marsh† or Marsh(c).
fn spelling(name: Str) -> Text {
  unicode.name_key(unicode.trim_where(name.cut('(').0, c => unicode.is_punctuation_or_symbol(c)))
}

fn is_mark(c: Char) -> Bool { not unicode.is_letter(c) and not c.is_digit() }

// The words that aren't a team sheet's notes, such as (c & wk) or †.
fn name_words(name: Str) -> List<Str> {
  var found = List<Str>(), is_in_brackets = false
  for word in unicode.words(name) {
    if word.starts_with("(") { is_in_brackets = true }
    if not is_in_brackets and not word.chars.all(c => is_mark(c)) { found.push(word) }
    if word.contains(")") { is_in_brackets = false }
  }

  found
}

fn surname(name: Str) -> Str { name_words(name).last() else name }

// A name of one word has none.
fn initial(name: Str) -> Str? {
  [first, _, ..] = name_words(name) else return none
  unicode.first_graphemes(unicode.split_prefix_where(first, c => is_mark(c)).1, 1)
}

expect initial("(c) †Alex Carey") == "A" and initial("Carey (wk)") is none

// ---- Numbering the names that still look alike ----

// Names that fit their rooms, but may yet need a number.
data Draft { names: List<Text>, rooms: List<Size> }

fn numbered_in_room(side: Side, names: [Text], room: Size) -> List<Text> {
  numbered(side, [Draft { names, rooms: List.filled(team_size, room) }])[0]
}

// Returns each draft's names, with a number on any that looks like another player's in any of
// them. That can make one look like a third, whose own name ends that way, so it goes round again.
// It ends because no two players have the same number.
fn numbered(side: Side, drafts: [Draft]) -> List<List<Text>> {
  var shown = drafts.map(draft => draft.names)
  loop {
    looks = shown.map(names => names.map(name => look(name)))
    var is_clear = true
    for at, draft in drafts {
      for place, player in side.order.players {
        if looks.any(others => is_anothers(looks[at][player], others, player)) {
          shown[at][player] = ending_in("#{place + 1}", draft.names[player], draft.rooms[player])
          is_clear = false
        }
      }
    }

    if is_clear { return shown }
  }
}

// Cuts the name to make room for the tag, which stands where the … would have been.
fn ending_in(tag: Str, name: Str, columns: Size) -> Text {
  room = max(columns - tag.size, 0)
  tui.truncate("{name}…", room + 1).trim_suffix("…").trim_end() + tag
}

fn is_anothers(key: Str, keys: [Text], player: Player) -> Bool {
  keys[..player].has(key) or keys[player + 1..].has(key)
}

// What the eye can tell of a name: nothing of spaces, of characters that aren't drawn, or of the
// marks that a scorecard may add to another.
fn look(name: Str) -> Text {
  var seen = ""
  for c in unicode.nfc(name).chars {
    is_plain = not (c.is_space() or c.is_unsafe_to_print() or unicode.is_default_ignorable(c))
    if is_plain and c is not '*' | '!' | '?' { seen.push_char(c) }
  }

  seen
}
