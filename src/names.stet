// Shortens a side's names all together, so that no two of its players look the same. Each list is
// in the order of the team sheet.
import unicode
import extra/tui
import ./delivery { Player }
import ./side { Side }
import ./wording

const cell_letters = 3

// Falls back on the surname if the whole name doesn't fit, with an initial if another has it too.
pub fn within(side: Side, columns: Size) -> List<Text> {
  surnames = side.players.map(name => spelling(wording.surname(name)))
  var shown = List<Text>()
  for player, name in side.players {
    shown.push(
      if tui.display_width(name) <= columns {
        name
      } else if is_repeated(surnames, player) and wording.initial(name) is some(initial) {
        tui.truncate("{initial} {wording.surname(name)}", columns)
      } else {
        tui.truncate(wording.surname(name), columns)
      }
    )
  }

  told_apart(side, shown, columns)
}

// Cuts off the end of a name that doesn't fit.
pub fn cut_to(side: Side, columns: Size) -> List<Text> {
  told_apart(side, side.players.map(name => tui.truncate(name, columns)), columns)
}

// The start of the surname, with an initial in place of one letter if another's starts the same.
pub fn under_cells(side: Side) -> List<Text> {
  var shown = side.players.map(name => surname_start(name, cell_letters))
  starts = shown.map(start => spelling(start))
  for player, name in side.players {
    if is_repeated(starts, player) and wording.initial(name) is some(initial) {
      shown[player] = "{initial}{surname_start(name, cell_letters - 1)}"
    }
  }

  told_apart(side, shown, cell_letters)
}

fn surname_start(name: Str, letters: Size) -> Text {
  unicode.first_graphemes(wording.surname(name), letters)
}

// Numbers the players who look alike. That can make one look like a third, whose own name ends
// that way, so it goes round again. It ends because no two have the same number.
fn told_apart(side: Side, names: [Text], columns: Size) -> List<Text> {
  var shown = copy names
  loop {
    looks = shown.map(name => look(name))
    if Set.of(looks).size == looks.size { return shown }
    for place, player in side.order.players {
      if is_repeated(looks, player) {
        shown[player] = ending_in("#{place + 1}", names[player], columns)
      }
    }
  }
}

// Cuts the name to make room for the tag, which stands where the … would have been.
fn ending_in(tag: Str, name: Str, columns: Size) -> Text {
  room = max(columns - tag.size, 0)
  tui.truncate("{name}…", room + 1).trim_suffix("…").trim_end() + tag
}

fn is_repeated(keys: [Text], player: Player) -> Bool { keys.count(key => key == keys[player]) > 1 }

// Leaves out case, and a note that's joined on, as in Marsh† or Marsh(c).
fn spelling(surname: Str) -> Text {
  unicode.name_key(unicode.trim_where(surname.cut('(').0, c => unicode.is_punctuation_or_symbol(c)))
}

// What the eye can tell of a name: nothing of spaces, of characters that aren't drawn, or of the
// marks that a scorecard may add to another.
fn look(name: Str) -> Text {
  var seen = ""
  for c in unicode.nfc(name).chars {
    is_plain = not (c.is_space() or c.is_unsafe_to_print() or unicode.is_default_ignorable(c))
    if is_plain and c is not '*' | '!' | '?' { seen.push_char(c) }
  }

  seen
}
