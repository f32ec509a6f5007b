// What a team sheet puts beside a name.
table Note | text: Str {
  captain  | "(c)"
  keeper   | "(wk)"
  both     | "(c & wk)"
  dagger   | "†"
  star     | "*"
}

type Notes = List<Note> where it.size <= 3

test "whatever notes stand around a name, it's shortened to its surname" (
  before: Notes,
  after: Notes,
) {
  (first, last) =
    each(("Nat", "Sciver-Brunt"), ("Kevin", "O'Brien"), ("Home", "10"), ("विराट", "कोहली"))
  words = before.map(note => note.text) + [first, last] + after.map(note => note.text)
  expect surname(words.join(" ")) == last
}
