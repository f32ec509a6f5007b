// A batter who retires hurt, and who may come back.
import ./typing { last_pair_in, left, screen_after, short_of_batters, state_after, strikers_after }

test "a batter who retires hurt is replaced at that end, and isn't a wicket" {
  table_screen = screen_after("41ehn2")
  expect table_screen.contains("│ 1 Away 11 4 1 hurt 2 _ 7/0 │")
  expect table_screen.contains("│ 1 1 1 2 2 +7 │") and table_screen.contains("Home 7/0 (0.3)")
  expect screen_after("41ehn2s").contains("Home 1 retired hurt 5 2 1 0")
  expect state_after("41ehn2").card().lineup.crease.non_striker == 2
}

test "a hurt batter comes back by ei, to the same row, and whoever made way is yet to bat" {
  keys = "41ehn2xbeia6"
  screen = screen_after("{keys}s")
  expect screen.contains("Home 13/1 (0.5)") and not screen.contains("Home 4")
  expect screen.contains(
    "│ Home 1* not out 11 3 1 1 │ │ Home 2 b Away 11 2 2 0 0 │ │ Home 3 not out 0 0 0 0 │ │ Extras"
  )
  expect screen_after("{keys}xbs").contains("Home 4 not out")
  expect screen_after(keys).contains("4 1 hurt 2 W in 6 ")
    and screen_after(keys).contains("│ 1 1 1 2 2 1 1")
}

test "a hurt batter can come back when nobody else is left, and the innings goes on" {
  keys = short_of_batters
  screen = screen_after("{keys}s")
  expect screen.contains("Home 0/9 (1.3)") and screen.contains("Target 1")
  expect screen.contains("Home 9 not out") and screen.contains("Home 1 retired hurt")
  expect screen_after(keys).contains("unless e brings back a hurt batter")
  expect state_after("{keys}{each("4", "es", "ehs")}").book == state_after(keys).book

  expect screen_after("{keys}eia4").contains("Home 4/9 (1.4)")
  expect strikers_after("{keys}eia4").last() == 1
  ended = screen_after("{keys}eia4xbe")
  expect ended.contains("Home 4/10 (1.5)") and not ended.contains("someone else")
}

test "a hurt batter who comes back when nobody else is left goes to the empty end" {
  (wicket, striker) = each(("xb", 1), ("xrn0bk", 11), ("xrn1sk", 1), ("enk", 11), ("ers", 1))
  expect strikers_after("{last_pair_in}{wicket}eia.").last() == striker
  expect strikers_after("{last_pair_in}...xbeia.").last() == 9
}

test "no hurt batter comes back once the overs are up" {
  keys = "{last_pair_in}...xb"
  expect screen_after("{keys}e", overs: 3).contains("someone else")
  expect not screen_after("{keys}e", overs: 2).contains("someone else")
}

test "balls from before a hurt batter came back are flagged, and use up none of the over" {
  keys = "{short_of_batters}eia...{left.repeat(4)}i4i4i4i4\r"
  screen = screen_after("{keys}s")
  expect screen.contains("Home 0/9 (2.0)") and screen.contains("4 entries flagged")
  expect screen.contains("Away 10 1.0 1 0 3")
  expect screen_after(keys).contains("2.1 Away 11 to Home 9")
}
