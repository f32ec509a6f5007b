// The scorecard beside the table, and the full one.
import ./typing { home, screen_after, state_after, type_and_read }

test "the scorecard beside the table follows a correction" {
  before = screen_after("144w0")
  expect before.contains("Home 1 1 (1)") and before.contains("Home 2* 8 (2)")
  after = screen_after("144w0{home}2")
  expect after.contains("Home 1* 10 (3)") and after.contains("Home 2 0 (0)")
  expect after.contains("Extras 1 │") and after.contains("Away 11 0.3-0-11-0")
  expect screen_after("1xb{home}2").contains("Home 2! 0 (0)")
}

test "the scorecard beside the table counts every kind of extra" {
  screen = screen_after("w1n4nb2nl1b3l1")
  expect screen.contains("Home 16/0") and screen.contains("Extras 12 │")
  expect screen.contains("Home 1* 0 (1)") and screen.contains("Home 2 4 (4)")
}

test "if the scorecard beside the table is short of room, it says so and keeps those who are in" {
  screen = screen_after("1" + "xb".repeat(5) + "oa1" + "xb".repeat(4) + "Ob.oc.Od.")
  expect screen.contains("││ … s shows them all │") and screen.contains("││ Home 1* 2 (4) │")
  expect not screen.contains("││ Home 4 ") and screen.contains("││ Home 5 0 (1) │")
  expect screen.contains("││ Away 4 0.1-0-0-0 │")
}

test "the table has the short scorecard beside it from 80 columns, and the full one from 123" {
  (columns, is_short, is_full) =
    each((79, false, false), (80, true, false), (122, true, false), (123, false, true))
  var state = state_after("4")
  screen = type_and_read(edit state, "", columns)
  expect screen.contains("Scorecard") == (is_short or is_full)
  expect screen.contains("││ Away 11 0.1-0-4-0 │") == is_short
  expect screen.contains("not out") == is_full and screen.contains("││ Total ") == is_full
}

test "the full scorecard says how each batter was out" {
  screen = screen_after("4xcaxckwxsbl1xrs1sc6ojs")
  for expected in [
    "Home 1 c Away 1 b Away 11 4 2 1 0",
    "Home 2 run out (Away 3) 1 1 0 0",
    "Home 3 c & b Away 11 0 1 0 0",
    "Home 4 st Away 2 b Away 11 0 0 0 0",
    "Home 6 not out 6 1 0 1",
    "Extras b 0, lb 1, w 1, nb 0 2",
    "Total 4 wickets, 1.0 overs 13",
    "Wickets fell at 4, 4, 5, 7",
    "Away 11 1.0 0 12 3",
  ] {
    expect screen.contains(expected)
  }
}

test "the extras are shown in full, however many there are" {
  expect screen_after("b9b9l9l9w9nb0{"n0".repeat(9)}epeps")
    .contains("Extras b 18, lb 18, w 10, nb 10, pen 10 66")
}
