// Penalty runs, and when they count.
import ./typing { home, screen_after }

test "penalty runs are extras, and spoil no maiden" {
  keys = "...ep...ojepes4"
  screen = screen_after("{keys}s")
  expect screen.contains("Home 14/0 (1.1)") and not screen.contains("flagged")
  expect screen.contains("Extras b 0, lb 0, w 0, nb 0, pen 10 10")
  expect screen.contains("Away 11 1.0 1 0 0") and screen.contains("Away 10 0.1 0 4 0")
  expect screen.contains("Home 1* not out 4 7 1 0")
  expect screen_after(keys).contains("│ 2 Away 10 5pen swap 4 _ 14/0 │")
  expect not screen_after("4s").contains("pen")
}

test "penalty runs count before the chase has begun, and after the first innings has ended" {
  early = "1\tep\t"
  expect screen_after(early, overs: 1).contains("Away 5/0 (0.0) First innings of 1 over ╭")
  expect screen_after("{early}4....", overs: 1).contains("Away need 1 from 6 balls ╭")

  late = "{early}4....ep"
  screen = screen_after(late, overs: 1)
  expect screen.contains("Home 10/0 (1.0)") and screen.contains("Away need 6 from 6 balls ╭")
  expect screen.contains("│ 2 5pen end 10/0 │")

  won = "Away 14/0 (0.1) Target 11 Away won by 10 wickets ╭"
  expect screen_after("{late}\tok4ep", overs: 1).contains(won)
  refused = screen_after("{late}\tok4epep", overs: 1)
  expect refused.contains(won) and refused.contains("That event wasn't entered.")
}

test "a chase that hasn't begun can't end, however far ahead its penalty runs put it" {
  screen = screen_after("1\tepepes", overs: 1)
  expect screen.contains("Away 10/0 (0.0) First innings of 1 over ╭")
  expect screen.contains("5pen 5pen swap _")
  expect screen_after("1\tepep\t.....", overs: 1)
    .contains("Away 10/0 (0.0) Target 2 Away won by 10 wickets ╭")
  expect screen_after("1\tepok4", overs: 1)
    .contains("Away 5/0 (0.0) Target 2 Away won by 10 wickets Provisional: 1 entry flagged")
}

test "penalty runs that a correction leaves after the chase are flagged, and aren't counted" {
  screen = screen_after("6.....\tok4ep\t{home}2\t", overs: 1)
  expect screen.contains("Away 4/0 (0.1)") and screen.contains("4 5pen! end")
}

test "penalty runs after the first innings count, even behind a ball that doesn't" {
  screen = screen_after("......ep{home}i", overs: 1)
  expect screen.contains("•! 5pen end 5/0 │") and screen.contains("Target 6")
}
