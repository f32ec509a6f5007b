// The table of overs, the lines under it, and moving about in it.
import extra/tui { Style }
import ./typing {
  down, end, home, left, maidens, page_down, page_up, right, screen_after, state_after,
  styled_after, type_and_read, up,
}

test "a row of the table is six legal balls, with its runs, the total and who faced each" {
  screen = screen_after("1w0..4.2oj.")
  expect screen.contains("│ 1 Away 11 1 wd • • 4 • 2 8/0 │")
  expect screen.contains("│ 1 2 2 2 2 2 2 +8 │")
  expect screen.contains("│ 2 Away 10 • _ 8/0 │") and screen.contains("│ 1 1 +0 │")
}

test "a row of the table has the score as its over ended, and names a bowler who took over" {
  screen = screen_after("4xb.Oa...ojxb")
  expect screen.contains("│ 1 Away 11 4 W • • • • 4/1 │")
  expect screen.contains("│ Away 1 1 1 3 3 3 3 +4 │") and screen.contains("│ 2 Away 10 W _ 4/2 │")
}

test "the line under the table describes the ball at the cursor" {
  (moves, expected) = each(
    (0, "0.1 Away 11 to Home 1: 1 run"),
    (1, "0.2 Away 11 to Home 2: 3 wides"),
    (2, "0.2 Away 11 to Home 2: no-ball and 2 byes"),
    (3, "0.2 Away 11 to Home 2: no-ball and 2 leg byes"),
    (4, "0.2 Away 1 to Home 2: no run, Home 2 out, lbw"),
    (5, "0.3 Away 1 to Home 3 "),
  )
  expect screen_after("1w2nb2nl2Oaxl{home}{right.repeat(moves)}").contains(expected)
}

test "a long over wraps, and the table scrolls to the cursor" {
  expect screen_after("w0".repeat(30) + "6").count("wd") == 30
  expect screen_after(maidens(19) + "6").contains("20 Away 10 6 _")
  expect screen_after(maidens(19) + home).contains("│ 1 Away 11 • •")
}

test "up and down keep to a column, as far as the over reaches" {
  keys = "w0w0" + maidens(2) + ".."
  expect state_after(keys + up).cursor == 10
  expect state_after(keys + up.repeat(5)).cursor == 2
  expect state_after(keys + home + right.repeat(7) + down).cursor == 13
  expect state_after(keys + home + right.repeat(7) + down + down).cursor == 16
  expect state_after("......" + home + down).cursor == 6
}

test "Page Up and Page Down move five overs, and the title says when that's a correction" {
  var state = state_after("000000oj" + ".".repeat(39))
  for (key, ball) in [
    ("", "7.4"),
    (page_up, "2.4"),
    (page_up, "0.4"),
    (page_down, "5.4"),
    (page_down, "7.4"),
    (home, "0.1"),
    (end, "7.4"),
  ] {
    screen = type_and_read(edit state, key)
    title = if ball == "7.4" { "Overs" } else { "Correcting · Enter goes back to the next ball" }
    expect screen.contains("╯ {ball} ") and screen.contains(" {title} ─")
  }
}

fn is_plain_after(keys: Str, symbol: Str) -> Bool {
  styled_after(keys, style => style == Style {}).any(text => text.words().has(symbol))
}

test "a boundary is green, an extra is cyan, a wicket is magenta, and other runs are plain" {
  keys = "465n4xbep"
  expect styled_after(keys, style => style.color is :green) == ["4", "6"]
  expect styled_after(keys, style => style.color is :cyan and not style.bold) == ["nb+4", "5pen"]
  expect styled_after(keys, style => style.color is :magenta) == ["W"]
  expect is_plain_after(keys, "5")
}

test "a 4 that was all run is plain" { expect is_plain_after("xrs4sa{left}x-\r", "4") }

test "the keys all fit in 80 by 24" {
  expect screen_after("").contains("e event") and screen_after("").ends_with("q quit")
  expect screen_after("?").contains("An event between balls")
    and screen_after("?").contains("q Quit")
}
