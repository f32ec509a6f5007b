// Typing over, inserting and deleting old cells, and the notices, colors and flags that follow.
import ./typing {
  backspace, delete, home, left, maidens, opening, right, screen_after, state_after, styled_after,
  symbols_after, yellow_after,
}

test "typing over an old cell replays the innings, and says what changed" {
  state = state_after("144{home}2")
  expect state.card().batting[0].runs == 10 and state.reworked == Set.of([1, 2])
  expect state.notice == "0.1: 1 is now 2. Total 9 → 10. Target 10 → 11. 2 balls changed batter."
}

test "a ball that's no longer counted isn't said to have changed batter" {
  expect state_after("4\tok..1{home}5").notice == "0.1: • is now 5. Total 1 → 5."
}

test "a ball can be inserted or deleted" {
  expect symbols_after("123{left}i4") == "1 2 4 3"
  expect symbols_after("123{home}{delete}") == "2 3"
  expect symbols_after("123{backspace}6") == "1 2 6"
  expect symbols_after("{backspace}{delete}i") == ""
  expect state_after("123{home}{delete}").reworked == Set.of([0, 1])
  expect state_after(".....4oj4{home}i").reworked == Set.of([6])
}

test "a notice says when a wicket goes with a deleted ball, or to another bowler" {
  expect state_after("xb{backspace}").notice == "0.1: deleted W (Home 1 out, bowled)."
  expect state_after("xboa").notice == "0.2: the over goes to Away 1, with its 1 wicket."
}

test "the name under a ball is yellow if the last correction gave it to another batter" {
  expect yellow_after("4144{home}{right}2\r") == ["1", "1"]
  expect yellow_after("4144{home}{right}3\r").is_empty()
  expect yellow_after("6144\tok...\t{home}{right}2\t").is_empty()
  expect yellow_after("4144{home}{right}2\r{each("u\r", ".", "{home}6\r")}").is_empty()
}

test "a flagged entry is red, and its batter's name is still yellow if that changed" {
  expect yellow_after("1xb{home}2\r") == ["1"]
  expect styled_after("1xb{home}2\r", style => style.color is :red and style.underline) == ["W!"]
  expect styled_after(maidens(20) + "{home}i\r", style => style.strike) == ["•!"]
}

test "each flag says why its entry doesn't fit" {
  (keys, reason) = each(
    (
      "xbxb{home}x-",
      "0.2 has Home 3 out, bowled, but Home 1 and Home 2 were batting, so it isn't counted.",
    ),
    ("......ok.", "1.1 was bowled by Away 11, who bowled in the over before."),
    (
      "\tokwxsa",
      "0.1 has Away 1 out, stumped, but the match was already won, so it isn't counted.",
    ),
    ("xb{home}l2", "0.1 has Home 1 out, bowled, but that can't happen with 2 leg byes."),
  )
  expect screen_after(keys + "f").contains(reason)
}

test "f goes round the flags of both innings" {
  keys = "5xb\tok44\t{home}2"
  flags = ["f", "ff", "fff"].map(presses => state_after(keys + presses))
  expect flags.map(state => (state.innings, state.cursor))
    == [(:first, 1), (:chase, 1), (:first, 1)]
}

test "f with no flag, or r with nothing undone, says so and stays on its cell" {
  flags = screen_after("12{left}f")
  expect flags.contains("╯ 0.2 Away 11 to Home 2: 2 runs Nothing is flagged.")
  redo = screen_after("12{left}fr")
  expect redo.contains("╯ 0.2 Away 11 to Home 2: 2 runs There's nothing to redo.")
}

test "correcting the first innings moves the target, and flags the end of the chase" {
  keys = maidens(20) + "{home}6\t{opening}42"
  expect screen_after(keys).contains("Target 7 Away need 1 from 118 balls")
  screen = screen_after(keys + "\t{home}2f")
  expect screen.contains("Target 3 Away won by 10 wickets Provisional: 1 entry flagged")
  expect screen.contains("4 2! end") and screen.contains("0.2 comes after the innings ended")
}
