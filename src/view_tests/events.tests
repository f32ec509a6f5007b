// Entering events, and those in which a batter leaves or comes in. Hurt batters and penalty runs
// have files of their own.
import ./typing {
  backspace, delete, down, home, left, right, screen_after, state_after, strikers_after,
  symbols_after,
}

test "e puts an event at the end, or before the old cell, where the cursor stays" {
  expect symbols_after("1es4") == "1 swap 4" and symbols_after("14{left}eses6") == "1 swap swap 6"
  expect screen_after("1es4").contains("│ 1 Away 11 1 swap 4 _ 5/0 │")
    and screen_after("1es4").contains("│ 1 1 1 +5 │")
  expect state_after("1es4").card().batting[0].runs == 5
  expect screen_after("1es{left}").contains("0.2 the batters change ends")

  state = state_after("1es4{home}es")
  expect state.notice == "0.1: the batters change ends. 2 balls changed batter."
    and state.reworked == Set.of([1, 3])
}

test "an event is deleted like a ball" {
  expect symbols_after("1es4{left}{each(backspace, left + delete)}") == "1 4"
  expect state_after("es{backspace}").notice == "0.1: deleted swap (the batters change ends)."
}

test "runs or a wicket typed over an event are refused, with a notice" {
  keys = "1es4{left}{left}"
  typed = each("2", ".", "w", "n4", "lb1", "x", "xb")
  expect state_after(keys + typed).book == state_after(keys).book
  expect screen_after(keys + typed).contains("An event can't be typed over.")
  expect symbols_after("{keys}{typed}u") == "1 swap"
}

test "an event after the innings is refused, or flagged if a correction put it there" {
  refused = screen_after("......es", overs: 1)
  expect refused.contains("That event wasn't entered.") and not refused.contains("swap")
  flagged = screen_after(".....es.{home}if", overs: 1)
  expect flagged.contains("swap! •! end") and flagged.contains("1.1 comes after the innings ended")
}

test "the list of events says who each is for, in full" {
  screen = screen_after("xbe")
  expect screen.contains("n non-striker run out: Home 2 │")
    and screen.contains("t timed out: Home 3 │")
  expect screen.contains("p 5 penalty runs to Home │")
}

test "a batter who's run out before the ball, timed out or retired out is a wicket for no bowler" {
  screen = screen_after("1enketerss")
  for expected in [
    "Home 1/3 (0.1)",
    "Home 1 run out (Away 11) 1",
    "Home 2 retired out 0",
    "Home 3 timed out 0",
    "Home 4 not out",
    "Home 5* not out",
    "Wickets fell at 1, 1, 1 │",
    "Away 11 0.1 0 1 0",
  ] {
    expect screen.contains(expected)
  }

  expect symbols_after("1enketers") == "1 out out out"
  expect screen_after("en\rs").contains("Home 2 run out (sub)")
}

test "a run out before the ball names its fielder, and gives no bowler a row" {
  screen = screen_after("ends")
  expect screen.starts_with("Home 0/1 (0.0)") and screen.contains("│ Home 2 run out (Away 4) ")
  expect screen.contains("│ Bowling O M R W │ │ │") and not screen.contains("Away 11")
}

test "a batter is new from a wicket or a retirement until the next delivery" {
  (keys, is_offered) = each(
    ("", false),
    ("xb", true),
    ("ehnesep", true),
    ("xbet", true),
    ("xbw0", false),
    ("xb.{left}", true),
    ("xb{left}", false),
    (".....xb", false),
  )
  expect screen_after("{keys}e", overs: 1).contains("t timed out") == is_offered
}

test "a correction flags a run out before the ball, and its batter stays out" {
  expect strikers_after("1enk4") == [1, 2]
  keys = "1enk4{home}2"
  screen = screen_after("{keys}f")
  expect screen.contains("2 out! 4") and screen.contains("Home 6/1 (0.2)")
  expect screen.contains("0.2 has Home 1 run out, but Home 1 was on strike, not the non-striker.")
  expect screen_after("{keys}s").contains("Home 1! run out (Away 11)")
  expect strikers_after(keys) == [1, 3] and strikers_after("{keys}u") == [1, 2]
  expect state_after("{keys}u").card().flag_count() == 0
}

test "a retirement that's put in later moves the runs, and flags that batter's dismissal" {
  keys = ".4xb{home}{right}ehs"
  expect symbols_after(keys) == "• hurt 4 W" and strikers_after(keys) == [1, 3, 3]
  screen = screen_after("{keys}f")
  expect screen.contains("Home 4/0 (0.3)") and screen.contains("1 entry flagged")
  expect screen.contains("0.3 has Home 1 out, bowled, but Home 3 and Home 2 were batting")
}

test "a leaving that's flagged says why, and its batter goes only if they were at the crease" {
  (keys, reason, wickets) = each(
    ("xbehs{home}x-", "Home 3 retired hurt, but Home 3 wasn't batting, so it isn't counted.", 0),
    ("xbers{home}x-", "Home 3 retired out, but Home 3 wasn't batting, so it isn't counted.", 0),
    ("xbesenk{home}x-", "Home 3 run out, but Home 3 wasn't the non-striker, so it isn't", 0),
    ("xbet{home}x-", "Home 3 timed out, but Home 3 wasn't the new batter, so it isn't", 0),
    ("xbet{left}i", "Home 3 timed out, but Home 3 wasn't the new batter.", 2),
  )
  expect screen_after("{keys}f").contains(reason) and state_after(keys).card().wickets == wickets
}

test "ei offers those who are yet to bat or hurt, by their usual letters, if there's a new batter" {
  screen = screen_after("t{down.repeat(6)}+tehsxbei")
  expect screen.contains("a Home 1")
    and screen.contains("e Home 5")
    and screen.contains("k Home 11")
  expect ["b Home 2", "c Home 3", "d Home 4"].all(choice => not screen.contains(choice))
  expect screen_after("xbe").contains("someone else")
  expect not screen_after(each("e", "xb.e", "ers".repeat(9) + "e")).contains("someone else")
}

test "a new batter who makes way for another keeps their place in the order, or is hurt again" {
  expect strikers_after("xbeigeiexbxbxbxb.j") == [1, 5, 3, 4, 6, 7]
  expect state_after("xbeig").book.first.order == state_after("").book.first.order
  screen = screen_after("4ehsxbeiaeigs")
  expect screen.contains("Home 1 retired hurt 4") and screen.contains("Home 7* not out")
  expect screen_after("xbeigets").contains("Home 7 timed out")
}

test "a correction flags an `in` that has no new batter, and it does nothing until it's deleted" {
  expect strikers_after("xbeig4") == [1, 7]
  keys = "xbeig4{home}x-"
  screen = screen_after("{keys}f")
  expect screen.contains("• in! 4") and screen.contains("Home 4/0 (0.2)")
  expect screen.contains(
    "0.2 has Home 7 in, but they couldn't come in, as there was no new batter."
  )
  expect strikers_after(keys) == [1, 1] and not screen_after("{keys}s").contains("Home 7")

  expect state_after("{keys}{right}2").book == state_after(keys).book
  expect state_after("{keys}{right}2{delete}").card().flag_count() == 0
}

test "an `in` is flagged if its batter was in or out already, but not if they came in then anyway" {
  anyway = state_after("xbeid4{home}ehn").card()
  expect anyway.flag_count() == 0 and anyway.batting[3].runs == 4
  expect screen_after("xbeid{home}ehnehnf").contains("as they were already batting.")
  expect screen_after("ehseia{home}ersf").contains("as they were out.")
}
