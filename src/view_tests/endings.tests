// How an innings ends, and what the banner says of the target and the result.
import ../app { App }
import ../book { Book }
import ./typing {
  deliveries_of, escape, home, left, maidens, opening, screen_after, state_after, type_into,
}

test "no ball is added to an innings that's over" {
  state = state_after(maidens(20) + "4")
  expect deliveries_of(state.batters()).size == 120 and state.notice.contains("wasn't entered")
}

test "an entry that isn't counted adds no ball to the banner, and no wicket to the scorecard" {
  screen = screen_after("4.....{home}is", overs: 1)
  expect screen.contains("Home 4/0 (1.0)") and not screen.contains("*")
  expect screen_after("xb4xb6xrn0b\r{home}x-s").contains("Wickets fell at 10 │")
}

test "the innings ends when nobody is yet to bat, even with wickets left" {
  keys = "ehs".repeat(10)
  expect screen_after("{keys}4").contains("That ball wasn't entered.")
  expect screen_after(keys).contains("Home 0/0 (0.0)") and screen_after(keys).contains("Target 1")
  expect screen_after("4.....\t{keys}", overs: 1).contains("Home won by 4 runs")
  expect screen_after("4\t{keys}", overs: 1).contains("First innings of 1 over ╭")
}

test "nobody comes in after a wicket off the last ball of the last over" {
  beside = screen_after("11411xb", overs: 1)
  expect beside.starts_with("Home 8/1 (1.0)") and not beside.contains("Home 3")
  expect beside.contains("││ Home 1 6 (4)") and beside.contains("││ Home 2 2 (2)")
  expect screen_after("11411xbs", overs: 1)
    .contains("│ Home 1 b Away 11 6 4 1 0 │ │ Home 2 not out 2 2 0 0 │ │ Extras")

  chase = screen_after("444444\tok00000xb{each("", "s")}", overs: 1)
  expect chase.contains("│ Away 1 ") and chase.contains("│ Away 2 ")
  expect not chase.contains("│ Away 3")
}

test "after a last-ball wicket, a batter comes in if a correction or more overs leaves a ball" {
  corrected = screen_after("11411xb{home}w1", overs: 1)
  expect corrected.starts_with("Home 9/1 (0.5)") and not corrected.contains("flagged")
  expect corrected.contains("││ Home 3* 0 (0)")
  expect not screen_after("11411xb{home}w1u", overs: 1).contains("Home 3")
  expect screen_after("11411xb{home}w1ut\r2\r{escape}{escape}", overs: 1)
    .contains("││ Home 3 0 (0)")
}

test "a batter who came in for the last ball is on the card, though he didn't face it" {
  expect screen_after("0000xrn0ba0s", overs: 1).contains("│ Home 3 not out 0 0 0 0 │")
}

test "a wicket that's typed past the last over isn't given to the batter who was out to its last ball" {
  var state = state_after(".....xrn0baoj.")
  state.book.overs = 1
  _ = type_into(edit state, "{left}xb")
  state.book.overs = 2
  expect state.card().cells[6].out == 2 and state.card().flag_count() == 0
}

test "the target is shown once the first innings has ended" {
  expect not screen_after(maidens(19)).contains("Target")
  expect screen_after(maidens(20)).contains("Target 1 Away need 1 from 120 balls")
}

test "the banner gives each result, and says when it's provisional" {
  (keys, expected) = each(
    (".....4\tok1xb...", "Target 5 Away need 4 from 1 ball ╭"),
    (".....4\tok.....1", "Target 5 Home won by 3 runs ╭"),
    (".....4\tok.....4", "Target 5 Match tied ╭"),
    (".....4\tokxbxb6", "Target 5 Away won by 8 wickets ╭"),
    ("4\tok6", "Target 5 Away won by 10 wickets Provisional: first innings unfinished ╭"),
  )
  expect screen_after(keys, overs: 1).contains(expected)
}

test "the target fits in 80 columns beside two long names that were both bowled out" {
  var state = App.new(Book.new(20))
  state.book.first.name = "Kolkata Knight Riders"
  state.book.chase.name = "Royal Challengers Bengaluru"
  innings = opening + maidens(10) + "6".repeat(20) + "xb".repeat(10)
  expect type_into(edit state, "{innings}\t{innings}").text().contains("Target 121")
}

test "the largest number of overs can be shown" {
  var state = App.new(Book.new(Int.max_value()))
  expect type_into(edit state, "ok4\tok1").text().contains("need 4 from 55340232221128654841 balls")
}
