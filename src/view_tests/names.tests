// How long names are shortened and told apart on the screen.
import ../book { Book }
import ../side { Name }
import ./typing { down, home, screen_in, state_after, type_into }

test "a long name keeps its marks on the scorecard" {
  var state = state_after("")
  state.book.first.players[0] = "Shivnarine Chanderpaul"
  expect type_into(edit state, "").text().contains("Chanderpaul*")
  expect type_into(edit state, "s").text().contains("Shivnarine Chan…*")
  expect type_into(edit state, "sxb{home}n0").text().contains("Chanderpaul!")
  expect type_into(edit state, "s").text().contains("Shivnarine Chan…!")
}

test "a name from a team sheet is shortened to its surname, and not to its (c) or (wk)" {
  var state = state_after("xsa")
  state.book.first.players[0] = "Ben Stokes (c)"
  state.book.chase.players[0] = "Alex Carey (wk)"
  expect type_into(edit state, "").text().contains("││ Stokes ")
  expect type_into(edit state, "s").text().contains("st Carey b Away 11")
}

// A match with namesakes on both sides.
fn namesakes(openers: [Name; 2]) -> Book {
  var scorebook = Book.new(20)
  for player, name in openers { scorebook.first.players[player] = name }
  scorebook.first.players[2] = "Travis Head"
  scorebook.chase.players[1] = "Hardik Pandya"
  scorebook.chase.players[2] = "Krunal Pandya"
  scorebook.chase.players[9] = "Suryakumar Yadav"
  scorebook.chase.players[10] = "Kuldeep Yadav"
  scorebook
}

test "two of a side who share a surname are shown with their initials" {
  marshes = namesakes(["Mitchell Marsh", "Shaun Marsh"])
  screen = screen_in(marshes, "1xcb")
  expect screen.contains("│ 1 K Yadav 1 W _ ") and screen.contains("│ MMa SMa Hea +1 │")
  expect screen.contains("││ M Marsh 1 (1)") and screen.contains("││ Kuldeep Yadav 0.2-0-1-1")
  expect screen_in(marshes, "1xcbs").contains("Shaun Marsh c H Pandya b K Yadav")
}

test "two of a side who share a surname and an initial are shown with their places in the order" {
  sharmas = namesakes(["Rohit Sharma", "Rahul Sharma"])
  screen = screen_in(sharmas, "1xcb")
  expect screen.contains("│ R#1 R#2 Hea +1 │")
  expect screen.contains("││ R Sharma#1 1 (1)") and screen.contains("││ R Sharma#2 0 (1)")
  expect screen_in(sharmas, "1xcbs").contains("Rahul Sharma c H Pandya")
  expect screen_in(sharmas, "1t{down}{down}{down}+t").contains("│ R#1 Hea +1 │")
  expect screen_in(sharmas, "t{down}{down}{down}+t1xb1").contains("│ R#1 Hea R#3 R#1 +2 │")
}

test "surnames that only begin alike get initials under a cell, and nowhere else" {
  screen = screen_in(namesakes(["Alyssa Healy (c)", "†Heather Knight"]), "1xcb")
  expect screen.contains("│ AHe Kni THe +1 │") and screen.contains("││ Healy 1 (1)")
}

// A 50-over match in which one bowler's short name is another's surname.
fn hasans() -> Book {
  var scorebook = Book.new(50)
  scorebook.chase.players[0] = "Hasan Mahmud"
  scorebook.chase.short_names[0] = "Hasan"
  scorebook.chase.players[1] = "Shakib Al Hasan"
  scorebook
}

test "two bowlers look different on the scorecard, though their figures leave them different room" {
  screen = screen_in(hasans(), "oa111111ob{"1".repeat(108)}")
  expect screen.contains("││ Hasan 10.0-0-60-0") and screen.contains("││ S Hasan 9.0-0-54-0")
}

test "a bowler on the scorecard doesn't look as another does beside the overs" {
  screen = screen_in(hasans(), "oa000000ob111")
  expect screen.contains("│ 1 Hasan • ") and screen.contains("│ 2 S Hasan 1 ")
  expect screen.contains("││ Hasan Mahmud 1.0-1-0-0") and screen.contains("││ S Hasan 0.3-0-3-0")
}

test "a whole name isn't numbered for looking like a shortened one that has its number already" {
  var scorebook = Book.new(20)
  scorebook.chase.players[0] = "Rohit Sharma"
  scorebook.chase.players[1] = "R Sharma"
  keys = "oa000000ob1"
  expect screen_in(scorebook, keys).contains("│ 1 R Sharm#1 • ")
  expect screen_in(scorebook, keys).contains("│ 2 R Sharm#2 1 ")
  expect screen_in(scorebook, "{keys}s").contains("│ R Sharma 0.1 0 1 0 │")
}
