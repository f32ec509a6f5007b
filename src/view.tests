// These are being moved to src/view_tests/, by subject.
import ./book { Innings }
import ./card { Overs }
import ./history
import ./side { Name }
import ./view_tests/typing {
  backspace, delete, deliveries_of, down, escape, home, last_pair_in, left, maidens, opening,
  reopened, right, screen_after, screen_in, short_of_batters, state_after, strikers_after,
  symbols_after, to_player, type_and_read, type_into, up, yellow_after,
}

test "no ball is added to an innings that's over" {
  state = state_after(maidens(20) + "4")
  expect deliveries_of(state.batters()).size == 120 and state.notice.contains("wasn't entered")
}

test "the largest number of overs can be shown" {
  var state = App.new(Book.new(Int.max_value()))
  expect type_into(edit state, "ok4\tok1").text().contains("need 4 from 55340232221128654841 balls")
}

test "a long name keeps its marks on the scorecard" {
  var state = state_after("")
  state.book.first.players[0] = "Shivnarine Chanderpaul"
  expect type_into(edit state, "").text().contains("Chanderpaul*")
  expect type_into(edit state, "s").text().contains("Shivnarine Chan…*")
  expect type_into(edit state, "sxb{home}n0").text().contains("Chanderpaul!")
  expect type_into(edit state, "s").text().contains("Shivnarine Chan…!")
}

test "a name from a team sheet is shortened to its surname, and not to its (c) or (wk)" {
  var state = state_after("xsa")
  state.book.first.players[0] = "Ben Stokes (c)"
  state.book.chase.players[0] = "Alex Carey (wk)"
  expect type_into(edit state, "").text().contains("││ Stokes ")
  expect type_into(edit state, "s").text().contains("st Carey b Away 11")
}

test "the target fits in 80 columns beside two long names that were both bowled out" {
  var state = App.new(Book.new(20))
  state.book.first.name = "Kolkata Knight Riders"
  state.book.chase.name = "Royal Challengers Bengaluru"
  innings = opening + maidens(10) + "6".repeat(20) + "xb".repeat(10)
  expect type_into(edit state, "{innings}\t{innings}").text().contains("Target 121")
}

test "the banner gives each result, and says when it's provisional" {
  (keys, expected) = each(
    (".....4\tok1xb...", "Target 5 Away need 4 from 1 ball ╭"),
    (".....4\tok.....1", "Target 5 Home won by 3 runs ╭"),
    (".....4\tok.....4", "Target 5 Match tied ╭"),
    (".....4\tokxbxb6", "Target 5 Away won by 8 wickets ╭"),
    ("4\tok6", "Target 5 Away won by 10 wickets Provisional: first innings unfinished ╭"),
  )
  expect screen_after(keys, overs: 1).contains(expected)
}

test "an entry that isn't counted adds no ball to the banner, and no wicket to the scorecard" {
  screen = screen_after("4.....{home}is", overs: 1)
  expect screen.contains("Home 4/0 (1.0)") and not screen.contains("*")
  expect screen_after("xb4xb6xrn0b\r{home}x-s").contains("Wickets fell at 10 │")
}

test "the overs, the team and its players are typed one after another" {
  var state = state_after("t\r50\r Surrey \rRory Burns\r\rOllie Pope\r\x1b")
  expect state.book.overs == 50 and state.book.first.name == "Surrey"
  expect state.book.first.players[..3] == ["Rory Burns", "Home 2", "Ollie Pope"]
  _ = type_into(edit state, "\t{up}\rTom Lammonby\r")
  expect state.book.chase.players[2] == "Tom Lammonby"

  renamed = state_after("\tt{down}\rSomerset\r").book
  expect renamed.first.name == "Home" and renamed.chase.name == "Somerset"
}

test "after the order has changed, a new name goes to the batter on that row" {
  (tab, innings, other) = each(("", Innings.first, "Home 2"), ("\t", Innings.chase, "Away 2"))
  state = state_after("{tab}t{down}{down}+\rRory Burns\r")
  expect state.book.side(innings).players[..2] == ["Rory Burns", other]
  expect state.value_of(:player_name(0)) == other
    and state.value_of(:player_name(1)) == "Rory Burns"
}

test "a number of overs that makes no sense is refused" {
  state = state_after("t\r{each("0", "-1", "ten", "99999999999999999999")}\r")
  expect state.book.overs == 20 and state.notice.contains("whole number")
}

test "changing the batting order moves the runs, and flags a dismissal instead of moving it" {
  state = state_after("4xb6t{down}{down}+")
  card = state.card()
  expect card.batting[1].runs == 4 and card.batting[0].runs == 0 and card.batting[2].runs == 6
  expect card.cells[1].out == 0 and card.cells[1].problem == :dismissal(:not_on_strike)
  expect state.notice == "Home 1 bats at 2. 2 balls changed batter."
}

test "the target is shown once the first innings has ended" {
  expect not screen_after(maidens(19)).contains("Target")
  expect screen_after(maidens(20)).contains("Target 1 Away need 1 from 120 balls")
}

// A match with namesakes on both sides.
fn namesakes(openers: [Name; 2]) -> Book {
  var scorebook = Book.new(20)
  for player, name in openers { scorebook.first.players[player] = name }
  scorebook.first.players[2] = "Travis Head"
  scorebook.chase.players[1] = "Hardik Pandya"
  scorebook.chase.players[2] = "Krunal Pandya"
  scorebook.chase.players[9] = "Suryakumar Yadav"
  scorebook.chase.players[10] = "Kuldeep Yadav"
  scorebook
}

test "two of a side who share a surname are shown with their initials" {
  marshes = namesakes(["Mitchell Marsh", "Shaun Marsh"])
  screen = screen_in(marshes, "1xcb")
  expect screen.contains("│ 1 K Yadav 1 W _ ") and screen.contains("│ MMa SMa Hea +1 │")
  expect screen.contains("││ M Marsh 1 (1)") and screen.contains("││ Kuldeep Yadav 0.2-0-1-1")
  expect screen_in(marshes, "1xcbs").contains("Shaun Marsh c H Pandya b K Yadav")
}

test "two of a side who share a surname and an initial are shown with their places in the order" {
  sharmas = namesakes(["Rohit Sharma", "Rahul Sharma"])
  screen = screen_in(sharmas, "1xcb")
  expect screen.contains("│ R#1 R#2 Hea +1 │")
  expect screen.contains("││ R Sharma#1 1 (1)") and screen.contains("││ R Sharma#2 0 (1)")
  expect screen_in(sharmas, "1xcbs").contains("Rahul Sharma c H Pandya")
  expect screen_in(sharmas, "1t{down}{down}{down}+t").contains("│ R#1 Hea +1 │")
  expect screen_in(sharmas, "t{down}{down}{down}+t1xb1").contains("│ R#1 Hea R#3 R#1 +2 │")
}

test "surnames that only begin alike get initials under a cell, and nowhere else" {
  screen = screen_in(namesakes(["Alyssa Healy (c)", "†Heather Knight"]), "1xcb")
  expect screen.contains("│ AHe Kni THe +1 │") and screen.contains("││ Healy 1 (1)")
}

test "e puts an event at the end, or before the old cell, where the cursor stays" {
  expect symbols_after("1es4") == "1 swap 4" and symbols_after("14{left}eses6") == "1 swap swap 6"
  expect screen_after("1es4").contains("│ 1 Away 11 1 swap 4 _ 5/0 │")
    and screen_after("1es4").contains("│ 1 1 1 +5 │")
  expect state_after("1es4").card().batting[0].runs == 5
  expect screen_after("1es{left}").contains("0.2 the batters change ends")

  state = state_after("1es4{home}es")
  expect state.notice == "0.1: the batters change ends. 2 balls changed batter."
    and state.reworked == Set.of([1, 3])
}

test "an event is deleted like a ball" {
  expect symbols_after("1es4{left}{each(backspace, left + delete)}") == "1 4"
  expect state_after("es{backspace}").notice == "0.1: deleted swap (the batters change ends)."
}

test "runs or a wicket typed over an event are refused, with a notice" {
  keys = "1es4{left}{left}"
  typed = each("2", ".", "w", "n4", "lb1", "x", "xb")
  expect state_after(keys + typed).book == state_after(keys).book
  expect screen_after(keys + typed).contains("An event can't be typed over.")
  expect symbols_after("{keys}{typed}u") == "1 swap"
}

test "an event after the innings is refused, or flagged if a correction put it there" {
  refused = screen_after("......es", overs: 1)
  expect refused.contains("That event wasn't entered.") and not refused.contains("swap")
  flagged = screen_after(".....es.{home}if", overs: 1)
  expect flagged.contains("swap! •! end") and flagged.contains("1.1 comes after the innings ended")
}

test "penalty runs are extras, and spoil no maiden" {
  keys = "...ep...ojepes4"
  screen = screen_after("{keys}s")
  expect screen.contains("Home 14/0 (1.1)") and not screen.contains("flagged")
  expect screen.contains("Extras b 0, lb 0, w 0, nb 0, pen 10 10")
  expect screen.contains("Away 11 1.0 1 0 0") and screen.contains("Away 10 0.1 0 4 0")
  expect screen.contains("Home 1* not out 4 7 1 0")
  expect screen_after(keys).contains("│ 2 Away 10 5pen swap 4 _ 14/0 │")
  expect not screen_after("4s").contains("pen")
}

test "penalty runs count before the chase has begun, and after the first innings has ended" {
  early = "1\tep\t"
  expect screen_after(early, overs: 1).contains("Away 5/0 (0.0) First innings of 1 over ╭")
  expect screen_after("{early}4....", overs: 1).contains("Away need 1 from 6 balls ╭")

  late = "{early}4....ep"
  screen = screen_after(late, overs: 1)
  expect screen.contains("Home 10/0 (1.0)") and screen.contains("Away need 6 from 6 balls ╭")
  expect screen.contains("│ 2 5pen end 10/0 │")

  won = "Away 14/0 (0.1) Target 11 Away won by 10 wickets ╭"
  expect screen_after("{late}\tok4ep", overs: 1).contains(won)
  refused = screen_after("{late}\tok4epep", overs: 1)
  expect refused.contains(won) and refused.contains("That event wasn't entered.")
}

test "a chase that hasn't begun can't end, however far ahead its penalty runs put it" {
  screen = screen_after("1\tepepes", overs: 1)
  expect screen.contains("Away 10/0 (0.0) First innings of 1 over ╭")
  expect screen.contains("5pen 5pen swap _")
  expect screen_after("1\tepep\t.....", overs: 1)
    .contains("Away 10/0 (0.0) Target 2 Away won by 10 wickets ╭")
  expect screen_after("1\tepok4", overs: 1)
    .contains("Away 5/0 (0.0) Target 2 Away won by 10 wickets Provisional: 1 entry flagged")
}

test "penalty runs that a correction leaves after the chase are flagged, and aren't counted" {
  screen = screen_after("6.....\tok4ep\t{home}2\t", overs: 1)
  expect screen.contains("Away 4/0 (0.1)") and screen.contains("4 5pen! end")
}

test "penalty runs after the first innings count, even behind a ball that doesn't" {
  screen = screen_after("......ep{home}i", overs: 1)
  expect screen.contains("•! 5pen end 5/0 │") and screen.contains("Target 6")
}

test "a batter who retires hurt is replaced at that end, and isn't a wicket" {
  table_screen = screen_after("41ehn2")
  expect table_screen.contains("│ 1 Away 11 4 1 hurt 2 _ 7/0 │")
  expect table_screen.contains("│ 1 1 1 2 2 +7 │") and table_screen.contains("Home 7/0 (0.3)")
  expect screen_after("41ehn2s").contains("Home 1 retired hurt 5 2 1 0")
  expect state_after("41ehn2").card().lineup.crease.non_striker == 2
}

test "a batter who's run out before the ball, timed out or retired out is a wicket for no bowler" {
  screen = screen_after("1enketerss")
  for expected in [
    "Home 1/3 (0.1)",
    "Home 1 run out (Away 11) 1",
    "Home 2 retired out 0",
    "Home 3 timed out 0",
    "Home 4 not out",
    "Home 5* not out",
    "Wickets fell at 1, 1, 1 │",
    "Away 11 0.1 0 1 0",
  ] {
    expect screen.contains(expected)
  }

  expect symbols_after("1enketers") == "1 out out out"
  expect screen_after("en\rs").contains("Home 2 run out (sub)")
}

test "the list of events says who each is for, in full" {
  screen = screen_after("xbe")
  expect screen.contains("n non-striker run out: Home 2 │")
    and screen.contains("t timed out: Home 3 │")
  expect screen.contains("p 5 penalty runs to Home │")
}

test "a batter is new from a wicket or a retirement until the next delivery" {
  (keys, is_offered) = each(
    ("", false),
    ("xb", true),
    ("ehnesep", true),
    ("xbet", true),
    ("xbw0", false),
    ("xb.{left}", true),
    ("xb{left}", false),
    (".....xb", false),
  )
  expect screen_after("{keys}e", overs: 1).contains("t timed out") == is_offered
}

test "a correction flags a run out before the ball, and its batter stays out" {
  expect strikers_after("1enk4") == [1, 2]
  keys = "1enk4{home}2"
  screen = screen_after("{keys}f")
  expect screen.contains("2 out! 4") and screen.contains("Home 6/1 (0.2)")
  expect screen.contains("0.2 has Home 1 run out, but Home 1 was on strike, not the non-striker.")
  expect screen_after("{keys}s").contains("Home 1! run out (Away 11)")
  expect strikers_after(keys) == [1, 3] and strikers_after("{keys}u") == [1, 2]
  expect state_after("{keys}u").card().flag_count() == 0
}

test "a retirement that's put in later moves the runs, and flags that batter's dismissal" {
  keys = ".4xb{home}{right}ehs"
  expect symbols_after(keys) == "• hurt 4 W" and strikers_after(keys) == [1, 3, 3]
  screen = screen_after("{keys}f")
  expect screen.contains("Home 4/0 (0.3)") and screen.contains("1 entry flagged")
  expect screen.contains("0.3 has Home 1 out, bowled, but Home 3 and Home 2 were batting")
}

test "a leaving that's flagged says why, and its batter goes only if they were at the crease" {
  (keys, reason, wickets) = each(
    ("xbehs{home}x-", "Home 3 retired hurt, but Home 3 wasn't batting, so it isn't counted.", 0),
    ("xbers{home}x-", "Home 3 retired out, but Home 3 wasn't batting, so it isn't counted.", 0),
    ("xbesenk{home}x-", "Home 3 run out, but Home 3 wasn't the non-striker, so it isn't", 0),
    ("xbet{home}x-", "Home 3 timed out, but Home 3 wasn't the new batter, so it isn't", 0),
    ("xbet{left}i", "Home 3 timed out, but Home 3 wasn't the new batter.", 2),
  )
  expect screen_after("{keys}f").contains(reason) and state_after(keys).card().wickets == wickets
}

test "the innings ends when nobody is yet to bat, even with wickets left" {
  keys = "ehs".repeat(10)
  expect screen_after("{keys}4").contains("That ball wasn't entered.")
  expect screen_after(keys).contains("Home 0/0 (0.0)") and screen_after(keys).contains("Target 1")
  expect screen_after("4.....\t{keys}", overs: 1).contains("Home won by 4 runs")
  expect screen_after("4\t{keys}", overs: 1).contains("First innings of 1 over ╭")
}

test "a hurt batter comes back by ei, to the same row, and whoever made way is yet to bat" {
  keys = "41ehn2xbeia6"
  screen = screen_after("{keys}s")
  expect screen.contains("Home 13/1 (0.5)") and not screen.contains("Home 4")
  expect screen.contains(
    "│ Home 1* not out 11 3 1 1 │ │ Home 2 b Away 11 2 2 0 0 │ │ Home 3 not out 0 0 0 0 │ │ Extras"
  )
  expect screen_after("{keys}xbs").contains("Home 4 not out")
  expect screen_after(keys).contains("4 1 hurt 2 W in 6 ")
    and screen_after(keys).contains("│ 1 1 1 2 2 1 1")
}

test "a new batter who makes way for another keeps their place in the order, or is hurt again" {
  expect strikers_after("xbeigeiexbxbxbxb.j") == [1, 5, 3, 4, 6, 7]
  expect state_after("xbeig").book.first.order == state_after("").book.first.order
  screen = screen_after("4ehsxbeiaeigs")
  expect screen.contains("Home 1 retired hurt 4") and screen.contains("Home 7* not out")
  expect screen_after("xbeigets").contains("Home 7 timed out")
}

test "ei offers those who are yet to bat or hurt, by their usual letters, if there's a new batter" {
  screen = screen_after("t{down.repeat(6)}+tehsxbei")
  expect screen.contains("a Home 1")
    and screen.contains("e Home 5")
    and screen.contains("k Home 11")
  expect ["b Home 2", "c Home 3", "d Home 4"].all(choice => not screen.contains(choice))
  expect screen_after("xbe").contains("someone else")
  expect not screen_after(each("e", "xb.e", "ers".repeat(9) + "e")).contains("someone else")
}

test "a correction flags an `in` that has no new batter, and it does nothing until it's deleted" {
  expect strikers_after("xbeig4") == [1, 7]
  keys = "xbeig4{home}x-"
  screen = screen_after("{keys}f")
  expect screen.contains("• in! 4") and screen.contains("Home 4/0 (0.2)")
  expect screen.contains(
    "0.2 has Home 7 in, but they couldn't come in, as there was no new batter."
  )
  expect strikers_after(keys) == [1, 1] and not screen_after("{keys}s").contains("Home 7")

  expect state_after("{keys}{right}2").book == state_after(keys).book
  expect state_after("{keys}{right}2{delete}").card().flag_count() == 0
}

test "an `in` is flagged if its batter was in or out already, but not if they came in then anyway" {
  anyway = state_after("xbeid4{home}ehn").card()
  expect anyway.flag_count() == 0 and anyway.batting[3].runs == 4
  expect screen_after("xbeid{home}ehnehnf").contains("as they were already batting.")
  expect screen_after("ehseia{home}ersf").contains("as they were out.")
}

test "a hurt batter can come back when nobody else is left, and the innings goes on" {
  keys = short_of_batters
  screen = screen_after("{keys}s")
  expect screen.contains("Home 0/9 (1.3)") and screen.contains("Target 1")
  expect screen.contains("Home 9 not out") and screen.contains("Home 1 retired hurt")
  expect screen_after(keys).contains("unless e brings back a hurt batter")
  expect state_after("{keys}{each("4", "es", "ehs")}").book == state_after(keys).book

  expect screen_after("{keys}eia4").contains("Home 4/9 (1.4)")
  expect strikers_after("{keys}eia4").last() == 1
  ended = screen_after("{keys}eia4xbe")
  expect ended.contains("Home 4/10 (1.5)") and not ended.contains("someone else")
}

test "a hurt batter who comes back when nobody else is left goes to the empty end" {
  (wicket, striker) = each(("xb", 1), ("xrn0bk", 11), ("xrn1sk", 1), ("enk", 11), ("ers", 1))
  expect strikers_after("{last_pair_in}{wicket}eia.").last() == striker
  expect strikers_after("{last_pair_in}...xbeia.").last() == 9
}

test "no hurt batter comes back once the overs are up" {
  keys = "{last_pair_in}...xb"
  expect screen_after("{keys}e", overs: 3).contains("someone else")
  expect not screen_after("{keys}e", overs: 2).contains("someone else")
}

test "balls from before a hurt batter came back are flagged, and use up none of the over" {
  keys = "{short_of_batters}eia...{left.repeat(4)}i4i4i4i4\r"
  screen = screen_after("{keys}s")
  expect screen.contains("Home 0/9 (2.0)") and screen.contains("4 entries flagged")
  expect screen.contains("Away 10 1.0 1 0 3")
  expect screen_after(keys).contains("2.1 Away 11 to Home 9")
}

// Gives a player of the side on show both names on the teams screen, and goes back to the table.
fn name_player(edit state: App, place: Int, name: Str, short_name: Str) {
  _ = type_into(edit state, "{to_player(place)}\r{name}\r" + if place < 11 { escape } else { "" })
  _ = type_into(edit state, "{home}{down.repeat(place + 1)}n{short_name}\r{escape}")
}

fn with_de_kock(place: Int = 1) -> App {
  var state = App.new(Book.new(20))
  name_player(edit state, place, "Quinton de Kock", " de Kock ")
  state
}

test "n asks for a short name, which is trimmed and shown after the name" {
  var state = with_de_kock()
  expect type_and_read(edit state, "t").contains("│ No. 1 Quinton de Kock [de Kock] │")
  expect type_and_read(edit state, "n").contains("Short name for Quinton de Kock")
  expect type_and_read(edit state, "QdK\r").contains("Quinton de Kock [QdK] │ │ No. 2 Home 2 │")
  expect state.typed_short_name is none and state.setup_row == 2
}

test "an empty answer to n removes a short name, and Esc changes nothing" {
  var state = with_de_kock()
  before = state.book
  expect type_and_read(edit state, "tnQdK{escape}").contains("Quinton de Kock [de Kock]")
  expect state.book == before and state.typed_short_name is none
  expect type_and_read(edit state, "n{each("", "  ", "\u{a0}")}\r").contains("Quinton de Kock │")
  expect state.short_name_at(0) is none
}

test "an answer that leaves the short name as it was is no step to undo" {
  expect symbols_after("4{to_player(1)}n\ru") == ""
  expect state_after("{to_player(1)}nQ\rn Q\ru").short_name_at(0) is none
}

test "n asks nothing on a row that isn't a player's, and the line of keys that mentions it fits" {
  keys = "t{each("", down)}"
  expect screen_after("{keys}n") == screen_after(keys)
  expect state_after("{keys}n").kind is :fair and state_after("{keys}n").typed_short_name is none

  var state = state_after("")
  expect type_into(edit state, keys).text().lines()[23]
    == "enter edit  n short  tab other team  - up  + down  escape score  ? keys  q quit"
}

test "a short name goes to the batter on that row, of the side on show" {
  (tab, innings) = each(("", Innings.first), ("\t", Innings.chase))
  scorebook = state_after("{tab}{to_player(1)}+nBurns\r").book
  expect scorebook.side(innings).short_names[..2] == ["Burns", none]
  expect scorebook.side(innings.other()).short_names.all(name => name is none)
}

test "a name that fills its row doesn't hide its short name" {
  var state = App.new(Book.new(20))
  name_player(edit state, 1, "Amunugama ".repeat(8), "Raj")
  expect type_and_read(edit state, "t").contains("… [Raj] │")
}

test "a short name is under a cell and beside the table, and the name is whole where it fits" {
  var state = with_de_kock()
  screen = type_and_read(edit state, "ok4")
  expect screen.contains("│ deK deK +4 │") and screen.contains("││ de Kock* 4 (1)")
  expect screen.contains("0.2 Away 11 to Quinton de Kock ")
  expect type_and_read(edit state, "s").contains("│ Quinton de Kock* not out 4 1 ")
}

test "a bowler and a fielder go by their short names, but are whole in a question" {
  var state = App.new(Book.new(20))
  _ = type_into(edit state, "\t")
  name_player(edit state, 1, "Quinton de Kock", "de Kock")
  name_player(edit state, 11, "Roelof van der Merwe", "vd Merwe")
  question = type_and_read(edit state, "\to")
  expect question.contains("a Quinton de Kock ") and question.contains("k Roelof van der Merwe ")

  screen = type_and_read(edit state, "kxca")
  expect screen.contains("│ 1 vd Merwe W ") and screen.contains("││ vd Merwe 0.1-0-0-1 │")
  full = type_and_read(edit state, "s")
  expect full.contains("│ Home 1 c de Kock b vd Merwe 0 1 ")
    and full.contains("│ vd Merwe 0.1 0 0 1 │")
}

test "a short name that's too long is cut, and one that isn't needed is only under a cell" {
  var state = App.new(Book.new(20))
  name_player(edit state, 1, "Rassie van der Dussen", "van der Dussen")
  name_player(edit state, 2, "MS Dhoni", "Mahi")
  screen = type_and_read(edit state, "ok12")
  expect screen.contains("│ van Mah Mah +3 │")
  expect screen.contains("││ van der Du… 1 (1)") and screen.contains("││ MS Dhoni* 2 (1)")
  full = type_and_read(edit state, "s")
  expect full.contains("│ van der Dussen not out") and full.contains("│ MS Dhoni* not out")
}

test "a short name moves with its player, and stays when their name is retyped" {
  var state = with_de_kock()
  _ = type_into(edit state, "t+\rQuinton de Kock (wk)\r{escape}{escape}ok14")
  if each(false, true) { state = reopened(state) }
  expect type_and_read(edit state, "").contains("│ 2 deK deK +5 │")
  expect type_and_read(edit state, "s").contains("│ de Kock* not out 4 1 ")
  expect type_and_read(edit state, "t")
    .contains("No. 1 Home 2 │ │ No. 2 Quinton de Kock (wk) [de Kock] │")
}

test "removing a short name brings back the surname, and is undone and redone" {
  (keys, cell, beside) = each(("", "Koc", "Kock"), ("u", "deK", "de Kock"), ("ur", "Koc", "Kock"))
  var state = with_de_kock()
  screen = type_and_read(edit state, "ok4tnQdK{escape}n\r{keys}{escape}")
  expect screen.contains("│ {cell} {cell} +4 │") and screen.contains("││ {beside}* 4 (1)")
  expect screen.contains("Home 4/0 (0.1)")
}

test "a batter who's brought in is offered by their whole name, and then goes by their short name" {
  var state = with_de_kock(place: 7)
  question = type_and_read(edit state, "okxb4{home}{right}ei")
  expect ["d Home 4", "g Quinton de Kock", "k Home 11"].all(choice => question.contains(choice))
  expect not question.contains("c Home 3")

  screen = type_and_read(edit state, "g")
  expect screen.contains("│ 1 deK deK deK +4 │") and screen.contains("││ de Kock* 4 (1)")
}

// A new match opens on the teams screen.
fn new_match(overs: Overs = 20) -> App {
  var state = App.new(Book.new(overs))
  state.toggle(:setup)
  state
}

test "naming both teams leaves the scorer in the first innings" {
  var state = new_match()
  teams = type_and_read(edit state, "{down}\rIndia\r{escape}\t{up}\rAustralia\r{escape}")
  expect teams.contains("Batting second") and teams.contains("Team Australia")
  expect type_and_read(edit state, escape).contains("0.1 Home 1 to face")
  expect type_and_read(edit state, "4k")
    .starts_with("India 4/0 (0.1) Australia 0/0 (0.0) First innings of 20 overs ╭")
}

test "a bowler's name is mended, undone and redone without leaving the innings" {
  var state = state_after("12t\t{down.repeat(12)}\rStarc\r")
  expect type_and_read(edit state, escape).contains("0.3 Starc to Home 2")
  expect type_and_read(edit state, "u").contains("0.3 Away 11 to Home 2")
  expect type_and_read(edit state, "r").contains("0.3 Starc to Home 2")
  expect type_and_read(edit state, "4").starts_with("Home 7/0 (0.3) Away 0/0 (0.0)")
}

test "a look at the other team leaves the chase, the cell and a half-typed entry as they were" {
  expect screen_after("444444\tok1t\t{escape}2", overs: 1)
    .starts_with("Home 24/0 (1.0) Away 3/0 (0.2)")
  wide = screen_after("wt\t{escape}0")
  expect wide.starts_with("Home 1/0 (0.0)") and wide.contains("Away 11 wd _")
  expect screen_after("12{home}t\t\t{escape}4").starts_with("Home 6/0 (0.2)")
}

// All that can be done on the teams screen. What Enter's answers mean depends on the row.
table TeamsAction | keys: Str {
  other_team      | "\t"
  row_above       | up
  row_below       | down
  answer_word     | "\rStarc\r"
  answer_number   | "\r20\r"
  answer_nothing  | "\r\r"
  no_answer       | "\r"
  short_name      | "nMo\r"
  no_short_name   | "n\r"
  bat_earlier     | "-"
  bat_later       | "+"
  undo            | "u"
  redo            | "r"
  look_at_keys    | "?t"
}

type TeamsActions = List<TeamsAction> where it.size <= 8
type TopRow = Int where 0 <= it <= 3

test "whatever is done to the teams, scoring goes on where it was, in the same innings" (
  actions: TeamsActions,
  row: TopRow,
  is_chasing: Bool,
  is_correcting: Bool,
) {
  var state = state_after("123\tok1")

  // Undo can reach only changes to the teams, and one of those was made from the other innings.
  state.history = history.History.new()
  _ = type_into(edit state, "{if is_chasing { "\t" } else { "" }}{to_player(1)}+t\t")
  _ = type_into(edit state, "{if is_correcting { home } else { "" }}wt{home}{down.repeat(row)}")

  was = state
  var has_changed = false
  for action in actions {
    _ = type_into(edit state, action.keys)
    if state.typed_setting is not none { _ = type_into(edit state, escape) }
    if state.book != was.book { has_changed = true }
  }

  _ = type_into(edit state, escape)
  expect state.screen is :overs and (state.innings, state.cursor) == (was.innings, was.cursor)
  expect state.kind == if has_changed { :fair } else { :wide }

  for key in ["u", "uuuuuuuu", "r", "rrrrrrrr"] {
    _ = type_into(edit state, key)
    expect state.innings == was.innings
  }
}

test "a half-typed entry outlasts an answer or an undo on the teams screen that changes nothing" {
  keys =
    each("r", "\r\r", "\r20\r", "\rten\r", "{down}\rHome\r", "{down}{down}n\r", "{down}{down}-")
  var state = state_after("wt{keys}")
  if state.typed_setting is not none { _ = type_into(edit state, escape) }
  expect type_and_read(edit state, "{escape}0").starts_with("Home 1/0 (0.0)")
}

test "a change to the other team's order is reported, and turns nothing yellow in this innings" {
  keys = "44\tok444\t{to_player(1)}\t+"
  expect state_after(keys).notice == "Away 1 bats at 2. 3 balls changed batter."
  expect state_after(keys).book.first == state_after("44").book.first
  expect yellow_after("{keys}t").is_empty()
  expect yellow_after("144{home}2\rt\tt") == ["1", "1"]
}

test "the teams screen opens on the batting side, and undo there shows the team that it changes" {
  expect screen_after("t\ttt").contains("Batting first")
  expect screen_after("{to_player(1)}\t+\t{each("u", "u\tr")}").contains("Batting second")
}

test "nobody comes in after a wicket off the last ball of the last over" {
  beside = screen_after("11411xb", overs: 1)
  expect beside.starts_with("Home 8/1 (1.0)") and not beside.contains("Home 3")
  expect beside.contains("││ Home 1 6 (4)") and beside.contains("││ Home 2 2 (2)")
  expect screen_after("11411xbs", overs: 1)
    .contains("│ Home 1 b Away 11 6 4 1 0 │ │ Home 2 not out 2 2 0 0 │ │ Extras")

  chase = screen_after("444444\tok00000xb{each("", "s")}", overs: 1)
  expect chase.contains("│ Away 1 ") and chase.contains("│ Away 2 ")
  expect not chase.contains("│ Away 3")
}

test "after a last-ball wicket, a batter comes in if a correction or more overs leaves a ball" {
  corrected = screen_after("11411xb{home}w1", overs: 1)
  expect corrected.starts_with("Home 9/1 (0.5)") and not corrected.contains("flagged")
  expect corrected.contains("││ Home 3* 0 (0)")
  expect not screen_after("11411xb{home}w1u", overs: 1).contains("Home 3")
  expect screen_after("11411xb{home}w1ut\r2\r{escape}{escape}", overs: 1)
    .contains("││ Home 3 0 (0)")
}

test "a batter who came in for the last ball is on the card, though he didn't face it" {
  expect screen_after("0000xrn0ba0s", overs: 1).contains("│ Home 3 not out 0 0 0 0 │")
}

test "a wicket that's typed past the last over isn't given to the batter who was out to its last ball" {
  var state = state_after(".....xrn0baoj.")
  state.book.overs = 1
  _ = type_into(edit state, "{left}xb")
  state.book.overs = 2
  expect state.card().cells[6].out == 2 and state.card().flag_count() == 0
}

// A 50-over match in which one bowler's short name is another's surname.
fn hasans() -> Book {
  var scorebook = Book.new(50)
  scorebook.chase.players[0] = "Hasan Mahmud"
  scorebook.chase.short_names[0] = "Hasan"
  scorebook.chase.players[1] = "Shakib Al Hasan"
  scorebook
}

test "two bowlers look different on the scorecard, though their figures leave them different room" {
  screen = screen_in(hasans(), "oa111111ob{"1".repeat(108)}")
  expect screen.contains("││ Hasan 10.0-0-60-0") and screen.contains("││ S Hasan 9.0-0-54-0")
}

test "a bowler on the scorecard doesn't look as another does beside the overs" {
  screen = screen_in(hasans(), "oa000000ob111")
  expect screen.contains("│ 1 Hasan • ") and screen.contains("│ 2 S Hasan 1 ")
  expect screen.contains("││ Hasan Mahmud 1.0-1-0-0") and screen.contains("││ S Hasan 0.3-0-3-0")
}
