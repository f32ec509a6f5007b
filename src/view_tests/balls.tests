// Typing a ball's letters and runs, and what becomes of one that's half typed.
import extra/term_ui as ui
import ../delivery { Delivery, Kind }
import ../view
import ../wording
import ./typing { backspace, deliveries_of, left, screen_after, state_after, symbols_after }

test "a digit enters a ball, and a letter before it makes it an extra" {
  expect symbols_after("14.w0w2n0n4nb2nl1b4l1") == "1 4 • wd wd+2 nb nb+4 nb+2b nb+1lb 4b 1lb"
  expect symbols_after("035789") == "• 3 5 7 8 9"
  expect symbols_after("b0nl0w{backspace}3") == "• nb 3"
  expect screen_after("w0n4nb2l1").contains("Home 10/0 (0.1)")
}

test "lb is leg byes, and a b or an l leaves a wide a wide" {
  expect symbols_after("lb1wb2nlb1") == "1lb wd+2 nb+1lb"
  expect screen_after("lb1wb2nlb1").contains("Home 6/0 (0.1)")
  card = state_after("lb1wb2nlb1").card()
  expect card.extras.byes == 0 and card.extras.leg_byes == 2
  expect card.extras.wides == 3 and card.extras.no_balls == 1
  expect card.bowling[10].runs == 4 and card.lineup.crease.striker == 0
  expect symbols_after("wl2wlb1wb0") == "wd+2 wd+1 wd"
}

test "a second letter that doesn't combine with the first replaces it" {
  expect symbols_after("bl1nbl1bw1lw1nw1wn1bn1ln1") == "1lb nb+1lb wd+1 wd+1 wd+1 nb+1 nb+1 nb+1"
}

test "the letters that the table writes for a kind of ball are the keys for that kind" {
  ball = Delivery { kind: each(Kind.all), runs: 2, bowler: 10 }
  letters = wording.symbol(:ball(ball)).replace("wd", "w").replace("nb", "n").replace("+", "")
  expect deliveries_of(state_after(letters.replace("2", "") + "2").batters()) == [ball]
}

test "a half-typed entry has a prompt, which Backspace clears" {
  expect screen_after("w").contains(" wide: how many runs were taken? (x for a wicket)")
  expect screen_after("wnl").contains(" no-ball and leg byes: how many")
  expect screen_after("wnl{backspace}") == screen_after("")
}

test "keys don't score while another screen hides the table" {
  expect screen_after("?").contains("Insert a dot ball") and symbols_after("?4?s4s1") == "1"
}

test "a wide is still a wide if its bowler is chosen, or the keys are looked up, before its runs" {
  expect symbols_after(".w{each("oj", "Oj", "??")}2") == "• wd+2"
}

test "an event drops an entry that's half typed" { expect symbols_after("wes2") == "swap 2" }

test "Tab on the table drops a half-typed entry" {
  expect screen_after("w\t\t0").starts_with("Home 0/0 (0.1)")
}

// What can be typed partway through an entry without dropping it.
table Prefix | keys: Str {
  wide       | "w"
  no_ball    | "n"
  bye        | "b"
  leg_bye    | "l"
  over_to_a  | "oa"
  relief     | "Od"
  help       | "??"
  card       | "ss"
  teams      | "tt"
}

type Prefixes = List<Prefix> where it.size <= 6

test "a ball uses up one of the over exactly if neither w nor n was typed for it" (
  prefixes: Prefixes,
) {
  (place, other_balls) = each((".", 1), ("...{left}{left}", 2))
  keys = place + prefixes.map(prefix => prefix.keys).join("") + each("0", "3", "xrs1sb")
  is_illegal = prefixes.has(:wide) or prefixes.has(:no_ball)
  expect state_after(keys).card().balls == other_balls + if is_illegal { 0 } else { 1 }
}

table CellUnderCursor | keys: Str {
  next                | ""
  runs                | "4{left}"
  bowled              | "xb{left}"
  run_out             | "xrs2sa{left}"
}

// The answers are drawn from whatever each question offers, so a new one will be tried too.
test "however the questions of x are answered, a ball typed with w or n uses up none of the over" (
  cell: CellUnderCursor,
  is_wide: Bool,
  prefixes: Prefixes,
  later_answers: [u8; 5],
) {
  letter = if is_wide { "w" } else { "n" }
  keys = cell.keys + letter + prefixes.map(prefix => prefix.keys).join("") + "x"
  var state = state_after(keys), session = ui.Session.new((80, 24))
  _ = session.render((edit provider) => with ui.View = edit provider { view.show(edit state) })

  for choice in [Int(each(0..8))] + later_answers.map(answer => Int(answer)) {
    if state.question is none { break }
    answers = session.active_events().filter(event => event is :key(:char(_) | :enter, _))
    session.send_event(answers[choice % answers.size])
    _ = session.render((edit provider) => with ui.View = edit provider { view.show(edit state) })
  }

  expect state.question is none and state.card().cells.size == 1 and state.card().balls == 0
}
