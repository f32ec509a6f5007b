// Entering a wicket, typing over one and withdrawing one.
import ../delivery { Dismissal, Player }
import ./typing {
  deliveries_of, dismissals_after, home, left, right, screen_after, state_after, symbols_after,
  type_into,
}

test "x records the striker's dismissal, and asks for what else it needs" {
  expect dismissals_after("1xb") == [Dismissal { how: :bowled, batter: 1 }]
  expect dismissals_after("xcd") == [Dismissal { how: :caught, batter: 0, fielder: 3 }]
  expect dismissals_after("xrn2b\r") == [Dismissal { how: :run_out, batter: 1, end: :bowlers }]
  expect symbols_after("xlwxsanbxrs1sa") == "W wd+W nb+1b+W"
  expect symbols_after("......xbc") == "• • • • • • W"
}

test "each way of being out has its key, and its words on the full scorecard" {
  (keys, row) = each(
    ("b", "Home 1 b Away 11 0"),
    ("c\r", "Home 1 c sub b Away 11 0"),
    ("l", "Home 1 lbw b Away 11 0"),
    ("sa", "Home 1 st Away 1 b Away 11 0"),
    ("h", "Home 1 hit wicket b Away 11 0"),
    ("t", "Home 1 hit the ball twice 0"),
    ("rs2s\r", "Home 1 run out (sub) 2"),
    ("os3b", "Home 1 obstructing the field 3"),
  )
  expect screen_after("x{keys}s").contains(row)
}

test "a way of being out that the ball rules out isn't offered, and Esc drops the entry" {
  expect not screen_after("nx").contains("bowled") and symbols_after("nxb") == ""
  var state = state_after("wxrs1\x1b")
  _ = type_into(edit state, "4")
  expect state.card().total == 4 and state.card().wickets == 0
}

test "a wicket on an old cell is for the batters who were in at that ball" {
  keys = "1.xbxb{home}{right}x"
  expect screen_after(keys).contains("Home 2 is on strike.")
  screen = screen_after(keys + "r")
  expect screen.contains("s Home 2, the striker") and screen.contains("n Home 1, the non-striker")

  (answers, batter) = each(("b", 1), ("rs0sa", 1), ("rn0ba", 0), ("on1s", 0))
  expect deliveries_of(state_after(keys + answers).batters())[1].dismissal?.batter == Player(batter)
}

test "x on an old cell retypes its runs and its kind too" {
  (old_cell, wicket, symbol) = each(
    ("4", "xb", "W"),
    ("w2", "xb", "W"),
    ("l1", "wxsa", "wd+W"),
    ("4", "nxrs2sa", "nb+2+W"),
    ("nbxrs1sa", "xl", "W"),
  )
  expect symbols_after("2{old_cell}6{left}{left}{wicket}") == "2 {symbol} 6"
  expect state_after("w2{home}xb").notice
    == "0.1: Home 1 out, bowled; wd+2 is now W. Total 3 → 0. Target 4 → 1."
}

test "a correction that contradicts a dismissal is flagged, until the scorer reassigns it" {
  keys = "1xb{home}2"
  expect dismissals_after(keys) == dismissals_after("1xb")
  screen = screen_after(keys + "f")
  expect screen.contains("2 W! _") and screen.contains("1 entry flagged")
  expect screen.contains("0.2 has Home 2 out, bowled, but Home 1 was on strike.")

  state = state_after(keys + "fxb")
  expect state.card().flag_count() == 0
  expect state.notice == "0.2: Home 1 out, bowled, instead of Home 2."
}

test "typing runs over a wicket keeps the dismissal, until it's withdrawn" {
  expect screen_after("xb{home}n0").contains("out, bowled, but that can't happen with no-ball.")
  expect symbols_after("xb{home}n0x-") == "nb"
}

test "giving the over to whoever made its stumping flags the dismissal, and the batter stays out" {
  screen = screen_after("xsaoaf")
  expect screen.contains("Home 0/1 (0.1)") and screen.contains("1 entry flagged")
  expect screen.contains("0.1 has Home 1 out, stumped, but Away 1 can't both bowl and keep wicket.")
  expect state_after("xsaoafxsb").card().flag_count() == 0
  expect state_after(each("xcaoa", "xrs0saoa", "xs\roa")).card().flag_count() == 0
}

const four_over_run_out = "xrs0sa{home}4"

test "a boundary typed over a run out is flagged, and the batter stays out" {
  screen = screen_after(four_over_run_out)
  expect screen.contains("4+W!") and screen.contains("Home 4/1")
  expect screen.contains("1 entry flagged")
  expect screen.contains("0.1 has Home 1 out, run out, but the ball is dead after a boundary.")
  expect state_after("xrs0sa{home}{each("6", "w4")}").card().flag_count() == 1
  expect state_after("xrs0sa{home}2").card().flag_count() == 0
}

test "the flag on a run out off a boundary goes when it's retyped, or the dismissal is withdrawn" {
  (keys, row) = each(
    ("xrs4sa", "Home 1 run out (Away 1) 4 1 0 0"),
    ("x-", "Home 1* not out 4 1 1 0"),
    ("2", "Home 1 run out (Away 1) 2 1 0 0"),
  )
  screen = screen_after("{four_over_run_out}{keys}s")
  expect screen.contains(row) and not screen.contains("flagged")
}

table Letters | keys: Str | is_off_the_bat: Bool {
  plain       | ""        | true
  no_ball     | "n"       | true
  wide        | "w"       | false
  bye         | "b"       | false
  leg_bye     | "lb"      | false
  no_ball_bye | "nb"      | false
  no_ball_lb  | "nlb"     | false
}

table Digit | runs: Int {
  zero      | 0
  one       | 1
  four      | 4
  five      | 5
  six       | 6
}

type Retyping = runs(Letters, Digit) | run_out(Letters, Digit) | obstruction(Digit) | withdrawal
type Retypings = List<Retyping> where it.size <= 6

test "however a cell is retyped, only a typed 4 or 6 is a boundary, and nobody is run out off one" (
  steps: Retypings,
) {
  var state = state_after("xrs0sa{home}")
  var is_out = true, boundary: Int? = none, is_off_the_bat = true
  for step in steps {
    match step {
      :runs(letters, digit) => {
        _ = type_into(edit state, "{letters.keys}{digit.runs}")
        boundary = if digit is :four | :six { digit.runs } else { none }
        is_off_the_bat = letters.is_off_the_bat
      }
      :run_out(letters, digit) => _ = type_into(edit state, "{letters.keys}xrs{digit.runs}sa")
      :obstruction(digit) => _ = type_into(edit state, "xon{digit.runs}b")
      :withdrawal => {
        if is_out { _ = type_into(edit state, "x-") }
        is_out = false
      }
    }

    if step is :run_out(_, _) | :obstruction(_) {
      is_out = true
      boundary = none
    }

    card = state.card()
    expect (card.wickets == 1) == is_out
    expect (card.cells[0].problem is some(:dismissal(_))) == (is_out and boundary is not none)
    expect (card.batting[0].fours == 1) == (is_off_the_bat and boundary == 4)
    expect (card.batting[0].sixes == 1) == (is_off_the_bat and boundary == 6)
  }
}

test "a no-ball or a wide that's typed over a wicket holds if nobody was out" {
  keys = "xb{left}nx-"
  screen = screen_after(keys)
  expect symbols_after(keys) == "nb" and screen.starts_with("Home 1/0 (0.0)")
  expect screen.contains("││ Home 1* 0 (1)") and screen.contains("││ Away 11 0.0-0-1-0")
  expect screen.contains("0.1: Home 1 wasn't out; W is now nb. Total 0 → 1.")
  expect symbols_after("{keys}u") == "W" and screen_after("{keys}u").starts_with("Home 0/1 (0.1)")

  wide = "xb{left}wx-"
  expect symbols_after(wide) == "wd" and screen_after(wide).contains("││ Home 1* 0 (0)")
}

test "a wicket that's withdrawn as a no-ball leaves its over a ball short" {
  screen = screen_after("000xb10oj000{home}{right.repeat(3)}nx-f")
  expect screen.starts_with("Home 2/0 (1.2)") and screen.contains("1 entry flagged")
  expect screen.contains("0.6 was bowled by Away 10, but is in Away 11's over.")
}

test "a withdrawal keeps a wide that had no letters typed over it, and makes no byes of no runs" {
  expect symbols_after("wxsa{left}x-") == "wd" and symbols_after("wxsa{left}nx-") == "nb"
  expect symbols_after("xb{left}bx-") == "•" and symbols_after("xb{left}nlx-") == "nb"
  expect state_after("xrs4sa{left}nx-").card().batting[0].fours == 0
}

test "a ball whose wicket is withdrawn keeps its runs, as whatever the letters say" {
  (letters, symbol, score, batter_runs, extras) = each(
    ("n", "nb+2", "3/0 (0.0)", 2, 1),
    ("w", "wd+2", "3/0 (0.0)", 0, 3),
    ("b", "2b", "2/0 (0.1)", 0, 2),
    ("", "2", "2/0 (0.1)", 2, 0),
  )
  keys = "xrs2sa{left}{letters}x-"
  card = state_after(keys).card()
  expect symbols_after(keys) == symbol and screen_after(keys).starts_with("Home {score}")
  expect card.batting[0].runs == batter_runs and card.extras.total() == extras
}
