// A bowler who takes over from another, partway through an over.
import ../app { App }
import ../book { Book }
import ../delivery { Delivery, Dismissal }
import ./actions { Actions, act }
import ./typing {
  backspace, bowlers_after, delete, deliveries_of, expect_bowlers, home, left, maidens, right,
  screen_after, state_after, type_into,
}

test "O on an old ball says who has the rest of the over, and with which wickets" {
  screen = screen_after("1xb2{left}{left}Oj")
  expect screen.contains("0.2: the rest of the over goes to Away 10, with its 1 wicket.")
  expect screen.contains("││ Away 11 0.1-0-1-0") and screen.contains("││ Away 10 0.2-0-2-1")
}

test "a bowler who took over carries on from that end" {
  expect bowlers_after("...Oa...oj.......")[12..] == [0]
}

test "O at the start of an over is no takeover" { expect_bowlers("......Oj4", 6, [9]) }

test "O records no takeover where nobody else had the over" {
  after_slip = "w0......oj..{home}.\r{left}{left}Oa"
  expect state_after(after_slip).card().flag_count() == 1
  expect state_after(after_slip + backspace).card().flag_count() == 0
  expect state_after("w0.{left}Ok{backspace}").card().flag_count() == 0
}

test "O past the end of the innings still holds once the overs are put right" {
  var state = state_after(maidens(2))
  state.book.overs = 1
  _ = type_into(edit state, "{left}Oa")
  state.book.overs = 2
  expect state.card().bowling[0].balls == 1 and state.card().flag_count() == 0
}

// A cell shows only its worst problem, so some runs start with a flagged wicket in the wrong over.
test "nobody takes over an over unless the scorer says so" (actions: Actions) {
  slipped = "......ojxb{home}w0\r"
  var state = state_after(each("", slipped, slipped + backspace))
  for action in actions.filter(action => action is not :relief) {
    act(edit state, action, now => {
      expect (deliveries_of(now.book.first) + deliveries_of(now.book.chase)).all(
        ball => not ball.takes_over
      )
    })
  }
}

test "a bowler still takes over if their first ball is taken back and typed again" {
  state = state_after("...Oa.{each(backspace, "u")}4.")
  expect state.card().bowling[0].balls == 2 and state.card().flag_count() == 0
}

test "a takeover waits for the balls before it to be retyped" {
  expect_bowlers("...Oj{each("", ".{backspace}")}{backspace}{backspace}w0.4", 0, [10, 10, 10, 9])
}

test "a takeover that's left waiting at the start of its over is no takeover" {
  state = state_after("......oj.Oi{home}w0\r4")
  expect deliveries_of(state.batters())[7] == Delivery { kind: :fair, runs: 4, bowler: 8 }
}

test "a takeover that hasn't had a ball outlasts the next over, but a ball taken back doesn't" {
  expect_bowlers(".....Oj{home}i\roa.{backspace}{home}{delete}\r4", 4, [10, 9])
  expect bowlers_after("......{backspace}{home}i\roj..{home}{delete.repeat(3)}\r4")[3..]
    == [9, 9, 9]
}

test "a takeover that was put on a typed ball isn't used again for a new one" {
  expect state_after("...{left}{left}Oj{delete}\r4").card().flag_count() == 2
}

test "a takeover that a correction pushes into the next over is flagged, and doesn't claim it" {
  shared_over = "w0.....Oa."
  expect screen_after("{shared_over}{home}.\r4").contains("Who bowled that ball?")
  screen = screen_after("{shared_over}oj...{home}.f")
  expect screen.contains("1 entry flagged") and screen.contains("│ 2 Away 10 •! • • • _")
  expect screen.contains("1.1 has Away 1 taking over, but nobody had this over.")
}

test "a takeover with no ball left before it is flagged, until the over is given to that bowler" {
  keys = "w0Oa.{home}{delete}"
  expect state_after(keys).card().flag_count() == 1
  expect state_after(keys + "oa").card().flag_count() == 0
}

test "new balls stay with a bowler whose takeover was deleted, and are flagged until it's put back" {
  keys = "000Oj00{home}{right.repeat(3)}{delete}\r4"
  expect bowlers_after(keys) == [10, 10, 10, 9, 9]
  expect screen_after(keys).contains("2 entries flagged")

  card = state_after("{keys}{left}{left}Oj").card()
  expect card.flag_count() == 0 and card.bowling[9].balls == 2 and card.bowling[9].runs == 4
}

test "new balls stay with a bowler whose takeover was deleted, even if a wicket's flag hides theirs" {
  keys = "000Oj1xb{home}{right.repeat(3)}{delete}\r4"
  expect state_after(keys).card().cells[3].problem == :dismissal(:not_on_strike)
  expect bowlers_after(keys) == [10, 10, 10, 9, 9]
}

type FewBowlers = Int where 0 <= it <= 2
type Bowled { bowler: FewBowlers, takes_over: Bool, is_wide: Bool, is_wicket: Bool }
type Spells = List<Bowled> where it.size <= 16

// Corrections can leave any balls in an over, so these are drawn, and not typed.
test "partway through an over, whoever bowled the last ball carries on, with the same flag" (
  spells: Spells,
) {
  var scorebook = Book.new(20)
  for at, ball in spells {
    scorebook.first.insert(at, :ball(Delivery {
      kind: if ball.is_wide { :wide } else { :fair },
      runs: 0,
      bowler: ball.bowler,
      takes_over: ball.takes_over,
      dismissal: if ball.is_wicket { Dismissal { how: :bowled, batter: 10 } } else { none },
    }))

    var state = App.new(scorebook)
    act(edit state, :dot, _ => {})

    // A wicket's flag would hide the bowler's.
    state.book.first.correct_dismissal(at, none)
    cells = state.card().cells
    (last, added) = (cells[at], cells[at + 1])
    is_same_over = last.position / 6 == added.position / 6
    if is_same_over and last.problem is none | some(:bowler(:over_belongs_to(_))) {
      expect added.entry.as_ball()?.bowler == ball.bowler and added.problem == last.problem
    }
  }
}
