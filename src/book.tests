import ./delivery { Delivery, Dismissal, Player, Runs }

fn one_over_match(first: [Runs], chase: [Runs]) -> Book {
  var scorebook = Book.new(1)
  for at, runs in first {
    scorebook.first.insert(at, :ball(Delivery { kind: :fair, runs, bowler: 10 }))
  }

  for at, runs in chase {
    scorebook.chase.insert(at, :ball(Delivery { kind: :fair, runs, bowler: 10 }))
  }

  scorebook
}

const ten_runs: List<Runs> = [4, 0, 0, 0, 0, 6]

test "the chase is won, tied or lost by one run" {
  expect one_over_match(ten_runs, [6, 4]).replay().outcome() == :undecided
  expect one_over_match(ten_runs, [6, 4, 1]).replay().outcome() == :chased(10)
  expect one_over_match(ten_runs, [6, 4, 0, 0, 0, 0]).replay().outcome() == :tied
  expect one_over_match(ten_runs, [6, 3, 0, 0, 0, 0]).replay().outcome() == :defended(1)
  expect one_over_match([], []).replay().outcome() == :undecided
}

test "a chase is won by the wickets that the chasing side has left" {
  (lost, outcome) = each((3, Outcome.chased(7)), (9, Outcome.chased(1)), (10, Outcome.defended(1)))
  var scorebook = one_over_match([6, 5], [])
  for batter in 1..=lost {
    dismissal = Dismissal { how: :run_out, batter: Player(batter), end: :bowlers }
    scorebook.chase.insert(batter - 1, :ball(Delivery {
      kind: :wide,
      runs: 0,
      bowler: 10,
      dismissal,
    }))
  }

  scorebook.chase.insert(lost, :ball(Delivery { kind: :fair, runs: 9, bowler: 10 }))
  expect scorebook.replay().outcome() == outcome
}

test "a lower target ends the chase sooner, and the balls after that are flagged and kept" {
  var scorebook = one_over_match(ten_runs, [6, 1, 2, 0])
  scorebook.first.correct_runs(0, :fair, 0, is_all_run: false)
  cards = scorebook.replay()
  expect cards.target() == 7 and cards.outcome() == :chased(10) and cards.chase.total == 7
  expect cards.chase.cells.map(cell => cell.problem) == [none, none, :after_innings, :after_innings]
  expect cards.next_flag(:first, 0) == (:chase, 2) and cards.next_flag(:chase, 3) == (:chase, 2)
}

test "a higher target reopens a chase that was won" {
  var scorebook = one_over_match(ten_runs, [6, 4, 1])
  scorebook.first.correct_runs(1, :wide, 0, is_all_run: false)
  cards = scorebook.replay()
  expect cards.target() == 12 and cards.outcome() == :undecided and cards.is_first_innings_short()
}

test "each side bats in its own order" {
  var scorebook = one_over_match(ten_runs, [6])
  scorebook.first.order.swap(0, 4)
  scorebook.chase.order.swap(0, 7)
  cards = scorebook.replay()
  expect cards.first.lineup.appeared == [4, 1] and cards.first.batting[4].runs == 10
  expect cards.chase.lineup.appeared == [7, 1] and cards.chase.batting[7].runs == 6
}
