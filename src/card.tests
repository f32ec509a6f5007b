import ./delivery { Dismissal, End, How, Kind, Runs }

fn ball(kind: Kind, runs: Runs, bowler: Player = 10) -> Delivery { Delivery { kind, runs, bowler } }

fn dots(count: Size, bowler: Player) -> List<Delivery> {
  List.filled(count, ball(:fair, 0, bowler))
}

fn flags(card: Card) -> List<(Int, Problem)> {
  var found = List<(Int, Problem)>()
  for at, cell in card.cells {
    if cell.problem is some(problem) { found.push((at, problem)) }
  }

  found
}

fn hits(runs: [Runs]) -> List<Delivery> { runs.map(each_ball => ball(:fair, each_ball)) }

fn as_entries(deliveries: [Delivery]) -> List<Entry> {
  deliveries.map(each_ball => Entry.ball(each_ball))
}

fn card_for(deliveries: [Delivery], terms: Terms = Terms { overs: 20 }) -> Card {
  replay(as_entries(deliveries), Order.new(), terms)
}

fn strikers(card: Card) -> List<Player> { card.cells.map(cell => cell.crease.striker) }

test "the batters swap ends after odd runs" {
  card = card_for(hits([1, 4, 3, 6, 0]))
  expect strikers(card) == [0, 1, 1, 0, 0]
  expect card.batting[0] == Batting { runs: 7, balls: 3, sixes: 1 }
  expect card.batting[1] == Batting { runs: 7, balls: 2, fours: 1 }
}

test "the other batter faces the next over, unless they ran a single off the last ball" {
  expect card_for(hits([0, 0, 0, 0, 0, 0])).lineup.crease.striker == 1
  expect card_for(hits([0, 0, 0, 0, 0, 1])).lineup.crease.striker == 0
}

test "an illegal delivery is bowled again, even at either end of an over" {
  illegal = ball(each(Kind.wide, Kind.no_ball, Kind.no_ball_bye, Kind.no_ball_leg_bye), 0)
  card = card_for([illegal] + hits([0, 0, 0, 0, 0]) + [illegal] + hits([0]) + [illegal])
  expect card.balls == 6 and card.total == 3
  expect strikers(card) == [0, 0, 0, 0, 0, 0, 0, 0, 1] and card.lineup.crease.striker == 1
}

test "three runs go to the batter or to the right extras, and change the strike" {
  (kind, batter, extras) = each(
    (Kind.fair, Batting { runs: 3, balls: 1 }, Extras {}),
    (Kind.bye, Batting { balls: 1 }, Extras { byes: 3 }),
    (Kind.leg_bye, Batting { balls: 1 }, Extras { leg_byes: 3 }),
    (Kind.wide, Batting {}, Extras { wides: 4 }),
    (Kind.no_ball, Batting { runs: 3, balls: 1 }, Extras { no_balls: 1 }),
    (Kind.no_ball_bye, Batting { balls: 1 }, Extras { no_balls: 1, byes: 3 }),
    (Kind.no_ball_leg_bye, Batting { balls: 1 }, Extras { no_balls: 1, leg_byes: 3 }),
  )
  card = card_for([ball(kind, 3)])
  expect card.batting[0] == batter and card.extras == extras and card.lineup.crease.striker == 1
}

test "entries after the last over are flagged, and add nothing" {
  card = card_for(hits([1, 1, 1, 1, 1, 1]) + [ball(:wide, 0)] + hits([4, 4]), Terms { overs: 1 })
  expect card.is_over() and card.total == 6 and card.balls == 6 and card.flag_count() == 3
  expect card.over_span(1) == (6, 9)
}

test "a bowler is charged for wides and no-balls, but not for byes" {
  card = card_for([ball(:wide, 2), ball(:no_ball, 4), ball(:no_ball_bye, 2), ball(:leg_bye, 1)])
  expect card.bowling[10] == Bowling { balls: 1, runs: 9 } and card.total == 12
}

test "a maiden is a whole over by one bowler, who gives nothing away" {
  expect card_for(dots(5, 10) + [ball(:bye, 4)]).bowling[10].maidens == 1
  expect card_for(hits([1]) + dots(5, 10) + dots(6, 9)).bowling[9].maidens == 1
  expect card_for(dots(5, 10)).bowling[10].maidens == 0
  expect card_for(dots(5, 10) + hits([1])).bowling[10].maidens == 0
  expect card_for([ball(:wide, 0)] + dots(6, 10)).bowling[10].maidens == 0
  expect card_for(dots(3, 9) + dots(3, 10)).bowling[10].maidens == 0
}

test "a ball that slips into a neighboring over is flagged, and stays with its bowler" {
  short = card_for(dots(5, 10) + dots(6, 9) + dots(3, 10))
  expect flags(short) == [(5, :bowler(:over_belongs_to(10))), (11, :bowler(:bowled_last_over))]
  expect short.bowling[10].balls == 8 and short.bowling[9].balls == 6

  long = card_for(dots(7, 10) + dots(6, 9) + dots(3, 10))
  expect flags(long) == [(6, :bowler(:bowled_last_over)), (12, :bowler(:bowled_last_over))]
}

test "one bowler may take over from another, and then neither bowls the next over" {
  shared_over = dots(3, 10) + [Delivery { ..ball(:fair, 0, 9), takes_over: true }] + dots(2, 9)
  expect flags(card_for(shared_over + dots(1, 8))).is_empty()
  expect flags(card_for(shared_over + dots(1, each(9, 10)))) == [(6, :bowler(:bowled_last_over))]
}

type BallOfOver = Int where 0 <= it <= 5
type PlannedOver { wide_before: BallOfOver, relief_from: BallOfOver }
type Slot = Int where 0 <= it < 21

// Each over has a wide and bowlers of its own. Nobody takes over if `relief_from` is 0.
fn innings_of(overs: [PlannedOver]) -> List<Delivery> {
  var deliveries = List<Delivery>()
  for over, plan in overs {
    for legal in 0..6 {
      is_relief = 0 < plan.relief_from <= legal
      bowler = Player(2 * over + if is_relief { 1 } else { 0 })
      first = deliveries.size
      if legal == plan.wide_before { deliveries.push(ball(:wide, 0, bowler)) }
      deliveries.push(ball(:fair, 0, bowler))
      deliveries[first].takes_over = is_relief and legal == plan.relief_from
    }
  }

  deliveries
}

test "when a correction moves the overs, the first flag is on the first ball that moved" (
  overs: [PlannedOver; 3],
  at: Slot,
) {
  var deliveries = innings_of(overs)
  before = card_for(deliveries)
  expect before.flag_count() == 0

  deliveries[at].kind = if deliveries[at].kind is :wide { :fair } else { :wide }
  after = card_for(deliveries)
  over_of = after.cells.map(cell => cell.position / 6)
  has_moved = List.filled_by(deliveries.size, i => over_of[i] != before.cells[i].position / 6)
  expect after.first_flag_from(0) == has_moved.find(true)
}

test "a bowler who bowls over after over is flagged in each but the first" {
  card = card_for(dots(13, 10))
  expect flags(card) == List.filled_by(7, i => (6 + i, Problem.bowler(:bowled_last_over)))
  expect card.bowling[10].balls == 13
}

fn wicket(
  how: How,
  batter: Player,
  kind: Kind = :fair,
  runs: Runs = 0,
  end: End = :strikers,
) -> Delivery {
  Delivery { ..ball(kind, runs), dismissal: Dismissal { how, batter, end } }
}

fn dismissed(card: Card) -> List<Player> { card.cells.filter_map(cell => cell.out) }

test "the next batter faces after a wicket, unless it ended the over" {
  card = card_for([wicket(:caught, 0)])
  expect card.lineup.crease == Crease { striker: 2, non_striker: 1 }
    and card.bowling[10].wickets == 1
  expect card_for(dots(5, 10) + [wicket(:bowled, 0)]).lineup.crease
    == Crease { striker: 1, non_striker: 2 }
}

test "a run out keeps its runs, isn't the bowler's, and puts the new batter at that end" {
  (batter, end, crease) = each(
    (0, End.strikers, Crease { striker: 2, non_striker: 1 }),
    (0, End.bowlers, Crease { striker: 1, non_striker: 2 }),
    (1, End.strikers, Crease { striker: 2, non_striker: 0 }),
    (1, End.bowlers, Crease { striker: 0, non_striker: 2 }),
  )
  card = card_for([wicket(:run_out, batter, runs: 1, end: end)])
  expect card.lineup.crease == crease and card.batting[0].runs == 1 and flags(card).is_empty()
  expect card.wickets == 1 and card.bowling[10].wickets == 0
}

test "the tenth wicket ends the innings" {
  var deliveries = List<Delivery>()
  for batter in 1..=10 {
    deliveries.push(wicket(:run_out, Player(batter), :wide, end: :bowlers))
  }

  expect not card_for(deliveries[..9]).is_over()
  card = card_for(deliveries + [wicket(:bowled, 0)])
  expect card.is_over() and card.wickets == 10 and flags(card) == [(10, :after_innings)]
}

test "a dismissal of the batter who's now off strike is flagged, and stays with that batter" {
  card = card_for(hits([2]) + [wicket(:bowled, 1), wicket(:lbw, 2)])
  expect flags(card) == [(1, :dismissal(:not_on_strike))] and dismissed(card) == [1, 2]
}

test "a dismissal of someone who isn't batting is flagged, and nobody is out in their place" {
  card = card_for([wicket(:bowled, 0), wicket(:bowled, each(0, 3))])
  expect flags(card) == [(1, :dismissal(:not_batting))] and dismissed(card) == [0]
  expect card.wickets == 1 and card.bowling[10].wickets == 1 and card.balls == 2
}

test "a dismissal that the delivery rules out is flagged" {
  impossible = each(
    wicket(:bowled, 0, :no_ball),
    wicket(:caught, 0, runs: 1),
    wicket(:lbw, 0, :wide),
    wicket(:stumped, 0, :no_ball),
    wicket(:hit_twice, 0, :wide),
  )
  expect flags(card_for([impossible])) == [(0, :dismissal(:not_off_this_ball))]
  expect flags(card_for([wicket(:stumped, 0, :wide), wicket(:run_out, 2, :no_ball, 1)])).is_empty()
}

test "nobody is out after the winning run" {
  card = card_for([wicket(:stumped, 0, :wide)], Terms { overs: 1, target: 1 })
  expect flags(card) == [(0, :dismissal(:already_won))] and card.wickets == 0 and card.total == 1
}

test "a change of ends uses no ball and spoils no maiden, and after a sixth ball opens the next over" {
  half = as_entries(dots(3, 10)) + [:event(:swap)]
  card = replay(half + half, Order.new(), Terms { overs: 20 })
  expect card.batting[0].balls == 3
    and card.batting[1].balls == 3
    and card.lineup.crease.striker == 1
  expect card.bowling[10] == Bowling { balls: 6, maidens: 1 } and flags(card).is_empty()
  expect card.over_span(1) == (7, 8)
  expect flags(replay(half + half, Order.new(), Terms { overs: 1 })) == [(7, :after_innings)]
}
