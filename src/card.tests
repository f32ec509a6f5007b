fn ball(kind: Kind, runs: Runs) -> Delivery { Delivery { kind, runs } }

fn hits(runs: [Runs]) -> List<Delivery> { runs.map(each_ball => ball(:fair, each_ball)) }

fn card_for(deliveries: [Delivery]) -> Card { replay(deliveries, Terms { overs: 20 }) }

fn strikers(card: Card) -> List<Player> { card.cells.map(cell => cell.crease.striker) }

test "the batters swap ends after odd runs" {
  card = card_for(hits([1, 4, 3, 6, 0]))
  expect strikers(card) == [0, 1, 1, 0, 0]
  expect card.batting[0] == Batting { runs: 7, balls: 3, sixes: 1 }
  expect card.batting[1] == Batting { runs: 7, balls: 2, fours: 1 }
}

test "the other batter faces the next over, unless they ran a single off the last ball" {
  expect card_for(hits([0, 0, 0, 0, 0, 0])).crease.striker == 1
  expect card_for(hits([0, 0, 0, 0, 0, 1])).crease.striker == 0
}

test "an illegal delivery is bowled again, even at either end of an over" {
  illegal = ball(each(Kind.wide, Kind.no_ball, Kind.no_ball_bye, Kind.no_ball_leg_bye), 0)
  card = card_for([illegal] + hits([0, 0, 0, 0, 0]) + [illegal] + hits([0]) + [illegal])
  expect card.balls == 6 and card.total == 3
  expect strikers(card) == [0, 0, 0, 0, 0, 0, 0, 0, 1] and card.crease.striker == 1
}

test "three runs go to the batter or to the right extras, and change the strike" {
  (kind, batter, extras) = each(
    (Kind.fair, Batting { runs: 3, balls: 1 }, Extras {}),
    (Kind.bye, Batting { balls: 1 }, Extras { byes: 3 }),
    (Kind.leg_bye, Batting { balls: 1 }, Extras { leg_byes: 3 }),
    (Kind.wide, Batting {}, Extras { wides: 4 }),
    (Kind.no_ball, Batting { runs: 3, balls: 1 }, Extras { no_balls: 1 }),
    (Kind.no_ball_bye, Batting { balls: 1 }, Extras { no_balls: 1, byes: 3 }),
    (Kind.no_ball_leg_bye, Batting { balls: 1 }, Extras { no_balls: 1, leg_byes: 3 }),
  )
  card = card_for([ball(kind, 3)])
  expect card.batting[0] == batter and card.extras == extras and card.crease.striker == 1
}

test "entries after the last over are flagged, and add nothing" {
  card = replay(hits([1, 1, 1, 1, 1, 1]) + [ball(:wide, 0)] + hits([4, 4]), Terms { overs: 1 })
  expect card.is_over() and card.total == 6 and card.balls == 6 and card.flag_count() == 3
  expect card.over_span(1) == (6, 9)
}
