import ./samples { express, small_day }
import ./seating { Ride }

fn score_of_50_on(trip: Trip) -> Score {
  run = Run { bus: 0, trip, rides: [Ride { group: 0, from: 0, to: 2, count: 50 }] }
  score_travelers(small_day(), 60, [run])
}

test "each traveler's wait and lost time are counted" {
  expect score_of_50_on(express(485)) == Score { unserved: 10, left_waiting: 10, minutes: 0 }
  expect score_of_50_on(express(486)).minutes == 50 * (1 + 36)
}

test "a delay is better than a missed last train, which is better than no bus" {
  expect score_of_50_on(express(514)) < score_of_50_on(express(515))
  expect score_of_50_on(express(515)) < score_travelers(small_day(), 60, [])
}

test "only a bus that's used costs anything" {
  day = small_day()
  expect duty_cost(day, day.buses[1], []) == 0
  expect duty_cost(day, day.buses[1], [express(485)]) == (60 + 20 + 20) * 10
}

test "each condition is met by some score, and not by the next worse one" {
  before = Score { unserved: 5, left_waiting: 3, minutes: 100 }
  (condition, enough, too_bad) = each(
    (Condition.worse_by_at_most(7), before.worse_by(7), before.worse_by(8)),
    (Condition.no_worse, before, before.worse_by(1)),
    (Condition.better, before.worse_by(-1), before),
    (Condition.serves_no_worse, before.worse_by(9999), Score { unserved: 5, left_waiting: 4 }),
    (
      Condition.serves_better,
      Score { unserved: 5, left_waiting: 2, minutes: 9999 },
      Score { unserved: 5, left_waiting: 3 },
    ),
    (
      Condition.gets_more_there,
      Score { unserved: 4, left_waiting: 4, minutes: 9999 },
      Score { unserved: 5 },
    ),
  )
  expect condition.is_met(before, enough) and not condition.is_met(before, too_bad)
  expect Condition.any_score.is_met(before, too_bad)
}
