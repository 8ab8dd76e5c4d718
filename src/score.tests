import ./samples { express, small_day }
import ./seating { Ride }

fn score_of_50_on(trip: Trip) -> Score {
  run = Run { bus: 0, trip, rides: [Ride { group: 0, from: 0, to: 2, count: 50 }] }
  score_travelers(small_day(), 60, [run])
}

test "each traveler's wait and lost time are counted" {
  expect score_of_50_on(express(485)) == Score { unserved: 10, left_waiting: 10, minutes: 0 }
  expect score_of_50_on(express(486)).minutes == 50 * (1 + 36)
}

test "a delay is better than a missed last train, which is better than no bus" {
  expect score_of_50_on(express(514)) < score_of_50_on(express(515))
  expect score_of_50_on(express(515)) < score_travelers(small_day(), 60, [])
}

test "only a bus that's used costs anything" {
  day = small_day()
  expect duty_cost(day, day.buses[1], []) == 0
  expect duty_cost(day, day.buses[1], [express(485)]) == (60 + 20 + 20) * 10
}
