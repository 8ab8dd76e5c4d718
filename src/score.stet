// What makes one plan better than another.
import ./day { Bus, Day }
import ./duties { driving_minutes }
import ./journeys { extra_minutes, wait_minutes }
import ./line { Trip }
import ./seating { Run }

// A lower score is better, and an earlier field outweighs any amount of a later one. So no saving
// of time or of buses makes up for a traveler who doesn't get there.
pub data Score {
  unserved: Int = 0,  // those left waiting, and those who miss their last train
  left_waiting: Int = 0,
  minutes: Int = 0,  // travelers' time, and the cost of the buses in the same unit
}

pub Score is Ordered

pub fn Score.worse_by(self, minutes: Int) -> Score { Score { ..self, minutes: @minutes + minutes } }

// What a change has to do to the score, if it's to be made. The last three ignore the minutes.
pub type Condition =
  | any_score
  | worse_by_at_most(minutes: Int)
  | no_worse
  | better
  | serves_no_worse  // fewer are unserved, or as many are and no more are left waiting
  | serves_better    // fewer are unserved, or as many are and fewer are left waiting
  | gets_more_there  // fewer are unserved

pub fn Condition.is_met(self, before: Score, after: Score) -> Bool {
  match self {
    :any_score => true
    :worse_by_at_most(minutes) => after <= before.worse_by(minutes)
    :no_worse => after <= before
    :better => after < before
    :serves_no_worse => after.let_down() <= before.let_down()
    :serves_better => after.let_down() < before.let_down()
    :gets_more_there => after.unserved < before.unserved
  }
}

fn Score.let_down(self) -> (Int, Int) { (@unserved, @left_waiting) }

// The score of the travelers on these runs, out of `expected`. Time spent waiting for a bus counts
// on top of the time that's lost, so a bus doesn't dawdle just because no train would be missed.
pub fn score_travelers(day: Day, expected: Int, runs: [Run]) -> Score {
  var score = Score { unserved: expected, left_waiting: expected }
  for run in runs {
    for ride in run.rides {
      score.left_waiting -= ride.count
      score.minutes += ride.count * wait_minutes(day, run.trip, ride)
      extra = extra_minutes(day, run.trip, ride) else continue
      score.unserved -= ride.count
      score.minutes += ride.count * extra
    }
  }

  score
}

// Calling a bus out counts as driving: an hour for one trip, rising toward four for a full day. A
// flat charge would give the search no reward for emptying a short duty one trip at a time.
fn call_out_minutes(trip_count: Size) -> Int { 240 * trip_count / (trip_count + 3) }

// What one bus's duty costs, in traveler minutes.
pub fn duty_cost(day: Day, bus: Bus, trips: [Trip]) -> Int {
  (call_out_minutes(trips.size) + driving_minutes(day, bus, trips)) * day.bus_minute_cost
}

const minutes_per_relief = 60  // A change of driver costs as much as this much driving.

// What one bus's changes of driver cost, in traveler minutes.
pub fn relief_cost(day: Day, shift_count: Size) -> Int {
  max(shift_count - 1, 0) * minutes_per_relief * day.bus_minute_cost
}
