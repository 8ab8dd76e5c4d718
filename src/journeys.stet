// How a journey by bus compares with the same one on a usual day.
import ./connections { first_catchable, ready_time }
import ./day { Day }
import ./line { Trip }
import ./seating { Ride, Run }

// How much later than usual these travelers arrive, or leave on their onward train. It's none if
// they miss the last such train.
pub fn extra_minutes(day: Day, trip: Trip, ride: Ride) -> Int? {
  usual_end = day.groups[ride.group].usual_end
  arrives = day.line.arrival(trip, ride.to)
  onward = day.flow_of(ride.group).onward else return arrives - usual_end
  train = try first_catchable(onward.trains, day.margin, arrives)
  train.time - usual_end
}

// How long these travelers stand at the stop before their bus leaves.
pub fn wait_minutes(day: Day, trip: Trip, ride: Ride) -> Int {
  day.line.departure(trip, ride.from) - ready_time(day.groups[ride.group].start, day.margin)
}

// How many of each group are seated, but get there too late for their last train.
pub fn missing_last_train(day: Day, runs: [Run]) -> List<Int> {
  var counts = List.filled(day.groups.size, 0)
  for run in runs {
    for ride in run.rides {
      if extra_minutes(day, run.trip, ride) is none { counts[ride.group] += ride.count }
    }
  }

  counts
}
