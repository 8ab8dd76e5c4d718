// How a journey by bus compares with the same one on a usual day.
import ./connections { first_catchable, ready_time }
import ./day { Day, Train }
import ./line { Trip }
import ./seating { Ride, Run }

// A train is a last train if the next one leaves more than this many minutes later.
const max_gap = 180

// None of the trains leaves in the 180 minutes after this one.
spec fn is_last_train(trains: [Train], train: Train) -> Bool {
  every other in trains { other.time <= train.time or other.time - train.time > 180 }
}

// These travelers can catch no train, or none until after a last train that they'd usually make.
spec fn is_stranded(day: Day, trip: Trip, ride: Ride) -> Bool {
  group = day.groups.get(ride.group) else return false
  flow = day.flows.get(group.flow) else return false
  onward = flow.onward else return false
  sets_off = day.line.arrival_by_road(trip, ride.to) + day.margin
  (every train in onward.trains { train.time - sets_off < train.walk })
    or any last in onward.trains {
      is_last_train(onward.trains, last)
        and group.usual_end <= last.time
        and every train in onward.trains {
          train.time > last.time or train.time - sets_off < train.walk
        }
    }
}

pub spec fn stranded_on(day: Day, trip: Trip, rides: [Ride], group: Int) -> Int {
  rides.sum(ride => if ride.group == group and is_stranded(day, trip, ride) {
    ride.count
  } else {
    0
  })
}

// How much later than usual these travelers arrive, or leave on their onward train. It's none if
// they're too late for their last train.
pub fn extra_minutes(day: Day, trip: Trip, ride: Ride) -> Int? {
  // A night at the station is never passed off as a delay, whatever later trains are listed.
  claim if is_stranded(day, trip, ride) { result is none }

  usual_end = day.groups[ride.group].usual_end
  arrives = day.line.arrival(trip, ride.to)
  onward = day.flow_of(ride.group).onward else return arrives - usual_end
  train = try first_catchable(onward.trains, day.margin, arrives)
  if has_last_train(onward.trains, usual_end, train) { return none }
  train.time - usual_end
}

// Whether a last train leaves at `from` or later, but before `caught`, which is one of the trains.
fn has_last_train(trains: [Train], from: Int, caught: Train) -> Bool {
  claim if trains.has(caught) {
    result == any train in trains {
      from <= train.time < caught.time and is_last_train(trains, train)
    }
  }

  // The search asks about every ride, and this settles nearly all of them.
  if caught.time - from <= max_gap { return false }
  trains.any(train => {
    from <= train.time < caught.time
      and not trains.any(next => 0 < next.time - train.time <= max_gap)
  })
}

// How long these travelers stand at the stop before their bus leaves.
pub fn wait_minutes(day: Day, trip: Trip, ride: Ride) -> Int {
  day.line.departure(trip, ride.from) - ready_time(day.groups[ride.group].start, day.margin)
}

// How many of each group are seated, but get there too late for their last train.
pub fn missing_last_train(day: Day, runs: [Run]) -> List<Int> {
  claim result.size == day.groups.size
  claim every group, count in result {
    count >= runs.sum(run => stranded_on(day, run.trip, run.rides, group))
  }

  var counts = List.filled(day.groups.size, 0)
  for run in runs {
    for ride in run.rides {
      if extra_minutes(day, run.trip, ride) is none { counts[ride.group] += ride.count }
    }
  }

  counts
}
