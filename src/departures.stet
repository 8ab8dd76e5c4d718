// What a stop's poster advertises: each departure, and the trains that it connects with.
import ./connections { can_catch, ready_after }
import ./day { Day, Train }
import ./line { Direction, Stop, Trip }
import ./plan { Plan }

// Buses that make the same trip together are one departure.
pub data Departure { trip: Trip, buses: Size, from_trains: List<Train>, onward_trains: List<Train> }

// The train really arrives at this stop, and the bus leaves after the full walk and margin.
spec fn connects_from(day: Day, train: Train, trip: Trip, stop: Stop) -> Bool {
  day.arrivals.has(train)
    and train.station == stop
    and day.line.departure_by_road(trip, stop) - train.time >= train.walk + day.margin
}

// The train really leaves from where the bus ends, after the full walk and margin.
spec fn connects_to(day: Day, trip: Trip, train: Train) -> Bool {
  day.departures.has(train)
    and train.station == day.line.last_stop(trip)
    and train.time - day.line.finish_by_road(trip) >= train.walk + day.margin
}

// The same departure isn't listed at any platform with a shorter walk.
spec fn is_at_nearest_platform(day: Day, train: Train) -> Bool {
  every other in day.departures {
    if other.station == train.station
        and other.name == train.name
        and other.time == train.time
        and other.other_end == train.other_end {
      other.walk >= train.walk
    }
  }
}

// The departures from a stop in one direction, in order of time.
pub fn departures_from(plan: Plan, stop: Stop, direction: Direction) -> List<Departure> {
  // A connection is advertised only if it allows the full walking time and margin.
  claim every departure in result {
    every train in departure.from_trains { connects_from(plan.day, train, departure.trip, stop) }
  }

  claim every departure in result {
    every train in departure.onward_trains { connects_to(plan.day, departure.trip, train) }
  }

  // Nobody is sent further than they have to walk.
  claim every departure in result {
    every train in departure.onward_trains { is_at_nearest_platform(plan.day, train) }
  }

  // Nobody is sent to wait for a bus that won't come, and no bus that calls is left out.
  claim every departure in result {
    departure.trip.direction == direction
      and plan.day.line.serves(departure.trip, stop)
      and any duty in plan.duties { duty.has(departure.trip) }
  }

  claim every duty in plan.duties {
    every trip in duty {
      if trip.direction == direction and plan.day.line.serves(trip, stop) {
        any departure in result { departure.trip == trip }
      }
    }
  }

  day = plan.day
  trips = trips_from(plan, stop, direction)
  var departures = List<Departure>()
  convoys = trips.chunks_by(trip => trip)
  prove every trip in trips {
    any together in convoys { together.has(trip) }
  }

  prove every trip in trips {
    any together in convoys { together[0] == trip }
  }

  for at, together in convoys {
    invariant departures.size == at
    invariant every done in 0..at { departures[done].trip == convoys[done][0] }

    trip = together[0]
    previous = departures.last_where(earlier => is_as_good(day, earlier.trip, trip))?.trip
    departures.push(Departure {
      trip,
      buses: together.size,
      from_trains: feeders(day, trip, stop, previous),
      onward_trains: onward_trains(day, trip),
    })
  }

  prove every trip in trips {
    any departure in departures { departure.trip == trip }
  }

  departures
}

// Every bus's trips that call at a stop in one direction, in order of time.
fn trips_from(plan: Plan, stop: Stop, direction: Direction) -> List<Trip> {
  claim every duty in plan.duties {
    every trip in duty {
      if trip.direction == direction and plan.day.line.serves(trip, stop) { result.has(trip) }
    }
  }

  var trips = plan.duties.flat_map(duty => duty)
  trips.retain(trip => trip.direction == direction and plan.day.line.calls_at(trip, stop))
  trips.sort_by(trip => (trip.leaves, Int(trip.service)))
  trips
}

// Whether the earlier trip gets to all of the later one's stops, and no later.
fn is_as_good(day: Day, earlier: Trip, later: Trip) -> Bool {
  (earlier.service is :stopping or later.service is :express)
    and day.line.finish(earlier) <= day.line.finish(later)
}

// The trains that connect with this bus within the longest wait, and not with the previous one.
fn feeders(day: Day, trip: Trip, stop: Stop, previous: Trip?) -> List<Train> {
  claim every train in result { connects_from(day, train, trip, stop) }

  leaves = day.line.departure(trip, stop)
  var earliest = leaves - day.max_wait
  if previous is some(earlier) {
    earliest = max(earliest, day.line.departure(earlier, stop) + 1)
  }

  day.arrivals.filter(
    train => train.station == stop and earliest <= ready_after(train, day.margin) <= leaves
  )
}

// For each destination, the first train that can be caught at the end of the trip.
fn onward_trains(day: Day, trip: Trip) -> List<Train> {
  claim every train in result { connects_to(day, trip, train) }
  claim every train in result { is_at_nearest_platform(day, train) }

  terminus = day.line.terminus(trip.direction)
  arrives = day.line.finish(trip)
  var trains = List<Train>()
  for train in day.departures {
    if train.station != terminus or not can_catch(train, day.margin, arrives) { continue }
    if trains.all(earlier => earlier.other_end != train.other_end) {
      trains.push(at_nearest_platform(day, train))
    }
  }

  trains
}

// A departure may be listed at several platforms. Among equal walks, this is the first listed.
fn at_nearest_platform(day: Day, train: Train) -> Train {
  listings = day.departures.filter(other => {
    other.time == train.time
      and other.station == train.station
      and other.name == train.name
      and other.other_end == train.other_end
  })

  listings.min_by(listing => listing.walk) else panic("the train is one of the day's departures")
}
