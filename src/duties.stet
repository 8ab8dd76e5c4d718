// A duty is one bus's day: out of its depot, through its trips, and back.
import ./day { Bus, Day }
import ./line { Trip }
import ./roads { Place }

// New trips for one bus, in place of all that it has.
pub data Duty { bus: Size, trips: List<Trip> }

// The earliest that a bus which is free at `place` from `free_at` can leave on this trip. It may
// have to drive there empty, and then it stands for the turnaround.
fn earliest_start(day: Day, place: Place, free_at: Int, trip: Trip) -> Int {
  free_at + day.line.roads.minutes(place, day.line.origin(trip.direction)) + day.turnaround
}

// The earliest that the bus can leave on `trip` once it has driven the trips in `before`.
pub fn earliest_after(day: Day, bus: Bus, before: [Trip], trip: Trip) -> Int {
  last = before.last() else return earliest_start(day, bus.depot, bus.from, trip)
  earliest_start(day, day.line.terminus(last.direction), day.line.finish(last), trip)
}

// When the bus is back at its depot, if this is its last trip.
pub fn home_time(day: Day, bus: Bus, last: Trip) -> Int {
  day.line.finish(last) + day.line.roads.minutes(day.line.terminus(last.direction), bus.depot)
}

// There's time to drive from `place` to the trip's first stop, and to turn around there.
spec fn has_time(day: Day, place: Int, free_at: Int, trip: Trip) -> Bool {
  trip.leaves - free_at >= day.line.roads.time(place, day.line.first_stop(trip)) + day.turnaround
}

// The bus gets to trip number `at` in time, from its depot or from the end of the trip before.
spec fn reaches(day: Day, bus: Bus, trips: [Trip], at: Int) -> Bool {
  trip = trips.get(at) else return false
  previous = trips.get(at - 1) else return has_time(day, bus.depot, bus.from, trip)
  has_time(day, day.line.last_stop(previous), day.line.finish_by_road(previous), trip)
}

// The bus reaches each trip before it leaves, and is only away from its depot within its hours.
pub spec fn is_drivable(day: Day, bus: Bus, trips: [Trip]) -> Bool {
  line = day.line
  last = trips.last() else return true
  (every at in 0..trips.size { reaches(day, bus, trips, at) })
    and bus.until - line.finish_by_road(last) >= line.roads.time(line.last_stop(last), bus.depot)
}

pub fn can_drive(day: Day, bus: Bus, trips: [Trip]) -> Bool {
  claim result == is_drivable(day, bus, trips)

  for at, trip in trips {
    invariant every earlier in 0..at { reaches(day, bus, trips, earlier) }

    if trip.leaves < earliest_after(day, bus, trips[..at], trip) { return false }
  }

  last = trips.last() else return true
  home_time(day, bus, last) <= bus.until
}

// The minutes that the bus spends on its trips and on empty drives.
pub fn driving_minutes(day: Day, bus: Bus, trips: [Trip]) -> Int {
  var minutes = 0, place = bus.depot
  for trip in trips {
    minutes += day.line.roads.minutes(place, day.line.origin(trip.direction))
    minutes += day.line.finish(trip) - trip.leaves
    place = day.line.terminus(trip.direction)
  }

  minutes + day.line.roads.minutes(place, bus.depot)
}

// The position of the first trip that leaves at `time` or later.
pub fn first_from(trips: [Trip], time: Int) -> Size {
  trips.partition_point(trip => trip.leaves < time)
}

pub fn insert_in_order(edit trips: List<Trip>, trip: Trip) {
  trips.insert(first_from(trips, trip.leaves), trip)
}

// These trips and one more, in order of time.
pub fn with_trip(trips: [Trip], trip: Trip) -> List<Trip> {
  var all = copy trips
  insert_in_order(edit all, trip)
  all
}

pub fn overlaps(day: Day, a: Trip, b: Trip) -> Bool {
  a.leaves < day.line.finish(b) and b.leaves < day.line.finish(a)
}
