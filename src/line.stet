// The closed stretch, and where and when a bus trip calls along it.
import ./clock { Minutes }
import ./roads { Roads }

// A stop's position on the line, which is also its number as a place on the roads.
pub type Stop = Size

// Outbound is from the first stop to the last.
pub type Direction = outbound | inbound

pub table Service | title: Str {
  express         | "Express"
  stopping        | "Stopping"
}

// A trip runs from one end of the line to the other. An express calls nowhere between them.
pub data Trip { direction: Direction, service: Service, leaves: Int }

pub type Stops = List<Text> where it.size >= 2, "must name at least the two ends"

// Minutes from the start of a trip to its arrival: at the far end for an express, and at each stop
// for a stopping bus.
data Timing { express: Int, stopping: List<Int> }

pub type Line {
  pub readonly stops: Stops,
  pub readonly roads: Roads,
  pub readonly dwell: Minutes,
  timings: List<Timing>,
}
  claim @timings.size == 2
  claim @timings[0].follows(@roads, @dwell, 0, @stops.size - 1)
  claim @timings[1].follows(@roads, @dwell, @stops.size - 1, 0)

// The spec functions below say where and when a trip calls, from the roads and the dwell alone.
// Other modules' claims use them, so that they share no arithmetic with the code that they check.

pub spec fn Line.first_stop(self, trip: Trip) -> Int {
  if trip.direction is :outbound { 0 } else { @stops.size - 1 }
}

pub spec fn Line.last_stop(self, trip: Trip) -> Int {
  if trip.direction is :outbound { @stops.size - 1 } else { 0 }
}

// A stopping bus drives from each stop to the next, and stands at all but `from` and `to`.
spec fn stopping_minutes(roads: Roads, dwell: Int, from: Int, to: Int) -> Int {
  decreases (to - from).abs()

  if from == to { return 0 }
  previous = if from < to { to - 1 } else { to + 1 }
  if previous == from { return roads.time(from, to) }
  stopping_minutes(roads, dwell, from, previous) + dwell + roads.time(previous, to)
}

pub spec fn Line.serves(self, trip: Trip, stop: Int) -> Bool {
  trip.service is :stopping or stop == 0 or stop == @stops.size - 1
}

pub spec fn Line.arrival_by_road(self, trip: Trip, stop: Int) -> Int {
  first = @first_stop(trip)
  if stop == first { return trip.leaves }
  trip.leaves + match trip.service {
    :express => @roads.time(first, @last_stop(trip))
    :stopping => stopping_minutes(@roads, @dwell, first, stop)
  }
}

pub spec fn Line.departure_by_road(self, trip: Trip, stop: Int) -> Int {
  @arrival_by_road(trip, stop) + if stop == 0 or stop == @stops.size - 1 { 0 } else { @dwell }
}

pub spec fn Line.finish_by_road(self, trip: Trip) -> Int {
  @arrival_by_road(trip, @last_stop(trip))
}

spec fn Timing.follows(self, roads: Roads, dwell: Int, from: Int, to: Int) -> Bool {
  @express == roads.time(from, to)
    and every stop, minutes in @stopping { minutes == stopping_minutes(roads, dwell, from, stop) }
}

// A stopping bus stands for `dwell` minutes at each stop between the ends.
pub fn Line.new(take stops: Stops, take roads: Roads, dwell: Minutes) -> Line {
  last = stops.size - 1
  timings: List<Timing> = [Timing(roads, dwell, 0, last), Timing(roads, dwell, last, 0)]
  Line { stops, roads, dwell, timings }
}

// The times from one end of the line to the other.
fn Timing.new(roads: Roads, dwell: Minutes, from: Stop, to: Stop) -> Timing {
  require from == 0 or to == 0
  claim result.follows(roads, dwell, from, to)

  legs = max(from, to)
  var stopping = List.filled(legs + 1, 0), stop = from, leaves = 0
  for leg in 0..legs {
    invariant stop == if from < to { from + leg } else { from - leg }
    invariant leaves
      == if leg == 0 { 0 } else { stopping_minutes(roads, dwell, from, stop) + dwell }
    invariant every passed in min(from, stop)..=max(from, stop) {
      stopping[passed] == stopping_minutes(roads, dwell, from, passed)
    }

    next = if from < to { stop + 1 } else { stop - 1 }
    stopping[next] = leaves + roads.minutes(stop, next)
    leaves = stopping[next] + dwell
    stop = next
  }

  Timing { express: roads.minutes(from, to), stopping }
}

pub fn direction_between(from: Stop, to: Stop) -> Direction {
  if from < to { :outbound } else { :inbound }
}

// The stop that is `position` stops after the origin.
pub fn Line.stop_at(self, direction: Direction, position: Size) -> Stop {
  require position < @stops.size

  match direction {
    :outbound => position
    :inbound => @stops.size - 1 - position
  }
}

pub fn Line.origin(self, direction: Direction) -> Stop { @stop_at(direction, 0) }

pub fn Line.terminus(self, direction: Direction) -> Stop { @stop_at(direction, @stops.size - 1) }

// With no stops between the ends, a stopping bus would be an express by another name.
pub fn Line.services(self) -> List<Service> {
  if @stops.size == 2 { [:express] } else { [:express, :stopping] }
}

pub fn Line.is_end(self, stop: Stop) -> Bool { stop == 0 or stop == @stops.size - 1 }

pub fn Line.calls_at(self, trip: Trip, stop: Stop) -> Bool {
  claim result == @serves(trip, stop)

  trip.service is :stopping or @is_end(stop)
}

// The trip's stops, in the order in which it reaches them.
pub fn Line.calls(self, trip: Trip) -> List<Stop> {
  stops = List.filled_by(@stops.size, position => @stop_at(trip.direction, position))
  stops.filter(stop => @calls_at(trip, stop))
}

// When the trip reaches one of its stops.
pub fn Line.arrival(self, trip: Trip, stop: Stop) -> Int {
  claim result == @arrival_by_road(trip, stop)

  if stop == @origin(trip.direction) { return trip.leaves }
  timing = @timings[Int(trip.direction)]
  match trip.service {
    :express => trip.leaves + timing.express
    :stopping => trip.leaves + timing.stopping[stop]
  }
}

// When the trip leaves one of its stops.
pub fn Line.departure(self, trip: Trip, stop: Stop) -> Int {
  claim result == @departure_by_road(trip, stop)

  if @is_end(stop) { @arrival(trip, stop) } else { @arrival(trip, stop) + @dwell }
}

// When the trip reaches the far end.
pub fn Line.finish(self, trip: Trip) -> Int {
  claim result == @finish_by_road(trip)

  @arrival(trip, @terminus(trip.direction))
}
