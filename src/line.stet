// The closed stretch, and where and when a bus trip calls along it.
import ./clock { Minutes }
import ./roads { Roads }

// A stop's position on the line, which is also its number as a place on the roads.
pub type Stop = Size

// Outbound is from the first stop to the last.
pub type Direction = outbound | inbound

pub table Service | title: Str {
  express         | "Express"
  stopping        | "Stopping"
}

// A trip runs from one end of the line to the other. An express calls nowhere between them.
pub data Trip { direction: Direction, service: Service, leaves: Int }

pub type Stops = List<Text> where it.size >= 2, "must name at least the two ends"

// Minutes from the start of a trip to its arrival: at the far end for an express, and at each stop
// for a stopping bus.
data Timing { express: Int, stopping: List<Int> }

pub type Line {
  pub readonly stops: Stops,
  pub readonly roads: Roads,
  pub readonly dwell: Minutes,
  timings: List<Timing>,
}

// A stopping bus stands for `dwell` minutes at each stop between the ends.
pub fn Line.new(take stops: Stops, roads: Roads, dwell: Minutes) -> Line {
  var line = Line { stops, roads, dwell, timings: [] }
  for direction in Direction.all {
    var stopping = List.filled(line.stops.size, 0), leaves = 0
    for position in 1..line.stops.size {
      stop = line.stop_at(direction, position)
      stopping[stop] = leaves + roads.minutes(line.stop_at(direction, position - 1), stop)
      leaves = stopping[stop] + dwell
    }

    express = roads.minutes(line.origin(direction), line.terminus(direction))
    line.timings.push(Timing { express, stopping })
  }

  line
}

pub fn direction_between(from: Stop, to: Stop) -> Direction {
  if from < to { :outbound } else { :inbound }
}

// The stop that is `position` stops after the origin.
pub fn Line.stop_at(self, direction: Direction, position: Size) -> Stop {
  require position < @stops.size

  match direction {
    :outbound => position
    :inbound => @stops.size - 1 - position
  }
}

pub fn Line.origin(self, direction: Direction) -> Stop { @stop_at(direction, 0) }

pub fn Line.terminus(self, direction: Direction) -> Stop { @stop_at(direction, @stops.size - 1) }

pub fn Line.is_end(self, stop: Stop) -> Bool { stop == 0 or stop == @stops.size - 1 }

pub fn Line.calls_at(self, trip: Trip, stop: Stop) -> Bool {
  trip.service is :stopping or @is_end(stop)
}

// The trip's stops, in the order in which it reaches them.
pub fn Line.calls(self, trip: Trip) -> List<Stop> {
  stops = List.filled_by(@stops.size, position => @stop_at(trip.direction, position))
  stops.filter(stop => @calls_at(trip, stop))
}

// When the trip reaches one of its stops.
pub fn Line.arrival(self, trip: Trip, stop: Stop) -> Int {
  if stop == @origin(trip.direction) { return trip.leaves }
  timing = @timings[Int(trip.direction)]
  match trip.service {
    :express => trip.leaves + timing.express
    :stopping => trip.leaves + timing.stopping[stop]
  }
}

// When the trip leaves one of its stops.
pub fn Line.departure(self, trip: Trip, stop: Stop) -> Int {
  if @is_end(stop) { @arrival(trip, stop) } else { @arrival(trip, stop) + @dwell }
}

// When the trip reaches the far end.
pub fn Line.finish(self, trip: Trip) -> Int { @arrival(trip, @terminus(trip.direction)) }
