// A slow, plain reading of the rules in README.md. It works from the file's own names and numbers,
// one traveler at a time, and calls none of the planner's code.
import ./day_file { BusEntry, DayFile, FlowEntry }
import ./line { Trip }

pub fn road_minutes(file: DayFile, from: Str, to: Str) -> Int {
  var roads = List<(Text, Text, Int)>()
  for road in file.roads {
    roads.push((road.from, road.to, road.minutes))
    roads.push((road.to, road.from, road.minutes_back else road.minutes))
  }

  if roads.first_where(road => road.0 == from and road.1 == to) is some(given) { return given.2 }

  var best = Map<Text, Int>()
  best[from] = 0
  for _ in file.roads {
    for (start, end, minutes) in roads {
      total = minutes + (best.get(start) else continue)
      best[end] = min(total, best.get(end) else total)
    }
  }

  best[to]
}

pub data Call { stop: Text, arrives: Int, leaves: Int }

pub fn calls(file: DayFile, trip: Trip) -> List<Call> {
  var stops = file.stops.map(stop => Text(stop.name))
  if trip.service is :express { stops.remove_range(1, stops.size - 1) }
  if trip.direction is :inbound { stops.reverse() }
  var made: List<Call> = [Call { stop: stops[0], arrives: trip.leaves, leaves: trip.leaves }]
  for at in 1..stops.size {
    arrives = made[at - 1].leaves + road_minutes(file, stops[at - 1], stops[at])
    made.push(Call { stop: stops[at], arrives, leaves: arrives + file.dwell })
  }

  made
}

// Follows a bus through its day.
pub fn is_never_late(file: DayFile, bus: BusEntry, trips: [Trip]) -> Bool {
  var place = Text(bus.depot), now = bus.from.minute
  for trip in trips {
    stops = calls(file, trip)
    if now + road_minutes(file, place, stops[0].stop) + file.turnaround > trip.leaves {
      return false
    }

    place = stops[stops.size - 1].stop
    now = stops[stops.size - 1].arrives
  }

  now + road_minutes(file, place, bus.depot) <= bus.until.minute
}

// `bus` is a position in the file's buses.
pub data BusTrip { bus: Int, trip: Trip }

// `flow` is a position in the file's travelers.
pub data Traveler { flow: Int, sets_out: Int, ready: Int, seated_on: BusTrip? = none }

// In the order in which they queue.
fn everyone(file: DayFile) -> List<Traveler> {
  var travelers = List<Traveler>()
  for flow, entry in file.travelers {
    stop = file.stops[position(file, entry.from)]
    for name, count in entry.off_trains {
      train = stop.arrivals.filter(arrival => arrival.train == name)[0]
      ready = train.time.minute + stop.walks[train.platform] + file.margin
      travelers.grow_by(count, Traveler { flow, sets_out: train.time.minute, ready })
    }

    for time, count in entry.at_stop {
      travelers.grow_by(count, Traveler { flow, sets_out: time.minute, ready: time.minute })
    }
  }

  travelers.sorted_by(traveler => {
    entry = file.travelers[traveler.flow]
    (traveler.ready, (position(file, entry.to) - position(file, entry.from)).abs())
  })
}

pub fn position(file: DayFile, stop: Str) -> Int {
  file.stops.find_where(entry => entry.name == stop) else panic("it's one of the stops")
}

// Travelers take the bus that gets there first, then an express, then the first in the file.
fn in_order_of_choice(file: DayFile, duties: [List<Trip>]) -> List<BusTrip> {
  var choices = List<BusTrip>()
  for bus, trips in duties { choices.append(trips.map(trip => BusTrip { bus, trip })) }
  choices.sorted_by(choice => {
    (calls(file, choice.trip).reversed()[0].arrives, choice.trip.service is :stopping, choice.bus)
  })
}

// Drives each bus's trips, and says which of them each traveler ends up on.
pub fn travel(file: DayFile, duties: [List<Trip>]) -> List<Traveler> {
  var travelers = everyone(file)
  for choice in in_order_of_choice(file, duties) {
    stops = calls(file, choice.trip)
    var going_to = List<Text>()
    for at, call in stops {
      going_to.retain(stop => stop != call.stop)
      for edit traveler in travelers {
        entry = file.travelers[traveler.flow]
        is_here = traveler.seated_on is none
          and entry.from == call.stop
          and 0 <= call.leaves - traveler.ready <= file.max_wait
        if is_here
            and going_to.size < file.buses[choice.bus].seats
            and stops[at + 1..].any(later => later.stop == entry.to) {
          traveler.seated_on = choice
          going_to.push(entry.to)
        }
      }
    }
  }

  travelers
}

// None if the traveler misses the last train.
pub fn extra_minutes(file: DayFile, traveler: Traveler, trip: Trip) -> Int? {
  entry = file.travelers[traveler.flow]
  by_rail = traveler.sets_out + entry.rail_minutes
  by_bus = calls(file, trip).filter(call => call.stop == entry.to)[0].arrives
  destination = entry.onward_to else return by_bus - by_rail
  station = file.stops[position(file, entry.to)]
  trains = station.departures.filter(train => train.to == destination)
  times = trains.map(train => train.time.minute).sorted()
  usual = try times.first_where(time => time >= by_rail)
  in_reach = trains.filter(
    train => train.time.minute >= by_bus + station.walks[train.platform] + file.margin
  )
  caught = try in_reach.map(train => train.time.minute).min()
  for at in 1..times.size {
    if times[at] - times[at - 1] > 180 and usual <= times[at - 1] < caught { return none }
  }

  caught - usual
}

// What a traveler looks up on a page. Several of the file's flows may be the same journey.
pub data Journey { from: Text, to: Text, destination: Text }

pub fn journey_of(flow: FlowEntry) -> Journey {
  via = flow.onward_to.map(onward => "{onward} via ") else ""
  Journey { from: flow.from, to: flow.to, destination: via + flow.to }
}

pub fn journeys(file: DayFile) -> List<Journey> { Set.of(file.travelers.map(journey_of)).keys() }
