// Reads a day's file, looks up the names in it, and refuses one that contradicts itself.
import json
import ./clock { ClockTime, DayClock }
import ./day { Bus, Day, Flow, Group, Onward, ShiftRules, Train }
import ./day_file { BusEntry, DayFile, FlowEntry, ShiftsEntry, StopEntry }
import ./input_rules {
  are_roads_of, are_shift_rules_of, both_ways, expected_in, headcount, is_arrival_in, is_bus_of,
  is_departure_in, is_group_of,
}
import ./line { Line, Stop, Stops }
import ./long_numbers { with_range }
import ./roads { Place, Road, Roads, has_no_repeats }

pub data BadInput { message: Text }

fn bad(take message: Text) -> BadInput { BadInput { message } }

pub fn read_day(source: Str) -> Day {
  file = json.decode_strict<DayFile>(source) catch e { fail bad("{with_range(e)}") }
  build_day(file)
}

pub fn build_day(file: DayFile) -> Day {
  // The planner's claims are about a Day. These say that its numbers are the file's.
  claim if succeeds {
    result.clock == DayClock(file.date)
      and result.margin == file.margin
      and result.turnaround == file.turnaround
      and result.max_wait == file.max_wait
      and result.line.dwell == file.dwell
  }

  claim if succeeds { result.line.stops == file.stops.map(stop => stop.name) }
  claim if succeeds { result.line.stops.is_prefix_of(result.line.roads.names) }
  claim if succeeds { are_roads_of(file, result.line.roads) }
  claim if succeeds {
    are_shift_rules_of(file, result.line.stops, result.shift_rules)
  }

  claim if succeeds {
    result.buses.size == file.buses.size and every at, bus in result.buses {
      is_bus_of(file.buses[at], result.clock, result.line.roads, bus)
    }
  }

  claim if succeeds {
    every train in result.arrivals { is_arrival_in(file, result.clock, train) }
  }

  claim if succeeds {
    every train in result.departures { is_departure_in(file, result.clock, train) }
  }

  // Nobody is planned from the wrong stop, to the wrong one, or off the wrong train.
  claim if succeeds {
    every group in result.groups {
      any entry in file.travelers { is_group_of(entry, result, group) }
    }
  }

  // Nobody is lost or counted twice.
  claim if succeeds {
    headcount(result.groups) == file.travelers.sum(entry => expected_in(entry))
  }

  stops = Stops.of(file.stops.map(stop => stop.name))
    else fail bad("the stops have to include both ends of the closed stretch")
  refuse_repeats("stop", stops)
  refuse_repeats("bus", file.buses.map(bus => bus.name))
  roads = build_roads(file, stops)
  clock = DayClock(file.date)
  var day = Day {
    date: file.date,
    clock,
    buses: file.buses.map(entry => build_bus(entry, clock, roads)),
    line: Line(stops, roads, file.dwell),
    arrivals: [],
    departures: [],
    flows: [],
    groups: [],
    margin: file.margin,
    turnaround: file.turnaround,
    max_wait: file.max_wait,
    bus_minute_cost: file.bus_minute_cost,
    search_tries: file.search_tries,
    shift_rules: build_shift_rules(file, stops),
  }

  for station in 0..file.stops.size { add_trains(edit day, file, station) }
  day.arrivals.sort_by(train => train.time)
  day.departures.sort_by(train => train.time)
  for entry in file.travelers { add_travelers(edit day, entry) }
  day
}

fn refuse_repeats(kind: Str, names: [Text]) {
  var seen = Set<Text>()
  for name in names {
    if not seen.add(name) { fail bad("{kind} {name} is listed twice") }
  }
}

fn find_place(places: [Text], name: Str) -> Place {
  places.find_where(place => place == name)
    else fail bad("{name} has a road, but is neither a stop nor a bus's depot")
}

fn build_roads(file: DayFile, stops: [Text]) -> Roads {
  claim if succeeds { stops.is_prefix_of(result.names) }
  claim if succeeds { are_roads_of(file, result) }

  var places = copy stops
  for bus in file.buses { places.push_unique(bus.depot) }

  var roads = List<Road>(), joined = Set<(Place, Place)>()
  for at, entry in file.roads {
    invariant has_no_repeats(roads)
    invariant every road in roads {
      joined.has((min(road.from, road.to), max(road.from, road.to)))
    }

    invariant roads == file.roads[..at].flat_map(done => both_ways(places, done))

    from = find_place(places, entry.from)
    to = find_place(places, entry.to)
    if from == to { fail bad("a road leads from {entry.from} to itself") }
    if not joined.add((min(from, to), max(from, to))) {
      fail bad("the road between {entry.from} and {entry.to} is listed twice")
    }

    roads.push(Road { from, to, minutes: entry.minutes })
    roads.push(Road { from: to, to: from, minutes: entry.minutes_back else entry.minutes })
  }

  Roads(places, roads) catch e { fail bad("no roads lead from {e.from} to {e.to}") }
}

// Which of two hours is meant is never guessed, since a connection may depend on it.
fn find_minute(clock: DayClock, time: ClockTime) -> Int {
  claim if succeeds { clock.reading(result) == time }

  if clock.minute_of(time) is some(minute) { return minute }
  if time.season is not none {
    fail bad("{time} has a season, but that time doesn't come twice")
  }

  if clock is :forward(_) {
    fail bad("there's no {time} that night, as the clocks go forward")
  }

  fail bad("the clocks go back that night, so write {time} summer or {time} winter")
}

fn build_bus(entry: BusEntry, clock: DayClock, roads: Roads) -> Bus {
  claim if succeeds { is_bus_of(entry, clock, roads, result) }

  from = find_minute(clock, entry.from)
  until = find_minute(clock, entry.until)
  if until <= from {
    fail bad("the hours of bus {entry.name} have to end after they begin (1 at night is 25:00)")
  }

  Bus {
    name: entry.name,
    seats: entry.seats,
    depot: find_place(roads.names, entry.depot),
    from,
    until,
    drivers: entry.drivers else 1,
  }
}

fn build_shift_rules(file: DayFile, stops: Stops) -> ShiftRules? {
  claim if succeeds { are_shift_rules_of(file, stops, result) }

  entry = file.shifts else {
    bus = try file.buses.first_where(each => each.drivers is not none)
    fail bad("bus {bus.name} has drivers, but the file has no shifts")
  }

  var relief_at: List<Stop> = [0, stops.size - 1]
  if entry.relief_at is some(names) { relief_at = names.map(name => find_end(stops, name)) }
  ShiftRules {
    max_spell: entry.max_spell,
    break_minutes: entry.break_minutes,
    first_part: entry.first_part,
    max_shift: entry.max_shift,
    handover: entry.handover,
    relief_at,
    sign_on: entry.sign_on,
    sign_off: entry.sign_off,
  }
}

fn find_end(stops: Stops, name: Str) -> Stop {
  if name == stops[0] { return 0 }
  if name == stops[stops.size - 1] { return stops.size - 1 }
  fail bad("{name} is in relief_at, but isn't an end of the closed stretch")
}

fn add_trains(edit day: Day, file: DayFile, station: Stop) {
  claim every train in day.arrivals {
    (old day.arrivals).has(train) or is_arrival_in(file, day.clock, train)
  }

  claim every train in day.departures {
    (old day.departures).has(train) or is_departure_in(file, day.clock, train)
  }

  stop = file.stops[station]
  has_trains = not stop.arrivals.is_empty() or not stop.departures.is_empty()
  if has_trains and not day.line.is_end(station) {
    fail bad("{stop.name} has trains, but is inside the closed stretch")
  }

  refuse_repeats("at {stop.name}, the arrival of", stop.arrivals.map(entry => entry.train))
  for entry in stop.arrivals {
    day.arrivals.push(
      build_train(day.clock, stop, station, entry.train, entry.time, entry.platform, entry.from)
    )
  }

  for entry in stop.departures {
    day.departures.push(
      build_train(day.clock, stop, station, entry.train, entry.time, entry.platform, entry.to)
    )
  }
}

fn build_train(
  clock: DayClock,
  stop: StopEntry,
  station: Stop,
  name: Str,
  time: ClockTime,
  platform: Str,
  other_end: Str,
) -> Train {
  // A train has the walk of its own platform. No walk is ever guessed.
  claim if succeeds {
    stop.walks.get(platform) == result.walk and clock.reading(result.time) == time
  }

  walk = stop.walks.get(platform)
    else fail bad("{name} uses platform {platform} at {stop.name}, which has no walking time")
  Train { name, station, time: find_minute(clock, time), platform, walk, other_end }
}

fn find_stop(line: Line, name: Str) -> Stop {
  line.stops.find_where(stop => stop == name)
    else fail bad("{name} has travelers, but isn't a stop")
}

fn build_flow(day: Day, entry: FlowEntry) -> Flow {
  from = find_stop(day.line, entry.from)
  to = find_stop(day.line, entry.to)
  if from == to { fail bad("travelers go from {entry.from} to the same stop") }
  destination = entry.onward_to else return Flow { from, to, onward: none }
  trains = day.departures.filter(train => train.station == to and train.other_end == destination)
  Flow { from, to, onward: Onward { destination, trains } }
}

fn add_travelers(edit day: Day, entry: FlowEntry) {
  claim if succeeds {
    headcount(day.groups) == headcount(old day.groups) + expected_in(entry)
  }

  claim if succeeds { (old day.flows).is_prefix_of(day.flows) }
  claim if succeeds {
    every group in day.groups {
      (old day.groups).has(group) or is_group_of(entry, day, group)
    }
  }

  // Entries for the same journey, such as for its fast and its slow trains, share a flow.
  flow = build_flow(day, entry)
  at = day.flows.find(flow) else day.flows.size
  if at == day.flows.size { day.flows.push(flow) }

  for name, count in entry.off_trains {
    train = day.arrivals.first_where(each => each.station == flow.from and each.name == name)
      else fail bad("travelers come off {name}, which isn't an arrival at {entry.from}")
    if count == 0 { continue }
    usual_end = end_by_rail(day.clock, entry, flow, train.time)
    day.groups.push(Group { flow: at, count, start: :off_train(train), usual_end })
  }

  for time, count in entry.at_stop {
    if count == 0 { continue }
    minute = find_minute(day.clock, time)
    usual_end = end_by_rail(day.clock, entry, flow, minute)
    day.groups.push(Group { flow: at, count, start: :at_stop(minute), usual_end })
  }
}

// On a usual day the train runs through, so going on takes no time to change.
fn end_by_rail(clock: DayClock, entry: FlowEntry, flow: Flow, sets_out: Int) -> Int {
  arrives = sets_out + entry.rail_minutes
  onward = flow.onward else return arrives
  train = onward.trains.first_where(each => each.time >= arrives) else {
    travelers = "travelers who leave {entry.from} at {clock.reading(sets_out)}"
    fail bad("{travelers} have no train from {entry.to} to {onward.destination}, even by rail")
  }

  train.time
}
