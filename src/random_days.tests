// Small, crowded days with odd roads and too few buses, made from a seed.
import random
import time
import ./clock { ClockTime }
import ./day_file {
  ArrivalEntry, BusEntry, DayFile, DepartureEntry, FlowEntry, RoadEntry, ShiftsEntry, StopEntry,
}

// Everyone travels in the few hours after `start`.
type Maker { rng: random.Rng, start: Int }

pub fn random_file(seed: u64) -> DayFile {
  var maker = Maker { rng: random.new(seed), start: 0 }
  maker.start = [0, 8 * 60, 22 * 60][maker.rng.below(3)]
  last = maker.rng.between(1, 4)
  var file = DayFile {
    date: time.Date.of(2027, 3, 13) else panic("that's a date"),
    stops: List.filled_by(last + 1, at => {
      if at == 0 or at == last { maker.end_station(at) } else { StopEntry { name: "S{at}" } }
    }),
    roads: maker.roads(last),
    buses: List.filled_by(maker.rng.below(7), number => maker.bus(number, last)),
    travelers: List.filled_by(maker.rng.below(8), _ => maker.flow(last)),
    margin: maker.rng.below(5),
    turnaround: maker.rng.below(6),
    dwell: maker.rng.below(3),
    max_wait: maker.rng.below(6) * 10,
    bus_minute_cost: maker.rng.below(3) * 10,
    search_tries: u32(maker.rng.below(3) * 500),
  }

  if not file.buses.is_empty() and maker.rng.chance(0.5) { maker.add_garage(edit file) }
  for end in [0, last] {
    if maker.rng.chance(0.5) { maker.add_gaps(edit file.stops[end].departures) }
    if maker.rng.chance(0.5) { maker.repeat_departures(edit file.stops[end]) }
  }

  file
}

// The same day, with limits so short that a few trips reach them. Round numbers make ties common.
pub fn random_file_with_shifts(seed: u64) -> DayFile {
  var file = random_file(seed), rng = random.new(~seed)
  var shifts = ShiftsEntry {
    max_spell: rng.between(4, 18) * 5,
    break_minutes: rng.between(1, 6) * 5,
    first_part: rng.between(1, 3) * 5,
    max_shift: rng.between(8, 40) * 5,
    handover: rng.below(4) * 5,
  }

  ends = [file.stops[0].name, file.stops[file.stops.size - 1].name]
  if rng.chance(0.5) { shifts.relief_at = ends.filter(_ => rng.chance(0.7)) }
  for edit bus in file.buses {
    if rng.chance(0.7) { bus.drivers = rng.between(1, 4) }
  }

  if rng.chance(0.5) { shifts.sign_on = rng.between(1, 4) * 5 }
  if rng.chance(0.5) { shifts.sign_off = rng.between(1, 4) * 5 }
  DayFile { ..file, shifts }
}

// The same day again, with one or two buses that have drivers to spare but few chances to change
// them. Travelers mostly go one way, so the buses drive back empty.
pub fn random_file_with_empty_drives(seed: u64) -> DayFile {
  var file = random_file_with_shifts(seed), rng = random.new(seed ^ 1)
  file.buses.truncate(rng.between(1, 2))
  for edit bus in file.buses { bus.drivers = rng.between(2, 3) }
  file.travelers.retain(flow => flow.from < flow.to or rng.chance(0.2))
  if edit file.shifts is some(shifts) {
    shifts.max_shift = rng.between(6, 20) * 5
    if rng.chance(0.5) { shifts.relief_at = [file.stops[file.stops.size - 1].name] }
  }

  file
}

// Moves the first bus to a depot off the line. Its roads may make a shortcut between two stops.
fn Maker.add_garage(edit self, edit file: DayFile) {
  file.buses[0].depot = "Garage"
  nearest = @rng.below(file.stops.size)
  for at, stop in file.stops {
    if at != nearest and @rng.chance(0.5) { continue }
    file.roads.push(RoadEntry {
      from: "Garage",
      to: stop.name,
      minutes: @rng.between(1, 20),
      minutes_back: @rng.between(1, 20),
    })
  }
}

// Adds trains after gaps that are just too short to make a last train, just long enough, or a whole
// night. The first gap may come so early that it's before some travelers' usual train.
fn Maker.add_gaps(edit self, edit departures: List<DepartureEntry>) {
  if @rng.chance(0.5) { departures[0].time = @time(0, 140) }
  var train = departures.filter(each => each.to == "Far").sorted_by(each => -each.time.minute)[0]
  for number in 0..@rng.between(1, 2) {
    train.train = "N{number}"
    train.time.minute += [180, 181, 450][@rng.below(3)]
    departures.push(train)
  }
}

// Lists some departures again, at a platform that may be nearer, as near or further. A few of the
// copies get another name, time or destination, and so aren't the same departure.
fn Maker.repeat_departures(edit self, edit stop: StopEntry) {
  stop.walks["2"] = @rng.below(4)
  for _ in 0..6 {
    var train = stop.departures[@rng.below(stop.departures.size)]
    train.platform = "{@rng.below(3)}"
    match @rng.below(8) {
      0 => train.train = "Other"
      1 => train.time.minute += 1
      2 => train.to = "Near"
      else => {}
    }

    stop.departures.insert(@rng.between(0, stop.departures.size), train)
  }
}

fn Maker.time(edit self, earliest: Int, latest: Int) -> ClockTime {
  ClockTime { minute: @start + @rng.between(earliest, latest) }
}

// The last train is late enough for every journey by rail, though not always for one by bus.
fn Maker.end_station(edit self, at: Int) -> StopEntry {
  StopEntry {
    name: "S{at}",
    walks: Map.of_pairs([("0", @rng.below(4)), ("1", @rng.below(12))]),
    arrivals: List.filled_by(4, number => ArrivalEntry {
      train: "A{number}",
      time: @time(0, 120),
      platform: "{@rng.below(2)}",
      from: "Far",
    }),
    departures: List.filled_by(6, number => DepartureEntry {
      train: "D{number}",
      time: if number == 0 { @time(140, 200) } else { @time(0, 160) },
      platform: "{@rng.below(2)}",
      to: if number < 4 { "Far" } else { "Near" },
    }),
  }
}

fn Maker.roads(edit self, last: Int) -> List<RoadEntry> {
  var roads = List<RoadEntry>()
  for from in 0..last {
    for to in from + 1..=last {
      if to > from + 1 and @rng.chance(0.5) { continue }
      var road = RoadEntry { from: "S{from}", to: "S{to}", minutes: @rng.between(1, 20) }
      if @rng.chance(0.5) { road.minutes_back = @rng.between(1, 20) }
      roads.push(road)
    }
  }

  roads
}

fn Maker.bus(edit self, number: Int, last: Int) -> BusEntry {
  BusEntry {
    name: "B{number}",
    seats: @rng.between(1, 4) * 5,
    depot: "S{@rng.between(0, last)}",
    from: @time(0, 40),
    until: @time(80, 300),
  }
}

fn Maker.flow(edit self, last: Int) -> FlowEntry {
  from = @rng.between(0, last)
  to = (from + @rng.between(1, last)) % (last + 1)
  var flow = FlowEntry { from: "S{from}", to: "S{to}", rail_minutes: @rng.between(1, 20) }
  if (to == 0 or to == last) and @rng.chance(0.5) { flow.onward_to = "Far" }
  for _ in 0..@rng.below(4) { flow.at_stop[@time(0, 120)] = @rng.below(12) }
  if from == 0 or from == last {
    for _ in 0..@rng.below(4) { flow.off_trains["A{@rng.below(4)}"] = @rng.below(40) }
  }

  flow
}
