import json
import ./clock { ClockTime }
import ./connections { ready_time }
import ./day_file { BusEntry, DayFile, FlowEntry, ShiftsEntry }
import ./duties { Duty }
import ./hold_model
import ./input { build_day }
import ./line { Direction, Service }
import ./model
import ./queues { Queues }
import ./random_days { random_file, random_file_with_empty_drives, random_file_with_shifts }
import ./samples {
  draft_with, express, long_line_with, plan_with, shuttle, small_file, stopping, turning_up,
}
import ./score { score_travelers }
import ./seating { filling_order, seat }
import ./shift_model

test "by the model's clock, no bus is ever late" (seed: u64) {
  file = random_file(seed)
  plan = plan_day(build_day(file))
  for at, bus in file.buses { expect model.is_never_late(file, bus, plan.duties[at]) }
}

test "by the model's rules, each bus's drivers can work its duty" (seed: u64) {
  file = random_file_with_shifts(seed)
  plan = plan_day(build_day(file))
  for at, bus in file.buses {
    expect shift_model.best_shifts(file, bus, plan.duties[at])?.size == plan.shifts[at].size
  }
}

fn expect_seated_as_in_model(file: DayFile, plan: Plan) {
  travelers = model.travel(file, plan.duties)
  journey_numbers = file.travelers.map(
    flow => Int(model.journeys(file).find(model.journey_of(flow)) else panic("it's listed"))
  )
  for run in plan.seating.runs {
    flows =
      run.rides.flat_map(ride => List.filled(ride.count, Int(plan.day.groups[ride.group].flow)))
    bus_trip = model.BusTrip { bus: run.bus, trip: run.trip }
    seated = travelers.filter(one => one.seated_on == bus_trip)
    expect flows.sorted() == seated.map(one => journey_numbers[one.flow]).sorted()
  }

  expect plan.seating.left_waiting.sum() == travelers.count(one => one.seated_on is none)
}

fn all_day_buses(count: Size, depot: Str) -> List<BusEntry> {
  List.filled_by(count, number => BusEntry {
    name: "Spare {number}",
    seats: 20,
    depot,
    from: ClockTime { minute: 0 },
    until: ClockTime { minute: 47 * 60 },
  })
}

test "each bus carries the travelers that the model seats on it" (seed: u64) {
  file = random_file(seed)
  expect_seated_as_in_model(file, plan_day(build_day(file)))
}

// The planner seldom makes a tie by itself.
test "buses that arrive in the same minute, or a minute apart, fill as in the model" {
  var file = json.decode_strict<DayFile>(small_file)
  file.buses.append(all_day_buses(1, "Aal"))

  // The stopping bus takes 26 minutes, so the express may leave after it, with it or before it.
  express_minutes = each(20, 26, 29)
  file.roads[2].minutes = express_minutes
  rival = express(490 + 26 - express_minutes + each(-1, 0, 1))
  var duties: List<List<Trip>> = [[rival], [rival]]
  duties.insert(each(0..3), [stopping(490)])
  expect_seated_as_in_model(file, plan_with(build_day(file), duties))
}

test "with buses to spare, everyone whom a bus can reach in time is seated" (seed: u64) {
  var file = random_file(seed)
  file.buses.append(all_day_buses(60, "S0"))

  // These limits leave room for any one trip, with the drives from and to the depot.
  file.shifts = each(none, ShiftsEntry { max_spell: 170, max_shift: 300 })
  plan = plan_day(build_day(file))
  for at, group in plan.day.groups {
    // A bus that sets out at midnight can pass any stop, either way, by three o'clock.
    if ready_time(group.start, file.margin) >= 180 { expect plan.seating.left_waiting[at] == 0 }
  }
}

// The sample's line, with both its buses kept at Aal.
fn day_for(travelers: List<FlowEntry>, search_tries: u32) -> Day {
  var file = DayFile { ..json.decode_strict<DayFile>(small_file), travelers, search_tries }
  file.buses[0].depot = "Aal"
  file.roads.retain(road => road.from != "Garage")
  build_day(file)
}

test "a bus that's freed when a spare trip is dropped fetches those who are left waiting" {
  day = day_for(
    [turning_up("Aal", "Berg", [(535, 45)]), turning_up("Berg", "Cuijk", [(530, 10)])],
    0,
  )
  expect plan_day(day).seating.left_waiting == [0, 0]
}

test "a bus that can't wait for those who are let down takes the crowd before them" {
  var day = day_for([turning_up("Aal", "Cuijk", [(480, 30), (500, 50)])], 0)
  day.buses[0].until = 540
  day.buses[1].until = 520
  var draft = draft_with(day, [[express(500)]])
  expect draft.seating().left_waiting == [0, 30]
  tidy(edit draft)
  expect draft.duties == [[express(500)], [express(480)]]
}

test "a trip is dropped if it only becomes spare when another leaves earlier" {
  day = day_for([turning_up("Cuijk", "Aal", [(560, 45), (545, 5)])], 0)
  expect plan_day(day).seating.runs.size == 1
}

test "the search doesn't trade one good trip for two that cost more" {
  day = day_for([turning_up("Aal", "Cuijk", [(515, 5), (485, 15)])], 200_000)
  expect plan_day(day).duties.flat_map(trips => trips) == [express(515)]
}

test "with no stops between the ends, every bus is an express" {
  var file = json.decode_strict<DayFile>(small_file)
  _ = file.stops.remove(1)
  file.roads.remove_range(0, 2)
  file.travelers = [
    turning_up("Aal", "Cuijk", [(480, 20), (495, 20), (540, 60), (600, 10), (610, 10)]),
  ]
  runs = plan_day(build_day(file)).seating.runs
  expect Set.of(runs.map(run => run.trip.service)).keys() == [Service.express]
}

// The trips that the long line's one bus is given.
fn planned_duty(file: DayFile) -> List<Trip> { plan_day(build_day(file)).duties[0] }

// Four groups of this size, who turn up just as this shuttle would leave.
fn shuttle_file(pauses: [Int], count: Int) -> DayFile {
  groups = shuttle(pauses).map(trip => (trip.leaves, count))
  DayFile { ..long_line_with([groups[0], groups[2]], [groups[1], groups[3]]), search_tries: 5000 }
}

test "two trips are delayed for the two parts of a break, if travelers won't wait for all of it" {
  file = DayFile { ..shuttle_file([10, 10, 10], 10), max_wait: 25 }
  expect planned_duty(file) == shuttle([15, 5, 30])
}

test "a trip is delayed for a break if that costs less than a change of driver" {
  (count, pauses) = each((19, [0, 10, 45]), (21, [0, 10, 30]))
  var file = shuttle_file([0, 10, 30], count)
  file.buses[0].drivers = 2
  file.shifts = ShiftsEntry { first_part: 45 }
  expect planned_duty(file) == shuttle(pauses)
}

test "a shift's first trip is delayed, so that its last one fits" {
  var file = DayFile { ..long_line_with([(480, 10)], [(945, 10)]), search_tries: 5000 }
  expect planned_duty(file) == shuttle([350]).map(trip => Trip { ..trip, leaves: trip.leaves + 20 })
}

test "a lone driver takes two later groups in place of an early one that's larger than either" {
  file = DayFile { ..long_line_with([(480, 30), (1200, 20)], [(1300, 20)]), search_tries: 5000 }
  expect plan_day(build_day(file)).seating.left_waiting == [30, 0, 0]
}

test "a shift's first trip is delayed, so that signing on and off fits" {
  var file = DayFile { ..long_line_with([(480, 10)], [(920, 10)]), search_tries: 5000 }
  file.shifts = ShiftsEntry { sign_on: 15, sign_off: 10 }
  expect planned_duty(file) == shuttle([325]).map(trip => Trip { ..trip, leaves: trip.leaves + 20 })
}

test "if one driver has no time to sign both on and off, it takes two, or travelers wait" {
  (drivers, left_waiting) = each((1, 20), (2, 0))
  var file = DayFile { ..long_line_with([(480, 10)], [(600, 10)]), search_tries: 5000 }
  file.shifts = ShiftsEntry { sign_on: 200, sign_off: 200 }
  file.buses[0].drivers = drivers
  expect plan_day(build_day(file)).seating.left_waiting.sum() == left_waiting
}

test "another bus is sent if no driver of the first can go" {
  var file = DayFile { ..shuttle_file([0, 0, 0], 10), max_wait: 0 }
  file.buses.push(BusEntry { ..file.buses[0], name: "102" })
  plan = plan_day(build_day(file))
  expect plan.seating.left_waiting.sum() == 0 and plan.shifts.all(shifts => shifts.size == 1)
}

fn trips_at(leaves: Int) -> List<Trip> {
  Direction.all.flat_map(direction => Service.all.map(service => Trip {
    direction,
    service,
    leaves,
  }))
}

// The search hides much of what the passes after it would miss.
fn with_and_without_search(seed: u64) -> DayFile {
  file = each(random_file(seed), random_file_with_shifts(seed))
  DayFile { ..file, search_tries: each(file.search_tries, 0) }
}

test "by the model's rules, no trip is held too long" (seed: u64) {
  file = with_and_without_search(seed)
  expect hold_model.held_too_long(file, plan_day(build_day(file)).duties) == []
}

test "no bus is free for a trip that would let fewer travelers down" (seed: u64) {
  file = with_and_without_search(seed)
  plan = plan_day(build_day(file))
  var draft = draft_with(plan.day, plan.duties)
  draft.forbid_holding_too_long()
  for bus, entry in file.buses {
    for leaves in entry.from.minute..entry.until.minute {
      for trip in trips_at(leaves) {
        trips = (plan.duties[bus] + [trip]).sorted_by(one => one.leaves)
        expect not draft.try_change([Duty { bus, trips }], :serves_better)
      }
    }
  }
}

// Every trip that could run in place of one of the bus's empty drives between the ends.
fn trips_for_nobody(day: Day, bus: Size, trips: [Trip]) -> List<Trip> {
  line = day.line
  depot = day.buses[bus].depot
  var found = List<Trip>()
  for gap in 0..=trips.size {
    (from, free) = trips.get(gap - 1)
        .map(last => (line.terminus(last.direction), line.finish(last)))
      else (depot, day.buses[bus].from)
    (to, due) = trips.get(gap).map(next => (line.origin(next.direction), next.leaves))
      else (depot, day.buses[bus].until)
    if due < free { return [] }
    for leaves in free..due {
      found.append(trips_at(leaves).filter(trip => {
        line.origin(trip.direction) == from and line.terminus(trip.direction) == to
      }))
    }
  }

  found
}

// How many wouldn't get there if the plan had one more run, whether or not its bus could make it.
fn unserved_with(plan: Plan, queues: Queues, added: Run) -> Int {
  day = plan.day
  runs = (plan.seating.runs + [added]).sorted_by(run => filling_order(day, run))
  score_travelers(day, day.groups.sum(group => group.count), seat(day, queues, runs).runs).unserved
}

test "no trip for nobody would let a bus get more travelers there" (seed: u64) {
  set_time_limit(120s)
  file = each(random_file_with_empty_drives(seed), random_file(seed))
  plan = plan_day(build_day(file))
  queues = Queues(plan.day)
  var draft = draft_with(plan.day, plan.duties)
  draft.forbid_holding_too_long()
  for bus, entry in file.buses {
    for leaves in entry.from.minute..entry.until.minute {
      for trip in trips_at(leaves) {
        if unserved_with(plan, queues, Run { bus, trip }) >= draft.score.unserved { continue }
        one_more = (plan.duties[bus] + [trip]).sorted_by(one => one.leaves)
        for empty in trips_for_nobody(plan.day, bus, one_more) {
          trips = (one_more + [empty]).sorted_by(one => one.leaves)
          expect not draft.try_change([Duty { bus, trips }], :gets_more_there)
        }
      }
    }
  }
}

test "every trip is worth running, and none would be better a minute earlier" (seed: u64) {
  plan = plan_day(build_day(with_and_without_search(seed)))
  var draft = draft_with(plan.day, plan.duties)
  draft.forbid_holding_too_long()
  for bus, trips in plan.duties {
    for at in 0..trips.size {
      var shorter = copy trips, earlier = copy trips
      _ = shorter.remove(at)
      earlier[at].leaves -= 1
      expect not draft.try_change([Duty { bus, trips: shorter }], :no_worse)
      expect not draft.try_change([Duty { bus, trips: earlier }], :better)
    }
  }
}
