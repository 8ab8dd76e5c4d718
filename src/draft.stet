// A plan that's being worked on. The planner may propose any change, and only those that the buses
// and their drivers can drive get in.
import ./day { Day }
import ./duties { Duty, can_drive, is_drivable }
import ./holds { bring_one_forward }
import ./line { Direction, Trip, direction_between }
import ./queues { Queues }
import ./roster { cut_into_shifts }
import ./score { Condition, Score, duty_cost, relief_cost, score_travelers }
import ./seating { Run, Seating, filling_order, seat, times_run }
import ./shift { Shift }
import ./work_rules { is_staffed }

// Travelers in one direction never affect those in the other, so each is scored by itself, and only
// when its timetable changes.
data OneWay { expected: Int, timetable: List<Run>, score: Score }

pub type Draft {
  pub readonly day: Day,
  pub readonly duties: List<List<Trip>>,   // one for each of the day's buses
  pub readonly shifts: List<List<Shift>>,  // for each bus, and all empty unless the day has rules
  pub readonly score: Score,
  queues: Queues,
  ways: List<OneWay>,
  fleet_cost: Int,
  forbids_holding_too_long: Bool = false,
}
  claim @duties.size == @day.buses.size
  claim every bus, trips in @duties { is_drivable(@day, @day.buses[bus], trips) }
  claim @shifts.size == @duties.size
  claim every bus, trips in @duties { is_staffed(@day, @day.buses[bus], trips, @shifts[bus]) }
  claim @ways.size == 2
  claim is_timetable_of(@duties, :outbound, @ways[0].timetable)
  claim is_timetable_of(@duties, :inbound, @ways[1].timetable)

// The timetable has a run for each of the duties' trips in that direction, and no others.
spec fn is_timetable_of(duties: [List<Trip>], direction: Direction, timetable: [Run]) -> Bool {
  every bus, trips in duties { has_runs_for(timetable, direction, bus, trips) }
}

spec fn has_runs_for(timetable: [Run], direction: Direction, bus: Int, trips: [Trip]) -> Bool {
  every trip: Trip {
    times_run(timetable, bus, trip)
      == if trip.direction == direction { trips.count_of(trip) } else { 0 }
  }
}

// The timetable is that of the duties as they would be after a change.
spec fn Draft.is_timetable_after(
  self,
  change: [Duty],
  direction: Direction,
  timetable: [Run],
) -> Bool {
  (every duty in change { has_runs_for(timetable, direction, duty.bus, duty.trips) })
    and every bus, trips in @duties {
      if change.all(duty => duty.bus != bus) { has_runs_for(timetable, direction, bus, trips) }
    }
}

pub spec fn names_each_bus_once(change: [Duty]) -> Bool {
  every at, duty in change {
    every earlier in 0..at { change[earlier].bus != duty.bus }
  }
}

// A draft with no trips.
pub fn Draft.new(take day: Day) -> Draft {
  ways = Direction.all.map(direction => {
    expected = expected_toward(day, direction)
    OneWay { expected, timetable: [], score: score_travelers(day, expected, []) }
  })

  Draft {
    duties: List.filled(day.buses.size, []),
    shifts: List.filled(day.buses.size, []),
    score: total_score(ways[0].score, ways[1].score, 0),
    queues: Queues(day),
    ways,
    fleet_cost: 0,
    day,
  }
}

fn expected_toward(day: Day, direction: Direction) -> Int {
  day.groups.sum(group => {
    flow = day.flows[group.flow]
    if direction_between(flow.from, flow.to) == direction { Int(group.count) } else { 0 }
  })
}

fn total_score(outbound: Score, inbound: Score, fleet_cost: Int) -> Score {
  Score {
    unserved: outbound.unserved + inbound.unserved,
    left_waiting: outbound.left_waiting + inbound.left_waiting,
    minutes: outbound.minutes + inbound.minutes + fleet_cost,
  }
}

// The runs in one direction as they would be after a change, in the order in which they're filled.
fn Draft.timetable_with(self, change: [Duty], direction: Direction) -> List<Run> {
  proved require names_each_bus_once(change)
  claim @is_timetable_after(change, direction, result)

  var timetable =
    @ways[Int(direction)].timetable.filter(run => change.all(duty => duty.bus != run.bus))
  for done, duty in change {
    invariant every at, changed in change {
      has_runs_for(timetable, direction, changed.bus, if at < done { changed.trips } else { [] })
    }

    invariant every bus, trips in @duties {
      if change.all(changed => changed.bus != bus) {
        has_runs_for(timetable, direction, bus, trips)
      }
    }

    spec before = timetable
    for at, trip in duty.trips {
      invariant has_runs_for(timetable, direction, duty.bus, duty.trips[..at])
      invariant every bus: Size {
        every other: Trip {
          if bus != duty.bus {
            times_run(timetable, bus, other) == times_run(before, bus, other)
          }
        }
      }

      if trip.direction != direction { continue }
      run = Run { bus: duty.bus, trip }
      order = filling_order(@day, run)
      timetable.insert(timetable.partition_point(other => filling_order(@day, other) < order), run)
    }
  }

  timetable
}

// One direction as it would be after a change.
fn Draft.way_with(self, change: [Duty], direction: Direction) -> OneWay {
  proved require names_each_bus_once(change)

  way = @ways[Int(direction)]
  timetable = @timetable_with(change, direction)
  score = if is_same_for_travelers(@day, timetable, way.timetable) {
    way.score
  } else {
    score_travelers(@day, way.expected, seat(@day, @queues, timetable).runs)
  }

  OneWay { expected: way.expected, timetable, score }
}

// Travelers can't tell two buses of the same size apart.
fn is_same_for_travelers(day: Day, a: [Run], b: [Run]) -> Bool {
  if a.size != b.size { return false }
  for at, run in a {
    if run.trip != b[at].trip or day.buses[run.bus].seats != day.buses[b[at].bus].seats {
      return false
    }
  }

  true
}

// None if the bus's drivers can't work the duty. It's empty if the day has no rules for shifts.
pub fn Draft.shifts_for(self, duty: Duty) -> List<Shift>? {
  require duty.bus < @day.buses.size
  claim if result is some(shifts) { is_staffed(@day, @day.buses[duty.bus], duty.trips, shifts) }

  rules = @day.shift_rules else return []
  cut_into_shifts(@day, rules, @day.buses[duty.bus], duty.trips)
}

// How much more the bus would cost with this duty and these shifts than it does now.
pub fn Draft.extra_cost(self, duty: Duty, shifts: [Shift]) -> Int {
  bus = @day.buses[duty.bus]
  now = duty_cost(@day, bus, @duties[duty.bus]) + relief_cost(@day, @shifts[duty.bus].size)
  duty_cost(@day, bus, duty.trips) + relief_cost(@day, shifts.size) - now
}

// Makes a change if the buses and their drivers can drive it, and the score would meet the
// condition. Returns whether it did.
pub fn Draft.try_change(edit self, take change: List<Duty>, condition: Condition) -> Bool {
  proved require names_each_bus_once(change)
  claim if result { condition.is_met(old @score, @score) } else { @score == old @score }

  outcome = @allowed_outcome(change, condition) else return false
  @store(outcome)
  true
}

// A change that has been staffed and scored, but not yet made.
data Outcome {
  change: List<Duty>,
  shifts: List<List<Shift>>,  // for each duty in the change
  outbound: OneWay,
  inbound: OneWay,
  fleet_cost: Int,
  score: Score,
}

spec fn can_be_worked(day: Day, change: [Duty], shifts: [List<Shift>]) -> Bool {
  shifts.size == change.size and every at, duty in change {
    duty.bus < day.buses.size
      and is_drivable(day, day.buses[duty.bus], duty.trips)
      and is_staffed(day, day.buses[duty.bus], duty.trips, shifts[at])
  }
}

// The draft would keep its claims if it stored this outcome.
spec fn Draft.can_store(self, outcome: Outcome) -> Bool {
  names_each_bus_once(outcome.change)
    and can_be_worked(@day, outcome.change, outcome.shifts)
    and @is_timetable_after(outcome.change, :outbound, outcome.outbound.timetable)
    and @is_timetable_after(outcome.change, :inbound, outcome.inbound.timetable)
}

// Once it's forbidden to hold a trip too long, the change grows to bring each such trip forward.
// It has to meet the condition at every step.
fn Draft.allowed_outcome(self, take change: List<Duty>, condition: Condition) -> Outcome? {
  proved require names_each_bus_once(change)
  claim if result is some(outcome) {
    @can_store(outcome) and condition.is_met(@score, outcome.score)
  }

  var outcome = try @outcome_of(change)
  while condition.is_met(@score, outcome.score) {
    mended = @mend_for(outcome) else return outcome
    outcome = try @outcome_of(with_duty(outcome.change, mended))
  }

  none
}

// None if a bus or its drivers can't work their part of the change.
fn Draft.outcome_of(self, take change: List<Duty>) -> Outcome? {
  proved require names_each_bus_once(change)
  claim if result is some(outcome) { @can_store(outcome) }

  shifts = try @staff(change)
  var fleet_cost = @fleet_cost
  for at, duty in change { fleet_cost += @extra_cost(duty, shifts[at]) }
  outbound = @way_with(change, :outbound)
  inbound = @way_with(change, :inbound)
  score = total_score(outbound.score, inbound.score, fleet_cost)
  Outcome { change, shifts, outbound, inbound, fleet_cost, score }
}

// The shifts for each duty, or none if a bus or its drivers can't work one.
fn Draft.staff(self, change: [Duty]) -> List<List<Shift>>? {
  claim if result is some(shifts) { can_be_worked(@day, change, shifts) }

  if not change.all(duty => can_drive(@day, @day.buses[duty.bus], duty.trips)) { return none }
  var shifts = List<List<Shift>>()
  for duty in change { shifts.push(try @shifts_for(duty)) }

  shifts
}

// A duty that brings forward a trip which the outcome holds too long, if that's forbidden.
fn Draft.mend_for(self, outcome: Outcome) -> Duty? {
  if not @forbids_holding_too_long or outcome.score.left_waiting == 0 { return none }
  var duties = copy @duties
  for duty in outcome.change { duties[duty.bus] = duty.trips }
  seating = seat(@day, @queues, outcome.outbound.timetable + outcome.inbound.timetable)
  bring_one_forward(@day, @queues, duties, seating)
}

fn Draft.store(edit self, take outcome: Outcome) {
  proved require @can_store(outcome)
  claim @score == (old outcome).score

  Outcome { change, shifts, outbound, inbound, fleet_cost, score } = take outcome
  for at, duty in change {
    invariant every changed in change[..at] { @duties[changed.bus] == changed.trips }
    invariant every bus, trips in @duties {
      if change[..at].all(changed => changed.bus != bus) { trips == (old @duties)[bus] }
    }

    @duties[duty.bus] = duty.trips
    @shifts[duty.bus] = shifts[at]
  }

  @ways = [outbound, inbound]
  @fleet_cost = fleet_cost
  @score = score
}

// The change with this duty too, in place of any that it has for the same bus.
fn with_duty(change: [Duty], duty: Duty) -> List<Duty> {
  claim if names_each_bus_once(change) { names_each_bus_once(result) }

  var duties = copy change
  match change.find_where(other => other.bus == duty.bus) {
    some(at) => duties[at] = duty
    none => duties.push(duty)
  }

  duties
}

// Brings forward each trip that's held too long, whatever that does to the score, and lets no later
// change hold one. It ends because trips only get earlier or fewer.
pub fn Draft.forbid_holding_too_long(edit self) {
  while bring_one_forward(@day, @queues, @duties, @seating()) is some(mended) {
    if not @try_change([mended], :any_score) {
      panic("a trip is only brought forward if its bus and drivers can work it")
    }
  }

  @forbids_holding_too_long = true
}

// Whether more travelers in this direction would get there, if the bus could work this duty.
pub fn Draft.gets_more_there(self, duty: Duty, direction: Direction) -> Bool {
  @way_with([duty], direction).score.unserved < @ways[Int(direction)].score.unserved
}

pub fn Draft.lets_someone_down(self, direction: Direction) -> Bool {
  @ways[Int(direction)].score.unserved > 0
}

// Who rides on which of the draft's trips.
pub fn Draft.seating(self) -> Seating {
  seat(@day, @queues, @ways[0].timetable + @ways[1].timetable)
}
