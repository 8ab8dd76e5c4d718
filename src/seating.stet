// Works out who gets a seat on which bus, and who is left waiting.
import ./connections { ready_time }
import ./day { Day, Headcount, Seats }
import ./line { Stop, Trip, direction_between }
import ./queues { Queues }

// Some or all of a group, seated on one bus.
pub data Ride { group: Size, from: Stop, to: Stop, count: Headcount }

// A trip with the bus that drives it, and the travelers on it.
pub data Run { bus: Size, trip: Trip, rides: List<Ride> = [] }

// The most travelers who are on the bus at once.
pub fn Run.most_on_board(self) -> Int {
  var most = 0
  for ride in @rides {
    leg = min(ride.from, ride.to)
    sharing = @rides.filter(other => min(other.from, other.to) <= leg < max(other.from, other.to))
    most = max(most, sharing.sum(other => other.count))
  }

  most
}

// `left_waiting` has a count for each of the day's groups.
pub data Seating { runs: List<Run>, left_waiting: List<Headcount> }

// Leg n is the road between stops n and n + 1, in either direction.
pub spec fn on_board(rides: [Ride], leg: Int) -> Int {
  rides.sum(ride => if ride.from <= leg < ride.to or ride.to <= leg < ride.from {
    ride.count
  } else {
    0
  })
}

pub spec fn seated_on(rides: [Ride], group: Int) -> Int {
  rides.sum(ride => if ride.group == group { ride.count } else { 0 })
}

// The trip goes the group's way, calls at both its stops, and leaves while it's waiting there.
pub spec fn suits(day: Day, trip: Trip, ride: Ride) -> Bool {
  group = day.groups.get(ride.group) else return false
  flow = day.flows.get(group.flow) else return false
  ready = match group.start {
    :off_train(train) => train.time + train.walk + day.margin
    :at_stop(time) => time
  }

  ride.from == flow.from
    and ride.to == flow.to
    and (trip.direction is :outbound) == (ride.from < ride.to)
    and day.line.serves(trip, ride.from)
    and day.line.serves(trip, ride.to)
    and ready <= day.line.departure_by_road(trip, ride.from) <= ready + day.max_wait
}

pub spec fn is_within_capacity(day: Day, run: Run) -> Bool {
  bus = day.buses.get(run.bus) else return false
  every leg in 0..day.line.stops.size - 1 { on_board(run.rides, leg) <= bus.seats }
}

// How many of the runs are this bus making this trip.
pub spec fn times_run(runs: [Run], bus: Int, trip: Trip) -> Int {
  runs.count(run => run.bus == bus and run.trip == trip)
}

pub spec fn counts_everyone(day: Day, seating: Seating) -> Bool {
  seating.left_waiting.size == day.groups.size and every at, group in day.groups {
    seating.runs.sum(run => seated_on(run.rides, at)) + seating.left_waiting[at] == group.count
  }
}

pub fn filling_order(day: Day, run: Run) -> (Int, Int, Int) {
  (day.line.finish(run.trip), Int(run.trip.service), run.bus)
}

// Fills the runs one after another. They should be in the order in which they reach the far end, so
// that travelers let a stopping bus go if an express with room for them will overtake it.
pub fn seat(day: Day, queues: Queues, timetable: [Run]) -> Seating {
  claim counts_everyone(day, result)
  claim every run in result.runs { is_within_capacity(day, run) }
  claim every run in result.runs {
    every ride in run.rides { suits(day, run.trip, ride) }
  }

  claim every bus: Size {
    every trip: Trip {
      times_run(result.runs, bus, trip) == times_run(timetable, bus, trip)
    }
  }

  claim result.runs.size == timetable.size
  claim every at, run in result.runs {
    run.bus == timetable[at].bus and run.trip == timetable[at].trip
  }

  var seating = Seating { runs: [], left_waiting: day.groups.map(group => group.count) }
  for run in timetable {
    rides = board(day, queues, run.trip, day.buses[run.bus].seats, edit seating.left_waiting)
    seating.runs.push(Run { bus: run.bus, trip: run.trip, rides })
  }

  seating
}

// Who would board one more run, out of those who are left waiting or on runs that fill after it.
pub fn rides_if_added(day: Day, queues: Queues, seating: Seating, added: Run) -> List<Ride> {
  order = filling_order(day, added)
  var waiting = copy seating.left_waiting
  for run in seating.runs {
    // Nobody could take either of two trips that leave more than the longest wait apart.
    if (run.trip.leaves - added.trip.leaves).abs() > day.max_wait { continue }
    if filling_order(day, run) < order { continue }
    for ride in run.rides { waiting[ride.group] += ride.count }
  }

  board(day, queues, added.trip, day.buses[added.bus].seats, edit waiting)
}

// Whether anyone who's left waiting could ride on this trip, if it had room.
pub fn meets_anyone_left(day: Day, queues: Queues, seating: Seating, trip: Trip) -> Bool {
  for stop in 0..day.line.stops.size {
    if not day.line.calls_at(trip, stop) { continue }
    leaves = day.line.departure(trip, stop)
    for queued in queues.between(stop, trip.direction, leaves - day.max_wait, leaves) {
      if seating.left_waiting[queued.group] > 0 and can_ride(day, trip, queued.group) {
        return true
      }
    }
  }

  false
}

// Takes on travelers at each stop of one trip, for as long as there are seats.
fn board(
  day: Day,
  queues: Queues,
  trip: Trip,
  seats: Seats,
  edit waiting: List<Headcount>,
) -> List<Ride> {
  claim waiting.size == (old waiting).size
  claim every group, left in waiting { seated_on(result, group) + left == (old waiting)[group] }
  claim every leg in 0..day.line.stops.size - 1 { on_board(result, leg) <= seats }
  claim every ride in result { suits(day, trip, ride) }

  var rides = List<Ride>(), free = List.filled(day.line.stops.size - 1, Headcount(seats))
  for position in 0..day.line.stops.size - 1 {
    invariant every leg, left in free { on_board(rides, leg) + left == seats }

    stop = day.line.stop_at(trip.direction, position)
    if not day.line.calls_at(trip, stop) { continue }
    leaves = day.line.departure(trip, stop)
    for queued in queues.between(stop, trip.direction, leaves - day.max_wait, leaves) {
      group = queued.group
      if waiting[group] == 0 or not can_ride(day, trip, group) { continue }
      flow = day.flow_of(group)
      count =
        take_seats(edit free, min(flow.from, flow.to), max(flow.from, flow.to), waiting[group])
      if count == 0 { continue }
      waiting[group] -= count
      rides.push(Ride { group, from: flow.from, to: flow.to, count })
    }
  }

  rides
}

fn can_ride(day: Day, trip: Trip, group: Size) -> Bool {
  flow = day.flow_of(group)
  ready = ready_time(day.groups[group].start, day.margin)
  direction_between(flow.from, flow.to) == trip.direction
    and day.line.calls_at(trip, flow.from)
    and day.line.calls_at(trip, flow.to)
    and ready <= day.line.departure(trip, flow.from) <= ready + day.max_wait
}

// Takes up to `wanted` of the seats that are free on every leg between two stops.
fn take_seats(edit free: List<Headcount>, low: Stop, high: Stop, wanted: Headcount) -> Headcount {
  claim result <= wanted and free.size == (old free).size
  claim every leg, left in free {
    left == (old free)[leg] - if low <= leg < high { result } else { 0 }
  }

  count = min(wanted, free[low..high].min() else panic("a journey has at least one leg"))
  for leg in low..high { free[leg] -= count }
  count
}
