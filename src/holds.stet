// Finds trips that are held too long. Such a trip could leave earlier, with everyone whom it now
// carries ready for it, and would then carry someone who's now left waiting.
import ./day { Bus, Day }
import ./duties { Duty, with_trip }
import ./journeys { wait_minutes }
import ./line { Trip }
import ./queues { Queues }
import ./roster { can_work }
import ./seating { Ride, Run, Seating, meets_anyone_left, rides_if_added }

// A bus's duty with a trip that's held too long brought forward, or none if there's no such trip.
// `seating` has to be that of these duties.
pub fn bring_one_forward(
  day: Day,
  queues: Queues,
  duties: [List<Trip>],
  seating: Seating,
) -> Duty? {
  for run in seating.runs {
    bus = day.buses[run.bus]
    shortest_wait = run.rides.map(ride => wait_minutes(day, run.trip, ride)).min()
    for leaves in (shortest_wait.map(wait => run.trip.leaves - wait)
        else bus.from)..run.trip.leaves {
      earlier = Trip { ..run.trip, leaves }
      if not meets_anyone_left(day, queues, seating, earlier) { continue }
      rides = rides_if_added(day, queues, seating, Run { bus: run.bus, trip: earlier })
      if not rides.any(ride => has_anyone_left(seating, run, ride)) { continue }
      return Duty {
        bus: run.bus,
        trips: moved(day, duties[run.bus], seating, run, earlier) else continue,
      }
    }
  }

  none
}

// Those in a group are alike, so a ride has someone who's now left waiting if it takes more of
// their group than the run does.
fn has_anyone_left(seating: Seating, run: Run, ride: Ride) -> Bool {
  seating.left_waiting[ride.group] > 0
    and ride.count > run.rides.filter(now => now.group == ride.group).sum(now => now.count)
}

// The bus's trips with `earlier` in place of the run's, if it and its drivers can work them.
fn moved(day: Day, trips: [Trip], seating: Seating, run: Run, earlier: Trip) -> List<Trip>? {
  bus = day.buses[run.bus]
  changed = with_trip(trips.filter(trip => trip != run.trip), earlier)
  if can_work(day, bus, changed) { return changed }

  // A trip that nobody needs gives way, or the search could add one just to make the bus late.
  for spare in seating.runs {
    if spare.bus != run.bus or not spare.rides.is_empty() or spare.trip == run.trip { continue }
    without = changed.filter(trip => trip != spare.trip)
    if can_work(day, bus, without)
        and can_work(day, bus, trips.filter(trip => trip != spare.trip)) {
      return without
    }
  }

  none
}
