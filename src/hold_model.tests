// What it means for a trip to be held too long, by README.md. Like model.tests, it tries every
// minute, one traveler at a time, and calls none of the planner's code.
import ./day_file { BusEntry, DayFile }
import ./line { Trip }
import ./model { BusTrip, Traveler }
import ./shift_model

// The bus and its drivers can make these trips, and keep all of their rules.
pub fn can_work(file: DayFile, bus: BusEntry, trips: [Trip]) -> Bool {
  model.is_never_late(file, bus, trips)
    and (file.shifts is none or shift_model.best_shifts(file, bus, trips) is not none)
}

pub fn held_too_long(file: DayFile, duties: [List<Trip>]) -> List<BusTrip> {
  travelers = model.travel(file, duties)
  var held = List<BusTrip>()
  for bus, trips in duties {
    for trip in trips {
      now = BusTrip { bus, trip }
      for leaves in file.buses[bus].from.minute..trip.leaves {
        earlier = BusTrip { bus, trip: Trip { ..trip, leaves } }
        if should_have_left(file, duties, travelers, now, earlier) { held.push_unique(now) }
      }
    }
  }

  held
}

fn should_have_left(
  file: DayFile,
  duties: [List<Trip>],
  travelers: [Traveler],
  now: BusTrip,
  earlier: BusTrip,
) -> Bool {
  calls = model.calls(file, earlier.trip)
  if travelers.any(one => one.seated_on == now and not is_waiting_for(file, one, calls)) {
    return false
  }

  left = travelers.filter(one => one.seated_on is none and is_waiting_for(file, one, calls))
  if left.is_empty() { return false }

  var changed = copy duties
  others = duties[now.bus].filter(trip => trip != now.trip)
  changed[now.bus] = (others + [earlier.trip]).sorted_by(trip => trip.leaves)
  if not can_work(file, file.buses[now.bus], changed[now.bus]) { return false }

  // Those who set out together are alike, so one more of them on board is one who's now left.
  then = model.travel(file, changed)
  left.any(one => {
    then.count(other => other == Traveler { ..one, seated_on: earlier })
      > travelers.count(other => other == Traveler { ..one, seated_on: now })
  })
}

fn is_waiting_for(file: DayFile, traveler: Traveler, calls: [model.Call]) -> Bool {
  stop = file.travelers[traveler.flow].from
  calls.any(call => call.stop == stop and 0 <= call.leaves - traveler.ready <= file.max_wait)
}
