// Runs a bus's empty drive between the ends as a trip for nobody. Drivers can change or pause
// before such a trip, as they can't before an empty drive.
import ./day { Bus, Day }
import ./draft { Draft }
import ./duties { Duty, with_trip }
import ./line { Trip, direction_between }
import ./roster { can_work }
import ./shift { useful_pauses }

// Every way for the bus and its drivers to work the duty with one empty drive run as a trip. The
// cheapest come first, and then those that keep drivers at work for the least time.
pub fn with_a_trip_for_nobody(draft: Draft, duty: Duty) -> List<Duty> {
  day = draft.day
  bus = day.buses[duty.bus]
  var ranked = List<((Int, Int), Duty)>()
  for slot in slots(day, bus, duty.trips) {
    if not has_workable_time(day, bus, duty.trips, slot) { continue }
    for delay in 0..=slot.slack {
      longer = Duty { ..duty, trips: with_trip(duty.trips, slot.after(delay)) }
      shifts = draft.shifts_for(longer) else continue
      ranked.push(((draft.extra_cost(longer, shifts), shifts.sum(shift => shift.length())), longer))
    }
  }

  ranked.sorted_by(((rank, _)) => rank).map(((_, longer)) => longer)
}

// A trip that could run in place of an empty drive, as `earliest` or up to `slack` minutes later.
data Slot { earliest: Trip, slack: Int }

fn Slot.after(self, delay: Int) -> Trip { Trip { ..@earliest, leaves: @earliest.leaves + delay } }

// There's one for each service that fits, for each of the bus's empty drives between the ends.
fn slots(day: Day, bus: Bus, trips: [Trip]) -> List<Slot> {
  line = day.line
  var found = List<Slot>(), from = bus.depot, free_at = bus.from
  for at in 0..=trips.size {
    next = trips.get(at)
    to = next.map(trip => line.origin(trip.direction)) else bus.depot
    due = next.map(trip => trip.leaves - day.turnaround) else bus.until
    if from != to and line.is_end(from) and line.is_end(to) {
      for service in line.services() {
        earliest = Trip {
          direction: direction_between(from, to),
          service,
          leaves: free_at + day.turnaround,
        }

        slack = due - line.finish(earliest)
        if slack >= 0 { found.push(Slot { earliest, slack }) }
      }
    }

    if next is some(trip) {
      from = line.terminus(trip.direction)
      free_at = line.finish(trip)
    }
  }

  found
}

// Most slots are of no use, and trying their every minute would take far longer than the search.
// While neither the pause before the trip nor the one after it passes a useful length, moving it
// only lengthens a shift or shortens it. So if any time works, one at such a boundary does.
fn has_workable_time(day: Day, bus: Bus, trips: [Trip], slot: Slot) -> Bool {
  rules = day.shift_rules else return true
  var pauses: List<Int> = [0]
  for pause in useful_pauses(rules) { pauses.extend([pause - 1, pause]) }
  pauses.any(pause => {
    pause <= slot.slack
      and [pause, slot.slack - pause].any(
        delay => can_work(day, bus, with_trip(trips, slot.after(delay)))
      )
  })
}
