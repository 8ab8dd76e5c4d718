// Small random changes to a plan. They're only proposals: a draft refuses any that can't be driven.
import random { Rng }
import ./cover { trip_to_meet }
import ./day { Day, ShiftRules }
import ./draft { Draft, names_each_bus_once }
import ./duties { Duty, earliest_after, first_from, insert_in_order, overlaps }
import ./line { Service, Trip }
import ./shift { useful_pauses }

type Move = add | drop | retime | switch_service | hand_over | swap_trips | swap_tails

const max_retime = 15  // minutes by which one move retimes a trip
const max_mends = 4    // delays and drops that one move tries for a duty's drivers

// Returns none if the move that was drawn has nothing to work on.
pub fn propose(draft: Draft, edit rng: Rng) -> List<Duty>? {
  require not draft.duties.is_empty(), not draft.day.groups.is_empty()
  claim if result is some(change) { names_each_bus_once(change) }

  day = draft.day
  var duty = random_duty(draft, edit rng), other = random_duty(draft, edit rng)
  move = if duty.trips.is_empty() { Move.add } else { Move.all[rng.below(Move.all.size)] }
  at = rng.below(max(duty.trips.size, 1))
  is_for_two = move is :hand_over | :swap_trips | :swap_tails
  if is_for_two and other.bus == duty.bus { return none }

  match move {
    :add => {
      _ = make_room_for(day, edit duty, try random_trip(day, edit rng))
    }
    :drop => { _ = duty.trips.remove(at) }
    :retime => retime(day, edit duty, at, edit rng)
    :switch_service => {
      current = duty.trips[at].service
      duty.trips[at].service = try day.line.services().first_where(service => service != current)
    }
    :hand_over => insert_in_order(edit other.trips, duty.trips.remove(at))
    :swap_trips => for trip in make_room_for(day, edit other, duty.trips.remove(at)) {
      insert_in_order(edit duty.trips, trip)
    }
    :swap_tails => swap_tails(
      edit duty,
      edit other,
      duty.trips[at].leaves + rng.between(-max_retime, max_retime),
    )
  }

  var change: List<Duty> = if is_for_two { [duty, other] } else { [duty] }
  for edit changed in change {
    delay_as_needed(day, edit changed)
    if day.shift_rules is some(rules) { fit_to_drivers(draft, rules, edit changed, edit rng) }
  }

  change
}

fn random_duty(draft: Draft, edit rng: Rng) -> Duty {
  bus = rng.below(draft.duties.size)
  Duty { bus, trips: draft.duties[bus] }
}

// A trip to meet any group, or none if the service that was drawn can't carry it.
fn random_trip(day: Day, edit rng: Rng) -> Trip? {
  services = day.line.services()
  service = services[rng.below(services.size)]
  trip_to_meet(day, rng.below(day.groups.size), service)
}

fn retime(day: Day, edit duty: Duty, at: Size, edit rng: Rng) {
  // The trips of a shift that's at its limits may only be able to move together.
  is_together = day.shift_rules is not none and rng.chance(0.5)
  last = if is_together { rng.between(at, duty.trips.size - 1) } else { at }
  minutes = rng.between(-max_retime, max_retime)
  for edit trip in duty.trips[at..=last] { trip.leaves += minutes }
}

// Adds a trip in place of those that are on the road at the same time, and returns those.
fn make_room_for(day: Day, edit duty: Duty, trip: Trip) -> List<Trip> {
  displaced = duty.trips.filter(each => overlaps(day, each, trip))
  duty.trips.retain(each => not overlaps(day, each, trip))
  insert_in_order(edit duty.trips, trip)
  displaced
}

// Each bus drives the rest of the other's day, from `time` on.
fn swap_tails(edit a: Duty, edit b: Duty, time: Int) {
  tail = a.trips.split_off(first_from(a.trips, time))
  a.trips.append(b.trips.split_off(first_from(b.trips, time)))
  b.trips.append(tail)
}

// Delays each trip until the bus can be there for it.
fn delay_as_needed(day: Day, edit duty: Duty) {
  for at in 0..duty.trips.size {
    earliest = earliest_after(day, day.buses[duty.bus], duty.trips[..at], duty.trips[at])
    duty.trips[at].leaves = max(duty.trips[at].leaves, earliest)
  }
}

// Delays or drops a few trips if the bus's drivers can't work the duty as it is. The trip that's in
// the way may be hours from the one that was changed, so any may be drawn.
fn fit_to_drivers(draft: Draft, rules: ShiftRules, edit duty: Duty, edit rng: Rng) {
  // A driver's hours may be better spent on several other trips, none of which is worth it alone.
  while draft.score.unserved > 0 and rng.chance(0.5) {
    insert_in_order(edit duty.trips, random_trip(draft.day, edit rng) else continue)
    delay_as_needed(draft.day, edit duty)
  }

  for _ in 0..max_mends {
    if draft.shifts_for(duty) is not none { return }
    at = rng.below(duty.trips.size)
    if rng.below(3) == 0 {
      _ = duty.trips.remove(at)
    } else {
      delay_for_drivers(draft.day, rules, edit duty, at, edit rng)
    }

    delay_as_needed(draft.day, edit duty)
  }
}

// Delays a trip for a useful pause. If it has that already, it's delayed by any time that travelers
// would wait, which can shorten a shift that begins with it.
fn delay_for_drivers(day: Day, rules: ShiftRules, edit duty: Duty, at: Size, edit rng: Rng) {
  pauses = useful_pauses(rules)
  earliest = earliest_after(day, day.buses[duty.bus], duty.trips[..at], duty.trips[at])
  missing = earliest + pauses[rng.below(pauses.size)] - duty.trips[at].leaves
  duty.trips[at].leaves += if missing > 0 { missing } else { rng.between(0, day.max_wait) }
}
