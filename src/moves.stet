// Small random changes to a plan. They're only proposals: a draft refuses any that can't be driven.
import random { Rng }
import ./cover { trip_to_meet }
import ./day { Day }
import ./draft { Draft, Duty, names_each_bus_once }
import ./duties { earliest_after }
import ./line { Service, Trip }

type Move = add | drop | retime | switch_service | hand_over | swap_trips | swap_tails

const max_shift = 15  // minutes by which one move retimes a trip

// Returns none if the move that was drawn has nothing to work on.
pub fn propose(draft: Draft, edit rng: Rng) -> List<Duty>? {
  require not draft.duties.is_empty(), not draft.day.groups.is_empty()
  claim if result is some(change) { names_each_bus_once(change) }

  day = draft.day
  var duty = random_duty(draft, edit rng), other = random_duty(draft, edit rng)
  move = if duty.trips.is_empty() { Move.add } else { Move.all[rng.below(Move.all.size)] }
  at = rng.below(max(duty.trips.size, 1))
  is_for_two = move is :hand_over | :swap_trips | :swap_tails
  if is_for_two and other.bus == duty.bus { return none }

  services = day.line.services()
  match move {
    :add => {
      service = services[rng.below(services.size)]
      _ = make_room_for(day, edit duty, try trip_to_meet(day, rng.below(day.groups.size), service))
    }
    :drop => { _ = duty.trips.remove(at) }
    :retime => duty.trips[at].leaves += rng.between(-max_shift, max_shift)
    :switch_service => {
      current = duty.trips[at].service
      duty.trips[at].service = try services.first_where(service => service != current)
    }
    :hand_over => insert_in_order(edit other, duty.trips.remove(at))
    :swap_trips => for trip in make_room_for(day, edit other, duty.trips.remove(at)) {
      insert_in_order(edit duty, trip)
    }
    :swap_tails =>
      swap_tails(edit duty, edit other, duty.trips[at].leaves + rng.between(-max_shift, max_shift))
  }

  var change: List<Duty> = if is_for_two { [duty, other] } else { [duty] }
  for edit changed in change { delay_as_needed(day, edit changed) }
  change
}

fn random_duty(draft: Draft, edit rng: Rng) -> Duty {
  bus = rng.below(draft.duties.size)
  Duty { bus, trips: draft.duties[bus] }
}

fn first_from(duty: Duty, time: Int) -> Size {
  duty.trips.partition_point(trip => trip.leaves < time)
}

fn insert_in_order(edit duty: Duty, trip: Trip) {
  duty.trips.insert(first_from(duty, trip.leaves), trip)
}

// Adds a trip in place of those that are on the road at the same time, and returns those.
fn make_room_for(day: Day, edit duty: Duty, trip: Trip) -> List<Trip> {
  displaced = duty.trips.filter(each => overlaps(day, each, trip))
  duty.trips.retain(each => not overlaps(day, each, trip))
  insert_in_order(edit duty, trip)
  displaced
}

fn overlaps(day: Day, a: Trip, b: Trip) -> Bool {
  a.leaves < day.line.finish(b) and b.leaves < day.line.finish(a)
}

// Each bus drives the rest of the other's day, from `time` on.
fn swap_tails(edit a: Duty, edit b: Duty, time: Int) {
  tail = a.trips.split_off(first_from(a, time))
  a.trips.append(b.trips.split_off(first_from(b, time)))
  b.trips.append(tail)
}

// Holds each trip until the bus can be there for it.
fn delay_as_needed(day: Day, edit duty: Duty) {
  for at in 0..duty.trips.size {
    earliest = earliest_after(day, day.buses[duty.bus], duty.trips[..at], duty.trips[at])
    duty.trips[at].leaves = max(duty.trips[at].leaves, earliest)
  }
}
