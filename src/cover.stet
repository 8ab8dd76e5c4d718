// Adds trips for the travelers who still need one, and drops those that aren't worth running.
import ./connections { ready_time }
import ./day { Day }
import ./draft { Draft }
import ./duties { Duty, can_drive, earliest_after, with_trip }
import ./journeys { extra_minutes, missing_last_train }
import ./line { Service, Trip, direction_between }
import ./seating { Ride }
import ./shift { useful_pauses }

// The trip that would leave the group's stop just as it's ready, if this service can carry it.
pub fn trip_to_meet(day: Day, group: Size, service: Service) -> Trip? {
  flow = day.flow_of(group)
  trip = Trip { direction: direction_between(flow.from, flow.to), service, leaves: 0 }
  if not day.line.calls_at(trip, flow.from) or not day.line.calls_at(trip, flow.to) { return none }
  ready = ready_time(day.groups[group].start, day.margin)
  Trip { ..trip, leaves: ready - day.line.departure(trip, flow.from) }
}

fn trips_to_meet(day: Day, group: Size) -> List<Trip> {
  day.line.services().filter_map(service => trip_to_meet(day, group, service))
}

// Among groups that are ready at once, those who need a stopping bus come first. It can carry the
// others too, while expresses could use up the last buses.
fn urgency(day: Day, group: Size) -> (Int, Bool) {
  (ready_time(day.groups[group].start, day.margin), trip_to_meet(day, group, :express) is not none)
}

fn by_urgency(day: Day) -> List<Size> {
  List.filled_by(day.groups.size, group => Size(group)).sorted_by(group => urgency(day, group))
}

// What some of a group still lack.
type Need = nothing | seat | last_train

fn needs_of(draft: Draft) -> List<Need> {
  seating = draft.seating()
  too_late = missing_last_train(draft.day, seating.runs)
  List.filled_by(draft.day.groups.size, group => {
    if seating.left_waiting[group] > 0 { return Need.seat }
    if too_late[group] > 0 { Need.last_train } else { Need.nothing }
  })
}

// Whether the trip is in time for any last train that the group needs.
fn gets_there(day: Day, group: Size, trip: Trip) -> Bool {
  flow = day.flow_of(group)
  extra_minutes(day, trip, Ride { group, from: flow.from, to: flow.to, count: 1 }) is not none
}

// Goes through the day, and sends buses for each group until it needs nothing or no bus can help.
pub fn meet_each_group(edit draft: Draft) {
  var needs = needs_of(draft)
  for group in by_urgency(draft.day) {
    while needs[group] is not :nothing and send_bus(edit draft, group, needs[group]) {
      needs = needs_of(draft)
    }
  }
}

// Returns whether a bus was found.
fn send_bus(edit draft: Draft, group: Size, need: Need) -> Bool {
  // The new bus may fill up with others who'd have taken a later one, and so help nobody more. It's
  // kept anyway, since the next bus that's added then has room.
  for offer in offers_for(draft, group) {
    if need is :last_train and not gets_there(draft.day, group, offer.trip) { continue }
    if draft.try_change([offer.duty], :serves_no_worse) { return true }
  }

  false
}

// A duty with one more trip in it. A lower rank is better.
pub data Offer { trip: Trip, duty: Duty, rank: (Int, Int, Int) }

// None if the bus isn't free for the trip, or its drivers can't add it to their work.
pub fn offer_of(draft: Draft, at: Size, trip: Trip) -> Offer? {
  day = draft.day
  bus = day.buses[at]
  trips = with_trip(draft.duties[at], trip)
  if not can_drive(day, bus, trips) { return none }
  duty = Duty { bus: at, trips }
  cost = draft.extra_cost(duty, try draft.shifts_for(duty))
  Offer { trip, duty, rank: (day.line.finish(trip), cost, -bus.seats) }
}

// Every bus that could fetch the group: the quickest first, then the cheapest, then the largest.
fn offers_for(draft: Draft, group: Size) -> List<Offer> {
  day = draft.day
  var offers = List<Offer>(), pauses: List<Int> = [0]
  if day.shift_rules is some(rules) { pauses.append(useful_pauses(rules).sorted()) }
  for wanted in trips_to_meet(day, group) {
    for at, bus in day.buses {
      trips = draft.duties[at]
      for gap in 0..=trips.size {
        earliest = earliest_after(day, bus, trips[..gap], wanted)
        if first_offer(draft, at, wanted, earliest, pauses) is some(offer) { offers.push(offer) }
      }
    }
  }

  offers.sort_by(offer => offer.rank)
  offers
}

// The bus could leave at `earliest`. The trip is delayed by the first of the pauses that its
// drivers can manage with.
fn first_offer(draft: Draft, at: Size, wanted: Trip, earliest: Int, pauses: [Int]) -> Offer? {
  for pause in pauses {
    leaves = max(wanted.leaves, earliest + pause)
    if leaves > wanted.leaves + draft.day.max_wait { break }
    if offer_of(draft, at, Trip { ..wanted, leaves }) is some(offer) { return offer }
  }

  none
}

// Every trip that anyone could board. Those for travelers who are let down come first, but a bus
// for the others may free seats for them.
pub fn boardable_trips(draft: Draft) -> List<Trip> {
  needs = needs_of(draft)
  var trips = Set<Trip>()
  for group in by_urgency(draft.day).sorted_by(group => needs[group] is :nothing) {
    for wanted in trips_to_meet(draft.day, group) {
      for wait in 0..=draft.day.max_wait {
        _ = trips.add(Trip { ..wanted, leaves: wanted.leaves + wait })
      }
    }
  }

  trips.keys()
}
