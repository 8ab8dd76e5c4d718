// Adds trips for the travelers who still need one, and drops those that aren't worth running.
import ./connections { first_catchable, ready_time }
import ./day { Day }
import ./draft { Draft, Duty }
import ./duties { can_drive, earliest_after }
import ./journeys { missing_last_train }
import ./line { Service, Trip, direction_between }
import ./score { Score, duty_cost }

// The trip that would leave the group's stop just as it's ready, if this service can carry it.
pub fn trip_to_meet(day: Day, group: Size, service: Service) -> Trip? {
  flow = day.flow_of(group)
  trip = Trip { direction: direction_between(flow.from, flow.to), service, leaves: 0 }
  if not day.line.calls_at(trip, flow.from) or not day.line.calls_at(trip, flow.to) { return none }
  ready = ready_time(day.groups[group].start, day.margin)
  Trip { ..trip, leaves: ready - day.line.departure(trip, flow.from) }
}

// Among groups that are ready at once, those who need a stopping bus come first. It can carry the
// others too, while expresses could use up the last buses.
fn urgency(day: Day, group: Size) -> (Int, Bool) {
  (ready_time(day.groups[group].start, day.margin), trip_to_meet(day, group, :express) is not none)
}

// What some of a group still lack.
type Need = nothing | seat | last_train

fn needs_of(draft: Draft) -> List<Need> {
  seating = draft.seating()
  too_late = missing_last_train(draft.day, seating.runs)
  List.filled_by(draft.day.groups.size, group => {
    if seating.left_waiting[group] > 0 { return Need.seat }
    if too_late[group] > 0 { Need.last_train } else { Need.nothing }
  })
}

fn catches_a_train(day: Day, group: Size, trip: Trip) -> Bool {
  flow = day.flow_of(group)
  flow.onward is some(onward)
    and first_catchable(onward.trains, day.margin, day.line.arrival(trip, flow.to)) is not none
}

// Goes through the day, and sends buses for each group until it needs nothing or no bus can help.
pub fn add_trips(edit draft: Draft) {
  var groups = List.filled_by(draft.day.groups.size, group => Size(group))
  groups.sort_by(group => urgency(draft.day, group))
  var needs = needs_of(draft)
  for group in groups {
    while needs[group] is not :nothing and send_bus(edit draft, group, needs[group]) {
      needs = needs_of(draft)
    }
  }
}

// Returns whether a bus was found.
fn send_bus(edit draft: Draft, group: Size, need: Need) -> Bool {
  // The new bus may fill up with others who'd have taken a later one, and so help nobody more. It's
  // kept anyway, since the next bus that's added then has room.
  limit = Score { ..draft.score, minutes: Int.max_value() }
  for offer in offers_for(draft, group) {
    if need is :last_train and not catches_a_train(draft.day, group, offer.trip) { continue }
    if draft.try_change([offer.duty], limit) { return true }
  }

  false
}

// A duty with one more trip in it. A lower rank is better.
data Offer { trip: Trip, duty: Duty, rank: (Int, Int, Int) }

// Every bus that could fetch the group: the quickest first, then the cheapest, then the largest.
fn offers_for(draft: Draft, group: Size) -> List<Offer> {
  day = draft.day
  var offers = List<Offer>()
  for wanted in Service.all.filter_map(service => trip_to_meet(day, group, service)) {
    for at, bus in day.buses {
      trips = draft.duties[at]
      for gap in 0..=trips.size {
        leaves = max(wanted.leaves, earliest_after(day, bus, trips[..gap], wanted))
        if leaves > wanted.leaves + day.max_wait { continue }
        var longer = copy trips
        longer.insert(gap, Trip { ..wanted, leaves })
        if not can_drive(day, bus, longer) { continue }
        cost = duty_cost(day, bus, longer) - duty_cost(day, bus, trips)
        rank = (day.line.finish(longer[gap]), cost, -bus.seats)
        offers.push(Offer { trip: longer[gap], duty: Duty { bus: at, trips: longer }, rank })
      }
    }
  }

  offers.sort_by(offer => offer.rank)
  offers
}

// Drops each trip that the plan is at least as good without.
pub fn drop_spare_trips(edit draft: Draft) {
  for bus in 0..draft.duties.size {
    for at in reverse 0..draft.duties[bus].size {
      var trips = draft.duties[bus]
      _ = trips.remove(at)
      _ = draft.try_change([Duty { bus, trips }], draft.score.worse_by(1))
    }
  }
}
