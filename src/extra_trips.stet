// Adds trips for those whom the plan still lets down.
import ./cover { Offer, boardable_trips, offer_of }
import ./draft { Draft }
import ./duties { Duty, overlaps, with_trip }
import ./line { Trip }
import ./trips_for_nobody { with_a_trip_for_nobody }

// Which buses a trip is offered to. The largest free one is quick enough to try in every round of
// tidying, but may not be the one that helps. Trying every bus, with trips for nobody too, finds
// what that misses. It's slow for a large fleet, so it's the planner's last resort.
pub type Takers = largest_free_bus | every_bus

// Offers every trip that anyone could board, in each direction where someone is let down, and keeps
// those that help. Returns whether more travelers now get there.
pub fn offer(edit draft: Draft, to: Takers) -> Bool {
  unserved = draft.score.unserved
  for trip in boardable_trips(draft) {
    while draft.lets_someone_down(trip.direction) {
      is_taken = match to {
        :largest_free_bus => give_to_largest_free_bus(edit draft, trip)
        :every_bus => give_to_any_bus(edit draft, trip)
      }

      if not is_taken { break }
    }
  }

  draft.score.unserved < unserved
}

// Returns whether the bus took the trip. It's enough that it seats someone who had no seat, even if
// they then miss their last train.
fn give_to_largest_free_bus(edit draft: Draft, trip: Trip) -> Bool {
  var offers = List<Offer>()
  for bus in 0..draft.duties.size {
    if offer_of(draft, bus, trip) is some(offer) { offers.push(offer) }
  }

  offer = offers.min_by(one => (-draft.day.buses[one.duty.bus].seats, one.rank)) else return false
  draft.try_change([offer.duty], :serves_better)
}

// Returns whether a bus took the trip. It has to get more travelers all the way there.
fn give_to_any_bus(edit draft: Draft, trip: Trip) -> Bool {
  // To travelers, buses differ only in their seats, and in how many on the same trip fill first.
  var helps = Map<(Int, Int), Bool>(), ahead = 0
  for bus in 0..draft.duties.size {
    if draft.duties[bus].has(trip) { ahead += 1 }
    if draft.duties[bus].any(other => overlaps(draft.day, other, trip)) { continue }
    duty = Duty { bus, trips: with_trip(draft.duties[bus], trip) }
    kind = (Int(draft.day.buses[bus].seats), ahead)
    if not helps.get_or_insert_by(kind, () => draft.gets_more_there(duty, trip.direction)) {
      continue
    }

    if draft.try_change([duty], :gets_more_there) { return true }
    for longer in with_a_trip_for_nobody(draft, duty) {
      if draft.try_change([longer], :gets_more_there) { return true }
    }
  }

  false
}
