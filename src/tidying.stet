// Makes the simple improvements that a random search may have missed.
import ./draft { Draft }
import ./duties { Duty }
import ./extra_trips

// Each of these passes can make work for the others. The rounds end because each change lowers the
// score, or keeps it and removes a trip.
pub fn tidy(edit draft: Draft) {
  loop {
    before = copy draft.duties
    drop_spare_trips(edit draft)
    shorten_waits(edit draft)
    _ = extra_trips.offer(edit draft, to: :largest_free_bus)
    if draft.duties == before { return }
  }
}

// Drops each trip that the plan is at least as good without.
fn drop_spare_trips(edit draft: Draft) {
  for bus in 0..draft.duties.size {
    for spare in draft.duties[bus].reversed() {
      trips = draft.duties[bus].filter(trip => trip != spare)
      _ = draft.try_change([Duty { bus, trips }], :no_worse)
    }
  }
}

// Moves each trip earlier for as long as that helps, since random changes leave some a little late.
fn shorten_waits(edit draft: Draft) {
  for bus in 0..draft.duties.size {
    for at in 0..draft.duties[bus].size {
      // Bringing a held trip forward may drop one that's in its way.
      while at < draft.duties[bus].size {
        var trips = draft.duties[bus]
        trips[at].leaves -= 1
        if not draft.try_change([Duty { bus, trips }], :better) { break }
      }
    }
  }
}
