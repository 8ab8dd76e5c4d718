// A finished plan. Every page is printed from one of these.
import ./cover
import ./day { Day }
import ./draft { Draft }
import ./duties { is_drivable }
import ./extra_trips
import ./journeys { missing_last_train, stranded_on }
import ./line { Trip }
import ./search
import ./seating { Run, Seating, counts_everyone, is_within_capacity, suits, times_run }
import ./shift { Shift }
import ./tidying { tidy }
import ./work_rules { is_staffed }

pub type Plan {
  pub readonly day: Day,
  pub readonly duties: List<List<Trip>>,   // one for each of the day's buses
  pub readonly shifts: List<List<Shift>>,  // for each bus, and all empty unless the day has rules
  pub readonly seating: Seating,
  pub readonly too_late: List<Int>,  // for each group, the seated who miss their last train
}
  // Each bus can reach its next trip before that trip leaves.
  claim @duties.size == @day.buses.size
  claim every bus, trips in @duties { is_drivable(@day, @day.buses[bus], trips) }
  // With rules for shifts, each bus's drivers keep them, and between them drive each trip once.
  claim @shifts.size == @duties.size
  claim every bus, trips in @duties { is_staffed(@day, @day.buses[bus], trips, @shifts[bus]) }
  // Travelers are seated on just the trips in the duties, so no trip's seats are given out twice.
  claim every bus, trips in @duties {
    every trip: Trip { times_run(@seating.runs, bus, trip) == trips.count_of(trip) }
  }
  // Every expected traveler is seated or counted as left waiting.
  claim counts_everyone(@day, @seating)
  // No bus exceeds its capacity.
  claim every run in @seating.runs { is_within_capacity(@day, run) }
  // Nobody is seated on a bus that they can't catch, or that doesn't take them where they're going.
  claim every run in @seating.runs {
    every ride in run.rides { suits(@day, run.trip, ride) }
  }
  // Everyone who's seated, but too late for a last train, is counted.
  claim @too_late.size == @day.groups.size
  claim every group, count in @too_late {
    count >= @seating.runs.sum(run => stranded_on(@day, run.trip, run.rides, group))
  }

// With no ports there's no clock and no chance, so the same day always gets the same plan.
pub fn plan_day(take day: Day) -> Plan uses nothing {
  claim identical(result.day, old day)

  // Sending buses to one group after another makes a first plan, which the search then reshapes.
  var draft = Draft(day)
  cover.meet_each_group(edit draft)
  search.improve(edit draft, draft.day.search_tries)
  tidy(edit draft)

  // Trips may be held too long until now, since the way to a plan that seats everyone may lead
  // through such plans. Offering trips to every bus is slow, so that has waited too.
  searched = copy draft.duties
  draft.forbid_holding_too_long()
  _ = extra_trips.offer(edit draft, to: :every_bus)
  if draft.duties != searched { settle(edit draft) }
  Plan(draft)
}

// Fits the rest of a good plan around trips that were brought forward or added, which takes only a
// short search. It ends when no bus has an extra trip that would get more travelers there.
fn settle(edit draft: Draft) {
  search.improve(edit draft, draft.day.search_tries / 4)
  tidy(edit draft)
  while extra_trips.offer(edit draft, to: :every_bus) { tidy(edit draft) }
}

pub fn Plan.new(draft: Draft) -> Plan {
  seating = draft.seating()
  plan = Plan {
    day: draft.day,
    duties: draft.duties,
    shifts: draft.shifts,
    too_late: missing_last_train(draft.day, seating.runs),
    seating,
  }

  for bus, trips in plan.duties {
    if plan.runs_of(bus).map(run => run.trip) != trips {
      panic("travelers are seated on exactly the trips that are in the duties")
    }
  }

  plan
}

// One bus's trips with their travelers, in the order in which it drives them.
pub fn Plan.runs_of(self, bus: Size) -> List<Run> {
  @seating.runs.filter(run => run.bus == bus).sorted_by(run => run.trip.leaves)
}
