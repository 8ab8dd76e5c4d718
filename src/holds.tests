import random
import ./day_file { DayFile }
import ./hold_model
import ./input { build_day }
import ./line { Direction }
import ./random_days { random_file, random_file_with_shifts }
import ./samples { draft_with, express, express_back, long_line_with }

fn brought_forward(file: DayFile, duties: List<List<Trip>>) -> List<List<Trip>> {
  var draft = draft_with(build_day(file), duties)
  draft.forbid_holding_too_long()
  draft.duties
}

test "a trip goes back for those who gave up, unless one of its travelers wouldn't be ready" {
  (ready, leaves) = each((510, 510), (511, 520))
  expect brought_forward(long_line_with([(480, 5), (ready, 50)], []), [[express(520)]])
    == [[express(leaves)]]
}

test "a full trip isn't held too long if it would only take the same travelers sooner" {
  expect brought_forward(long_line_with([(480, 60)], []), [[express(490)]]) == [[express(490)]]
}

test "a trip may be held for as long as its driver's shift needs" {
  (back_at, leaves) = each((955, 510), (956, 520))
  file = long_line_with([(480, 5), (500, 5)], [(back_at, 5)])
  expect brought_forward(file, [[express(520), express_back(back_at)]])
    == [[express(leaves), express_back(back_at)]]
}

test "a trip for nobody goes back any length of time, even past the bus's other trips" {
  file = long_line_with([(700, 5)], [(480, 5)])
  expect brought_forward(file, [[express(700), express_back(800)]])
    == [[express_back(480), express(700)]]
}

test "a trip that nobody needs is no reason to hold the next one" {
  file = DayFile { ..long_line_with([(600, 5), (605, 5)], []), shifts: none }
  expect brought_forward(file, [[express_back(536), express(631)]]) == [[express(605)]]
}

// The planner's own plans seldom have a trip that's far too late, or one for nobody.
fn random_duties(day: Day, seed: u64) -> List<List<Trip>> {
  var rng = random.new(seed), duties = List.filled(day.buses.size, List<Trip>())
  services = day.line.services()
  for at, bus in day.buses {
    for _ in 0..4 {
      trips = with_trip(duties[at], Trip {
        direction: Direction.all[rng.below(2)],
        service: services[rng.below(services.size)],
        leaves: rng.between(bus.from, bus.until),
      })

      if can_work(day, bus, trips) { duties[at] = trips }
    }
  }

  duties
}

test "any timetable is rid of the model's held trips, and isn't changed for nothing" (seed: u64) {
  file = each(random_file(seed), random_file_with_shifts(seed))
  day = build_day(file)
  duties = random_duties(day, seed)
  after = brought_forward(file, duties)
  expect hold_model.held_too_long(file, after) == []

  // The model doesn't make a trip for nobody give way.
  if draft_with(day, duties).seating().runs.all(run => not run.rides.is_empty()) {
    expect (after == duties) == hold_model.held_too_long(file, duties).is_empty()
  }
}
