import random
import ./day_file { ShiftsEntry }
import ./duties { earliest_after }
import ./input { build_day }
import ./line { Direction }
import ./random_days { random_file_with_shifts }
import ./samples { long_line_file, rules_of, shuttle }
import ./shift_model { ModelShift, best_shifts }

// How many trips each driver has, on the long line.
fn trips_per_shift(drivers: Int, relief_at: List<Size>, trips: [Trip]) -> List<Int>? {
  day = build_day(long_line_file())
  rules = ShiftRules { ..rules_of(day), relief_at }
  shifts = try cut_into_shifts(day, rules, Bus { ..day.buses[0], drivers }, trips)
  shifts.map(shift => Int(shift.drives.count(drive => drive.trip is not none)))
}

test "a duty has as few shifts as it can, and no more than the bus has drivers" {
  expect trips_per_shift(2, [0, 1], []) == []
  expect trips_per_shift(2, [0, 1], shuttle([15, 30, 0])) == [4]
  expect trips_per_shift(2, [0, 1], shuttle([30, 15, 0])) == [2, 2]
  expect trips_per_shift(1, [0, 1], shuttle([30, 15, 0])) is none
}

test "drivers change only at a relief stop" {
  expect trips_per_shift(2, [1], shuttle([30, 15, 0])) == [1, 3]
  expect trips_per_shift(2, [], shuttle([30, 15, 0])) is none
}

test "a change comes as early as it can without making the longest shift longer" {
  // The last four trips are shared evenly, unless the first shift is longer than three of them.
  expect trips_per_shift(3, [0, 1], shuttle([0, 0, 300, 10, 10, 0])) == [3, 2, 2]
  expect trips_per_shift(3, [0, 1], shuttle([45, 9, 0, 300, 10, 10, 0])) == [4, 1, 3]
}

test "signing on and off can call for another driver, and moves the change to even the shifts" {
  (sign_on, sign_off, expected) =
    each((85, 0, [4]), (43, 43, [2, 2]), (200, 0, [1, 3]), (0, 200, [3, 1]))
  var file = long_line_file()
  file.shifts = ShiftsEntry { sign_on, sign_off }
  file.buses[0].drivers = 2
  day = build_day(file)
  cut = cut_into_shifts(day, rules_of(day), day.buses[0], shuttle([15, 30, 30]))
  expect cut.map(shifts => shifts.map(shift => Int(shift.drives.size))) == expected
}

fn as_in_model(day: Day, shift: Shift) -> ModelShift {
  names = day.line.roads.names
  ModelShift {
    from: names[shift.from],
    starts: shift.starts,
    to: names[shift.to],
    ends: shift.ends,
    driving: shift.driving(),
    longest_spell: shift.longest_spell,
    rests: shift.rests.map(rest => (names[rest.place], rest.from, rest.until)),
    sign_on: shift.sign_on,
    sign_off: shift.sign_off,
  }
}

// A few are too tight to drive.
fn random_duty(day: Day, bus: Bus, edit rng: random.Rng) -> List<Trip> {
  services = day.line.services()
  var trips = List<Trip>()
  for _ in 0..rng.below(9) {
    direction = Direction.all[rng.below(2)]
    trip = Trip { direction, service: services[rng.below(services.size)], leaves: 0 }
    pause = if rng.chance(0.01) { -1 } else { rng.below(7) * 5 }
    trips.push(Trip { ..trip, leaves: earliest_after(day, bus, trips, trip) + pause })
  }

  trips
}

test "any duty is cut as the model cuts it, or refused if the model finds no way" (seed: u64) {
  set_time_limit(120s)
  var file = random_file_with_shifts(seed), rng = random.new(seed)
  for edit bus in file.buses { bus.until.minute += 200 }
  day = build_day(file)
  for at, bus in day.buses {
    for _ in 0..4 {
      trips = random_duty(day, bus, edit rng)
      cut = cut_into_shifts(day, rules_of(day), bus, trips)
      expect cut.map(shifts => shifts.map(shift => as_in_model(day, shift)))
        == best_shifts(file, file.buses[at], trips)
    }
  }
}
