import ./input { build_day, read_day }
import ./samples { express, long_line_file, rules_of, shuttle, small_file_with_shifts, stopping }

fn long_line() -> Day { build_day(long_line_file()) }

fn part_of(day: Day, trips: [Trip], first: Size, end: Size) -> Shift? {
  lay_out(day, rules_of(day), day.buses[0], trips, first, end)
}

fn all_of(day: Day, trips: [Trip]) -> Shift? { part_of(day, trips, 0, trips.size) }

// The lengths of the pauses that count, if one driver can drive the whole shuttle.
fn rests_on_shuttle(pauses: List<Int>) -> List<Int>? {
  shift = try all_of(long_line(), shuttle(pauses))
  shift.rests.map(rest => rest.until - rest.from)
}

test "a fourth trip of 90 minutes needs a break, which doesn't include the turnaround" {
  expect rests_on_shuttle([0, 0, 44]) is none
  expect rests_on_shuttle([0, 0, 45]) == [45]
  expect rests_on_shuttle([60, 0, 0]) == [60]
}

test "a break may be taken in two parts, in their order" {
  expect rests_on_shuttle([15, 0, 30]) == [15, 30]
  expect rests_on_shuttle([30, 30, 0]) == [30, 30]
  expect rests_on_shuttle([14, 0, 44]) is none
  expect rests_on_shuttle([44, 0, 29]) is none
  expect rests_on_shuttle([15, 15, 15]) is none
}

test "a spell has one first part, which doesn't outlast it" {
  expect rests_on_shuttle([15, 20, 30]) == [15, 30]
  expect rests_on_shuttle([15, 45, 30]) == [15, 45, 30]
  expect all_of(long_line(), shuttle([15, 45, 30]))?.longest_spell == 180
}

test "an empty drive waits just long enough for a break, and only if the spell needs one" {
  (pauses, waits) = each(([0, 0], 45), ([20, 0], 30), ([45, 0], 0))
  trips = shuttle(pauses)
  shift = all_of(long_line(), trips) else panic("it keeps the rules")
  leaves = trips[2].leaves + 90 + waits
  expect shift.drives[3] == Drive { trip: none, from: 1, to: 0, leaves, arrives: leaves + 90 }
}

test "a break before an empty drive can't make the bus late for its depot or its next trip" {
  var day = long_line()
  expect all_of(day, shuttle([0, 0]) + [express(900)]) is none
  expect part_of(day, shuttle([0, 0]) + [express(900)], 0, 3) is none
  expect part_of(day, shuttle([0, 0]) + [express(910)], 0, 3) is not none
  day.buses[0].until = each(894, 895)
  expect (all_of(day, shuttle([0, 0])) is none) == (day.buses[0].until == 894)
}

test "a shift's length includes its pauses" {
  expect all_of(long_line(), shuttle([350]))?.length() == 540
  expect all_of(long_line(), shuttle([351])) is none
}

test "a handover needs its whole pause, and is nobody's break" {
  expect part_of(long_line(), shuttle([9]), 0, 1) is none
  expect part_of(long_line(), shuttle([10]), 0, 1)?.ends == 570

  var day = long_line()
  day.shift_rules = ShiftRules { ..rules_of(day), handover: 20 }
  second = part_of(day, shuttle([60, 0, 0]), 1, 4) else panic("it keeps the rules")
  expect second.starts == 610 and second.rests.is_empty()
  expect part_of(day, shuttle([60, 30, 0]), 1, 4)?.longest_spell == 270
}

test "a spell includes the drive from the depot and the dwells" {
  limit = each(60, 61)
  day = read_day(small_file_with_shifts("\"max_spell\": {limit}"))
  shift = all_of(day, [stopping(485)]) else panic("it keeps the rules")
  expect shift.starts == 473 and shift.driving() == 7 + 26 + 28
  expect shift.longest_spell == if limit == 61 { 61 } else { 33 }
  expect all_of(read_day(small_file_with_shifts(`"max_spell": 32`)), [stopping(485)]) is none
}

fn long_line_signing(sign_on: Int, sign_off: Int) -> Day {
  var day = long_line()
  day.shift_rules = ShiftRules { ..rules_of(day), sign_on, sign_off }
  day
}

test "the first driver signs on and the last signs off, and nothing is added at a change" {
  // The second change is at the depot.
  times = [(0, 1), (1, 2), (2, 4)].filter_map(((first, end)) => {
    shift = try part_of(long_line_signing(15, 20), shuttle([10, 10, 0]), first, end)
    (shift.starts, shift.ends)
  })

  expect times == [(475 - 15, 570), (570, 675), (675, 875 + 20)]
}

test "a shift's length includes signing on and off" {
  expect all_of(long_line_signing(15, 10), shuttle([325]))?.length() == 540
  expect all_of(long_line_signing(15, 10), shuttle([326])) is none
}

test "a bus's hours limit when it's away, and not when it's signed on and off" {
  (from, until, fits) = each((475, 665, true), (476, 665, false), (475, 664, false))
  var day = long_line_signing(15, 10)
  day.buses[0] = Bus { ..day.buses[0], from, until }
  expect (all_of(day, shuttle([0])) is not none) == fits
}

test "signing on and off isn't driving, a break or part of one" {
  day = long_line_signing(each(15, 45), each(15, 45))
  expect all_of(day, shuttle([0, 0, 30])) is none
  shift = all_of(day, shuttle([0])) else panic("it keeps the rules")
  expect shift.rests.is_empty() and shift.driving() == 180 and shift.longest_spell == 180
}
