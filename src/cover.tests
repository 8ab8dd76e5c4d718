import ./input { build_day }
import ./samples { express, long_line_with, shuttle, small_day, stopping }

test "a trip is timed to meet a train, or to pass a stop as its travelers get there" {
  day = small_day()
  expect trip_to_meet(day, 0, :express) == express(485)
  expect trip_to_meet(day, 3, :stopping) == stopping(479)
  expect trip_to_meet(day, each(2, 3), :express) is none
}

test "a crowded arrival gets as many buses as it needs, or as there are" {
  (crowd, buses, left) = each((30, 1, 0), (51, 2, 0), (80, 2, 0), (81, 2, 1))
  var day = small_day()
  day.groups.truncate(1)
  day.groups[0].count = crowd
  var draft = Draft(day)
  meet_each_group(edit draft)
  expect draft.duties.flat_map(trips => trips) == List.filled(buses, express(485))
  expect draft.score.left_waiting == left
}

test "a bus that can't be on time comes as soon as it can, within the longest wait" {
  (available_from, trips) = each((510, 1), (511, 0))
  var day = small_day()
  day.groups.truncate(1)
  for edit bus in day.buses { bus.from = available_from }
  var draft = Draft(day)
  meet_each_group(edit draft)
  expect draft.duties == [[], List.filled(trips, express(515))]
}

test "travelers who'd miss their last train get another bus, if one can make it" {
  (available_from, trips) = each((509, 1), (510, 0))
  var day = small_day()
  day.groups.truncate(1)
  day.groups[0].count = 20
  day.buses[1].from = available_from
  var draft = Draft(day)
  expect draft.try_change([Duty { bus: 0, trips: [stopping(515)] }], :better)
  meet_each_group(edit draft)
  expect draft.duties[1] == List.filled(trips, express(514))
  expect draft.score.unserved == 20 - 20 * trips
}

test "a trip is delayed for a handover or a break, within the longest wait" {
  (drivers, max_wait, trips) =
    each((2, 45, shuttle([0, 0, 10])), (1, 45, shuttle([0, 0, 45])), (1, 44, shuttle([0, 0])))
  var day = build_day(long_line_with([(480, 10), (670, 10)], [(575, 10), (765, 10)]))
  day.buses[0].drivers = drivers
  day.max_wait = max_wait
  var draft = Draft(day)
  meet_each_group(edit draft)
  expect draft.duties == [trips]
}
