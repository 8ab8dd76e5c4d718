import ./input { build_day }
import ./samples {
  draft_with, express, express_back, long_line_file, long_line_with, shuttle, small_day, stopping,
}

test "a change is made only if it meets its condition" {
  var draft = Draft(small_day())
  expect draft.score.left_waiting == 97
  expect draft.try_change([Duty { bus: 0, trips: [express(485)] }], :better)
  expect draft.score.left_waiting == 47
  expect not draft.try_change([Duty { bus: 0, trips: [express(486)] }], :better)
  expect draft.duties[0] == [express(485)]
}

test "if one bus can't drive its part of a change, none of it is made" {
  var draft = Draft(small_day())
  too_tight = Duty { bus: 1, trips: [express(485), express_back(505)] }
  expect not draft.try_change([Duty { bus: 0, trips: [express(485)] }, too_tight], :any_score)
  expect draft.duties.all(trips => trips.is_empty())
}

test "travelers wait for an express that overtakes the stopping bus, but not for a later one" {
  (express_leaves, on_express) = each((490, 50), (492, 45))
  var draft = Draft(small_day())
  expect draft.try_change([Duty { bus: 1, trips: [stopping(485)] }], :any_score)
  expect draft.try_change([Duty { bus: 0, trips: [express(express_leaves)] }], :any_score)
  run = draft.seating().runs.filter(each_run => each_run.bus == 0)[0]
  expect run.rides[0].count == on_express
}

test "if both get there in the same minute, travelers wait for the express" {
  express_bus = each(0, 1)
  var change: List<Duty> = [
    Duty { bus: express_bus, trips: [express(491)] },
    Duty { bus: 1 - express_bus, trips: [stopping(485)] },
  ]
  if each(false, true) { change.reverse() }
  var draft = Draft(small_day())
  expect draft.try_change(change, :any_score)
  runs = draft.seating().runs
  expect runs.map(run => draft.day.line.finish(run.trip)) == [511, 511]
  on_express = runs.filter(run => run.bus == express_bus)[0].most_on_board()
  expect on_express == draft.day.buses[express_bus].seats
}

test "a change that the bus's drivers can't work isn't made" {
  var draft = Draft(build_day(long_line_file()))
  expect not draft.try_change([Duty { bus: 0, trips: shuttle([0, 0, 44]) }], :any_score)
  expect draft.try_change([Duty { bus: 0, trips: shuttle([0, 0, 45]) }], :any_score)
  expect draft.shifts[0].size == 1
}

test "a change of driver costs as much as an hour's driving" {
  var day = build_day(long_line_file())
  day.buses[0].drivers = 2
  day.bus_minute_cost = 7
  one_driver = draft_with(day, [shuttle([15, 30, 0])])
  two_drivers = draft_with(day, [shuttle([30, 15, 0])])
  expect two_drivers.score == one_driver.score.worse_by(60 * 7)
}

test "once it's forbidden, a change that would hold a trip too long brings it forward" {
  var day = build_day(long_line_with([(480, 5), (520, 20)], []))
  day.buses.push(day.buses[0])
  var draft = draft_with(day, [[], [express(520)]])
  draft.forbid_holding_too_long()
  expect draft.duties == [[], [express(520)]]

  // The first bus would take the 20 for whom the second is waiting.
  expect draft.try_change([Duty { bus: 0, trips: [express(520)] }], :any_score)
  expect draft.duties == [[express(520)], [express(480)]]
}
