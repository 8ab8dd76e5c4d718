import ./day_file { DayFile, ShiftsEntry }
import ./input { build_day }
import ./samples { draft_with, express, express_back, long_line_with }

fn with_extra_trips(file: DayFile, duties: List<List<Trip>>) -> List<List<Trip>> {
  var draft = draft_with(build_day(file), duties)
  draft.forbid_holding_too_long()
  _ = offer(edit draft, to: :every_bus)
  draft.duties
}

test "a trip for nobody is found if just one minute will do for it" {
  // The second shift has a handover, two turnarounds and three drives.
  (max_shift, trips) = each((290, 3), (289, 1))
  var file = DayFile { ..long_line_with([(480, 10), (1200, 10)], []), max_wait: 0 }
  file.shifts = ShiftsEntry { max_shift, relief_at: ["Berg"] }
  file.buses[0].drivers = 2
  expect with_extra_trips(file, [[express(480)]])[0]
    == [express(480), express_back(1105), express(1200)][..trips]
}

test "the drive from the depot runs as a trip, if a lone driver needs a break after it" {
  var file = long_line_with([], [(600, 10)])
  file.shifts = ShiftsEntry { max_spell: 179 }
  expect with_extra_trips(file, [[]]) == [[express(460), express_back(600)]]

  file.shifts = ShiftsEntry { max_spell: 180 }
  expect with_extra_trips(file, [[]]) == [[express_back(600)]]
}
