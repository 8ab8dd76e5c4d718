import ./day_file { DayFile, ShiftsEntry }
import ./input { build_day }
import ./random_days { random_file_with_shifts }
import ./samples { draft_with, express, express_back, long_line_with }

fn with_last_resort(file: DayFile, duties: List<List<Trip>>) -> List<List<Trip>> {
  var draft = draft_with(build_day(file), duties)
  draft.forbid_holds()
  _ = add_trips(edit draft)
  draft.duties
}

test "a trip for nobody is found if just one minute will do for it" {
  // The second shift has a handover, two turnarounds and three drives.
  (max_shift, trips) = each((290, 3), (289, 1))
  var file = DayFile { ..long_line_with([(480, 10), (1200, 10)], []), max_wait: 0 }
  file.shifts = ShiftsEntry { max_shift, relief_at: ["Berg"] }
  file.buses[0].drivers = 2
  expect with_last_resort(file, [[express(480)]])[0]
    == [express(480), express_back(1105), express(1200)][..trips]
}

test "the drive from the depot runs as a trip, if a lone driver needs a break after it" {
  var file = long_line_with([], [(600, 10)])
  file.shifts = ShiftsEntry { max_spell: 179 }
  expect with_last_resort(file, [[]]) == [[express(460), express_back(600)]]

  file.shifts = ShiftsEntry { max_spell: 180 }
  expect with_last_resort(file, [[]]) == [[express_back(600)]]
}

test "the boundaries of a slot show whether any of its minutes can be worked" (
  seed: u64,
  first: u8,
  gap: u8,
) {
  day = build_day(random_file_with_shifts(seed))
  for listed in day.buses {
    bus = Bus { ..listed, until: listed.until + 300 }
    leaves = bus.from + first / 2
    trips = [express(leaves), each(express(leaves + gap), express_back(leaves + gap))]
    for slot in slots(day, bus, trips) {
      works = List.filled_by(
        slot.slack + 1,
        delay => can_work(day, bus, with_trip(trips, slot.after(delay))),
      )
      expect has_workable_time(day, bus, trips, slot) == works.has(true)
    }
  }
}
