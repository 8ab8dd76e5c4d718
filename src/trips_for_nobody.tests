import ./input { build_day }
import ./random_days { random_file_with_shifts }
import ./samples { express, express_back }

test "the boundaries of a slot show whether any of its minutes can be worked" (
  seed: u64,
  first: u8,
  gap: u8,
) {
  day = build_day(random_file_with_shifts(seed))
  for listed in day.buses {
    bus = Bus { ..listed, until: listed.until + 300 }
    leaves = bus.from + first / 2
    trips = [express(leaves), each(express(leaves + gap), express_back(leaves + gap))]
    for slot in slots(day, bus, trips) {
      works = List.filled_by(
        slot.slack + 1,
        delay => can_work(day, bus, with_trip(trips, slot.after(delay))),
      )
      expect has_workable_time(day, bus, trips, slot) == works.has(true)
    }
  }
}
