import ./clock { ClockTime }
import ./connections { ready_time }
import ./day_file { BusEntry }
import ./input { build_day }
import ./model
import ./random_days { random_file }

test "by the model's clock, no bus is ever late" (seed: u64) {
  file = random_file(seed)
  plan = plan_day(build_day(file))
  for at, bus in file.buses { expect model.is_never_late(file, bus, plan.duties[at]) }
}

test "each bus carries the travelers that the model seats on it" (seed: u64) {
  file = random_file(seed)
  plan = plan_day(build_day(file))
  runs = plan.seating.runs.sorted_by(run => model.calls(file, run.trip).reversed()[0].arrives)
  travelers = model.travel(file, runs.map(run => (run.trip, Int(file.buses[run.bus].seats))))
  for at, run in runs {
    flows =
      run.rides.flat_map(ride => List.filled(ride.count, Int(plan.day.groups[ride.group].flow)))
    expect flows.sorted() == travelers.filter(one => one.run == at).map(one => one.flow).sorted()
  }

  expect plan.seating.left_waiting.sum() == travelers.count(one => one.run is none)
}

test "with buses to spare, everyone whom a bus can reach in time is seated" (seed: u64) {
  var file = random_file(seed)
  file.buses = List.filled_by(60, number => BusEntry {
    name: "B{number}",
    seats: 20,
    depot: "S0",
    from: ClockTime { minute: 0 },
    until: ClockTime { minute: 47 * 60 },
  })

  plan = plan_day(build_day(file))
  for at, group in plan.day.groups {
    // A bus that sets out at midnight can pass any stop, either way, by three o'clock.
    if ready_time(group.start, file.margin) >= 180 { expect plan.seating.left_waiting[at] == 0 }
  }
}
