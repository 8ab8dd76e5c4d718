import ./roads { Road }

// The way back is slower, and only the way out has a bypass.
fn three_stops() -> Line {
  roads = Roads(
    ["A", "B", "C"],
    [
      Road { from: 0, to: 1, minutes: 10 },
      Road { from: 1, to: 2, minutes: 15 },
      Road { from: 0, to: 2, minutes: 20 },
      Road { from: 2, to: 1, minutes: 16 },
      Road { from: 1, to: 0, minutes: 11 },
    ],
  )
  Line(["A", "B", "C"], roads, 2)
}

test "a stopping bus stands at the stops between the ends" {
  line = three_stops()
  trip = Trip { direction: :outbound, service: :stopping, leaves: 100 }
  expect line.calls(trip) == [0, 1, 2]
  expect line.departure(trip, 0) == 100
  expect line.arrival(trip, 1) == 110 and line.departure(trip, 1) == 112
  expect line.finish(trip) == 127
}

test "the way back has its own times" {
  line = three_stops()
  trip = Trip { direction: :inbound, service: :stopping, leaves: 100 }
  expect line.calls(trip) == [2, 1, 0]
  expect line.arrival(trip, 1) == 116 and line.finish(trip) == 129
}

test "an express calls only at the ends, with or without a road of its own" {
  line = three_stops()
  out = Trip { direction: :outbound, service: :express, leaves: 100 }
  expect line.calls(out) == [0, 2] and line.finish(out) == 120
  back = Trip { ..out, direction: :inbound }
  expect line.calls(back) == [2, 0] and line.finish(back) == 127
}
