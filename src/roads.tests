const ring: List<Road> = [
  Road { from: 0, to: 1, minutes: 5 },
  Road { from: 1, to: 2, minutes: 7 },
  Road { from: 2, to: 0, minutes: 20 },
]

test "a time that isn't given is that of the quickest chain" {
  roads = Roads(["A", "B", "C"], ring)
  expect roads.minutes(0, 2) == 12
  expect roads.minutes(1, 0) == 27
  expect roads.minutes(1, 1) == 0
}

test "a time that's given is kept, though a chain is quicker" {
  roads = Roads(["A", "B", "C"], ring + [Road { from: 0, to: 2, minutes: 15 }])
  expect roads.minutes(0, 2) == 15
}

test "a place that can't be reached is named" {
  expect Roads(["A", "B", "C", "Depot"], ring) fails NoRoad { from: "A", to: "Depot" }
}
