import ./samples { express, small_day, stopping }

// These come off the train at 480, and would usually go on by the one at 509.
const to_zuid = Ride { group: 0, from: 0, to: 2, count: 1 }

test "those who still catch their usual train lose no time" {
  expect extra_minutes(small_day(), express(485), to_zuid) == 0
}

test "a minute later, they lose all the time until the next train" {
  expect extra_minutes(small_day(), express(486), to_zuid) == 36
  expect wait_minutes(small_day(), express(486), to_zuid) == 1
}

test "missing the last train isn't reported as a delay" {
  expect extra_minutes(small_day(), express(514), to_zuid) == 36
  expect extra_minutes(small_day(), express(515), to_zuid) is none
}

test "a journey with no onward train ends when the bus arrives" {
  from_berg = Ride { group: 3, from: 1, to: 2, count: 1 }
  expect wait_minutes(small_day(), stopping(485), from_berg) == 6
  expect extra_minutes(small_day(), stopping(485), from_berg) == 6 + 15 - 7
}
