import ./samples { express, express_back, small_day, stopping }

// B1 is available from 420 to 720. Its garage is 7 minutes from Aal, and 8 on the way back.
fn b1_can_drive(trips: [Trip]) -> Bool {
  day = small_day()
  can_drive(day, day.buses[0], trips)
}

test "a bus may stay at its depot" { expect b1_can_drive([]) }

test "the first trip allows for the drive from the depot and the turnaround" {
  expect b1_can_drive([express(432)])
  expect not b1_can_drive([express(431)])
}

test "a trip back needs only the turnaround" {
  expect b1_can_drive([stopping(480), express_back(511)])
  expect not b1_can_drive([stopping(480), express_back(510)])
}

test "a second trip the same way needs an empty drive too" {
  expect b1_can_drive([express(480), express(525)])
  expect not b1_can_drive([express(480), express(524)])
}

test "trips can't be at once or out of order" {
  expect not b1_can_drive([express(480), express(480)])
  expect not b1_can_drive([express(600), express_back(480)])
}

test "the bus has to be home by the end of its hours" {
  expect b1_can_drive([express(672)])
  expect not b1_can_drive([express(673)])
}

test "driving time includes the empty drives, and not the waits between trips" {
  day = small_day()
  expect driving_minutes(day, day.buses[0], []) == 0
  expect driving_minutes(day, day.buses[0], [express(480), stopping(600)]) == 7 + 20 + 20 + 26 + 28
}
