fn train_at(time: Int, walk: Minutes) -> Train {
  Train { name: "IC", station: 0, time, platform: "1", walk, other_end: "Zuid" }
}

test "travelers off a train need the walk and the margin, and others need neither" {
  expect ready_time(:off_train(train_at(480, 4)), 2) == 486
  expect ready_time(:at_stop(480), 2) == 480
}

test "a train is caught with just enough time, and missed by one minute" {
  trains = [train_at(500, 4), train_at(530, 4)]
  expect first_catchable(trains, 2, 494)?.time == 500
  expect first_catchable(trains, 2, 495)?.time == 530
  expect first_catchable(trains, 2, 525) is none
  expect first_catchable([], 2, 0) is none
}

test "of two trains at the same time, only the nearer may be caught" {
  expect first_catchable([train_at(500, 9), train_at(500, 3)], 2, 495)?.walk == 3
}
