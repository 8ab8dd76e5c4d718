import ./samples { express, express_back, small_day, stopping }

// The sample's groups are:
//   0: 60 from Aal to Cuijk, ready at 485     2: 15 from Aal to Berg, ready at 485
//   1: 10 from Aal to Cuijk, ready at 518     3: 12 from Berg to Cuijk, ready at 490
fn seat_sample(timetable: [Run]) -> Seating {
  day = small_day()
  seat(day, Queues(day), timetable)
}

fn with_50_seats(trip: Trip) -> Run { Run { bus: 0, trip } }

fn with_30_seats(trip: Trip) -> Run { Run { bus: 1, trip } }

fn Run.counts(self) -> List<(Int, Int)> { @rides.map(ride => (Int(ride.group), Int(ride.count))) }

test "with no bus going their way, everyone is left waiting" {
  expect seat_sample([]).left_waiting == [60, 10, 15, 12]
  expect seat_sample([with_50_seats(express_back(485))]).left_waiting == [60, 10, 15, 12]
}

test "an express takes only those who go all the way, until it's full" {
  expect seat_sample([with_50_seats(express(485))]).left_waiting == [10, 10, 15, 12]
}

test "nobody boards before the walk and the margin are over, or after the longest wait" {
  expect seat_sample([with_50_seats(express(484))]).left_waiting[0] == 60
  expect seat_sample([with_50_seats(express(515))]).left_waiting[0] == 10
  expect seat_sample([with_50_seats(express(516))]).left_waiting[0] == 60
}

test "local travelers board first, and their seats are used again when they get off" {
  seating = seat_sample([with_30_seats(stopping(485))])
  expect seating.runs[0].counts() == [(2, 15), (0, 15), (3, 12)]
}

test "a bus that's full leaves travelers behind on the way" {
  var day = small_day()
  day.groups[2].count = 5
  seating = seat(day, Queues(day), [with_30_seats(stopping(485))])
  expect seating.left_waiting == [35, 10, 0, 7]
}

test "a crowd spills over onto the next bus" {
  seating = seat_sample([with_50_seats(express(485)), with_30_seats(stopping(485))])
  expect seating.runs[1].counts() == [(2, 15), (0, 10), (3, 12)]
  expect seating.left_waiting == [0, 10, 0, 0]
}

test "of two groups that are ready together for the same journey, the first listed boards first" {
  var day = small_day()
  day.groups[1].start = :at_stop(485)
  expect seat(day, Queues(day), [with_50_seats(express(485))]).runs[0].counts() == [(0, 50)]
}
