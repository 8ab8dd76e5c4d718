// Which changes between a train and a bus can be made. The planner and the posters both ask here.
import ./clock { Minutes }
import ./day { Start, Train }

// The earliest that a bus may leave if it's to connect from this arrival.
pub fn ready_after(train: Train, margin: Minutes) -> Int { train.time + train.walk + margin }

// The earliest that a bus may leave with these travelers.
pub fn ready_time(start: Start, margin: Minutes) -> Int {
  claim match start {
    :off_train(train) => result - train.time == train.walk + margin
    :at_stop(time) => result == time
  }

  match start {
    :off_train(train) => ready_after(train, margin)
    :at_stop(time) => time
  }
}

pub fn can_catch(train: Train, margin: Minutes, bus_arrives: Int) -> Bool {
  bus_arrives + train.walk + margin <= train.time
}

// The first of these departures that can be caught from a bus.
pub fn first_catchable(trains: [Train], margin: Minutes, bus_arrives: Int) -> read Train? {
  // Nobody has to hurry for it, and nobody is told that there's no train when they could catch one.
  claim if result is some(train) {
    trains.has(train) and train.time - bus_arrives >= train.walk + margin
  }

  claim if result is none {
    every train in trains { train.time - bus_arrives < train.walk + margin }
  }

  trains.first_where(train => can_catch(train, margin, bus_arrives))
}
