// All that's known about one day of the closure before it's planned. Times are the minutes that
// have passed since midnight, whatever the clocks do.
import time
import ./clock { DayClock, Minutes }
import ./line { Line, Stop }
import ./roads { Place }

// Far above any real crowd or bus, and low enough that totals of traveler minutes fit in an Int.
const max_people = 1_000_000

pub type Seats = Int where 1 <= it <= max_people
pub type Headcount = Int where 0 <= it <= max_people

// One arrival or one departure at an end of the closed stretch.
pub data Train {
  name: Text,
  station: Stop,
  time: Int,
  platform: Text,
  walk: Minutes,    // between its platform and the buses
  other_end: Text,  // where an arrival comes from, or where a departure goes
}

pub type Drivers = Int where it >= 1

// A bus may leave its depot at `from`, and has to be back there by `until`. `drivers` is the most
// shifts that it can have.
pub data Bus { name: Text, seats: Seats, depot: Place, from: Int, until: Int, drivers: Drivers }

type Length = Int where it >= 1

// The limits on drivers' work, in minutes.
pub data ShiftRules {
  max_spell: Length,  // the most driving between breaks
  break_minutes: Length,
  first_part: Length,  // the shortest pause that can begin a break in two parts
  max_shift: Length,
  handover: Minutes,      // how long a new driver is at work before the first turnaround
  relief_at: List<Stop>,  // where drivers may change
  sign_on: Minutes,       // a bus's first driver's work before it leaves its depot
  sign_off: Minutes,      // its last driver's work once it's back
}

// The trains that travelers can go on by after the bus, in order of time.
pub data Onward { destination: Text, trains: List<Train> }

// A journey between two stops that travelers make through the day.
pub data Flow { from: Stop, to: Stop, onward: Onward? }

pub type Start = off_train(Train) | at_stop(Int)

// Travelers of one flow who set out together. Without the closure they would have arrived, or have
// left on their onward train, at `usual_end`.
pub data Group { flow: Size, count: Headcount, start: Start, usual_end: Int }

pub data Day {
  date: time.Date,
  clock: DayClock,
  line: Line,
  arrivals: List<Train>,
  departures: List<Train>,
  buses: List<Bus>,
  flows: List<Flow>,
  groups: List<Group>,
  margin: Minutes,      // allowed on top of the walk at each change between a train and a bus
  turnaround: Minutes,  // how long a bus stands at a trip's first stop before it leaves
  max_wait: Minutes,    // a traveler with no seat after this long is left waiting
  // A minute of driving has to save travelers this many minutes in all.
  bus_minute_cost: Minutes,
  search_tries: Int,         // how many changes the planner tries
  shift_rules: ShiftRules?,  // none if breaks and shifts aren't planned
}

pub fn Day.flow_of(self, group: Size) -> read Flow { @flows[@groups[group].flow] }
