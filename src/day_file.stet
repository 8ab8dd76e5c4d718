// The shape of the JSON file that describes a day. README.md explains each field.
import json { Json }
import time
import ./clock { ClockTime, Minutes, PositiveMinutes }
import ./day { Drivers, Headcount, Seats }

// Names are printed on posters, so they can't hold anything that would disturb a page.
pub type Name = Text
  where not it.is_blank() and not it.char_list().any(c => c.is_unsafe_to_print()),
    "must be one line of printable text"

pub data DayFile {
  date: time.Date,
  stops: List<StopEntry>,
  roads: List<RoadEntry>,
  buses: List<BusEntry>,
  travelers: List<FlowEntry>,
  margin: Minutes = 2,
  turnaround: Minutes = 5,
  dwell: Minutes = 1,
  max_wait: Minutes = 30,
  bus_minute_cost: Minutes = 10,
  search_tries: u32 = 200_000,
  shifts: ShiftsEntry? = none,
}

pub DayFile is Json

pub data StopEntry {
  name: Name,
  walks: Map<Text, Minutes> = Map(),
  arrivals: List<ArrivalEntry> = [],
  departures: List<DepartureEntry> = [],
}

pub data ArrivalEntry { train: Name, time: ClockTime, platform: Name, from: Name }
pub data DepartureEntry { train: Name, time: ClockTime, platform: Name, to: Name }

pub data RoadEntry {
  from: Name,
  to: Name,
  minutes: PositiveMinutes,
  minutes_back: PositiveMinutes? = none,
}

pub data BusEntry {
  name: Name,
  seats: Seats,
  depot: Name,
  from: ClockTime,
  until: ClockTime,
  drivers: Drivers? = none,
}

pub data FlowEntry {
  from: Name,
  to: Name,
  rail_minutes: PositiveMinutes,
  onward_to: Name? = none,
  off_trains: Map<Text, Headcount> = Map(),
  at_stop: Map<ClockTime, Headcount> = Map(),
}

pub data ShiftsEntry {
  max_spell: PositiveMinutes = 270,
  break_minutes: PositiveMinutes = 45,
  first_part: PositiveMinutes = 15,
  max_shift: PositiveMinutes = 540,
  handover: Minutes = 10,
  relief_at: List<Name>? = none,  // both ends, if it's left out
  sign_on: Minutes = 0,
  sign_off: Minutes = 0,
}
