// Days for the other tests to share.
import json
import ./clock { ClockTime }
import ./day { Day, ShiftRules }
import ./day_file { DayFile, FlowEntry }
import ./draft { Draft }
import ./duties { Duty }
import ./input
import ./line { Trip }
import ./plan { Plan }

// An express takes 20 minutes. A stopping bus takes 26, and stands at Berg for one of them.
pub const small_file = `
  {
    "date": "2027-03-13",
    "stops": [
      {
        "name": "Aal",
        "walks": {"1": 3, "2": 6},
        "arrivals": [
          {"train": "IC 3", "time": "08:30", "platform": "2", "from": "Noord"},
          {"train": "IC 1", "time": "08:00", "platform": "1", "from": "Noord"}
        ]
      },
      {"name": "Berg"},
      {
        "name": "Cuijk",
        "walks": {"4": 2, "5": 9},
        "departures": [
          {"train": "IC 11", "time": "08:29", "platform": "4", "to": "Zuid"},
          {"train": "IC 13", "time": "09:05", "platform": "5", "to": "Zuid"},
          {"train": "SPR 15", "time": "08:40", "platform": "4", "to": "Oost"}
        ]
      }
    ],
    "roads": [
      {"from": "Aal", "to": "Berg", "minutes": 10},
      {"from": "Berg", "to": "Cuijk", "minutes": 15},
      {"from": "Aal", "to": "Cuijk", "minutes": 20},
      {"from": "Garage", "to": "Aal", "minutes": 7, "minutes_back": 8}
    ],
    "buses": [
      {"name": "B1", "seats": 50, "depot": "Garage", "from": "07:00", "until": "12:00"},
      {"name": "B2", "seats": 30, "depot": "Aal", "from": "07:00", "until": "12:00"}
    ],
    "travelers": [
      {"from": "Aal", "to": "Cuijk", "rail_minutes": 12, "onward_to": "Zuid",
       "off_trains": {"IC 1": 60, "IC 3": 10}},
      {"from": "Aal", "to": "Berg", "rail_minutes": 5, "off_trains": {"IC 1": 15}},
      {"from": "Berg", "to": "Cuijk", "rail_minutes": 7, "at_stop": {"08:10": 12, "09:10": 0}}
    ],
    "search_tries": 2000
  }
  `

pub fn small_day() -> Day { input.read_day(small_file) }

// The sample, with these fields in its `shifts`.
pub fn small_file_with_shifts(fields: Str) -> Text {
  small_file.replace(`"search_tries"`, `"shifts": {` + fields + `}, "search_tries"`)
}

pub fn express(leaves: Int) -> Trip { Trip { direction: :outbound, service: :express, leaves } }

pub fn stopping(leaves: Int) -> Trip { Trip { ..express(leaves), service: :stopping } }

pub fn express_back(leaves: Int) -> Trip { Trip { ..express(leaves), direction: :inbound } }

// A draft in which each bus has the given trips.
pub fn draft_with(day: Day, duties: List<List<Trip>>) -> Draft {
  var draft = Draft(day)
  for bus, trips in duties { expect draft.try_change([Duty { bus, trips }], :any_score) }

  draft
}

pub fn plan_with(day: Day, duties: List<List<Trip>>) -> Plan { Plan(draft_with(day, duties)) }

// An express takes 90 minutes, and the one bus is kept at Aal. Its turnaround is 5 minutes.
pub fn long_line_file() -> DayFile {
  json.decode_strict<DayFile>(`
    {
      "date": "2027-03-13",
      "shifts": {},
      "stops": [{"name": "Aal"}, {"name": "Berg"}],
      "roads": [{"from": "Aal", "to": "Berg", "minutes": 90}],
      "buses": [{"name": "101", "seats": 50, "depot": "Aal", "from": "06:00", "until": "30:00"}],
      "travelers": []
    }
    `)
}

// Trips on that line, out at 08:00 and then back and forth, with these pauses between them.
pub fn shuttle(pauses: [Int]) -> List<Trip> {
  var trips: List<Trip> = [express(480)]
  for at, pause in pauses {
    leaves = trips[at].leaves + 90 + pause + 5
    trips.push(if at % 2 == 0 { express_back(leaves) } else { express(leaves) })
  }

  trips
}

pub fn rules_of(day: Day) -> ShiftRules { day.shift_rules else panic("the day has shifts") }

// Each pair is a minute, and how many turn up at the stop then.
pub fn turning_up(from: Str, to: Str, counts: [(Int, Int)]) -> FlowEntry {
  var flow = FlowEntry { from, to, rail_minutes: 10 }
  for (minute, count) in counts { flow.at_stop[ClockTime { minute }] = count }
  flow
}

// The long line, with travelers who turn up at each end.
pub fn long_line_with(at_aal: [(Int, Int)], at_berg: [(Int, Int)]) -> DayFile {
  travelers: List<FlowEntry> = [
    turning_up("Aal", "Berg", at_aal),
    turning_up("Berg", "Aal", at_berg),
  ]
  DayFile { ..long_line_file(), travelers }
}
