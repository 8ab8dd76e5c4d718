// The command's answers about the nights when the clocks change.
import server/scenarios
import ../command { expect_refusal, printed_for }
import ../two_stops { TwoStops, bus }

test "a trip takes its usual minutes while the clocks go forward" with scenarios {
  source = TwoStops {
    date: "2027-03-27",
    trains_at_first: `
      "walks": {"1": 4}, "arrivals": [
        {"train": "N 1", "time": "25:34", "platform": "1", "from": "Noord"}
      ]
      `,
    trains_at_last: `
      "walks": {"2": 3}, "departures": [
        {"train": "N 11", "time": "27:24", "platform": "2", "to": "Zuid"},
        {"train": "N 13", "time": "27:25", "platform": "2", "to": "Zuid"}
      ]
      `,
    buses: [bus(from: "22:00", until: "30:00")],
    outbound: [`"rail_minutes": 20, "off_trains": {"N 1": 20}`],
  }.source()

  expect printed_for(source, "", exit_code: 0) == """
    PLAN
    No trains between Aal and Berg, Saturday 2027-03-27
    ===================================================

    Travelers: 20 expected, 20 seated, 0 left waiting
    Trips:     1 express, 0 stopping
    Buses:     1 of 1 used

    Leaves   From  Arrives  To    Service  Bus  Seats taken
    01:40+1  Aal   03:20+1  Berg  Express  101  20 of 50
    \u{c}
    REPLACEMENT BUSES from Aal to Berg
    No trains between Aal and Berg, Saturday 2027-03-27
    ===================================================

    Train arriving          Leaves   Bus      Arrives  Onward from Berg
    01:34+1 N 1 from Noord  01:40+1  Express  03:20+1  03:25+1 N 13 to Zuid, platform 2

    Extra journey time to  Average    Up to
    Berg                   +26 min  +26 min
    \u{c}
    REPLACEMENT BUSES from Berg to Aal
    No trains between Aal and Berg, Saturday 2027-03-27
    ===================================================

    No buses are planned.
    \u{c}
    DRIVER SHEET for bus 101, 50 seats
    No trains between Aal and Berg, Saturday 2027-03-27
    ===================================================

    Start at Aal at 01:35+1, and end there at 04:00+1.
    1 trip, 80 minutes on the road.

    Drive    Place  Arrive   Leave    Off  On

    Express  Aal    01:35+1  01:40+1       20
             Berg   03:20+1            20

    Empty    Berg            03:20+1
             Aal    04:00+1
    \u{c}
    EXTRA JOURNEY TIME
    No trains between Aal and Berg, Saturday 2027-03-27
    ===================================================

    From  To    Travelers  Least  Average  Most  Left waiting  Too late
    Aal   Berg         20    +26      +26   +26             0         0

    Minutes more than the usual journey by rail, with walks and waits. They don't
    cover travelers who are left waiting or are too late for their last train.

    """
}

const october_night = TwoStops {
  date: "2027-10-30",
  trains_at_first: `
    "walks": {"1": 4}, "arrivals": [
      {"train": "N 1", "time": "26:34 summer", "platform": "1", "from": "Noord"}
    ]
    `,
  trains_at_last: `
    "walks": {"2": 3}, "departures": [
      {"train": "N 11", "time": "26:55 summer", "platform": "2", "to": "Zuid"},
      {"train": "N 13", "time": "26:25 winter", "platform": "2", "to": "Zuid"}
    ]
    `,
  buses: [bus(from: "22:00", until: "30:00")],
  outbound: [`"rail_minutes": 20, "onward_to": "Zuid", "off_trains": {"N 1": 20}`],
}

test "a poster says which of the two hours it means when the clocks go back" with scenarios {
  source = october_night.source()
  expect printed_for(source, "--only posters", exit_code: 0) == """
    REPLACEMENT BUSES from Aal to Berg
    No trains between Aal and Berg, Saturday 2027-10-30
    ===================================================

    Train arriving                        Leaves                 Bus      Arrives                Onward from Berg
    02:34+1 (summer time) N 1 from Noord  02:40+1 (summer time)  Express  02:20+1 (winter time)  02:25+1 (winter time) N 13 to Zuid, platform 2

    Extra journey time to  Average    Up to
    Zuid via Berg          +30 min  +30 min
    \u{c}
    REPLACEMENT BUSES from Berg to Aal
    No trains between Aal and Berg, Saturday 2027-10-30
    ===================================================

    No buses are planned.

    """
}

test "a file has to say which of them it means" with scenarios {
  source = october_night.source().replace("26:34 summer", "26:34")
  expect_refusal(source, "", "the clocks go back that night, so write 26:34 summer or 26:34 winter")
}

test "signing on and off takes its full minutes across a change of the clocks on another day"
    with scenarios {
  late = (`"sign_off": 180`, `{"46:00": 20}`)
  early = (`"sign_on": 1320`, `{"00:30": 20}`)
  (date, (signing, at_aal), line) = each(
    ("03-26", late, "Sign off at Aal from 23:20+1 to 03:20+2."),
    ("10-29", late, "Sign off at Aal from 23:20+1 to 02:20+2 (summer time)."),
    ("03-29", early, "Sign on at Aal from 01:25-1 to 00:25."),
    ("11-01", early, "Sign on at Aal from 02:25-1 (winter time) to 00:25."),
  )
  source = TwoStops {
    date: "2027-{date}",
    rules: `"max_wait": 10, "shifts": {"max_shift": 1440, ` + signing + `}`,
    buses: [bus(from: "00:00", until: "47:59")],
    outbound: [`"rail_minutes": 20, "at_stop": ` + at_aal],
  }.source()

  expect printed_for(source, "--only drivers", exit_code: 0).lines().has(line)
}
