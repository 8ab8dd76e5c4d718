// The command's answers about drivers' breaks and shifts.
import server/scenarios
import ../command { expect_refusal, printed_for }
import ../two_stops { TwoStops, bus }

// Breaks.

test "a trip is delayed for its driver's break" with scenarios {
  source = TwoStops {
    rules: `"max_wait": 25, "shifts": {}`,
    road_minutes: 90,
    buses: [bus(from: "06:00", until: "20:00")],
    outbound: [`"rail_minutes": 60, "at_stop": {"08:00": 40, "11:10": 20}`],
    inbound: [`"rail_minutes": 60, "at_stop": {"09:35": 30, "13:05": 10}`],
  }.source()

  expect printed_for(source, "", exit_code: 0) == """
    PLAN
    No trains between Aal and Berg, Saturday 2027-03-13
    ===================================================

    Travelers: 100 expected, 100 seated, 0 left waiting
    Trips:     4 express, 0 stopping
    Buses:     1 of 1 used
    Drivers:   1 of 1 used

    Leaves  From  Arrives  To    Service  Bus  Seats taken
    08:00   Aal   09:30    Berg  Express  101  40 of 50
    11:10   Aal   12:40    Berg  Express  101  20 of 50
    09:35   Berg  11:05    Aal   Express  101  30 of 50
    13:30   Berg  15:00    Aal   Express  101  10 of 50
    \u{c}
    REPLACEMENT BUSES from Aal to Berg
    No trains between Aal and Berg, Saturday 2027-03-13
    ===================================================

    Train arriving  Leaves  Bus      Arrives  Onward from Berg
                    08:00   Express  09:30
                    11:10   Express  12:40

    Extra journey time to  Average    Up to
    Berg                   +30 min  +30 min
    \u{c}
    REPLACEMENT BUSES from Berg to Aal
    No trains between Aal and Berg, Saturday 2027-03-13
    ===================================================

    Train arriving  Leaves  Bus      Arrives  Onward from Aal
                    09:35   Express  11:05
                    13:30   Express  15:00

    Extra journey time to  Average    Up to
    Aal                    +37 min  +55 min
    \u{c}
    DRIVER SHEET for bus 101, 50 seats, shift 1 of 1
    No trains between Aal and Berg, Saturday 2027-03-13
    ===================================================

    Start at Aal at 07:55, and end there at 15:00.
    4 trips, 360 minutes on the road.
    Break at Berg from 12:40 to 13:25.

    Drive    Place  Arrive  Leave  Off  On

    Express  Aal    07:55   08:00       40
             Berg   09:30           40

    Express  Berg   09:30   09:35       30
             Aal    11:05           30

    Express  Aal    11:05   11:10       20
             Berg   12:40           20

    Express  Berg   12:40   13:30       10
             Aal    15:00           10
    \u{c}
    SHIFTS
    No trains between Aal and Berg, Saturday 2027-03-13
    ===================================================

    Bus  Shift  Starts  From  Ends   To   Driving  Longest spell
    101      1  07:55   Aal   15:00  Aal      360            270
    \u{c}
    EXTRA JOURNEY TIME
    No trains between Aal and Berg, Saturday 2027-03-13
    ===================================================

    From  To    Travelers  Least  Average  Most  Left waiting  Too late
    Aal   Berg         60    +30      +30   +30             0         0
    Berg  Aal          40    +30      +37   +55             0         0

    Minutes more than the usual journey by rail, with walks and waits. They don't
    cover travelers who are left waiting or are too late for their last train.

    """
}

test "the drive home waits for a break" with scenarios {
  source = TwoStops {
    rules: `"max_wait": 0, "shifts": {}`,
    road_minutes: 90,
    buses: [bus(from: "06:00", until: "14:55")],
    outbound: [`"rail_minutes": 60, "at_stop": {"08:00": 40, "11:10": 20}`],
    inbound: [`"rail_minutes": 60, "at_stop": {"09:35": 30}`],
  }.source()

  expect printed_for(source, "--only drivers", exit_code: 0) == """
    DRIVER SHEET for bus 101, 50 seats, shift 1 of 1
    No trains between Aal and Berg, Saturday 2027-03-13
    ===================================================

    Start at Aal at 07:55, and end there at 14:55.
    3 trips, 360 minutes on the road.
    Break at Berg from 12:40 to 13:25.

    Drive    Place  Arrive  Leave  Off  On

    Express  Aal    07:55   08:00       40
             Berg   09:30           40

    Express  Berg   09:30   09:35       30
             Aal    11:05           30

    Express  Aal    11:05   11:10       20
             Berg   12:40           20

    Empty    Berg           13:25
             Aal    14:55

    """
}

test "travelers are left waiting if that break would make the bus late for its depot"
    with scenarios {
  source = TwoStops {
    rules: `"max_wait": 0, "shifts": {}`,
    road_minutes: 90,
    buses: [bus(from: "06:00", until: "14:54")],
    outbound: [`"rail_minutes": 60, "at_stop": {"08:00": 40, "11:10": 20}`],
    inbound: [`"rail_minutes": 60, "at_stop": {"09:35": 30}`],
  }.source()

  expect printed_for(source, "--only summary", exit_code: 1) == """
    PLAN
    No trains between Aal and Berg, Saturday 2027-03-13
    ===================================================

    Travelers: 90 expected, 70 seated, 20 left waiting
    Trips:     2 express, 0 stopping
    Buses:     1 of 1 used
    Drivers:   1 of 1 used

    Left waiting  From  Time               To
              20  Aal   11:10 at the stop  Berg

    Leaves  From  Arrives  To    Service  Bus  Seats taken
    08:00   Aal   09:30    Berg  Express  101  40 of 50
    09:35   Berg  11:05    Aal   Express  101  30 of 50

    """
}

test "a break in two parts saves a change of driver" with scenarios {
  source = TwoStops {
    rules: `"max_wait": 0, "shifts": {}`,
    road_minutes: 90,
    buses: [bus(from: "06:00", until: "20:00", drivers: 2)],
    outbound: [`"rail_minutes": 60, "at_stop": {"08:00": 40, "11:55": 20}`],
    inbound: [`"rail_minutes": 60, "at_stop": {"09:50": 30, "13:30": 10}`],
  }.source()

  expect printed_for(source, "--only drivers", exit_code: 0) == """
    DRIVER SHEET for bus 101, 50 seats, shift 1 of 1
    No trains between Aal and Berg, Saturday 2027-03-13
    ===================================================

    Start at Aal at 07:55, and end there at 15:00.
    4 trips, 360 minutes on the road.
    Part break at Berg from 09:30 to 09:45.
    Part break at Aal from 11:20 to 11:50.

    Drive    Place  Arrive  Leave  Off  On

    Express  Aal    07:55   08:00       40
             Berg   09:30           40

    Express  Berg   09:30   09:50       30
             Aal    11:20           30

    Express  Aal    11:20   11:55       20
             Berg   13:25           20

    Express  Berg   13:25   13:30       10
             Aal    15:00           10

    """
}

test "a spell of more than a day is refused with the range that's allowed" with scenarios {
  source = TwoStops {
    rules: `"shifts": {"max_spell": 1441}`,
    ends: ("A", "B"),
    buses: [bus("1", depot: "A", drivers: 2)],
    outbound: [`"rail_minutes": 20, "at_stop": {"08:00": 20}`],
  }.source()

  expect_refusal(source, "", `"shifts.max_spell": must be 1 to 1440`)
}

// Changes of driver.

test "a duty is cut where its longest shift is shortest" with scenarios {
  source = TwoStops {
    rules: `"max_wait": 0, "shifts": {}`,
    road_minutes: 90,
    buses: [bus(from: "06:00", until: "20:00", drivers: 2)],
    outbound: [`"rail_minutes": 60, "at_stop": {"08:00": 40, "11:55": 20}`],
    inbound: [`"rail_minutes": 60, "at_stop": {"10:05": 30, "13:30": 10}`],
  }.source()

  expect printed_for(source, "--only shifts", exit_code: 0) == """
    SHIFTS
    No trains between Aal and Berg, Saturday 2027-03-13
    ===================================================

    Bus  Shift  Starts  From  Ends   To   Driving  Longest spell
    101      1  07:55   Aal   11:35  Aal      180            180
    101      2  11:40   Aal   15:00  Aal      180            180

    """
}

test "drivers change only at a relief stop" with scenarios {
  source = TwoStops {
    rules: `"max_wait": 0, "shifts": {"relief_at": ["Berg"]}`,
    road_minutes: 90,
    buses: [bus(from: "06:00", until: "20:00", drivers: 2)],
    outbound: [`"rail_minutes": 60, "at_stop": {"08:00": 40, "11:55": 20}`],
    inbound: [`"rail_minutes": 60, "at_stop": {"10:05": 30, "13:30": 10}`],
  }.source()

  expect printed_for(source, "--only drivers", exit_code: 0) == """
    DRIVER SHEET for bus 101, 50 seats, shift 1 of 2
    No trains between Aal and Berg, Saturday 2027-03-13
    ===================================================

    Start at Aal at 07:55, and end at Berg at 09:30.
    1 trip, 90 minutes on the road.

    Drive    Place  Arrive  Leave  Off  On

    Express  Aal    07:55   08:00       40
             Berg   09:30           40
    \u{c}
    DRIVER SHEET for bus 101, 50 seats, shift 2 of 2
    No trains between Aal and Berg, Saturday 2027-03-13
    ===================================================

    Start at Berg at 09:50, and end at Aal at 15:00.
    3 trips, 270 minutes on the road.
    Part break at Aal from 11:35 to 11:50.

    Drive    Place  Arrive  Leave  Off  On

    Express  Berg   09:50   10:05       30
             Aal    11:35           30

    Express  Aal    11:35   11:55       20
             Berg   13:25           20

    Express  Berg   13:25   13:30       10
             Aal    15:00           10

    """
}

const three_stops = `
  {
    "date": "2027-03-13", "max_wait": 0, "shifts": {"max_shift": 480, "handover": 15},
    "stops": [
      {
        "name": "Aal",
        "walks": {"1": 3},
        "arrivals": [
          {"train": "IC 1", "time": "06:55", "platform": "1", "from": "Noord"},
          {"train": "IC 2", "time": "13:56", "platform": "1", "from": "Noord"}
        ]
      },
      {"name": "Mid"},
      {"name": "Berg"}
    ],
    "roads": [
      {"from": "Aal", "to": "Mid", "minutes": 15},
      {"from": "Mid", "to": "Berg", "minutes": 20},
      {"from": "Aal", "to": "Berg", "minutes": 30},
      {"from": "Garage", "to": "Aal", "minutes": 10},
      {"from": "Garage", "to": "Berg", "minutes": 15}
    ],
    "buses": [
      {"name": "101", "seats": 50, "depot": "Garage", "from": "06:00", "until": "20:00",
       "drivers": 3},
      {"name": "102", "seats": 50, "depot": "Garage", "from": "20:00", "until": "23:00"}
    ],
    "travelers": [
      {"from": "Aal", "to": "Mid", "rail_minutes": 8, "off_trains": {"IC 1": 12}},
      {"from": "Aal", "to": "Berg", "rail_minutes": 18, "off_trains": {"IC 2": 40}}
    ]
  }
  `

test "an empty drive belongs to the shift before the change" with scenarios {
  expect printed_for(three_stops, "", exit_code: 0) == """
    PLAN
    No trains between Aal and Berg, Saturday 2027-03-13
    ===================================================

    Travelers: 52 expected, 52 seated, 0 left waiting
    Trips:     1 express, 1 stopping
    Buses:     1 of 2 used
    Drivers:   2 of 4 used

    Leaves  From  Arrives  To    Service   Bus  Seats taken
    07:00   Aal   07:36    Berg  Stopping  101  12 of 50
    14:01   Aal   14:31    Berg  Express   101  40 of 50
    \u{c}
    REPLACEMENT BUSES from Aal to Berg
    No trains between Aal and Berg, Saturday 2027-03-13
    ===================================================

    Train arriving         Leaves  Bus       Arrives  Onward from Berg
    06:55 IC 1 from Noord  07:00   Stopping  07:36
    13:56 IC 2 from Noord  14:01   Express   14:31

    Stopping buses also call at   After
    Mid                          15 min

    Extra journey time to  Average    Up to
    Mid                    +12 min  +12 min
    Berg                   +17 min  +17 min
    \u{c}
    REPLACEMENT BUSES from Mid to Berg
    No trains between Aal and Berg, Saturday 2027-03-13
    ===================================================

    Leaves  Bus       Arrives  Onward from Berg
    07:16   Stopping  07:36
    \u{c}
    REPLACEMENT BUSES from Mid to Aal
    No trains between Aal and Berg, Saturday 2027-03-13
    ===================================================

    No buses are planned.
    \u{c}
    REPLACEMENT BUSES from Berg to Aal
    No trains between Aal and Berg, Saturday 2027-03-13
    ===================================================

    No buses are planned.
    \u{c}
    DRIVER SHEET for bus 101, 50 seats, shift 1 of 2
    No trains between Aal and Berg, Saturday 2027-03-13
    ===================================================

    Start at Garage at 06:45, and end at Aal at 08:06.
    1 trip, 76 minutes on the road.

    Drive     Place   Arrive  Leave  Off  On

    Empty     Garage          06:45
              Aal     06:55

    Stopping  Aal     06:55   07:00       12
              Mid     07:15   07:16   12   0
              Berg    07:36            0

    Empty     Berg            07:36
              Aal     08:06
    \u{c}
    DRIVER SHEET for bus 101, 50 seats, shift 2 of 2
    No trains between Aal and Berg, Saturday 2027-03-13
    ===================================================

    Start at Aal at 13:41, and end at Garage at 14:46.
    1 trip, 45 minutes on the road.

    Drive    Place   Arrive  Leave  Off  On

    Express  Aal     13:41   14:01       40
             Berg    14:31           40

    Empty    Berg            14:31
             Garage  14:46
    \u{c}
    SHIFTS
    No trains between Aal and Berg, Saturday 2027-03-13
    ===================================================

    Bus  Shift  Starts  From    Ends   To      Driving  Longest spell
    101      1  06:45   Garage  08:06  Aal          76             76
    101      2  13:41   Aal     14:46  Garage       45             45
    \u{c}
    EXTRA JOURNEY TIME
    No trains between Aal and Berg, Saturday 2027-03-13
    ===================================================

    From  To    Travelers  Least  Average  Most  Left waiting  Too late
    Aal   Mid          12    +12      +12   +12             0         0
    Aal   Berg         40    +17      +17   +17             0         0

    Minutes more than the usual journey by rail, with walks and waits. They don't
    cover travelers who are left waiting or are too late for their last train.

    """
}

test "a relief stop that isn't an end is refused by name" with scenarios {
  source = three_stops.replace(`"max_shift": 480, "handover": 15`, `"relief_at": ["Aal", "Mid"]`)
  expect_refusal(source, "", "Mid is in relief_at, but isn't an end of the closed stretch")
}

// Trips for nobody.

test "a drive back runs as a trip for nobody, so that drivers can change" with scenarios {
  every_two_hours = `
    {"07:00": 20, "09:00": 20, "11:00": 20, "13:00": 20,
     "15:00": 20, "17:00": 20, "19:00": 20, "21:00": 20}
    `
  source = TwoStops {
    rules: `"shifts": {"relief_at": ["B"]}`,
    ends: ("A", "B"),
    buses: [bus("1", depot: "A", drivers: 2)],
    outbound: [`"rail_minutes": 20, "at_stop": ` + every_two_hours],
  }.source()

  expect printed_for(source, "--only delays", exit_code: 0) == """
    EXTRA JOURNEY TIME
    No trains between A and B, Saturday 2027-03-13
    ==============================================

    From  To  Travelers  Least  Average  Most  Left waiting  Too late
    A     B         160    +20      +20   +20             0         0

    Minutes more than the usual journey by rail, with walks and waits. They don't
    cover travelers who are left waiting or are too late for their last train.

    """
}

test "so does the drive home that a bus's only trip brings about" with scenarios {
  source = TwoStops {
    rules: `"shifts": {"max_shift": 100, "sign_on": 15, "sign_off": 10}`,
    ends: ("A", "B"),
    buses: [bus("1", depot: "A", drivers: 2)],
    outbound: [`"rail_minutes": 20, "at_stop": {"08:00": 20}`],
  }.source()

  expect printed_for(source, "--only delays", exit_code: 0) == """
    EXTRA JOURNEY TIME
    No trains between A and B, Saturday 2027-03-13
    ==============================================

    From  To  Travelers  Least  Average  Most  Left waiting  Too late
    A     B          20    +20      +20   +20             0         0

    Minutes more than the usual journey by rail, with walks and waits. They don't
    cover travelers who are left waiting or are too late for their last train.

    """
}
