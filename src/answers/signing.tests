// The command's answers about signing on and off.
import server/scenarios
import ../command { expect_refusal, printed_for }
import ../two_stops { TwoStops, bus }

const garage_roads: List<Text> = [
  `"from": "Garage", "to": "Aal", "minutes": 20`,
  `"from": "Garage", "to": "Berg", "minutes": 25`,
]

test "signing on and off is on the sheet and in the shift's times, and nowhere else"
    with scenarios {
  source = TwoStops {
    rules: `"max_wait": 10, "shifts": {"sign_on": 15, "sign_off": 10}`,
    more_roads: garage_roads,
    buses: [bus(depot: "Garage", from: "06:00", until: "23:00")],
    outbound: [`"rail_minutes": 20, "at_stop": {"08:00": 40}`],
  }.source()

  expect printed_for(source, "", exit_code: 0) == """
    PLAN
    No trains between Aal and Berg, Saturday 2027-03-13
    ===================================================

    Travelers: 40 expected, 40 seated, 0 left waiting
    Trips:     1 express, 0 stopping
    Buses:     1 of 1 used
    Drivers:   1 of 1 used

    Leaves  From  Arrives  To    Service  Bus  Seats taken
    08:00   Aal   08:40    Berg  Express  101  40 of 50
    \u{c}
    REPLACEMENT BUSES from Aal to Berg
    No trains between Aal and Berg, Saturday 2027-03-13
    ===================================================

    Train arriving  Leaves  Bus      Arrives  Onward from Berg
                    08:00   Express  08:40

    Extra journey time to  Average    Up to
    Berg                   +20 min  +20 min
    \u{c}
    REPLACEMENT BUSES from Berg to Aal
    No trains between Aal and Berg, Saturday 2027-03-13
    ===================================================

    No buses are planned.
    \u{c}
    DRIVER SHEET for bus 101, 50 seats, shift 1 of 1
    No trains between Aal and Berg, Saturday 2027-03-13
    ===================================================

    Start at Garage at 07:20, and end there at 09:15.
    1 trip, 85 minutes on the road.
    Sign on at Garage from 07:20 to 07:35.
    Sign off at Garage from 09:05 to 09:15.

    Drive    Place   Arrive  Leave  Off  On

    Empty    Garage          07:35
             Aal     07:55

    Express  Aal     07:55   08:00       40
             Berg    08:40           40

    Empty    Berg            08:40
             Garage  09:05
    \u{c}
    SHIFTS
    No trains between Aal and Berg, Saturday 2027-03-13
    ===================================================

    Bus  Shift  Starts  From    Ends   To      Driving  Longest spell
    101      1  07:20   Garage  09:15  Garage       85             85
    \u{c}
    EXTRA JOURNEY TIME
    No trains between Aal and Berg, Saturday 2027-03-13
    ===================================================

    From  To    Travelers  Least  Average  Most  Left waiting  Too late
    Aal   Berg         40    +20      +20   +20             0         0

    Minutes more than the usual journey by rail, with walks and waits. They don't
    cover travelers who are left waiting or are too late for their last train.

    """
}

test "a bus that's kept at its first stop is signed on before the turnaround" with scenarios {
  source = TwoStops {
    rules: `"max_wait": 10, "shifts": {"sign_on": 12}`,
    buses: [bus(from: "07:55", until: "23:00")],
    outbound: [`"rail_minutes": 20, "at_stop": {"08:00": 40}`],
    inbound: [`"rail_minutes": 20, "at_stop": {"08:50": 30}`],
  }.source()

  expect printed_for(source, "--only drivers", exit_code: 0) == """
    DRIVER SHEET for bus 101, 50 seats, shift 1 of 1
    No trains between Aal and Berg, Saturday 2027-03-13
    ===================================================

    Start at Aal at 07:43, and end there at 09:30.
    2 trips, 80 minutes on the road.
    Sign on at Aal from 07:43 to 07:55.

    Drive    Place  Arrive  Leave  Off  On

    Express  Aal    07:55   08:00       40
             Berg   08:40           40

    Express  Berg   08:40   08:50       30
             Aal    09:30           30

    """
}

test "the first driver signs on, and the last signs off" with scenarios {
  source = TwoStops {
    rules: `"max_wait": 10, "shifts": {"sign_on": 15, "sign_off": 10}`,
    more_roads: garage_roads,
    buses: [bus(depot: "Garage", from: "06:00", until: "23:00", drivers: 2)],
    outbound: [`"rail_minutes": 20, "at_stop": {"08:00": 40, "19:00": 25}`],
    inbound: [`"rail_minutes": 20, "at_stop": {"09:30": 30}`],
  }.source()

  expect printed_for(source, "--only drivers", exit_code: 0) == """
    DRIVER SHEET for bus 101, 50 seats, shift 1 of 2
    No trains between Aal and Berg, Saturday 2027-03-13
    ===================================================

    Start at Garage at 07:20, and end at Aal at 10:10.
    2 trips, 100 minutes on the road.
    Sign on at Garage from 07:20 to 07:35.
    Break at Berg from 08:40 to 09:25.

    Drive    Place   Arrive  Leave  Off  On

    Empty    Garage          07:35
             Aal     07:55

    Express  Aal     07:55   08:00       40
             Berg    08:40           40

    Express  Berg    08:40   09:30       30
             Aal     10:10           30
    \u{c}
    DRIVER SHEET for bus 101, 50 seats, shift 2 of 2
    No trains between Aal and Berg, Saturday 2027-03-13
    ===================================================

    Start at Aal at 18:45, and end at Garage at 20:15.
    1 trip, 65 minutes on the road.
    Sign off at Garage from 20:05 to 20:15.

    Drive    Place   Arrive  Leave  Off  On

    Express  Aal     18:45   19:00       25
             Berg    19:40           25

    Empty    Berg            19:40
             Garage  20:05

    """
  expect printed_for(source, "--only shifts", exit_code: 0) == """
    SHIFTS
    No trains between Aal and Berg, Saturday 2027-03-13
    ===================================================

    Bus  Shift  Starts  From    Ends   To      Driving  Longest spell
    101      1  07:20   Garage  10:10  Aal         100             60
    101      2  18:45   Aal     20:15  Garage       65             65

    """
}

test "signing off comes after the breaks, and may end after the bus's hours" with scenarios {
  source = TwoStops {
    rules: `"max_wait": 10, "shifts": {"sign_on": 20, "sign_off": 30, "max_spell": 100}`,
    road_minutes: 90,
    buses: [bus(from: "06:00", until: "11:45")],
    outbound: [`"rail_minutes": 20, "at_stop": {"08:00": 40}`],
  }.source()

  expect printed_for(source, "--only drivers", exit_code: 0) == """
    DRIVER SHEET for bus 101, 50 seats, shift 1 of 1
    No trains between Aal and Berg, Saturday 2027-03-13
    ===================================================

    Start at Aal at 07:35, and end there at 12:15.
    1 trip, 180 minutes on the road.
    Sign on at Aal from 07:35 to 07:55.
    Break at Berg from 09:30 to 10:15.
    Sign off at Aal from 11:45 to 12:15.

    Drive    Place  Arrive  Leave  Off  On

    Express  Aal    07:55   08:00       40
             Berg   09:30           40

    Empty    Berg           10:15
             Aal    11:45

    """
}

test "signing on may begin on the day before" with scenarios {
  source = TwoStops {
    rules: `"max_wait": 10, "shifts": {"sign_on": 15, "sign_off": 0}`,
    more_roads: garage_roads,
    buses: [bus(depot: "Garage", from: "00:00", until: "23:00")],
    outbound: [`"rail_minutes": 20, "at_stop": {"00:30": 20}`],
  }.source()

  expect printed_for(source, "--only drivers", exit_code: 0) == """
    DRIVER SHEET for bus 101, 50 seats, shift 1 of 1
    No trains between Aal and Berg, Saturday 2027-03-13
    ===================================================

    Start at Garage at 23:50-1, and end there at 01:35.
    1 trip, 85 minutes on the road.
    Sign on at Garage from 23:50-1 to 00:05.

    Drive    Place   Arrive  Leave  Off  On

    Empty    Garage          00:05
             Aal     00:25

    Express  Aal     00:25   00:30       20
             Berg    01:10           20

    Empty    Berg            01:10
             Garage  01:35

    """
}

test "signing off may end on the next day" with scenarios {
  source = TwoStops {
    rules: `"max_wait": 10, "shifts": {"sign_off": 20}`,
    more_roads: garage_roads,
    buses: [bus(depot: "Garage", from: "06:00", until: "24:00")],
    outbound: [`"rail_minutes": 20, "at_stop": {"22:45": 20}`],
  }.source()

  expect printed_for(source, "--only shifts", exit_code: 0) == """
    SHIFTS
    No trains between Aal and Berg, Saturday 2027-03-13
    ===================================================

    Bus  Shift  Starts  From    Ends     To      Driving  Longest spell
    101      1  22:20   Garage  00:10+1  Garage       85             85

    """
}

test "signing off for more than a day is refused by name" with scenarios {
  source = TwoStops {
    rules: `"max_wait": 10, "shifts": {"sign_on": 15, "sign_off": 1441}`,
    buses: [bus(from: "06:00", until: "23:00")],
    outbound: [`"rail_minutes": 20, "at_stop": {"08:00": 40}`],
  }.source()

  expect_refusal(source, "", `"shifts.sign_off": must be 0 to 1440`)
}
