// The command's answers about onward trains and last trains.
import server/scenarios
import ../command { printed_for }
import ../two_stops { TwoStops, bus }

test "a poster names the nearer of a train's two platforms" with scenarios {
  source = TwoStops {
    ends: ("A", "B"),
    trains_at_last: `
      "walks": {"1": 2, "9": 12}, "departures": [
        {"train": "U", "time": "09:00", "platform": "9", "to": "Y"},
        {"train": "U", "time": "09:00", "platform": "1", "to": "Y"}
      ]
      `,
    buses: [bus("1", depot: "A")],
    outbound: [`"rail_minutes": 20, "at_stop": {"08:00": 20}`],
  }.source()

  expect printed_for(source, "--only posters", exit_code: 0) == """
    REPLACEMENT BUSES from A to B
    No trains between A and B, Saturday 2027-03-13
    ==============================================

    Train arriving  Leaves  Bus      Arrives  Onward from B
                    08:00   Express  08:40    09:00 U to Y, platform 1

    Extra journey time to  Average    Up to
    B                      +20 min  +20 min
    \u{c}
    REPLACEMENT BUSES from B to A
    No trains between A and B, Saturday 2027-03-13
    ==============================================

    No buses are planned.

    """
}

test "the bus for the night's last train runs even if the morning's first is listed"
    with scenarios {
  source = TwoStops {
    ends: ("A", "B"),
    trains_at_last: `
      "walks": {"1": 3}, "departures": [
        {"train": "U", "time": "23:50", "platform": "1", "to": "Y"},
        {"train": "V", "time": "31:20", "platform": "1", "to": "Y"}
      ]
      `,
    buses: [bus("1", seats: 20, depot: "A"), bus("2", depot: "A")],
    outbound: [
      `"rail_minutes": 20, "onward_to": "Y", "at_stop": {"23:00": 2}`,
      `"rail_minutes": 20, "at_stop": {"23:15": 30}`,
    ],
  }.source()

  expect printed_for(source, "--only summary", exit_code: 0) == """
    PLAN
    No trains between A and B, Saturday 2027-03-13
    ==============================================

    Travelers: 32 expected, 32 seated, 0 left waiting
    Trips:     2 express, 0 stopping
    Buses:     2 of 2 used

    Leaves  From  Arrives  To  Service  Bus  Seats taken
    23:00   A     23:40    B   Express  1    2 of 20
    23:15   A     23:55    B   Express  2    30 of 50

    """
}

test "a train is a last train if the next is 181 minutes later, but not 180" with scenarios {
  source = TwoStops {
    ends: ("A", "B"),
    trains_at_last: `
      "walks": {"1": 3}, "departures": [
        {"train": "U1", "time": "23:50", "platform": "1", "to": "Y"},
        {"train": "U2", "time": "26:51", "platform": "1", "to": "Y"},
        {"train": "V1", "time": "23:51", "platform": "1", "to": "Z"},
        {"train": "V2", "time": "26:51", "platform": "1", "to": "Z"},
        {"train": "W1", "time": "23:30", "platform": "1", "to": "X"},
        {"train": "W2", "time": "31:20", "platform": "1", "to": "X"}
      ]
      `,
    buses: [bus("1", depot: "A")],
    outbound: [
      `"rail_minutes": 20, "onward_to": "Y", "at_stop": {"23:15": 2}`,
      `"rail_minutes": 20, "onward_to": "Z", "at_stop": {"23:15": 3}`,
      `"rail_minutes": 20, "onward_to": "X", "at_stop": {"23:15": 4}`,
    ],
  }.source()

  expect printed_for(source, "", exit_code: 1) == """
    PLAN
    No trains between A and B, Saturday 2027-03-13
    ==============================================

    Travelers: 9 expected, 9 seated, 0 left waiting
    Trips:     1 express, 0 stopping
    Buses:     1 of 1 used

    Too late for the last train  From  Time               To
                              2  A     23:15 at the stop  Y via B

    Leaves  From  Arrives  To  Service  Bus  Seats taken
    23:15   A     23:55    B   Express  1    9 of 50
    \u{c}
    REPLACEMENT BUSES from A to B
    No trains between A and B, Saturday 2027-03-13
    ==============================================

    Train arriving  Leaves  Bus      Arrives  Onward from B
                    23:15   Express  23:55    02:51+1 U2 to Y, platform 1
                                              02:51+1 V2 to Z, platform 1
                                              07:20+1 W2 to X, platform 1

    Extra journey time to   Average     Up to
    Z via B                +180 min  +180 min
    X via B                   0 min     0 min

    Warning: no journey time can be given for some travelers.
    Some going to Y via B will miss their last train.
    \u{c}
    REPLACEMENT BUSES from B to A
    No trains between A and B, Saturday 2027-03-13
    ==============================================

    No buses are planned.
    \u{c}
    DRIVER SHEET for bus 1, 50 seats
    No trains between A and B, Saturday 2027-03-13
    ==============================================

    Start at A at 23:10, and end there at 00:35+1.
    1 trip, 80 minutes on the road.

    Drive    Place  Arrive   Leave  Off  On

    Express  A      23:10    23:15        9
             B      23:55             9

    Empty    B               23:55
             A      00:35+1
    \u{c}
    EXTRA JOURNEY TIME
    No trains between A and B, Saturday 2027-03-13
    ==============================================

    From  To       Travelers  Least  Average  Most  Left waiting  Too late
    A     Y via B          2      -        -     -             0         2
    A     Z via B          3   +180     +180  +180             0         0
    A     X via B          4      0        0     0             0         0

    Minutes more than the usual journey by rail, with walks and waits. They don't
    cover travelers who are left waiting or are too late for their last train.

    """
}
