// The command's answers about who gets a seat, and how long a bus may wait.
import server/scenarios
import ../command { expect_refusal, printed_for }
import ../two_stops { TwoStops, bus }

// Seats and extra times.

const crowded_train = TwoStops {
  trains_at_first: `
    "walks": {"1": 4}, "arrivals": [
      {"train": "IC 1", "time": "08:00", "platform": "1", "from": "Noord"}
    ]
    `,
  trains_at_last: `
    "walks": {"2": 3}, "departures": [
      {"train": "IC 11", "time": "08:21", "platform": "2", "to": "Zuid"},
      {"train": "IC 13", "time": "08:51", "platform": "2", "to": "Zuid"}
    ]
    `,
  buses: [bus(seats: 30), bus("102")],
  outbound: [
    `"rail_minutes": 20, "onward_to": "Zuid", "off_trains": {"IC 1": 45}`,
    `"rail_minutes": 20, "off_trains": {"IC 1": 25}`,
  ],
}

test "a crowded train gets two buses, which fill in their order in the file" with scenarios {
  source = crowded_train.source()
  expect printed_for(source, "", exit_code: 0) == """
    PLAN
    No trains between Aal and Berg, Saturday 2027-03-13
    ===================================================

    Travelers: 70 expected, 70 seated, 0 left waiting
    Trips:     2 express, 0 stopping
    Buses:     2 of 2 used

    Leaves  From  Arrives  To    Service  Bus  Seats taken
    08:06   Aal   08:46    Berg  Express  101  30 of 30
    08:06   Aal   08:46    Berg  Express  102  40 of 50
    \u{c}
    REPLACEMENT BUSES from Aal to Berg
    No trains between Aal and Berg, Saturday 2027-03-13
    ===================================================

    Train arriving         Leaves  Bus               Arrives  Onward from Berg
    08:00 IC 1 from Noord  08:06   Express, 2 buses  08:46    08:51 IC 13 to Zuid, platform 2

    Extra journey time to  Average    Up to
    Zuid via Berg          +30 min  +30 min
    Berg                   +26 min  +26 min
    \u{c}
    REPLACEMENT BUSES from Berg to Aal
    No trains between Aal and Berg, Saturday 2027-03-13
    ===================================================

    No buses are planned.
    \u{c}
    DRIVER SHEET for bus 101, 30 seats
    No trains between Aal and Berg, Saturday 2027-03-13
    ===================================================

    Start at Aal at 08:01, and end there at 09:26.
    1 trip, 80 minutes on the road.

    Drive    Place  Arrive  Leave  Off  On

    Express  Aal    08:01   08:06       30
             Berg   08:46           30

    Empty    Berg           08:46
             Aal    09:26
    \u{c}
    DRIVER SHEET for bus 102, 50 seats
    No trains between Aal and Berg, Saturday 2027-03-13
    ===================================================

    Start at Aal at 08:01, and end there at 09:26.
    1 trip, 80 minutes on the road.

    Drive    Place  Arrive  Leave  Off  On

    Express  Aal    08:01   08:06       40
             Berg   08:46           40

    Empty    Berg           08:46
             Aal    09:26
    \u{c}
    EXTRA JOURNEY TIME
    No trains between Aal and Berg, Saturday 2027-03-13
    ===================================================

    From  To             Travelers  Least  Average  Most  Left waiting  Too late
    Aal   Zuid via Berg         45    +30      +30   +30             0         0
    Aal   Berg                  25    +26      +26   +26             0         0

    Minutes more than the usual journey by rail, with walks and waits. They don't
    cover travelers who are left waiting or are too late for their last train.

    """
}

test "that day has no page of shifts to ask for" with scenarios {
  expect_refusal(
    crowded_train.source(),
    "--only shifts",
    "--only shifts needs a file that has shifts",
  )
}

test "with no buses, a poster warns of each journey" with scenarios {
  source = TwoStops { ..crowded_train, buses: [] }.source()
  expect printed_for(source, "--only posters", exit_code: 1) == """
    REPLACEMENT BUSES from Aal to Berg
    No trains between Aal and Berg, Saturday 2027-03-13
    ===================================================

    No buses are planned.

    Warning: no journey time can be given for some travelers.
    Some going to Zuid via Berg won't get a seat.
    Some going to Berg won't get a seat.
    \u{c}
    REPLACEMENT BUSES from Berg to Aal
    No trains between Aal and Berg, Saturday 2027-03-13
    ===================================================

    No buses are planned.

    """
}

test "a stopping bus gives its seats out again on the way" with scenarios {
  source = `
    {
      "date": "2027-03-14", "dwell": 2, "max_wait": 10,
      "stops": [{"name": "Aal"}, {"name": "Berg"}, {"name": "Cuijk"}, {"name": "Dorp"}],
      "roads": [
        {"from": "Aal", "to": "Berg", "minutes": 10, "minutes_back": 12},
        {"from": "Berg", "to": "Cuijk", "minutes": 7},
        {"from": "Cuijk", "to": "Dorp", "minutes": 15, "minutes_back": 18},
        {"from": "Garage", "to": "Berg", "minutes": 4, "minutes_back": 6}
      ],
      "buses": [
        {"name": "101", "seats": 20, "depot": "Garage", "from": "05:00", "until": "26:00"}
      ],
      "travelers": [
        {"from": "Dorp", "to": "Cuijk", "rail_minutes": 8, "at_stop": {"10:00": 20}},
        {"from": "Cuijk", "to": "Aal", "rail_minutes": 11, "at_stop": {"10:23": 20}}
      ]
    }
    `
  expect printed_for(source, "", exit_code: 0) == """
    PLAN
    No trains between Aal and Dorp, Sunday 2027-03-14
    =================================================

    Travelers: 40 expected, 40 seated, 0 left waiting
    Trips:     0 express, 1 stopping
    Buses:     1 of 1 used

    Leaves  From  Arrives  To   Service   Bus  Seats taken
    10:03   Dorp  10:44    Aal  Stopping  101  20 of 20
    \u{c}
    REPLACEMENT BUSES from Aal to Dorp
    No trains between Aal and Dorp, Sunday 2027-03-14
    =================================================

    No buses are planned.
    \u{c}
    REPLACEMENT BUSES from Berg to Dorp
    No trains between Aal and Dorp, Sunday 2027-03-14
    =================================================

    No buses are planned.
    \u{c}
    REPLACEMENT BUSES from Berg to Aal
    No trains between Aal and Dorp, Sunday 2027-03-14
    =================================================

    Leaves  Bus       Arrives  Onward from Aal
    10:32   Stopping  10:44
    \u{c}
    REPLACEMENT BUSES from Cuijk to Dorp
    No trains between Aal and Dorp, Sunday 2027-03-14
    =================================================

    No buses are planned.
    \u{c}
    REPLACEMENT BUSES from Cuijk to Aal
    No trains between Aal and Dorp, Sunday 2027-03-14
    =================================================

    Leaves  Bus       Arrives  Onward from Aal
    10:23   Stopping  10:44

    Stopping buses also call at  After
    Berg                         7 min

    Extra journey time to  Average    Up to
    Aal                    +10 min  +10 min
    \u{c}
    REPLACEMENT BUSES from Dorp to Aal
    No trains between Aal and Dorp, Sunday 2027-03-14
    =================================================

    Train arriving  Leaves  Bus       Arrives  Onward from Aal
                    10:03   Stopping  10:44

    Stopping buses also call at   After
    Cuijk                        18 min
    Berg                         27 min

    Extra journey time to  Average    Up to
    Cuijk                  +13 min  +13 min
    \u{c}
    DRIVER SHEET for bus 101, 20 seats
    No trains between Aal and Dorp, Sunday 2027-03-14
    =================================================

    Start at Garage at 09:32, and end there at 11:00.
    1 trip, 83 minutes on the road.

    Drive     Place   Arrive  Leave  Off  On

    Empty     Garage          09:32
              Dorp    09:58

    Stopping  Dorp    09:58   10:03       20
              Cuijk   10:21   10:23   20  20
              Berg    10:30   10:32    0   0
              Aal     10:44           20

    Empty     Aal             10:44
              Garage  11:00
    \u{c}
    EXTRA JOURNEY TIME
    No trains between Aal and Dorp, Sunday 2027-03-14
    =================================================

    From   To     Travelers  Least  Average  Most  Left waiting  Too late
    Dorp   Cuijk         20    +13      +13   +13             0         0
    Cuijk  Aal           20    +10      +10   +10             0         0

    Minutes more than the usual journey by rail, with walks and waits. They don't
    cover travelers who are left waiting or are too late for their last train.

    """
}

test "a journey that's listed twice has one row, and may be quicker by bus" with scenarios {
  source = TwoStops {
    trains_at_first: `
      "walks": {"1": 4}, "arrivals": [
        {"train": "IC 1", "time": "08:00", "platform": "1", "from": "Noord"},
        {"train": "SPR 3", "time": "10:00", "platform": "1", "from": "Noord"}
      ]
      `,
    trains_at_last: `"walks": {"2": 3}, "departures": []`,
    buses: [bus()],
    outbound: [
      `"rail_minutes": 20, "off_trains": {"IC 1": 10}`,
      `"rail_minutes": 50, "off_trains": {"SPR 3": 25}`,
    ],
  }.source()

  expect printed_for(source, "--only delays", exit_code: 0) == """
    EXTRA JOURNEY TIME
    No trains between Aal and Berg, Saturday 2027-03-13
    ===================================================

    From  To    Travelers  Least  Average  Most  Left waiting  Too late
    Aal   Berg         35     -4       +5   +26             0         0

    Minutes more than the usual journey by rail, with walks and waits. They don't
    cover travelers who are left waiting or are too late for their last train.

    """
}

// A bus that waits.

test "a bus isn't held until its queue gives up" with scenarios {
  source = `
    {
      "date": "2027-03-13",
      "stops": [{"name": "A"}, {"name": "B"}, {"name": "C"}],
      "roads": [{"from": "A", "to": "B", "minutes": 20}, {"from": "B", "to": "C", "minutes": 20}],
      "buses": [{"name": "1", "seats": 50, "depot": "A", "from": "05:00", "until": "26:00"}],
      "travelers": [
        {"from": "A", "to": "C", "rail_minutes": 20, "at_stop": {"08:00": 50}},
        {"from": "A", "to": "B", "rail_minutes": 10, "at_stop": {"08:05": 6}},
        {"from": "B", "to": "C", "rail_minutes": 10, "at_stop": {"08:25": 45}}
      ]
    }
    `
  expect printed_for(source, "--only summary", exit_code: 1) == """
    PLAN
    No trains between A and C, Saturday 2027-03-13
    ==============================================

    Travelers: 101 expected, 50 seated, 51 left waiting
    Trips:     1 express, 0 stopping
    Buses:     1 of 1 used

    Left waiting  From  Time               To
               6  A     08:05 at the stop  B
              45  B     08:25 at the stop  C

    Leaves  From  Arrives  To  Service  Bus  Seats taken
    08:00   A     08:40    C   Express  1    50 of 50

    """
}

test "a bus may wait for travelers whom it carries, though others give up" with scenarios {
  source = TwoStops {
    ends: ("A", "B"),
    buses: [bus("1", depot: "A")],
    outbound: [`"rail_minutes": 20, "at_stop": {"08:00": 5, "08:40": 50}`],
  }.source()

  expect printed_for(source, "--only summary", exit_code: 1) == """
    PLAN
    No trains between A and B, Saturday 2027-03-13
    ==============================================

    Travelers: 55 expected, 50 seated, 5 left waiting
    Trips:     1 express, 0 stopping
    Buses:     1 of 1 used

    Left waiting  From  Time               To
               5  A     08:00 at the stop  B

    Leaves  From  Arrives  To  Service  Bus  Seats taken
    08:40   A     09:20    B   Express  1    50 of 50

    """
}
