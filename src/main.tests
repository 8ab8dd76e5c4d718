// These tests run the real main on a simulated machine.
import tasks
import server/scenarios { CommandResult, run_command, start_command }
import ./command { expect_refusal, printed_for }
import ./samples { small_file, small_file_with_shifts }
import ./two_stops { TwoStops, bus }

// Those off IC 3 can't make the sample's last train, so good.json has it leave later.
fn with_tool(scene: fn()) {
  scenarios.run(main, autostart: false, () => {
    scenarios.write_file("good.json", small_file.replace("09:05", "09:35"))
    scenarios.write_file("shifts.json", small_file_with_shifts(""))
    scenarios.write_file("tight.json", small_file)
    scenarios.write_file("bad.json", small_file.replace("B2", "B1"))
    scene()
  })
}

test "a plan that serves everyone is printed with no warning" with scenarios {
  with_tool(() => {
    result = run_command("good.json")
    expect result.exit_code == 0 and result.stderr == ""
    expect result.stdout.contains("97 expected, 97 seated, 0 left waiting")
  })
}

test "a plan that lets someone down is printed, with a warning" with scenarios {
  with_tool(() => {
    result = run_command("tight.json")
    expect result.exit_code == 1 and result.stdout.starts_with("PLAN")
    expect result.stderr
      == "busplan: 0 travelers left waiting, and 10 too late for the last train\n"
  })
}

test "with no buses, everyone is left waiting, and that alone is a warning" with scenarios {
  with_tool(() => {
    scenarios.write_file("none.json", small_file.replace("12:00", "07:01"))
    result = run_command("none.json")
    expect result.exit_code == 1 and result.stdout.contains("0 seated, 97 left waiting")
    expect result.stderr
      == "busplan: 97 travelers left waiting, and 0 too late for the last train\n"
  })
}

test "parts that are printed by separate runs are of the same plan" with scenarios {
  with_tool(() => {
    parts = Part.all.map(part => run_command("shifts.json --only {part.name}").stdout)
    expect parts.join("\u{c}\n") == run_command("shifts.json").stdout

    usual_parts = Part.all.filter(part => part != :shifts)
    usual_pages = usual_parts.map(part => run_command("good.json --only {part.name}").stdout)
    expect usual_pages.join("\u{c}\n") == run_command("good.json").stdout
  })
}

test "the page of shifts is refused for a file that has none" with scenarios {
  with_tool(() => {
    expect run_command("good.json --only shifts") == CommandResult {
      exit_code: 2,
      stderr: "busplan: --only shifts needs a file that has shifts\n",
    }
  })
}

test "nothing is printed for a file that's missing or wrong" with scenarios {
  with_tool(() => {
    expect run_command("x")
      == CommandResult { exit_code: 2, stderr: "busplan: \"x\": no such file or folder\n" }
    expect run_command("bad.json")
      == CommandResult { exit_code: 2, stderr: "busplan: bus B1 is listed twice\n" }
    expect run_command("--help").stdout.contains("usage")
  })
}

test "a reader that goes away ends the tool with 141" with scenarios {
  with_tool(() => {
    process = start_command("good.json")
    process.close_output()
    expect process.wait_for_exit(1m) == 141
  })
}

test "a damaged file is refused or planned, with no panic or hang" (position: u16, new_byte: u8?) {
  var source = copy each(
    Text(small_file),
    small_file_with_shifts(`"max_spell": 60, "relief_at": ["Aal"]`),
  ).bytes
  index = Int(position) % source.size
  if new_byte is some(byte) { source[index] = byte } else { source.truncate(index) }
  _ = tasks.isolated(limits: tasks.Limits { cpu: :total(1s), memory: 1 << 28 }, () => {
    day = input.read_day(source.utf8_lossy()) catch _ { return 0 }
    print_out(plan_day(day), none).size
  })
}

// Whole answers for files that have shifts.

const three_stops = `
  {
    "date": "2027-03-13", "max_wait": 0, "shifts": {"max_shift": 480, "handover": 15},
    "stops": [
      {
        "name": "Aal",
        "walks": {"1": 3},
        "arrivals": [
          {"train": "IC 1", "time": "06:55", "platform": "1", "from": "Noord"},
          {"train": "IC 2", "time": "13:56", "platform": "1", "from": "Noord"}
        ]
      },
      {"name": "Mid"},
      {"name": "Berg"}
    ],
    "roads": [
      {"from": "Aal", "to": "Mid", "minutes": 15},
      {"from": "Mid", "to": "Berg", "minutes": 20},
      {"from": "Aal", "to": "Berg", "minutes": 30},
      {"from": "Garage", "to": "Aal", "minutes": 10},
      {"from": "Garage", "to": "Berg", "minutes": 15}
    ],
    "buses": [
      {"name": "101", "seats": 50, "depot": "Garage", "from": "06:00", "until": "20:00",
       "drivers": 3},
      {"name": "102", "seats": 50, "depot": "Garage", "from": "20:00", "until": "23:00"}
    ],
    "travelers": [
      {"from": "Aal", "to": "Mid", "rail_minutes": 8, "off_trains": {"IC 1": 12}},
      {"from": "Aal", "to": "Berg", "rail_minutes": 18, "off_trains": {"IC 2": 40}}
    ]
  }
  `

test "a trip is delayed for its driver's break" with scenarios {
  source = TwoStops {
    rules: `"max_wait": 25, "shifts": {}`,
    road_minutes: 90,
    buses: [bus(from: "06:00", until: "20:00")],
    outbound: [`"rail_minutes": 60, "at_stop": {"08:00": 40, "11:10": 20}`],
    inbound: [`"rail_minutes": 60, "at_stop": {"09:35": 30, "13:05": 10}`],
  }.source()

  expect printed_for(source, "", exit_code: 0) == """
    PLAN
    No trains between Aal and Berg, Saturday 2027-03-13
    ===================================================

    Travelers: 100 expected, 100 seated, 0 left waiting
    Trips:     4 express, 0 stopping
    Buses:     1 of 1 used
    Drivers:   1 of 1 used

    Leaves  From  Arrives  To    Service  Bus  Seats taken
    08:00   Aal   09:30    Berg  Express  101  40 of 50
    11:10   Aal   12:40    Berg  Express  101  20 of 50
    09:35   Berg  11:05    Aal   Express  101  30 of 50
    13:30   Berg  15:00    Aal   Express  101  10 of 50
    \u{c}
    REPLACEMENT BUSES from Aal to Berg
    No trains between Aal and Berg, Saturday 2027-03-13
    ===================================================

    Train arriving  Leaves  Bus      Arrives  Onward from Berg
                    08:00   Express  09:30
                    11:10   Express  12:40

    Extra journey time to  Average    Up to
    Berg                   +30 min  +30 min
    \u{c}
    REPLACEMENT BUSES from Berg to Aal
    No trains between Aal and Berg, Saturday 2027-03-13
    ===================================================

    Train arriving  Leaves  Bus      Arrives  Onward from Aal
                    09:35   Express  11:05
                    13:30   Express  15:00

    Extra journey time to  Average    Up to
    Aal                    +37 min  +55 min
    \u{c}
    DRIVER SHEET for bus 101, 50 seats, shift 1 of 1
    No trains between Aal and Berg, Saturday 2027-03-13
    ===================================================

    Start at Aal at 07:55, and end there at 15:00.
    4 trips, 360 minutes on the road.
    Break at Berg from 12:40 to 13:25.

    Drive    Place  Arrive  Leave  Off  On

    Express  Aal    07:55   08:00       40
             Berg   09:30           40

    Express  Berg   09:30   09:35       30
             Aal    11:05           30

    Express  Aal    11:05   11:10       20
             Berg   12:40           20

    Express  Berg   12:40   13:30       10
             Aal    15:00           10
    \u{c}
    SHIFTS
    No trains between Aal and Berg, Saturday 2027-03-13
    ===================================================

    Bus  Shift  Starts  From  Ends   To   Driving  Longest spell
    101      1  07:55   Aal   15:00  Aal      360            270
    \u{c}
    EXTRA JOURNEY TIME
    No trains between Aal and Berg, Saturday 2027-03-13
    ===================================================

    From  To    Travelers  Least  Average  Most  Left waiting  Too late
    Aal   Berg         60    +30      +30   +30             0         0
    Berg  Aal          40    +30      +37   +55             0         0

    Minutes more than the usual journey by rail, with walks and waits. They don't
    cover travelers who are left waiting or are too late for their last train.

    """
}

test "the drive home waits for a break" with scenarios {
  source = TwoStops {
    rules: `"max_wait": 0, "shifts": {}`,
    road_minutes: 90,
    buses: [bus(from: "06:00", until: "14:55")],
    outbound: [`"rail_minutes": 60, "at_stop": {"08:00": 40, "11:10": 20}`],
    inbound: [`"rail_minutes": 60, "at_stop": {"09:35": 30}`],
  }.source()

  expect printed_for(source, "--only drivers", exit_code: 0) == """
    DRIVER SHEET for bus 101, 50 seats, shift 1 of 1
    No trains between Aal and Berg, Saturday 2027-03-13
    ===================================================

    Start at Aal at 07:55, and end there at 14:55.
    3 trips, 360 minutes on the road.
    Break at Berg from 12:40 to 13:25.

    Drive    Place  Arrive  Leave  Off  On

    Express  Aal    07:55   08:00       40
             Berg   09:30           40

    Express  Berg   09:30   09:35       30
             Aal    11:05           30

    Express  Aal    11:05   11:10       20
             Berg   12:40           20

    Empty    Berg           13:25
             Aal    14:55

    """
}

test "travelers are left waiting if that break would make the bus late for its depot"
    with scenarios {
  source = TwoStops {
    rules: `"max_wait": 0, "shifts": {}`,
    road_minutes: 90,
    buses: [bus(from: "06:00", until: "14:54")],
    outbound: [`"rail_minutes": 60, "at_stop": {"08:00": 40, "11:10": 20}`],
    inbound: [`"rail_minutes": 60, "at_stop": {"09:35": 30}`],
  }.source()

  expect printed_for(source, "--only summary", exit_code: 1) == """
    PLAN
    No trains between Aal and Berg, Saturday 2027-03-13
    ===================================================

    Travelers: 90 expected, 70 seated, 20 left waiting
    Trips:     2 express, 0 stopping
    Buses:     1 of 1 used
    Drivers:   1 of 1 used

    Left waiting  From  Time               To
              20  Aal   11:10 at the stop  Berg

    Leaves  From  Arrives  To    Service  Bus  Seats taken
    08:00   Aal   09:30    Berg  Express  101  40 of 50
    09:35   Berg  11:05    Aal   Express  101  30 of 50

    """
}

test "a break in two parts saves a change of driver" with scenarios {
  source = TwoStops {
    rules: `"max_wait": 0, "shifts": {}`,
    road_minutes: 90,
    buses: [bus(from: "06:00", until: "20:00", drivers: 2)],
    outbound: [`"rail_minutes": 60, "at_stop": {"08:00": 40, "11:55": 20}`],
    inbound: [`"rail_minutes": 60, "at_stop": {"09:50": 30, "13:30": 10}`],
  }.source()

  expect printed_for(source, "--only drivers", exit_code: 0) == """
    DRIVER SHEET for bus 101, 50 seats, shift 1 of 1
    No trains between Aal and Berg, Saturday 2027-03-13
    ===================================================

    Start at Aal at 07:55, and end there at 15:00.
    4 trips, 360 minutes on the road.
    Part break at Berg from 09:30 to 09:45.
    Part break at Aal from 11:20 to 11:50.

    Drive    Place  Arrive  Leave  Off  On

    Express  Aal    07:55   08:00       40
             Berg   09:30           40

    Express  Berg   09:30   09:50       30
             Aal    11:20           30

    Express  Aal    11:20   11:55       20
             Berg   13:25           20

    Express  Berg   13:25   13:30       10
             Aal    15:00           10

    """
}

test "a duty is cut where its longest shift is shortest" with scenarios {
  source = TwoStops {
    rules: `"max_wait": 0, "shifts": {}`,
    road_minutes: 90,
    buses: [bus(from: "06:00", until: "20:00", drivers: 2)],
    outbound: [`"rail_minutes": 60, "at_stop": {"08:00": 40, "11:55": 20}`],
    inbound: [`"rail_minutes": 60, "at_stop": {"10:05": 30, "13:30": 10}`],
  }.source()

  expect printed_for(source, "--only shifts", exit_code: 0) == """
    SHIFTS
    No trains between Aal and Berg, Saturday 2027-03-13
    ===================================================

    Bus  Shift  Starts  From  Ends   To   Driving  Longest spell
    101      1  07:55   Aal   11:35  Aal      180            180
    101      2  11:40   Aal   15:00  Aal      180            180

    """
}

test "drivers change only at a relief stop" with scenarios {
  source = TwoStops {
    rules: `"max_wait": 0, "shifts": {"relief_at": ["Berg"]}`,
    road_minutes: 90,
    buses: [bus(from: "06:00", until: "20:00", drivers: 2)],
    outbound: [`"rail_minutes": 60, "at_stop": {"08:00": 40, "11:55": 20}`],
    inbound: [`"rail_minutes": 60, "at_stop": {"10:05": 30, "13:30": 10}`],
  }.source()

  expect printed_for(source, "--only drivers", exit_code: 0) == """
    DRIVER SHEET for bus 101, 50 seats, shift 1 of 2
    No trains between Aal and Berg, Saturday 2027-03-13
    ===================================================

    Start at Aal at 07:55, and end at Berg at 09:30.
    1 trip, 90 minutes on the road.

    Drive    Place  Arrive  Leave  Off  On

    Express  Aal    07:55   08:00       40
             Berg   09:30           40
    \u{c}
    DRIVER SHEET for bus 101, 50 seats, shift 2 of 2
    No trains between Aal and Berg, Saturday 2027-03-13
    ===================================================

    Start at Berg at 09:50, and end at Aal at 15:00.
    3 trips, 270 minutes on the road.
    Part break at Aal from 11:35 to 11:50.

    Drive    Place  Arrive  Leave  Off  On

    Express  Berg   09:50   10:05       30
             Aal    11:35           30

    Express  Aal    11:35   11:55       20
             Berg   13:25           20

    Express  Berg   13:25   13:30       10
             Aal    15:00           10

    """
}

test "an empty drive belongs to the shift before the change" with scenarios {
  expect printed_for(three_stops, "", exit_code: 0) == """
    PLAN
    No trains between Aal and Berg, Saturday 2027-03-13
    ===================================================

    Travelers: 52 expected, 52 seated, 0 left waiting
    Trips:     1 express, 1 stopping
    Buses:     1 of 2 used
    Drivers:   2 of 4 used

    Leaves  From  Arrives  To    Service   Bus  Seats taken
    07:00   Aal   07:36    Berg  Stopping  101  12 of 50
    14:01   Aal   14:31    Berg  Express   101  40 of 50
    \u{c}
    REPLACEMENT BUSES from Aal to Berg
    No trains between Aal and Berg, Saturday 2027-03-13
    ===================================================

    Train arriving         Leaves  Bus       Arrives  Onward from Berg
    06:55 IC 1 from Noord  07:00   Stopping  07:36
    13:56 IC 2 from Noord  14:01   Express   14:31

    Stopping buses also call at   After
    Mid                          15 min

    Extra journey time to  Average    Up to
    Mid                    +12 min  +12 min
    Berg                   +17 min  +17 min
    \u{c}
    REPLACEMENT BUSES from Mid to Berg
    No trains between Aal and Berg, Saturday 2027-03-13
    ===================================================

    Leaves  Bus       Arrives  Onward from Berg
    07:16   Stopping  07:36
    \u{c}
    REPLACEMENT BUSES from Mid to Aal
    No trains between Aal and Berg, Saturday 2027-03-13
    ===================================================

    No buses are planned.
    \u{c}
    REPLACEMENT BUSES from Berg to Aal
    No trains between Aal and Berg, Saturday 2027-03-13
    ===================================================

    No buses are planned.
    \u{c}
    DRIVER SHEET for bus 101, 50 seats, shift 1 of 2
    No trains between Aal and Berg, Saturday 2027-03-13
    ===================================================

    Start at Garage at 06:45, and end at Aal at 08:06.
    1 trip, 76 minutes on the road.

    Drive     Place   Arrive  Leave  Off  On

    Empty     Garage          06:45
              Aal     06:55

    Stopping  Aal     06:55   07:00       12
              Mid     07:15   07:16   12   0
              Berg    07:36            0

    Empty     Berg            07:36
              Aal     08:06
    \u{c}
    DRIVER SHEET for bus 101, 50 seats, shift 2 of 2
    No trains between Aal and Berg, Saturday 2027-03-13
    ===================================================

    Start at Aal at 13:41, and end at Garage at 14:46.
    1 trip, 45 minutes on the road.

    Drive    Place   Arrive  Leave  Off  On

    Express  Aal     13:41   14:01       40
             Berg    14:31           40

    Empty    Berg            14:31
             Garage  14:46
    \u{c}
    SHIFTS
    No trains between Aal and Berg, Saturday 2027-03-13
    ===================================================

    Bus  Shift  Starts  From    Ends   To      Driving  Longest spell
    101      1  06:45   Garage  08:06  Aal          76             76
    101      2  13:41   Aal     14:46  Garage       45             45
    \u{c}
    EXTRA JOURNEY TIME
    No trains between Aal and Berg, Saturday 2027-03-13
    ===================================================

    From  To    Travelers  Least  Average  Most  Left waiting  Too late
    Aal   Mid          12    +12      +12   +12             0         0
    Aal   Berg         40    +17      +17   +17             0         0

    Minutes more than the usual journey by rail, with walks and waits. They don't
    cover travelers who are left waiting or are too late for their last train.

    """
}

test "a relief stop that isn't an end is refused by name" with scenarios {
  source = three_stops.replace(`"max_shift": 480, "handover": 15`, `"relief_at": ["Aal", "Mid"]`)
  expect_refusal(source, "", "Mid is in relief_at, but isn't an end of the closed stretch")
}

// Whole answers for files in which drivers sign on and off.

const garage_roads: List<Text> = [
  `"from": "Garage", "to": "Aal", "minutes": 20`,
  `"from": "Garage", "to": "Berg", "minutes": 25`,
]

test "signing on and off is on the sheet and in the shift's times, and nowhere else"
    with scenarios {
  source = TwoStops {
    rules: `"max_wait": 10, "shifts": {"sign_on": 15, "sign_off": 10}`,
    more_roads: garage_roads,
    buses: [bus(depot: "Garage", from: "06:00", until: "23:00")],
    outbound: [`"rail_minutes": 20, "at_stop": {"08:00": 40}`],
  }.source()

  expect printed_for(source, "", exit_code: 0) == """
    PLAN
    No trains between Aal and Berg, Saturday 2027-03-13
    ===================================================

    Travelers: 40 expected, 40 seated, 0 left waiting
    Trips:     1 express, 0 stopping
    Buses:     1 of 1 used
    Drivers:   1 of 1 used

    Leaves  From  Arrives  To    Service  Bus  Seats taken
    08:00   Aal   08:40    Berg  Express  101  40 of 50
    \u{c}
    REPLACEMENT BUSES from Aal to Berg
    No trains between Aal and Berg, Saturday 2027-03-13
    ===================================================

    Train arriving  Leaves  Bus      Arrives  Onward from Berg
                    08:00   Express  08:40

    Extra journey time to  Average    Up to
    Berg                   +20 min  +20 min
    \u{c}
    REPLACEMENT BUSES from Berg to Aal
    No trains between Aal and Berg, Saturday 2027-03-13
    ===================================================

    No buses are planned.
    \u{c}
    DRIVER SHEET for bus 101, 50 seats, shift 1 of 1
    No trains between Aal and Berg, Saturday 2027-03-13
    ===================================================

    Start at Garage at 07:20, and end there at 09:15.
    1 trip, 85 minutes on the road.
    Sign on at Garage from 07:20 to 07:35.
    Sign off at Garage from 09:05 to 09:15.

    Drive    Place   Arrive  Leave  Off  On

    Empty    Garage          07:35
             Aal     07:55

    Express  Aal     07:55   08:00       40
             Berg    08:40           40

    Empty    Berg            08:40
             Garage  09:05
    \u{c}
    SHIFTS
    No trains between Aal and Berg, Saturday 2027-03-13
    ===================================================

    Bus  Shift  Starts  From    Ends   To      Driving  Longest spell
    101      1  07:20   Garage  09:15  Garage       85             85
    \u{c}
    EXTRA JOURNEY TIME
    No trains between Aal and Berg, Saturday 2027-03-13
    ===================================================

    From  To    Travelers  Least  Average  Most  Left waiting  Too late
    Aal   Berg         40    +20      +20   +20             0         0

    Minutes more than the usual journey by rail, with walks and waits. They don't
    cover travelers who are left waiting or are too late for their last train.

    """
}

test "a bus that's kept at its first stop is signed on before the turnaround" with scenarios {
  source = TwoStops {
    rules: `"max_wait": 10, "shifts": {"sign_on": 12}`,
    buses: [bus(from: "07:55", until: "23:00")],
    outbound: [`"rail_minutes": 20, "at_stop": {"08:00": 40}`],
    inbound: [`"rail_minutes": 20, "at_stop": {"08:50": 30}`],
  }.source()

  expect printed_for(source, "--only drivers", exit_code: 0) == """
    DRIVER SHEET for bus 101, 50 seats, shift 1 of 1
    No trains between Aal and Berg, Saturday 2027-03-13
    ===================================================

    Start at Aal at 07:43, and end there at 09:30.
    2 trips, 80 minutes on the road.
    Sign on at Aal from 07:43 to 07:55.

    Drive    Place  Arrive  Leave  Off  On

    Express  Aal    07:55   08:00       40
             Berg   08:40           40

    Express  Berg   08:40   08:50       30
             Aal    09:30           30

    """
}

test "the first driver signs on, and the last signs off" with scenarios {
  source = TwoStops {
    rules: `"max_wait": 10, "shifts": {"sign_on": 15, "sign_off": 10}`,
    more_roads: garage_roads,
    buses: [bus(depot: "Garage", from: "06:00", until: "23:00", drivers: 2)],
    outbound: [`"rail_minutes": 20, "at_stop": {"08:00": 40, "19:00": 25}`],
    inbound: [`"rail_minutes": 20, "at_stop": {"09:30": 30}`],
  }.source()

  expect printed_for(source, "--only drivers", exit_code: 0) == """
    DRIVER SHEET for bus 101, 50 seats, shift 1 of 2
    No trains between Aal and Berg, Saturday 2027-03-13
    ===================================================

    Start at Garage at 07:20, and end at Aal at 10:10.
    2 trips, 100 minutes on the road.
    Sign on at Garage from 07:20 to 07:35.
    Break at Berg from 08:40 to 09:25.

    Drive    Place   Arrive  Leave  Off  On

    Empty    Garage          07:35
             Aal     07:55

    Express  Aal     07:55   08:00       40
             Berg    08:40           40

    Express  Berg    08:40   09:30       30
             Aal     10:10           30
    \u{c}
    DRIVER SHEET for bus 101, 50 seats, shift 2 of 2
    No trains between Aal and Berg, Saturday 2027-03-13
    ===================================================

    Start at Aal at 18:45, and end at Garage at 20:15.
    1 trip, 65 minutes on the road.
    Sign off at Garage from 20:05 to 20:15.

    Drive    Place   Arrive  Leave  Off  On

    Express  Aal     18:45   19:00       25
             Berg    19:40           25

    Empty    Berg            19:40
             Garage  20:05

    """
  expect printed_for(source, "--only shifts", exit_code: 0) == """
    SHIFTS
    No trains between Aal and Berg, Saturday 2027-03-13
    ===================================================

    Bus  Shift  Starts  From    Ends   To      Driving  Longest spell
    101      1  07:20   Garage  10:10  Aal         100             60
    101      2  18:45   Aal     20:15  Garage       65             65

    """
}

test "signing off comes after the breaks, and may end after the bus's hours" with scenarios {
  source = TwoStops {
    rules: `"max_wait": 10, "shifts": {"sign_on": 20, "sign_off": 30, "max_spell": 100}`,
    road_minutes: 90,
    buses: [bus(from: "06:00", until: "11:45")],
    outbound: [`"rail_minutes": 20, "at_stop": {"08:00": 40}`],
  }.source()

  expect printed_for(source, "--only drivers", exit_code: 0) == """
    DRIVER SHEET for bus 101, 50 seats, shift 1 of 1
    No trains between Aal and Berg, Saturday 2027-03-13
    ===================================================

    Start at Aal at 07:35, and end there at 12:15.
    1 trip, 180 minutes on the road.
    Sign on at Aal from 07:35 to 07:55.
    Break at Berg from 09:30 to 10:15.
    Sign off at Aal from 11:45 to 12:15.

    Drive    Place  Arrive  Leave  Off  On

    Express  Aal    07:55   08:00       40
             Berg   09:30           40

    Empty    Berg           10:15
             Aal    11:45

    """
}

test "signing on may begin on the day before" with scenarios {
  source = TwoStops {
    rules: `"max_wait": 10, "shifts": {"sign_on": 15, "sign_off": 0}`,
    more_roads: garage_roads,
    buses: [bus(depot: "Garage", from: "00:00", until: "23:00")],
    outbound: [`"rail_minutes": 20, "at_stop": {"00:30": 20}`],
  }.source()

  expect printed_for(source, "--only drivers", exit_code: 0) == """
    DRIVER SHEET for bus 101, 50 seats, shift 1 of 1
    No trains between Aal and Berg, Saturday 2027-03-13
    ===================================================

    Start at Garage at 23:50-1, and end there at 01:35.
    1 trip, 85 minutes on the road.
    Sign on at Garage from 23:50-1 to 00:05.

    Drive    Place   Arrive  Leave  Off  On

    Empty    Garage          00:05
             Aal     00:25

    Express  Aal     00:25   00:30       20
             Berg    01:10           20

    Empty    Berg            01:10
             Garage  01:35

    """
}

test "signing off may end on the next day" with scenarios {
  source = TwoStops {
    rules: `"max_wait": 10, "shifts": {"sign_off": 20}`,
    more_roads: garage_roads,
    buses: [bus(depot: "Garage", from: "06:00", until: "24:00")],
    outbound: [`"rail_minutes": 20, "at_stop": {"22:45": 20}`],
  }.source()

  expect printed_for(source, "--only shifts", exit_code: 0) == """
    SHIFTS
    No trains between Aal and Berg, Saturday 2027-03-13
    ===================================================

    Bus  Shift  Starts  From    Ends     To      Driving  Longest spell
    101      1  22:20   Garage  00:10+1  Garage       85             85

    """
}

test "signing off for more than a day is refused by name" with scenarios {
  source = TwoStops {
    rules: `"max_wait": 10, "shifts": {"sign_on": 15, "sign_off": 1441}`,
    buses: [bus(from: "06:00", until: "23:00")],
    outbound: [`"rail_minutes": 20, "at_stop": {"08:00": 40}`],
  }.source()

  expect_refusal(source, "", `"shifts.sign_off": must be 0 to 1440`)
}

test "signing on and off takes its full minutes across a change of the clocks on another day"
    with scenarios {
  late = (`"sign_off": 180`, `{"46:00": 20}`)
  early = (`"sign_on": 1320`, `{"00:30": 20}`)
  (date, (signing, at_aal), line) = each(
    ("03-26", late, "Sign off at Aal from 23:20+1 to 03:20+2."),
    ("10-29", late, "Sign off at Aal from 23:20+1 to 02:20+2 (summer time)."),
    ("03-29", early, "Sign on at Aal from 01:25-1 to 00:25."),
    ("11-01", early, "Sign on at Aal from 02:25-1 (winter time) to 00:25."),
  )
  source = TwoStops {
    date: "2027-{date}",
    rules: `"max_wait": 10, "shifts": {"max_shift": 1440, ` + signing + `}`,
    buses: [bus(from: "00:00", until: "47:59")],
    outbound: [`"rail_minutes": 20, "at_stop": ` + at_aal],
  }.source()

  expect printed_for(source, "--only drivers", exit_code: 0).lines().has(line)
}

// Whole answers for files that list the next morning's trains.

test "the bus for the night's last train runs even if the morning's first is listed"
    with scenarios {
  source = TwoStops {
    ends: ("A", "B"),
    trains_at_last: `
      "walks": {"1": 3}, "departures": [
        {"train": "U", "time": "23:50", "platform": "1", "to": "Y"},
        {"train": "V", "time": "31:20", "platform": "1", "to": "Y"}
      ]
      `,
    buses: [bus("1", seats: 20, depot: "A"), bus("2", depot: "A")],
    outbound: [
      `"rail_minutes": 20, "onward_to": "Y", "at_stop": {"23:00": 2}`,
      `"rail_minutes": 20, "at_stop": {"23:15": 30}`,
    ],
  }.source()

  expect printed_for(source, "--only summary", exit_code: 0) == """
    PLAN
    No trains between A and B, Saturday 2027-03-13
    ==============================================

    Travelers: 32 expected, 32 seated, 0 left waiting
    Trips:     2 express, 0 stopping
    Buses:     2 of 2 used

    Leaves  From  Arrives  To  Service  Bus  Seats taken
    23:00   A     23:40    B   Express  1    2 of 20
    23:15   A     23:55    B   Express  2    30 of 50

    """
}

test "a train is a last train if the next is 181 minutes later, but not 180" with scenarios {
  source = TwoStops {
    ends: ("A", "B"),
    trains_at_last: `
      "walks": {"1": 3}, "departures": [
        {"train": "U1", "time": "23:50", "platform": "1", "to": "Y"},
        {"train": "U2", "time": "26:51", "platform": "1", "to": "Y"},
        {"train": "V1", "time": "23:51", "platform": "1", "to": "Z"},
        {"train": "V2", "time": "26:51", "platform": "1", "to": "Z"},
        {"train": "W1", "time": "23:30", "platform": "1", "to": "X"},
        {"train": "W2", "time": "31:20", "platform": "1", "to": "X"}
      ]
      `,
    buses: [bus("1", depot: "A")],
    outbound: [
      `"rail_minutes": 20, "onward_to": "Y", "at_stop": {"23:15": 2}`,
      `"rail_minutes": 20, "onward_to": "Z", "at_stop": {"23:15": 3}`,
      `"rail_minutes": 20, "onward_to": "X", "at_stop": {"23:15": 4}`,
    ],
  }.source()

  expect printed_for(source, "", exit_code: 1) == """
    PLAN
    No trains between A and B, Saturday 2027-03-13
    ==============================================

    Travelers: 9 expected, 9 seated, 0 left waiting
    Trips:     1 express, 0 stopping
    Buses:     1 of 1 used

    Too late for the last train  From  Time               To
                              2  A     23:15 at the stop  Y via B

    Leaves  From  Arrives  To  Service  Bus  Seats taken
    23:15   A     23:55    B   Express  1    9 of 50
    \u{c}
    REPLACEMENT BUSES from A to B
    No trains between A and B, Saturday 2027-03-13
    ==============================================

    Train arriving  Leaves  Bus      Arrives  Onward from B
                    23:15   Express  23:55    02:51+1 U2 to Y, platform 1
                                              02:51+1 V2 to Z, platform 1
                                              07:20+1 W2 to X, platform 1

    Extra journey time to   Average     Up to
    Z via B                +180 min  +180 min
    X via B                   0 min     0 min

    Warning: no journey time can be given for some travelers.
    Some going to Y via B will miss their last train.
    \u{c}
    REPLACEMENT BUSES from B to A
    No trains between A and B, Saturday 2027-03-13
    ==============================================

    No buses are planned.
    \u{c}
    DRIVER SHEET for bus 1, 50 seats
    No trains between A and B, Saturday 2027-03-13
    ==============================================

    Start at A at 23:10, and end there at 00:35+1.
    1 trip, 80 minutes on the road.

    Drive    Place  Arrive   Leave  Off  On

    Express  A      23:10    23:15        9
             B      23:55             9

    Empty    B               23:55
             A      00:35+1
    \u{c}
    EXTRA JOURNEY TIME
    No trains between A and B, Saturday 2027-03-13
    ==============================================

    From  To       Travelers  Least  Average  Most  Left waiting  Too late
    A     Y via B          2      -        -     -             0         2
    A     Z via B          3   +180     +180  +180             0         0
    A     X via B          4      0        0     0             0         0

    Minutes more than the usual journey by rail, with walks and waits. They don't
    cover travelers who are left waiting or are too late for their last train.

    """
}

// A whole answer for a file in which holding the bus would seat one more traveler.

test "a bus isn't held until its queue gives up" with scenarios {
  source = `
    {
      "date": "2027-03-13",
      "stops": [{"name": "A"}, {"name": "B"}, {"name": "C"}],
      "roads": [{"from": "A", "to": "B", "minutes": 20}, {"from": "B", "to": "C", "minutes": 20}],
      "buses": [{"name": "1", "seats": 50, "depot": "A", "from": "05:00", "until": "26:00"}],
      "travelers": [
        {"from": "A", "to": "C", "rail_minutes": 20, "at_stop": {"08:00": 50}},
        {"from": "A", "to": "B", "rail_minutes": 10, "at_stop": {"08:05": 6}},
        {"from": "B", "to": "C", "rail_minutes": 10, "at_stop": {"08:25": 45}}
      ]
    }
    `
  expect printed_for(source, "--only summary", exit_code: 1) == """
    PLAN
    No trains between A and C, Saturday 2027-03-13
    ==============================================

    Travelers: 101 expected, 50 seated, 51 left waiting
    Trips:     1 express, 0 stopping
    Buses:     1 of 1 used

    Left waiting  From  Time               To
               6  A     08:05 at the stop  B
              45  B     08:25 at the stop  C

    Leaves  From  Arrives  To  Service  Bus  Seats taken
    08:00   A     08:40    C   Express  1    50 of 50

    """
}

// Whole answers for files with a 40-minute road from A to B, and one bus that's kept at A.

test "a poster names the nearer of a train's two platforms" with scenarios {
  source = TwoStops {
    ends: ("A", "B"),
    trains_at_last: `
      "walks": {"1": 2, "9": 12}, "departures": [
        {"train": "U", "time": "09:00", "platform": "9", "to": "Y"},
        {"train": "U", "time": "09:00", "platform": "1", "to": "Y"}
      ]
      `,
    buses: [bus("1", depot: "A")],
    outbound: [`"rail_minutes": 20, "at_stop": {"08:00": 20}`],
  }.source()

  expect printed_for(source, "--only posters", exit_code: 0) == """
    REPLACEMENT BUSES from A to B
    No trains between A and B, Saturday 2027-03-13
    ==============================================

    Train arriving  Leaves  Bus      Arrives  Onward from B
                    08:00   Express  08:40    09:00 U to Y, platform 1

    Extra journey time to  Average    Up to
    B                      +20 min  +20 min
    \u{c}
    REPLACEMENT BUSES from B to A
    No trains between A and B, Saturday 2027-03-13
    ==============================================

    No buses are planned.

    """
}

test "a spell of more than a day is refused with the range that's allowed" with scenarios {
  source = TwoStops {
    rules: `"shifts": {"max_spell": 1441}`,
    ends: ("A", "B"),
    buses: [bus("1", depot: "A", drivers: 2)],
    outbound: [`"rail_minutes": 20, "at_stop": {"08:00": 20}`],
  }.source()

  expect_refusal(source, "", `"shifts.max_spell": must be 1 to 1440`)
}

test "a bus may wait for travelers whom it carries, though others give up" with scenarios {
  source = TwoStops {
    ends: ("A", "B"),
    buses: [bus("1", depot: "A")],
    outbound: [`"rail_minutes": 20, "at_stop": {"08:00": 5, "08:40": 50}`],
  }.source()

  expect printed_for(source, "--only summary", exit_code: 1) == """
    PLAN
    No trains between A and B, Saturday 2027-03-13
    ==============================================

    Travelers: 55 expected, 50 seated, 5 left waiting
    Trips:     1 express, 0 stopping
    Buses:     1 of 1 used

    Left waiting  From  Time               To
               5  A     08:00 at the stop  B

    Leaves  From  Arrives  To  Service  Bus  Seats taken
    08:40   A     09:20    B   Express  1    50 of 50

    """
}

test "a drive back runs as a trip for nobody, so that drivers can change" with scenarios {
  every_two_hours = `
    {"07:00": 20, "09:00": 20, "11:00": 20, "13:00": 20,
     "15:00": 20, "17:00": 20, "19:00": 20, "21:00": 20}
    `
  source = TwoStops {
    rules: `"shifts": {"relief_at": ["B"]}`,
    ends: ("A", "B"),
    buses: [bus("1", depot: "A", drivers: 2)],
    outbound: [`"rail_minutes": 20, "at_stop": ` + every_two_hours],
  }.source()

  expect printed_for(source, "--only delays", exit_code: 0) == """
    EXTRA JOURNEY TIME
    No trains between A and B, Saturday 2027-03-13
    ==============================================

    From  To  Travelers  Least  Average  Most  Left waiting  Too late
    A     B         160    +20      +20   +20             0         0

    Minutes more than the usual journey by rail, with walks and waits. They don't
    cover travelers who are left waiting or are too late for their last train.

    """
}

test "so does the drive home that a bus's only trip brings about" with scenarios {
  source = TwoStops {
    rules: `"shifts": {"max_shift": 100, "sign_on": 15, "sign_off": 10}`,
    ends: ("A", "B"),
    buses: [bus("1", depot: "A", drivers: 2)],
    outbound: [`"rail_minutes": 20, "at_stop": {"08:00": 20}`],
  }.source()

  expect printed_for(source, "--only delays", exit_code: 0) == """
    EXTRA JOURNEY TIME
    No trains between A and B, Saturday 2027-03-13
    ==============================================

    From  To  Travelers  Least  Average  Most  Left waiting  Too late
    A     B          20    +20      +20   +20             0         0

    Minutes more than the usual journey by rail, with walks and waits. They don't
    cover travelers who are left waiting or are too late for their last train.

    """
}
