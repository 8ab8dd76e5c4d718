// The command's answers about who gets a seat, and how long a bus may wait.
import server/scenarios
import ../command { printed_for }
import ../two_stops { TwoStops, bus }

test "a bus isn't held until its queue gives up" with scenarios {
  source = `
    {
      "date": "2027-03-13",
      "stops": [{"name": "A"}, {"name": "B"}, {"name": "C"}],
      "roads": [{"from": "A", "to": "B", "minutes": 20}, {"from": "B", "to": "C", "minutes": 20}],
      "buses": [{"name": "1", "seats": 50, "depot": "A", "from": "05:00", "until": "26:00"}],
      "travelers": [
        {"from": "A", "to": "C", "rail_minutes": 20, "at_stop": {"08:00": 50}},
        {"from": "A", "to": "B", "rail_minutes": 10, "at_stop": {"08:05": 6}},
        {"from": "B", "to": "C", "rail_minutes": 10, "at_stop": {"08:25": 45}}
      ]
    }
    `
  expect printed_for(source, "--only summary", exit_code: 1) == """
    PLAN
    No trains between A and C, Saturday 2027-03-13
    ==============================================

    Travelers: 101 expected, 50 seated, 51 left waiting
    Trips:     1 express, 0 stopping
    Buses:     1 of 1 used

    Left waiting  From  Time               To
               6  A     08:05 at the stop  B
              45  B     08:25 at the stop  C

    Leaves  From  Arrives  To  Service  Bus  Seats taken
    08:00   A     08:40    C   Express  1    50 of 50

    """
}

test "a bus may wait for travelers whom it carries, though others give up" with scenarios {
  source = TwoStops {
    ends: ("A", "B"),
    buses: [bus("1", depot: "A")],
    outbound: [`"rail_minutes": 20, "at_stop": {"08:00": 5, "08:40": 50}`],
  }.source()

  expect printed_for(source, "--only summary", exit_code: 1) == """
    PLAN
    No trains between A and B, Saturday 2027-03-13
    ==============================================

    Travelers: 55 expected, 50 seated, 5 left waiting
    Trips:     1 express, 0 stopping
    Buses:     1 of 1 used

    Left waiting  From  Time               To
               5  A     08:00 at the stop  B

    Leaves  From  Arrives  To  Service  Bus  Seats taken
    08:40   A     09:20    B   Express  1    50 of 50

    """
}
