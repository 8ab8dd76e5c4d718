import ./input { build_day }
import ./samples { express, express_back, long_line_file, plan_with, shuttle, small_day, stopping }

test "a sheet has every drive of the day, and a bus that isn't used has no sheet" {
  plan = plan_with(small_day(), [[stopping(485), express(540), express_back(570)], []])
  [sheet] = driver_pages(plan) else panic("only one bus is used")
  expect sheet == """
    DRIVER SHEET for bus B1, 50 seats
    No trains between Aal and Cuijk, Saturday 2027-03-13
    ====================================================

    Start at Garage at 07:53, and end there at 09:58.
    3 trips, 101 minutes on the road.

    Drive     Place   Arrive  Leave  Off  On

    Empty     Garage          07:53
              Aal     08:00

    Stopping  Aal     08:00   08:05       50
              Berg    08:15   08:16   15  12
              Cuijk   08:31           47

    Empty     Cuijk           08:31
              Aal     08:51

    Express   Aal     08:51   09:00       10
              Cuijk   09:20           10

    Express   Cuijk   09:20   09:30        0
              Aal     09:50            0

    Empty     Aal             09:50
              Garage  09:58

    """
}

test "a bus that's kept at its first stop starts in time for the turnaround" {
  sheets = driver_pages(plan_with(small_day(), [[], [express(485)]]))
  expect sheets[0].contains("Start at Aal at 08:00, and end there at 08:45.")
}

test "each shift has its own sheet, with its own rows, totals and breaks" {
  var day = build_day(long_line_file())
  day.buses[0].drivers = 2
  [first, second] =
    driver_pages(plan_with(day, [shuttle([15, 0, 300, 60])])) else panic("the duty has two shifts")
  expect first == """
    DRIVER SHEET for bus 101, 50 seats, shift 1 of 2
    No trains between Aal and Berg, Saturday 2027-03-13
    ===================================================

    Start at Aal at 07:55, and end at Berg at 12:55.
    3 trips, 270 minutes on the road.
    Part break at Berg from 09:30 to 09:45.

    Drive    Place  Arrive  Leave  Off  On

    Express  Aal    07:55   08:00        0
             Berg   09:30            0

    Express  Berg   09:30   09:50        0
             Aal    11:20            0

    Express  Aal    11:20   11:25        0
             Berg   12:55            0

    """
  expect second == """
    DRIVER SHEET for bus 101, 50 seats, shift 2 of 2
    No trains between Aal and Berg, Saturday 2027-03-13
    ===================================================

    Start at Berg at 17:45, and end at Aal at 23:35.
    2 trips, 270 minutes on the road.
    Break at Aal from 19:30 to 20:30.

    Drive    Place  Arrive  Leave  Off  On

    Express  Berg   17:45   18:00        0
             Aal    19:30            0

    Express  Aal    19:30   20:35        0
             Berg   22:05            0

    Empty    Berg           22:05
             Aal    23:35

    """
}
