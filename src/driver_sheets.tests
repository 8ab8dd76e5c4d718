import ./samples { express, express_back, plan_with, small_day, stopping }

test "a sheet has every drive of the day, and a bus that isn't used has no sheet" {
  plan = plan_with(small_day(), [[stopping(485), express(540), express_back(570)], []])
  [sheet] = driver_pages(plan) else panic("only one bus is used")
  expect sheet == """
    DRIVER SHEET for bus B1, 50 seats
    No trains between Aal and Cuijk, Saturday 2027-03-13
    ====================================================

    Start at Garage at 07:53, and end there at 09:58.
    3 trips, 101 minutes on the road.

    Drive     Place   Arrive  Leave  Off  On

    Empty     Garage          07:53
              Aal     08:00

    Stopping  Aal     08:00   08:05       50
              Berg    08:15   08:16   15  12
              Cuijk   08:31           47

    Empty     Cuijk           08:31
              Aal     08:51

    Express   Aal     08:51   09:00       10
              Cuijk   09:20           10

    Express   Cuijk   09:20   09:30        0
              Aal     09:50            0

    Empty     Aal             09:50
              Garage  09:58

    """
}

test "a bus that's kept at its first stop starts in time for the turnaround" {
  sheets = driver_pages(plan_with(small_day(), [[], [express(485)]]))
  expect sheets[0].contains("Start at Aal at 08:00, and end there at 08:45.")
}
