import ./input { read_day }
import ./samples { express, plan_with, small_day, small_file_with_shifts, stopping }

test "the summary accounts for everyone, and lists each trip" {
  plan = plan_with(small_day(), [[express(518)], [stopping(485)]])
  expect summary_page(plan) == """
    PLAN
    No trains between Aal and Cuijk, Saturday 2027-03-13
    ====================================================

    Travelers: 97 expected, 52 seated, 45 left waiting
    Trips:     1 express, 1 stopping
    Buses:     2 of 2 used

    Left waiting  From  Time            To
              45  Aal   08:00 off IC 1  Zuid via Cuijk

    Too late for the last train  From  Time            To
                             10  Aal   08:30 off IC 3  Zuid via Cuijk

    Leaves  From  Arrives  To     Service   Bus  Seats taken
    08:05   Aal   08:31    Cuijk  Stopping  B2   30 of 30
    08:38   Aal   08:58    Cuijk  Express   B1   10 of 50

    """
  expect warning(plan) == "45 travelers left waiting, and 10 too late for the last train"
}

test "with shifts, the summary counts them out of all the buses' drivers, however many" {
  (drivers, total) = each((3, "6"), (Int.max_value(), "18446744073709551614"))
  var day = read_day(small_file_with_shifts(`"max_shift": 100`))
  for edit bus in day.buses { bus.drivers = drivers }
  expect summary_page(plan_with(day, [[express(485), express(600)], []]))
    .contains("Buses:     1 of 2 used\nDrivers:   2 of {total} used\n\n")
}
