import ./input { build_day }
import ./samples { long_line_file, plan_with, shuttle }

test "the page has a row for each shift" {
  var day = build_day(long_line_file())
  day.buses[0].drivers = 2
  expect shifts_page(plan_with(day, [shuttle([15, 0, 300, 60])])) == """
    SHIFTS
    No trains between Aal and Berg, Saturday 2027-03-13
    ===================================================

    Bus  Shift  Starts  From  Ends   To    Driving  Longest spell
    101      1  07:55   Aal   12:55  Berg      270            270
    101      2  17:45   Berg  23:35  Aal       270            180

    """
}
