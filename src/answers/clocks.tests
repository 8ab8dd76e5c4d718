// The command's answers about the nights when the clocks change.
import server/scenarios
import ../command { printed_for }
import ../two_stops { TwoStops, bus }

test "signing on and off takes its full minutes across a change of the clocks on another day"
    with scenarios {
  late = (`"sign_off": 180`, `{"46:00": 20}`)
  early = (`"sign_on": 1320`, `{"00:30": 20}`)
  (date, (signing, at_aal), line) = each(
    ("03-26", late, "Sign off at Aal from 23:20+1 to 03:20+2."),
    ("10-29", late, "Sign off at Aal from 23:20+1 to 02:20+2 (summer time)."),
    ("03-29", early, "Sign on at Aal from 01:25-1 to 00:25."),
    ("11-01", early, "Sign on at Aal from 02:25-1 (winter time) to 00:25."),
  )
  source = TwoStops {
    date: "2027-{date}",
    rules: `"max_wait": 10, "shifts": {"max_shift": 1440, ` + signing + `}`,
    buses: [bus(from: "00:00", until: "47:59")],
    outbound: [`"rail_minutes": 20, "at_stop": ` + at_aal],
  }.source()

  expect printed_for(source, "--only drivers", exit_code: 0).lines().has(line)
}
