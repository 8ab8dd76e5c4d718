import ./samples { small_day, small_file, small_file_with_shifts }

fn refusal_of(source: Str) -> Text {
  _ = read_day(source) catch e { return e.message }
  "accepted"
}

// Why the sample is refused once `before` is replaced in it.
fn refusal(before: Str, after: Str) -> Text { refusal_of(small_file.replace(before, after)) }

test "trains are put in order, each with the walk from its platform" {
  day = small_day()
  expect day.arrivals.map(train => (train.time, Int(train.walk))) == [(480, 3), (510, 6)]
  expect day.departures[1]
    == Train { name: "SPR 15", station: 2, time: 520, platform: "4", walk: 2, other_end: "Oost" }
}

test "a depot may be a stop or a place of its own, and a road may be slower one way" {
  day = small_day()
  expect day.buses.map(bus => bus.depot) == [3, 0]
  expect day.line.roads.minutes(3, 0) == 7 and day.line.roads.minutes(0, 3) == 8
}

test "a file that contradicts itself is refused" {
  expect refusal(`"name": "Berg"`, `"name": "Aal"`) == "stop Aal is listed twice"
  expect refusal("B2", "B1") == "bus B1 is listed twice"
  expect refusal(`"IC 3",`, `"IC 1",`) == "at Aal, the arrival of IC 1 is listed twice"
  expect refusal(`"2": 6`, `"3": 6`) == "IC 3 uses platform 2 at Aal, which has no walking time"
  expect refusal(`"stops": [`, `"stops": [{"name": "Garage"},`)
    == "Aal has trains, but is inside the closed stretch"
  expect refusal("12:00", "01:00")
    == "the hours of bus B1 have to end after they begin (1 at night is 25:00)"
}

test "roads have to join up the known places, once each" {
  expect refusal(`"to": "Berg"`, `"to": "Burg"`)
    == "Burg has a road, but is neither a stop nor a bus's depot"
  expect refusal(`"to": "Berg"`, `"to": "Aal"`) == "a road leads from Aal to itself"
  expect refusal(`"from": "Garage"`, `"from": "Berg"`)
    == "the road between Berg and Aal is listed twice"
  expect refusal(`"depot": "Aal"`, `"depot": "Eiland"`) == "no roads lead from Aal to Eiland"
}

test "a line needs two ends" {
  source = `{"date":"2027-03-13","stops":[{"name":"Aal"}],"roads":[],"buses":[],"travelers":[]}`
  expect read_day(source) fails BadInput {
    message: "the stops have to include both ends of the closed stretch",
  }
}

test "a value that's out of range or misspelled is refused with its place in the file" {
  expect refusal(`"seats": 30`, `"seats": 0`) == `"buses[1].seats": must be 1 to 1000000`
  expect refusal(`"minutes": 10`, `"minutes": 0`) == `"roads[0].minutes": must be 1 to 1440`
  expect refusal("08:30", "8.30")
    == `"stops[0].arrivals[0].time": must be a time from 00:00 to 47:59`
  expect refusal("B1", each(" ", `B\n1`, `B\t1`, `B\f1`, `\u001b[2J`))
    == `"buses[0].name": must be one line of printable text`
  expect refusal("minutes_back", "back")
    == `"roads[3]": line 27: the name at column 51 isn't allowed here. Did you mean minutes_back?`
}

test "each group knows when its journey would usually end" {
  groups = small_day().groups
  expect groups.map(group => (Int(group.flow), Int(group.count), group.usual_end))
    == [(0, 60, 509), (0, 10, 545), (1, 15, 485), (2, 12, 497)]
  expect groups[1].start is :off_train(train) and train.name == "IC 3"
  expect groups[3].start == :at_stop(490)
}

test "travelers have to make a journey that exists" {
  expect refusal(`"Berg", "rail`, `"Garage", "rail`) == "Garage has travelers, but isn't a stop"
  expect refusal(`"Berg", "rail`, `"Aal", "rail`) == "travelers go from Aal to the same stop"
  expect refusal(`"IC 1": 15`, `"IC 11": 15`)
    == "travelers come off IC 11, which isn't an arrival at Aal"
  expect refusal("09:05", "08:41")
    == "travelers who leave Aal at 08:30 have no train from Cuijk to Zuid, even by rail"
}

test "a count that's given twice is refused, so that neither is lost" {
  expect refusal(`"IC 3": 10`, `"IC 1": 10`)
    == `"travelers[0].off_trains.*, line 35": appears twice`
  expect refusal(`"09:10": 0`, each(`"08:10": 4`, `"8:10": 4`))
    == `"travelers[2].at_stop.*, line 37": appears twice`
}

test "a time that the clocks skip or show twice is refused, and so is a needless season" {
  (date, until, message) = each(
    ("03-27", "26:00", "there's no 26:00 that night, as the clocks go forward"),
    ("10-30", "26:59", "the clocks go back that night, so write 26:59 summer or 26:59 winter"),
    ("10-30", "27:00 winter", "27:00 winter has a season, but that time doesn't come twice"),
  )
  expect refusal_of(small_file.replace("03-13", date).replace("12:00", until)) == message
}

test "shifts are planned only if the file asks, and each of their fields has a default" {
  expect small_day().shift_rules is none
  day = read_day(small_file_with_shifts("").replace(`"seats": 30`, `"seats": 30, "drivers": 3`))
  expect day.buses.map(bus => Int(bus.drivers)) == [1, 3]
  expect day.shift_rules == ShiftRules {
    max_spell: 270,
    break_minutes: 45,
    first_part: 15,
    max_shift: 540,
    handover: 10,
    relief_at: [0, 2],
    sign_on: 0,
    sign_off: 0,
  }
}

test "drivers may change at either end or at neither, but nowhere else" {
  expect read_day(small_file_with_shifts(`"relief_at": ["Cuijk"]`)).shift_rules?.relief_at == [2]
  expect read_day(small_file_with_shifts(`"relief_at": []`)).shift_rules?.relief_at == []
  name = each("Berg", "Garage", "Elders")
  expect refusal_of(small_file_with_shifts("\"relief_at\": [\"Aal\", \"{name}\"]"))
    == "{name} is in relief_at, but isn't an end of the closed stretch"
}

test "signing on and off take 0 to 1,440 whole minutes, and anything else is refused by name" {
  field = each("sign_on", "sign_off")
  value = each("0", "1440", "-1", "1441", "7.5", `"15"`, "true", "null", "[15]", "1e30")
  answer = refusal_of(small_file_with_shifts("\"{field}\": {value}"))
  if value == "0" or value == "1440" {
    expect answer == "accepted"
  } else {
    expect answer.starts_with("\"shifts.{field}")
  }
}

test "a bus has at least one driver, and has drivers only if the file has shifts" {
  expect refusal_of(small_file_with_shifts("").replace(`"B2"`, `"B2", "drivers": 0`))
    == `"buses[1].drivers": must be at least 1`
  expect refusal(`"B2"`, `"B2", "drivers": 1`) == "bus B2 has drivers, but the file has no shifts"
}

// It has every number that a file can have a range for, and each of them is 7.
const sevens = `
  {
    "date": "2026-03-14",
    "stops": [
      {"name": "A", "walks": {"1": 7},
       "arrivals": [{"train": "U", "time": "08:00", "platform": "1", "from": "X"}]},
      {"name": "B"}
    ],
    "roads": [{"from": "A", "to": "B", "minutes": 7, "minutes_back": 7}],
    "buses": [{"name": "1", "seats": 7, "depot": "A", "from": "05:00", "until": "26:00"}],
    "travelers": [
      {"from": "A", "to": "B", "rail_minutes": 7, "off_trains": {"U": 7}, "at_stop": {"08:00": 7}}
    ],
    "margin": 7, "turnaround": 7, "dwell": 7, "max_wait": 7, "bus_minute_cost": 7,
    "shifts": {"max_spell": 7, "break_minutes": 7, "first_part": 7, "max_shift": 7,
               "handover": 7, "sign_on": 7, "sign_off": 7}
  }
  `

test "a number is accepted just within the range that its refusal gives" {
  (field, place, low, high) = each(
    ("minutes", "roads[0].minutes", 1, 1440),
    ("minutes_back", "roads[0].minutes_back", 1, 1440),
    ("rail_minutes", "travelers[0].rail_minutes", 1, 1440),
    ("max_spell", "shifts.max_spell", 1, 1440),
    ("break_minutes", "shifts.break_minutes", 1, 1440),
    ("first_part", "shifts.first_part", 1, 1440),
    ("max_shift", "shifts.max_shift", 1, 1440),
    ("handover", "shifts.handover", 0, 1440),
    ("sign_on", "shifts.sign_on", 0, 1440),
    ("sign_off", "shifts.sign_off", 0, 1440),
    ("margin", "margin", 0, 1440),
    ("turnaround", "turnaround", 0, 1440),
    ("dwell", "dwell", 0, 1440),
    ("max_wait", "max_wait", 0, 1440),
    ("bus_minute_cost", "bus_minute_cost", 0, 1440),
    ("1", "stops[0].walks.*, line 4", 0, 1440),
    ("seats", "buses[0].seats", 1, 1_000_000),
    ("U", "travelers[0].off_trains.*, line 11", 0, 1_000_000),
    ("08:00", "travelers[0].at_stop.*, line 11", 0, 1_000_000),
  )
  (number, is_allowed) = each(
    ("{low}", true),
    ("{low + 1}", true),
    ("{high}", true),
    ("{low - 1}", false),
    ("{high + 1}", false),
    ("-1", false),
    ("99999999999999999999", false),
    ("-99999999999999999999", false),
  )
  answer = refusal_of(sevens.replace("\"{field}\": 7", "\"{field}\": {number}"))
  if is_allowed {
    expect answer == "accepted"
  } else {
    // Only the lengths that can't be 0 give their range for a number that's too long for an Int.
    has_range = number.to_int() is not none or (low, high) == (1, 1440)
    reason = if has_range { "must be {low} to {high}" } else { "is out of range" }
    expect answer == "\"{place}\": {reason}"
  }
}
