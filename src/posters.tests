import ./day_file { DayFile }
import ./input { build_day, read_day }
import ./model
import ./plan { plan_day }
import ./poster_model { expected_posters }
import ./printed
import ./random_days { random_file }
import ./samples { express, express_back, plan_with, small_day, small_file, stopping }

fn sample_posters() -> List<Text> {
  poster_pages(plan_with(small_day(), [[express(485)], [stopping(485)]]))
}

test "each stop has a poster for each way that buses can leave it" {
  expect sample_posters().map(text => Text(text.lines()[0].trim_prefix("REPLACEMENT BUSES from ")))
    == ["Aal to Cuijk", "Berg to Cuijk", "Berg to Aal", "Cuijk to Aal"]
}

test "an end's poster shows the trains on both sides of each bus" {
  expect sample_posters()[0] == """
    REPLACEMENT BUSES from Aal to Cuijk
    No trains between Aal and Cuijk, Saturday 2027-03-13
    ====================================================

    Train arriving         Leaves  Bus       Arrives  Onward from Cuijk
    08:00 IC 1 from Noord  08:05   Express   08:25    08:29 IC 11 to Zuid, platform 4
                                                      08:40 SPR 15 to Oost, platform 4

    08:00 IC 1 from Noord  08:05   Stopping  08:31    08:40 SPR 15 to Oost, platform 4
                                                      09:05 IC 13 to Zuid, platform 5

    Stopping buses also call at   After
    Berg                         10 min

    Extra journey time to  Average    Up to
    Zuid via Cuijk          +6 min  +36 min
    Berg                   +10 min  +10 min

    Warning: no journey time can be given for some travelers.
    Some going to Zuid via Cuijk won't get a seat.

    """
}

test "a stop on the way shows only the stopping buses, at its own times" {
  expect sample_posters()[1].ends_with("""
    ====

    Leaves  Bus       Arrives  Onward from Cuijk
    08:16   Stopping  08:31    08:40 SPR 15 to Oost, platform 4
                               09:05 IC 13 to Zuid, platform 5

    Extra journey time to  Average    Up to
    Cuijk                  +14 min  +14 min

    """)
}

test "a poster says so if there are no buses, or several at once" {
  expect sample_posters()[3].ends_with("\nNo buses are planned.\n")
  doubled = poster_pages(plan_with(small_day(), [[express(485)], [express(485)]]))
  expect doubled[0].contains("08:05   Express, 2 buses  08:25")
}

test "a journey that the file lists for a fast and a slow train has one extra time" {
  slow = `{"from": "Aal", "to": "Berg", "rail_minutes": 9, "off_trains": {"IC 3": 5}}`
  day = read_day(small_file.replace(`"travelers": [`, `"travelers": [` + slow + ","))
  poster = poster_pages(plan_with(day, [[stopping(485)], [stopping(518)]]))[0]
  rows = printed.rows(poster, "Extra journey time to").map(row => row.values().join(", "))
  expect rows.filter(row => row.starts_with("Berg")) == ["Berg, +10 min, +10 min"]
}

test "a poster doesn't promise a time to those who get no seat or miss their last train" {
  poster = poster_pages(plan_with(small_day(), [[express(485)], [express(518)]]))[0]
  expect poster.ends_with("""
    Extra journey time to  Average  Up to
    Zuid via Cuijk           0 min  0 min

    Warning: no journey time can be given for some travelers.
    Some going to Zuid via Cuijk won't get a seat.
    Some going to Zuid via Cuijk will miss their last train.
    Some going to Berg won't get a seat.

    """)
}

// N 5 is a minute too late for a bus at 00:02, and N 2 a minute too early for one that's in at
// 00:24.
const night_file = `
  {
    "date": "2027-03-13",
    "stops": [
      {
        "name": "Aal",
        "walks": {"1": 3, "2": 6},
        "departures": [
          {"train": "N 2", "time": "24:31", "platform": "2", "to": "Noord"},
          {"train": "N 4", "time": "24:32", "platform": "2", "to": "Noord"},
          {"train": "N 6", "time": "24:29", "platform": "1", "to": "West"},
          {"train": "N 8", "time": "00:50", "platform": "1", "to": "West"}
        ]
      },
      {
        "name": "Cuijk",
        "walks": {"1": 9, "2": 2},
        "arrivals": [
          {"train": "N 1", "time": "23:58", "platform": "2", "from": "Zuid"},
          {"train": "N 3", "time": "23:51", "platform": "1", "from": "Oost"},
          {"train": "N 5", "time": "23:52", "platform": "1", "from": "Zuid"},
          {"train": "N 7", "time": "23:40", "platform": "2", "from": "Zuid"},
          {"train": "N 9", "time": "24:05", "platform": "2", "from": "Oost"}
        ]
      }
    ],
    "roads": [{"from": "Aal", "to": "Cuijk", "minutes": 20, "minutes_back": 22}],
    "buses": [
      {"name": "B1", "seats": 50, "depot": "Cuijk", "from": "23:00", "until": "26:00"},
      {"name": "B2", "seats": 50, "depot": "Cuijk", "from": "23:00", "until": "26:00"}
    ],
    "travelers": []
  }
  `

test "a poster for the way back at midnight keeps each of several trains beside its own bus" {
  plan = plan_with(read_day(night_file), [[express_back(1442)], [express_back(1449)]])
  expect poster_pages(plan)[1] == """
    REPLACEMENT BUSES from Cuijk to Aal
    No trains between Aal and Cuijk, Saturday 2027-03-13
    ====================================================

    Train arriving         Leaves   Bus      Arrives  Onward from Aal
    23:40 N 7 from Zuid    00:02+1  Express  00:24+1  00:29+1 N 6 to West, platform 1
    23:51 N 3 from Oost                               00:32+1 N 4 to Noord, platform 2
    23:58 N 1 from Zuid

    23:52 N 5 from Zuid    00:09+1  Express  00:31+1
    00:05+1 N 9 from Oost

    """
}

test "a train that leaves before the bus is in, because the clocks go forward, isn't advertised" {
  source = night_file
    .replace("03-13", "03-27")
    .replace("26:00", "29:00")
    .replace("24:31", "27:10")
    .replace("24:32", "27:20")
  poster = poster_pages(plan_with(read_day(source), [[express_back(25 * 60 + 50)]]))[1]
  expect poster.contains("01:50+1  Express  03:12+1  03:20+1 N 4 to Noord")
}

test "whoever follows a printed poster has the file's full walk and margin" (seed: u64) {
  file = random_file(seed)
  for posted in poster_pages(plan_day(build_day(file))).map(text => printed.poster(text)) {
    here = file.stops[model.position(file, posted.from)]
    there = file.stops[model.position(file, posted.to)]
    for bus in posted.departures {
      for train in bus.from_trains {
        entry = here.arrivals.filter(arrival => arrival.train == train.name)[0]
        expect train.time == entry.time.minute
        expect bus.leaves - train.time >= here.walks[entry.platform] + file.margin
      }

      for train in bus.onward_trains {
        entries = there.departures.filter(onward => onward.train == train.name)
        entry = entries.first_where(
          one => train.time == one.time.minute and train.platform == Text(one.platform)
        ) else panic("the file lists the train with this time and platform")
        expect train.time - bus.arrives >= there.walks[entry.platform] + file.margin
      }
    }
  }
}

test "the printed posters have just the model's buses and connections" (seed: u64) {
  file = random_file(seed)
  plan = plan_day(build_day(file))
  expect poster_pages(plan).map(text => printed.poster(text)) == expected_posters(file, plan.duties)
}

test "a poster gives the model's minutes to each later stop on the way" (seed: u64) {
  file = random_file(seed)
  for text in poster_pages(plan_day(build_day(file))) {
    posted = printed.poster(text)
    if posted.departures.all(bus => bus.is_express) { continue }
    var trip = stopping(0)
    if posted.to == file.stops[0].name { trip.direction = :inbound }
    calls = model.calls(file, trip)
    here = calls.find_where(call => call.stop == posted.from) else panic("it calls everywhere")
    title = "Stopping buses also call at"
    expect printed.rows(text, title).map(row => "{row[title]}: {row["After"]}")
      == calls[here + 1..calls.size - 1].map(
        call => "{call.stop}: {call.arrives - calls[here].leaves} min"
      )
  }
}

fn is_poster_for(file: DayFile, posted: printed.Poster, journey: model.Journey) -> Bool {
  here = model.position(file, posted.from)
  journey.from == posted.from
    and (model.position(file, journey.to) > here) == (model.position(file, posted.to) > here)
}

test "a poster gives the extra times of just the journeys that start on its buses" (seed: u64) {
  file = random_file(seed)
  plan = plan_day(build_day(file))
  for text in poster_pages(plan) {
    posted = printed.poster(text)
    var expected = List<List<Text>>()
    for at, journey in model.journeys(file) {
      if not is_poster_for(file, posted, journey) { continue }
      extra = delay_of(plan, at).extra else continue
      expected.push([
        journey.destination,
        "{show_extra(extra.average)} min",
        "{show_extra(extra.most)} min",
      ])
    }

    expect printed.rows(text, "Extra journey time to").map(row => row.values()) == expected
  }
}

test "every traveler gets there within their poster's longest time, or is warned" (seed: u64) {
  file = random_file(seed)
  plan = plan_day(build_day(file))
  travelers = model.travel(file, plan.duties)
  for text in poster_pages(plan) {
    posted = printed.poster(text)
    title = "Extra journey time to"
    promised = Map.of(printed.rows(text, title), row => (row[title], row["Up to"]))
    var warnings = Set<Text>()
    for one in travelers {
      journey = model.journey_of(file.travelers[one.flow])
      if not is_poster_for(file, posted, journey) { continue }
      seat = one.seated_on else {
        _ = warnings.add("Some going to {journey.destination} won't get a seat.")
        continue
      }

      extra = model.extra_minutes(file, one, seat.trip) else {
        _ = warnings.add("Some going to {journey.destination} will miss their last train.")
        continue
      }

      expect extra <= printed.number(promised[journey.destination].trim_suffix(" min"))
    }

    shown = text.lines().filter(line => line.starts_with("Some ")).map(line => Text(line))
    expect shown.sorted() == warnings.keys().sorted()
  }
}
