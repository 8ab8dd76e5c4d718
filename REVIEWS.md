# Reviews
Bugs 1 to 3 below have since been fixed, and a night at the station now counts as missing the last
train. The owner settled the other questions as the program works today.

## 2027-01-08, at 02116f2
Two bugs, both seen in the built program. I found no panic, no connection that's too tight, no
overfull bus and no driver over a limit.

### What I tried
- About 3,800 small days built from a plan that's known to seat everyone, with and without shifts,
  some with last trains and buses of mixed sizes. I followed every sheet by the file's numbers, and
  compared its start, end and breaks with a model of my own that tries every cut. All agreed.
- Odd values for `sign_on`, and 22 hours of signing on or off from the Friday to the Monday around
  both changes of the clocks. Dates from the year 0 to 9999, no buses, no travelers and no search.
- Repeated keys, `8:05` beside `08:05`, a byte order mark, Latin-1, a file cut short or doubled, a
  link, a pipe, a full disk, and the same file twice.
- Twelve full days, with `max_wait` up to 1,440, `bus_minute_cost` 0 and 1,440, short shifts, or a
  traveler whom no bus can reach: 6 to 22 s. Ten stops and 100 buses with shifts: 35 s.

### Bug 1: travelers are left waiting while the bus's second driver goes unused
```json
{"date": "2027-03-13", "stops": [{"name": "A"}, {"name": "B"}],
 "roads": [{"from": "A", "to": "B", "minutes": 40}],
 "buses": [{"name": "1", "seats": 50, "depot": "A", "from": "05:00", "until": "26:00",
            "drivers": 2}],
 "shifts": {"relief_at": ["B"]},
 "travelers": [{"from": "A", "to": "B", "rail_minutes": 20,
   "at_stop": {"07:00": 20, "09:00": 20, "11:00": 20, "13:00": 20,
               "15:00": 20, "17:00": 20, "19:00": 20, "21:00": 20}}]}
```
**Right answer:** all 160 seated, and exit code 0. The bus goes back from B at 14:00 as a trip for
nobody, with shifts from 06:55 to 13:40 and from 13:45 to 22:20. The program prints just that plan
if one traveler from B to A at 14:00 is added. NOTES.md says that the planner "changes driver or
sends another bus before it leaves anyone waiting", and the ticket allows a trip for nobody.

**What it did:** exit code 1, `100 seated, 60 left waiting` and `Drivers: 1 of 2 used`, with no bus
before 13:25. It leaves 60 with 5,000,000 `search_tries` too, and with 20 more travelers from B to A
at 22:00, who could all be seated as well.

Signing on and off brings this about with the default `relief_at`. Use `"shifts": {"max_shift": 100,
"sign_on": 15, "sign_off": 10}`, and just 20 travelers at 08:00. No bus runs. With one more traveler
from B to A at 09:00, all 21 are seated.

NOTES.md does say that such a trip runs only "if the search comes across one". I count it as a bug
because the trip is one that the bus drives anyway, and one more traveler gets 60 others a seat.

### Bug 2 (small): a poster sends travelers to the platform with the longer walk
```json
{"date": "2027-03-13",
 "stops": [{"name": "A"}, {"name": "B", "walks": {"1": 2, "9": 12}, "departures": [
   {"train": "U", "time": "09:00", "platform": "9", "to": "Y"},
   {"train": "U", "time": "09:00", "platform": "1", "to": "Y"}]}],
 "roads": [{"from": "A", "to": "B", "minutes": 40}],
 "buses": [{"name": "1", "seats": 50, "depot": "A", "from": "05:00", "until": "26:00"}],
 "travelers": [{"from": "A", "to": "B", "rail_minutes": 20, "at_stop": {"08:00": 20}}]}
```
**Right answer:** `09:00 U to Y, platform 1`. NOTES.md says of a departure that's listed twice: "If
it's at two platforms, the shorter walk is used."

**What it did:** `09:00 U to Y, platform 9`, the 12-minute walk. With the travelers at 08:15, it
says platform 1. The connection that's shown can be made either way.

### Known gaps, for the owner to decide
README.md or NOTES.md names each of these. I tried them, and each could hurt someone.
- **Should the planner say when a better plan may exist?** On 3 of 1,457 days with tight fleets, all
  with shifts, it left 5 to 11 travelers waiting whom the known plan seats. The output looks the
  same as when there really are too few buses.
- **Should a poster mark a bus that's expected to be full?** With 70 travelers off one train and 50
  seats, the train is shown only beside the full 08:05. Twenty wait for the 08:30, which is shown
  beside another train. The only hint is `Up to +50 min`.
- **Should a weekend's two files be checked against each other?** Saturday's plan had bus 1 away
  until 06:50 on Sunday, and Sunday's sent it out at 05:45. Both exited with 0.
- **Should a bus come back for those left waiting?** With 60 travelers at 08:00 and one bus of 50
  seats, ten are never fetched, though the bus is back at their stop at 09:20 and idle all day.

## 2027-01-08, a second review, at bfa27fa
One more bug, seen in the built program. The code hasn't changed, so the two above still stand. I
looked mostly at stops between the ends, at who gets a seat, and at last trains, and found no panic.

### What I tried
- 6,000 late evenings with three to five stops, last trains and buses to spare, a third of them with
  shifts. The number let down was always just the number whom no bus could help.
- 3,000 evenings with three stops and two buses, against a model of my own that tries every
  timetable of one trip for each bus. The counts of those let down agreed on every printed plan.
- Planning again with just the buses, hours and drivers that a plan had used, on the example and two
  full days. Everyone was still seated, but for one traveler with shifts and no minute to spare.
- 43 odd times, numbers, dates, names and fields, wide and combining letters, stops called
  `Empty` and `08:20`, a closed output, and each `--only` part against the whole.
- A festival of 60,000, eight-seat vans, 500 buses, short shuttles, and a million travelers for one
  seat: 35 s at most. A full day with an `at_stop` count for every minute took 115 s, and one with a
  count for every five minutes 11 s, both beside other runs.

### Bug 3: a bus is held back until those at the front of the queue no longer count
```json
{"date": "2027-03-13", "stops": [{"name": "A"}, {"name": "B"}, {"name": "C"}],
 "roads": [{"from": "A", "to": "B", "minutes": 20}, {"from": "B", "to": "C", "minutes": 20}],
 "buses": [{"name": "1", "seats": 50, "depot": "A", "from": "05:00", "until": "26:00"}],
 "travelers": [{"from": "A", "to": "C", "rail_minutes": 20, "at_stop": {"08:00": 50}},
               {"from": "A", "to": "B", "rail_minutes": 10, "at_stop": {"08:05": 6}},
               {"from": "B", "to": "C", "rail_minutes": 10, "at_stop": {"08:25": 45}}]}
```
**Right answer:** the bus leaves at 08:00 with the 50 who came first. It's at their stop with
nothing else to do, and NOTES.md says that travelers "board in the order in which they're ready".
The program prints that plan if the 6 are 5.

**What it did:** the bus leaves at 08:31 with 6 on board, and all 50 are left waiting. Nobody comes
to A after 08:05, so the hold only serves to pass their `max_wait`. With `"max_wait": 60`, it leaves
at 09:01. The sheet says that 6 get on at A and 45 at B, which relies on the 50 walking away in
the minute before the bus leaves, while it's standing at the stop for its turnaround.

It happens in examples/zwolle-deventer.json too, with just its first two buses. Bus 101 is at Zwolle
from 09:09, and those off IC 528 are ready at 09:20. It leaves at 09:21, one minute too
late for the 64 off IC 726, who have stood there since 08:50.

By README.md's ranking this is the better plan, since it seats 51 and not 50. I count it as a bug
because no owner would hold a bus for 26 minutes so that its queue gives up.

### More gaps, for the owner to decide
Each of these follows from a rule or a limit in README.md or NOTES.md, and each could hurt someone.
- **Should a night at the station count as missing the last train?** Take a 40-minute road from A to
  B, two buses at A, 2 travelers at 23:00 who go on by the 23:50, and 30 for B at 23:15. Both buses
  run, and the two catch their train. Now also list the next morning's train, at `31:20`. The 23:00
  bus is dropped and stays idle, and the two wait at B from 23:55 to 07:20. The exit code is 0, and
  the summary says nothing. The poster has `+450 min`, and no warning.
- **Should travelers let a stopping bus go for express seats that others need?** Take roads of 30
  minutes from A to B, B to C and A to C, and two buses of 50 at A. At 22:00, 30 go from A to C and
  20 to B. At 22:25, 50 go to C for the last train at 23:00, with a 3-minute walk. A stopping bus at
  22:00 and an express at 22:25 have room for all, but the 30 are taken to wait for that express. So
  the plan has two expresses, and no bus for the 20. If the direct road is 7 minutes slower and the
  train 7 minutes later, all 100 get there.
- **The planner misses better plans without shifts too.** On 56 of the 3,000 evenings, my model
  found a plan that lets fewer down, by up to 45, or as many with fewer left waiting. On 6 of those
  it got everyone there. I tried four of the 6 with 5,000,000 `search_tries`, which mended none.
  Listing the two buses the other way round mended one.
