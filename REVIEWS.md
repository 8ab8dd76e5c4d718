# Reviews

## 2027-01-08, at 02116f2
Two bugs, both seen in the built program. I found no panic, no connection that's too tight, no
overfull bus and no driver over a limit.

### What I tried
- About 3,800 small days built from a plan that's known to seat everyone, with and without shifts,
  some with last trains and buses of mixed sizes. I followed every sheet by the file's numbers, and
  compared its start, end and breaks with a model of my own that tries every cut. All agreed.
- Odd values for `sign_on`, and 22 hours of signing on or off from the Friday to the Monday around
  both changes of the clocks. Dates from the year 0 to 9999, no buses, no travelers and no search.
- Repeated keys, `8:05` beside `08:05`, a byte order mark, Latin-1, a file cut short or doubled, a
  link, a pipe, a full disk, and the same file twice.
- Twelve full days, with `max_wait` up to 1,440, `bus_minute_cost` 0 and 1,440, short shifts, or a
  traveler whom no bus can reach: 6 to 22 s. Ten stops and 100 buses with shifts: 35 s.

### Bug 1: travelers are left waiting while the bus's second driver goes unused
```json
{"date": "2027-03-13", "stops": [{"name": "A"}, {"name": "B"}],
 "roads": [{"from": "A", "to": "B", "minutes": 40}],
 "buses": [{"name": "1", "seats": 50, "depot": "A", "from": "05:00", "until": "26:00",
            "drivers": 2}],
 "shifts": {"relief_at": ["B"]},
 "travelers": [{"from": "A", "to": "B", "rail_minutes": 20,
   "at_stop": {"07:00": 20, "09:00": 20, "11:00": 20, "13:00": 20,
               "15:00": 20, "17:00": 20, "19:00": 20, "21:00": 20}}]}
```
**Right answer:** all 160 seated, and exit code 0. The bus goes back from B at 14:00 as a trip for
nobody, with shifts from 06:55 to 13:40 and from 13:45 to 22:20. The program prints just that plan
if one traveler from B to A at 14:00 is added. NOTES.md says that the planner "changes driver or
sends another bus before it leaves anyone waiting", and the ticket allows a trip for nobody.

**What it did:** exit code 1, `100 seated, 60 left waiting` and `Drivers: 1 of 2 used`, with no bus
before 13:25. It leaves 60 with 5,000,000 `search_tries` too, and with 20 more travelers from B to A
at 22:00, who could all be seated as well.

Signing on and off brings this about with the default `relief_at`. Use `"shifts": {"max_shift": 100,
"sign_on": 15, "sign_off": 10}`, and just 20 travelers at 08:00. No bus runs. With one more traveler
from B to A at 09:00, all 21 are seated.

NOTES.md does say that such a trip runs only "if the search comes across one". I count it as a bug
because the trip is one that the bus drives anyway, and one more traveler gets 60 others a seat.

### Bug 2 (small): a poster sends travelers to the platform with the longer walk
```json
{"date": "2027-03-13",
 "stops": [{"name": "A"}, {"name": "B", "walks": {"1": 2, "9": 12}, "departures": [
   {"train": "U", "time": "09:00", "platform": "9", "to": "Y"},
   {"train": "U", "time": "09:00", "platform": "1", "to": "Y"}]}],
 "roads": [{"from": "A", "to": "B", "minutes": 40}],
 "buses": [{"name": "1", "seats": 50, "depot": "A", "from": "05:00", "until": "26:00"}],
 "travelers": [{"from": "A", "to": "B", "rail_minutes": 20, "at_stop": {"08:00": 20}}]}
```
**Right answer:** `09:00 U to Y, platform 1`. NOTES.md says of a departure that's listed twice: "If
it's at two platforms, the shorter walk is used."

**What it did:** `09:00 U to Y, platform 9`, the 12-minute walk. With the travelers at 08:15, it
says platform 1. The connection that's shown can be made either way.

### Known gaps, for the owner to decide
README.md or NOTES.md names each of these. I tried them, and each could hurt someone.
- **Should the planner say when a better plan may exist?** On 3 of 1,457 days with tight fleets, all
  with shifts, it left 5 to 11 travelers waiting whom the known plan seats. The output looks the
  same as when there really are too few buses.
- **Should a poster mark a bus that's expected to be full?** With 70 travelers off one train and 50
  seats, the train is shown only beside the full 08:05. Twenty wait for the 08:30, which is shown
  beside another train. The only hint is `Up to +50 min`.
- **Should a weekend's two files be checked against each other?** Saturday's plan had bus 1 away
  until 06:50 on Sunday, and Sunday's sent it out at 05:45. Both exited with 0.
- **Should a bus come back for those left waiting?** With 60 travelers at 08:00 and one bus of 50
  seats, ten are never fetched, though the bus is back at their stop at 09:20 and idle all day.
