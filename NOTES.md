# Notes

## Rules that must always hold
1. A connection is advertised only if it allows the full walking time and margin.
2. Every expected traveler is seated or counted as left waiting, and nobody is counted twice.
3. No bus carries more travelers than it has seats, on any part of its trip.
4. Each bus can reach its next trip before that trip leaves, and is back at its depot in time,
   whatever breaks and handovers its drivers need.
5. Nobody is counted as seated on a bus that leaves before they can get to it, or that doesn't go
   where they're going.
6. The same file always gives the same plan, so posters and driver sheets agree even if they're
   printed separately.
7. With `shifts`, no driver drives longer than `max_spell` without a break or works longer than
   `max_shift`, and no bus needs more drivers than it has. These limits outrank travelers.
8. Every trip and empty drive is on exactly one sheet.
9. With `shifts`, each bus that's used is signed on once by its first driver and signed off once by
   its last, and never at a change of driver, even at the depot. Signing on ends as the bus leaves
   its depot, or as the turnaround begins if its first trip starts there. Signing off begins when
   it's back. Both take their full minutes even if the clocks change meanwhile, also in a night
   before or after the file's own times.
10. A shift starts and ends at the same times on its sheet and on the SHIFTS page.
11. Everyone whom the plan makes miss a last train is counted and warned of, whatever later trains
    are listed.
12. A departure may be listed more than once, with the same train, time and destination. Travelers
    use the platform with the shortest walk, or among equals the first listed, and a poster names
    that one.
13. No trip is held too long, even to get more travelers there.

## Other rules
- If there are no stops between the ends, every bus is an express.
- Buses are planned only for expected travelers, so a train that brings none gets no bus of its own.
- A trip for nobody that only saves cost runs if the search comes across it. The time of any trip
  for nobody is the planner's choice, and it's on the posters like any other.
- Travelers board in the order in which they're ready, and among equals the shorter journey first.
  Any tie that's left goes by their order in the file's `travelers`, with `off_trains` before
  `at_stop`. A group may be split between buses.
- Travelers let a stopping bus go if an express with room for them gets there no later, and let an
  express go if a stopping bus with room gets there sooner. Buses that make the same trip together
  fill in their order in the file's `buses`.
- Those in a group are alike. So an earlier trip would carry someone who's now left waiting if it
  would take more than it now does of a group of whom some are left waiting.
- A trip for nobody is held too long if, at any earlier time, it could carry someone who's left
  waiting. One that its bus and drivers can do without is never a reason to hold another trip.
- A road time that's given is used even if a chain of other roads would be quicker.
- A poster shows an arriving train beside its first stopping bus, and beside its first express
  unless an earlier bus gets there no later. It isn't shown beside a bus that's more than `max_wait`
  away.
- A poster shows the first onward train to each destination, however long the wait for it.
- Average extra times are rounded up to a whole minute.
- Each day's file is planned alone. If a bus's hours in Saturday's file run into its hours in
  Sunday's, the two plans can use it at the same time.
- A poster advertises a connection even to a bus that's expected to be full.

With `shifts`:
- Driving is a sheet's minutes on the road, so it includes dwells and empty drives. A spell is the
  driving since the shift began or a break was completed.
- A pause runs from when the bus reaches a trip's first stop until the turnaround must begin. The
  two parts of a break have to be in the same spell, which has only one first part, the earliest. If
  `first_part` isn't below `break_minutes`, no break is split.
- A bus leaves its depot as late as possible, and never early for a break before its first trip. It
  makes each later empty drive at once, unless that would take the spell past `max_spell`. Then the
  driver first pauses just long enough to complete a break.
- Drivers change only between trips, at a `relief_at` stop, in a pause of at least `handover` before
  a trip. The old shift ends as that pause begins, and the new one starts `handover` minutes before
  it ends. That pause is nobody's break. Drivers never change before an empty drive, so the last
  trip's driver takes the bus home. With an empty `relief_at`, they never change at all.
- Among a duty's cuts into the fewest shifts, the longest shift is shortest, then the first change
  is earliest, then the second, and so on.
- The planner delays a trip, changes driver or sends another bus before it leaves anyone waiting.
- A sheet lists each pause that completes a break or counts as a first part, at its full length. It
  says `Part break` for one that's shorter than `break_minutes`.
