# Notes

## Open questions
- **What is the extra journey time measured against?** SPEC.md's inputs don't include the usual
  journey by rail, so the file has to give `rail_minutes` for each flow of travelers.
- **When is a traveler "left waiting"?** Here, when no bus has a seat for them within `max_wait`
  minutes (30 unless the file says otherwise). They aren't put on a later bus, even if one could
  come back for them. The alternative is to fetch them however late, and report the delay.
- **Do drivers' breaks and legal hours have to be planned?** SPEC.md speaks of vehicle duties, so
  they aren't. A bus's only limit is the hours for which it's available. On a full day one sheet
  can span 20 hours, with 13 on the road and 5 without a quarter of an hour's break. Until this is
  settled, list each shift as a bus with its own hours.
- **Is a weekend one plan?** Here each day has its own file and its own plan. If a bus's hours in
  Saturday's file run into its hours in Sunday's, the two plans can use it at the same time.
- **Should a poster advertise a connection to a bus that's expected to be full?** Here it does, with
  a warning for the journey as a whole. It could instead mark the train, or leave it off.
- **Is the first onward train always the one to take?** The file has no arrival times beyond the
  closure, so a slow train is advertised even if a later one overtakes it.
- **Should a departure that's listed twice be refused?** An arrival is. Departures may share a name,
  so if one train is listed at two platforms by mistake, the shorter walk is used.

## Rules that must always hold
1. A connection is advertised only if it allows the full walking time and margin.
2. Every expected traveler is seated or counted as left waiting, and nobody is counted twice.
3. No bus carries more travelers than it has seats, on any part of its trip.
4. Each bus can reach its next trip before that trip leaves, and is back at its depot in time.
5. Nobody is counted as seated on a bus that leaves before they can get to it, or that doesn't go
   where they're going.
6. The same file always gives the same plan, so posters and driver sheets agree even if they're
   printed separately.

## Other rules
- Every trip runs from one end to the other. An express calls nowhere between, and a stopping bus
  calls everywhere. If there are no stops between the ends, every bus is an express.
- Buses are planned only for expected travelers, so a train that brings none gets no bus of its own.
- Travelers board in the order in which they're ready, and among equals the shorter journey first.
  Any tie that's left goes by their order in the file's `travelers`, with `off_trains` before
  `at_stop`. A group may be split between buses. Nobody stands.
- Travelers let a stopping bus go if an express with room for them gets there no later, and let an
  express go if a stopping bus with room gets there sooner. Buses that make the same trip together
  fill in their order in the file's `buses`.
- A road time that's given is used even if a chain of other roads would be quicker.
- A poster shows an arriving train beside its first stopping bus, and beside its first express
  unless an earlier bus gets there no later. It isn't shown beside a bus that's more than `max_wait`
  away.
- A poster shows the first onward train to each destination, however long the wait for it.
- For travelers who go on by train, the extra time is from their usual onward train to the one that
  they catch. The usual one is the first to leave once they'd have arrived by rail, and a file is
  refused if there's none.
- Extra times leave out travelers who get no seat or miss their last train, and a poster warns of
  each journey on which that's expected.
- Average extra times are rounded up to a whole minute.
