# Notes

## Open questions
- **What is the extra journey time measured against?** SPEC.md's inputs don't include the usual
  journey by rail, so the file has to give `rail_minutes` for each flow of travelers.
- **When is a traveler "left waiting"?** Here, when no bus has a seat for them within `max_wait`
  minutes (30 unless the file says otherwise). They aren't put on a later bus.
- **Do drivers' breaks and legal hours have to be planned?** SPEC.md speaks of vehicle duties, so
  they aren't. A bus's only limit is the hours for which it's available.
- **Is a weekend one plan?** Here each day has its own file and its own plan.

## Rules that must always hold
1. A connection is advertised only if it allows the full walking time and margin.
2. Every expected traveler is seated or counted as left waiting, and nobody is counted twice.
3. No bus carries more travelers than it has seats, on any part of its trip.
4. Each bus can reach its next trip before that trip leaves, and is back at its depot in time.
5. Nobody is counted as seated on a bus that leaves before they can get to it, or that doesn't go
   where they're going.
6. The same file always gives the same plan, so posters and driver sheets agree even if they're
   printed separately.
