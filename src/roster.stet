// Cuts a bus's duty into its drivers' shifts.
import ./day { Bus, Day, ShiftRules }
import ./duties { can_drive }
import ./line { Trip }
import ./shift { Shift, lay_out }
import ./work_rules { is_roster, is_workable, takes_over, trips_in }

// Whether the bus can drive these trips, and its drivers keep any rules that the day has for them.
pub fn can_work(day: Day, bus: Bus, trips: [Trip]) -> Bool {
  if not can_drive(day, bus, trips) { return false }
  rules = day.shift_rules else return true
  best_cut(possible_spans(day, rules, bus, trips), trips.size) is not none
}

// The fewest shifts that keep the rules, or none if the bus's drivers can't work these trips. Among
// those, the longest shift is shortest, then the first change is earliest, and so on.
pub fn cut_into_shifts(day: Day, rules: ShiftRules, bus: Bus, trips: [Trip]) -> List<Shift>? {
  claim if result is some(shifts) { is_roster(day, rules, bus, trips, shifts) }

  ends = try best_cut(possible_spans(day, rules, bus, trips), trips.size)
  var shifts = List<Shift>(), first = 0
  for end in ends {
    invariant shifts.flat_map(shift => trips_in(shift.drives)) == trips[..first]
    invariant every shift in shifts { is_workable(day, rules, shift) }
    invariant every at in 1..shifts.size { takes_over(day, rules, shifts[at - 1], shifts[at]) }
    invariant every at in 1..shifts.size {
      shifts[at - 1].sign_off == 0 and shifts[at].sign_on == 0
    }

    invariant if shifts.first() is some(shift) { shift.can_start_at(day, rules, bus, trips, 0) }
    invariant if shifts.last() is some(shift) { shift.can_stop_at(day, rules, bus, trips, first) }

    shifts.push(lay_out(day, rules, bus, trips, first, end) else panic("a driver can work a span"))
    first = end
  }

  if first != trips.size or shifts.size > bus.drivers {
    panic("the best cut has every trip, and needs no more drivers than there are")
  }

  shifts
}

// The trips from number `first` up to `end`, which one driver can work in a shift of this length.
data Span { first: Size, end: Size, length: Int }

// In order of `first`, and then of `end`. A span is left out if the trips before it would use up
// the bus's drivers, or as many as the whole duty needs.
fn possible_spans(day: Day, rules: ShiftRules, bus: Bus, trips: [Trip]) -> List<Span> {
  var spans = List<Span>(), fewest_before = List.filled(trips.size + 1, Int(bus.drivers))
  fewest_before[0] = 0
  for first in 0..trips.size {
    if fewest_before[first] >= fewest_before[trips.size] { continue }
    var shift = Shift.begin(day, rules, bus, trips, first) else continue
    for end in first + 1..=trips.size {
      if not shift.add_trip(day, rules, bus, trips, end - 1) { break }
      if not shift.can_end(day, rules, bus, trips.get(end)) { continue }
      spans.push(Span { first, end, length: shift.length() })
      fewest_before[end] = min(fewest_before[end], fewest_before[first] + 1)
    }
  }

  spans
}

// How well some trips can be cut. Less is better.
data Fit { shifts: Int, longest: Int }

Fit is Ordered

// The best fit for a span and all the trips after it.
fn fit_from(span: Span, best_from: [Fit?]) -> Fit? {
  rest = try best_from[span.end]
  Fit { shifts: rest.shifts + 1, longest: max(rest.longest, span.length) }
}

// The `end` of each span in the best cut.
fn best_cut(spans: [Span], trip_count: Size) -> List<Size>? {
  var best_from: List<Fit?> = List.filled(trip_count + 1, none)
  best_from[trip_count] = Fit { shifts: 0, longest: 0 }
  for span in reverse spans {
    fit = fit_from(span, best_from) else continue
    best_from[span.first] = min(fit, best_from[span.first] else fit)
  }

  // The later shifts only have to be as short as the whole duty's longest, and not as short as they
  // could be, which may let a change come earlier.
  best = try best_from[0]
  var cut = List<Size>(), first = 0
  for span in spans {
    fit = fit_from(span, best_from) else continue
    if span.first == first
        and cut.size + fit.shifts == best.shifts
        and fit.longest <= best.longest {
      cut.push(span.end)
      first = span.end
    }
  }

  cut
}
