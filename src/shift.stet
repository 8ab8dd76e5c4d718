// One driver's shift: its drives, and the breaks between them.
import ./day { Bus, Day, ShiftRules }
import ./line { Trip }
import ./roads { Place }
import ./work_rules { can_make, is_unbroken, is_workable, longest_spell_in, spell_after, trips_in }

// `trip` is none for an empty drive.
pub data Drive { trip: Trip?, from: Place, to: Place, leaves: Int, arrives: Int }

// A pause that completes a break, or counts as the first part of one.
pub data Rest { place: Place, from: Int, until: Int }

// A shift is laid out a trip at a time. `to`, `ends` and the last two fields say how it stands
// after its latest drive. `starts` and `ends` are the driver's times, so they include the minutes
// of `sign_on` and `sign_off`.
pub type Shift {
  pub readonly from: Place,
  pub readonly starts: Int,
  pub readonly to: Place,
  pub readonly ends: Int,
  pub readonly sign_on: Int,       // 0 unless it's the bus's first shift
  pub readonly sign_off: Int = 0,  // 0 unless it's the bus's last
  pub readonly drives: List<Drive> = [],
  pub readonly rests: List<Rest> = [],
  pub readonly longest_spell: Int = 0,
  spell: Int = 0,
  has_first_part: Bool = false,
}

// The drives join up, and the counts that are kept beside them are right.
spec fn Shift.is_sound(self, day: Day, rules: ShiftRules) -> Bool {
  is_unbroken(day, self)
    and @spell == spell_after(day, rules, @drives).driven
    and @has_first_part == spell_after(day, rules, @drives).has_first_part
    and @longest_spell == longest_spell_in(day, rules, @drives)
}

// The shift starts with signing on at the depot, or with the handover for trip number `first`.
pub spec fn Shift.can_start_at(
  self,
  day: Day,
  rules: ShiftRules,
  bus: Bus,
  trips: [Trip],
  first: Int,
) -> Bool {
  if first == 0 {
    return @from == bus.depot and @sign_on == rules.sign_on and @starts + @sign_on >= bus.from
  }

  trip = trips.get(first) else return false
  @sign_on == 0
    and @drives.first()?.trip == trip
    and @starts == trip.leaves - day.turnaround - rules.handover
}

// The shift ends with signing off at the depot, or at a relief stop in time to hand trip number
// `end` over.
pub spec fn Shift.can_stop_at(
  self,
  day: Day,
  rules: ShiftRules,
  bus: Bus,
  trips: [Trip],
  end: Int,
) -> Bool {
  next = trips.get(end)
    else return @to == bus.depot and @sign_off == rules.sign_off and @ends - @sign_off <= bus.until

  @sign_off == 0
    and @to == day.line.first_stop(next)
    and rules.relief_at.has(@to)
    and @ends <= next.leaves - day.turnaround - rules.handover
}

// The shift that drives trips[first..end] of a bus's duty, if a driver may.
pub fn lay_out(
  day: Day,
  rules: ShiftRules,
  bus: Bus,
  trips: [Trip],
  first: Size,
  end: Size,
) -> Shift? {
  require first < end <= trips.size
  claim if result is some(shift) {
    is_workable(day, rules, shift)
      and trips_in(shift.drives) == trips[first..end]
      and shift.can_start_at(day, rules, bus, trips, first)
      and shift.can_stop_at(day, rules, bus, trips, end)
  }

  var shift = try Shift.begin(day, rules, bus, trips, first)
  for at in first..end {
    invariant shift.is_sound(day, rules) and trips_in(shift.drives) == trips[first..at]
    invariant shift.to
      == if trips.get(at) is some(next) { day.line.first_stop(next) } else { bus.depot }
    invariant shift.sign_off == if at == trips.size { rules.sign_off } else { 0 }

    // add_trip checks the limits after each trip, and after the last they cover signing off too.
    invariant if at > first { is_workable(day, rules, shift) }
    invariant if first > 0 {
      shift.drives.first()?.trip == if at > first { trips[first] } else { none }
    }

    invariant if first > 0 and at == first { shift.drives.is_empty() }

    if not shift.add_trip(day, rules, bus, trips, at) { return none }
  }

  if shift.can_end(day, rules, bus, trips.get(end)) { shift } else { none }
}

const no_limits = ShiftRules {
  max_spell: Int.max_value(),
  break_minutes: Int.max_value(),
  first_part: Int.max_value(),
  max_shift: Int.max_value(),
  handover: 0,
  relief_at: [],
  sign_on: 0,
  sign_off: 0,
}

// A whole duty as one shift with no breaks, for a day that has no rules for shifts.
pub fn whole_duty(day: Day, bus: Bus, trips: [Trip]) -> Shift {
  lay_out(day, no_limits, bus, trips, 0, trips.size) else panic("the bus can drive its duty")
}

// A shift up to the turnaround for its first trip, or none if the bus can't leave its depot in
// time.
pub fn Shift.begin(day: Day, rules: ShiftRules, bus: Bus, trips: [Trip], first: Size) -> Shift? {
  origin = day.line.origin(trips[first].direction)
  from = if first == 0 { bus.depot } else { origin }
  lead = if first == 0 { day.line.roads.minutes(from, origin) } else { rules.handover }
  bus_starts = turnaround_begins(day, trips[first]) - lead
  if bus_starts < bus.from { return none }
  sign_on = if first == 0 { rules.sign_on } else { 0 }
  var shift = Shift { from, starts: bus_starts - sign_on, to: from, ends: bus_starts, sign_on }
  shift.drive_empty(day, rules, origin)
  shift
}

// Drives trip number `at`, and then on to the next trip's first stop or to the depot to sign off.
// Returns false if that breaks a rule, which no later trip can mend.
pub fn Shift.add_trip(
  edit self,
  day: Day,
  rules: ShiftRules,
  bus: Bus,
  trips: [Trip],
  at: Size,
) -> Bool {
  claim if result
      and (old self).is_sound(day, rules)
      and old @sign_off == 0
      and old @to == day.line.first_stop(trips[at]) {
    @is_sound(day, rules) and is_workable(day, rules, self)
  }

  claim if result {
    trips_in(@drives) == trips_in(old @drives) + [trips[at]]
      and (old @drives).is_prefix_of(@drives)
      and @drives.get((old @drives).size)?.trip == trips[at]
  }

  trip = trips[at]
  if @ends > turnaround_begins(day, trip) { return false }
  @drive(day, rules, Drive {
    trip,
    from: @to,
    to: day.line.terminus(trip.direction),
    leaves: trip.leaves,
    arrives: day.line.finish(trip),
  })

  if trips.get(at + 1) is some(next) {
    @drive_empty(day, rules, day.line.origin(next.direction))
  } else {
    @drive_empty(day, rules, bus.depot)
    @sign_off = rules.sign_off
    @ends += rules.sign_off
  }

  @longest_spell <= rules.max_spell and @length() <= rules.max_shift
}

// Whether a new driver can take over for the bus's next trip, or if there's none, whether the bus
// is home in time.
pub fn Shift.can_end(self, day: Day, rules: ShiftRules, bus: Bus, next: Trip?) -> Bool {
  trip = next else return @bus_ends() <= bus.until
  rules.relief_at.has(@to) and @ends + rules.handover <= turnaround_begins(day, trip)
}

pub fn Shift.length(self) -> Int { @ends - @starts }

// The bus's own times: when the driver has signed on, and when they begin to sign off.
pub fn Shift.bus_starts(self) -> Int { @starts + @sign_on }

pub fn Shift.bus_ends(self) -> Int { @ends - @sign_off }

pub fn Shift.driving(self) -> Int { @drives.sum(drive => drive.arrives - drive.leaves) }

// The pauses that are just long enough to be of some use to a driver.
pub fn useful_pauses(rules: ShiftRules) -> List<Int> {
  second_part = rules.break_minutes - rules.first_part
  [rules.handover, rules.first_part, second_part, rules.break_minutes].filter(pause => pause > 0)
}

fn turnaround_begins(day: Day, trip: Trip) -> Int { trip.leaves - day.turnaround }

// The drive is made at once, unless the driver needs a break first.
fn Shift.drive_empty(edit self, day: Day, rules: ShiftRules, to: Place) {
  if to == @to { return }
  minutes = day.line.roads.minutes(@to, to)
  leaves = if @spell + minutes > rules.max_spell { @ends + @break_needs(rules) } else { @ends }
  @drive(day, rules, Drive { trip: none, from: @to, to, leaves, arrives: leaves + minutes })
}

// Pauses until the drive or its turnaround, and then makes it.
fn Shift.drive(edit self, day: Day, rules: ShiftRules, drive: Drive) {
  claim if (old self).is_sound(day, rules)
      and old @sign_off == 0
      and can_make(day, old @to, old @ends, drive) {
    @is_sound(day, rules)
  }

  claim @drives == old @drives + [drive] and @from == old @from and @starts == old @starts
  claim @to == drive.to and @ends == drive.arrives

  // A handover is nobody's break, and nor is signing on.
  if not @drives.is_empty() {
    @pause_until(rules, drive.trip.map(trip => turnaround_begins(day, trip)) else drive.leaves)
  }

  @drives.push(drive)
  @to = drive.to
  @ends = drive.arrives
  @spell += drive.arrives - drive.leaves
  @longest_spell = max(@longest_spell, @spell)
}

// The shortest pause that would complete a break.
fn Shift.break_needs(self, rules: ShiftRules) -> Int {
  rules.break_minutes - if @has_first_part { rules.first_part } else { 0 }
}

fn Shift.pause_until(edit self, rules: ShiftRules, until: Int) {
  completes_break = until - @ends >= @break_needs(rules)
  is_first_part = not completes_break and not @has_first_part and until - @ends >= rules.first_part
  if completes_break or is_first_part {
    @rests.push(Rest { place: @to, from: @ends, until })
    @has_first_part = is_first_part
  }

  if completes_break { @spell = 0 }
}
