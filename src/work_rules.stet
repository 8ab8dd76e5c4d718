// What it means for shifts to keep the rules, from the times of their drives alone. Only claims use
// these, so they share no arithmetic with the code that lays shifts out.
import ./day { Bus, Day, ShiftRules }
import ./line { Trip }
import ./shift { Drive, Shift }

// The drive takes just as long as its trip, or as its road if it's empty.
spec fn is_real(day: Day, drive: Drive) -> Bool {
  trip =
    drive.trip else return drive.arrives - drive.leaves == day.line.roads.time(drive.from, drive.to)
  drive.from == day.line.first_stop(trip)
    and drive.to == day.line.last_stop(trip)
    and drive.leaves == trip.leaves
    and drive.arrives == day.line.finish_by_road(trip)
}

// When the bus has to be at the place that the drive leaves from.
spec fn needed_at(day: Day, drive: Drive) -> Int {
  if drive.trip is none { drive.leaves } else { drive.leaves - day.turnaround }
}

// A bus that's free at this place and time can make the drive.
pub spec fn can_make(day: Day, place: Int, free_at: Int, drive: Drive) -> Bool {
  is_real(day, drive) and drive.from == place and free_at <= needed_at(day, drive)
}

// The drives take the bus from the shift's start to its end, with no gap, and it's never late. They
// all come after the minutes for signing on, and before those for signing off.
pub spec fn is_unbroken(day: Day, shift: Shift) -> Bool {
  drives = shift.drives
  signed_on = shift.starts + shift.sign_on
  last =
    drives.last() else return shift.to == shift.from and shift.ends == signed_on + shift.sign_off
  can_make(day, shift.from, signed_on, drives[0])
    and (every at in 1..drives.size {
      can_make(day, drives[at - 1].to, drives[at - 1].arrives, drives[at])
    })
    and shift.to == last.to
    and shift.ends == last.arrives + shift.sign_off
}

pub spec data Spell { driven: Int = 0, has_first_part: Bool = false }

// The spell that a driver is in after these drives. Time before the first of them is no break.
pub spec fn spell_after(day: Day, rules: ShiftRules, drives: [Drive]) -> Spell {
  last = drives.last() else return Spell {}
  minutes = last.arrives - last.leaves
  previous = drives.get(drives.size - 2) else return Spell { driven: minutes }
  spell = spell_after(day, rules, drives[..drives.size - 1])
  pause = needed_at(day, last) - previous.arrives
  is_second_part = spell.has_first_part and pause >= rules.break_minutes - rules.first_part
  if pause >= rules.break_minutes or is_second_part { return Spell { driven: minutes } }
  Spell {
    driven: spell.driven + minutes,
    has_first_part: spell.has_first_part or pause >= rules.first_part,
  }
}

pub spec fn longest_spell_in(day: Day, rules: ShiftRules, drives: [Drive]) -> Int {
  if drives.is_empty() { return 0 }
  earlier = longest_spell_in(day, rules, drives[..drives.size - 1])
  max(earlier, spell_after(day, rules, drives).driven)
}

pub spec fn is_workable(day: Day, rules: ShiftRules, shift: Shift) -> Bool {
  is_unbroken(day, shift)
    and longest_spell_in(day, rules, shift.drives) <= rules.max_spell
    and shift.ends - shift.starts <= rules.max_shift
}

pub spec fn trips_in(drives: [Drive]) -> [Trip] { drives.filter_map(drive => drive.trip) }

// The new driver comes to the bus at a relief stop, just the handover before a trip's turnaround.
pub spec fn takes_over(day: Day, rules: ShiftRules, before: Shift, after: Shift) -> Bool {
  first = after.drives.first() else return false
  first.trip is not none
    and after.starts == needed_at(day, first) - rules.handover
    and after.starts >= before.ends
    and after.from == before.to
    and rules.relief_at.has(after.from)
}

// The first driver signs on and the last signs off, for the full minutes, and nobody else does.
spec fn is_signed_once(rules: ShiftRules, shifts: [Shift]) -> Bool {
  every at, shift in shifts {
    shift.sign_on == (if at == 0 { rules.sign_on } else { 0 })
      and shift.sign_off == (if at == shifts.size - 1 { rules.sign_off } else { 0 })
  }
}

// The shifts have each of the trips once, and take the bus from its depot and back within its
// hours. Only signing on and off may be outside those.
pub spec fn is_roster(
  day: Day,
  rules: ShiftRules,
  bus: Bus,
  trips: [Trip],
  shifts: [Shift],
) -> Bool {
  last = shifts.last() else return trips.is_empty()
  shifts.size <= bus.drivers
    and shifts.flat_map(shift => trips_in(shift.drives)) == trips
    and (every shift in shifts { is_workable(day, rules, shift) })
    and (every at in 1..shifts.size { takes_over(day, rules, shifts[at - 1], shifts[at]) })
    and is_signed_once(rules, shifts)
    and shifts[0].from == bus.depot
    and shifts[0].starts + rules.sign_on >= bus.from
    and last.to == bus.depot
    and last.ends - rules.sign_off <= bus.until
}

pub spec fn is_staffed(day: Day, bus: Bus, trips: [Trip], shifts: [Shift]) -> Bool {
  rules = day.shift_rules else return shifts.is_empty()
  is_roster(day, rules, bus, trips, shifts)
}

pub spec fn driving_in(drives: [Drive]) -> Int { drives.sum(drive => drive.arrives - drive.leaves) }

// The time between the first and the last of the drives that's spent on none of them.
spec fn standing_in(drives: [Drive]) -> Int {
  last = drives.last() else return 0
  last.arrives - drives[0].leaves - driving_in(drives)
}

// However the pauses are counted, a driver with more than a spell's driving is off the road for at
// least as long as a whole break, on top of any signing on and off.
pub proof fn long_shifts_have_time_off(day: Day, rules: ShiftRules, shift: Shift) {
  require is_workable(day, rules, shift), driving_in(shift.drives) > rules.max_spell
  claim shift.ends - shift.starts
    >= shift.sign_on + driving_in(shift.drives) + rules.break_minutes + shift.sign_off

  breaks_take_time(day, rules, shift.drives)
}

proof fn breaks_take_time(day: Day, rules: ShiftRules, drives: [Drive]) {
  require every at in 1..drives.size { drives[at - 1].arrives <= needed_at(day, drives[at]) }
  claim standing_in(drives) >= 0
  claim if spell_after(day, rules, drives).has_first_part {
    standing_in(drives) >= rules.first_part
  }

  claim spell_after(day, rules, drives).driven == driving_in(drives)
    or standing_in(drives) >= rules.break_minutes

  if not drives.is_empty() { breaks_take_time(day, rules, drives[..drives.size - 1]) }
}
