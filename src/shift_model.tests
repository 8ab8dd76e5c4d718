// A slow, plain reading of the rules for breaks and shifts. It works from the file's own names and
// numbers, tries every way to cut a duty, and calls none of the planner's code.
import ./day_file { BusEntry, DayFile, ShiftsEntry }
import ./line { Trip }
import ./model { calls, road_minutes }

// Each of `rests` is a place, and when the pause begins and ends.
pub data ModelShift {
  from: Text,
  starts: Int,
  to: Text,
  ends: Int,
  driving: Int = 0,
  longest_spell: Int = 0,
  rests: List<(Text, Int, Int)> = [],
  sign_on: Int = 0,
  sign_off: Int = 0,
}

// `pauses` has the length of every pause in the present spell.
type Driver { rules: ShiftsEntry, shift: ModelShift, spell: Int = 0, pauses: List<Int> = [] }

fn Driver.new(rules: ShiftsEntry, place: Str, time: Int) -> Driver {
  Driver { rules, shift: ModelShift { from: place, starts: time, to: place, ends: time } }
}

fn Driver.has_first_part(self) -> Bool { @pauses.any(pause => pause >= @rules.first_part) }

fn Driver.would_complete_break(self, minutes: Int) -> Bool {
  minutes >= @rules.break_minutes
    or (@has_first_part() and minutes >= @rules.break_minutes - @rules.first_part)
}

fn Driver.pause(edit self, minutes: Int) {
  completes = @would_complete_break(minutes)
  if completes or (minutes >= @rules.first_part and not @has_first_part()) {
    @shift.rests.push((@shift.to, @shift.ends, @shift.ends + minutes))
  }

  @shift.ends += minutes
  @pauses.push(minutes)
  if completes {
    @spell = 0
    @pauses.clear()
  }
}

fn Driver.drive(edit self, to: Str, minutes: Int) {
  @spell += minutes
  @shift.to = to
  @shift.ends += minutes
  @shift.driving += minutes
  @shift.longest_spell = max(@shift.longest_spell, @spell)
}

fn Driver.drive_empty(edit self, file: DayFile, to: Str) {
  minutes = road_minutes(file, @shift.to, to)
  if @spell + minutes > @rules.max_spell {
    var pause = 0
    while not @would_complete_break(pause) { pause += 1 }
    @pause(pause)
  }

  @drive(to, minutes)
}

// The shifts if the driver changes before each of these trips, or none if that breaks a rule.
fn shifts_for(file: DayFile, bus: BusEntry, trips: [Trip], changes: [Int]) -> List<ModelShift>? {
  rules = file.shifts else panic("the file has shifts")
  drive_out = road_minutes(file, bus.depot, calls(file, trips[0])[0].stop)
  var shifts = List<ModelShift>()
  var driver = Driver(rules, bus.depot, trips[0].leaves - file.turnaround - drive_out)
  for at, trip in trips {
    stops = calls(file, trip)
    driver.drive_empty(file, stops[0].stop)
    pause = trip.leaves - file.turnaround - driver.shift.ends
    if pause < 0 { return none }
    if changes.has(at) {
      if rules.relief_at is some(names) and not names.has(stops[0].stop) { return none }
      if pause < rules.handover { return none }
      shifts.push(driver.shift)
      driver = Driver(rules, stops[0].stop, trip.leaves - file.turnaround - rules.handover)
    } else {
      driver.pause(pause)
    }

    last = stops[stops.size - 1]
    driver.shift.ends = trip.leaves
    driver.drive(last.stop, last.arrives - trip.leaves)
  }

  driver.drive_empty(file, bus.depot)
  shifts.push(driver.shift)
  if shifts[0].starts < bus.from.minute or driver.shift.ends > bus.until.minute { return none }

  // The bus's hours don't limit this work, but a shift's length does.
  shifts[0].sign_on = rules.sign_on
  shifts[0].starts -= rules.sign_on
  shifts[shifts.size - 1].sign_off = rules.sign_off
  shifts[shifts.size - 1].ends += rules.sign_off
  is_legal = shifts.size <= (bus.drivers else 1)
    and shifts.all(shift => shift.longest_spell <= rules.max_spell)
    and shifts.all(shift => shift.ends - shift.starts <= rules.max_shift)
  if is_legal { shifts } else { none }
}

pub fn best_shifts(file: DayFile, bus: BusEntry, trips: [Trip]) -> List<ModelShift>? {
  if trips.is_empty() { return [] }
  var choices: List<List<Int>> = [[]]
  for at in 1..trips.size {
    with_room = choices.filter(changes => changes.size + 1 < (bus.drivers else 1))
    choices.append(with_room.map(changes => changes + [at]))
  }

  cuts = choices.filter_map(changes => shifts_for(file, bus, trips, changes))
  cuts.min_by(
    shifts => (
      shifts.size,
      shifts.map(shift => shift.ends - shift.starts).sorted().reversed()[0],
      shifts.map(shift => shift.ends),
    )
  )
}
