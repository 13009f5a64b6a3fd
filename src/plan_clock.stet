// Builds the ship's clock from a plan's `ship` and `clock` lines.
import ./notation
import ./plan_line { Line }
import ./plan_times
import ./spans { Span }
import ./wall_clock { Change, Reading, WallClock, day }

pub fn read(lines: [Line]) -> WallClock {
  var first = plan_line.required(lines, :ship)
  var clock = WallClock.new(first.read("a clock such as UTC+8 or UTC-3:30", notation.parse_offset))
  first.finish()
  var line_before: Int? = none
  for line in lines {
    if line.keyword is not :clock { continue }
    clock.add_change(read_change(line, clock, line_before))
    line_before = line.number
  }

  clock
}

// A change is made when the clock, as the change before left it, gets to the time that's given.
// `line_before` is where that one was written.
fn read_change(take line: Line, clock: WallClock, line_before: Int?) -> Change {
  (date, time) = plan_times.read_date_and_time(edit line)
  shift = line.read("a change such as +1h, -30m or -24h", notation.parse_shift)
  line.finish()
  reading = Reading.on_day(date, time)
  if line_before is some(number) and last_change(clock) == (reading, shift) {
    fail line.mistake("this change is already made at line {number}")
  }

  offset = clock.changes.last()?.offset else clock.first_offset
  at = Int(reading) - offset
  if clock.changes.last() is some(previous) and at <= previous.at {
    fail line.mistake("the change before this one leaves the clock at or past this time")
  }

  if (offset + shift).abs() > day {
    fail line.mistake(
      "this puts the clock more than a day from UTC; is the date line missing, or crossed the wrong way?"
    )
  }

  Change { at, offset: offset + shift }
}

// Returns the time that the clock had got to, and how far it was then moved.
fn last_change(clock: WallClock) -> (Reading, Int)? {
  at = try clock.changes.last()?.at
  reached = clock.reading_at(at - 1) + 1
  (reached, Int(clock.reading_at(at) - reached))
}

// Returns the numbers of the `clock` lines whose change is made before the voyage or after it.
pub fn lines_outside(lines: [Line], clock: WallClock, voyage: Span) -> List<Int> {
  var outside = List<Int>()
  for index, line in lines.filter(each => each.keyword is :clock) {
    if not (voyage.start <= clock.changes[index].at <= voyage.end) { outside.push(line.number) }
  }

  outside
}
