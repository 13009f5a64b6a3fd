// Reads a plan's dated times, and finds the real minutes that they mean.
import ./date_line
import ./notation
import ./plan_line { Line }
import ./spans { Instant, Span }
import ./wall_clock { Reading, WallClock, day }

pub const a_date = "a date such as 2027-01-31, from {notation.first_year} to {notation.last_year}"

pub fn is_dated(line: Line) -> Bool { line.next_is(word => notation.parse_date(word) is not none) }

// Returns a day number, and the minutes from 00:00 to 24:00.
pub fn read_date_and_time(edit line: Line) -> (Int, Int) {
  date = line.read(a_date, notation.parse_date)
  (date, line.read("a time such as 18:30", notation.parse_time))
}

// Reads a date and a time, and then UTC, or which one is meant if it comes round more than once.
fn read_instant(edit line: Line, clock: WallClock) -> Instant {
  (date, time) = read_date_and_time(edit line)
  reading = Reading.on_day(date, time)
  if line.skip("UTC") { return Int(reading) }
  (passings, written): (List<Instant>, Text) = if time == day {
    (clock.ends_of_date(date), "{notation.date_text(Reading.on_day(date))} 24:00")
  } else {
    (clock.passings(reading), notation.date_and_time_text(reading))
  }

  (minute, meant) = if passings is [only] {
    (only, written)
  } else {
    index = read_ordinal(edit line, passings.size, written)
    (passings[index], "{written} ({notation.ordinal_text(index + 1)})")
  }

  // A clock that's put on at 02:00 never shows 02:00, but it's plain which moment that is.
  if clock.reading_at(minute) != reading and clock.reading_at(minute - 1) + 1 != reading {
    fail line.mistake("the clock skips {meant}")
  }

  minute
}

// Returns 0 for 1st, and so on.
fn read_ordinal(edit line: Line, count: Int, repeated_time: Str) -> Int {
  require count > 1

  ordinals = List.filled_by(count, index => notation.ordinal_text(index + 1))
  for index, ordinal in ordinals {
    if line.skip(ordinal) { return index }
  }

  choices = "{ordinals[..count - 1].join(", ")} or {ordinals[count - 1]}"
  fail line.mistake("the clock repeats {repeated_time}, so write {choices} after the time")
}

pub fn read_dated_span(edit line: Line, clock: WallClock) -> Span {
  // This comes first, since an end that's read on the wrong clock may seem to have another mistake.
  if line.count("to") == 1 and line.count("UTC") == 1 {
    fail line.mistake("write `UTC` after both ends or neither")
  }

  start = read_instant(edit line, clock)
  if not line.skip("to") { fail line.expected("`to`") }
  refuse_end_at_date_line(line, clock, start)
  end = read_instant(edit line, clock)
  Span.between(start, end) else fail line.mistake("this has to end after it starts")
}

// The next words of `line` are the period's end.
fn refuse_end_at_date_line(take line: Line, clock: WallClock, start: Instant) {
  (date, time) = read_date_and_time(edit line)
  written = Reading.on_day(date, time)
  if time != day and not line.skip("UTC") and date_line.is_end_in_doubt(clock, start, written) {
    fail line.mistake(date_line.refusal(clock, start, written))
  }
}
