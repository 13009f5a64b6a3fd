// Dates, times and lengths as a plan spells them, and as the screen shows them.
import time
import zone
import ./routine { Hours, Weekday }
import ./spans { Instant, Span }
import ./voyage { Birthday }
import ./wall_clock { Reading, day, hour }

// Before 1973 some zones were a fraction of a minute from UTC. The calendar ends in 9999, and a
// night watch or another clock may run a little past a plan's last date.
pub const first_year = 1973
pub const last_year = 9998

// Returns the day number of a date such as 2027-01-04.
pub fn parse_date(word: Str) -> Int? {
  date = try time.Date.parse(word)
  if first_year <= date.year <= last_year { date.day_number() } else { none }
}

fn parse_two_digits(word: Str) -> Int? {
  if word.size <= 2 { word.parse_digits(10) } else { none }
}

// Returns the minutes since midnight, for a time from 00:00 to 24:00.
pub fn parse_time(word: Str) -> Int? {
  (hour_digits, some(minute_digits)) = word.cut(':') else return none
  minutes = try parse_two_digits(minute_digits)
  total = (try parse_two_digits(hour_digits)) * hour + minutes
  if minute_digits.size == 2 and minutes < hour and total <= day { total } else { none }
}

// Reads 08:00-12:00, or 22:00-06:00 for a night. A whole day is 00:00-24:00, since 08:00-08:00 is
// as likely to be a slip.
pub fn parse_hours(word: Str) -> Hours? {
  (from, some(to)) = word.cut('-') else return none
  start = try parse_time(from)
  end = try parse_time(to)
  if start == day or start == end { return none }
  Hours { start, length: if end > start { end - start } else { end + day - start } }
}

// Reads daily, or a list such as mon-wed,sat. A range may wrap, as in fri-mon.
pub fn parse_weekdays(word: Str) -> List<Weekday>? {
  lower = word.lower_ascii()
  if lower == "daily" { return copy Weekday.all[..] }
  var weekdays = List<Weekday>()
  for part in lower.split(',') {
    (from, to) = part.cut('-')
    first = Int(try Weekday.from_name(from))
    last = Int(try Weekday.from_name(to else from))
    for step in 0..=(last - first).floor_mod(7) { weekdays.push(Weekday.all[(first + step) % 7]) }
  }

  weekdays
}

// Returns the minutes in 20m, 1h or 1h30m.
pub fn parse_length(word: Str) -> Int? {
  length = try time.parse_duration(word)
  minutes = length.ms() / 60_000
  if minutes > 0 and length == 1m * minutes and word[0].is_digit() { minutes } else { none }
}

fn parse_sign(word: Str) -> (Int, Str)? {
  if word.strip_prefix("+") is some(rest) { return (1, rest) }
  (-1, try word.strip_prefix("-"))
}

// Reads a clock change, such as +1h or -24h.
pub fn parse_shift(word: Str) -> Int? {
  (sign, length) = try parse_sign(word)
  sign * try parse_length(length)
}

// Returns the minutes that UTC, UTC+8 or UTC-3:30 is ahead.
pub fn parse_offset(word: Str) -> Int? {
  if word == "UTC" { return 0 }
  (sign, digits) = try parse_sign(try word.strip_prefix("UTC"))
  sign * try parse_time(if digits.has(':') { "{digits}" } else { "{digits}:00" })
}

// Reads a month and a day, such as 03-14.
pub fn parse_birthday(word: Str) -> Birthday? {
  date = try time.Date.parse("2000-{word}")
  Birthday { month: date.month, day: date.day }
}

pub fn time_text(reading: Reading) -> Text {
  minutes = reading.minute_of_day()
  "{(minutes / hour).zero_pad(2)}:{(minutes % hour).zero_pad(2)}"
}

// Formats the date by a strftime pattern.
pub fn date_text(reading: Reading, pattern: Str = "%a %-d %b") -> Text {
  zone.format(pattern, time.Date.from_day_number(reading.day_number()).start_of_day())
}

// As in Mon 4 Jan 18:30.
pub fn date_and_time_text(reading: Reading) -> Text { "{date_text(reading)} {time_text(reading)}" }

// As a plan spells it, such as 2027-01-04 18:30.
pub fn dated_text(reading: Reading) -> Text { "{date_text(reading, "%F")} {time_text(reading)}" }

pub fn utc_period_text(span: Span) -> Text {
  "{dated_text(Reading(span.start))} UTC to {dated_text(Reading(span.end))} UTC"
}

// As in 2d 4h 30m. A day here is 24 real hours.
pub fn length_text(minutes: Int) -> Text {
  require minutes > 0

  parts = [(minutes / day, "d"), (minutes % day / hour, "h"), (minutes % hour, "m")]
  parts.filter(part => part.0 > 0).map(part => "{part.0}{part.1}").join(" ")
}

// As a plan spells it, so the date line is -24h and not a day.
pub fn shift_text(minutes: Int) -> Text {
  (hours, rest) = (minutes.abs() / hour, minutes.abs() % hour)
  var text: Text = if minutes > 0 { "+" } else { "-" }
  if hours > 0 { text.add("{hours}h") }
  if rest > 0 { text.add("{rest}m") }
  text
}

pub fn offset_text(offset: Int) -> Text {
  if offset == 0 { return "UTC" }
  whole = "UTC{if offset > 0 { "+" } else { "-" }}{offset.abs() / hour}"
  if offset % hour == 0 { whole } else { "{whole}:{(offset.abs() % hour).zero_pad(2)}" }
}

// As in 1st, 2nd and 11th.
pub fn ordinal_text(number: Int) -> Text {
  suffix = match number % 10 {
    _ if number % 100 / 10 == 1 => "th"
    1 => "st"
    2 => "nd"
    3 => "rd"
    else => "th"
  }

  "{number}{suffix}"
}

// Says which of the minutes in which a time comes round is `meant`, as in 2nd. Returns none if
// there's only one.
pub fn ordinal_among(passings: [Instant], meant: Instant) -> Text? {
  if passings.size == 1 { return none }
  ordinal_text(passings.count(passing => passing <= meant))
}
