// A weekly routine, such as "22:00-06:00 on weekdays", and the days when it's due. A turn is one
// day's period of it, which src/blocked_time.stet or src/allowed_time.stet puts in real minutes.
//
// Turns are laid out by the clock's hands, which ignore the date line, so a night watch ends the
// next morning whatever that morning is called. A `lived_day` is a day by the hands. The clock's
// date only decides whether a turn is due.
import ./clock_spans { ClockSpan }
import ./spans { Instant, Span }
import ./wall_clock { Reading, WallClock, day }

pub type Weekday = mon | tue | wed | thu | fri | sat | sun

// Day 0 was a Thursday.
pub fn Weekday.on(day_number: Int) -> Weekday { Weekday.all[(day_number + 3).floor_mod(7)] }

pub type MinuteOfDay = Int where 0 <= it < day

// The length is on the clock's face, and may run past midnight.
pub data Hours { start: MinuteOfDay, length: Int } where 0 < length <= day

pub data Routine {
  weekdays: List<Weekday>,
  hours: Hours,
  first_day: Int? = none,
  last_day: Int? = none,
}

// Day 4 was a Monday.
pub spec fn Routine.is_due(self, date: Int) -> Bool {
  (any weekday in @weekdays { (date - 4 - Int(weekday)) % 7 == 0 })
    and (@first_day else date) <= date <= (@last_day else date)
}

// Whether one of the days of `hands` is due, by the date that `clock` gives it in this minute.
pub spec fn Routine.is_due_at(
  self,
  minute: Int,
  clock: WallClock,
  hands: WallClock,
  lived_day: Int,
) -> Bool {
  @is_due(lived_day + (clock.shown(minute) - hands.shown(minute)) / day)
}

pub spec fn Routine.is_daily(self) -> Bool {
  @weekdays == Weekday.all and @first_day is none and @last_day is none
}

pub spec fn Hours.include(self, reading: Int) -> Bool {
  (reading - @start).floor_mod(day) < @length
}

// Whether the face of `clock` shows a time of day that's within these hours.
pub spec fn Hours.are_shown(self, clock: WallClock, minute: Int) -> Bool {
  @include(clock.shown(minute))
}

// The last day on which the face of `clock` would have shown the start of these hours.
pub spec fn Hours.day_begun(self, clock: WallClock, minute: Int) -> Int {
  (clock.shown(minute) - @start).floor_div(day)
}

// Whether a calendar has this minute in a turn, going by just the face of `clock`.
pub spec fn Routine.is_on_calendar(self, clock: WallClock, minute: Int) -> Bool {
  @hours.are_shown(clock, minute) and @is_due(@hours.day_begun(clock, minute))
}

// Whether the face of `clock` shows the routine's start, and a date on which it's due.
pub spec fn Routine.is_seen_to_start(self, clock: WallClock, minute: Int) -> Bool {
  clock.shown(minute).floor_mod(day) == @hours.start and @is_due(clock.shown(minute).floor_div(day))
}

fn Routine.is_due_on(self, day_number: Int) -> Bool {
  claim result == @is_due(day_number)

  if @first_day is some(first) and day_number < first { return false }
  if @last_day is some(last) and day_number > last { return false }
  @weekdays.has(Weekday.on(day_number))
}

// This is inline since it runs for every day of every routine.
pub inline fn Routine.is_due_in(
  self,
  minute: Instant,
  clock: WallClock,
  hands: WallClock,
  lived_day: Int,
) -> Bool {
  claim result == @is_due_at(minute, clock, hands, lived_day)

  @is_due_on(lived_day + days_ahead(clock, hands, minute))
}

fn days_ahead(clock: WallClock, hands: WallClock, minute: Instant) -> Int {
  claim result == (clock.shown(minute) - hands.shown(minute)) / day

  (clock.offset_at(minute) - hands.offset_at(minute)) / day
}

pub fn Hours.on_day(self, lived_day: Int) -> ClockSpan {
  from = Reading.on_day(lived_day, @start)
  ClockSpan { from, to: from + Reading(@length) }
}

// Returns the first and the last of the days of `hands` whose turn might have a minute in `voyage`.
pub fn lived_days(hands: WallClock, voyage: Span) -> (Int, Int) {
  claim every minute: Int {
    (if minute >= voyage.start { (result.0 + 1) * day <= hands.shown(minute) })
      and if minute < voyage.end { hands.shown(minute) < (result.1 + 1) * day }
  }

  (earliest, latest) = hands.bounds_during(voyage)
  (earliest.day_number() - 1, latest.day_number())
}
