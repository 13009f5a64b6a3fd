// Turns "22:00-06:00 on weekdays" into real minutes, on a clock that changes.
import ./spans { Instant, Span }
import ./wall_clock { Reading, WallClock, day }

pub type Weekday = mon | tue | wed | thu | fri | sat | sun

// Day 0 was a Thursday.
pub fn Weekday.on(day_number: Int) -> Weekday { Weekday.all[(day_number + 3).floor_mod(7)] }

pub type MinuteOfDay = Int where 0 <= it < day

// The length is on the clock's face, and may run past midnight.
pub data Hours { start: MinuteOfDay, length: Int } where 0 < length <= day

pub data Routine {
  weekdays: List<Weekday>,
  hours: Hours,
  first_day: Int? = none,
  last_day: Int? = none,
}

// What a period means for a call. Where a repeated hour leaves its ends in doubt, one that blocks
// calls is taken at its longest, and one that allows them at its shortest.
pub type Effect = blocks | allows

fn Routine.is_due_on(self, day_number: Int) -> Bool {
  if @first_day is some(first) and day_number < first { return false }
  if @last_day is some(last) and day_number > last { return false }
  @weekdays.has(Weekday.on(day_number))
}

// Returns the real minutes of these hours on one of the days of `hands`.
fn Hours.on_day(self, hands: WallClock, lived_day: Int, effect: Effect) -> Span? {
  // A duty is one unbroken span, with every minute in which the hands are between its two times.
  claim every minute: Int {
    if effect is :blocks and 0 <= hands.shown(minute) - (lived_day * day + @start) < @length {
      result is some(span) and span.start <= minute < span.end
    }
  }

  // Signal and waking hours never gain a minute in which the hands are outside their two times.
  claim if effect is :allows and result is some(span) {
    every minute in span.start..span.end {
      0 <= hands.shown(minute) - (lived_day * day + @start) < @length
    }
  }

  from = Reading.on_day(lived_day, @start)
  to = from + Reading(@length)
  match effect {
    :blocks => hands.span_around(from, to)
    :allows => hands.span_within(from, to)
  }
}

// Returns each turn of the routine that has a minute in `voyage`, whole and in order.
//
// Turns are laid out by the clock's hands, which ignore the date line, so a night watch ends the
// next morning whatever that morning is called. The date only decides whether a turn is due.
pub fn Routine.turns(self, clock: WallClock, voyage: Span, effect: Effect) -> List<Span> {
  hands = clock.hands()
  (earliest, latest) = hands.bounds_during(voyage)
  var turns = List<Span>()
  for lived_day in earliest.day_number() - 1..=latest.day_number() {
    span = @hours.on_day(hands, lived_day, effect) else continue
    date = lived_day + days_ahead(clock, hands, span.start)
    if @is_due_on(date) and span.overlap(voyage) is not none { turns.push(span) }
  }

  turns
}

fn days_ahead(clock: WallClock, hands: WallClock, minute: Instant) -> Int {
  (clock.offset_at(minute) - hands.offset_at(minute)) / day
}
