// Turns "22:00-06:00 on weekdays" into real minutes, on a clock that changes.
import ./clock_spans { ClockSpan, covers_reading }
import ./spans { Instant, Minutes, Span, covers }
import ./wall_clock { Reading, WallClock, day }

pub type Weekday = mon | tue | wed | thu | fri | sat | sun

// Day 0 was a Thursday.
pub fn Weekday.on(day_number: Int) -> Weekday { Weekday.all[(day_number + 3).floor_mod(7)] }

pub type MinuteOfDay = Int where 0 <= it < day

// The length is on the clock's face, and may run past midnight.
pub data Hours { start: MinuteOfDay, length: Int } where 0 < length <= day

pub data Routine {
  weekdays: List<Weekday>,
  hours: Hours,
  first_day: Int? = none,
  last_day: Int? = none,
}

// What a period means for a call. Where a repeated hour leaves its ends in doubt, one that blocks
// calls is taken at its longest, and one that allows them at its shortest.
pub type Effect = blocks | allows

// Day 4 was a Monday.
pub spec fn Routine.is_due(self, date: Int) -> Bool {
  (any weekday in @weekdays { (date - 4 - Int(weekday)) % 7 == 0 })
    and (@first_day else date) <= date <= (@last_day else date)
}

// Whether `span` runs from the first of these two times on one of the days of `hands` to the
// second.
pub spec fn Hours.run_over(
  self,
  span: Span,
  hands: WallClock,
  lived_day: Int,
  effect: Effect,
) -> Bool {
  from = lived_day * day + @start
  to = from + @length
  match effect {
    :blocks => hands.first_reaches(from, span.start) and hands.last_reaches(to, span.end)
    :allows => hands.last_reaches(from, span.start) and hands.first_reaches(to, span.end)
  }
}

// Whether one of the days of `hands` is due, by the date that `clock` gives it in this minute.
pub spec fn Routine.is_due_at(
  self,
  minute: Int,
  clock: WallClock,
  hands: WallClock,
  lived_day: Int,
) -> Bool {
  @is_due(lived_day + (clock.shown(minute) - hands.shown(minute)) / day)
}

// A turn is due by the date when it starts. A duty's start may come round under several dates, and
// it runs from the first of those that's due.
pub spec fn Routine.has_turn(
  self,
  span: Span,
  clock: WallClock,
  hands: WallClock,
  lived_day: Int,
  effect: Effect,
) -> Bool {
  from = lived_day * day + @hours.start
  @is_due_at(span.start, clock, hands, lived_day) and match effect {
    :blocks => hands.passes(from, span.start)
      and hands.last_reaches(from + @hours.length, span.end)
      and every minute: Int {
        if minute < span.start and hands.passes(from, minute) {
          not @is_due_at(minute, clock, hands, lived_day)
        }
      }
    :allows => @hours.run_over(span, hands, lived_day, effect)
  }
}

pub spec fn Routine.is_daily(self) -> Bool {
  @weekdays == Weekday.all and @first_day is none and @last_day is none
}

pub spec fn Hours.include(self, reading: Int) -> Bool {
  (reading - @start).floor_mod(day) < @length
}

// Whether the face of `clock` shows a time of day that's within these hours.
pub spec fn Hours.are_shown(self, clock: WallClock, minute: Int) -> Bool {
  @include(clock.shown(minute))
}

// The last day on which the face of `clock` would have shown the start of these hours.
pub spec fn Hours.day_begun(self, clock: WallClock, minute: Int) -> Int {
  (clock.shown(minute) - @start).floor_div(day)
}

// Whether the face of `clock` shows the routine's start, and a date on which it's due.
pub spec fn Routine.is_seen_to_start(self, clock: WallClock, minute: Int) -> Bool {
  clock.shown(minute).floor_mod(day) == @hours.start and @is_due(clock.shown(minute).floor_div(day))
}

fn Routine.is_due_on(self, day_number: Int) -> Bool {
  claim result == @is_due(day_number)

  if @first_day is some(first) and day_number < first { return false }
  if @last_day is some(last) and day_number > last { return false }
  @weekdays.has(Weekday.on(day_number))
}

// Returns the real minutes of these hours on one of the days of `hands`.
fn Hours.on_day(self, hands: WallClock, lived_day: Int, effect: Effect) -> Span? {
  claim if result is some(span) { @run_over(span, hands, lived_day, effect) }
  claim every span: Span {
    if @run_over(span, hands, lived_day, effect) { result == span }
  }

  // A duty is one unbroken span, with every minute in which the hands are between its two times.
  claim every minute: Int {
    if effect is :blocks and 0 <= hands.shown(minute) - (lived_day * day + @start) < @length {
      result is some(span) and span.start <= minute < span.end
    }
  }

  // Signal and waking hours never gain a minute in which the hands are outside their two times.
  claim if effect is :allows and result is some(span) {
    every minute in span.start..span.end {
      0 <= hands.shown(minute) - (lived_day * day + @start) < @length
    }
  }

  // If the hands are left alone, there's no doubt.
  claim if hands.is_steady() {
    result is some(span)
      and span.start == lived_day * day + @start - hands.first_offset
      and span.end == span.start + @length
  }

  from = Reading.on_day(lived_day, @start)
  to = from + Reading(@length)
  match effect {
    :blocks => hands.span_around(from, to)
    :allows => hands.span_within(from, to)
  }
}

// Returns the first minute in which the start comes round under a date that's due, on one of the
// days of `hands`.
fn Routine.first_due_start(self, clock: WallClock, hands: WallClock, lived_day: Int) -> Instant? {
  claim if result is some(start) {
    hands.passes(lived_day * day + @hours.start, start)
      and @is_due_at(start, clock, hands, lived_day)
  }

  claim every minute: Int {
    if hands.passes(lived_day * day + @hours.start, minute)
        and @is_due_at(minute, clock, hands, lived_day) {
      result is some(start) and start <= minute
    }
  }

  hands.passings(Reading.on_day(lived_day, @hours.start))
    .first_where(minute => @is_due_on(lived_day + days_ahead(clock, hands, minute)))
}

// Returns the turn on one of the days of `hands`, if it's due.
fn Routine.turn_on(
  self,
  clock: WallClock,
  hands: WallClock,
  lived_day: Int,
  effect: Effect,
) -> Span? {
  claim if result is some(span) { @has_turn(span, clock, hands, lived_day, effect) }
  claim every span: Span {
    if @has_turn(span, clock, hands, lived_day, effect) { result == span }
  }

  // A duty has every minute from a showing of its start that's due, until the hands get to its end.
  claim every begun: Int, minute: Int {
    if effect is :blocks
        and hands.passes(lived_day * day + @hours.start, begun)
        and @is_due_at(begun, clock, hands, lived_day)
        and begun <= minute
        and hands.shown(minute) < lived_day * day + @hours.start + @hours.length {
      result is some(span) and span.start <= minute < span.end
    }
  }

  // A daily duty is due at the first showing, and hands that are left alone have no other.
  claim every minute: Int {
    if effect is :blocks
        and @is_daily()
        and 0 <= hands.shown(minute) - (lived_day * day + @hours.start) < @hours.length {
      result is some(span) and span.start <= minute < span.end
    }
  }

  claim if hands.is_steady() and result is some(span) {
    span.start == lived_day * day + @hours.start - hands.first_offset
      and span.end == span.start + @hours.length
  }

  whole = try @hours.on_day(hands, lived_day, effect)
  if @is_due_on(lived_day + days_ahead(clock, hands, whole.start)) { return whole }

  // The hands may be put back over a duty's start, and get to it again under another date.
  if effect is :allows or not hands.is_changed_during(whole) { return none }
  Span.between(try @first_due_start(clock, hands, lived_day), whole.end)
}

// Returns each turn of the routine that has a minute in `voyage`, whole and in order.
//
// Turns are laid out by the clock's hands, which ignore the date line, so a night watch ends the
// next morning whatever that morning is called. The date only decides whether a turn is due, and
// from which showing of its start.
pub fn Routine.turns(self, clock: WallClock, voyage: Span, effect: Effect) -> List<Span> {
  // Each span is a turn that's due, with no minute more or less, and no such turn is left out.
  claim every turn in result {
    turn.start < voyage.end
      and voyage.start < turn.end
      and any lived_day: Int { @has_turn(turn, clock, clock.hands(), lived_day, effect) }
  }

  claim every turn: Span, lived_day: Int {
    if turn.start < voyage.end
        and voyage.start < turn.end
        and @has_turn(turn, clock, clock.hands(), lived_day, effect) {
      result.has(turn)
    }
  }

  // Whatever the clock does, once it shows a duty's start on a date when that's due, no minute is
  // free in which the hands have yet to get to its end.
  claim every begun: Int, minute: Int {
    if effect is :blocks
        and @is_seen_to_start(clock, begun)
        and max(begun, voyage.start) <= minute < voyage.end
        and clock.hands().shown(minute) < clock.hands().shown(begun) + @hours.length {
      covers(result, minute)
    }
  }

  // The rest say what that means to someone who watches the clock, with no word of its hands. A
  // daily duty is never missed, and signal is never expected outside its hours.
  claim every minute in voyage.start..voyage.end {
    if effect is :blocks and @is_daily() and @hours.are_shown(clock, minute) {
      covers(result, minute)
    }
  }

  claim every minute: Int {
    if effect is :allows and covers(result, minute) { @hours.are_shown(clock, minute) }
  }

  // The date line makes no turn longer or shorter.
  claim if clock.moves_by_whole_days() {
    every turn in result { turn.end - turn.start == @hours.length }
  }

  // On a clock that's left alone, the turns are just what a calendar would say.
  claim every minute in voyage.start..voyage.end {
    if clock.is_steady() {
      covers(result, minute)
        == (@hours.are_shown(clock, minute) and @is_due(@hours.day_begun(clock, minute)))
    }
  }

  hands = clock.hands()
  (earliest, latest) = hands.bounds_during(voyage)
  var turns = List<Span>()
  for lived_day in earliest.day_number() - 1..=latest.day_number() {
    invariant every turn: Span, other: Int {
      if other < lived_day
          and turn.start < voyage.end
          and voyage.start < turn.end
          and @has_turn(turn, clock, hands, other, effect) {
        turns.has(turn)
      }
    }

    invariant every begun: Int, minute: Int {
      if effect is :blocks
          and @is_seen_to_start(clock, begun)
          and max(begun, voyage.start) <= minute < voyage.end
          and hands.shown(minute) < hands.shown(begun) + @hours.length
          and @hours.day_begun(hands, begun) < lived_day {
        covers(turns, minute)
      }
    }

    invariant every minute in voyage.start..voyage.end {
      if effect is :blocks
          and @is_daily()
          and @hours.are_shown(hands, minute)
          and @hours.day_begun(hands, minute) < lived_day {
        covers(turns, minute)
      }
    }

    invariant every minute in voyage.start..voyage.end {
      if clock.is_steady() {
        covers(turns, minute)
          == (@hours.are_shown(clock, minute)
            and @is_due(@hours.day_begun(clock, minute))
            and @hours.day_begun(clock, minute) < lived_day)
      }
    }

    span = @turn_on(clock, hands, lived_day, effect) else continue
    if span.overlap(voyage) is not none { turns.push(span) }
  }

  turns
}

// Returns the minutes of `voyage` in which these routines, taken together, allow a call.
//
// Each turn alone leaves out a repeated time at either end. But where one runs into the next, as
// 00:00-24:00 does every night, it doesn't matter which showing is meant. So turns are joined on
// the clock's face, before they're laid out in real minutes.
pub fn allowed_by_any(routines: [Routine], clock: WallClock, voyage: Span) -> Minutes {
  claim every minute: Int {
    if result.has(minute) {
      any routine in routines { routine.hours.are_shown(clock, minute) }
    }
  }

  hands = clock.hands()
  var on_the_face = List<ClockSpan>()
  for routine in routines {
    invariant every reading: Int {
      if covers_reading(on_the_face, reading) {
        any one in routines { one.hours.include(reading) }
      }
    }

    on_the_face.append(routine.allowed_readings(clock, hands, voyage))
  }

  var allowed = List<Span>()
  for run in clock_spans.joined(on_the_face) {
    invariant every minute: Int {
      if covers(allowed, minute) { covers_reading(on_the_face, hands.shown(minute)) }
    }

    span = hands.span_within(run.from, run.to) else continue
    if span.overlap(voyage) is some(part) { allowed.push(part) }
  }

  Minutes.of(allowed)
}

// Whether the clock shows one of this routine's turns in any minute of `allowed`, which is what
// `allowed_by_any` returned for all of its track's routines.
pub fn Routine.has_share_of(self, allowed: Minutes, clock: WallClock, voyage: Span) -> Bool {
  hands = clock.hands()
  for turn in @allowed_readings(clock, hands, voyage) {
    for reading in turn.from..turn.to {
      showings = hands.showings(reading)
      if showings.any(minute => allowed.span_at(minute) is not none) { return true }
    }
  }

  false
}

// Returns the turns that are due around `voyage`, on the face of `hands`.
fn Routine.allowed_readings(
  self,
  clock: WallClock,
  hands: WallClock,
  voyage: Span,
) -> List<ClockSpan> {
  claim every reading: Int {
    if covers_reading(result, reading) { @hours.include(reading) }
  }

  (earliest, latest) = hands.bounds_during(voyage)
  var turns = List<ClockSpan>()
  for lived_day in earliest.day_number() - 1..=latest.day_number() {
    from = Reading.on_day(lived_day, @hours.start)
    if @is_due_on(lived_day + days_ahead(clock, hands, hands.last_reaching(from))) {
      turns.push(ClockSpan { from, to: from + Reading(@hours.length) })
    }
  }

  turns
}

fn days_ahead(clock: WallClock, hands: WallClock, minute: Instant) -> Int {
  claim result == (clock.shown(minute) - hands.shown(minute)) / day

  (clock.offset_at(minute) - hands.offset_at(minute)) / day
}
