// Lays out routines of signal or waking hours in real minutes. Where a repeated hour leaves their
// ends in doubt, they're taken at their shortest.
//
// Each routine is laid out once, as a Timetable. What decides a call is `allowed_by_any`, which
// takes all of a track's timetables together.
import ./clock_spans { ClockSpan, covers_reading }
import ./routine { Hours, Routine, lived_days }
import ./spans { Minutes, Span, covers }
import ./wall_clock { WallClock, day }

// A turn runs from the last time that the hands get to its start, by whose date it's due, to the
// first time that they get to its end.
pub spec fn has_turn(
  routine: Routine,
  span: Span,
  clock: WallClock,
  hands: WallClock,
  lived_day: Int,
) -> Bool {
  from = lived_day * day + routine.hours.start
  routine.is_due_at(span.start, clock, hands, lived_day)
    and hands.last_reaches(from, span.start)
    and hands.first_reaches(from + routine.hours.length, span.end)
}

// `due` has a routine's hours on each day when it's due, as the clock's hands show them. `turns`
// has the real minutes that each of those is sure of by itself, which are the ones that get its
// label.
pub type Timetable { hours: Hours, due: List<ClockSpan>, pub readonly turns: List<Span> }
  claim every reading: Int {
    if covers_reading(@due, reading) { @hours.include(reading) }
  }

// Has each turn of the routine that has a minute in `voyage`, whole and in order.
pub fn Timetable.new(routine: Routine, clock: WallClock, voyage: Span) -> Timetable {
  claim result.hours == routine.hours

  // Each span is a turn that's due, with no minute more or less, and no such turn is left out.
  claim every turn in result.turns {
    turn.start < voyage.end
      and voyage.start < turn.end
      and any lived_day: Int { has_turn(routine, turn, clock, clock.hands(), lived_day) }
  }

  claim every turn: Span, lived_day: Int {
    if turn.start < voyage.end
        and voyage.start < turn.end
        and has_turn(routine, turn, clock, clock.hands(), lived_day) {
      result.turns.has(turn)
    }
  }

  // The rest say what that means to someone who watches the clock, with no word of its hands.
  // Signal is never expected outside its hours.
  claim every minute: Int {
    if covers(result.turns, minute) { routine.hours.are_shown(clock, minute) }
  }

  // The date line makes no turn longer or shorter.
  claim if clock.moves_by_whole_days() {
    every turn in result.turns { turn.end - turn.start == routine.hours.length }
  }

  // On a clock that's left alone, the turns are just what a calendar would say.
  claim every minute in voyage.start..voyage.end {
    if clock.is_steady() {
      covers(result.turns, minute) == routine.is_on_calendar(clock, minute)
    }
  }

  hands = clock.hands()
  (first_day, last_day) = lived_days(hands, voyage)
  prove (first_day + 1) * day <= hands.shown(voyage.start)
  var due = List<ClockSpan>(), turns = List<Span>()
  for lived_day in first_day..=last_day {
    invariant every turn: Span, other: Int {
      if other < lived_day
          and turn.start < voyage.end
          and voyage.start < turn.end
          and has_turn(routine, turn, clock, hands, other) {
        turns.has(turn)
      }
    }

    invariant every minute in voyage.start..voyage.end {
      if clock.is_steady() {
        covers(turns, minute)
          == (routine.is_on_calendar(clock, minute)
            and routine.hours.day_begun(clock, minute) < lived_day)
      }
    }

    (is_due, sure) = turn_on(routine, clock, hands, lived_day)
    if is_due { due.push(routine.hours.on_day(lived_day)) }
    if sure is some(turn) and turn.overlap(voyage) is not none { turns.push(turn) }
  }

  Timetable { hours: routine.hours, due, turns }
}

// Returns whether the routine is due on one of the days of `hands`, and its turn. Even if it's due,
// it has none if the clock skips all of its hours, or leaves them all in doubt.
fn turn_on(routine: Routine, clock: WallClock, hands: WallClock, lived_day: Int) -> (Bool, Span?) {
  claim if result.1 is some(span) { has_turn(routine, span, clock, hands, lived_day) }
  claim every span: Span {
    if has_turn(routine, span, clock, hands, lived_day) { result.1 == span }
  }

  // It never gains a minute in which the hands are outside its two times.
  claim if result.1 is some(span) {
    every minute in span.start..span.end {
      0 <= hands.shown(minute) - (lived_day * day + routine.hours.start) < routine.hours.length
    }
  }

  // If the hands are left alone, there's no doubt.
  claim if hands.is_steady() and result.1 is some(span) {
    span.start == lived_day * day + routine.hours.start - hands.first_offset
      and span.end == span.start + routine.hours.length
  }

  hours = routine.hours.on_day(lived_day)
  start = hands.last_reaching(hours.from)
  if not routine.is_due_in(start, clock, hands, lived_day) { return (false, none) }
  (true, Span.between(start, hands.first_reaching(hours.to)))
}

// Returns the minutes of `voyage` in which these routines, taken together, allow a call.
//
// Each turn alone leaves out a repeated time at either end. But where one runs into the next, as
// 00:00-24:00 does every night, it doesn't matter which showing is meant. So the hours are joined
// on the clock's face, and the result has those times as well as the turns.
pub fn allowed_by_any(timetables: [Timetable], clock: WallClock, voyage: Span) -> Minutes {
  claim every minute: Int {
    if result.has(minute) {
      any timetable in timetables { timetable.hours.are_shown(clock, minute) }
    }
  }

  hands = clock.hands()
  var due = List<ClockSpan>()
  for timetable in timetables {
    invariant every reading: Int {
      if covers_reading(due, reading) {
        any one in timetables { one.hours.include(reading) }
      }
    }

    due.extend(timetable.due)
  }

  var allowed = List<Span>()
  for run in clock_spans.joined(due) {
    invariant every minute: Int {
      if covers(allowed, minute) { covers_reading(due, hands.shown(minute)) }
    }

    span = hands.span_within(run.from, run.to) else continue
    if span.overlap(voyage) is some(part) { allowed.push(part) }
  }

  Minutes.of(allowed)
}

// Whether the clock shows this routine's hours in any minute of `allowed`, which is what
// `allowed_by_any` returned for all of its track's timetables.
pub fn Timetable.has_share_of(self, allowed: Minutes, clock: WallClock) -> Bool {
  hands = clock.hands()
  for hours in @due {
    for reading in hours.from..hours.to {
      if hands.showings(reading).any(minute => allowed.span_at(minute) is not none) { return true }
    }
  }

  false
}
