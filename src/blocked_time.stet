// Lays out a routine of duty, sleep or busy time in real minutes. Where a repeated hour leaves a
// turn's ends in doubt, it's taken at its longest.
import ./routine { Routine, lived_days }
import ./spans { Instant, Span, covers }
import ./wall_clock { WallClock, day }

// A turn's start may come round several times, and under several dates. It runs from the first of
// those that's due, to the last time that the hands get to its end.
pub spec fn has_turn(
  routine: Routine,
  span: Span,
  clock: WallClock,
  hands: WallClock,
  lived_day: Int,
) -> Bool {
  from = lived_day * day + routine.hours.start
  routine.is_due_at(span.start, clock, hands, lived_day)
    and hands.passes(from, span.start)
    and hands.last_reaches(from + routine.hours.length, span.end)
    and every minute: Int {
      if minute < span.start and hands.passes(from, minute) {
        not routine.is_due_at(minute, clock, hands, lived_day)
      }
    }
}

// Returns each turn of the routine that has a minute in `voyage`, whole and in order.
pub fn turns(routine: Routine, clock: WallClock, voyage: Span) -> List<Span> {
  // Each span is a turn that's due, with no minute more or less, and no such turn is left out.
  claim every turn in result {
    turn.start < voyage.end
      and voyage.start < turn.end
      and any lived_day: Int { has_turn(routine, turn, clock, clock.hands(), lived_day) }
  }

  claim every turn: Span, lived_day: Int {
    if turn.start < voyage.end
        and voyage.start < turn.end
        and has_turn(routine, turn, clock, clock.hands(), lived_day) {
      result.has(turn)
    }
  }

  // Whatever the clock does, once it shows a duty's start on a date when that's due, no minute is
  // free in which the hands have yet to get to its end.
  claim every begun: Int, minute: Int {
    if routine.is_seen_to_start(clock, begun)
        and max(begun, voyage.start) <= minute < voyage.end
        and clock.hands().shown(minute) < clock.hands().shown(begun) + routine.hours.length {
      covers(result, minute)
    }
  }

  // The rest say what that means to someone who watches the clock, with no word of its hands. A
  // daily duty is never missed.
  claim every minute in voyage.start..voyage.end {
    if routine.is_daily() and routine.hours.are_shown(clock, minute) { covers(result, minute) }
  }

  // The date line makes no turn longer or shorter.
  claim if clock.moves_by_whole_days() {
    every turn in result { turn.end - turn.start == routine.hours.length }
  }

  // On a clock that's left alone, the turns are just what a calendar would say.
  claim every minute in voyage.start..voyage.end {
    if clock.is_steady() {
      covers(result, minute) == routine.is_on_calendar(clock, minute)
    }
  }

  hands = clock.hands()
  (first_day, last_day) = lived_days(hands, voyage)
  var found = List<Span>()
  for lived_day in first_day..=last_day {
    invariant every turn: Span, other: Int {
      if other < lived_day
          and turn.start < voyage.end
          and voyage.start < turn.end
          and has_turn(routine, turn, clock, hands, other) {
        found.has(turn)
      }
    }

    invariant every begun: Int, minute: Int {
      if routine.is_seen_to_start(clock, begun)
          and max(begun, voyage.start) <= minute < voyage.end
          and hands.shown(minute) < hands.shown(begun) + routine.hours.length
          and routine.hours.day_begun(hands, begun) < lived_day {
        covers(found, minute)
      }
    }

    invariant every minute in voyage.start..voyage.end {
      if routine.is_daily()
          and routine.hours.are_shown(hands, minute)
          and routine.hours.day_begun(hands, minute) < lived_day {
        covers(found, minute)
      }
    }

    invariant every minute in voyage.start..voyage.end {
      if clock.is_steady() {
        covers(found, minute)
          == (routine.is_on_calendar(clock, minute)
            and routine.hours.day_begun(clock, minute) < lived_day)
      }
    }

    turn = turn_on(routine, clock, hands, lived_day) else continue
    if turn.overlap(voyage) is not none { found.push(turn) }
  }

  found
}

// Returns the turn on one of the days of `hands`, if it's due.
fn turn_on(routine: Routine, clock: WallClock, hands: WallClock, lived_day: Int) -> Span? {
  claim if result is some(span) { has_turn(routine, span, clock, hands, lived_day) }
  claim every span: Span {
    if has_turn(routine, span, clock, hands, lived_day) { result == span }
  }

  // It has every minute from a showing of its start that's due, until the hands get to its end.
  claim every begun: Int, minute: Int {
    if hands.passes(lived_day * day + routine.hours.start, begun)
        and routine.is_due_at(begun, clock, hands, lived_day)
        and begun <= minute
        and hands.shown(minute) < lived_day * day + routine.hours.start + routine.hours.length {
      result is some(span) and span.start <= minute < span.end
    }
  }

  // A daily duty is due at the first showing, and hands that are left alone have no other.
  claim every minute: Int {
    if routine.is_daily()
        and 0
          <= hands.shown(minute) - (lived_day * day + routine.hours.start)
          < routine.hours.length {
      result is some(span) and span.start <= minute < span.end
    }
  }

  claim if hands.is_steady() and result is some(span) {
    span.start == lived_day * day + routine.hours.start - hands.first_offset
      and span.end == span.start + routine.hours.length
  }

  hours = routine.hours.on_day(lived_day)
  longest = try hands.span_around(hours.from, hours.to)
  Span.between(try first_due_start(routine, longest, clock, hands, lived_day), longest.end)
}

// Returns the first minute in which the start comes round under a date that's due. `longest` is the
// turn from the first showing of its start.
fn first_due_start(
  routine: Routine,
  longest: Span,
  clock: WallClock,
  hands: WallClock,
  lived_day: Int,
) -> Instant? {
  proved require hands.first_reaches(lived_day * day + routine.hours.start, longest.start)
  proved require hands.passes(lived_day * day + routine.hours.start, longest.start)
  proved require hands.last_reaches(
    lived_day * day + routine.hours.start + routine.hours.length,
    longest.end,
  )
  claim if result is some(start) {
    hands.passes(lived_day * day + routine.hours.start, start)
      and routine.is_due_at(start, clock, hands, lived_day)
  }

  claim every minute: Int {
    if hands.passes(lived_day * day + routine.hours.start, minute)
        and routine.is_due_at(minute, clock, hands, lived_day) {
      result is some(start) and start <= minute
    }
  }

  // The search at the end would give these two answers too, but it's too slow to make for every day
  // of a long voyage. Only a change of the clock can bring the start round again.
  if routine.is_due_in(longest.start, clock, hands, lived_day) { return longest.start }
  if not hands.is_changed_during(longest) { return none }
  hands.passings(routine.hours.on_day(lived_day).from)
    .first_where(minute => routine.is_due_in(minute, clock, hands, lived_day))
}
