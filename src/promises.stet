// Says which promises can be kept, when a new one may be made, and where a broken one goes.
import ./calls { can_call }
import ./spans { Instant, Minutes, Span }
import ./voyage { Promise, Voyage }

// `broken` has the first minute that's no good.
pub type Standing = good | broken(Instant) | past

pub spec fn can_keep(voyage: Voyage, people: Set<Text>, start: Int, end: Int) -> Bool {
  every minute in start..end { can_call(voyage, people, minute) }
}

// This is worked out whenever it's needed, so it's never left over from an earlier plan or time.
pub fn standing(voyage: Voyage, promise: Promise, now: Instant) -> Standing {
  claim (result is :past) == (promise.span.end <= now)
  claim (result is :good)
    == (now < promise.span.end
      and can_keep(voyage, promise.people, promise.span.start, promise.span.end))
  claim if result is :broken(bad) {
    promise.span.has(bad)
      and not can_call(voyage, promise.people, bad)
      and can_keep(voyage, promise.people, promise.span.start, bad)
  }

  if promise.span.end <= now { return :past }
  bad = calls.first_bad_minute(voyage, promise.people, promise.span.start)
  if bad < promise.span.end { :broken(bad) } else { :good }
}

// In the plan's order.
pub fn broken_lines(voyage: Voyage, now: Instant) -> List<Int> {
  voyage.promises
    .filter(promise => standing(voyage, promise, now) is :broken(_))
    .map(promise => promise.line)
    .sorted()
}

// `overlaps` has the other promise's line.
pub type Refusal = no_window | too_early | overlaps(Int)

pub spec fn is_clear(promise: Promise, start: Int, end: Int) -> Bool {
  end <= promise.span.start or promise.span.end <= start
}

// Returns a call from `cursor`, or from as much earlier as it takes to end with the window.
pub fn call_from(
  cursor: Instant,
  length: Int,
  windows: Minutes,
  taken: [Promise],
  now: Instant,
) -> Span {
  claim if succeeds {
    result.end - result.start == length
      and result.start >= now
      and (every other in taken { is_clear(other, result.start, result.end) })
      and any window in windows.spans {
        window.has(cursor) and result.start == min(cursor, window.end - length)
      }
  }

  // Nothing else is refused.
  claim every window in windows.spans {
    spec start = min(cursor, window.end - length)
    if window.has(cursor)
        and start >= now
        and every other in taken { is_clear(other, start, start + length) } {
      succeeds
    }
  }

  window = windows.span_at(cursor) else fail Refusal.no_window
  start = min(cursor, window.end - length)
  call = Span { start, end: start + length }
  if start < now { fail Refusal.too_early }
  if taken.first_where(other => other.span.overlap(call) is not none) is some(other) {
    fail Refusal.overlaps(other.line)
  }

  call
}

pub spec fn can_move(voyage: Voyage, promise: Promise, start: Int, now: Int) -> Bool {
  end = start + promise.span.end - promise.span.start
  start >= now
    and can_keep(voyage, promise.people, start, end)
    and every other in voyage.promises { other.line == promise.line or is_clear(other, start, end) }
}

pub spec fn is_no_further(start: Int, other: Int, wanted: Int) -> Bool {
  (start - wanted).abs() < (other - wanted).abs()
    or ((start - wanted).abs() == (other - wanted).abs() and start <= other)
}

// Returns the nearest time at which a promise could be kept. The earlier wins a tie.
pub fn nearest_time(voyage: Voyage, promise: Promise, now: Instant) -> Span? {
  claim if result is some(moved) {
    moved.end - moved.start == promise.span.end - promise.span.start
      and can_move(voyage, promise, moved.start, now)
  }

  claim every start: Int {
    if can_move(voyage, promise, start, now) {
      result is some(moved) and is_no_further(moved.start, start, promise.span.start)
    }
  }

  length = promise.span.length()
  free = free_minutes(voyage, promise, now)
  start = try nearest_start(free, length, promise.span.start)

  // Two spans that overlap share the later of their starts.
  prove every other in voyage.promises {
    is_clear(other, start, start + length) or free.has(max(start, other.span.start))
  }

  Span { start, end: start + length }
}

// Returns the minutes from now on that are good for a promise's people, and that no other has.
fn free_minutes(voyage: Voyage, promise: Promise, now: Instant) -> Minutes {
  claim every minute: Int {
    result.has(minute)
      == (minute >= now
        and can_call(voyage, promise.people, minute)
        and every other in voyage.promises {
          other.line == promise.line or not other.span.has(minute)
        })
  }

  to_come = Span.between(now, voyage.span.end) else return Minutes.of([])
  taken = voyage.promises.filter(other => other.line != promise.line).map(other => other.span)
  calls.good_minutes(voyage, promise.people)
    .shared_with(Minutes.of([to_come]))
    .without(Minutes.of(taken))
}

spec fn fits(free: Minutes, start: Int, length: Int) -> Bool {
  every minute in start..start + length { free.has(minute) }
}

fn nearest_start(free: Minutes, length: Int, wanted: Instant) -> Instant? {
  require length > 0
  claim if result is some(found) { fits(free, found, length) }
  claim every start: Int {
    if fits(free, start, length) {
      result is some(found) and is_no_further(found, start, wanted)
    }
  }

  runs = free.spans.filter(run => run.length() >= length)
  prove every start: Int {
    if fits(free, start, length) {
      any run in runs { run.start <= start and start + length <= run.end }
    }
  } by {
    spans.unbroken_in_one_span(free, start, start + length)
  }

  runs.map(run => wanted.clamp(run.start, run.end - length)).min_by(start => (start - wanted).abs())
}
