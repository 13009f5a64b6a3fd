// Says which promises can be kept, and when a new one may be made.
import ./calls { can_call }
import ./spans { Instant, Minutes, Span }
import ./voyage { Promise, Voyage }

// `broken` has the first minute that's no good.
pub type Standing = good | broken(Instant) | past

pub spec fn can_keep(voyage: Voyage, people: Set<Text>, start: Int, end: Int) -> Bool {
  every minute in start..end { can_call(voyage, people, minute) }
}

// This is worked out whenever it's needed, so it's never left over from an earlier plan or time.
pub fn standing(voyage: Voyage, promise: Promise, now: Instant) -> Standing {
  claim (result is :past) == (promise.span.end <= now)
  claim (result is :good)
    == (now < promise.span.end
      and can_keep(voyage, promise.people, promise.span.start, promise.span.end))
  claim if result is :broken(bad) {
    promise.span.has(bad)
      and not can_call(voyage, promise.people, bad)
      and can_keep(voyage, promise.people, promise.span.start, bad)
  }

  if promise.span.end <= now { return :past }
  bad = calls.first_bad_minute(voyage, promise.people, promise.span.start)
  if bad < promise.span.end { :broken(bad) } else { :good }
}

// In the plan's order.
pub fn broken_lines(voyage: Voyage, now: Instant) -> List<Int> {
  voyage.promises
    .filter(promise => standing(voyage, promise, now) is :broken(_))
    .map(promise => promise.line)
    .sorted()
}

// `overlaps` has the other promise's line.
pub type Refusal = no_window | too_early | overlaps(Int)

pub spec fn is_clear(promise: Promise, start: Int, end: Int) -> Bool {
  end <= promise.span.start or promise.span.end <= start
}

// Returns a call from `cursor`, or from as much earlier as it takes to end with the window.
pub fn call_from(
  cursor: Instant,
  length: Int,
  windows: Minutes,
  taken: [Promise],
  now: Instant,
) -> Span {
  claim if succeeds {
    result.end - result.start == length
      and result.start >= now
      and (every other in taken { is_clear(other, result.start, result.end) })
      and any window in windows.spans {
        window.has(cursor) and result.start == min(cursor, window.end - length)
      }
  }

  // Nothing else is refused.
  claim every window in windows.spans {
    spec start = min(cursor, window.end - length)
    if window.has(cursor)
        and start >= now
        and every other in taken { is_clear(other, start, start + length) } {
      succeeds
    }
  }

  window = windows.span_at(cursor) else fail Refusal.no_window
  start = min(cursor, window.end - length)
  call = Span { start, end: start + length }
  if start < now { fail Refusal.too_early }
  if taken.first_where(other => other.span.overlap(call) is not none) is some(other) {
    fail Refusal.overlaps(other.line)
  }

  call
}
