// Says which promises can be kept.
import ./calls { can_call }
import ./spans { Instant }
import ./voyage { Promise, Voyage }

// `broken` has the first minute that's no good.
pub type Standing = good | broken(Instant) | past

pub spec fn can_keep(voyage: Voyage, people: Set<Text>, start: Int, end: Int) -> Bool {
  every minute in start..end { can_call(voyage, people, minute) }
}

// This is worked out whenever it's needed, so it's never left over from an earlier plan or time.
pub fn standing(voyage: Voyage, promise: Promise, now: Instant) -> Standing {
  claim (result is :past) == (promise.span.end <= now)
  claim (result is :good)
    == (now < promise.span.end
      and can_keep(voyage, promise.people, promise.span.start, promise.span.end))
  claim if result is :broken(bad) {
    promise.span.has(bad)
      and not can_call(voyage, promise.people, bad)
      and can_keep(voyage, promise.people, promise.span.start, bad)
  }

  if promise.span.end <= now { return :past }
  bad = calls.first_bad_minute(voyage, promise.people, promise.span.start)
  if bad < promise.span.end { :broken(bad) } else { :good }
}

// In the plan's order.
pub fn broken_lines(voyage: Voyage, now: Instant) -> List<Int> {
  voyage.promises
    .filter(promise => standing(voyage, promise, now) is :broken(_))
    .map(promise => promise.line)
    .sorted()
}
