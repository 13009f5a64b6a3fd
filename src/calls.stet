// Finds the call windows, and the one to jump to.
import ./spans { Instant, Minutes, Span }
import ./voyage { Voyage }

// The rule for a call, in terms of the plan's own periods. `chosen` has relatives' names.
pub spec fn can_call(voyage: Voyage, chosen: Set<Text>, minute: Int) -> Bool {
  voyage.span.start <= minute < voyage.span.end
    and not voyage.ship.duty.has(minute)
    and not voyage.ship.sleep.has(minute)
    and voyage.ship.signal.has(minute)
    and (any relative in voyage.relatives { chosen.has(relative.name) })
    and every relative in voyage.relatives {
      if chosen.has(relative.name) {
        relative.availability.awake.has(minute) and not relative.availability.busy.has(minute)
      }
    }
}

pub fn windows(voyage: Voyage, chosen: Set<Text>, shortest: Int) -> Minutes {
  // A window is long enough, and good for its whole length.
  claim every window in result.spans { window.end - window.start >= shortest }
  claim every minute: Int {
    if result.has(minute) { can_call(voyage, chosen, minute) }
  }

  claim every window in result.spans { voyage.span.start <= window.start < voyage.span.end } by {
    prove result.has(window.start)
  }

  // Any call that could be made is inside one window.
  claim every call: Span {
    if call.end - call.start >= shortest
        and every minute in call.start..call.end { can_call(voyage, chosen, minute) } {
      any window in result.spans { window.start <= call.start and call.end <= window.end }
    }
  }

  good_minutes(voyage, chosen).at_least(shortest)
}

pub fn good_minutes(voyage: Voyage, chosen: Set<Text>) -> Minutes {
  claim every minute: Int { result.has(minute) == can_call(voyage, chosen, minute) }

  if not voyage.relatives.any(relative => chosen.has(relative.name)) { return Minutes.of([]) }
  ship = voyage.ship
  reachable = Minutes.of([voyage.span])
    .shared_with(ship.signal.minutes)
    .without(ship.duty.minutes)
    .without(ship.sleep.minutes)
  var good = copy reachable
  for done, relative in voyage.relatives {
    invariant every minute: Int {
      good.has(minute)
        == (reachable.has(minute) and every earlier in voyage.relatives[..done] {
          if chosen.has(earlier.name) { earlier.availability.free.has(minute) }
        })
    }

    if chosen.has(relative.name) { good = good.shared_with(relative.availability.free) }
  }

  good
}

// Returns the first minute from `from` on that's no good for a call. This only searches, so it's
// quick however long the voyage is.
pub fn first_bad_minute(voyage: Voyage, chosen: Set<Text>, from: Instant) -> Instant {
  claim result >= from and not can_call(voyage, chosen, result)
  claim every minute in from..result { can_call(voyage, chosen, minute) }

  if not voyage.span.has(from) { return from }
  if not voyage.relatives.any(relative => chosen.has(relative.name)) { return from }
  ship = voyage.ship
  var bad = min(voyage.span.end, ship.signal.minutes.first_outside(from))
  bad = ship.duty.minutes.first_inside(from, bad)
  bad = ship.sleep.minutes.first_inside(from, bad)
  for relative in voyage.relatives {
    if chosen.has(relative.name) {
      bad = min(bad, relative.availability.free.first_outside(from))
    }
  }

  bad
}

// Returns the first window that starts after `minute`.
pub fn next(offered: Minutes, minute: Instant) -> Span? {
  claim if result is some(found) { offered.spans.has(found) and found.start > minute }
  claim every window in offered.spans {
    if window.start > minute { result is some(found) and found.start <= window.start }
  }

  offered.spans.first_where(window => window.start > minute)
}

// Returns the last window that's over by `minute`.
pub fn previous(offered: Minutes, minute: Instant) -> Span? {
  claim if result is some(found) { offered.spans.has(found) and found.end <= minute }
  claim every window in offered.spans {
    if window.end <= minute { result is some(found) and found.start >= window.start }
  }

  offered.spans.last_where(window => window.end <= minute)
}

// The real minutes between two spans. If they overlap, it's minus the minutes that they share.
pub spec fn distance(a: Span, b: Span) -> Int { max(a.start, b.start) - min(a.end, b.end) }

// Returns the window with the most time on `day`, or else the nearest. The earlier wins a tie.
pub fn nearest(offered: Minutes, day: Span) -> Span? {
  claim (result is none) == offered.spans.is_empty()
  claim if result is some(found) {
    offered.spans.has(found)
      and every window in offered.spans { distance(found, day) <= distance(window, day) }
  }

  claim every window in offered.spans {
    if result is some(found) and distance(found, day) == distance(window, day) {
      found.start <= window.start
    }
  }

  // Only the windows on the day, and one on each side of those, can be nearest.
  first = max(offered.spans.partition_point(window => window.end <= day.start) - 1, 0)
  end = min(offered.spans.partition_point(window => window.start < day.end) + 1, offered.spans.size)
  offered.spans[first..end].min_by(
    window => max(window.start, day.start) - min(window.end, day.end)
  )
}
