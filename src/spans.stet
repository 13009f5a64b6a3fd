// Stretches of real time, and sets of them. Nothing here knows what any clock shows.

// A real minute, counted from the start of 1970 in UTC.
pub type Instant = Int

// The minutes from `start` up to `end`, which isn't one of them.
pub data Span { start: Instant, end: Instant } where start < end

// Returns none if there are no minutes from `start` up to `end`.
pub fn Span.between(start: Instant, end: Instant) -> Span? {
  if start < end { Span { start, end } } else { none }
}

pub fn Span.length(self) -> Int { @end - @start }

pub fn Span.has(self, minute: Instant) -> Bool { @start <= minute < @end }

pub fn Span.overlap(self, other: Span) -> Span? {
  Span.between(max(@start, other.start), min(@end, other.end))
}

pub spec fn covers(spans: [Span], minute: Int) -> Bool {
  any span in spans { span.start <= minute < span.end }
}

// The spans are in order, with at least a minute between one and the next.
pub spec fn are_apart(spans: [Span]) -> Bool {
  every i in 0..spans.size {
    every j in i + 1..spans.size { spans[i].end < spans[j].start }
  }
}

// A set of real minutes. Each unbroken stretch is a single span.
pub type Minutes { pub readonly spans: List<Span> }
  claim are_apart(@spans)

pub spec fn Minutes.has(self, minute: Int) -> Bool { covers(@spans, minute) }

// The spans may be in any order, and may overlap.
pub fn Minutes.of(spans: [Span]) -> Minutes {
  claim every minute: Int { result.has(minute) == covers(spans, minute) }

  sorted = spans.sorted_by(span => span.start)
  var merged = List<Span>()
  for done, span in sorted {
    invariant every minute: Int { covers(merged, minute) == covers(sorted[..done], minute) }

    add_last(edit merged, span)
  }

  Minutes { spans: merged }
}

// Adds a span that starts no earlier than any other, and joins it to the last if they touch.
fn add_last(edit spans: List<Span>, span: Span) {
  proved require are_apart(spans) and every earlier in spans { earlier.start <= span.start }
  claim are_apart(spans) and every earlier in spans { earlier.start <= span.start }
  claim every minute: Int {
    covers(spans, minute) == (covers(old spans, minute) or span.start <= minute < span.end)
  }

  if spans.last() is some(last) and span.start <= last.end {
    spans[spans.size - 1] = Span { start: last.start, end: max(last.end, span.end) }
  } else {
    spans.push(span)
  }
}

// Returns the minutes that are in both sets.
pub fn Minutes.shared_with(self, other: Minutes) -> Minutes {
  claim every minute: Int { result.has(minute) == (@has(minute) and other.has(minute)) }

  var shared = List<Span>(), mine = 0, theirs = 0
  while mine < @spans.size and theirs < other.spans.size {
    invariant every minute: Int {
      if covers(shared, minute) { @has(minute) and other.has(minute) }
    }

    invariant every minute: Int {
      if @has(minute) and other.has(minute) {
        covers(shared, minute)
          or (covers(@spans[mine..], minute) and covers(other.spans[theirs..], minute))
      }
    }

    if @spans[mine].overlap(other.spans[theirs]) is some(both) { shared.push(both) }
    if @spans[mine].end < other.spans[theirs].end { mine += 1 } else { theirs += 1 }
  }

  Minutes.of(shared)
}

// Returns the minutes that are in this set and not in the other.
pub fn Minutes.without(self, other: Minutes) -> Minutes {
  claim every minute: Int {
    result.has(minute) == (@has(minute) and not other.has(minute))
  }

  if @spans.is_empty() { return self }
  @shared_with(other.gaps_in(Span { start: @spans[0].start, end: @spans[@spans.size - 1].end }))
}

// Returns the minutes of `whole` that aren't in this set.
fn Minutes.gaps_in(self, whole: Span) -> Minutes {
  claim every minute: Int {
    result.has(minute) == (whole.start <= minute < whole.end and not @has(minute))
  }

  var gaps = List<Span>(), from = whole.start
  for done, span in @spans {
    invariant from == if done == 0 { whole.start } else { max(whole.start, @spans[done - 1].end) }
    invariant every minute: Int {
      covers(gaps, minute) == (whole.start <= minute < min(from, whole.end) and not @has(minute))
    }

    if Span.between(from, min(span.start, whole.end)) is some(gap) { gaps.push(gap) }
    from = max(from, span.end)
  }

  if Span.between(from, whole.end) is some(gap) { gaps.push(gap) }
  Minutes.of(gaps)
}

// Returns how many of the minutes of `whole` are in this set.
pub fn Minutes.count_in(self, whole: Span) -> Int {
  first = @spans.partition_point(span => span.end <= whole.start)
  end = @spans.partition_point(span => span.start < whole.end)
  @spans[first..end].sum(span => min(span.end, whole.end) - max(span.start, whole.start))
}

// Returns the unbroken stretch that `minute` is in.
pub fn Minutes.span_at(self, minute: Instant) -> Span? {
  claim (result is not none) == @has(minute)
  claim if result is some(span) { @spans.has(span) and span.start <= minute < span.end }

  span = try @spans.get(@spans.partition_point(each => each.end <= minute))
  if span.has(minute) { span } else { none }
}

// Returns the first minute from `from` on that isn't in this set.
pub fn Minutes.first_outside(self, from: Instant) -> Instant {
  claim result >= from and not @has(result)
  claim every minute in from..result { @has(minute) }

  @span_at(from)?.end else from
}

// Returns the first minute from `from` on that's in this set, or else `limit` if that comes sooner.
pub fn Minutes.first_inside(self, from: Instant, limit: Instant) -> Instant {
  require from <= limit
  claim from <= result <= limit and (result == limit or @has(result))
  claim every minute in from..result { not @has(minute) }

  span = @spans.get(@spans.partition_point(each => each.end <= from)) else return limit
  span.start.clamp(from, limit)
}

// Returns the unbroken stretches that have at least `length` minutes.
pub fn Minutes.at_least(self, length: Int) -> Minutes {
  claim every span in result.spans { @spans.has(span) and span.end - span.start >= length }
  claim every run: Span {
    if run.end - run.start >= length and every minute in run.start..run.end { @has(minute) } {
      any span in result.spans { span.start <= run.start and run.end <= span.end }
    }
  } by {
    unbroken_in_one_span(self, run.start, run.end)
  }

  Minutes { spans: @spans.filter(span => span.length() >= length) }
}

// Minutes that follow one another in a set are all in the same span of it.
pub proof fn unbroken_in_one_span(set: Minutes, start: Int, end: Int) {
  require start < end and every minute in start..end { set.has(minute) }
  claim any span in set.spans { span.start <= start and end <= span.end }

  prove every span in set.spans { not set.has(span.end) }
}
