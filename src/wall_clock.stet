// A clock that's reset from time to time. Real minutes and what a clock shows have different types,
// and this module is the only way from one to the other.
import ./spans { Instant, Span }

pub const hour = 60
pub const day = 24 * hour

// A date and time on some clock, in minutes from 00:00 on 1 January 1970 on that clock. The
// difference between two readings isn't a length of real time.
pub type Reading = distinct Int

// Days count from 1 January 1970.
pub fn Reading.on_day(day_number: Int, minute_of_day: Int = 0) -> Reading {
  Reading(day_number * day + minute_of_day)
}

pub fn Reading.day_number(self) -> Int { Int(self).floor_div(day) }

pub fn Reading.minute_of_day(self) -> Int { Int(self).floor_mod(day) }

// From the minute `at`, the clock is `offset` minutes ahead of UTC.
pub data Change { at: Instant, offset: Int }

// How far a change moves the clock.
pub data Shift { at: Instant, minutes: Int }

// A change of -23h is a repeated date with the hands put on an hour. One of 12h is all hands.
pub fn Shift.days(self) -> Int { @minutes.sign() * ((@minutes.abs() + day / 2 - 1) / day) }

// The changes cut time into stretches, and stretch n is the one that follows n changes. No offset
// is further from 0 than `reach`, which tells a search where it can start.
pub type WallClock {
  pub readonly first_offset: Int,
  pub readonly changes: List<Change>,
  reach: Int,
}
  claim every i in 0..@changes.size {
    every j in i + 1..@changes.size { @changes[i].at < @changes[j].at }
  }
  claim -@reach <= @first_offset <= @reach
  claim every change in @changes { -@reach <= change.offset <= @reach }

// What the clock shows during a real minute, going by the latest change.
pub spec fn WallClock.shown(self, minute: Int) -> Int {
  latest =
    @changes.find_last_where(change => change.at <= minute) else return minute + @first_offset
  minute + @changes[latest].offset
}

pub fn WallClock.new(offset: Int) -> WallClock {
  claim every minute: Int { result.shown(minute) == minute + offset }

  WallClock { first_offset: offset, changes: [], reach: offset.abs() }
}

pub fn WallClock.add_change(edit self, change: Change) {
  require @changes.last() is none or @changes[@changes.size - 1].at < change.at

  // A change relabels the minutes from then on, and leaves the earlier ones alone.
  claim every minute: Int {
    @shown(minute)
      == if minute < change.at { (old self).shown(minute) } else { minute + change.offset }
  }

  @reach = max(@reach, change.offset.abs())
  @changes.push(change)
}

fn WallClock.stretch_at(self, minute: Instant) -> Int {
  @changes.partition_point(change => change.at <= minute)
}

fn WallClock.offset_in(self, stretch: Int) -> Int {
  if stretch == 0 { @first_offset } else { @changes[stretch - 1].offset }
}

pub fn WallClock.offset_at(self, minute: Instant) -> Int { @offset_in(@stretch_at(minute)) }

pub fn WallClock.reading_at(self, minute: Instant) -> Reading {
  claim Int(result) == @shown(minute)

  Reading(minute + @offset_at(minute))
}

// Returns the real minutes in which the clock shows `reading`, in order. There are none if it's
// skipped, and several if it's repeated.
pub fn WallClock.showings(self, reading: Reading) -> List<Instant> {
  claim every minute: Int { result.has(minute) == (@shown(minute) == Int(reading)) }
  claim every i in 1..result.size { result[i - 1] < result[i] }

  var minutes = List<Instant>()
  for stretch in @stretch_at(Int(reading) - @reach)..@stretch_at(Int(reading) + @reach) + 1 {
    invariant every found in minutes {
      @shown(found) == Int(reading) and @stretch_at(found) < stretch
    }

    invariant every other: Instant {
      if @shown(other) == Int(reading) and @stretch_at(other) < stretch { minutes.has(other) }
    }

    minute = Int(reading) - @offset_in(stretch)
    if @stretch_at(minute) == stretch { minutes.push(minute) }
  }

  minutes
}

// Whether the clock shows `reading`, or has just been put on past it.
pub spec fn WallClock.passes(self, reading: Int, at: Int) -> Bool {
  @shown(at) == reading or @shown(at - 1) < reading < @shown(at)
}

// Returns the real minutes in which `reading` comes round, in order. There's always at least one.
// These are what 1st and 2nd count, so that a time on the second of two days with one date is the
// 2nd even if the first day skipped it.
pub fn WallClock.passings(self, reading: Reading) -> List<Instant> {
  claim every minute: Int { result.has(minute) == @passes(Int(reading), minute) }
  claim every i in 0..result.size {
    every j in i + 1..result.size { result[i] < result[j] }
  }

  var minutes = List<Instant>()
  for stretch in @stretch_at(Int(reading) - @reach)..@stretch_at(Int(reading) + @reach) + 1 {
    invariant every found in minutes {
      @passes(Int(reading), found) and @stretch_at(found) < stretch
    }

    invariant every other: Instant {
      if @passes(Int(reading), other) and @stretch_at(other) < stretch { minutes.has(other) }
    }

    minute = @earliest_in(stretch, reading)
    is_passing = @reading_at(minute) == reading or @reading_at(minute - 1) < reading
    if @stretch_at(minute) == stretch and is_passing { minutes.push(minute) }
  }

  minutes
}

// Returns the minutes that 24:00 could mean, in order. A date that's repeated ends twice, though
// the clock shows the next date's 00:00 only once. The date before it ends only once.
pub fn WallClock.ends_of_date(self, date: Int) -> List<Instant> {
  midnight = Reading.on_day(date + 1)
  after_last_minute = @showings(midnight - 1).map(minute => minute + 1)
  into_next_date = @passings(midnight).filter(minute => @reading_at(minute - 1) < midnight)
  var ends = (after_last_minute + into_next_date).sorted()
  ends.dedup()
  ends
}

// Returns the real minutes in which the clock gets to `reading` and is put back over the date line.
pub fn WallClock.crossings_back_from(self, reading: Reading) -> List<Instant> {
  claim every minute: Int {
    result.has(minute)
      == (@shown(minute - 1) + 1 == Int(reading) and @shown(minute) < Int(reading) - 12 * hour)
  }

  @showings(reading - 1)
    .map(minute => minute + 1)
    .filter(at => Shift { at, minutes: Int(@reading_at(at) - reading) }.days() < 0)
}

// Returns the first minute from the start of a stretch that its offset puts at or past `reading`.
fn WallClock.earliest_in(self, stretch: Int, reading: Reading) -> Instant {
  minute = Int(reading) - @offset_in(stretch)
  if stretch == 0 { minute } else { max(minute, @changes[stretch - 1].at) }
}

pub spec fn WallClock.first_reaches(self, reading: Int, at: Int) -> Bool {
  @shown(at) >= reading and every minute: Int {
    if minute < at { @shown(minute) < reading }
  }
}

pub spec fn WallClock.last_reaches(self, reading: Int, at: Int) -> Bool {
  @shown(at - 1) < reading and every minute: Int {
    if minute >= at { @shown(minute) >= reading }
  }
}

// Returns the first minute in which the clock shows `reading` or something later.
pub fn WallClock.first_reaching(self, reading: Reading) -> Instant {
  claim @first_reaches(Int(reading), result)

  var stretch = @stretch_at(Int(reading) - @reach)
  while stretch < @changes.size and Int(reading) - @offset_in(stretch) >= @changes[stretch].at {
    stretch += 1
  }

  @earliest_in(stretch, reading)
}

// Returns the minute from which the clock never again shows anything before `reading`.
pub fn WallClock.last_reaching(self, reading: Reading) -> Instant {
  claim @last_reaches(Int(reading), result)

  var stretch = @stretch_at(Int(reading) + @reach)
  while stretch > 0 and Int(reading) - @offset_in(stretch) <= @changes[stretch - 1].at {
    stretch -= 1
  }

  minute = Int(reading) - @offset_in(stretch)
  if stretch == @changes.size { minute } else { min(minute, @changes[stretch].at) }
}

// Returns one unbroken span with every minute that shows a time from `from` up to `to`.
pub fn WallClock.span_around(self, from: Reading, to: Reading) -> Span? {
  claim every minute: Int {
    if Int(from) <= @shown(minute) < Int(to) {
      result is some(span) and span.start <= minute < span.end
    }
  }

  claim if result is some(span) {
    @shown(span.start) >= Int(from) and @shown(span.end - 1) < Int(to)
  }

  Span.between(@first_reaching(from), @last_reaching(to))
}

// Returns a span whose minutes all show a time from `from` up to `to`. Where either end is
// repeated, it leaves out the minutes that are in doubt.
pub fn WallClock.span_within(self, from: Reading, to: Reading) -> Span? {
  claim if result is some(span) {
    (every minute in span.start..span.end { Int(from) <= @shown(minute) < Int(to) })
      and @shown(span.start - 1) < Int(from)
      and @shown(span.end) >= Int(to)
  }

  Span.between(@last_reaching(from), @first_reaching(to))
}

// Returns a reading that the clock never goes below once `span` starts, and one that it doesn't
// reach until `span` is over.
pub fn WallClock.bounds_during(self, span: Span) -> (Reading, Reading) {
  claim every minute: Int {
    (if minute >= span.start { Int(result.0) <= @shown(minute) })
      and if minute < span.end { @shown(minute) < Int(result.1) }
  }

  (Reading(span.start - @reach), Reading(span.end + @reach))
}

pub spec fn WallClock.offset_after(self, count: Int) -> Int {
  if 0 < count <= @changes.size { @changes[count - 1].offset } else { @first_offset }
}

pub spec fn WallClock.moved_by(self, change: Int) -> Int {
  @offset_after(change + 1) - @offset_after(change)
}

// As far as their changes go, the hands move when the clock does, and end up whole days from it.
// They move by at most 12 hours, and so by just what the clock does unless that's more.
pub spec fn follows(hands: WallClock, clock: WallClock) -> Bool {
  hands.changes.size <= clock.changes.size and every i in 0..hands.changes.size {
    hands.changes[i].at == clock.changes[i].at
      and (clock.changes[i].offset - hands.changes[i].offset) % day == 0
      and -12 * hour <= hands.moved_by(i) <= 12 * hour
      and if -12 * hour <= clock.moved_by(i) <= 12 * hour { hands.moved_by(i) == clock.moved_by(i) }
  }
}

pub spec fn WallClock.is_steady(self) -> Bool {
  every change in @changes { change.offset == @first_offset }
}

pub spec fn WallClock.moves_by_whole_days(self) -> Bool {
  every change in @changes { (change.offset - @first_offset) % day == 0 }
}

// Returns a clock that shows the same time of day as this one, but never crosses the date line. So
// its days run 1, 2, 3 as they're lived, where this clock's may run 1, 1, 2 or 1, 3, 4.
pub fn WallClock.hands(self) -> WallClock {
  claim every minute: Int { (@shown(minute) - result.shown(minute)) % day == 0 }
  claim result.first_offset == @first_offset and result.changes.size == @changes.size
  claim follows(result, self)
  claim if @moves_by_whole_days() { result.is_steady() }

  var hands = WallClock.new(@first_offset), days_crossed = 0
  for stretch, change in @changes {
    invariant hands.first_offset == @first_offset and hands.changes.size == stretch
    invariant hands.offset_after(stretch) == @offset_after(stretch) - days_crossed * day

    days_crossed += @shift_after(stretch).days()
    hands.add_change(Change { at: change.at, offset: change.offset - days_crossed * day })
  }

  hands
}

pub fn WallClock.is_changed_during(self, span: Span) -> Bool {
  claim if not result {
    every minute in span.start..span.end {
      @shown(minute) - minute == @shown(span.start) - span.start
    }
  }

  @changes.get(@stretch_at(span.start)) is some(next) and next.at < span.end
}

// Returns the changes that are made during `span`.
pub fn WallClock.shifts_during(self, span: Span) -> List<Shift> {
  claim every shift in result { span.start <= shift.at < span.end }

  first = @stretch_at(span.start - 1)
  List.filled_by(@stretch_at(span.end - 1) - first, index => @shift_after(first + index))
}

fn WallClock.shift_after(self, stretch: Int) -> Shift {
  Shift { at: @changes[stretch].at, minutes: @changes[stretch].offset - @offset_in(stretch) }
}
