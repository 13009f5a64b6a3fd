// Makes a relative's clock from a time zone.
import tzdata
import zone
import ./notation
import ./spans { Instant, Span }
import ./wall_clock { Change, WallClock, day }

// The time in which a clock has to be right. Summer time goes on for ever, so only the changes in
// this time are looked up.
pub type Coverage { start: Instant, end: Instant }

pub fn Coverage.new(span: Span) -> Coverage { Coverage { start: span.start, end: span.end } }

pub fn Coverage.stretch_to(edit self, date: Int) {
  (@start, @end) = (min(@start, date * day), max(@end, date * day))
}

// Returns the place's name and its clock.
pub fn parse_place(word: Str, coverage: Coverage) -> (Text, WallClock)? {
  if notation.parse_offset(word) is some(offset) {
    return (notation.offset_text(offset), WallClock.new(offset))
  }

  // A name such as EST has no summer time, and Etc/GMT+8 is eight hours behind UTC.
  if not word.has('/') or word.starts_with("Etc/") { return none }
  (word, zone_clock(try tzdata.load(word), coverage))
}

// The clock is right during `coverage`, and for any day or night that overlaps either end of it.
fn zone_clock(rules: zone.Zone, coverage: Coverage) -> WallClock {
  margin = 3 * day
  var moment = Moment.from_seconds((coverage.start - margin) * 60)
  var clock = WallClock.new(rules.offset_at(moment).seconds / 60)
  while rules.next_change(moment) is some(next) and next.seconds() / 60 < coverage.end + margin {
    moment = next
    change = Change { at: next.seconds() / 60, offset: rules.offset_at(next).seconds / 60 }

    // A zone may change only its name.
    if change.offset != clock.offset_at(change.at) { clock.add_change(change) }
  }

  clock
}
