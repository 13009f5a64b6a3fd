// The time at which the date is put back could mean that moment, or about a day later, when the
// clock gets there again. So a period can't end then, and its refusal says how to write each.
import ./notation
import ./spans { Instant, Span }
import ./wall_clock { Reading, WallClock }

pub fn is_end_in_doubt(clock: WallClock, start: Instant, end: Reading) -> Bool {
  clock.crossings_back_from(end).any(crossing => start < crossing)
}

// Words the refusal of a period from `start` whose end, `written`, is in doubt.
pub fn refusal(clock: WallClock, start: Instant, written: Reading) -> Text {
  var meanings =
    (clock.showings(written - 1).map(minute => minute + 1) + clock.showings(written)).sorted()
  meanings.dedup()
  choices = meanings.filter_map(end => {
    span = try Span.between(start, end)
    some("`{spelling_of_end(clock, span, written)}` for {notation.length_text(span.length())}")
  })

  "this ends at the date line, so write {choices.join(", or ")}"
}

// Returns what to put in place of `written`, so that a period means `span` and nothing else.
fn spelling_of_end(clock: WallClock, span: Span, written: Reading) -> Text {
  midnights = clock.ends_of_date(written.day_number() - 1)
  if written.minute_of_day() == 0 and midnights.has(span.end) {
    return with_ordinal("to {notation.date_text(written - 1, "%F")} 24:00", midnights, span.end)
  }

  shown = clock.reading_at(span.end)
  if not is_end_in_doubt(clock, span.start, shown) {
    return with_ordinal("to {notation.dated_text(shown)}", clock.passings(shown), span.end)
  }

  notation.utc_period_text(span)
}

fn with_ordinal(time: Str, passings: [Instant], meant: Instant) -> Text {
  if notation.ordinal_among(passings, meant) is some(ordinal) { "{time} {ordinal}" } else { time }
}
