// Puts names and real minutes into plain words, for the screen and for a message alike.
import ./notation
import ./spans { Instant, Span }
import ./voyage { Relative }
import ./wall_clock { WallClock }

pub fn name_list(names: [Text]) -> Text {
  if names.size == 1 { return names[0] }
  "{names[..names.size - 1].join(", ")} and {names[names.size - 1]}"
}

// Says which one it is, as a plan would, if this time comes round more than once.
pub fn instant_text(clock: WallClock, minute: Instant) -> Text {
  reading = clock.reading_at(minute)
  text = notation.date_and_time_text(reading)
  ordinal = notation.ordinal_among(clock.passings(reading), minute) else return text
  "{text} ({ordinal})"
}

// Leaves out the date if it's the one that the clock shows at `from`, and nothing changes between.
pub fn end_text(clock: WallClock, from: Instant, end: Instant) -> Text {
  reading = clock.reading_at(end)
  is_same_day = reading.day_number() == clock.reading_at(from).day_number()
    and clock.shifts_during(Span { start: from + 1, end: end + 1 }).is_empty()
  if is_same_day { notation.time_text(reading) } else { instant_text(clock, end) }
}

// Names the clock's changes, since they make the times disagree with the window's real length.
pub fn window_text(clock: WallClock, window: Span) -> Text {
  var text = "{instant_text(clock, window.start)} to {end_text(clock, window.start, window.end)}"
  for shift in clock.shifts_during(Span { start: window.start + 1, end: window.end + 1 }) {
    text.add(", clock {notation.shift_text(shift.minutes)}")
  }

  text
}

// As in "Ana: School", "Ana: asleep" or "Ana: free".
pub fn relative_text(relative: Relative, minute: Instant) -> Text {
  own = relative.availability
  if own.busy.period_at(minute) is some(period) { return "{relative.name}: {period.label}" }
  "{relative.name}: {if own.awake.period_at(minute) is none { "asleep" } else { "free" }}"
}
