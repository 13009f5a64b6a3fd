fn at(hours: Int, minutes: Int = 0) -> Reading { Reading(hours * hour + minutes) }

// Starts on UTC, and moves by `shift` at 02:00.
fn clock_moved_by(shift: Int) -> WallClock {
  var clock = WallClock.new(0)
  clock.add_change(Change { at: 2 * hour, offset: shift })
  clock
}

test "a repeated time is shown twice, and a skipped one never" {
  expect clock_moved_by(-hour).showings(at(1, 30)) == [90, 150]
  expect clock_moved_by(-hour).showings(at(2)) == [180]
  expect clock_moved_by(hour).showings(at(2, 30)).is_empty()
  expect clock_moved_by(-day).showings(at(1)) == [hour, day + hour]
}

test "00:00 to 04:00 lasts five real hours if the clock goes back, and three if it goes on" {
  expect clock_moved_by(-hour).span_around(at(0), at(4))?.length() == 5 * hour
  expect clock_moved_by(hour).span_around(at(0), at(4))?.length() == 3 * hour
  expect clock_moved_by(-hour).span_within(at(0), at(4))?.length() == 5 * hour
  expect clock_moved_by(hour).span_within(at(0), at(4))?.length() == 3 * hour
}

test "an end in a repeated hour is the later showing around, and the earlier one within" {
  expect clock_moved_by(-hour).span_around(at(0), at(1, 30)) == Span { start: 0, end: 150 }
  expect clock_moved_by(-hour).span_within(at(0), at(1, 30)) == Span { start: 0, end: 90 }
}

test "a period that's wholly skipped has no minutes" {
  expect clock_moved_by(hour).span_around(at(2, 10), at(2, 50)) is none
  expect clock_moved_by(hour).span_within(at(2, 10), at(2, 50)) is none
}

expect Reading(-1).day_number() == -1 and Reading(-1).minute_of_day() == day - 1

test "the hands leave out the whole days of a change" {
  expect clock_moved_by(-day).hands().offset_at(day) == 0
  expect clock_moved_by(-23 * hour).hands().offset_at(day) == hour
  expect clock_moved_by(23 * hour).hands().offset_at(day) == -hour
  expect clock_moved_by(12 * hour).hands().offset_at(day) == 12 * hour
  expect clock_moved_by(-12 * hour).hands().offset_at(day) == -12 * hour
}
