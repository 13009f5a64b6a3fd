import ./times { clock_moved }

fn at(hours: Int, minutes: Int = 0) -> Reading { Reading(hours * hour + minutes) }

test "a repeated time is shown twice, and a skipped one never" {
  expect clock_moved(2, -1).showings(at(1, 30)) == [90, 150]
  expect clock_moved(2, -1).showings(at(2)) == [180]
  expect clock_moved(2, 1).showings(at(2, 30)).is_empty()
  expect clock_moved(2, -24).showings(at(1)) == [hour, day + hour]
}

test "00:00 to 04:00 lasts five real hours if the clock goes back, and three if it goes on" {
  expect clock_moved(2, -1).span_around(at(0), at(4))?.length() == 5 * hour
  expect clock_moved(2, 1).span_around(at(0), at(4))?.length() == 3 * hour
  expect clock_moved(2, -1).span_within(at(0), at(4))?.length() == 5 * hour
  expect clock_moved(2, 1).span_within(at(0), at(4))?.length() == 3 * hour
}

test "an end in a repeated hour is the later showing around, and the earlier one within" {
  expect clock_moved(2, -1).span_around(at(0), at(1, 30)) == Span { start: 0, end: 150 }
  expect clock_moved(2, -1).span_within(at(0), at(1, 30)) == Span { start: 0, end: 90 }
}

test "a period that's wholly skipped has no minutes" {
  expect clock_moved(2, 1).span_around(at(2, 10), at(2, 50)) is none
  expect clock_moved(2, 1).span_within(at(2, 10), at(2, 50)) is none
}

expect Reading(-1).day_number() == -1 and Reading(-1).minute_of_day() == day - 1

test "the hands leave out the whole days of a change" {
  expect clock_moved(2, -24).hands().offset_at(day) == 0
  expect clock_moved(2, -23).hands().offset_at(day) == hour
  expect clock_moved(2, 23).hands().offset_at(day) == -hour
  expect clock_moved(2, 12).hands().offset_at(day) == 12 * hour
  expect clock_moved(2, -12).hands().offset_at(day) == -12 * hour
}
