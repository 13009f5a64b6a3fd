import ./family_plan { promise }
import ./plan
import ./times { utc }

fn standing_of(from: Str, to: Str, names: [Text], now: Str = "03-01 00:00") -> Standing {
  voyage = plan.parse(family_plan.with_lines([promise(from, to, names)]))
  standing(voyage, voyage.promises[0], utc(now))
}

test "a promise goes by its own people and its own length" {
  expect standing_of("03-28 04:00", "03-28 04:30", ["Maria", "Liza"]) is :good
  expect standing_of("03-27 04:00", "03-27 04:10", ["Liza"]) is :good
}

test "one bad minute breaks a promise" {
  expect standing_of("03-25 04:00", "03-25 08:00", ["Maria"]) is :good
  expect standing_of("03-25 04:00", "03-25 08:01", ["Maria"]) == :broken(utc("03-25 08:00"))
  expect standing_of("03-25 03:59", "03-25 08:00", ["Maria"]) == :broken(utc("03-25 03:59"))
}

test "a promise outside the voyage is broken" {
  expect standing_of("03-23 22:00", "03-23 22:30", ["Liza"]) == :broken(utc("03-23 22:00"))
}

test "a promise is past once its last minute is over" {
  expect standing_of("03-25 01:45", "03-25 02:15", ["Maria"], now: "03-25 02:14") is :broken(_)
  expect standing_of("03-25 01:45", "03-25 02:15", ["Maria"], now: "03-25 02:15") is :past
}

test "a promise may move into its own minutes, but not before now" {
  voyage = plan.parse(family_plan.with_lines([promise("03-25 03:50", "03-25 04:20", ["Ana"])]))
  (now, start) = each(("03-01 00:00", "03-25 04:00"), ("03-25 04:07", "03-25 04:07"))
  expect nearest_time(voyage, voyage.promises[0], utc(now))?.start == utc(start)
}

test "a promise after the voyage moves to its last call, unless that's over" {
  voyage = plan.parse(family_plan.with_lines([promise("12-25 10:00", "12-25 10:30", ["Liza"])]))
  expect nearest_time(voyage, voyage.promises[0], utc("03-29 07:30"))?.start == utc("03-29 07:30")
  expect nearest_time(voyage, voyage.promises[0], utc(each("03-29 07:31", "12-01 00:00"))) is none
}
