import ./crossing_plan { ana }
import ./january_plan { outcome }
import ./plan
import ./times { utc_text }

test "a change on a repeated date goes by its place in the list" {
  start = "voyage 2027-01-10 00:00 to 2027-01-16 00:00\nship UTC+11"
  before = plan.parse("{start}\nclock 2027-01-12 02:00 +1h\nclock 2027-01-13 00:00 -24h\n{ana}")
  after = plan.parse("{start}\nclock 2027-01-13 00:00 -24h\nclock 2027-01-12 02:00 +1h\n{ana}")
  expect before.ship.clock.changes.map(change => utc_text(change.at))
    == ["01-11 15:00", "01-12 12:00"]
  expect after.ship.clock.changes.map(change => utc_text(change.at))
    == ["01-12 13:00", "01-12 15:00"]
}

test "a clock line that's there twice is refused, however it's spelled" {
  (first, second) = each(
    ("2027-01-16 02:00 -1h", "2027-01-16 02:00 -60m"),
    ("2027-01-15 24:00 -1h", "2027-01-16 00:00 -1h"),
  )

  expect outcome(["clock {first}", "clock {second}"]) == "4: this change is already made at line 3"
}
