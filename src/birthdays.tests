import ./notation
import ./plan
import ./wall_clock { day, hour }

// The ship is on Manila's time, and has signal only as these lines say.
fn with_signal(lines: Str, birthday: Str = "02-11") -> Voyage {
  plan.parse("""
    voyage 2027-02-01 00:00 to 2028-03-01 00:00
    ship UTC+8
    {lines}
    person Asia/Manila "Maria"
      awake daily 00:00-24:00
    person Asia/Manila "Ana"
      birthday {birthday}
      awake daily 06:00-21:00
    """)
}

// Only Maria is chosen, so it's up to `occasions` to think of Ana.
fn first_call(lines: Str) -> Text? {
  voyage = with_signal(lines)
  start = try occasions(voyage, Set.of(["Maria"]), 15)[0].call_start()
  notation.date_and_time_text(voyage.ship.clock.reading_at(start))
}

test "the longest call on the day wins" {
  expect first_call("signal daily 08:00-08:30\nsignal daily 18:00-19:00") == "Thu 11 Feb 18:00"
}

test "with none on the day, the nearer side wins, and the earlier in a tie" {
  expect first_call("signal wed 10:00-11:00\nsignal fri 12:59-14:00") == "Fri 12 Feb 12:59"
  expect first_call("signal wed 10:00-11:00\nsignal fri 13:00-14:00") == "Wed 10 Feb 10:00"
}

test "the one whose birthday it is has to be free" {
  expect first_call("signal thu 22:00-23:00\nsignal sat 10:00-11:00") == "Sat 13 Feb 10:00"
  expect first_call("signal thu 22:00-23:00") is none
}

test "each year has its birthday, even one on 29 February" {
  found = occasions(with_signal("", "02-29"), Set(), 15)
  expect found.map(each => notation.date_text(each.date, "%F")) == ["2027-02-28", "2028-02-29"]
  expect occasions(with_signal("", "01-31"), Set(), 15).size == 1
}

test "a birthday that the ship skips is still a whole day at home" {
  ana = occasions(plan.parse(plan.sample), Set(), 15)[0]
  expect ana.name == "Ana" and ana.day.length() == day
  expect ana.day.start == Int(ana.date) - 8 * hour
}
