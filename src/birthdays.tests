import ./notation
import ./plan
import ./wall_clock { day, hour }

// The ship is on Manila's time, and has signal only as these lines say.
fn with_signal(lines: Str, birthday: Str = "02-11") -> Voyage {
  plan.parse("""
    voyage 2027-02-01 00:00 to 2028-03-01 00:00
    ship UTC+8
    {lines}
    person Asia/Manila "Maria"
      awake daily 00:00-24:00
    person Asia/Manila "Ana"
      birthday {birthday}
      awake daily 06:00-21:00
    """)
}

// Only Maria is chosen, so it's up to `occasions` to think of Ana.
fn anas_birthday_call(lines: Str) -> Text? {
  voyage = with_signal(lines)
  start = try occasions(voyage, Set.of(["Maria"]), 15)[0].call_start()
  notation.date_and_time_text(voyage.ship.clock.reading_at(start))
}

test "a birthday's call is the longest on the day" {
  expect anas_birthday_call("signal daily 08:00-08:30\nsignal daily 18:00-19:00")
    == "Thu 11 Feb 18:00"
}

test "with no call on a birthday, the nearer side wins, and the earlier in a tie" {
  expect anas_birthday_call("signal wed 10:00-11:00\nsignal fri 12:59-14:00") == "Fri 12 Feb 12:59"
  expect anas_birthday_call("signal wed 10:00-11:00\nsignal fri 13:00-14:00") == "Wed 10 Feb 10:00"
}

test "the one whose birthday it is has to be free" {
  expect anas_birthday_call("signal thu 22:00-23:00\nsignal sat 10:00-11:00") == "Sat 13 Feb 10:00"
  expect anas_birthday_call("signal thu 22:00-23:00") is none
}

test "those who are chosen have to be free for a birthday's call" {
  var voyage = with_signal("signal thu 05:00-06:00\nsignal sat 10:00-11:00")
  voyage.relatives[0].birthday = Birthday { month: 2, day: 10 }

  // Ana is still asleep on Thursday.
  for (chosen, hours_after) in [("Maria", 5), ("Ana", 2 * 24 + 10)] {
    found = occasions(voyage, Set.of([Text(chosen)]), 15)[0]
    expect found.name == "Maria" and found.call_start() == found.day.end + hours_after * hour
  }
}

test "a window that's too short is passed over, even on the day" {
  expect anas_birthday_call("signal thu 10:00-10:14\nsignal sat 10:00-10:15") == "Sat 13 Feb 10:00"
  expect anas_birthday_call("signal thu 10:00-10:14") is none
}

test "a call that runs into the birthday is joined at midnight, and any other at its start" {
  birthday = Span { start: 10 * day, end: 11 * day }
  for (start, end, joined) in [
    (-60, 60, 0),
    (-60, 0, -60),
    (5, 60, 5),
    (day - 1, day + 60, day - 1),
  ] {
    call = Span { start: birthday.start + start, end: birthday.start + end }
    occasion = Occasion { name: "Ana", date: Reading.on_day(10), day: birthday, call }
    expect occasion.call_start() == birthday.start + joined
  }
}

// Returns the real length of each birthday that's listed, for a ship that keeps UTC.
fn birthdays_in(dates: Str, place: Str, birthday: Str) -> List<Int> {
  voyage = plan.parse("""
    voyage {dates}
    ship UTC
    person {place} "Ana"
      birthday {birthday}
      awake daily 06:00-21:00
    """)
  occasions(voyage, Set(), 15).map(each => each.day.length())
}

test "a birthday is as long as the day at home, and is listed if any of it is in the voyage" {
  for (place, date, hours) in [
    ("Europe/London", "03-28", 23),
    ("Europe/London", "10-31", 25),
    ("America/Santiago", "09-05", 23),  // It starts at 01:00.
    ("America/Santiago", "04-03", 25),  // Its last hour is repeated.
    ("America/Havana", "11-07", 25),    // Its first hour is repeated.
  ] {
    expect birthdays_in("2027-01-01 00:00 to 2028-01-01 00:00", place, date) == [hours * hour]
  }

  // Until 2011, Newfoundland's clocks went back from a minute past midnight into the day before.
  expect birthdays_in("2010-11-01 00:00 to 2010-12-01 00:00", "America/St_Johns", "11-06")
    == [25 * hour]

  expect birthdays_in("2027-01-01 11:59 to 2027-01-02 00:00", "UTC-12", "12-31") == [day]
  expect birthdays_in("2027-01-01 12:00 to 2027-01-02 00:00", "UTC-12", "12-31").is_empty()
  expect birthdays_in("2027-12-31 00:00 to 2027-12-31 16:01", "UTC+8", "01-01") == [day]
  expect birthdays_in("2027-12-31 00:00 to 2027-12-31 16:00", "UTC+8", "01-01").is_empty()
}

test "each year has its birthday, even one on 29 February" {
  found = occasions(with_signal("", "02-29"), Set(), 15)
  expect found.map(each => notation.date_text(each.date, "%F")) == ["2027-02-28", "2028-02-29"]
  expect occasions(with_signal("", "01-31"), Set(), 15).size == 1
}

test "a birthday that the ship skips is still a whole day at home" {
  ana = occasions(plan.parse(plan.sample), Set(), 15)[0]
  expect ana.name == "Ana" and ana.day.length() == day
  expect ana.day.start == Int(ana.date) - 8 * hour
}
