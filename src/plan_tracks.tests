import ./crossing_plan { ana, crossing_with, shown }
import ./lived_plan
import ./plan
import ./times { utc_text }
import ./wall_clock { Reading }

test "watches and duties share a track, and follow the ship's clock" {
  pumps = `duty daily 00:00-04:00 from 2027-01-14 until 2027-01-14 "Pumps"`
  duty = crossing_with("watch tue 22:00-06:00\n{pumps}").ship.duty
  expect shown(duty)
    == ["watch 01-12 10:00 480m", "watch 01-13 10:00 480m", "Pumps 01-14 12:00 180m"]
}

// The ship and London both show 01:00 to 02:00 twice on Sunday, from 00:00 to 02:00 in UTC. Returns
// the minutes that this line adds to its track.
fn minutes_over_repeated_hour(keyword: Keyword, hours: Str) -> List<Text> {
  line = "{keyword.name} {hours}"
  (aboard, at_home) = if keyword is :awake | :busy { ("", line[..]) } else { (line[..], "") }
  voyage = plan.parse("""
    voyage 2027-10-30 12:00 to 2027-10-31 12:00
    ship UTC+1
    clock 2027-10-31 02:00 -1h
    {aboard}
    person Europe/London "Liza"
      awake wed 07:00-23:00
      {at_home}
    """)
  (ship, liza) = (voyage.ship, voyage.relatives[0].availability)
  own = match keyword {
    :watch | :duty => ship.duty
    :sleep => ship.sleep
    :signal => ship.signal
    :awake => liza.awake
    :busy => liza.busy
    else => panic("this keyword has no periods")
  }

  own.minutes.spans.map(span => "{utc_text(span.start)} to {utc_text(span.end)}")
}

test "what stands in the way of a call takes both showings of a repeated time" {
  keyword = each(Keyword.watch, :duty, :sleep, :busy)
  expect minutes_over_repeated_hour(keyword, "sat 22:00-01:30") == ["10-30 21:00 to 10-31 01:30"]
  expect minutes_over_repeated_hour(keyword, "sun 01:30-05:00") == ["10-31 00:30 to 10-31 05:00"]
  expect minutes_over_repeated_hour(keyword, "sun 01:15-01:45") == ["10-31 00:15 to 10-31 01:45"]
}

test "signal and waking hours leave out what a repeated time puts in doubt" {
  keyword = each(Keyword.signal, :awake)
  expect minutes_over_repeated_hour(keyword, "sat 22:00-01:30") == ["10-30 21:00 to 10-31 00:30"]
  expect minutes_over_repeated_hour(keyword, "sun 01:30-05:00") == ["10-31 01:30 to 10-31 05:00"]
  expect minutes_over_repeated_hour(keyword, "sun 01:15-01:45").is_empty()
}

test "the time that a clock goes back to isn't in doubt, since it never shows an earlier one" {
  keyword = each(Keyword.watch, :duty, :sleep, :busy, :signal, :awake)
  expect minutes_over_repeated_hour(keyword, "sat 22:00-01:00") == ["10-30 21:00 to 10-31 00:00"]
  expect minutes_over_repeated_hour(keyword, "sun 01:00-05:00") == ["10-31 00:00 to 10-31 05:00"]
}

test "signal around the clock has no gap where midnight is repeated" {
  signal = crossing_with("clock 2027-01-15 00:30 -1h\nsignal daily 00:00-24:00").ship.signal
  expect signal.minutes.spans.size == 1
}

test "signal and waking hours have no gap where one takes over from another in a repeated hour" {
  keyword = each(Keyword.signal, :awake)
  lines = "sat 22:00-01:30\n{keyword.name} sun {each("01:30", "01:15")}-05:00"
  expect minutes_over_repeated_hour(keyword, lines) == ["10-30 21:00 to 10-31 05:00"]
}

type Quarter = Int where 0 <= it < 96

fn quarter_text(quarter: Int) -> Text { notation.time_text(Reading(quarter % 96 * 15)) }

test "hours that are split between two lines have the minutes that they had on one" (
  seed: u64,
  start: Quarter,
) {
  changes = lived_plan.make_up(seed).text.cut_text("voyage").0
  head = "{changes}voyage 2027-03-27 00:00 UTC to 2027-04-05 00:00 UTC\n"
  keyword = each("signal", "duty")
  (from, to) = (quarter_text(start), quarter_text(start + 80))
  whole = plan.parse("{head}{keyword} daily {from}-{to}\n{ana}")
  during = Minutes.of([whole.span])
  for step in 1..80 by 3 {
    middle = quarter_text(start + step)
    split =
      plan.parse("{head}{keyword} daily {from}-{middle}\n{keyword} daily {middle}-{to}\n{ana}")
    for (one, two) in [(whole.ship.signal, split.ship.signal), (whole.ship.duty, split.ship.duty)] {
      expect two.minutes.shared_with(during).spans == one.minutes.shared_with(during).spans
    }
  }
}
