import ./crossing_plan { ana, crossing_with, mistake_after_crossing, shown }
import ./january_plan { outcome }
import ./lived_plan
import ./mistakes { mistake_in, with_line_replaced }
import ./plan

test "a repeated time has to say which showing it means" {
  expect mistake_after_crossing("signal 2027-01-12 10:00 to 2027-01-13 12:00")
    == "5: the clock repeats Tue 12 Jan 10:00, so write 1st or 2nd after the time"
  expect shown(crossing_with("signal 2027-01-12 10:00 1st to 2027-01-12 09:00 2nd").ship.signal)
    == ["signal 01-11 22:00 1380m"]
}

test "a date that's repeated has two ends, so its 24:00 has to say which" {
  evening = "signal 2027-01-12 20:00 1st to 2027-01-12 24:00"
  expect mistake_after_crossing(evening)
    == "5: the clock repeats Tue 12 Jan 24:00, so write 1st or 2nd after the time"
  expect shown(crossing_with("{evening} 1st").ship.signal) == ["signal 01-12 08:00 240m"]
  expect shown(crossing_with("{evening} 2nd").ship.signal) == ["signal 01-12 08:00 1680m"]
}

test "a date that ends once has a plain 24:00, even if the clock is put on at it or up to it" {
  for (change, length) in [
    ("", 240),
    ("2027-01-15 24:00 +24h", 240),
    ("2027-01-15 23:00 +1h", 180),
  ] {
    line: Text = if change.is_empty() { "" } else { "clock {change}" }
    voyage = crossing_with("{line}\nsignal 2027-01-15 20:00 to 2027-01-15 24:00")
    expect shown(voyage.ship.signal) == ["signal 01-16 07:00 {length}m"]
  }
}

test "a skipped time is refused, but for the moment of the change" {
  expect mistake_after_crossing("sleep 2027-01-14 02:30 to 2027-01-14 08:00")
    == "5: the clock skips Thu 14 Jan 02:30"
  expect shown(crossing_with("sleep 2027-01-13 22:00 to 2027-01-14 02:00").ship.sleep)
    == ["sleep 01-14 10:00 240m"]
}

// The clock is put on at 02:00 on one of the two days that are called 12 January.
const put_on_then_repeated = "clock 2027-01-12 02:00 +1h\nclock 2027-01-13 00:00 -24h"
const repeated_then_put_on = "clock 2027-01-13 00:00 -24h\nclock 2027-01-12 02:00 +1h"

// Returns how long this signal lasts, or else the mistake in it.
fn signal_with(changes: Str, period: Str) -> Text {
  start = "voyage 2027-01-10 00:00 to 2027-01-16 00:00\nship UTC+12"
  voyage = plan.parse("{start}\n{changes}\nsignal {period}\n{ana}") catch e { return e.message }
  notation.length_text(voyage.ship.signal.periods[0].span.length())
}

test "a time on a repeated date has to say which day, even if one of them skips it" {
  night = "2027-01-11 22:00 to 2027-01-12"
  expect signal_with(put_on_then_repeated, "{night} 02:00 1st") == "4h"
  expect signal_with(put_on_then_repeated, "{night} 02:00 2nd") == "1d 3h"
  expect signal_with(repeated_then_put_on, "{night} 02:00 2nd") == "1d 4h"
  expect signal_with(put_on_then_repeated, "{night} 02:30 1st")
    == "the clock skips Tue 12 Jan 02:30 (1st)"
  time = each("02:00", "02:30")
  expect signal_with(each(put_on_then_repeated, repeated_then_put_on), "{night} {time}")
    == "the clock repeats Tue 12 Jan {time}, so write 1st or 2nd after the time"
}

test "a time that comes only once can't be called 1st" {
  refusal = "expected a label in quotes or the end of the line, but found `1st`"
  expect signal_with("clock 2027-01-13 00:00 -24h", "2027-01-12 20:00 2nd to 2027-01-13 00:00 1st")
    == refusal
  expect signal_with("clock 2027-01-12 02:00 -1h", "2027-01-11 22:00 to 2027-01-12 02:00 1st")
    == refusal
}

test "the day before a repeated date ends only once" {
  expect signal_with("clock 2027-01-13 00:00 -24h", "2027-01-11 20:00 to 2027-01-11 24:00") == "4h"
}

test "a time that comes three times isn't said to come twice" {
  changes = "clock 2027-01-12 02:00 -1h\nclock 2027-01-13 00:00 -24h"
  expect signal_with(changes, "2027-01-11 22:00 to 2027-01-12 01:30")
    == "the clock repeats Tue 12 Jan 01:30, so write 1st, 2nd or 3rd after the time"
}

fn check_spellings(seed: u64) {
  lived = lived_plan.make_up(seed)
  clock = plan.parse(lived.text).ship.clock
  for (text, meaning) in lived.spellings() {
    expect (text, minute_meant(text, clock)) == (text, meaning)
  }
}

fn minute_meant(text: Str, clock: WallClock) -> Instant? {
  {
    var line = copy plan_line.split("duty {text}")[0]
    minute = read_instant(edit line, clock)
    line.finish()
    some(minute)
  } catch _ {
    none
  }
}

test "every dated time means the one moment that was lived, or is refused" (seed: u64) {
  check_spellings(seed)
}

// A quick run may give the test above only a few seeds.
test "every dated time on twenty ships means the one moment that was lived, or is refused" {
  for seed in 0..20 { check_spellings(u64(seed)) }
}

test "a time may be in UTC" {
  expect shown(crossing_with("signal 2027-01-12 10:00 UTC to 2027-01-12 10:40 UTC").ship.signal)
    == ["signal 01-12 10:00 40m"]
}

const one_utc = "write `UTC` after both ends or neither"

test "UTC can't follow just one end" {
  expect outcome(["signal 2027-01-15 03:10 to 2027-01-15 03:50 UTC"]) == "3: {one_utc}"
  expect outcome(["duty 2027-01-15 03:10 UTC to 2027-01-15 18:00"]) == "3: {one_utc}"
  expect outcome(["signal 2027-01-15 03:10 UTC to 2027-01-15 03:50 UTC"])
    .starts_with("40m to call Maria: Fri 15 Jan 15:10 to 15:50 aboard")
}

test "UTC in a label or a comment follows neither end" {
  pass = "signal 2027-01-15 03:10 to 2027-01-15 03:50 {each(`"UTC"`, "# UTC")}"
  expect outcome([pass]).starts_with("40m to call")
}

// Gives one end of each dated line the other clock. Returns the keywords of those lines.
fn check_mixed_clocks(seed: u64) -> List<Text> {
  lived = lived_plan.make_up(seed)
  lines = lived.text.lines()
  var keywords = List<Text>()
  for index, line in lines {
    (from, some(to)) = line.cut_text(" to ") else continue
    slips = if from.ends_with(" UTC") {
      ["{from.trim_suffix(" UTC")} to {to}", "{from} to {to.trim_suffix(" UTC")}"]
    } else {
      [
        "{from.words().list()[..3].join(" ")} UTC to {to}",
        "{from} to {to.words().list()[..2].join(" ")} utc",
      ]
    }

    for slip in slips {
      expect (slip, mistake_in(with_line_replaced(lines, index, slip)))
        == (slip, "{index + 1}: {one_utc}")
    }

    keywords.push(from.cut(' ').0)
  }

  keywords
}

test "no dated line may have its ends on two clocks" (seed: u64) { _ = check_mixed_clocks(seed) }

// A quick run may give the test above only a few seeds.
test "none of the seven kinds of dated line in twenty plans may have its ends on two clocks" {
  var keywords = Set<Text>()
  for seed in 0..20 { keywords.extend(check_mixed_clocks(u64(seed))) }
  expect keywords.size == 7
}
