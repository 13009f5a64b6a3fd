import ./january_plan { outcome, two_fifteenths }
import ./lived_plan { LivedPlan, Sight, crossings_at, minute_of, spellings_of }
import ./mistakes { mistake_text }
import ./plan

test "a period that ends at the date line has to say which midnight it means" {
  change = each(two_fifteenths, "clock 2027-01-15 24:00 -24h")
  evening = "signal 2027-01-15 20:00 1st to"
  expect outcome([change, "{evening} 2027-01-16 00:00"])
    == "4: this ends at the date line, so write `to 2027-01-15 24:00 1st` for 4h, or `to 2027-01-15 24:00 2nd` for 1d 4h"
  first = outcome([change, "{evening} 2027-01-15 24:00 1st"])
  expect first.starts_with("4h to call") and first.ends_with("Fri 15 Jan 16:00 to 20:00 in Manila")
  expect outcome([change, "{evening} 2027-01-15 24:00 2nd"]).starts_with("1d 4h to call")
}

test "a period that starts once the date line is crossed has only one midnight to end at" {
  call = outcome([two_fifteenths, "signal 2027-01-15 20:00 2nd to 2027-01-16 00:00"])
  expect call.starts_with("4h to call") and call.ends_with("Sat 16 Jan 16:00 to 20:00 in Manila")
  expect outcome([two_fifteenths, "signal 2027-01-15 00:00 2nd to 2027-01-16 00:00"])
    .starts_with("1d to call")
}

test "the date line is any change of more than 12 hours, at any time of day" {
  night = "signal 2027-01-15 22:00 1st to 2027-01-16 02:00"
  expect outcome(["clock 2027-01-16 02:00 -23h", night])
    == "4: this ends at the date line, so write `to 2027-01-15 03:00 2nd` for 4h, or `2027-01-15 10:00 UTC to 2027-01-16 13:00 UTC` for 1d 3h"
  expect outcome(["clock 2027-01-16 02:00 -12h1m", night]).starts_with("4: this ends at")
  expect outcome(["clock 2027-01-16 02:00 -12h", night]).starts_with("16h to call")
  expect outcome(["clock 2027-01-16 02:00 -1h", night.replace(" 1st", "")])
    .starts_with("5h to call")
}

// Reads one dated line on the clock of a made-up ship.
fn span_aboard(lived: LivedPlan, keyword: Str, period: Str) -> Span {
  var text = "{keyword} {period}\n{lived.text.cut_text("voyage").0}"
  if keyword != "voyage" {
    text.add("voyage 2027-03-27 00:00 UTC to 2027-04-05 00:00 UTC\n")
  }

  voyage = plan.parse("{text}person UTC \"Ana\"\nawake daily 06:00-21:00")
  periods = voyage.ship.duty.periods + voyage.ship.sleep.periods + voyage.ship.signal.periods
  periods.first()?.span else voyage.span
}

fn spelled(log: [Sight], tick: Int) -> Text {
  spellings_of(log, log[tick].face).first_where(way => way.1 == minute_of(tick))?.0
    else panic("every tick can be written")
}

// Tries every way to write `face` as the end of a period. Returns how many were in doubt.
fn check_ends(lived: LivedPlan, keyword: Str, start: Int, face: Int) -> Int {
  from = spelled(lived.log, start)
  is_crossed = crossings_at(lived.log, face).any(tick => tick > start)
  var meanings = Set<Int>(), in_doubt = 0
  for tick in start + 1..lived.log.size {
    if face == lived.log[tick].face or face == lived.log[tick - 1].face + 1 {
      _ = meanings.add(minute_of(tick))
    }
  }

  for (to, meaning) in spellings_of(lived.log, face) {
    period = "{from} to {to}"
    if not is_crossed or to.contains("24:00") {
      read = some(span_aboard(lived, keyword, period)) catch _ { none }
      lived_span = if meaning is some(end) { Span.between(minute_of(start), end) } else { none }
      expect (period, read) == (period, lived_span)
      continue
    }

    // Between them, the spellings that are suggested have to give every meaning and no other.
    in_doubt += 1
    refusal = "read as {span_aboard(lived, keyword, period)}" catch e { mistake_text(e) }

    expect (period, refusal.cut(':').0) == (period, "1")
    var suggested = Set<Int>()
    for index, part in refusal.split('`').list() {
      if index % 2 == 0 { continue }
      span = span_aboard(
        lived,
        keyword,
        if part.starts_with("to ") { "{from} {part}" } else { "{part}" },
      )
      expect span.start == minute_of(start) and suggested.add(span.end)
    }

    expect (refusal, suggested) == (refusal, meanings)
  }

  in_doubt
}

// Ends periods at each of the ship's changes, and a tick to either side of it.
fn check_ends_at_changes(seed: u64, keyword: Str) -> Int {
  lived = lived_plan.make_up(seed)
  var in_doubt = 0
  for tick in 1..lived.log.size {
    face = lived.log[tick - 1].face + 1
    if lived.log[tick].face == face { continue }
    for start in [tick - 120, tick - 1, tick] {
      for end in face - 1..=face + 1 { in_doubt += check_ends(lived, keyword, start, end) }
    }
  }

  in_doubt
}

const dated_aboard = ["voyage", "watch", "duty", "sleep", "signal"]

test "a period that ends at a change is as it was lived, or is refused with each meaning" (
  seed: u64,
) {
  _ = check_ends_at_changes(seed, each(dated_aboard))
}

// A quick run may give the test above only a few seeds.
test "on fifty ships, a period that ends at a change is as it was lived, or is refused" {
  var in_doubt = 0
  for seed in 0..50 {
    in_doubt += check_ends_at_changes(u64(seed), dated_aboard[seed % 5])
  }

  expect in_doubt > 100
}
