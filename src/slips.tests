// Slips in a plan that could offer a call that can't be made. Each is reported with its line.
import ./app { App }
import ./calls
import ./details
import ./lived_plan { LivedPlan, Sight, crossings_at, minute_of, spellings_of }
import ./mistakes { mistake_in, mistake_text }
import ./plan
import ./spans { Span }
import ./view { Viewer }

// These lines start at line 3.
fn january_plan(lines: [Str]) -> Text {
  """
    voyage 2027-01-14 00:00 to 2027-01-19 00:00
    ship UTC+12
    {lines.join("\n")}
    person Asia/Manila "Maria"
    awake daily 00:00-24:00
    """
}

// Returns the words that the screen has for the first call, or else the mistake in the plan.
fn outcome(lines: [Str]) -> Text {
  voyage = plan.parse(january_plan(lines)) catch e { return mistake_text(e) }
  var app = App.new(voyage, 0)
  app.go_to_next_call()
  times = details.clock_lines(app).map(line => line[1].text)
  "{details.headline(app).text}: {times[0]} aboard, {times[1]} in Manila"
}

const date_line = "clock 2027-01-16 00:00 -24h"

test "a period that ends at the date line has to say which midnight it means" {
  change = each(date_line, "clock 2027-01-15 24:00 -24h")
  evening = "signal 2027-01-15 20:00 1st to"
  expect outcome([change, "{evening} 2027-01-16 00:00"])
    == "4: this ends at the date line, so write `to 2027-01-15 24:00 1st` for 4h, or `to 2027-01-15 24:00 2nd` for 1d 4h"
  first = outcome([change, "{evening} 2027-01-15 24:00 1st"])
  expect first.starts_with("4h to call") and first.ends_with("Fri 15 Jan 16:00 to 20:00 in Manila")
  expect outcome([change, "{evening} 2027-01-15 24:00 2nd"]).starts_with("1d 4h to call")
}

test "a period that starts once the date line is crossed has only one midnight to end at" {
  call = outcome([date_line, "signal 2027-01-15 20:00 2nd to 2027-01-16 00:00"])
  expect call.starts_with("4h to call") and call.ends_with("Sat 16 Jan 16:00 to 20:00 in Manila")
  expect outcome([date_line, "signal 2027-01-15 00:00 2nd to 2027-01-16 00:00"])
    .starts_with("1d to call")
}

test "the date line is any change of more than 12 hours, at any time of day" {
  night = "signal 2027-01-15 22:00 1st to 2027-01-16 02:00"
  expect outcome(["clock 2027-01-16 02:00 -23h", night])
    == "4: this ends at the date line, so write `to 2027-01-15 03:00 2nd` for 4h, or `2027-01-15 10:00 UTC to 2027-01-16 13:00 UTC` for 1d 3h"
  expect outcome(["clock 2027-01-16 02:00 -12h1m", night]).starts_with("4: this ends at")
  expect outcome(["clock 2027-01-16 02:00 -12h", night]).starts_with("16h to call")
  expect outcome(["clock 2027-01-16 02:00 -1h", night.replace(" 1st", "")])
    .starts_with("5h to call")
}

// Reads one dated line on the clock of a made-up ship.
fn span_aboard(lived: LivedPlan, keyword: Str, period: Str) -> Span {
  var text = "{keyword} {period}\n{lived.text.cut_text("voyage").0}"
  if keyword != "voyage" {
    text.add("voyage 2027-03-27 00:00 UTC to 2027-04-05 00:00 UTC\n")
  }

  voyage = plan.parse("{text}person UTC \"Ana\"\nawake daily 06:00-21:00")
  periods = voyage.ship.duty.periods + voyage.ship.sleep.periods + voyage.ship.signal.periods
  periods.first()?.span else voyage.span
}

fn spelled(log: [Sight], tick: Int) -> Text {
  spellings_of(log, log[tick].face).first_where(way => way.1 == minute_of(tick))?.0
    else panic("every tick can be written")
}

// Tries every way to write `face` as the end of a period. Returns how many were in doubt.
fn check_ends(lived: LivedPlan, keyword: Str, start: Int, face: Int) -> Int {
  from = spelled(lived.log, start)
  is_crossed = crossings_at(lived.log, face).any(tick => tick > start)
  var meanings = Set<Int>(), in_doubt = 0
  for tick in start + 1..lived.log.size {
    if face == lived.log[tick].face or face == lived.log[tick - 1].face + 1 {
      _ = meanings.add(minute_of(tick))
    }
  }

  for (to, meaning) in spellings_of(lived.log, face) {
    period = "{from} to {to}"
    if not is_crossed or to.contains("24:00") {
      read = some(span_aboard(lived, keyword, period)) catch _ { none }
      lived_span = if meaning is some(end) { Span.between(minute_of(start), end) } else { none }
      expect (period, read) == (period, lived_span)
      continue
    }

    // Between them, the spellings that are suggested have to give every meaning and no other.
    in_doubt += 1
    refusal = "read as {span_aboard(lived, keyword, period)}" catch e { mistake_text(e) }

    expect (period, refusal.cut(':').0) == (period, "1")
    var suggested = Set<Int>()
    for index, part in refusal.split('`').list() {
      if index % 2 == 0 { continue }
      span = span_aboard(
        lived,
        keyword,
        if part.starts_with("to ") { "{from} {part}" } else { "{part}" },
      )
      expect span.start == minute_of(start) and suggested.add(span.end)
    }

    expect (refusal, suggested) == (refusal, meanings)
  }

  in_doubt
}

// Ends periods at each of the ship's changes, and a tick to either side of it.
fn check_ends_at_changes(seed: u64, keyword: Str) -> Int {
  lived = lived_plan.make_up(seed)
  var in_doubt = 0
  for tick in 1..lived.log.size {
    face = lived.log[tick - 1].face + 1
    if lived.log[tick].face == face { continue }
    for start in [tick - 120, tick - 1, tick] {
      for end in face - 1..=face + 1 { in_doubt += check_ends(lived, keyword, start, end) }
    }
  }

  in_doubt
}

const dated_aboard = ["voyage", "watch", "duty", "sleep", "signal"]

test "a period that ends at a change is as it was lived, or is refused with each meaning" (
  seed: u64,
) {
  _ = check_ends_at_changes(seed, each(dated_aboard))
}

// A quick run may give the test above only a few seeds.
test "on fifty ships, a period that ends at a change is as it was lived, or is refused" {
  var in_doubt = 0
  for seed in 0..50 {
    in_doubt += check_ends_at_changes(u64(seed), dated_aboard[seed % 5])
  }

  expect in_doubt > 100
}

const one_utc = "write `UTC` after both ends or neither"

test "UTC can't follow just one end" {
  expect outcome(["signal 2027-01-15 03:10 to 2027-01-15 03:50 UTC"]) == "3: {one_utc}"
  expect outcome(["duty 2027-01-15 03:10 UTC to 2027-01-15 18:00"]) == "3: {one_utc}"
  expect outcome(["signal 2027-01-15 03:10 UTC to 2027-01-15 03:50 UTC"])
    .starts_with("40m to call Maria: Fri 15 Jan 15:10 to 15:50 aboard")
}

test "UTC in a label or a comment follows neither end" {
  pass = "signal 2027-01-15 03:10 to 2027-01-15 03:50 {each(`"UTC"`, "# UTC")}"
  expect outcome([pass]).starts_with("40m to call")
}

fn with_line_replaced(lines: [Str], index: Int, replacement: Str) -> Text {
  var slipped = lines.map(line => Text(line))
  slipped[index] = replacement
  slipped.join("\n")
}

// Gives one end of each dated line the other clock. Returns the keywords of those lines.
fn check_mixed_clocks(seed: u64) -> List<Text> {
  lived = lived_plan.make_up(seed)
  lines = lived.text.lines()
  var keywords = List<Text>()
  for index, line in lines {
    (from, some(to)) = line.cut_text(" to ") else continue
    slips = if from.ends_with(" UTC") {
      ["{from.trim_suffix(" UTC")} to {to}", "{from} to {to.trim_suffix(" UTC")}"]
    } else {
      [
        "{from.words().list()[..3].join(" ")} UTC to {to}",
        "{from} to {to.words().list()[..2].join(" ")} utc",
      ]
    }

    for slip in slips {
      expect (slip, mistake_in(with_line_replaced(lines, index, slip)))
        == (slip, "{index + 1}: {one_utc}")
    }

    keywords.push(from.cut(' ').0)
  }

  keywords
}

test "no dated line may have its ends on two clocks" (seed: u64) { _ = check_mixed_clocks(seed) }

// A quick run may give the test above only a few seeds.
test "none of the seven kinds of dated line in twenty plans may have its ends on two clocks" {
  var keywords = Set<Text>()
  for seed in 0..20 { keywords.extend(check_mixed_clocks(u64(seed))) }
  expect keywords.size == 7
}

fn opening_notice(text: Str) -> Text? { Viewer.new(App.new(plan.parse(text), 0), 0).notice }

// Moves the voyage to these ticks, and compares the notice with the lines that aren't lived then.
fn check_notice(lived: LivedPlan, start: Int, end: Int) {
  text = lived.text_with_voyage(start, end)
  expect ((start, end), opening_notice(text)) == ((start, end), lived.outside_notice(start, end))
}

// Tries the plan's own voyage, and short ones around each change and an end of each period.
fn check_notices(seed: u64) {
  lived = lived_plan.make_up(seed)
  check_notice(lived, lived.start, lived.end)
  for line in lived.lines {
    edge = match line.event {
      :change(tick) => tick
      :period(ticks) => lived.start + (ticks[lived.start..].find(not ticks[lived.start]) else 0)
    }

    if edge >= lived.end { continue }
    for start in edge - 2..=edge + 1 { check_notice(lived, start, start + 1) }
  }
}

test "the notice counts just the lines that aren't lived during the voyage" (seed: u64) {
  check_notices(seed)
}

// A quick run may give the test above only a few seeds.
test "the notices of twenty plans count just the lines that aren't lived during the voyage" {
  for seed in 0..20 { check_notices(u64(seed)) }
}

test "the notice names the first line in the file, though people are shown by place" {
  people = """
    person UTC "Liza"
    awake daily 07:00-23:00 from 2028-01-01
    person Asia/Manila "Ana"
    awake daily 06:00-21:00 until 2026-12-31
    """
  expect opening_notice("{january_plan(["# nothing"])}\n{people}")
    == "Not during the voyage: line 7 and 1 more"
}

test "signal inside a repeated hour has a minute only if it joins other signal" {
  (change, inside) = ("clock 2027-01-16 02:00 -1h", "signal sat 01:15-01:45")
  expect opening_notice(january_plan([change, inside])) == "Not during the voyage: line 4"
  expect opening_notice(january_plan([
    change,
    inside,
    "signal fri 22:00-01:15",
    "signal sat 01:45-05:00",
  ])) is none
}

expect opening_notice(plan.sample) is none

test "a clock line that's there twice is refused, however it's spelled" {
  (first, second) = each(
    ("2027-01-16 02:00 -1h", "2027-01-16 02:00 -60m"),
    ("2027-01-15 24:00 -1h", "2027-01-16 00:00 -1h"),
  )

  expect outcome(["clock {first}", "clock {second}"]) == "4: this change is already made at line 3"
}

test "a change may be made again on a repeated date, or be followed by another at the same time" {
  back = "clock 2027-01-15 02:00 -1h"
  expect opening_notice(january_plan([back, date_line, back])) is none
  expect opening_notice(january_plan([back, "clock 2027-01-15 02:00 {each("-30m", "+1h")}"]))
    is none
}

test "no line that's pasted twice changes a call without a word" (seed: u64) {
  lived = lived_plan.make_up(seed)
  lines = lived.text.lines()
  for index, line in lines {
    if line.starts_with("clock") {
      refusal = "this change is already made at line {index + 1}"
      expect mistake_in(with_line_replaced(lines, index, "{line}\n{line}"))
        == "{index + 2}: {refusal}"
      expect mistake_in(with_line_replaced(lines, index, "{line}\nsleep daily 01:00-02:00\n{line}"))
        == "{index + 3}: {refusal}"
      continue
    }

    voyage = plan.parse((lines[..index + 1] + lines[index..]).join("\n")) catch _ { continue }
    for person in lived.people {
      windows = calls.windows(voyage, Set.of([person.name]), voyage.shortest_call)
      expect windows.spans.map(span => (span.start, span.end)) == lived.windows([person.name])
    }
  }
}
