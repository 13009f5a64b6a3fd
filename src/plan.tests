import time
import ./calls
import ./crossing_plan { ana, crossing, crossing_with, mistake_after_crossing, shown }
import ./family_plan
import ./lived_plan
import ./mistakes { mistake_in, with_line_replaced }
import ./steady_plan
import ./times { utc_text }
import ./wall_clock { hour }

test "the voyage lasts as long as it's lived" {
  voyage = crossing_with("")
  expect voyage.title == "MV Test" and voyage.shortest_call == 15
  expect utc_text(voyage.span.start) == "01-09 12:00" and voyage.span.length() == 7 * day - hour
  expect crossing_with("call 1h5m").shortest_call == 65
}

test "mistakes are reported with their line" {
  expect mistake_in("") == "0: the plan has no `ship` line"
  expect mistake_in("ship UTC") == "0: the plan has no `voyage` line"
  for (line, message) in [
    ("ship UTC", "there's already a `ship` line, at line 2"),
    ("call 20", "expected a length such as 20m or 1h30m, but found `20`"),
    (`call 20m "Short"`, "a `call` line takes no label"),
    ("clock 2027-01-14 03:00 +1h", "the change before this one leaves the clock at or past"),
    ("clock 2027-01-15 00:00 -24h", "this puts the clock more than a day from UTC"),
    ("clock 2027-01-15 00:00 +2000000h", "this puts the clock more than a day from UTC"),
    ("duty 2027-01-15 10:00 to 2027-01-15 10:00", "this has to end after it starts"),
    ("duty 2027-01-15 10:00 2nd to 2027-01-15 11:00", "expected `to`, but found `2nd`"),
    ("duty 2027-01-15 10:00 UTC", "expected `to`, but found nothing"),
    ("duty 2027-02-30 10:00 to 2027-03-01 11:00", "expected days such as daily"),
    ("watch daily", "expected hours such as 22:00-06:00 or 00:00-24:00, but found nothing"),
    ("watch daily 08:00-12:00 untill 2027-01-15", "expected a label in quotes or the end"),
    ("watch daily 08:00-12:00 from 2027-01-15 until 2027-01-14", "the `until` date is before"),
  ] {
    expect mistake_after_crossing(line).starts_with("5: {message}")
  }
}

test "mistakes about people are reported with their line" {
  expect mistake_in(crossing) == "0: the plan has no `person` line"
  for (lines, message) in [
    ("awake daily 06:00-21:00", "5: `awake` belongs under a `person` line"),
    ("{ana}\nsleep daily 21:00-06:00", "7: `sleep` is about the ship"),
    (ana, "7: there's already a person called Ana"),
    (`person Asia/Manilla "Ben"`, "5: expected a time zone"),
    ("person UTC+8", "5: expected a name in quotes, but found nothing"),
    (`person UTC+8 "Ben"`, "5: Ben has no `awake` line"),
    ("{ana}\nbirthday 14-03", "7: expected a month and day"),
    ("{ana}\nbirthday 03-14\nbirthday 03-15", "8: there's already a `birthday` line, at line 7"),
  ] {
    expect mistake_after_crossing(lines).starts_with(message)
  }
}

test "of two mistakes, one in the ship's clock is reported first" {
  call = (2, "call soon")
  expect mistake_in(steady_plan.replacing([call, (5, "clock 2037-03-25 02:00 1h")]))
    .starts_with("5: ")
  expect mistake_in(steady_plan.replacing([call, (4, "watch daily noon")])).starts_with("2: ")
}

test "people at one place are kept together" {
  voyage = crossing_with(`
    person Asia/Manila "Ben"
      awake daily 06:00-21:00
    person UTC "Liza"
      awake daily 06:00-21:00
    `)
  expect voyage.relatives.map(each => each.name) == ["Ben", "Ana", "Liza"]
}

test "a relative's routine follows summer time" {
  voyage = parse("""
    voyage 2027-03-27 00:00 to 2027-03-29 00:00
    ship UTC
    person Europe/London "Liza"
      awake daily 07:00-23:00
      busy sat 20:00-08:00 "Night shift"
    """)
  availability = voyage.relatives[0].availability
  expect shown(availability.awake) == ["awake 03-27 07:00 960m", "awake 03-28 06:00 960m"]
  expect shown(availability.busy) == ["Night shift 03-27 20:00 660m"]
}

test "a relative's dated time follows summer time, even if it's outside the voyage" {
  liza = "{crossing}\nperson Europe/London \"Liza\"\nawake daily 07:00-23:00"
  voyage = parse("{liza}\nbusy 2026-10-25 01:30 2nd to 2027-07-01 09:00")
  span = voyage.relatives[0].availability.busy.periods[0].span
  expect (utc_text(span.start), utc_text(span.end)) == ("10-25 01:30", "07-01 08:00")
}

test "what a relative's dated lines mean doesn't depend on when the voyage is" (seed: u64) {
  lived = lived_plan.make_up(seed)
  rest = lived.text.lines().filter(line => not line.starts_with("voyage")).join("\n")
  year = each(2025, 2030)
  moved = parse("voyage {year}-07-01 00:00 UTC to {year}-07-02 00:00 UTC\n{rest}")
  for at, relative in parse(lived.text).relatives {
    (near, far) = (relative.availability, moved.relatives[at].availability)
    for (one, other) in [(near.awake, far.awake), (near.busy, far.busy)] {
      // Routines are laid out only during the voyage, so what's left in 2027 is dated.
      left = other.periods.filter(
        period => (period.span.start - lived_plan.minute_of(0)).abs() < 30 * day
      )
      expect left.all(period => one.periods.has(period))
    }
  }
}

// Returns when someone in `place` gets up at 07:00, in UTC, on each of the two days from `date`.
fn rising_times(place: Str, date: Str) -> Text {
  first = time.Date.parse(date) else panic("a bad date")
  voyage = parse("""
    voyage {first} 00:00 to {first.plus_days(2) else panic("too late")} 00:00
    ship UTC
    person {place} "Liza"
      awake daily 07:00-08:00
    """)
  voyage.relatives[0].availability.awake.periods
    .map(period => utc_text(period.span.start))
    .join(" ")
}

test rising_times {
  "Asia/Kolkata", "2027-01-04"        => "01-04 01:30 01-05 01:30"
  "Asia/Kathmandu", "2027-01-04"      => "01-04 01:15 01-05 01:15"
  "UTC-3:30", "2027-01-04"            => "01-04 10:30 01-05 10:30"
  "America/St_Johns", "2027-03-13"    => "03-13 10:30 03-14 09:30"
  "Australia/Lord_Howe", "2027-04-02" => "04-02 20:00 04-03 20:30"
  "Pacific/Apia", "2011-12-29"        => "12-29 17:00 12-30 17:00"
}

// A zone that says where someone lives starts with one of these continents, oceans or countries.
const regions = """
  Africa America Antarctica Arctic Asia Atlantic Australia Europe Indian Pacific
  Brazil Canada Chile Mexico US
  """

test "of all the database's names, a person may have just UTC and those of places in a region" {
  for name in tzdata.names() {
    is_place = regions.words().any(region => name.starts_with("{region}/"))
    refusal = "5: expected a time zone such as Asia/Manila or UTC+8, but found `{name}`"
    expect (name, mistake_after_crossing("person {name} \"Ben\"\nawake daily 06:00-21:00"))
      == (name, if is_place or name == "UTC" { "none" } else { refusal })
  }
}

test "every zone's clock agrees with the database, as far as a night beyond the voyage" {
  // The first voyage has every change from 1973 to 2037, and the second is between two of Europe's.
  (from, to) = each(("1973-01-01", "2038-01-01"), ("2027-03-30", "2027-10-30"))
  start = (notation.parse_date(from) else panic("a bad date")) * day
  end = (notation.parse_date(to) else panic("a bad date")) * day
  for name in tzdata.names() {
    rules = tzdata.load(name) else panic("a listed zone is missing")
    clock = zone_clock(rules, Span { start, end })
    if parse_place(name, Span { start, end }) is some((_, own)) { expect own == clock }

    // An end is refused at the date line only on the ship's clock, since no zone has crossed back.
    expect clock.shifts_during(Span { start, end }).all(shift => shift.days() >= 0)

    // Goes backward, where the program goes forward, and looks at each side of every change.
    var minutes: List<Instant> = [start - 2 * day, end + 2 * day]
    var moment = Moment.from_seconds((end + 2 * day) * 60)
    while rules.previous_change(moment) is some(at) and at.seconds() > (start - 2 * day) * 60 {
      minutes.extend([at.seconds() / 60 - 1, at.seconds() / 60])
      moment = at
    }

    for minute in minutes {
      expect (name, clock.offset_at(minute) * 60)
        == (name, rules.offset_at(Moment.from_seconds(minute * 60)).seconds)
    }
  }
}

test "the sample is a plan, whose repeated and skipped dates cancel out" {
  voyage = parse(sample)
  expect voyage.span.length() == 151 * day + 4 * hour
  expect voyage.relatives.map(each => each.name) == ["Maria", "Ana", "Miguel", "Ate Liza"]
}

test "a plan with one word out of place is read or refused, and never panics" (to: u8, from: u8) {
  text = `
    voyage 2027-01-10 00:00 to 2027-01-16 00:00 "MV" ; ship UTC+12 ; call 20m ;
    clock 2027-01-13 00:00 -24h ; watch mon-fri 22:00-06:00 from 1973-01-01 until 9998-12-31 ;
    signal 2027-01-12 10:00 2nd to 2027-01-14 24:00 ;
    sleep 2027-01-12 10:00 UTC to 2027-01-14 24:00 UTC ;
    person UTC-24 "Ana" ; birthday 02-29 ; awake daily 00:00-24:00
    `
  var words = text.words().list()
  expect mistake_in(words.join(" ").replace(";", "\n")) == "none"

  // The voyage's own dates stay, since a voyage of thousands of years is slow to lay out.
  words[6 + to % (words.size - 6)] = words[from % words.size]
  _ = mistake_in(words.join(" ").replace(";", "\n"))
}

// Has every kind of line, and every word that may be left out.
const every_kind_of_line = `
  voyage 2027-01-10 00:00 UTC to 2027-01-16 00:00 UTC "MV"
  call 20m
  ship UTC+12
  clock 2027-01-13 00:00 -24h
  watch mon-fri 22:00-06:00 from 2027-01-11 until 2027-01-14 "Bridge"
  duty 2027-01-11 10:00 to 2027-01-11 12:00
  sleep daily 08:00-14:00
  signal 2027-01-12 10:00 1st to 2027-01-12 24:00 2nd
  person Asia/Manila "Ana"
  birthday 02-11
  promise 2027-01-11 10:00 UTC to 2027-01-11 10:30 UTC "Ana"
  awake daily 06:00-21:00
  busy sat,sun 09:00-10:00 until 2027-01-14
  `

test "a stray or misspelled word is reported with its line, wherever it is" {
  lines = every_kind_of_line.lines().map(line => Text(line))
  expect mistake_in(lines.join("\n")) == "none"
  for index, line in lines {
    words = line.words().map(word => Text(word))
    for at, word in words {
      for slip in ["x {word}", "{word} x", "x{word}", "{word}x"] {
        var plan = copy lines, slipped = copy words
        slipped[at] = slip
        plan[index] = slipped.join(" ")
        expect (plan[index], mistake_in(plan.join("\n")).cut(':').0) == (plan[index], "{index + 1}")
      }
    }
  }
}

test "names keep the order of their lines, though people are shown by place" {
  voyage = parse(family_plan.with_lines([`person Asia/Manila "Ben"`, "awake daily 06:00-21:00"]))
  expect voyage.names == ["Maria", "Ana", "Liza", "Ben"] and voyage.relatives[2].name == "Ben"
}

test "no line that's pasted twice changes a call without a word" (seed: u64) {
  lived = lived_plan.make_up(seed)
  lines = lived.text.lines()
  for index, line in lines {
    if line.starts_with("clock") {
      refusal = "this change is already made at line {index + 1}"
      expect mistake_in(with_line_replaced(lines, index, "{line}\n{line}"))
        == "{index + 2}: {refusal}"
      expect mistake_in(with_line_replaced(lines, index, "{line}\nsleep daily 01:00-02:00\n{line}"))
        == "{index + 3}: {refusal}"
      continue
    }

    voyage = parse((lines[..index + 1] + lines[index..]).join("\n")) catch _ { continue }
    for person in lived.people {
      windows = calls.windows(voyage, Set.of([person.name]), voyage.shortest_call)
      expect windows.spans.map(span => (span.start, span.end)) == lived.windows([person.name])
    }
  }
}
