import time
import ./crossing_plan { mistake_after_crossing }
import ./plan
import ./times { utc_text }

// Returns when someone in `place` gets up at 07:00, in UTC, on each of the two days from `date`.
fn rising_times(place: Str, date: Str) -> Text {
  first = time.Date.parse(date) else panic("a bad date")
  voyage = plan.parse("""
    voyage {first} 00:00 to {first.plus_days(2) else panic("too late")} 00:00
    ship UTC
    person {place} "Liza"
      awake daily 07:00-08:00
    """)
  voyage.relatives[0].availability.awake.periods
    .map(period => utc_text(period.span.start))
    .join(" ")
}

test rising_times {
  "Asia/Kolkata", "2027-01-04"        => "01-04 01:30 01-05 01:30"
  "Asia/Kathmandu", "2027-01-04"      => "01-04 01:15 01-05 01:15"
  "UTC-3:30", "2027-01-04"            => "01-04 10:30 01-05 10:30"
  "America/St_Johns", "2027-03-13"    => "03-13 10:30 03-14 09:30"
  "Australia/Lord_Howe", "2027-04-02" => "04-02 20:00 04-03 20:30"
  "Pacific/Apia", "2011-12-29"        => "12-29 17:00 12-30 17:00"
}

// A zone that says where someone lives starts with one of these continents, oceans or countries.
const regions = """
  Africa America Antarctica Arctic Asia Atlantic Australia Europe Indian Pacific
  Brazil Canada Chile Mexico US
  """

test "of all the database's names, a person may have just UTC and those of places in a region" {
  for name in tzdata.names() {
    is_place = regions.words().any(region => name.starts_with("{region}/"))
    refusal = "5: expected a time zone such as Asia/Manila or UTC+8, but found `{name}`"
    expect (name, mistake_after_crossing("person {name} \"Ben\"\nawake daily 06:00-21:00"))
      == (name, if is_place or name == "UTC" { "none" } else { refusal })
  }
}

test "every zone's clock agrees with the database, as far as a night beyond the voyage" {
  // The first voyage has every change from 1973 to 2037, and the second is between two of Europe's.
  (from, to) = each(("1973-01-01", "2038-01-01"), ("2027-03-30", "2027-10-30"))
  start = (notation.parse_date(from) else panic("a bad date")) * day
  end = (notation.parse_date(to) else panic("a bad date")) * day
  for name in tzdata.names() {
    rules = tzdata.load(name) else panic("a listed zone is missing")
    clock = zone_clock(rules, Coverage { start, end })
    if parse_place(name, Coverage { start, end }) is some((_, own)) { expect own == clock }

    // An end is refused at the date line only on the ship's clock, since no zone has crossed back.
    expect clock.shifts_during(Span { start, end }).all(shift => shift.days() >= 0)

    // Goes backward, where the program goes forward, and looks at each side of every change.
    var minutes: List<Instant> = [start - 2 * day, end + 2 * day]
    var moment = Moment.from_seconds((end + 2 * day) * 60)
    while rules.previous_change(moment) is some(at) and at.seconds() > (start - 2 * day) * 60 {
      minutes.extend([at.seconds() / 60 - 1, at.seconds() / 60])
      moment = at
    }

    for minute in minutes {
      expect (name, clock.offset_at(minute) * 60)
        == (name, rules.offset_at(Moment.from_seconds(minute * 60)).seconds)
    }
  }
}
