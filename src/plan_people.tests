import ./crossing_plan { ana, crossing, crossing_with, mistake_after_crossing, shown }
import ./family_plan
import ./lived_plan
import ./mistakes { mistake_in }
import ./plan
import ./times { utc_text }
import ./wall_clock { day }

test "mistakes about people are reported with their line" {
  expect mistake_in(crossing) == "0: the plan has no `person` line"
  for (lines, message) in [
    ("awake daily 06:00-21:00", "5: `awake` belongs under a `person` line"),
    ("{ana}\nsleep daily 21:00-06:00", "7: `sleep` is about the ship"),
    (ana, "7: there's already a person called Ana"),
    (`person Asia/Manilla "Ben"`, "5: expected a time zone"),
    ("person UTC+8", "5: expected a name in quotes, but found nothing"),
    (`person UTC+8 "Ben"`, "5: Ben has no `awake` line"),
    ("{ana}\nbirthday 14-03", "7: expected a month and day"),
    ("{ana}\nbirthday 03-14\nbirthday 03-15", "8: there's already a `birthday` line, at line 7"),
  ] {
    expect mistake_after_crossing(lines).starts_with(message)
  }
}

test "people at one place are kept together" {
  voyage = crossing_with(`
    person Asia/Manila "Ben"
      awake daily 06:00-21:00
    person UTC "Liza"
      awake daily 06:00-21:00
    `)
  expect voyage.relatives.map(each => each.name) == ["Ben", "Ana", "Liza"]
}

test "names keep the order of their lines, though people are shown by place" {
  voyage =
    plan.parse(family_plan.with_lines([`person Asia/Manila "Ben"`, "awake daily 06:00-21:00"]))
  expect voyage.names == ["Maria", "Ana", "Liza", "Ben"] and voyage.relatives[2].name == "Ben"
}

test "a relative's routine follows summer time" {
  voyage = plan.parse("""
    voyage 2027-03-27 00:00 to 2027-03-29 00:00
    ship UTC
    person Europe/London "Liza"
      awake daily 07:00-23:00
      busy sat 20:00-08:00 "Night shift"
    """)
  availability = voyage.relatives[0].availability
  expect shown(availability.awake) == ["awake 03-27 07:00 960m", "awake 03-28 06:00 960m"]
  expect shown(availability.busy) == ["Night shift 03-27 20:00 660m"]
}

test "a relative's dated time follows summer time, even if it's outside the voyage" {
  liza = "{crossing}\nperson Europe/London \"Liza\"\nawake daily 07:00-23:00"
  voyage = plan.parse("{liza}\nbusy 2026-10-25 01:30 2nd to 2027-07-01 09:00")
  span = voyage.relatives[0].availability.busy.periods[0].span
  expect (utc_text(span.start), utc_text(span.end)) == ("10-25 01:30", "07-01 08:00")
}

test "what a relative's dated lines mean doesn't depend on when the voyage is" (seed: u64) {
  lived = lived_plan.make_up(seed)
  rest = lived.text.lines().filter(line => not line.starts_with("voyage")).join("\n")
  year = each(2025, 2030)
  moved = plan.parse("voyage {year}-07-01 00:00 UTC to {year}-07-02 00:00 UTC\n{rest}")
  for at, relative in plan.parse(lived.text).relatives {
    (near, far) = (relative.availability, moved.relatives[at].availability)
    for (one, other) in [(near.awake, far.awake), (near.busy, far.busy)] {
      // Routines are laid out only during the voyage, so what's left in 2027 is dated.
      left = other.periods.filter(
        period => (period.span.start - lived_plan.minute_of(0)).abs() < 30 * day
      )
      expect left.all(period => one.periods.has(period))
    }
  }
}
