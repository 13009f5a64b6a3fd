// Reads each `person` line of a plan, with the lines under it.
import ./notation
import ./plan_line { Line, Mistake }
import ./plan_times
import ./plan_tracks { read_allowing, read_blocking }
import ./spans { Span }
import ./voyage { Availability, Birthday, Relative }
import ./zones { Coverage }

// Keeps those at one place together, as they're shown under one ruler, and also returns the names
// as they come. `promised` has the plan's `promise` lines.
pub fn read(people: [List<Line>], voyage: Span, promised: [Line]) -> (List<Relative>, Set<Text>) {
  // A promise is sent on its reader's clock, even if it's outside the voyage.
  coverage = with_dates_named(Coverage.new(voyage), promised)
  var relatives = List<Relative>(), names = Set<Text>()
  for lines in people {
    relative = read_relative(lines, voyage, with_dates_named(coverage, lines))
    if not names.add(relative.name) {
      fail lines[0].mistake("there's already a person called {relative.name}")
    }

    neighbor = relatives.find_last_where(other => other.place == relative.place)
    relatives.insert(
      if neighbor is some(position) { position + 1 } else { relatives.size },
      relative,
    )
  }

  if relatives.is_empty() {
    fail Mistake { line: none, message: "the plan has no `person` line" }
  }

  (relatives, names)
}

fn read_relative(lines: [Line], voyage: Span, coverage: Coverage) -> Relative {
  var heading = copy lines[0]
  (place, clock) = heading.read(
    "a time zone such as Asia/Manila or UTC+8",
    word => zones.parse_place(word, coverage),
  )
  name = heading.finish_with_label() else fail heading.expected("a name in quotes")
  if not lines.any(line => line.keyword is :awake) {
    fail heading.mistake("{name} has no `awake` line")
  }

  awake = read_allowing(lines, [:awake], clock, voyage)
  busy = read_blocking(lines, [:busy], clock, voyage)
  birthday = plan_line.single(lines, :birthday).map(line => read_birthday(line))
  Relative { name, place, clock, availability: Availability.new(awake, busy), birthday }
}

// Stretches `coverage` to reach every dated period, since one may start or end outside the voyage.
fn with_dates_named(take coverage: Coverage, lines: [Line]) -> Coverage {
  for line in lines {
    if not plan_times.is_dated(line) { continue }
    for date in line.look_for(notation.parse_date) { coverage.stretch_to(date) }
  }

  coverage
}

fn read_birthday(take line: Line) -> Birthday {
  birthday = line.read("a month and day such as 03-14", notation.parse_birthday)
  line.finish()
  birthday
}
