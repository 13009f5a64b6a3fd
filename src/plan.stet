// Reads a plan, and lays it out as a Voyage. README.md describes the format.
import tzdata
import zone
import ./notation
import ./plan_clock
import ./plan_line { Line, Mistake, required, single }
import ./plan_promises
import ./plan_times { a_date, is_dated, read_date_and_time, read_dated_span }
import ./plan_tracks { read_allowing, read_blocking }
import ./spans { Instant, Minutes, Span }
import ./voyage { Availability, Birthday, Period, Promise, Relative, Ship, Track, Voyage }
import ./wall_clock { Change, Reading, WallClock, day }

pub const sample: Str = embed "sample.txt"

const usual_shortest_call = 15

pub fn parse(plan: Str) -> Voyage {
  (lines, people, promised) = sections(plan_line.split(plan))
  clock = plan_clock.read(lines)
  (title, span) = read_voyage(required(lines, :voyage), clock)
  shortest_call = single(lines, :call).map(line => read_call(line)) else usual_shortest_call
  ship = Ship {
    clock,
    clock_lines_outside: plan_clock.lines_outside(lines, clock, span),
    duty: read_blocking(lines, [:watch, :duty], clock, span),
    sleep: read_blocking(lines, [:sleep], clock, span),
    signal: read_allowing(lines, [:signal], clock, span),
  }

  (relatives, names) = read_relatives(people, span, with_dates_named(span, promised))
  Voyage {
    title,
    span,
    shortest_call,
    ship,
    relatives,
    promises: plan_promises.read(promised, names),
    names: names.keys(),
  }
}

// Returns the ship's lines, each person's, which start with the `person` line, and the promises.
fn sections(lines: [Line]) -> (List<Line>, List<List<Line>>, List<Line>) {
  var aboard = List<Line>(), people = List<List<Line>>(), promised = List<Line>()
  for line in lines {
    match line.keyword {
      :promise => promised.push(line)
      :person => people.push([line])
      :birthday | :awake | :busy => {
        edit person = people.last()
          else fail line.mistake("`{line.keyword.name}` belongs under a `person` line")
        person.push(line)
      }
      :voyage | :ship | :clock | :call | :watch | :duty | :sleep | :signal => {
        // Otherwise a `sleep` line that was meant for a child would put the seafarer to bed.
        if not people.is_empty() {
          fail line.mistake(
            "`{line.keyword.name}` is about the ship, so it belongs above the first `person` line"
          )
        }

        aboard.push(line)
      }
    }
  }

  (aboard, people, promised)
}

fn read_voyage(take line: Line, clock: WallClock) -> (Text, Span) {
  span = read_dated_span(edit line, clock)
  (line.finish_with_label() else "Voyage", span)
}

fn read_call(take line: Line) -> Int {
  length = line.read("a length such as 20m or 1h30m", notation.parse_length)
  line.finish()
  length
}

// Keeps those at one place together, as they're shown under one ruler, and also returns the names
// as they come. Each clock has to be right during `sent`, since a promise is sent on it even if
// it's outside the voyage.
fn read_relatives(people: [List<Line>], whole: Span, sent: Span) -> (List<Relative>, Set<Text>) {
  var relatives = List<Relative>(), names = Set<Text>()
  for lines in people {
    relative = read_relative(lines, whole, sent)
    if not names.add(relative.name) {
      fail lines[0].mistake("there's already a person called {relative.name}")
    }

    neighbor = relatives.find_last_where(other => other.place == relative.place)
    relatives.insert(
      if neighbor is some(position) { position + 1 } else { relatives.size },
      relative,
    )
  }

  if relatives.is_empty() {
    fail Mistake { line: none, message: "the plan has no `person` line" }
  }

  (relatives, names)
}

fn read_relative(lines: [Line], whole: Span, sent: Span) -> Relative {
  var heading = copy lines[0]
  needed = with_dates_named(sent, lines)
  (place, clock) =
    heading.read("a time zone such as Asia/Manila or UTC+8", word => parse_place(word, needed))
  name = heading.finish_with_label() else fail heading.expected("a name in quotes")
  if not lines.any(line => line.keyword is :awake) {
    fail heading.mistake("{name} has no `awake` line")
  }

  awake = read_allowing(lines, [:awake], clock, whole)
  busy = read_blocking(lines, [:busy], clock, whole)
  birthday = single(lines, :birthday).map(line => read_birthday(line))
  Relative { name, place, clock, availability: Availability.new(awake, busy), birthday }
}

// Stretches the voyage to reach every dated period, since one may start or end outside it.
fn with_dates_named(whole: Span, lines: [Line]) -> Span {
  var start = whole.start, end = whole.end
  for line in lines {
    if not is_dated(line) { continue }
    for date in line.look_for(notation.parse_date) {
      (start, end) = (min(start, date * day), max(end, date * day))
    }
  }

  Span { start, end }
}

fn read_birthday(take line: Line) -> Birthday {
  birthday = line.read("a month and day such as 03-14", notation.parse_birthday)
  line.finish()
  birthday
}

fn parse_place(word: Str, needed: Span) -> (Text, WallClock)? {
  if notation.parse_offset(word) is some(offset) {
    return (notation.offset_text(offset), WallClock.new(offset))
  }

  // A name such as EST has no summer time, and Etc/GMT+8 is eight hours behind UTC.
  if not word.has('/') or word.starts_with("Etc/") { return none }
  (word, zone_clock(try tzdata.load(word), needed))
}

// The clock is right during `needed`, and for any day or night that overlaps either end of it.
fn zone_clock(rules: zone.Zone, needed: Span) -> WallClock {
  margin = 3 * day
  var moment = Moment.from_seconds((needed.start - margin) * 60)
  var clock = WallClock.new(rules.offset_at(moment).seconds / 60)
  while rules.next_change(moment) is some(next) and next.seconds() / 60 < needed.end + margin {
    moment = next
    change = Change { at: next.seconds() / 60, offset: rules.offset_at(next).seconds / 60 }

    // A zone may change only its name.
    if change.offset != clock.offset_at(change.at) { clock.add_change(change) }
  }

  clock
}
