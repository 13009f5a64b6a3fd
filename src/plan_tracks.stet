// Reads a plan's lines of one kind, such as all its duties, and lays them out as a Track.
import ./allowed_time { Timetable }
import ./blocked_time
import ./notation
import ./plan_line { Keyword, Line }
import ./plan_times { a_date }
import ./routine { Routine }
import ./spans { Minutes, Span }
import ./voyage { Period, Track }
import ./wall_clock { WallClock }

// One line, as it's written.
type Entry { line: Int, label: Text, times: Times }
type Times = dated(Span) | weekly(Routine)

// One line, in real minutes.
type LaidOut { line: Int, label: Text, spans: List<Span> }

// For duty, sleep or busy time.
pub fn read_blocking(lines: [Line], keywords: [Keyword], clock: WallClock, voyage: Span) -> Track {
  laid_out = read_entries(lines, keywords, clock).map(entry => entry.with_spans(match entry.times {
    :dated(span) => [span]
    :weekly(routine) => blocked_time.turns(routine, clock, voyage)
  }))

  Track.new(labeled_periods(laid_out), lines_outside(laid_out, voyage))
}

// For signal or waking hours, whose routines count as one.
pub fn read_allowing(lines: [Line], keywords: [Keyword], clock: WallClock, voyage: Span) -> Track {
  entries = read_entries(lines, keywords, clock)
  var timetables = Map<Int, Timetable>()
  for entry in entries {
    if entry.times is :weekly(routine) {
      timetables[entry.line] = Timetable.new(routine, clock, voyage)
    }
  }

  allowed = allowed_time.allowed_by_any(timetables.values(), clock, voyage)
  laid_out = entries.map(entry => entry.with_spans(match entry.times {
    :dated(span) => [span]
    :weekly(_) => timetables[entry.line].turns
  }))

  // A routine with no minute of its own may still join two others.
  outside = lines_outside(laid_out, voyage).filter(line => {
    timetable = timetables.get(line) else return true
    not timetable.has_share_of(allowed, clock)
  })

  Track.new(with_joins(labeled_periods(laid_out), allowed), outside)
}

fn read_entries(lines: [Line], keywords: [Keyword], clock: WallClock) -> List<Entry> {
  var entries = List<Entry>()
  for line in lines {
    if keywords.has(line.keyword) { entries.push(read_entry(line, clock)) }
  }

  entries
}

fn read_entry(take line: Line, clock: WallClock) -> Entry {
  times: Times = if plan_times.is_dated(line) {
    :dated(plan_times.read_dated_span(edit line, clock))
  } else {
    :weekly(read_routine(edit line))
  }

  Entry { line: line.number, label: line.finish_with_label() else line.keyword.name, times }
}

fn read_routine(edit line: Line) -> Routine {
  weekdays = line.read("days such as daily or mon-fri,sun, or {a_date}", notation.parse_weekdays)
  hours = line.read("hours such as 22:00-06:00 or 00:00-24:00", notation.parse_hours)
  first_day = if line.skip("from") { some(line.read(a_date, notation.parse_date)) } else { none }
  last_day = if line.skip("until") { some(line.read(a_date, notation.parse_date)) } else { none }
  if first_day is some(first) and last_day is some(last) and last < first {
    fail line.mistake("the `until` date is before the `from` date")
  }

  Routine { weekdays, hours, first_day, last_day }
}

fn Entry.with_spans(self, take spans: List<Span>) -> LaidOut {
  LaidOut { line: @line, label: @label, spans }
}

fn labeled_periods(laid_out: [LaidOut]) -> List<Period> {
  var periods = List<Period>()
  periods.reserve(laid_out.sum(each => each.spans.size))
  for each in laid_out {
    for span in each.spans { periods.push(Period { span, label: each.label }) }
  }

  periods
}

// Adds the minutes of `allowed` that no period has. They're the repeated times at which one turn
// runs into the next, so they belong to neither, and have no label.
fn with_joins(take periods: List<Period>, allowed: Minutes) -> List<Period> {
  joins = allowed.without(Minutes.of(periods.map(period => period.span)))
  periods.append(joins.spans.map(span => Period { span, label: "" }))
  periods
}

// Returns the numbers of the lines that have no minute in the voyage.
fn lines_outside(laid_out: [LaidOut], voyage: Span) -> List<Int> {
  laid_out.filter_map(each => {
    if each.spans.all(span => span.overlap(voyage) is none) { some(each.line) } else { none }
  })
}
