// Reads made-up plans, and compares what the program makes of them with what was lived.
import zone
import ./app { App }
import ./birthdays
import ./calls
import ./chart { Row }
import ./details
import ./lived_plan { LivedPlan, Sight, minute_of, shown_at, tick_minutes }
import ./plan
import ./rulers
import ./spans { Minutes }
import ./viewport { Viewport }
import ./voyage { Relative, Voyage }
import ./wall_clock { WallClock }

fn pairs(minutes: Minutes) -> List<(Int, Int)> { minutes.spans.map(span => (span.start, span.end)) }

fn named(voyage: Voyage, name: Str) -> Relative {
  voyage.relatives.first_where(relative => relative.name == name) else panic("{name} is missing")
}

const companies: List<List<Text>> = [
  [],
  ["Ana"],
  ["Ben"],
  ["Cora"],
  ["Ana", "Ben"],
  ["Ben", "Cora"],
  ["Ana", "Ben", "Cora"],
]

fn check_periods_and_windows(lived: LivedPlan) {
  voyage = plan.parse(lived.text)
  expect (voyage.span.start, voyage.span.end) == (minute_of(lived.start), minute_of(lived.end))

  // Each track is compared too, since a wrong minute in one is often hidden by another.
  during = Minutes.of([voyage.span])
  ship = voyage.ship
  expect pairs(ship.duty.minutes.shared_with(during)) == lived.runs(tick => lived.duty[tick])
  expect pairs(ship.sleep.minutes.shared_with(during)) == lived.runs(tick => lived.sleep[tick])
  expect pairs(ship.signal.minutes.shared_with(during)) == lived.runs(tick => lived.signal[tick])
  for person in lived.people {
    own = named(voyage, person.name).availability
    expect pairs(own.awake.minutes.shared_with(during)) == lived.runs(tick => person.awake[tick])
    expect pairs(own.busy.minutes.shared_with(during)) == lived.runs(tick => person.busy[tick])
  }

  for names in companies {
    expect pairs(calls.windows(voyage, Set.of(names), voyage.shortest_call)) == lived.windows(names)
  }
}

test "a plan's periods and windows are those that are lived" (seed: u64) {
  check_periods_and_windows(lived_plan.make_up(seed))
}

// A quick run may give the test above only a few seeds.
test "fifty plans that use all that a plan can say have the periods and windows that are lived" {
  plans = List.filled_by(50, seed => lived_plan.make_up(u64(seed)))
  for lived in plans { check_periods_and_windows(lived) }
  for word in [
    " from ", " until ", " 1st", " 2nd", " UTC", " 24:00", "-24:00", "-1440m", "+1440m",
  ] {
    expect plans.any(lived => lived.text.contains(word))
  }

  expect plans.count(lived => not lived.windows(["Ana", "Ben", "Cora"]).is_empty()) > 25
}

type Position = Int where 0 <= it < 3
type Action = toggle(Position) | longer | shorter | next | previous | birthday(Position) | reload

test "the viewer goes to the calls that are lived" (seed: u64, actions: [Action; 12]) {
  var lived = lived_plan.make_up(seed)
  var app = App.new(plan.parse(lived.text), 0)
  var names = app.chosen_names(), cursor = minute_of(lived.start)
  for action in actions {
    match action {
      :toggle(position) => {
        name = copy app.voyage.relatives[position].name
        app.toggle(position)
        if names.find(name) is some(at) { _ = names.remove(at) } else { names.push(name) }
      }
      :longer => {
        app.ask_for_longer_calls()
        lived.shortest += 5
      }
      :shorter => {
        app.ask_for_shorter_calls()
        if lived.shortest > 5 { lived.shortest -= 5 }
      }
      :next => {
        app.go_to_next_call()
        cursor = lived.windows(names).first_where(window => window.0 > cursor)?.0 else cursor
      }
      :previous => {
        app.go_to_previous_call()
        cursor = lived.windows(names).last_where(window => window.1 <= cursor)?.0 else cursor
      }
      :birthday(position) => {
        person = lived.people[position]
        listed = birthdays.occasions(app.voyage.value, app.chosen, app.shortest_call)
        expect listed.map(each => each.day.start).is_sorted()
        theirs = listed.filter(each => each.name == person.name)
        expect theirs.size == lived.runs(tick => person.birthday[tick]).size
        occasion = theirs.first() else continue
        app.go_to_birthday_call(occasion)
        if lived.birthday_call(person, names + [person.name]) is some(minute) {
          names.push_unique(person.name)
          cursor = minute
        }
      }
      :reload => {
        lived = lived_plan.make_up(seed +% u64(cursor))
        app.replace_voyage(plan.parse(lived.text))
        cursor = cursor.clamp(minute_of(lived.start), minute_of(lived.end) - 1)
      }
    }

    expect app.chosen_names().sorted() == names.sorted()
    expect pairs(app.windows.value) == lived.windows(names) and app.cursor == cursor
  }
}

// Returns the ticks whose cells in this row are drawn, with a column for each tick of the voyage.
fn drawn_ticks(
  lived: LivedPlan,
  rows: [Row],
  name: Str,
  is_drawn: fn(Char) -> Bool,
) -> List<(Int, Int)> {
  row = rows.first_where(each => each.name.ends_with(name)) else panic("there's no row for {name}")
  cells = row.timeline.text().char_list()
  lived.runs(tick => is_drawn(cells.get(tick - lived.start) else ' '))
}

// A label is drawn over its bar.
fn is_bar(cell: Char) -> Bool { cell is not ' ' | '│' }

test "each lane draws its own minutes, and so does the row of calls" (
  seed: u64,
  toggled: Position,
) {
  lived = lived_plan.make_up(seed)
  var app = App.new(plan.parse(lived.text), 0)
  app.toggle(toggled)
  span = app.voyage.span
  shown = Viewport {
    voyage: span,
    start: span.start,
    step: tick_minutes,
    columns: lived.end - lived.start,
  }

  rows = chart.rows(app, shown, 0, 50)
  expect drawn_ticks(lived, rows, "Calls", is_bar) == lived.windows(app.chosen_names())
  expect drawn_ticks(lived, rows, "Duty", is_bar) == lived.runs(tick => lived.duty[tick])
  expect drawn_ticks(lived, rows, "Sleep", is_bar) == lived.runs(tick => lived.sleep[tick])
  expect drawn_ticks(lived, rows, "Signal", is_bar) == lived.runs(tick => lived.signal[tick])
  for person in lived.people {
    name = "{if app.chosen.has(person.name) { "●" } else { "○" }} {person.name}"
    expect drawn_ticks(lived, rows, name, cell => cell == '█')
      == lived.runs(tick => person.awake[tick] and not person.busy[tick])
    expect drawn_ticks(lived, rows, name, cell => is_bar(cell) and cell != '█')
      == lived.runs(tick => person.busy[tick])
  }
}

// Reads a row of dates or months as a person would: a column goes by the nearest tick on its left.
// A tick needn't have a name, unless there's room for one before the next.
fn check_names(log: [Sight], shown: Viewport, row: Str, pattern: Str) {
  var column = 0
  for index, part in row.pad_end(shown.columns).split_text("▏").list() {
    width = part.char_count() + min(index, 1)
    name = part.trim()
    for under in column..column + width {
      span = shown.minutes_in(under) else continue
      face = log[(span.end - 1 - minute_of(0)) / tick_minutes].face
      lived_name = zone.format(pattern, Moment.from_seconds(minute_of(face) * 60))
      has_room = index > 0 and width > lived_name.size
      if has_room or not name.is_empty() { expect (row, name) == (row, lived_name) }
    }

    column += width
  }
}

// Where only some days are marked, a tick's number has to be lived in the tick's own column.
fn check_marked_days(log: [Sight], shown: Viewport, row: Str) {
  parts = row.split_text("▏").list()
  var column = parts[0].char_count()
  for part in parts[1..] {
    span = shown.minutes_in(column) else panic("a tick is outside the voyage")
    ticks =
      log[(span.start - minute_of(0)) / tick_minutes..(span.end - minute_of(0)) / tick_minutes]
    days = ticks.map(sight => zone.format("%-d", Moment.from_seconds(minute_of(sight.face) * 60)))
    if not part.is_blank() {
      expect (row, part, days.has(part.trim())) == (row, part, true)
    }

    column += part.char_count() + 1
  }
}

fn check_rulers(lived: LivedPlan) {
  voyage = plan.parse(lived.text)
  var clocks: List<(WallClock, List<Sight>)> = [(voyage.ship.clock, lived.log)]
  for person in lived.people { clocks.push((named(voyage, person.name).clock, person.log)) }
  for step in [30, 60, 90, 120, 180, 240, 360, 480, 720, 1440, 3345] {
    span = voyage.span
    shown = Viewport {
      voyage: span,
      start: span.start,
      step,
      columns: span.length().ceil_div(step),
    }

    for (clock, log) in clocks {
      upper = rulers.upper(shown, clock).text()
      check_names(log, shown, upper, if step <= 120 { "%a %-d %b" } else { "%b %Y" })
      if step <= 120 { continue }

      // The lower half then has the days.
      lower = rulers.lower(shown, -1, clock).text()
      if step > 360 {
        check_marked_days(log, shown, lower)
      } else {
        check_names(log, shown, lower, if step == 180 { "%a %-d" } else { "%-d" })
      }
    }
  }
}

test "a ruler gives each column the date that's lived in it" (seed: u64) {
  check_rulers(lived_plan.make_up(seed))
}

// A quick run may give the test above only a few seeds.
test "the rulers of twenty plans give each column the date that's lived in it" {
  for seed in 0..20 { check_rulers(lived_plan.make_up(u64(seed))) }
}

fn length_text(minutes: Int) -> Text {
  parts = ["{minutes / 1440}d", "{minutes / 60 % 24}h", "{minutes % 60}m"]
  parts.filter(part => not part.starts_with("0")).join(" ")
}

test "the words at the cursor offer a call only in a window, with its real length" (
  seed: u64,
  position: Position,
) {
  lived = lived_plan.make_up(seed)
  person = lived.people[position]
  var app = App.new(plan.parse(lived.text), 0)
  for at, relative in copy app.voyage.relatives {
    if app.chosen.has(relative.name) != (relative.name == person.name) { app.toggle(at) }
  }

  windows = lived.windows([person.name])
  for tick in lived.start..lived.end by 7 {
    now = minute_of(tick)
    app.move_to(now)
    headline = details.headline(app).text
    [aboard, at_home] = details.clock_lines(app)
        .map(line => line[1..].map(run => run.text).join(""))
      else panic("there should be a line for each of two clocks")
    coming = windows.first_where(window => window.1 > now)
    if coming is some((start, end)) and start <= now {
      left: Text = if start < now { ", {length_text(end - now)} left" } else { "" }
      expect headline == "{length_text(end - start)} to call {person.name}{left}"
      for (line, log) in [(aboard, lived.log), (at_home, person.log)] {
        (from, to) = line.cut_text(" to ")
        expect from == shown_at(log, start)
        expect (to else "").contains(shown_at(log, end).words().get(3) else "a time")
      }
    } else {
      expect headline == match coming {
        some((start, _)) => "Next call in {length_text(start - now)}, with {person.name}"
        none => "No {if windows.is_empty() { "" } else { "more " }}calls with {person.name}"
      }

      expect aboard.starts_with("{shown_at(lived.log, now)}  ")
      expect aboard.contains("free") == not (lived.duty[tick] or lived.sleep[tick])
      expect aboard.ends_with("no signal") == not lived.signal[tick]
      state = if person.busy[tick] {
        "busy"
      } else if person.awake[tick] {
        "free"
      } else {
        "asleep"
      }

      expect at_home == "{shown_at(person.log, now)}  {person.name}: {state}"
    }
  }
}
