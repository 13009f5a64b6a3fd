// Says in words what's at the cursor: the call, or else what's in the way of one.
import extra/tui { Run, Style }
import ./app { App }
import ./birthdays { Occasion }
import ./calls
import ./chart
import ./notation
import ./promises
import ./spans { Instant, Span }
import ./voyage { Period, Place, Promise, Relative, Voyage }
import ./wall_clock { WallClock }
import ./wording

const good = Style { color: :green }
const bad = Style { color: :red }

pub fn headline(app: App) -> Run {
  names = app.chosen_names()
  if names.is_empty() { return Run { text: "Choose who to call." } }
  who = wording.name_list(names)
  if app.windows.span_at(app.cursor) is some(window) {
    var text = "{notation.length_text(window.length())} to call {who}"
    if app.cursor > window.start {
      text.add(", {notation.length_text(window.end - app.cursor)} left")
    }

    return Run { text, style: Style { color: :magenta, bold: true } }
  }

  if calls.next(app.windows.value, app.cursor) is some(next) {
    return Run { text: "Next call in {notation.length_text(next.start - app.cursor)}, with {who}" }
  }

  Run { text: "No {if app.windows.spans.is_empty() { "" } else { "more " }}calls with {who}" }
}

// Returns a line for the ship's clock, and one for each place where someone is chosen.
pub fn clock_lines(app: App) -> List<List<Run>> {
  ship = app.voyage.ship
  var lines: List<List<Run>> = [clock_line(app, "Ship", ship.clock, ship_states(app))]
  for place in app.voyage.places() {
    states = chosen_at(app, place).map(relative => relative_state(relative, app.cursor))
    if not states.is_empty() { lines.push(clock_line(app, place.name, place.clock, states)) }
  }

  lines
}

fn chosen_at(app: App, place: Place) -> List<Relative> {
  place.relatives
    .filter(position => app.chosen.has(app.voyage.relatives[position].name))
    .map(position => app.voyage.relatives[position])
}

fn clock_line(app: App, name: Str, clock: WallClock, states: [Run]) -> List<Run> {
  short_name = tui.truncate(name, chart.name_columns - 1)
  padding = " ".repeat(chart.name_columns - tui.display_width(short_name))
  var line: List<Run> = [Run { text: "{short_name}{padding}", style: Style { bold: true } }]
  if app.windows.span_at(app.cursor) is some(window) {
    line.push(Run { text: wording.window_text(clock, window) })
    return line
  }

  line.push(Run { text: "{wording.instant_text(clock, app.cursor)}  " })
  for index, state in states {
    if index > 0 { line.push(Run { text: ", " }) }
    line.push(state)
  }

  line
}

fn ship_states(app: App) -> List<Run> {
  ship = app.voyage.ship
  own = match ship.duty.period_at(app.cursor) else ship.sleep.period_at(app.cursor) {
    some(period) => Run { text: until_text(app, period), style: bad }
    none => Run { text: "free", style: good }
  }

  signal = match ship.signal.period_at(app.cursor) {
    some(_) => Run { text: "signal", style: good }
    none => Run { text: "no signal", style: bad }
  }

  [own, signal]
}

fn until_text(app: App, period: Period) -> Text {
  "{period.label} until {wording.end_text(app.voyage.ship.clock, app.cursor, period.span.end)}"
}

fn relative_state(relative: Relative, minute: Instant) -> Run {
  if relative.availability.busy.period_at(minute) is some(period) {
    return Run { text: "{relative.name}: {period.label}", style: bad }
  }

  if relative.availability.awake.period_at(minute) is none {
    return Run { text: "{relative.name}: asleep", style: bad }
  }

  Run { text: "{relative.name}: free", style: good }
}

// As in: Sat 27 Mar 16:00, 30m with Maria and Liza.
pub fn promise_text(voyage: Voyage, promise: Promise) -> Text {
  length = notation.length_text(promise.span.length())
  "{wording.instant_text(voyage.ship.clock, promise.span.start)}, {length} with {wording.name_list(promise.people.keys())}"
}

// A promise as it's listed, with the mark that it has on the chart.
pub fn promise_entry(voyage: Voyage, promise: Promise, now: Instant) -> List<Run> {
  text = promise_text(voyage, promise)
  match promises.standing(voyage, promise, now) {
    :good => [Run { text: "✓ ", style: good }, Run { text }]
    :past => [Run { text: "· {text} (past)", style: Style { dim: true } }]
    :broken(minute) => {
      wait = minute - promise.span.start
      when: Text = if wait > 0 { " after {notation.length_text(wait)}" } else { "" }
      why = "Broken{when}: {obstacles(voyage, promise.people, minute).join(", ")}"
      [Run { text: "✗ ", style: bad }, Run { text }, Run { text: "\n  {why}", style: bad }]
    }
  }
}

// Returns all that's in the way of a call in this minute.
fn obstacles(voyage: Voyage, people: Set<Text>, minute: Instant) -> List<Text> {
  if not voyage.span.has(minute) { return ["outside the voyage"] }
  var found = List<Text>()
  if voyage.ship.duty.period_at(minute) is some(duty) { found.push(duty.label) }
  if voyage.ship.sleep.period_at(minute) is some(sleep) { found.push(sleep.label) }
  if voyage.ship.signal.minutes.span_at(minute) is none { found.push("no signal") }
  for relative in voyage.relatives {
    if people.has(relative.name) and relative.availability.free.span_at(minute) is none {
      found.push(relative_state(relative, minute).text)
    }
  }

  found
}

// As in: 1h 30m call, 2d 4h before the day.
pub fn birthday_call_text(occasion: Occasion) -> Text {
  call = occasion.call else return "no call on this voyage"
  day = occasion.day
  when: Text = if call.overlap(day) is not none {
    "on the day"
  } else if call.start < day.start {
    "{gap_text(day.start - call.end)} before the day"
  } else {
    "{gap_text(call.start - day.end)} after the day"
  }

  "{notation.length_text(call.length())} call, {when}"
}

fn gap_text(minutes: Int) -> Text {
  if minutes == 0 { "just" } else { notation.length_text(minutes) }
}
