// Says in words what's at the cursor: the call, or else what's in the way of one.
import extra/tui { Run, Style }
import ./app { App }
import ./calls
import ./chart
import ./notation
import ./spans { Instant }
import ./voyage { Period, Place, Relative }
import ./wall_clock { WallClock }
import ./wording

const good = Style { color: :green }
const bad = Style { color: :red }

pub fn headline(app: App) -> Run {
  names = app.chosen_names()
  if names.is_empty() { return Run { text: "Choose who to call." } }
  who = wording.name_list(names)
  if app.windows.span_at(app.cursor) is some(window) {
    var text = "{notation.length_text(window.length())} to call {who}"
    if app.cursor > window.start {
      text.add(", {notation.length_text(window.end - app.cursor)} left")
    }

    return Run { text, style: Style { color: :magenta, bold: true } }
  }

  if calls.next(app.windows.value, app.cursor) is some(next) {
    return Run { text: "Next call in {notation.length_text(next.start - app.cursor)}, with {who}" }
  }

  Run { text: "No {if app.windows.spans.is_empty() { "" } else { "more " }}calls with {who}" }
}

// Returns a line for the ship's clock, and one for each place where someone is chosen.
pub fn clock_lines(app: App) -> List<List<Run>> {
  ship = app.voyage.ship
  var lines: List<List<Run>> = [clock_line(app, "Ship", ship.clock, ship_states(app))]
  for place in app.voyage.places() {
    states = chosen_at(app, place).map(relative => relative_state(relative, app.cursor))
    if not states.is_empty() { lines.push(clock_line(app, place.name, place.clock, states)) }
  }

  lines
}

fn chosen_at(app: App, place: Place) -> List<Relative> {
  place.relatives
    .filter(position => app.chosen.has(app.voyage.relatives[position].name))
    .map(position => app.voyage.relatives[position])
}

fn clock_line(app: App, name: Str, clock: WallClock, states: [Run]) -> List<Run> {
  short_name = tui.truncate(name, chart.name_columns - 1)
  padding = " ".repeat(chart.name_columns - tui.display_width(short_name))
  var line: List<Run> = [Run { text: "{short_name}{padding}", style: Style { bold: true } }]
  if app.windows.span_at(app.cursor) is some(window) {
    line.push(Run { text: wording.window_text(clock, window) })
    return line
  }

  line.push(Run { text: "{wording.instant_text(clock, app.cursor)}  " })
  for index, state in states {
    if index > 0 { line.push(Run { text: ", " }) }
    line.push(state)
  }

  line
}

fn ship_states(app: App) -> List<Run> {
  ship = app.voyage.ship
  own = match ship.duty.period_at(app.cursor) else ship.sleep.period_at(app.cursor) {
    some(period) => Run { text: until_text(app, period), style: bad }
    none => Run { text: "free", style: good }
  }

  signal = match ship.signal.period_at(app.cursor) {
    some(_) => Run { text: "signal", style: good }
    none => Run { text: "no signal", style: bad }
  }

  [own, signal]
}

fn until_text(app: App, period: Period) -> Text {
  "{period.label} until {wording.end_text(app.voyage.ship.clock, app.cursor, period.span.end)}"
}

fn relative_state(relative: Relative, minute: Instant) -> Run {
  is_free = relative.availability.free.span_at(minute) is not none
  Run { text: wording.relative_text(relative, minute), style: if is_free { good } else { bad } }
}
