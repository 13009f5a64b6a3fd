// Stacks the rulers and lanes along one timeline, with their names down the left.
import extra/tui { Frame, Style }
import ./app { App }
import ./lanes
import ./notation
import ./rulers
import ./viewport { Viewport }
import ./voyage { Relative }
import ./wall_clock { WallClock }

pub const name_columns = 15

pub data Row { name: Text, style: Style = Style {}, timeline: Frame }

// Returns a group of rows for each clock: its ruler, and then the lanes that go by it.
pub fn groups(app: App, shown: Viewport) -> List<List<Row>> {
  cursor = shown.column_of(app.cursor)
  ship = app.voyage.ship
  var aboard = ruler_rows("Ship", ship.clock, app, shown)
  aboard.append([
    Row { name: "  Duty", timeline: lanes.labeled_bars(shown, cursor, ship.duty, :red) },
    Row { name: "  Sleep", timeline: lanes.labeled_bars(shown, cursor, ship.sleep, :blue) },
    Row { name: "  Signal", timeline: lanes.labeled_bars(shown, cursor, ship.signal, :cyan) },
  ])

  var all: List<List<Row>> = [aboard]
  for place in app.voyage.places() {
    people =
      place.relatives.map(position => relative_row(app.voyage.relatives[position], shown, cursor))
    all.push(ruler_rows(place.name, place.clock, app, shown) + people)
  }

  all
}

fn ruler_rows(name: Str, clock: WallClock, app: App, shown: Viewport) -> List<Row> {
  cursor = shown.column_of(app.cursor)
  offset = notation.offset_text(clock.offset_at(app.cursor))
  var rows: List<Row> = [
    Row { name, style: Style { bold: true }, timeline: rulers.upper(shown, clock) },
    Row {
      name: "  {offset}",
      style: Style { dim: true },
      timeline: rulers.lower(shown, cursor, clock),
    },
  ]

  if not clock.shifts_during(shown.voyage).is_empty() {
    rows.push(Row { name: "  Changes", timeline: rulers.changes(shown, cursor, clock) })
  }

  rows
}

fn relative_row(relative: Relative, shown: Viewport, cursor: Int) -> Row {
  Row {
    name: "  {relative.name}",
    timeline: lanes.free_time(shown, cursor, relative.availability, :green),
  }
}

pub fn overview_row(shown: Viewport) -> Row {
  Row { name: "Voyage", style: Style { dim: true }, timeline: lanes.overview(shown) }
}

pub fn calls_row(app: App, shown: Viewport) -> Row {
  timeline = lanes.bars(shown, shown.column_of(app.cursor), app.windows.value, :magenta)
  Row { name: "Calls", style: Style { color: :magenta, bold: true }, timeline }
}

pub fn draw(edit frame: Frame, all: [Row]) {
  for line, row in all {
    frame.put(0, line, tui.truncate(row.name, name_columns - 1), row.style)
    frame.put_frame(name_columns, line, row.timeline)
  }
}
