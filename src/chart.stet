// Stacks the lanes along one timeline, with their names down the left.
import extra/tui { Frame, Style }
import ./app { App }
import ./lanes
import ./viewport { Viewport }
import ./voyage { Relative }

pub const name_columns = 15

pub data Row { name: Text, style: Style = Style {}, timeline: Frame }

pub fn rows(app: App, shown: Viewport) -> List<Row> {
  cursor = shown.column_of(app.cursor)
  ship = app.voyage.ship
  var all: List<Row> = [
    Row { name: "  Duty", timeline: lanes.labeled_bars(shown, cursor, ship.duty, :red) },
    Row { name: "  Sleep", timeline: lanes.labeled_bars(shown, cursor, ship.sleep, :blue) },
    Row { name: "  Signal", timeline: lanes.labeled_bars(shown, cursor, ship.signal, :cyan) },
  ]
  for relative in app.voyage.relatives { all.push(relative_row(relative, shown, cursor)) }
  all
}

fn relative_row(relative: Relative, shown: Viewport, cursor: Int) -> Row {
  Row {
    name: "  {relative.name}",
    timeline: lanes.free_time(shown, cursor, relative.availability, :green),
  }
}

pub fn overview_row(shown: Viewport) -> Row {
  Row { name: "Voyage", style: Style { dim: true }, timeline: lanes.overview(shown) }
}

pub fn calls_row(app: App, shown: Viewport) -> Row {
  timeline = lanes.bars(shown, shown.column_of(app.cursor), app.windows.value, :magenta)
  Row { name: "Calls", style: Style { color: :magenta, bold: true }, timeline }
}

pub fn draw(edit frame: Frame, all: [Row]) {
  for line, row in all {
    frame.put(0, line, tui.truncate(row.name, name_columns - 1), row.style)
    frame.put_frame(name_columns, line, row.timeline)
  }
}
