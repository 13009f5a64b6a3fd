// Stacks the rulers and lanes along one timeline, with their names down the left.
import extra/tui { Frame, Style }
import ./app { App }
import ./lanes
import ./notation
import ./promise_mark { PromiseMark }
import ./promises
import ./rulers
import ./spans { Instant, Minutes, Span }
import ./viewport { Viewport }
import ./wall_clock { WallClock }

pub const name_columns = 15

// `relative` is the position of the one whose lane this is.
pub data Row { name: Text, style: Style = Style {}, timeline: Frame, relative: Size? = none }

// Where the chart is scrolled to, if its rows don't all fit.
pub type Scroll =
  | to_mark
  | up_to_mark  // The mark has come from the relative below.
  | above_mark(hidden_above: Size)

// How many rows there are under the calls.
pub fn promised_rows(app: App) -> Int {
  if app.voyage.promises.is_empty() { 0 } else { 1 }
}

// How many of the rows that scroll can be in view.
fn room_in(app: App, height: Int) -> Int { height - 2 - promised_rows(app) }

// Returns at most `height` rows. The overview, the calls and any promises stay in place. What's
// between them is spaced out if there's room, and scrolls if there isn't.
pub fn rows(
  app: App,
  shown: Viewport,
  now: Instant,
  height: Int,
  scroll: Scroll = :to_mark,
) -> List<Row> {
  require room_in(app, height) >= 1

  var all = groups(app, shown)
  all.insert(0, [overview_row(shown)])
  all.push([calls_row(app, shown)])
  gap = Row { name: "", timeline: lanes.empty(shown, shown.column_of(app.cursor)) }
  spaced = all.join([gap])
  promised = List.filled_by(promised_rows(app), _ => promised_row(app, shown, now))
  height_above = height - promised.size
  if spaced.size <= height_above { return spaced + promised }
  var tight = all.flat_map(group => group)
  if tight.size > height_above {
    hidden_above = scroll.hidden_above(tight[1..], app.marked, room_in(app, height))
    crop(edit tight, hidden_above, height_above)
  }

  tight + promised
}

// Returns where the chart is once it's scrolled up a row, if any is hidden above.
pub fn Scroll.up_a_row(self, app: App, shown: Viewport, height: Int) -> Scroll {
  hidden =
    @hidden_above(groups(app, shown).flat_map(group => group), app.marked, room_in(app, height))
  if hidden > 0 { :above_mark(hidden - 1) } else { self }
}

// Of the rows below the overview, returns how many come before the `room` that are in view.
fn Scroll.hidden_above(self, all: [Row], marked: Size, room: Int) -> Int {
  mark = all.find_where(row => row.relative == marked) else panic("one relative is always marked")
  fewest = max(0, mark + 1 - room)
  match self {
    :to_mark => fewest
    :above_mark(hidden) => min(hidden, fewest)
    :up_to_mark => {
      // Going up by more than `room` would pass over the top of a ruler.
      came_from = all.find_where(row => row.relative == marked + 1) else return fewest
      hidden_before = came_from + 1 - room
      max(fewest, hidden_before - room)
    }
  }
}

fn crop(edit all: List<Row>, hidden_above: Int, height: Int) {
  hidden_below = all.size - height - hidden_above
  all.remove_range(all.size - 1 - hidden_below, all.size - 1)
  all.remove_range(1, 1 + hidden_above)
  if hidden_above > 0 { all[0].name.add(" ↑{hidden_above}") }
  if hidden_below > 0 { all[all.size - 1].name.add(" ↓{hidden_below}") }
}

// Returns a group of rows for each clock: its ruler, and then the lanes that go by it.
fn groups(app: App, shown: Viewport) -> List<List<Row>> {
  cursor = shown.column_of(app.cursor)
  ship = app.voyage.ship
  var aboard = ruler_rows("Ship", ship.clock, app, shown)
  aboard.append([
    Row { name: "  Duty", timeline: lanes.labeled_bars(shown, cursor, ship.duty, :red) },
    Row { name: "  Sleep", timeline: lanes.labeled_bars(shown, cursor, ship.sleep, :blue) },
    Row { name: "  Signal", timeline: lanes.labeled_bars(shown, cursor, ship.signal, :cyan) },
  ])

  var all: List<List<Row>> = [aboard]
  for place in app.voyage.places() {
    people = place.relatives.map(position => relative_row(app, shown, position))
    all.push(ruler_rows(place.name, place.clock, app, shown) + people)
  }

  all
}

fn ruler_rows(name: Str, clock: WallClock, app: App, shown: Viewport) -> List<Row> {
  cursor = shown.column_of(app.cursor)
  offset = notation.offset_text(clock.offset_at(app.cursor))
  var rows: List<Row> = [
    Row { name, style: Style { bold: true }, timeline: rulers.upper(shown, clock) },
    Row {
      name: "  {offset}",
      style: Style { dim: true },
      timeline: rulers.lower(shown, cursor, clock),
    },
  ]

  if not clock.shifts_during(shown.voyage).is_empty() {
    rows.push(Row { name: "  Changes", timeline: rulers.changes(shown, cursor, clock) })
  }

  rows
}

fn relative_row(app: App, shown: Viewport, position: Size) -> Row {
  relative = app.voyage.relatives[position]
  is_chosen = app.chosen.has(relative.name)
  pointer = if position == app.marked { "›" } else { " " }
  key = if position < 9 { "{position + 1}" } else { " " }
  (dot, style) = if is_chosen { ("●", Style { color: :green }) } else { ("○", Style { dim: true }) }
  Row {
    name: "{pointer} {key} {dot} {relative.name}",
    style: Style { dim: not is_chosen },
    timeline: lanes.free_time(shown, shown.column_of(app.cursor), relative.availability, style),
    relative: position,
  }
}

fn overview_row(shown: Viewport) -> Row {
  Row { name: "Voyage", style: Style { dim: true }, timeline: lanes.overview(shown) }
}

fn calls_row(app: App, shown: Viewport) -> Row {
  timeline =
    lanes.bars(shown, shown.column_of(app.cursor), app.windows.value, Style { color: :magenta })
  Row { name: "Calls", style: Style { color: :magenta, bold: true }, timeline }
}

// Where several share a column, a past promise hides no other, and nothing hides a broken one.
fn promised_row(app: App, shown: Viewport, now: Instant) -> Row {
  var marked = List.filled(PromiseMark.all.size, List<Span>())
  for promise in app.voyage.promises {
    if promise.span.overlap(shown.visible()) is none { continue }
    mark = PromiseMark.new(promises.standing(app.voyage.value, promise, now))
    marked[Int(mark)].push(promise.span)
  }

  var timeline = lanes.empty(shown, shown.column_of(app.cursor))
  for mark in PromiseMark.all {
    style = Style { ..mark.style, reverse: mark is :broken }
    lanes.put_marks(edit timeline, shown, Minutes.of(marked[Int(mark)]), mark.glyph, style)
  }

  Row { name: "Promised", style: Style { bold: true }, timeline }
}

pub fn baseline_row(app: App, shown: Viewport) -> Row {
  Row { name: "", timeline: lanes.baseline(shown, shown.column_of(app.cursor)) }
}

pub fn draw(edit frame: Frame, all: [Row]) {
  for line, row in all {
    frame.put(0, line, tui.truncate(row.name, name_columns - 1), row.style)
    frame.put_frame(name_columns, line, row.timeline)
  }
}
