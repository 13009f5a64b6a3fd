// Which real minutes each column of the screen stands for. Every column has the same number of
// them, whatever any clock does.
import ./spans { Instant, Span }
import ./wall_clock { day, hour }

// `minutes` is the least that a screen shows.
pub table Zoom | minutes: Int? {
  one_hour     | hour
  evening      | 5 * hour
  half_day     | 12 * hour
  one_day      | day
  three_days   | 3 * day
  week         | 7 * day
  fortnight    | 14 * day
  month        | 30 * day
  whole_voyage | none
}

// Leaves out any level that would show all of a short voyage, and so look the same as the last.
fn levels(voyage: Span) -> List<Zoom> {
  Zoom.all.filter(
    zoom => zoom.minutes is none or zoom.minutes is some(minutes) and minutes < voyage.length()
  )
}

pub fn Zoom.closer(self, voyage: Span) -> Zoom {
  levels(voyage).last_where(zoom => Int(zoom) < Int(self)) else self
}

pub fn Zoom.wider(self, voyage: Span) -> Zoom {
  levels(voyage).first_where(zoom => Int(zoom) > Int(self)) else self
}

// Columns of these lengths start at round times. None is more than twice the one before, so each
// level of zoom gets a different one.
const round_steps = [1, 2, 3, 5, 10, 15, 20, 30, 60, 90, 120, 180, 240, 360, 480, 720, 1440]

pub type Positive = Int where it > 0

// Each column has `step` minutes. The first and last may hang over the ends of the voyage.
pub data Viewport { voyage: Span, start: Instant, step: Positive, columns: Positive }

// Puts the cursor in the middle, unless the voyage would end short of either edge.
pub fn Viewport.new(voyage: Span, cursor: Instant, zoom: Zoom, columns: Positive) -> Viewport {
  require voyage.has(cursor)

  // The cursor is always on the screen, and the widest zoom shows the whole voyage.
  claim result.start <= cursor < result.start + result.step * columns
  claim if zoom is :whole_voyage {
    result.start == voyage.start and result.start + result.step * columns >= voyage.end
  }

  whole = Viewport { voyage, start: voyage.start, step: voyage.length().ceil_div(columns), columns }
  needed = (zoom.minutes else return whole).ceil_div(columns)
  step = round_steps.first_where(each => each >= needed) else needed
  if step >= whole.step { return whole }
  Viewport { voyage, start: centered_start(voyage, cursor, step, columns), step, columns }
}

// Returns a multiple of `step`, so that scrolling moves the picture by whole columns.
fn centered_start(voyage: Span, cursor: Instant, step: Positive, columns: Positive) -> Instant {
  require voyage.has(cursor)
  claim result <= cursor < result + step * columns

  here = cursor.floor_div(step)
  earliest = voyage.start.floor_div(step)
  latest = (voyage.end - 1).floor_div(step) - columns + 1
  first = max(earliest, min(here - columns / 2, latest))
  first * step
}

pub fn Viewport.column_of(self, minute: Instant) -> Int { (minute - @start).floor_div(@step) }

pub fn Viewport.column_start(self, column: Int) -> Instant { @start + column * @step }

// Returns the column's minutes, or none if it's past the end of the voyage.
pub fn Viewport.minutes_in(self, column: Int) -> Span? {
  Span { start: @column_start(column), end: @column_start(column + 1) }.overlap(@voyage)
}

pub fn Viewport.visible(self) -> Span {
  Span { start: max(@start, @voyage.start), end: min(@column_start(@columns), @voyage.end) }
}
