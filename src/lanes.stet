// Draws sets of minutes as bars, one row each.
import extra/tui { Color, Frame, Style }
import ./spans { Minutes }
import ./viewport { Viewport }
import ./voyage { Availability, Track }

// A label is cut short only if this much of it is left.
const shortest_cut_label = 7

const partial_blocks = ["▁", "▂", "▃", "▄", "▅", "▆", "▇"]

// A column is solid only if it has every minute. Otherwise its height is the square root of its
// share, so that an hour of calls in a column of days can be told from three.
fn block(count: Int, total: Int) -> Str {
  if count == total { "█" } else { partial_blocks[(count * 7 * 7 / total).isqrt()] }
}

// A row that's blank but for the cursor.
pub fn empty(shown: Viewport, cursor_column: Int) -> Frame {
  var row = Frame.new((shown.columns, 1))
  row.put(cursor_column, 0, "│", Style { bold: true })
  row
}

pub fn bars(shown: Viewport, cursor_column: Int, minutes: Minutes, style: Style) -> Frame {
  var row = empty(shown, cursor_column)
  for column in 0..shown.columns {
    span = shown.minutes_in(column) else continue
    count = minutes.count_in(span)
    if count == 0 { continue }
    glyph = block(count, span.length())
    row.put(column, 0, glyph, if column == cursor_column { Style {} } else { style })
  }

  row
}

pub fn labeled_bars(shown: Viewport, cursor_column: Int, track: Track, color: Color) -> Frame {
  var row = bars(shown, cursor_column, track.minutes, Style { color })
  put_labels(edit row, shown, track, Style { color, reverse: true })
  row
}

// Free time is a bar, a busy time is a line, and sleep is blank.
pub fn free_time(
  shown: Viewport,
  cursor_column: Int,
  availability: Availability,
  style: Style,
) -> Frame {
  var row = bars(shown, cursor_column, availability.free, style)
  for column in 0..shown.columns {
    span = shown.minutes_in(column) else continue
    if availability.free.count_in(span) == 0 and availability.busy.minutes.count_in(span) > 0 {
      is_cursor = column == cursor_column
      row.put(column, 0, if is_cursor { "┼" } else { "─" }, Style { dim: not is_cursor })
    }
  }

  put_labels(edit row, shown, availability.busy, Style { dim: true })
  row
}

// Gives each column that has any of these minutes the same glyph, over whatever was there.
pub fn put_marks(edit row: Frame, shown: Viewport, minutes: Minutes, glyph: Str, style: Style) {
  for column in 0..shown.columns {
    span = shown.minutes_in(column) else continue
    if minutes.count_in(span) > 0 { row.put(column, 0, glyph, style) }
  }
}

// A label goes only on columns that its period fills, so it never makes a bar look longer.
fn put_labels(edit row: Frame, shown: Viewport, track: Track, style: Style) {
  visible = shown.visible()
  labels = track.periods.filter_map(period => {
    span = try period.span.overlap(visible)
    first = shown.column_of(span.start - 1) + 1
    end = shown.column_of(span.end)
    if first < end { some((first, end, period.label)) } else { none }
  })

  var free_from = 0
  for (first, end, label) in labels.sorted_by(each => each.0) {
    start = max(first, free_from)
    if end - start < min(tui.display_width(label), shortest_cut_label) { continue }
    text = tui.truncate(label, end - start)
    column = start + (end - start - tui.display_width(text)) / 2
    row.put(column, 0, text, style)
    free_from = column + tui.display_width(text) + 1
  }
}

// A line under the lanes, with a tick that shows the cursor even where bars hide it.
pub fn baseline(shown: Viewport, cursor_column: Int) -> Frame {
  var row = Frame.new((shown.columns, 1))
  row.put(0, 0, "─".repeat(shown.columns), Style { dim: true })
  row.put(cursor_column, 0, "┸", Style { bold: true })
  row
}

// Shows which part of the voyage is on the screen.
pub fn overview(shown: Viewport) -> Frame {
  visible = shown.visible()
  whole = Viewport.new(shown.voyage, visible.start, :whole_voyage, shown.columns)
  var row = Frame.new((shown.columns, 1))
  for column in 0..shown.columns {
    span = whole.minutes_in(column) else continue
    is_visible = span.overlap(visible) is not none
    row.put(column, 0, if is_visible { "━" } else { "┄" }, Style { dim: not is_visible })
  }

  row
}
