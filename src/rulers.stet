// Draws what a clock shows along the timeline. Marks are found by reading the clock in each column,
// so a repeated hour or date is marked twice and a skipped one never.
import time
import extra/tui { Frame, Style }
import ./lanes
import ./notation
import ./spans { Span }
import ./viewport { Viewport }
import ./wall_clock { Reading, Shift, WallClock, day, hour }

// `days_of_month(10)` marks the 1st, the 11th and the 21st.
type Unit = minutes(Int) | date | days_of_month(Int) | month

type Mark { column: Int, reading: Reading }

// With more minutes in a column than this, a day is too narrow for its name.
const widest_step_for_dates = 2 * hour

// The room for a tick, a label such as 18 or 18:00, and a space.
const short_label = 4
const long_label = 7

// The room for a tick and a label such as Feb 2027.
const month_label = 9

const shortest_month = 28 * day
const last_marked_day = 29

// Returns the reading at which the unit began.
fn Unit.start(self, reading: Reading) -> Reading {
  today = reading.day_number()
  days_into_month = time.Date.from_day_number(today).day - 1
  match self {
    :minutes(count) => Reading.on_day(today, reading.minute_of_day() / count * count)
    :date | :days_of_month(1) => Reading.on_day(today)
    :days_of_month(count) => {
      marked = min(days_into_month, last_marked_day - 1) / count * count
      Reading.on_day(today - days_into_month + marked)
    }
    :month => Reading.on_day(today - days_into_month)
  }
}

// If the clock enters a unit during these minutes, returns what it shows then.
fn Unit.begun_in(self, clock: WallClock, minutes: Span) -> Reading? {
  claim if result is some(reading) {
    any minute in minutes.start..minutes.end { clock.shown(minute) == Int(reading) }
  }

  before = clock.reading_at(minutes.start - 1)
  last = clock.reading_at(minutes.end - 1)
  start = @start(last)
  if clock.showings(start).any(minute => minutes.has(minute)) { return start }

  // A date may begin with a jump that skips its midnight, but an hour's mark has to be exact.
  has_jumped = match self {
    :minutes(_) => false
    :date | :days_of_month(1) => @start(before) != start or Int(before - last) > day / 2
    :days_of_month(_) | :month => @start(before) != start
  }

  if not has_jumped { return none }

  // The jump may land on any of the unit's days.
  jump = try clock.shifts_during(minutes)
    .first_where(shift => @start(clock.reading_at(shift.at)) == start)
  clock.reading_at(jump.at)
}

fn marks(shown: Viewport, clock: WallClock, unit: Unit) -> List<Mark> {
  // A mark's date is one that the clock shows in its column, at any zoom.
  claim every mark in result {
    any minute in shown.start + mark.column * shown.step
        ..shown.start + (mark.column + 1) * shown.step {
      clock.shown(minute).floor_div(day) == Int(mark.reading).floor_div(day)
    }
  }

  var found = List<Mark>()
  for column in 0..shown.columns {
    minutes = shown.minutes_in(column) else continue
    if unit.begun_in(clock, minutes) is some(reading) { found.push(Mark { column, reading }) }
  }

  found
}

// Leaves out a label that would be cut short, as 17 would be to 1, or that would cover the next
// tick and so seem to name what follows it.
fn put_marks(edit row: Frame, all: [Mark], style: Style, label: fn(Reading) -> Text) {
  for index, mark in all {
    text = "▏{label(mark.reading)}"
    end = all.get(index + 1)?.column else row.columns
    row.put(
      mark.column,
      0,
      if mark.column + tui.display_width(text) <= end { text } else { "▏" },
      style,
    )
  }
}

// Where months are narrower than their names, only some are marked.
fn month_marks(shown: Viewport, clock: WallClock) -> List<Mark> {
  all = marks(shown, clock, :month)
  if shortest_month / shown.step >= month_label { return all }
  var kept = List<Mark>()
  for mark in all {
    if kept.last() is some(last) and mark.column < last.column + month_label { continue }
    kept.push(mark)
  }

  kept
}

// The upper half of a ruler: dates, or months when zoomed out.
pub fn upper(shown: Viewport, clock: WallClock) -> Frame {
  has_dates = shown.step <= widest_step_for_dates
  pattern = if has_dates { "%a %-d %b" } else { "%b %Y" }
  all = if has_dates { marks(shown, clock, :date) } else { month_marks(shown, clock) }
  style = Style { bold: true }
  var row = Frame.new((shown.columns, 1))

  // The date that began off the left edge is named there, if there's room.
  under_way = notation.date_text(clock.reading_at(shown.visible().start), pattern)
  if under_way.size < (all.first()?.column else shown.columns) { row.put(0, 0, under_way, style) }
  put_marks(edit row, all, style, reading => notation.date_text(reading, pattern))
  row
}

// The lower half: times, or days when zoomed out.
pub fn lower(shown: Viewport, cursor_column: Int, clock: WallClock) -> Frame {
  var row = lanes.empty(shown, cursor_column)
  (unit, room) = finest_unit(shown.step) else return row
  is_long = room >= long_label
  put_marks(edit row, marks(shown, clock, unit), Style {}, reading => match unit {
    :minutes(_) => notation.time_text(reading).first_bytes(if is_long { 5 } else { 2 })
    :date | :days_of_month(_) | :month =>
      notation.date_text(reading, if is_long { "%a %-d" } else { "%-d" })
  })

  row
}

// Returns the smallest unit that has room for its labels, and how many columns it has.
fn finest_unit(step: Int) -> (Unit, Int)? {
  if step > widest_step_for_dates {
    days = try [1, 2, 5, 10].first_where(count => count * day / step >= short_label)
    return (:days_of_month(days), days * day / step)
  }

  minutes = try [10, 15, 30, 60, 120, 180, 360, 720].first_where(count => {
    count / step >= if count < hour { long_label } else { short_label }
  })

  (:minutes(minutes), minutes / step)
}

// Marks each change of the clock, and says as much about it as fits before the next.
pub fn changes(shown: Viewport, cursor_column: Int, clock: WallClock) -> Frame {
  var row = lanes.empty(shown, cursor_column)
  shifts = clock.shifts_during(shown.visible())
  for index, shift in shifts {
    column = shown.column_of(shift.at)
    end = if shifts.get(index + 1) is some(next) { shown.column_of(next.at) } else { shown.columns }
    amount = notation.shift_text(shift.minutes)
    fitting =
      [" {amount} {effect(shift)}", " {amount}"].first_where(text => column + 1 + text.size < end)
    row.put(column, 0, "{if shift.minutes > 0 { "▲" } else { "▼" }}{fitting else ""}", Style {
      color: :yellow,
    })
  }

  // The date line comes last, so that it wins a column that it shares with another change.
  for shift in shifts {
    if shift.days() != 0 {
      row.put(shown.column_of(shift.at), 0, "◆", Style { color: :yellow, bold: true })
    }
  }

  row
}

fn effect(shift: Shift) -> Text {
  what = if shift.days() == 0 { "time" } else { "date" }
  "{what} {if shift.minutes > 0 { "skipped" } else { "repeats" }}"
}
