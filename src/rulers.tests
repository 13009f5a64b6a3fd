import ./plan
import ./times { clock_moved, utc }
import ./viewport { Zoom }
import ./wall_clock { Change }

fn from_the_start(step: Int) -> Viewport {
  Viewport { voyage: Span { start: 0, end: 400 * day }, start: 0, step, columns: 36 }
}

const off_screen = -1

fn text(row: Frame) -> Text { row.text().trim_end() }

fn upper_text(step: Int, clock: WallClock) -> Text { text(upper(from_the_start(step), clock)) }

fn lower_text(step: Int, clock: WallClock) -> Text {
  text(lower(from_the_start(step), off_screen, clock))
}

test "a repeated hour is on the ruler twice, and a skipped one isn't there" {
  expect lower_text(10, clock_moved(2, -1)) == "▏00   ▏01   ▏01   ▏02   ▏03   ▏04"
  expect lower_text(10, clock_moved(2, 1)) == "▏00   ▏01   ▏03   ▏04   ▏05   ▏06"
}

test "a repeated date is on the ruler twice, and a skipped one isn't there" {
  expect upper_text(120, clock_moved(24, each(-24, -23))).starts_with("▏Thu 1 Jan  ▏Thu 1 Jan")
  expect upper_text(120, clock_moved(24, 24)) == "▏Thu 1 Jan  ▏Sat 3 Jan  ▏Sun 4 Jan"
  expect lower_text(240, clock_moved(24, -24)) == "▏1    ▏1    ▏2    ▏3    ▏4    ▏5"
}

test "a date that the date line cuts short doesn't lend its name to the day after" {
  expect upper_text(120, clock_moved(26, -24)) == "▏Thu 1 Jan  ▏▏Thu 1 Jan ▏Fri 2 Jan"
  expect upper_text(120, clock_moved(26, 24)) == "▏Thu 1 Jan  ▏▏Sat 3 Jan ▏Sun 4 Jan"
}

test "a repeated date is marked twice when zoomed out, even if the line is crossed after midnight" {
  expect lower_text(240, clock_moved(26, -24)) == "▏1    ▏1    ▏2    ▏3    ▏4    ▏5"
}

test "where a marked day is skipped, or the date goes back, the tick has the date that's shown" {
  expect lower_text(480, clock_moved(48, 24)) == "▏1    ▏4 ▏5    ▏7    ▏9    ▏11   ▏13"
  expect lower_text(480, clock_moved(56, -24)) == "▏1    ▏▏2▏3    ▏5    ▏7    ▏9    ▏11"
}

test "at no zoom does the sample's ship have an 11 February" {
  voyage = plan.parse(plan.sample)
  (clock, cursor) = (voyage.ship.clock, utc("02-11 12:00"))
  shown = Viewport.new(voyage.span, cursor, each(Zoom.all), each(65, 105, 185))
  expect not text(upper(shown, clock)).contains("11 Feb")
  if shown.step <= widest_step_for_dates { return }
  cells = text(lower(shown, off_screen, clock)).char_list()
  for column in 1..cells.size {
    if cells[column - 1] != '1' or cells[column] != '1' { continue }
    expect notation.date_text(clock.reading_at(shown.column_start(column)), "%b") != "Feb"
  }
}

test "a clock that's half an hour off has its marks between the others'" {
  expect lower_text(5, WallClock.new(330)) == "      ▏06:00      ▏07:00      ▏08:00"
  expect upper_text(5, WallClock.new(330)) == "Thu 1 Jan"
}

test "months and days replace dates and hours when zoomed out" {
  expect upper_text(2 * day, WallClock.new(0)) == "▏Jan 1970      ▏Feb 1970     ▏"
  expect lower_text(2 * day, WallClock.new(0)) == "▏1   ▏11  ▏21  ▏1   ▏11  ▏21 ▏1   ▏"
}

test "months that are too narrow for their names are thinned out" {
  expect upper_text(6 * day, WallClock.new(0)) == "▏Jan 1970▏Mar 1970  ▏May 1970 ▏"
}

test "a change says as much as there's room for" {
  var clock = clock_moved(1, 1)
  clock.add_change(Change { at: 2 * hour, offset: 30 })
  clock.add_change(Change { at: 9 * hour, offset: 30 - day })
  expect text(changes(from_the_start(60), off_screen, clock)) == " ▲▼ -30m ◆ -24h date repeats"
}
