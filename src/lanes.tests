import ./spans { Span }
import ./voyage { Period }

// Twelve columns of ten minutes.
const two_hours = Viewport { voyage: Span { start: 0, end: 120 }, start: 0, step: 10, columns: 12 }

fn track(periods: [(Int, Int, Str)]) -> Track {
  Track.new(periods.map(((start, end, label)) => Period { span: Span { start, end }, label }))
}

fn drawn(periods: [(Int, Int, Str)]) -> Text {
  labeled_bars(two_hours, 11, track(periods), :red).text().trim_end()
}

test "a single minute shows, and so does a single missing one" {
  expect drawn([(9, 10, ""), (20, 25, ""), (30, 39, ""), (40, 50, "")]) == "▃ ▅▇█      │"
}

test "a label stays inside its bar, and clear of other labels" {
  expect drawn([(5, 85, "watch")]) == "▅█watch█▅  │"
  expect drawn([(0, 70, "Bunkering"), (80, 110, "Drill")]) == "Bunker… ███│"
  expect drawn([(30, 110, "Pumps"), (0, 50, "watch")]) == "watch█Pumps│"
}

test "a relative is free, busy or asleep" {
  availability = Availability.new(track([(0, 100, "awake")]), track([(20, 80, "Mass")]))
  expect free_time(two_hours, 11, availability, Style {}).text().trim_end() == "██─Mass─██ │"
}

test "the overview marks what's on the screen" {
  shown = Viewport { ..two_hours, start: 36, step: 1 }
  expect overview(shown).text().trim_end() == "┄┄┄━━┄┄┄┄┄┄┄"
}
