import ./times { clock_moved }
import ./wall_clock { hour }

test "a window names a change that puts its times out, even at its very end, and no other" {
  clock = clock_moved(2, 1)
  expect window_text(clock, Span { start: hour, end: 2 * hour })
    == "Thu 1 Jan 01:00 to Thu 1 Jan 03:00, clock +1h"
  expect window_text(clock, Span { start: hour, end: 2 * hour - 1 }) == "Thu 1 Jan 01:00 to 01:59"
  expect window_text(clock, Span { start: 2 * hour, end: 3 * hour }) == "Thu 1 Jan 03:00 to 04:00"
}
