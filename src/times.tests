// Times and clocks, as the tests write them.
import time
import ./spans { Instant }
import ./wall_clock { Change, WallClock, hour }

// Returns the minute of a time in UTC in 2027, such as 03-28 04:00.
pub fn utc(when: Str) -> Instant {
  (time.parse("2027-{when.replace(" ", "T")}:00Z") else panic("a bad time")).seconds() / 60
}

// Writes a minute of any year as `utc` reads it.
pub fn utc_text(minute: Instant) -> Text {
  time.format(Moment.from_seconds(minute * 60))[5..16].replace("T", " ")
}

// A clock that starts on UTC at the start of 1970, and moves by `hours` at that hour.
pub fn clock_moved(at_hour: Int, hours: Int) -> WallClock {
  var clock = WallClock.new(0)
  clock.add_change(Change { at: at_hour * hour, offset: hours * hour })
  clock
}
