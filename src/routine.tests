import ./times { clock_moved }
import ./wall_clock { Change, hour }

fn routine(start_hour: Int, hours: Int, weekdays: [Weekday] = Weekday.all) -> Routine {
  Routine {
    weekdays: copy weekdays,
    hours: Hours { start: start_hour * hour, length: hours * hour },
  }
}

// Returns the real hours at which each turn of a duty starts and ends, over three days from a
// Thursday.
fn duty_hours(duty: Routine, clock: WallClock) -> List<(Int, Int)> {
  turns = duty.turns(clock, Span { start: 0, end: 3 * day }, :blocks)
  turns.map(turn => (turn.start / hour, turn.end / hour))
}

test "a night duty is whole, even at the ends of the voyage" {
  expect duty_hours(routine(22, 8), WallClock.new(0)) == [(-2, 6), (22, 30), (46, 54), (70, 78)]
}

test "a night duty gains or loses the hour that the clock does" {
  expect duty_hours(routine(22, 8, [:thu]), clock_moved(26, -1)) == [(22, 31)]
  expect duty_hours(routine(22, 8, [:thu]), clock_moved(26, 1)) == [(22, 29)]
}

test "a night duty keeps its length across the date line" {
  expect duty_hours(routine(22, 8), clock_moved(24, each(-24, 24)))
    == [(-2, 6), (22, 30), (46, 54), (70, 78)]
}

test "a repeated date has its duties twice, and a skipped one has none" {
  expect duty_hours(routine(8, 4, [:thu]), clock_moved(24, -24)) == [(8, 12), (32, 36)]
  expect duty_hours(routine(8, 4, [:fri]), clock_moved(24, 24)).is_empty()
  expect duty_hours(routine(8, 4, [:sat]), clock_moved(24, 24)) == [(32, 36)]
}

test "the date and the hour can change together" {
  expect duty_hours(routine(0, 4, [:thu]), clock_moved(24, -23)) == [(0, 4), (24, 27)]
}

test "a routine starts on its first day and on its last" {
  expect duty_hours(Routine { ..routine(22, 8), first_day: 0, last_day: 1 }, WallClock.new(0))
    == [(22, 30), (46, 54)]
}

test "an end in a repeated hour lengthens a duty, and doesn't lengthen signal" {
  late = Routine { weekdays: [:thu], hours: Hours { start: 22 * hour, length: 210 } }
  voyage = Span { start: 0, end: 3 * day }
  expect late.turns(clock_moved(26, -1), voyage, :blocks).map(turn => turn.length()) == [270]
  expect late.turns(clock_moved(26, -1), voyage, :allows).map(turn => turn.length()) == [210]
}

// The model lives through the voyage a minute at a time, with a date and a time of day.
type Crossing = Int where -1 <= it <= 1
type HalfHours = Int where -4 <= it <= 4
type Slot = Int where 0 <= it < 48
type Reset { slot: Slot, days: Crossing, half_hours: HalfHours }

// `lived` is the hands' reading, which the date line doesn't move.
type LivedMinute { lived: Int, days_ahead: Int }

// Has one reset in every `gap` minutes from the third real day. Returns the clock, and what it
// shows.
fn live_through(resets: [Reset], gap: Int) -> (WallClock, List<LivedMinute>) {
  var clock = WallClock.new(0), log = List<LivedMinute>(), lived = 0, reading = 0
  for minute in 0..(resets.size + 6) * day {
    if resets.get((minute - 2 * day).floor_div(gap)) is some(reset)
        and minute % gap == reset.slot * 30 % gap {
      lived += reset.half_hours * 30
      reading += reset.half_hours * 30 + reset.days * day
      clock.add_change(Change { at: minute, offset: reading - minute })
    }

    log.push(LivedMinute { lived, days_ahead: reading.floor_div(day) - lived.floor_div(day) })
    lived += 1
    reading += 1
  }

  (clock, log)
}

// Compares the turns of `weekly` from the third day to the fifth with those that are lived.
fn check_turns(weekly: Routine, effect: Effect, clock: WallClock, log: [LivedMinute]) {
  voyage = Span { start: 2 * day, end: 5 * day }
  var expected = List<Span>()
  for lived_day in 0..=6 {
    from = lived_day * day + weekly.hours.start
    to = from + weekly.hours.length

    // A duty may start whenever the hands show its start, or are wound on through it.
    var starts = List<Int>()
    match effect {
      :blocks => for minute in max(1, (lived_day - 1) * day)..(lived_day + 2) * day {
        if min(log[minute - 1].lived + 1, log[minute].lived) <= from <= log[minute].lived {
          starts.push(minute)
        }
      }
      :allows => starts.push((log.find_last_where(each => each.lived < from) else -1) + 1)
    }

    end = match effect {
      :blocks => (log.find_last_where(each => each.lived < to) else -1) + 1
      :allows => log.find_where(each => each.lived >= to) else panic("the log is too short")
    }

    first = starts.first_where(minute => {
      name = ["thu", "fri", "sat", "sun", "mon", "tue", "wed"][
        (lived_day + log[minute].days_ahead).floor_mod(7)
      ]
      weekly.weekdays.any(weekday => weekday.name == name)
    }) else continue

    if first < end and first < voyage.end and end > voyage.start {
      expected.push(Span { start: first, end })
    }
  }

  expect weekly.turns(clock, voyage, effect) == expected
}

test "turns agree with living through each minute" (
  resets: [Reset; 3],
  start: Slot,
  slots: Slot,
  weekdays: List<Weekday>,
  effect: Effect,
) {
  (clock, log) = live_through(resets, day)
  hours = Hours { start: start * 30, length: slots * 30 + 30 }
  check_turns(Routine { weekdays, hours }, effect, clock, log)
}

// Few of the starts above come round twice, and fewer under two dates.
test "so do duties that start among three changes in as many hours" (
  resets: [Reset; 3],
  slots: Slot,
) {
  (clock, log) = live_through(resets, hour)
  for start in -2..6 {
    hours = Hours { start: (start * 30).floor_mod(day), length: slots * 30 + 30 }
    for weekday in [Weekday.fri, :sat, :sun] {
      check_turns(Routine { weekdays: [weekday], hours }, :blocks, clock, log)
    }
  }
}
