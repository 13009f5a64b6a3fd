import ./allowed_time { Timetable }
import ./app { App }
import ./blocked_time
import ./chart
import ./date_line_plan { eastbound, plan_with }
import ./message
import ./plan
import ./spans { Minutes }
import ./times { clock_moved, utc }
import ./viewport { Viewport }
import ./voyage { Voyage }
import ./wall_clock { Change, hour }
import ./wording

fn routine(start_hour: Int, hours: Int, weekdays: [Weekday] = Weekday.all) -> Routine {
  Routine {
    weekdays: copy weekdays,
    hours: Hours { start: start_hour * hour, length: hours * hour },
  }
}

// What a routine means for a call.
type Effect = blocks | allows

fn turns(weekly: Routine, clock: WallClock, voyage: Span, effect: Effect) -> List<Span> {
  match effect {
    :blocks => blocked_time.turns(weekly, clock, voyage)
    :allows => Timetable.new(weekly, clock, voyage).turns
  }
}

// Returns the real hours at which each turn of a duty starts and ends, over three days from a
// Thursday.
fn duty_hours(duty: Routine, clock: WallClock) -> List<(Int, Int)> {
  blocked_time.turns(duty, clock, Span { start: 0, end: 3 * day })
    .map(turn => (turn.start / hour, turn.end / hour))
}

test "a night duty is whole, even at the ends of the voyage" {
  expect duty_hours(routine(22, 8), WallClock.new(0)) == [(-2, 6), (22, 30), (46, 54), (70, 78)]
}

test "a night duty gains or loses the hour that the clock does" {
  expect duty_hours(routine(22, 8, [:thu]), clock_moved(26, -1)) == [(22, 31)]
  expect duty_hours(routine(22, 8, [:thu]), clock_moved(26, 1)) == [(22, 29)]
}

test "a night duty keeps its length across the date line" {
  expect duty_hours(routine(22, 8), clock_moved(24, each(-24, 24)))
    == [(-2, 6), (22, 30), (46, 54), (70, 78)]
}

test "a repeated date has its duties twice, and a skipped one has none" {
  expect duty_hours(routine(8, 4, [:thu]), clock_moved(24, -24)) == [(8, 12), (32, 36)]
  expect duty_hours(routine(8, 4, [:fri]), clock_moved(24, 24)).is_empty()
  expect duty_hours(routine(8, 4, [:sat]), clock_moved(24, 24)) == [(32, 36)]
}

test "the date and the hour can change together" {
  expect duty_hours(routine(0, 4, [:thu]), clock_moved(24, -23)) == [(0, 4), (24, 27)]
}

test "a routine starts on its first day and on its last" {
  expect duty_hours(Routine { ..routine(22, 8), first_day: 0, last_day: 1 }, WallClock.new(0))
    == [(22, 30), (46, 54)]
}

test "an end in a repeated hour lengthens a duty, and doesn't lengthen signal" {
  late = Routine { weekdays: [:thu], hours: Hours { start: 22 * hour, length: 210 } }
  voyage = Span { start: 0, end: 3 * day }
  expect turns(late, clock_moved(26, -1), voyage, :blocks).map(turn => turn.length()) == [270]
  expect turns(late, clock_moved(26, -1), voyage, :allows).map(turn => turn.length()) == [210]
}

// The model lives through the voyage a minute at a time, with a date and a time of day.
type Crossing = Int where -1 <= it <= 1
type HalfHours = Int where -4 <= it <= 4
type Slot = Int where 0 <= it < 48
type Reset { slot: Slot, days: Crossing, half_hours: HalfHours }

// `lived` is the hands' reading, which the date line doesn't move.
type LivedMinute { lived: Int, days_ahead: Int }

// Has one reset in every `gap` minutes from the third real day. Returns the clock, and what it
// shows.
fn live_through(resets: [Reset], gap: Int) -> (WallClock, List<LivedMinute>) {
  var clock = WallClock.new(0), log = List<LivedMinute>(), lived = 0, reading = 0
  for minute in 0..(resets.size + 6) * day {
    if resets.get((minute - 2 * day).floor_div(gap)) is some(reset)
        and minute % gap == reset.slot * 30 % gap {
      lived += reset.half_hours * 30
      reading += reset.half_hours * 30 + reset.days * day
      clock.add_change(Change { at: minute, offset: reading - minute })
    }

    log.push(LivedMinute { lived, days_ahead: reading.floor_div(day) - lived.floor_div(day) })
    lived += 1
    reading += 1
  }

  (clock, log)
}

// Compares the turns of `weekly` from the third day to the fifth with those that are lived.
fn check_turns(weekly: Routine, effect: Effect, clock: WallClock, log: [LivedMinute]) {
  voyage = Span { start: 2 * day, end: 5 * day }
  var expected = List<Span>()
  for lived_day in 0..=6 {
    from = lived_day * day + weekly.hours.start
    to = from + weekly.hours.length

    // A duty may start whenever the hands show its start, or are wound on through it.
    var starts = List<Int>()
    match effect {
      :blocks => for minute in max(1, (lived_day - 1) * day)..(lived_day + 2) * day {
        if min(log[minute - 1].lived + 1, log[minute].lived) <= from <= log[minute].lived {
          starts.push(minute)
        }
      }
      :allows => starts.push((log.find_last_where(each => each.lived < from) else -1) + 1)
    }

    end = match effect {
      :blocks => (log.find_last_where(each => each.lived < to) else -1) + 1
      :allows => log.find_where(each => each.lived >= to) else panic("the log is too short")
    }

    first = starts.first_where(minute => {
      name = ["thu", "fri", "sat", "sun", "mon", "tue", "wed"][
        (lived_day + log[minute].days_ahead).floor_mod(7)
      ]
      weekly.weekdays.any(weekday => weekday.name == name)
    }) else continue

    if first < end and first < voyage.end and end > voyage.start {
      expected.push(Span { start: first, end })
    }
  }

  expect turns(weekly, clock, voyage, effect) == expected
}

test "turns agree with living through each minute" (
  resets: [Reset; 3],
  start: Slot,
  slots: Slot,
  weekdays: List<Weekday>,
  effect: Effect,
) {
  (clock, log) = live_through(resets, day)
  hours = Hours { start: start * 30, length: slots * 30 + 30 }
  check_turns(Routine { weekdays, hours }, effect, clock, log)
}

test "routines that allow calls have, taken together, every minute of each of their turns" (
  resets: [Reset; 3],
  starts: [Slot; 2],
  slots: Slot,
  weekdays: List<Weekday>,
) {
  (clock, _) = live_through(resets, each(day, hour))
  voyage = Span { start: 2 * day, end: 5 * day }
  timetables = starts.map(start => {
    hours = Hours { start: start * 30, length: slots * 30 + 30 }
    Timetable.new(Routine { weekdays, hours }, clock, voyage)
  })

  allowed = allowed_time.allowed_by_any(timetables, clock, voyage)
  in_a_turn = Minutes.of(timetables.flat_map(each => each.turns)).shared_with(Minutes.of([voyage]))
  expect in_a_turn.without(allowed).spans.is_empty()
}

// Few of the starts above come round twice, and fewer under two dates.
test "duties that start among three changes in as many hours agree with living each minute" (
  resets: [Reset; 3],
  slots: Slot,
) {
  (clock, log) = live_through(resets, hour)
  for start in -2..6 {
    hours = Hours { start: (start * 30).floor_mod(day), length: slots * 30 + 30 }
    for weekday in [Weekday.fri, :sat, :sun] {
      check_turns(Routine { weekdays: [weekday], hours }, :blocks, clock, log)
    }
  }
}

fn utc_span(from: Str, to: Str) -> Span { Span { start: utc(from), end: utc(to) } }

fn sent_to_maria(voyage: Voyage) -> Text { message.write(voyage, voyage.relatives[0], 0) }

const cannot_call = "Calls for Maria, in Manila time\nCan't call: Thu 11 Feb 20:00 to 20:15"

// Returns the window that's under way at this time in UTC, on Manila's clock.
fn window_at(voyage: Voyage, when: Str) -> Text {
  window = App.new(voyage, 0).windows.span_at(utc(when)) else return "none"
  wording.window_text(voyage.relatives[0].clock, window)
}

// Returns the `Duty` row from Wednesday 22:00 aboard, with a column for each of eight hours.
fn duty_row(voyage: Voyage) -> Text {
  shown = Viewport { voyage: voyage.span, start: utc("02-11 09:00"), step: 60, columns: 8 }
  row = chart.rows(App.new(voyage, 0), shown, 0, 50).first_where(each => each.name == "  Duty")
    else panic("there's no row for duties")
  row.timeline.text().pad_end(8)
}

test "a watch that's due only by the second date is stood from the second showing" {
  watch = each("watch daily 00:00-04:00 from 2027-02-12", "watch fri 00:00-04:00")
  voyage = plan.parse(plan_with(watch))
  expect sent_to_maria(voyage) == cannot_call and voyage.lines_outside().is_empty()
  expect window_at(voyage, "02-10 22:00") == "Thu 11 Feb 06:00 to 20:00"
  expect voyage.ship.duty.periods[0].span == utc_span("02-11 12:00", "02-11 16:00")
  expect duty_row(voyage) == "   ████ "
}

test "a watch is stood from the second showing of its start if the hands go back two hours" {
  voyage =
    plan.parse(plan_with("watch fri 00:00-04:00", "ship UTC-12\nclock 2027-02-11 02:00 +22h"))
  expect voyage.ship.duty.minutes.spans == [utc_span("02-11 14:00", "02-11 18:00")]
}

test "a watch that's due by the first date, or by both, is five real hours in one piece" {
  voyage = plan.parse(plan_with("watch {each("thu", "daily")} 00:00-04:00"))
  expect voyage.ship.duty.periods.any(
    period => period.span == utc_span("02-11 11:00", "02-11 16:00")
  )
  expect window_at(voyage, "02-10 22:00") == "Thu 11 Feb 06:00 to 19:00"
}

test "I sleep on both Thursdays, and not in the hour of Friday between them" {
  voyage = plan.parse(plan_with("sleep thu 00:00-04:00", eastbound))
  expect voyage.ship.sleep.minutes.spans
    == [utc_span("02-10 11:00", "02-10 15:00"), utc_span("02-11 12:00", "02-11 16:00")]
  expect window_at(voyage, "02-09 22:00") == "Wed 10 Feb 06:00 to 19:00"
  expect window_at(voyage, "02-10 22:00") == "Thu 11 Feb 06:00 to 20:00"
  expect sent_to_maria(voyage) == cannot_call
}

test "signal whose start has two dates goes by the one from which it's sure to have started" {
  (days, expected): (Str, List<Span>) =
    each(("thu", [utc_span("02-11 11:00", "02-11 16:00")]), ("fri", []))

  text = plan_with("signal {days} 00:00-04:00").replace("signal daily", "#")
  expect plan.parse(text).ship.signal.minutes.spans == expected
}
