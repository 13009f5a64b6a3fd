// The birthdays that fall in a voyage, and the call that's nearest to each.
import time
import ./calls
import ./spans { Instant, Span }
import ./voyage { Birthday, Voyage }
import ./wall_clock { Reading, WallClock }

// `day` is the birthday as it's lived at home, whatever date the ship has, or skips.
pub data Occasion { name: Text, date: Reading, day: Span, call: Span? }

// A birthday's call is with the chosen relatives and the one whose birthday it is.
pub fn company(chosen: Set<Text>, name: Text) -> Set<Text> {
  claim every other: Text { result.has(other) == (other == name or chosen.has(other)) }

  var all = copy chosen
  _ = all.add(name)
  all
}

// Returns them in order.
pub fn occasions(voyage: Voyage, chosen: Set<Text>, shortest: Int) -> List<Occasion> {
  // Each call is the nearest of the windows that would be offered.
  claim every occasion in result {
    occasion.call == calls.nearest(
      calls.windows(voyage, company(chosen, occasion.name), shortest),
      occasion.day,
    )
  }

  // Nobody is sent to a call that's too short, or that can't be made.
  claim every occasion in result {
    if occasion.call is some(call) {
      call.end - call.start >= shortest and every minute in call.start..call.end {
        calls.can_call(voyage, company(chosen, occasion.name), minute)
      }
    }
  }

  var all = List<Occasion>()
  for relative in voyage.relatives {
    birthday = relative.birthday else continue
    offered = calls.windows(voyage, company(chosen, relative.name), shortest)
    for (date, day) in days_during(birthday, relative.clock, voyage.span) {
      all.push(Occasion { name: relative.name, date, day, call: calls.nearest(offered, day) })
    }
  }

  all.sorted_by(occasion => occasion.day.start)
}

fn days_during(birthday: Birthday, clock: WallClock, whole: Span) -> List<(Reading, Span)> {
  (earliest, latest) = clock.bounds_during(whole)
  var days = List<(Reading, Span)>()
  for year in year_of(earliest)..=year_of(latest) {
    number = date_in(birthday, year).day_number()
    date = Reading.on_day(number)
    day = clock.span_around(date, Reading.on_day(number + 1)) else continue
    if day.overlap(whole) is not none { days.push((date, day)) }
  }

  days
}

fn year_of(reading: Reading) -> Int { time.Date.from_day_number(reading.day_number()).year }

// 29 February is kept on the 28th in other years.
fn date_in(birthday: Birthday, year: Int) -> time.Date {
  time.Date {
    year,
    month: birthday.month,
    day: min(birthday.day, time.days_in_month(year, birthday.month)),
  }
}

// Returns the call's first minute on the birthday, or its very first if it's on another day.
pub fn Occasion.call_start(self) -> Instant? {
  claim (result is none) == (@call is none)
  claim if @call is some(call) and result is some(start) {
    call.has(start)
      and start
        == if calls.distance(call, @day) < 0 { max(call.start, @day.start) } else { call.start }
  }

  // If any minute of the call is on the birthday, so is this one.
  claim every minute: Int {
    if @call is some(call) and call.has(minute) and @day.has(minute) {
      result is some(start) and @day.has(start) and start <= minute
    }
  }

  call = try @call
  (call.overlap(@day) else call).start
}
