// The smaller of the two models. It lives a week an hour at a time, and compares the call windows
// with those that a seafarer would find by watching the clocks. It calls none of the program's
// code, and none of the fuller model's in src/lived_plan.tests, so that no slip is in both.
import time
import ./calls
import ./plan

type Hour = Int where 0 <= it < 24
type Length = Int where 1 <= it <= 12
type Daily { start: Hour, length: Length }
type Night = steady | clock_on | clock_back | date_line
type Weekday = Int where 0 <= it < 7

type Scenario {
  nights: [Night; 5],
  watch: Daily,
  sleep: Daily,
  no_signal: Daily,
  bedtime: Daily,
  drill_day: Weekday,
  school_day: Weekday,
  shortest: Length,
}

const weekday_names = ["mon", "tue", "wed", "thu", "fri", "sat", "sun"]

// Monday 4 January 2027, in hours since 1970.
const monday = 20_822 * 24

fn Daily.has(self, clock_hour: Int) -> Bool { (clock_hour - @start) % 24 < @length }

fn hours_text(from: Int, to: Int) -> Text { "{from % 24}:00-{to % 24}:00" }

fn Daily.inside(self) -> Text { hours_text(@start, @start + @length) }

fn Daily.outside(self) -> Text { hours_text(@start + @length, @start) }

fn reading_text(clock_hour: Int) -> Text {
  "{time.Date.from_day_number(clock_hour / 24)} {clock_hour % 24}:00"
}

fn is_daytime_on(weekday: Weekday, clock_hour: Int) -> Bool {
  (clock_hour - monday) / 24 % 7 == weekday and 9 <= clock_hour % 24 < 15
}

// Lives a week from noon aboard, an hour at a time. Returns the plan's `clock` lines, and the real
// hours that were good for a call.
fn live(scenario: Scenario) -> (Text, List<Int>) {
  var changes = "", good = List<Int>(), aboard = monday + 12, night = -1
  var is_settled = true, is_west = false
  for real in monday..monday + 7 * 24 {
    if aboard % 24 == 23 and is_settled { (night, is_settled) = (night + 1, false) }
    (at, shift) = match scenario.nights.get(night) else :steady {
      :steady => (2, 0)
      :clock_on => (2, 1)
      :clock_back => (2, -1)
      :date_line => (0, if is_west { 24 } else { -24 })
    }

    if aboard % 24 == at and not is_settled {
      if shift != 0 {
        changes.add("clock {reading_text(aboard)} {if shift > 0 { "+" } else { "" }}{shift}h\n")
      }

      if shift.abs() == 24 { is_west = not is_west }
      aboard += shift
      is_settled = true
    }

    at_home = real + 8
    is_blocked = scenario.watch.has(aboard)
      or scenario.sleep.has(aboard)
      or scenario.no_signal.has(aboard)
      or is_daytime_on(scenario.drill_day, aboard)
      or scenario.bedtime.has(at_home)
      or is_daytime_on(scenario.school_day, at_home)
    if not is_blocked { good.push(real) }
    aboard += 1
  }

  (changes, good)
}

test "the windows are the long enough runs of good hours" (scenario: Scenario) {
  (changes, good) = live(scenario)
  var runs = List<(Int, Int)>()
  for hour in good {
    if edit runs.last() is some(run) and run.1 == hour {
      run.1 += 1
    } else {
      runs.push((hour, hour + 1))
    }
  }

  voyage = plan.parse("""
    voyage 2027-01-04 00:00 UTC to 2027-01-11 00:00 UTC
    ship UTC+12
    call {scenario.shortest * 20}m
    {changes}
    watch daily {scenario.watch.inside()}
    sleep daily {scenario.sleep.inside()}
    signal daily {scenario.no_signal.outside()}
    duty {weekday_names[scenario.drill_day]} 09:00-15:00
    person Asia/Manila "Ana"
      awake daily {scenario.bedtime.outside()}
      busy {weekday_names[scenario.school_day]} 09:00-15:00
    """)
  offered = calls.windows(voyage, Set.of(["Ana"]), voyage.shortest_call)
  expected =
    runs.map(run => (run.0 * 60, run.1 * 60)).filter(run => run.1 - run.0 >= scenario.shortest * 20)
  expect offered.spans.map(window => (window.start, window.end)) == expected
}
