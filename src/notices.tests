import ./app { App }
import ./january_plan { in_january, two_fifteenths }
import ./lived_plan { LivedPlan }
import ./plan
import ./viewer { Viewer }

fn opening_notice(text: Str) -> Text? { Viewer.new(App.new(plan.parse(text), 0), 0).notice }

// Moves the voyage to these ticks, and compares the notice with the lines that aren't lived then.
fn check_notice(lived: LivedPlan, start: Int, end: Int) {
  text = lived.text_with_voyage(start, end)
  expect ((start, end), opening_notice(text)) == ((start, end), lived.outside_notice(start, end))
}

// Tries the plan's own voyage, and short ones around each change and an end of each period.
fn check_notices(seed: u64) {
  lived = lived_plan.make_up(seed)
  check_notice(lived, lived.start, lived.end)
  for line in lived.lines {
    edge = match line.event {
      :change(tick) => tick
      :period(ticks) => lived.start + (ticks[lived.start..].find(not ticks[lived.start]) else 0)
    }

    if edge >= lived.end { continue }
    for start in edge - 2..=edge + 1 { check_notice(lived, start, start + 1) }
  }
}

test "the notice counts just the lines that aren't lived during the voyage" (seed: u64) {
  check_notices(seed)
}

// A quick run may give the test above only a few seeds.
test "the notices of twenty plans count just the lines that aren't lived during the voyage" {
  for seed in 0..20 { check_notices(u64(seed)) }
}

test "the notice names the first line in the file, though people are shown by place" {
  people = """
    person UTC "Liza"
    awake daily 07:00-23:00 from 2028-01-01
    person Asia/Manila "Ana"
    awake daily 06:00-21:00 until 2026-12-31
    """
  expect opening_notice("{in_january(["# nothing"])}\n{people}")
    == "Not during the voyage: line 7 and 1 more"
}

test "signal inside a repeated hour has a minute only if it joins other signal" {
  (change, inside) = ("clock 2027-01-16 02:00 -1h", "signal sat 01:15-01:45")
  expect opening_notice(in_january([change, inside])) == "Not during the voyage: line 4"
  expect opening_notice(in_january([
    change,
    inside,
    "signal fri 22:00-01:15",
    "signal sat 01:45-05:00",
  ])) is none
}

expect opening_notice(plan.sample) is none

test "a change may be made again on a repeated date, or be followed by another at the same time" {
  back = "clock 2027-01-15 02:00 -1h"
  expect opening_notice(in_january([back, two_fifteenths, back])) is none
  expect opening_notice(in_january([back, "clock 2027-01-15 02:00 {each("-30m", "+1h")}"])) is none
}
