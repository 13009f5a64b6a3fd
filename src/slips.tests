// Slips in a plan that could offer a call that can't be made. Each is reported with its line.
import ./app { App }
import ./details
import ./plan

// These lines start at line 3.
fn plan_with(lines: [Str]) -> Text {
  """
    voyage 2027-01-14 00:00 to 2027-01-19 00:00
    ship UTC+12
    {lines.join("\n")}
    person Asia/Manila "Maria"
    awake daily 00:00-24:00
    """
}

// Returns the words that the screen has for the first call, or else the mistake in the plan.
fn outcome(lines: [Str]) -> Text {
  voyage = plan.parse(plan_with(lines)) catch e { return "line {e.line else 0}: {e.message}" }
  var app = App.new(voyage, 0)
  app.go_to_next_call()
  times = details.clock_lines(app).map(line => line[1].text)
  "{details.headline(app).text}: {times[0]} aboard, {times[1]} in Manila"
}

const date_line = "clock 2027-01-16 00:00 -24h"

test "a period that ends at the date line has to say which midnight it means" {
  change = each(date_line, "clock 2027-01-15 24:00 -24h")
  evening = "signal 2027-01-15 20:00 1st to"
  expect outcome([change, "{evening} 2027-01-16 00:00"])
    == "line 4: this ends at the date line, so write `to 2027-01-15 24:00 1st` for 4h, or `to 2027-01-15 24:00 2nd` for 1d 4h"
  first = outcome([change, "{evening} 2027-01-15 24:00 1st"])
  expect first.starts_with("4h to call") and first.ends_with("Fri 15 Jan 16:00 to 20:00 in Manila")
  expect outcome([change, "{evening} 2027-01-15 24:00 2nd"]).starts_with("1d 4h to call")
}

test "one that starts once the line is crossed has only one midnight to end at" {
  call = outcome([date_line, "signal 2027-01-15 20:00 2nd to 2027-01-16 00:00"])
  expect call.starts_with("4h to call") and call.ends_with("Sat 16 Jan 16:00 to 20:00 in Manila")
  expect outcome([date_line, "signal 2027-01-15 00:00 2nd to 2027-01-16 00:00"])
    .starts_with("1d to call")
}

test "the date line is any change of more than 12 hours, at any time of day" {
  night = "signal 2027-01-15 22:00 1st to 2027-01-16 02:00"
  expect outcome(["clock 2027-01-16 02:00 -23h", night])
    == "line 4: this ends at the date line, so write `to 2027-01-15 03:00 2nd` for 4h, or `2027-01-15 10:00 UTC to 2027-01-16 13:00 UTC` for 1d 3h"
  expect outcome(["clock 2027-01-16 02:00 -12h1m", night]).starts_with("line 4: this ends at")
  expect outcome(["clock 2027-01-16 02:00 -12h", night]).starts_with("16h to call")
  expect outcome(["clock 2027-01-16 02:00 -1h", night.replace(" 1st", "")])
    .starts_with("5h to call")
}
