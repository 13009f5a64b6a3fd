// A plan with no periods aboard, in which to try a slip that could offer a call that can't be made.
import ./app { App }
import ./details
import ./mistakes { mistake_text }
import ./plan

// These lines start at line 3.
pub fn in_january(lines: [Str]) -> Text {
  """
    voyage 2027-01-14 00:00 to 2027-01-19 00:00
    ship UTC+12
    {lines.join("\n")}
    person Asia/Manila "Maria"
    awake daily 00:00-24:00
    """
}

// Returns the words that the screen has for the first call, or else the mistake in the plan.
pub fn outcome(lines: [Str]) -> Text {
  voyage = plan.parse(in_january(lines)) catch e { return mistake_text(e) }
  var app = App.new(voyage, 0)
  app.go_to_next_call()
  times = details.clock_lines(app).map(line => line[1].text)
  "{details.headline(app).text}: {times[0]} aboard, {times[1]} in Manila"
}

// 15 January comes twice.
pub const two_fifteenths = "clock 2027-01-16 00:00 -24h"
