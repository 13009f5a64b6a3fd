// A plan in which one change moves the date and puts the hands back, so that an hour is shown under
// two dates. Its promise starts just as the clock is changed.

// Thursday 01:00 becomes Friday 00:00, at 12:00 UTC on 11 February.
const westbound = "ship UTC-11\nclock 2027-02-11 01:00 +23h"

// Friday 01:00 becomes Thursday 00:00, at the same moment.
pub const eastbound = "ship UTC+13\nclock 2027-02-12 01:00 -25h"

// `lines` start at line 4.
pub fn plan_with(lines: Str, crossing: Str = westbound) -> Text {
  """
    voyage 2027-02-08 00:00 to 2027-02-16 00:00
    {crossing}
    {lines}
    signal daily 00:00-24:00
    person Asia/Manila "Maria"
    awake daily 06:00-22:00
    promise 2027-02-11 12:00 UTC to 2027-02-11 12:15 UTC "Maria"

    """
}
