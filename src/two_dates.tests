// One change moves the date and puts the hands back, so a duty's start is shown under two dates.
import ./app { App }
import ./chart
import ./details
import ./message
import ./plan
import ./spans { Span }
import ./times { utc }
import ./viewport { Viewport }
import ./voyage { Voyage }

// Thursday 01:00 becomes Friday 00:00, at 12:00 UTC on 11 February.
const westbound = "ship UTC-11\nclock 2027-02-11 01:00 +23h"

// Friday 01:00 becomes Thursday 00:00, at the same moment.
const eastbound = "ship UTC+13\nclock 2027-02-12 01:00 -25h"

// `lines` start at line 4. The promise starts just as the clock is changed.
pub fn plan_with(lines: Str, crossing: Str = westbound) -> Text {
  """
    voyage 2027-02-08 00:00 to 2027-02-16 00:00
    {crossing}
    {lines}
    signal daily 00:00-24:00
    person Asia/Manila "Maria"
    awake daily 06:00-22:00
    promise 2027-02-11 12:00 UTC to 2027-02-11 12:15 UTC "Maria"

    """
}

fn span(from: Str, to: Str) -> Span { Span { start: utc(from), end: utc(to) } }

fn sent(voyage: Voyage) -> Text { message.write(voyage, voyage.relatives[0], 0) }

const cannot_call = "Calls for Maria, in Manila time\nCan't call: Thu 11 Feb 20:00 to 20:15"

// Returns the window that's under way at this time in UTC, on Manila's clock.
fn window_at(voyage: Voyage, when: Str) -> Text {
  window = App.new(voyage, 0).windows.span_at(utc(when)) else return "none"
  details.window_text(voyage.relatives[0].clock, window)
}

// Returns the `Duty` row from Wednesday 22:00 aboard, with a column for each of eight hours.
fn duty_row(voyage: Voyage) -> Text {
  shown = Viewport { voyage: voyage.span, start: utc("02-11 09:00"), step: 60, columns: 8 }
  row = chart.rows(App.new(voyage, 0), shown, 0, 50).first_where(each => each.name == "  Duty")
    else panic("there's no row for duties")
  row.timeline.text().pad_end(8)
}

test "a watch that's due only by the second date is stood from the second showing" {
  watch = each("watch daily 00:00-04:00 from 2027-02-12", "watch fri 00:00-04:00")
  voyage = plan.parse(plan_with(watch))
  expect sent(voyage) == cannot_call and voyage.lines_outside.is_empty()
  expect window_at(voyage, "02-10 22:00") == "Thu 11 Feb 06:00 to 20:00"
  expect voyage.ship.duty.periods[0].span == span("02-11 12:00", "02-11 16:00")
  expect duty_row(voyage) == "   ████ "
}

test "so it is if the hands go back two hours" {
  voyage =
    plan.parse(plan_with("watch fri 00:00-04:00", "ship UTC-12\nclock 2027-02-11 02:00 +22h"))
  expect voyage.ship.duty.minutes.spans == [span("02-11 14:00", "02-11 18:00")]
}

test "a watch that's due by the first date, or by both, is five real hours in one piece" {
  voyage = plan.parse(plan_with("watch {each("thu", "daily")} 00:00-04:00"))
  expect voyage.ship.duty.periods.any(period => period.span == span("02-11 11:00", "02-11 16:00"))
  expect window_at(voyage, "02-10 22:00") == "Thu 11 Feb 06:00 to 19:00"
}

test "I sleep on both Thursdays, and not in the hour of Friday between them" {
  voyage = plan.parse(plan_with("sleep thu 00:00-04:00", eastbound))
  expect voyage.ship.sleep.minutes.spans
    == [span("02-10 11:00", "02-10 15:00"), span("02-11 12:00", "02-11 16:00")]
  expect window_at(voyage, "02-09 22:00") == "Wed 10 Feb 06:00 to 19:00"
  expect window_at(voyage, "02-10 22:00") == "Thu 11 Feb 06:00 to 20:00"
  expect sent(voyage) == cannot_call
}

test "signal still goes by the date from which it's sure to have started" {
  (days, expected): (Str, List<Span>) =
    each(("thu", [span("02-11 11:00", "02-11 16:00")]), ("fri", []))

  text = plan_with("signal {days} 00:00-04:00").replace("signal daily", "#")
  expect plan.parse(text).ship.signal.minutes.spans == expected
}
