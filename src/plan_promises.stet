// Reads a plan's `promise` lines.
import ./plan_line { Line, Mistake }
import ./plan_times
import ./spans { Instant, Span }
import ./voyage { Promise }
import ./wall_clock { Reading }

// Returns the promises in time order.
pub fn read(lines: [Line], names: Set<Text>) -> List<Promise> {
  promises = lines.map(line => read_promise(line, names)).sorted_by(promise => promise.span.start)
  for index in 1..promises.size {
    (one, other) = (promises[index - 1], promises[index])
    if one.span.overlap(other.span) is not none {
      fail Mistake {
        line: max(one.line, other.line),
        message: "this overlaps the promise at line {min(one.line, other.line)}",
      }
    }
  }

  promises
}

fn read_promise(take line: Line, names: Set<Text>) -> Promise {
  start = read_promised_instant(edit line)
  if not line.skip("to") { fail line.expected("`to`") }
  end = read_promised_instant(edit line)
  span = Span.between(start, end) else fail line.mistake("this has to end after it starts")
  var people = Set<Text>()
  for name in line.finish_with_names() {
    if not names.has(name) { fail line.mistake("there's no person called {name}") }
    if not people.add(name) { fail line.mistake("{name} is named twice") }
  }

  Promise { line: line.number, span, people }
}

// On any other clock, a change to the plan could move a promise.
fn read_promised_instant(edit line: Line) -> Instant {
  (date, time) = plan_times.read_date_and_time(edit line)
  if not line.skip("UTC") {
    fail line.mistake("a promise has to be in UTC, with `UTC` after both ends")
  }

  Int(Reading.on_day(date, time))
}
