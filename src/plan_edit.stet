// Changes one promise's line in a plan's text, and leaves every other byte as it was.
import ./notation
import ./spans { Span }
import ./voyage { Promise }

pub type Edit = add(span: Span, people: List<Text>) | move(Promise, Span) | remove(Promise)

pub fn Edit.applied_to(self, plan: Str) -> Text {
  match self {
    :add(span, people) => {
      names = people.map(name => "\"{name}\"").join(" ")
      with_last_line(plan, "promise {notation.utc_period_text(span)} {names}")
    }
    :move(promise, span) => with_period(plan, promise.line, notation.utc_period_text(span))
    :remove(promise) => with_line_changed(plan, promise.line, _ => "")
  }
}

fn with_last_line(plan: Str, line: Str) -> Text {
  claim result.starts_with(plan)

  ending = line_ending(plan)
  "{plan}{if plan.ends_with("\n") { "" } else { ending }}{line}{ending}"
}

// That of the last line that has one.
pub fn line_ending(plan: Str) -> Str {
  if plan.cut_last('\n').0.ends_with("\r") { "\r\n" } else { "\n" }
}

// Keeps the keyword, the names and any comment, along with the spaces around them.
pub fn with_period(plan: Str, number: Int, period: Str) -> Text {
  with_line_changed(plan, number, line => {
    (head, _, tail) = cut_at_period(line)
    "{head}{period}{tail}"
  })
}

// Returns what's before a promise's times, the times as they're written, and what's after them.
pub fn cut_at_period(line: Str) -> (Str, Str, Str) {
  start = line.bytes.find_where(byte => byte.is_digit()) else panic("a promise has a date")
  end = line.cut('"').0.trim_end().size
  (line[..start], line[start..end], line[end..])
}

fn with_line_changed(plan: Str, number: Int, changed: fn(Str) -> Text) -> Text {
  (before, line, after) = cut_at_line(plan, number)
  "{before}{changed(line)}{after}"
}

// Returns what's before a line, the line with its ending, and what's after it. A byte order mark
// isn't part of the first line.
pub fn cut_at_line(plan: Str, number: Int) -> (Str, Str, Str) {
  var start = plan.size - plan.trim_prefix("\u{feff}").size
  for _ in 1..number { start = end_of_line(plan, start) }
  end = end_of_line(plan, start)
  (plan[..start], plan[start..end], plan[end..])
}

fn end_of_line(plan: Str, start: Int) -> Int {
  if plan[start..].find('\n') is some(at) { start + at + 1 } else { plan.size }
}
