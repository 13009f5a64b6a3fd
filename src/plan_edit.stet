// Changes one promise's line in a plan's text, and leaves every other byte as it was.
import ./notation
import ./spans { Span }
import ./voyage { Promise }

pub type Edit = add(span: Span, people: List<Text>) | move(Promise, Span) | remove(Promise)

pub fn Edit.applied_to(self, plan: Str) -> Text {
  match self {
    :add(span, people) => {
      names = people.map(name => "\"{name}\"").join(" ")
      with_last_line(plan, "promise {notation.utc_period_text(span)} {names}")
    }
    :move(promise, span) => with_line_changed(plan, promise.line, line => with_period(line, span))
    :remove(promise) => with_line_changed(plan, promise.line, _ => "")
  }
}

fn with_last_line(plan: Str, line: Str) -> Text {
  claim result.starts_with(plan)

  ending = if plan.cut_last('\n').0.ends_with("\r") { "\r\n" } else { "\n" }
  "{plan}{if plan.ends_with("\n") { "" } else { ending }}{line}{ending}"
}

// Keeps the keyword, the names and any comment, along with the spaces around them.
fn with_period(line: Str, span: Span) -> Text {
  start = line.bytes.find_where(byte => byte.is_digit()) else panic("a promise has a date")
  end = line.cut('"').0.trim_end().size
  "{line[..start]}{notation.utc_period_text(span)}{line[end..]}"
}

// `changed` is given the line with its ending. A byte order mark isn't part of the first line.
fn with_line_changed(plan: Str, number: Int, changed: fn(Str) -> Text) -> Text {
  var start = plan.size - plan.trim_prefix("\u{feff}").size
  for _ in 1..number { start = end_of_line(plan, start) }
  end = end_of_line(plan, start)
  "{plan[..start]}{changed(plan[start..end])}{plan[end..]}"
}

fn end_of_line(plan: Str, start: Int) -> Int {
  if plan[start..].find('\n') is some(at) { start + at + 1 } else { plan.size }
}
