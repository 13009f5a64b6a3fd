// Changes one promise's line in a plan's text, and leaves every other byte as it was.
import ./notation
import ./spans { Span }

pub type Edit = add(span: Span, people: List<Text>)

pub fn Edit.applied_to(self, plan: Str) -> Text {
  match self {
    :add(span, people) => {
      names = people.map(name => "\"{name}\"").join(" ")
      with_last_line(plan, "promise {notation.utc_period_text(span)} {names}")
    }
  }
}

fn with_last_line(plan: Str, line: Str) -> Text {
  claim result.starts_with(plan)

  ending = if plan.cut_last('\n').0.ends_with("\r") { "\r\n" } else { "\n" }
  "{plan}{if plan.ends_with("\n") { "" } else { ending }}{line}{ending}"
}
