// A plan's mistake, as the tests write it.
import ./plan
import ./plan_line { Mistake }

// As in "4: the label is blank". The number is 0 for something that the plan lacks.
pub fn mistake_text(mistake: Mistake) -> Text { "{mistake.line else 0}: {mistake.message}" }

// Returns "none" if the plan can be read.
pub fn mistake_in(text: Str) -> Text {
  _ = plan.parse(text) catch e { return mistake_text(e) }
  "none"
}

pub fn with_line_replaced(lines: [Str], index: Int, replacement: Str) -> Text {
  var slipped = lines.map(line => Text(line))
  slipped[index] = replacement
  slipped.join("\n")
}
