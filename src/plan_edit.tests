import ./family_plan { promise }
import ./plan

const line = promise("03-25 01:45", "03-25 02:15", ["Maria"])

// Returns what comes before a line that's put anywhere in the plan, its ending, and what follows.
fn surroundings() -> (Text, Text, Text) {
  ending = each("\n", "\r\n")
  others =
    (family_plan.text + "\n# Niño's is not {line}\n# {line}").lines().map(each => "{each}{ending}")
  at = each(0..=others.size)
  before = each("", "\u{feff}") + others[..at].join("")
  (
    before,
    if at == others.size and each(false, true) { "" } else { ending },
    others[at..].join("").trim_end(),
  )
}

test "removing a promise takes its line and no other byte, wherever it stands" {
  (before, ending, after) = surroundings()
  text = "{before}  {line}  # her day off{ending}{after}"
  expect Edit.remove(plan.parse(text).promises[0]).applied_to(text) == before + after
}
