import ./family_plan { promise }
import ./plan
import ./times { utc }

const line = promise("03-25 01:45", "03-25 02:15", ["Maria"])

// Returns what comes before a line that's put anywhere in the plan, its ending, and what follows.
fn surroundings() -> (Text, Text, Text) {
  ending = each("\n", "\r\n")
  others =
    (family_plan.text + "\n# Niño's is not {line}\n# {line}").lines().map(each => "{each}{ending}")
  at = each(0..=others.size)
  before = each("", "\u{feff}") + others[..at].join("")
  (
    before,
    if at == others.size and each(false, true) { "" } else { ending },
    others[at..].join("").trim_end(),
  )
}

test "removing a promise takes its line and no other byte, wherever it stands" {
  (before, ending, after) = surroundings()
  text = "{before}  {line}  # her day off{ending}{after}"
  expect Edit.remove(plan.parse(text).promises[0]).applied_to(text) == before + after
}

test "moving a promise changes its times and no other byte, wherever it stands" {
  (before, ending, after) = surroundings()
  (head, tail) = each(("promise ", ` "Maria"`), ("\tPROMISE  ", `"Liza"  "Ana" # 2027 "off" `))
  text = "{before}{head}2027-03-25 1:45 utc  to 2027-03-25 24:00 UTC{tail}{ending}{after}"
  moved = Span { start: utc("03-24 23:30"), end: utc("03-25 21:45") }
  expect Edit.move(plan.parse(text).promises[0], moved).applied_to(text)
    == "{before}{head}2027-03-24 23:30 UTC to 2027-03-25 21:45 UTC{tail}{ending}{after}"
}
