// Slips in a plan that could offer a call that can't be made. Each is reported with its line.
import ./calls
import ./january_plan { in_january, outcome, two_fifteenths }
import ./lived_plan { LivedPlan }
import ./mistakes { mistake_in, with_line_replaced }
import ./plan

test "a clock line that's there twice is refused, however it's spelled" {
  (first, second) = each(
    ("2027-01-16 02:00 -1h", "2027-01-16 02:00 -60m"),
    ("2027-01-15 24:00 -1h", "2027-01-16 00:00 -1h"),
  )

  expect outcome(["clock {first}", "clock {second}"]) == "4: this change is already made at line 3"
}

test "no line that's pasted twice changes a call without a word" (seed: u64) {
  lived = lived_plan.make_up(seed)
  lines = lived.text.lines()
  for index, line in lines {
    if line.starts_with("clock") {
      refusal = "this change is already made at line {index + 1}"
      expect mistake_in(with_line_replaced(lines, index, "{line}\n{line}"))
        == "{index + 2}: {refusal}"
      expect mistake_in(with_line_replaced(lines, index, "{line}\nsleep daily 01:00-02:00\n{line}"))
        == "{index + 3}: {refusal}"
      continue
    }

    voyage = plan.parse((lines[..index + 1] + lines[index..]).join("\n")) catch _ { continue }
    for person in lived.people {
      windows = calls.windows(voyage, Set.of([person.name]), voyage.shortest_call)
      expect windows.spans.map(span => (span.start, span.end)) == lived.windows([person.name])
    }
  }
}
