// A week in 2037 on a ship that keeps Manila's time. Liza comes between Maria and Ana in the plan,
// and after them on the chart.

pub const text = """
  voyage 2037-03-23 00:00 to 2037-03-30 00:00
  call 30m
  ship UTC+8
  watch daily 12:00-16:00
  signal daily 10:00-20:00
  person Asia/Manila "Maria"
  awake daily 06:00-22:00
  person Europe/London "Liza"
  awake daily 00:00-24:00
  person Asia/Manila "Ana"
  awake daily 06:00-21:00

  """

// Returns the plan with new text for the lines that have these numbers.
pub fn replacing(changes: [(Int, Str)]) -> Text {
  var lines = text.lines().map(line => "{line}\n")
  for (number, line) in changes { lines[number - 1] = "{line}\n" }
  lines.join("")
}
