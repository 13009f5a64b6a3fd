// Points out the lines of a plan that need a second look.
import ./promises
import ./spans { Instant }
import ./voyage { Voyage }

// What the viewer says when a plan is opened or read again.
pub fn warnings(voyage: Voyage, now: Instant) -> Text? {
  broken = of_lines("Broken promise", promises.broken_lines(voyage, now))
  found = [broken, outside_voyage(voyage)].filter_map(notice => notice)
  if found.is_empty() { none } else { found.join(". ") }
}

// A line that's not during the voyage may have a mistyped year, or be left over from when the
// voyage had other dates.
pub fn outside_voyage(voyage: Voyage) -> Text? {
  of_lines("Not during the voyage", voyage.lines_outside())
}

fn of_lines(problem: Str, lines: [Int]) -> Text? {
  var notice = "{problem}: line {try lines.first()}"
  if lines.size > 1 { notice.add(" and {lines.size - 1} more") }
  notice
}
