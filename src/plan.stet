// Reads a plan, and lays it out as a Voyage. README.md describes the format.
import ./notation
import ./plan_clock
import ./plan_line { Line }
import ./plan_people
import ./plan_promises
import ./plan_times
import ./plan_tracks { read_allowing, read_blocking }
import ./spans { Span }
import ./voyage { Ship, Voyage }
import ./wall_clock { WallClock }

pub const sample: Str = embed "sample.txt"

const usual_shortest_call = 15

// The order of these steps decides which of several mistakes is reported.
pub fn parse(plan: Str) -> Voyage {
  (lines, people, promised) = sections(plan_line.split(plan))
  clock = plan_clock.read(lines)
  (title, span) = read_voyage(plan_line.required(lines, :voyage), clock)
  shortest_call =
    plan_line.single(lines, :call).map(line => read_call(line)) else usual_shortest_call
  ship = Ship {
    clock,
    clock_lines_outside: plan_clock.lines_outside(lines, clock, span),
    duty: read_blocking(lines, [:watch, :duty], clock, span),
    sleep: read_blocking(lines, [:sleep], clock, span),
    signal: read_allowing(lines, [:signal], clock, span),
  }

  (relatives, names) = plan_people.read(people, span, promised)
  Voyage {
    title,
    span,
    shortest_call,
    ship,
    relatives,
    promises: plan_promises.read(promised, names),
    names: names.keys(),
  }
}

// Returns the ship's lines, each person's, which start with the `person` line, and the promises.
fn sections(lines: [Line]) -> (List<Line>, List<List<Line>>, List<Line>) {
  var aboard = List<Line>(), people = List<List<Line>>(), promised = List<Line>()
  for line in lines {
    match line.keyword {
      :promise => promised.push(line)
      :person => people.push([line])
      :birthday | :awake | :busy => {
        edit person = people.last()
          else fail line.mistake("`{line.keyword.name}` belongs under a `person` line")
        person.push(line)
      }
      :voyage | :ship | :clock | :call | :watch | :duty | :sleep | :signal => {
        // Otherwise a `sleep` line that was meant for a child would put the seafarer to bed.
        if not people.is_empty() {
          fail line.mistake(
            "`{line.keyword.name}` is about the ship, so it belongs above the first `person` line"
          )
        }

        aboard.push(line)
      }
    }
  }

  (aboard, people, promised)
}

fn read_voyage(take line: Line, clock: WallClock) -> (Text, Span) {
  span = plan_times.read_dated_span(edit line, clock)
  (line.finish_with_label() else "Voyage", span)
}

fn read_call(take line: Line) -> Int {
  length = line.read("a length such as 20m or 1h30m", notation.parse_length)
  line.finish()
  length
}
