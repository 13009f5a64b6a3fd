// The message that tells one relative when to expect a call, and when not to.
import ./promises
import ./spans { Instant, Minutes }
import ./voyage { Promise, Relative, Voyage }
import ./wall_clock { hour }
import ./wording

const long_silence = 48 * hour

pub fn write(voyage: Voyage, reader: Relative, now: Instant) -> Text {
  var lines = voyage.promises.filter_map(promise => {
    some((promise.span.start, try promise_line(voyage, promise, reader, now)))
  })

  var message = "Calls for {reader.name}, in {reader.place_name()} time"
  if lines.is_empty() { message.add("\nNo calls are promised yet.") }
  for span in silences(voyage).spans {
    if span.end <= now { continue }
    lines.push((span.start, "No signal: {wording.window_text(reader.clock, span)}"))
  }

  // The sort is stable, so a promise comes first in a tie.
  for (_, line) in lines.sorted_by(each => each.0) { message.add("\n{line}") }
  message
}

// Returns none if the promise is past, or is to other people.
fn promise_line(voyage: Voyage, promise: Promise, reader: Relative, now: Instant) -> Text? {
  if not promise.people.has(reader.name) { return none }
  news = match promises.standing(voyage, promise, now) {
    :good => "Call"
    :broken(_) => "Can't call"
    :past => return none
  }

  var line = "{news}: {wording.window_text(reader.clock, promise.span)}"
  others = promise.people.keys().filter(name => name != reader.name)
  if not others.is_empty() { line.add(", with {wording.name_list(others)}") }
  line
}

fn silences(voyage: Voyage) -> Minutes {
  Minutes.of([voyage.span]).without(voyage.ship.signal.minutes).at_least(long_silence)
}
