// What the list of promises and the list of birthdays say of each.
import extra/tui { Run }
import ./birthdays { Occasion }
import ./notation
import ./promise_mark { PromiseMark }
import ./promises
import ./spans { Instant }
import ./voyage { Promise, Voyage }
import ./wording

// As in: Sat 27 Mar 16:00, 30m with Maria and Liza.
pub fn promise_text(voyage: Voyage, promise: Promise) -> Text {
  length = notation.length_text(promise.span.length())
  "{wording.instant_text(voyage.ship.clock, promise.span.start)}, {length} with {wording.name_list(promise.people.keys())}"
}

// A promise as it's listed, with the mark that it has on the chart.
pub fn promise_entry(voyage: Voyage, promise: Promise, now: Instant) -> List<Run> {
  standing = promises.standing(voyage, promise, now)
  mark = PromiseMark.new(standing)
  lead = Run { text: "{mark.glyph} ", style: mark.style }
  text = promise_text(voyage, promise)
  match standing {
    :good => [lead, Run { text }]
    :past => [lead, Run { text: "{text} (past)", style: mark.style }]
    :broken(minute) => {
      wait = minute - promise.span.start
      when: Text = if wait > 0 { " after {notation.length_text(wait)}" } else { "" }
      why = "Broken{when}: {obstacles(voyage, promise.people, minute).join(", ")}"
      [lead, Run { text }, Run { text: "\n  {why}", style: mark.style }]
    }
  }
}

// Returns all that's in the way of a call in this minute.
fn obstacles(voyage: Voyage, people: Set<Text>, minute: Instant) -> List<Text> {
  if not voyage.span.has(minute) { return ["outside the voyage"] }
  var found = List<Text>()
  if voyage.ship.duty.period_at(minute) is some(duty) { found.push(duty.label) }
  if voyage.ship.sleep.period_at(minute) is some(sleep) { found.push(sleep.label) }
  if voyage.ship.signal.minutes.span_at(minute) is none { found.push("no signal") }
  for relative in voyage.relatives {
    if people.has(relative.name) and relative.availability.free.span_at(minute) is none {
      found.push(wording.relative_text(relative, minute))
    }
  }

  found
}

// As in: 1h 30m call, 2d 4h before the day.
pub fn birthday_call_text(occasion: Occasion) -> Text {
  call = occasion.call else return "no call on this voyage"
  day = occasion.day
  when: Text = if call.overlap(day) is not none {
    "on the day"
  } else if call.start < day.start {
    "{gap_text(day.start - call.end)} before the day"
  } else {
    "{gap_text(call.start - day.end)} after the day"
  }

  "{notation.length_text(call.length())} call, {when}"
}

fn gap_text(minutes: Int) -> Text {
  if minutes == 0 { "just" } else { notation.length_text(minutes) }
}
