// Takes back a change to a promise's line. The plan may have been edited and read again since, so
// the line is looked for, and every other byte is left as it's found.
import ./plan_edit { Edit, cut_at_line }
import ./promises
import ./spans { Span }
import ./voyage { Promise, Voyage }

// One line isn't enough to know a position by, since blank lines and routines are often repeated.
const lines_remembered = 3

// Where a line stood. The lines `above` and `below` it are listed from the nearest outward.
pub type LinePosition { index: Int, above: List<Text>, below: List<Text> }

// `added` is all that was put at the plan's end, with any ending for the line before. A Promise is
// as it was before the change, and `period` and `line` are as they were written.
pub type Undo =
  | take_away(span: Span, added: Text)
  | move_back(promise: Promise, moved_to: Span, period: Text)
  | put_back(promise: Promise, line: Text, position: LinePosition)

// `edited` means that the promise is gone, or isn't as the change left it. `overlaps` has the other
// promise's line.
pub type Refusal = edited | overlaps(Int) | no_person(Text)

// `before` and `after` are the plan's text on either side of the change.
pub fn Undo.new(change: Edit, before: Str, after: Str) -> Undo {
  match change {
    :add(span, _) => :take_away(span, after[before.size..])
    :move(promise, span) =>
      :move_back(promise, span, plan_edit.cut_at_period(cut_at_line(before, promise.line).1).1)
    :remove(promise) => :put_back(
      promise,
      cut_at_line(before, promise.line).1,
      LinePosition.new(after, promise.line - 1),
    )
  }
}

// `voyage` is what was read from `plan`.
pub fn Undo.applied_to(self, plan: Str, voyage: Voyage) -> Text {
  // No promise comes back over another, or for someone who isn't in the plan.
  claim if succeeds and self is :move_back(promise, moved_to, _) {
    any moved in voyage.promises {
      moved.span == moved_to
        and moved.people == promise.people
        and has_room(voyage, promise, moved.line)
    }
  }

  // Nothing else keeps a removed one from coming back.
  claim if self is :put_back(promise, _, _) { succeeds == has_room(voyage, promise, none) }

  match self {
    :take_away(span, added) => without_added(plan, promise_at(voyage, span).line, added)
    :move_back(promise, moved_to, period) => {
      moved = promise_at(voyage, moved_to)
      if moved.people != promise.people { fail Refusal.edited }
      check_can_come_back(voyage, promise, ignored_line: moved.line)
      plan_edit.with_period(plan, moved.line, period)
    }
    :put_back(promise, line, position) => {
      check_can_come_back(voyage, promise)
      with_line_inserted(plan, position.find_in(plan) + 1, line)
    }
  }
}

fn promise_at(voyage: Voyage, span: Span) -> Promise {
  voyage.promises.first_where(promise => promise.span == span) else fail Refusal.edited
}

spec fn has_room(voyage: Voyage, promise: Promise, ignored_line: Int?) -> Bool {
  (every name in promise.people { voyage.names.has(name) }) and every other in voyage.promises {
    other.line == ignored_line or promises.is_clear(other, promise.span.start, promise.span.end)
  }
}

// It may come back broken or past, but not so that the plan wouldn't open.
fn check_can_come_back(voyage: Voyage, promise: Promise, ignored_line: Int? = none) {
  claim succeeds == has_room(voyage, promise, ignored_line)

  for name in promise.people {
    if not voyage.names.has(name) { fail Refusal.no_person(name) }
  }

  for other in voyage.promises {
    if other.line != ignored_line and other.span.overlap(promise.span) is not none {
      fail Refusal.overlaps(other.line)
    }
  }
}

// A line that's been edited is kept, since there'd be no way to get back what was typed in it.
fn without_added(plan: Str, number: Int, added: Str) -> Text {
  (before, line, after) = cut_at_line(plan, number)
  if line.trim_end() != added.trim() { fail Refusal.edited }
  if after.is_empty() and plan.strip_suffix(added) is some(original) { return original }
  before + after
}

// A line that had no ending is given one only if it's no longer the last.
fn with_line_inserted(plan: Str, number: Int, line: Str) -> Text {
  // None of the plan is lost.
  claim result.size >= plan.size + line.size and any at in 0..=plan.size {
    result.bytes.starts_with(plan.bytes[..at]) and result.bytes.ends_with(plan.bytes[at..])
  }

  (before, next, rest) = cut_at_line(plan, number)
  ending = plan_edit.line_ending(plan)
  if next.is_empty() {
    return "{before}{if before.ends_with("\n") { "" } else { ending }}{line}"
  }

  "{before}{line}{if line.ends_with("\n") { "" } else { ending }}{next}{rest}"
}

fn lines_of(plan: Str) -> List<Str> { plan.trim_prefix("\u{feff}").lines() }

// The position that has `index` lines above it.
fn LinePosition.new(plan: Str, index: Int) -> LinePosition {
  lines = lines_of(plan)
  LinePosition {
    index,
    above: lines[..index].last_items(lines_remembered).reversed().map(line => Text(line)),
    below: lines[index..].first_items(lines_remembered).map(line => Text(line)),
  }
}

// Returns how many lines are above the position now.
fn LinePosition.find_in(self, plan: Str) -> Int {
  lines = lines_of(plan)
  ranks = List.filled_by(lines.size + 1, index => {
    in_a_row = matches(@above, lines, index - 1, -1) + matches(@below, lines, index, 1)
    (-in_a_row, (index - @index).abs())
  })

  ranks.find_min_by(rank => rank) else panic("even an empty plan has one position")
}

// Counts how many of `wanted` are found in a row, going from `first` by `step`.
fn matches(wanted: [Text], lines: [Str], first: Int, step: Int) -> Int {
  for count, text in wanted {
    if lines.get(first + count * step) != text { return count }
  }

  wanted.size
}
