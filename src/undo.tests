import ./family_plan { promise, with_lines }
import ./plan
import ./times { utc }

const line = promise("03-25 01:45", "03-25 02:15", ["Maria"])
const odd_line = "\tPROMISE  2027-03-25 1:45 utc  to 2027-03-25 02:15 UTC \"Maria\" # 1 \"Niño\" "
const later = Span { start: utc("03-25 02:00"), end: utc("03-25 02:30") }
const later_line = promise("03-25 02:00", "03-25 02:30", ["Maria"])
const new_span = Span { start: utc("03-24 22:00"), end: utc("03-24 22:30") }
const new_line = promise("03-24 22:00", "03-24 22:30", ["Ana"])

// A move or a removal is of the earliest promise.
type Kind = add | move | remove

fn changed(text: Str, kind: Kind) -> (Text, Undo) {
  change: Edit = match kind {
    :add => :add(new_span, ["Ana"])
    :move => :move(plan.parse(text).promises[0], later)
    :remove => :remove(plan.parse(text).promises[0])
  }

  after = change.applied_to(text)
  (after, Undo.new(change, text, after))
}

// Makes a change, has the plan edited by hand, and undoes the change.
fn undone(text: Str, kind: Kind, by_hand: fn(Str) -> Text) -> Text {
  (after, undo) = changed(text, kind)
  edited = by_hand(after)
  undo.applied_to(edited, plan.parse(edited))
}

// Returns the plan's lines with `odd_line` anywhere among them. Many of them are alike.
fn lines_with_promise() -> List<Text> {
  var lines = (family_plan.text + "\n".repeat(8) + "# {new_line}").lines().map(each => Text(each))
  lines.insert(each(0..=lines.size), odd_line)
  lines
}

test "a change and its undoing leave every byte, wherever the line stands and however lines end" {
  ending = each("\n", "\r\n")
  text = "{each("", "\u{feff}")}{lines_with_promise().join(ending)}{each("", "\r", ending)}"
  for kind in Kind.all { expect undone(text, kind, after => Text(after)) == text }
}

table Filler | text: Str {
  blank      | ""
  spaces     | " \t"
  comment    | "# "
  copied     | "# promise 2027-03-24 22:00 UTC to 2027-03-24 22:30 UTC \"Ana\""
  routine    | "awake daily 00:00-24:00"
}

type Filling { filler: Filler, has_cr: Bool }

fn text_of(fillings: [Filling]) -> Text {
  fillings.map(each => "{if each.has_cr { "\r" } else { "" }}\n{each.filler.text}").join("")
}

test "several changes and their undoing leave every byte, among any lines with any endings" (
  above: List<Filling>,
  below: List<Filling>,
) {
  var text = "{family_plan.text}{text_of(above)}\n{odd_line}{text_of(below)}"
  var history = List<(Text, Undo)>()
  for kind in [Kind.move, :add, :remove, :remove, :add, :move] {
    (after, undo) = changed(text, kind)
    history.push((text, undo))
    text = after
  }

  for (before, undo) in reverse history {
    text = undo.applied_to(text, plan.parse(text))
    expect text == before
  }
}

test "an edit elsewhere is kept, and the line is found though its number has changed" {
  var lines = family_plan.text.lines().map(each => "{each}\n")
  lines.insert(each(1..=lines.size), "{odd_line}\n")
  (from, to) = each(
    ("voyage", "# one\n# two\n# three\n# four\nvoyage"),
    ("call 30m\n", ""),
    ("06:00-21:00", "06:00-20:00"),
  )

  for kind in Kind.all {
    expect undone(lines.join(""), kind, after => after.replace(from, to))
      == lines.join("").replace(from, to)
  }
}

test "a line that's written below is kept, though the line before it had no ending" {
  text = "{family_plan.text}{line}"
  expect undone(text, :add, after => after + "# more") == "{text}\n# more"
  expect undone(text, :remove, after => after + "# more") == "{text}\n# more"
  expect undone(text, :remove, after => Text(after.trim_end())) == text
}

test "a new line is found once an editor has changed the endings, and not taken for a comment" {
  text = family_plan.text
  expect undone(text, :add, after => after.replace("\n", "\r\n")) == text.replace("\n", "\r\n")
  expect undone(text, :add, after => "{after}# {new_line}\n") == "{text}# {new_line}\n"
}

test "a removed line whose neighbors are all gone goes back as near as it can to its number" {
  text = with_lines(["# a", "# b", "# c", line, "# d", "# e", "# f"])
  expect undone(text, :remove, after => after.replace("# ", "## ")) == text.replace("# ", "## ")
  expect undone(text, :remove, _ => family_plan.text) == with_lines([line])
}

test "a moved promise gets its old times, and keeps a comment that's been written since" {
  expect undone(with_lines([line]), :move, after => after.replace(later_line, "{later_line} # ok"))
    == with_lines(["{line} # ok"])
}

test "a new or moved promise is left alone once it's been deleted, or has other times or people" {
  (kind, written) = each((Kind.add, new_line), (Kind.move, later_line))
  edited = each(
    "",
    "# {written}",
    written.replace(":30 UTC", ":40 UTC"),
    "{written} \"Liza\"",
    "{written.cut('"').0}\"Liza\"",
  )

  expect undone(
    with_lines([line]),
    kind,
    after => after.replace(written, edited),
  ) fails Refusal.edited
}

test "a new line isn't taken away with a comment that's been written in it" {
  expect undone(
    family_plan.text,
    :add,
    after => after.replace(new_line, "{new_line} # a gift"),
  ) fails Refusal.edited
}

test "a promise doesn't come back over another, but may touch it" {
  (text, kind) = (with_lines([line]), each(Kind.move, Kind.remove))
  (over, touching) =
    (promise("03-25 01:30", "03-25 01:46", ["Ana"]), promise("03-25 01:30", "03-25 01:45", ["Ana"]))
  expect undone(text, kind, after => "{over}\n{after}") fails Refusal.overlaps(1)
  expect undone(text, kind, after => "{touching}\n{after}") == "{touching}\n{text}"
}

test "a promise doesn't come back for someone who's been renamed" {
  expect undone(
    with_lines([line]),
    :remove,
    after => after.replace("Maria", "Marie"),
  ) fails Refusal.no_person("Maria")
}
