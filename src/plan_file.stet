// Reads the plan from its file, and saves changes to it.
import io
import ./plan
import ./plan_line { Mistake }
import ./voyage { Voyage }

// Another copy of the program may be saving the same plan, and no key is read meanwhile.
const longest_wait = 2s

// Where the plan on the screen came from. `file` has the text that was last read or saved.
pub type Source = sample | pipe | file(Frozen<Text>)

pub data Failure { message: Text, asks_for_r: Bool = false }

pub fn load(file: Path?, read: fn(Path) -> List<u8> fails io.Error) -> (Voyage, Source) {
  path = file else return (parse(plan.sample), :sample)
  (kind, bytes) = (io.stat(path)?.kind, read(path)) catch e {
    fail Failure { message: "{e.unquoted()}" }
  }

  text = plan_line.decode(bytes) catch e { fail failure_of(e) }
  (parse(text), if kind == :file { :file(Frozen.of(Text(text))) } else { :pipe })
}

fn parse(text: Str) -> Voyage {
  plan.parse(text) catch e { fail failure_of(e) }
}

fn failure_of(mistake: Mistake) -> Failure {
  Failure {
    message: if mistake.line is some(number) {
      "line {number}: {mistake.message}"
    } else {
      mistake.message
    },
  }
}

// The plan's text on either side of a save, and the voyage that it now has.
pub data Saved { before: Frozen<Text>, after: Frozen<Text>, voyage: Voyage }

// Saves what `edited` makes of the text that was last read or saved.
pub fn Source.save(edit self, file: Path?, edited: fn(Str) -> Text fails Failure) -> Saved {
  path = file
    else fail Failure { message: "this is the built-in sample. Start your own plan by --sample." }
  :file(before) = copy self else fail Failure { message: "the plan came through a pipe." }
  after = Frozen.of(edited(before.value))

  // This comes first, so that no plan is saved that wouldn't open again.
  voyage = parse(after.value)
  replace_text(path, before.value, after.value)
  self = :file(after)
  Saved { before, after, voyage }
}

fn replace_text(path: Path, before: Str, after: Str) {
  var is_begun = false
  io.update(path, wait: longest_wait, found => {
    if found is none { fail io.error(path, :missing) }
    if found != before.bytes {
      fail Failure { message: "the plan has changed, so press r first.", asks_for_r: true }
    }

    is_begun = true
    copy after.bytes
  }) catch io.Error(e) {
    is_in_doubt = is_begun and not roll_back(path, before, after)
    advice = if is_in_doubt { ". Press r to check the plan." } else { "" }
    fail Failure { message: "{e.unquoted()}{advice}", asks_for_r: is_in_doubt }
  }
}

// A disk may fail just after the new file has taken the old one's place. Returns whether the file
// is known to be as it was.
fn roll_back(path: Path, before: Str, after: Str) -> Bool {
  if holds(path, after) {
    io.update(path, wait: longest_wait, found => {
      if found == after.bytes { copy before.bytes } else { fail io.error(path, :changed) }
    }) catch _ {}  // What counts is what the file then has.
  }

  holds(path, before)
}

fn holds(path: Path, text: Str) -> Bool {
  (io.read(path) == text.bytes) catch _ { false }
}
