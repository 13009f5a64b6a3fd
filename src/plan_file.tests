import file_details
import system { FakeDisk, FakeLog }
import tasks
import ./family_plan { promise }
import ./plan_edit { Edit }
import ./spans { Span }
import ./times { utc }
import ./undo { Undo }

with Fs, Disk, FileInfo, FileControl = FakeDisk.new(), Log = FakeLog.new()

const new_line = promise("03-24 22:00", "03-24 22:30", ["Maria", "Ana"])
const with_new_line = family_plan.with_lines([new_line])

fn opened(text: Str = family_plan.text) -> Source {
  io.save("plan.txt", text)
  load("plan.txt", path => io.read(path)).1
}

fn on_disk() -> Text { io.read_text("plan.txt") }

// Returns why it wasn't saved, if it wasn't.
fn add(edit source: Source, start: Int = utc("03-24 22:00")) -> Text? {
  change = Edit.add(Span { start, end: start + 30 }, ["Maria", "Ana"])
  _ = source.save("plan.txt", text => change.applied_to(text)) catch e { return e.message }
  none
}

test "a promise is added at the end, and so is the next" {
  var source = opened()
  expect add(edit source) is none and on_disk() == with_new_line
  expect add(edit source, utc("03-24 22:30")) is none
  expect on_disk() == "{with_new_line}{promise("03-24 22:30", "03-24 23:00", ["Maria", "Ana"])}\n"
}

test "a new promise's line ends as the others do, and so does a last one that had no ending" {
  ending = each("\n", "\r\n")
  lines =
    "{each("", "\u{feff}")}{family_plan.text.trim_end().replace("\n", ending)}{each("", " # ")}"
  var source = opened(lines + each("", ending))
  expect add(edit source) is none and on_disk() == "{lines}{ending}{new_line}{ending}"
}

test "a plan that's changed is left as it is, even if it has the same size" {
  var source = opened()
  edited = family_plan.text.replace("call 30m", "call 45m")
  io.save("plan.txt", edited)
  expect add(edit source) == "the plan has changed, so press r first." and on_disk() == edited
}

test "a plan that's been removed isn't made again" {
  var source = opened()
  io.remove("plan.txt")
  expect add(edit source) == "plan.txt: no such file or folder" and Fs.files.is_empty()
}

test "a plan that's read-only is left as it is" {
  var source = opened()
  file_details.chmod("plan.txt", 0o444)
  expect add(edit source) == "plan.txt: access is denied" and on_disk() == family_plan.text
}

test "a full disk leaves the plan, which can be saved once there's room" {
  var source = opened()
  Fs.free_bytes = each(0, 100)
  expect add(edit source) is not none and on_disk() == family_plan.text
  Fs.free_bytes = 100_000
  expect add(edit source) is none and on_disk() == with_new_line
}

test "whichever step of a save fails, the file has the promise just if it's said to be saved" {
  var source = opened()
  Fs.failing_changes = [each(0..12)]
  refusal = add(edit source)
  expect on_disk() == if refusal is none { with_new_line } else { family_plan.text }
  expect source == :file(Frozen.of(on_disk()))
}

test "if the disk goes on failing, it says to check a plan that it couldn't put back" {
  var source = opened()
  Fs.syncs_before_failure = each(0, 1)
  refusal = add(edit source) else "saved"
  expect refusal.starts_with("plan.txt: ")
  expect on_disk()
    == if refusal.ends_with("check the plan.") { with_new_line } else { family_plan.text }
}

test "a power cut leaves the old plan or the new one" {
  var source = opened()
  Disk.power_loss_after = each(0..12)
  refusal = add(edit source)
  Disk.restart(each(0..10))
  expect on_disk() == with_new_line or (refusal is not none and on_disk() == family_plan.text)
}

test "of several copies that save at once, one does, and the others are told to press r" {
  source = opened()
  simulate(only: [], () => {
    refusals = tasks.map([0, 10, 20], later => {
      var own = copy source
      add(edit own, utc("03-24 22:00") + later)
    })

    winner = refusals.find(none) else panic("none was saved")
    expect refusals.count(refusal => refusal == "the plan has changed, so press r first.") == 2
    expect parse(on_disk()).promises.map(each => each.span.start)
      == [utc("03-24 22:00") + 10 * winner]
  })
}

test "a promise that the plan couldn't be opened with isn't saved" {
  var source = opened()
  first_minute_of_9999 = 2_932_532 * 24 * 60
  expect (add(edit source, first_minute_of_9999) else "").starts_with("line 13: expected a date")
  expect on_disk() == family_plan.text
}

// The plan once a promise has been saved in it.
type Promised { source: Source, voyage: Voyage, reversal: Undo }

fn Promised.new() -> Promised {
  var source = opened()
  span = Span { start: utc("03-24 22:00"), end: utc("03-24 22:30") }
  change = Edit.add(span, ["Maria", "Ana"])
  saved = source.save("plan.txt", text => change.applied_to(text))
  reversal = Undo.new(change, saved.before.value, saved.after.value)
  Promised { source, voyage: saved.voyage, reversal }
}

// Returns why it wasn't undone, if it wasn't.
fn Promised.undo(edit self) -> Text? {
  saved = @source.save("plan.txt", text => {
    @reversal.applied_to(text, @voyage) catch _ { panic("nothing is in its way") }
  }) catch e {
    return e.message
  }

  @voyage = saved.voyage
  none
}

test "an undo is saved at once, and another change can follow it" {
  var promised = Promised.new()
  expect promised.undo() is none and on_disk() == family_plan.text
  expect promised.voyage.promises.is_empty()
  expect add(edit promised.source) is none and on_disk() == with_new_line
}

test "no undo is saved over a plan that's changed" {
  var promised = Promised.new()
  edited = with_new_line.replace("call 30m", "call 45m")
  io.save("plan.txt", edited)
  expect promised.undo() == "the plan has changed, so press r first." and on_disk() == edited
}

test "whichever step of an undo fails, nothing changes, and it can be tried again" {
  var promised = Promised.new()
  Fs.failing_changes = [each(0..12)]
  if promised.undo() is not none {
    expect on_disk() == with_new_line and promised.source == :file(Frozen.of(on_disk()))
    expect promised.undo() is none
  }

  expect on_disk() == family_plan.text
}

test "a power cut during an undo leaves the plan with the promise or without it" {
  var promised = Promised.new()
  Disk.power_loss_after = each(0..12)
  refusal = promised.undo()
  Disk.restart(each(0..10))
  expect on_disk() == family_plan.text or (refusal is not none and on_disk() == with_new_line)
}

test "if one copy undoes while another saves, just one of them changes the plan" {
  promised = Promised.new()
  next_line = promise("03-24 22:30", "03-24 23:00", ["Maria", "Ana"])
  simulate(only: [], () => {
    refusals = tasks.map([true, false], is_undoing => {
      var own = copy promised
      if is_undoing { own.undo() } else { add(edit own.source, utc("03-24 22:30")) }
    })

    expect refusals.count(refusal => refusal == "the plan has changed, so press r first.") == 1
    expect on_disk()
      == if refusals[0] is none { family_plan.text } else { "{with_new_line}{next_line}\n" }
  })
}
