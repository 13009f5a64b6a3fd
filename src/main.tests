// These tests run the real main on a fake terminal. Time is simulated, so waiting takes no time.
import clock { FakeClock }
import sockets { FakeSignals }
import system { FakeDisk, FakeEnv, FakeLog, FakeStdin, FakeStdout }
import tasks
import unix { FakeTerminal }
import extra/tui
import ./family_plan { promise, with_lines }
import ./key_codes { ctrl_c }
import ./lived_plan
import ./times { utc }
import ./two_dates

with Env = FakeEnv.new(),
  Fs, Disk, FileInfo = FakeDisk.new(),
  Log = FakeLog.new(),
  Signals = FakeSignals.new(),
  Stdin = FakeStdin { input: [], stays_open: true },
  Stdout, Console = FakeStdout.new(),
  Terminal = FakeTerminal.new()

test "q quits, and the terminal is put back" {
  // If the q were lost, the program would rightly keep running.
  run_as_written()
  Stdin.after(1s, "+")
  Stdin.after(2s, "q")
  expect main() == 0 and Terminal.mode is :normal
  expect Stdout.out.contains("MV Bayanihan Star")
}

test "Ctrl-C isn't a success" {
  run_as_written()
  Stdin.after(1s, ctrl_c)
  expect main() == 130
}

test "the terminal is put back after SIGTERM" {
  run_as_written()  // If the signal were lost, the program would rightly keep running.
  Signals.after(1s, :term)
  _ = main()
  expect Terminal.mode is :normal and Signals.exit_signal == :term
}

test "it says so if there's no terminal" {
  Terminal.attached = false
  expect main() == 1 and Log.lines.any(line => line.contains("can't use the terminal"))
}

fn start_with_plan(text: Str) {
  Env.arguments = ["plan.txt"]
  Fs.files["plan.txt"] = copy text.bytes
}

test "the plan that's named is shown" {
  run_as_written()
  start_with_plan(plan.sample.replace("Bayanihan", "Mabuhay"))
  Stdin.after(1s, "q")
  expect main() == 0 and Stdout.out.contains("MV Mabuhay Star")
}

test "a mistake in the plan is reported, and the screen is left alone" {
  run_as_written()
  start_with_plan(plan.sample.replace("call 20m", "call soon"))
  expect main() == 1 and Stdout.out.is_empty()
  expect Log.lines == ["callhome: line 3: expected a length such as 20m or 1h30m, but found `soon`"]
}

test "a name that isn't in UTF-8 is reported with its line" {
  run_as_written()
  Env.arguments = ["plan.txt"]
  Fs.files["plan.txt"] = concat(["# Niño\r\n\r\nperson UTC \"Ni", [0xf1], "o\"\r\n"])
  expect main() == 1
  expect Log.lines == ["callhome: line 3: this isn't UTF-8 text, so save the plan as UTF-8"]
}

test "something that the plan lacks is reported with no line" {
  run_as_written()
  start_with_plan("ship UTC")
  expect main() == 1 and Log.lines == ["callhome: the plan has no `voyage` line"]
}

test "a missing plan is reported" {
  run_as_written()
  Env.arguments = ["plan.txt"]
  expect main() == 1 and Log.lines == ["callhome: plan.txt: no such file or folder"]
}

test "--sample prints the sample" {
  Env.arguments = each(["--sample"], ["--sample", "--for", "Maria"])
  expect main() == 0 and Stdout.out.utf8() == plan.sample
}

// Runs main on `original`, which is replaced by `edited` between the first keys and the second.
fn reload_as(
  edited: Str,
  first_keys: Str = "1",
  second_keys: Str = "r",
  original: Str = plan.sample,
) {
  run_as_written()
  start_with_plan(original)
  Stdin.after(1s, first_keys)
  Stdin.after(3s, second_keys)
  Stdin.after(4s, "q")
  (exit_code, _) = tasks.all(
    () => main(),
    () => {
      _ = tasks.sleep(2s)
      io.save("plan.txt", edited)
    },
  )

  expect exit_code == 0
}

fn last_screen() -> Text {
  var pane = tui.Pane.new(80, 24, 0)
  _ = pane.push(Stdout.out.cut_bytes("\x1b[?1049l").0)
  pane.frame(0).text()
}

test "r reads the plan again, and keeps who's chosen" {
  reload_as(plan.sample.replace("Bayanihan", "Mabuhay"))
  expect last_screen().contains("MV Mabuhay Star") and last_screen().contains("○ Maria")
}

test "a plan that's been broken leaves the old one on the screen" {
  reload_as(plan.sample.replace("call 20m", "call soon"))
  expect last_screen().contains("MV Bayanihan Star") and Stdout.out.contains("Not reloaded: line 3")
}

// The proof that a birthday leads to a window relies on this.
test "the plan can't change under the list of birthdays" {
  reload_as(plan.sample.replace("Bayanihan", "Mabuhay").replace("\nsignal", "\n#"), "b", "r\r")
  expect last_screen().contains("MV Bayanihan Star") and last_screen().contains("to call Maria")
}

const mistyped_year = """
  voyage 2027-01-14 00:00 to 2027-01-19 00:00
  ship UTC+12
  signal 2027-01-15 18:00 to 2027-01-15 20:00
  duty 2026-01-15 18:00 to 2026-01-15 20:00
  person Asia/Manila "Maria"
  awake daily 00:00-24:00
  """

test "a duty with a mistyped year is pointed out when the plan is opened, until the next key" {
  run_as_written()
  start_with_plan(mistyped_year)
  Stdin.after(1s, "p")
  Signals.after(2s, :term)
  _ = main()
  expect Stdout.out.contains("Not during the voyage: line 4")
  expect last_screen().contains("2h to call Maria") and not last_screen().contains("Not during")
}

test "what's not during the voyage is pointed out again by r" {
  more = """
    watch daily 16:00-20:00 until 2026-03-06
    clock 2028-01-17 02:00 +1h
    sleep 2027-01-13 22:00 to 2027-01-14 00:01
    """
  reload_as(mistyped_year.replace("person", "{more}\nperson"), original: mistyped_year)
  expect Stdout.out.contains("Reloaded the plan. Not during the voyage: line 4 and 2 more")
}

test "once the year is mended, r says only that the plan was reloaded" {
  reload_as(mistyped_year.replace("2026", "2027"), original: mistyped_year)
  expect Stdout.out.contains("Reloaded the plan.") and not Stdout.out.contains("plan. Not during")
}

test "a broken promise is pointed out, ahead of what's not during the voyage" {
  run_as_written()
  start_with_plan(with_lines([
    "busy 2026-03-25 10:00 to 2026-03-25 11:00",
    promise("04-25 04:00", "04-25 04:30", ["Ana"]),
    promise("03-25 04:00", "03-25 04:30", ["Ana"]),
    promise("03-25 01:45", "03-25 02:15", ["Maria"]),
  ]))

  Stdin.after(1s, "q")
  expect main() == 0
  expect Stdout.out.contains("Broken promise: line 14 and 1 more. Not during the voyage: line 13")
}

test "r points out a promise that the ship's new schedule breaks" {
  original = with_lines([promise("03-28 04:00", "03-28 04:30", ["Maria", "Liza"])])
  reload_as(original.replace("watch", "clock 2027-03-27 02:00 -1h\nwatch"), original: original)
  expect Stdout.out.contains("Reloaded the plan. Broken promise: line 14")
  expect not Stdout.out.contains("line 13")
}

test "--for prints a message, and needs no terminal" {
  run_as_written()
  Terminal.attached = false
  start_with_plan(with_lines([promise("03-27 04:00", "03-27 04:10", ["Liza"])]))
  Env.arguments = ["--for", "Liza", "plan.txt"]
  expect main() == 0 and Stdout.out.utf8() == """
    Calls for Liza, in London time
    Call: Sat 27 Mar 04:00 to 04:10
    No signal: Mon 29 Mar 09:00 to Fri 2 Apr 13:00

    """
}

test "--for refuses an unknown name, with the plan's names" {
  run_as_written()
  start_with_plan(family_plan.text)
  Env.arguments = ["--for", "Marie", "plan.txt"]
  expect main() == 1 and Stdout.out.is_empty()
  expect Log.lines == ["callhome: there's no person called Marie, only Maria, Ana and Liza"]
}

test "--for needs a plan, whoever it's for" {
  run_as_written()
  Env.arguments = ["--for", each("Maria", "Nobody")]
  expect main() == 2 and Stdout.out.is_empty()
  expect Log.lines == ["callhome: --for needs a plan (see --help)"]
}

const new_year = utc("01-01 00:00") * 60_000

test "--for describes the sample once that's saved and named"
    with Clock = FakeClock { ms: new_year } {
  run_as_written()
  start_with_plan(plan.sample)
  Env.arguments = ["--for", "Maria", "plan.txt"]
  expect main() == 0 and Log.lines.is_empty()
  expect Stdout.out.utf8()?.count("No signal") == 4
}

// The promise is at 22:00 in New York, just as Liza goes to bed.
fn start_with_liza_in(place: Str) {
  start_with_plan("""
    voyage 2027-06-28 00:00 to 2027-07-05 00:00
    ship UTC
    signal daily 00:00-24:00
    person {place} "Liza"
    awake daily 06:00-22:00
    promise 2027-07-02 02:00 UTC to 2027-07-02 02:30 UTC "Liza"
    """)
}

test "a zone that doesn't say where someone lives is refused, by the viewer and by --for" {
  run_as_written()
  place = each("EST", "GMT", "CET", "Singapore", "Etc/GMT+8", "Etc/UTC")
  start_with_liza_in(place)
  Env.arguments = each(["--for", "Liza", "plan.txt"], ["plan.txt"])
  Stdin.after(1s, "q")
  expect main() == 1 and Stdout.out.is_empty()
  expect Log.lines
    == ["callhome: line 4: expected a time zone such as Asia/Manila or UTC+8, but found `{place}`"]
}

test "a place's name follows summer time, and an offset doesn't" {
  run_as_written()
  (place, line) = each(
    ("America/New_York", "Can't call: Thu 1 Jul 22:00 to 22:30"),
    ("US/Eastern", "Can't call: Thu 1 Jul 22:00 to 22:30"),
    ("UTC-5", "Call: Thu 1 Jul 21:00 to 21:30"),
  )

  start_with_liza_in(place)
  Env.arguments = ["--for", "Liza", "plan.txt"]
  expect main() == 0 and Stdout.out.ends_with(" time\n{line}\n")
}

// Runs --for on this plan, and returns its exit code and the message.
fn send(name: Str, text: Str) -> (u8, Text) {
  run_as_written()
  start_with_plan(text)
  Env.arguments = ["--for", name, "plan.txt"]
  exit_code = main()
  (exit_code, Stdout.out.utf8_lossy())
}

const to_maria = "Calls for Maria, in Manila time"

fn plan_with_duty_in(year: Int) -> Text {
  two_dates.plan_with("duty {year}-02-12 00:00 to {year}-02-12 04:00")
}

test "--for warns of a mistyped year, and keeps that out of the message"
    with Clock = FakeClock { ms: new_year } {
  expect send("Maria", plan_with_duty_in(2026))
    == (0, "{to_maria}\nCall: Thu 11 Feb 20:00 to 20:15\n")
  expect Log.lines == ["callhome: Not during the voyage: line 4"]
}

test "--for has no warning if every line is during the voyage"
    with Clock = FakeClock { ms: new_year } {
  text =
    each(plan_with_duty_in(2027), two_dates.plan_with("watch daily 00:00-04:00 from 2027-02-12"))
  expect send("Maria", text) == (0, "{to_maria}\nCan't call: Thu 11 Feb 20:00 to 20:15\n")
  expect Log.lines.is_empty()
}

test "--for gives just that warning if a promise is broken too"
    with Clock = FakeClock { ms: new_year } {
  more =
    "{promise("02-11 15:00", "02-11 15:15", ["Maria"])}\nbusy 2026-02-09 08:00 to 2026-02-09 12:00"
  expect send("Maria", plan_with_duty_in(2026) + more)
    == (0, "{to_maria}\nCall: Thu 11 Feb 20:00 to 20:15\nCan't call: Thu 11 Feb 23:00 to 23:15\n")
  expect Log.lines == ["callhome: Not during the voyage: line 4 and 1 more"]
}

test "an unknown name gets only its refusal" {
  expect send("Marie", plan_with_duty_in(2026)) == (1, "")
  expect Log.lines == ["callhome: there's no person called Marie, only Maria"]
}

// The made-up voyage ends this many ticks early.
type Shortening = Int where 0 <= it < 600

test "whoever it's for, --for tells of just the lines that aren't lived during the voyage" (
  seed: u64,
  shortening: Shortening,
) {
  lived = lived_plan.make_up(seed)
  end = lived.end - shortening
  (exit_code, printed) = send(each("Ana", "Ben", "Cora"), lived.text_with_voyage(lived.start, end))
  expect exit_code == 0 and printed.starts_with("Calls for") and not printed.contains("Not during")
  match lived.outside_notice(lived.start, end) {
    some(notice) => expect Log.lines == ["callhome: {notice}"]
    none => expect Log.lines.is_empty()
  }
}
