// How the real main starts and ends, and what it prints. src/sessions.tests has what happens in
// between, on the screen. Time is simulated, so waiting takes no time.
import clock { FakeClock }
import sockets { FakeSignals }
import system { FakeDisk, FakeEnv, FakeLog, FakeStdin, FakeStdout }
import unix { FakeTerminal }
import ./date_line_plan
import ./family_plan { promise, with_lines }
import ./key_codes { ctrl_c }
import ./lived_plan
import ./steady_plan
import ./times { utc }

with Env = FakeEnv.new(),
  Fs, Disk, FileInfo = FakeDisk.new(),
  Log = FakeLog.new(),
  Signals = FakeSignals.new(),
  Stdin = FakeStdin { input: [], stays_open: true },
  Stdout, Console = FakeStdout.new(),
  Terminal = FakeTerminal.new()

test "q quits, and the terminal is put back" {
  // If the q were lost, the program would rightly keep running.
  run_as_written()
  Stdin.after(1s, "+")
  Stdin.after(2s, "q")
  expect main() == 0 and Terminal.mode is :normal
  expect Stdout.out.contains("MV Bayanihan Star")
}

test "Ctrl-C isn't a success" {
  run_as_written()
  Stdin.after(1s, ctrl_c)
  expect main() == 130
}

test "the terminal is put back after SIGTERM" {
  run_as_written()  // If the signal were lost, the program would rightly keep running.
  Signals.after(1s, :term)
  _ = main()
  expect Terminal.mode is :normal and Signals.exit_signal == :term
}

test "the viewer says so if there's no terminal" {
  Terminal.attached = false
  expect main() == 1 and Log.lines.any(line => line.contains("can't use the terminal"))
}

fn start_with_plan(text: Str) {
  Env.arguments = ["plan.txt"]
  Fs.files["plan.txt"] = copy text.bytes
}

test "the plan that's named is shown" {
  run_as_written()
  start_with_plan(plan.sample.replace("Bayanihan", "Mabuhay"))
  Stdin.after(1s, "q")
  expect main() == 0 and Stdout.out.contains("MV Mabuhay Star")
}

test "a mistake in the plan is reported, and the screen is left alone" {
  run_as_written()
  start_with_plan(plan.sample.replace("call 20m", "call soon"))
  expect main() == 1 and Stdout.out.is_empty()
  expect Log.lines == ["callhome: line 3: expected a length such as 20m or 1h30m, but found `soon`"]
}

test "a name that isn't in UTF-8 is reported with its line" {
  run_as_written()
  Env.arguments = ["plan.txt"]
  Fs.files["plan.txt"] = concat(["# Niño\r\n\r\nperson UTC \"Ni", [0xf1], "o\"\r\n"])
  expect main() == 1
  expect Log.lines == ["callhome: line 3: this isn't UTF-8 text, so save the plan as UTF-8"]
}

test "something that the plan lacks is reported with no line" {
  run_as_written()
  start_with_plan("ship UTC")
  expect main() == 1 and Log.lines == ["callhome: the plan has no `voyage` line"]
}

test "a missing plan is reported" {
  run_as_written()
  Env.arguments = ["plan.txt"]
  expect main() == 1 and Log.lines == ["callhome: plan.txt: no such file or folder"]
}

test "--sample prints the sample" {
  Env.arguments = each(["--sample"], ["--sample", "--for", "Maria"])
  expect main() == 0 and Stdout.out.utf8() == plan.sample
}

test "--for prints a message, and needs no terminal" {
  run_as_written()
  Terminal.attached = false
  start_with_plan(with_lines([promise("03-27 04:00", "03-27 04:10", ["Liza"])]))
  Env.arguments = ["--for", "Liza", "plan.txt"]
  expect main() == 0 and Stdout.out.utf8() == """
    Calls for Liza, in London time
    Call: Sat 27 Mar 04:00 to 04:10
    No signal: Mon 29 Mar 09:00 to Fri 2 Apr 13:00

    """
}

test "--for refuses an unknown name, with the plan's names" {
  run_as_written()
  start_with_plan(family_plan.text)
  Env.arguments = ["--for", "Marie", "plan.txt"]
  expect main() == 1 and Stdout.out.is_empty()
  expect Log.lines == ["callhome: there's no person called Marie, only Maria, Ana and Liza"]
}

test "--for needs a plan, whoever it's for" {
  run_as_written()
  Env.arguments = ["--for", each("Maria", "Nobody")]
  expect main() == 2 and Stdout.out.is_empty()
  expect Log.lines == ["callhome: --for needs a plan (see --help)"]
}

const new_year = utc("01-01 00:00") * 60_000

test "--for describes the sample once that's saved and named"
    with Clock = FakeClock { ms: new_year } {
  run_as_written()
  start_with_plan(plan.sample)
  Env.arguments = ["--for", "Maria", "plan.txt"]
  expect main() == 0 and Log.lines.is_empty()
  expect Stdout.out.utf8()?.count("No signal") == 4
}

// The promise is at 22:00 in New York, just as Liza goes to bed.
fn start_with_liza_in(place: Str) {
  start_with_plan("""
    voyage 2027-06-28 00:00 to 2027-07-05 00:00
    ship UTC
    signal daily 00:00-24:00
    person {place} "Liza"
    awake daily 06:00-22:00
    promise 2027-07-02 02:00 UTC to 2027-07-02 02:30 UTC "Liza"
    """)
}

test "a zone that doesn't say where someone lives is refused, by the viewer and by --for" {
  run_as_written()
  place = each("EST", "GMT", "CET", "Singapore", "Etc/GMT+8", "Etc/UTC")
  start_with_liza_in(place)
  Env.arguments = each(["--for", "Liza", "plan.txt"], ["plan.txt"])
  Stdin.after(1s, "q")
  expect main() == 1 and Stdout.out.is_empty()
  expect Log.lines
    == ["callhome: line 4: expected a time zone such as Asia/Manila or UTC+8, but found `{place}`"]
}

test "a place's name follows summer time, and an offset doesn't" {
  run_as_written()
  (place, line) = each(
    ("America/New_York", "Can't call: Thu 1 Jul 22:00 to 22:30"),
    ("US/Eastern", "Can't call: Thu 1 Jul 22:00 to 22:30"),
    ("UTC-5", "Call: Thu 1 Jul 21:00 to 21:30"),
  )

  start_with_liza_in(place)
  Env.arguments = ["--for", "Liza", "plan.txt"]
  expect main() == 0 and Stdout.out.ends_with(" time\n{line}\n")
}

// Runs --for on this plan, and returns its exit code and the message.
fn send(name: Str, text: Str) -> (u8, Text) {
  run_as_written()
  start_with_plan(text)
  Env.arguments = ["--for", name, "plan.txt"]
  exit_code = main()
  (exit_code, Stdout.out.utf8_lossy())
}

const to_maria = "Calls for Maria, in Manila time"

test "hours are on the 24-hour clock, so signal from 8:00 to 5:00 runs overnight" {
  text = steady_plan.replacing([(5, "signal daily 8:00-5:00")])
  expect send("Maria", text + `promise 2037-03-24 13:00 UTC to 2037-03-24 13:30 UTC "Maria"`)
    == (0, "{to_maria}\nCall: Tue 24 Mar 21:00 to 21:30\n")
}

test "a promise with a past year is left out of the message, with no warning" {
  line = `promise 2026-03-24 02:00 UTC to 2026-03-24 02:30 UTC "Maria"`
  expect send("Maria", steady_plan.text + line) == (0, "{to_maria}\nNo calls are promised yet.\n")
  expect Log.lines.is_empty()
}

fn plan_with_duty_in(year: Int) -> Text {
  date_line_plan.plan_with("duty {year}-02-12 00:00 to {year}-02-12 04:00")
}

test "--for warns of a mistyped year, and keeps that out of the message"
    with Clock = FakeClock { ms: new_year } {
  expect send("Maria", plan_with_duty_in(2026))
    == (0, "{to_maria}\nCall: Thu 11 Feb 20:00 to 20:15\n")
  expect Log.lines == ["callhome: Not during the voyage: line 4"]
}

test "--for has no warning if every line is during the voyage"
    with Clock = FakeClock { ms: new_year } {
  text = each(
    plan_with_duty_in(2027),
    date_line_plan.plan_with("watch daily 00:00-04:00 from 2027-02-12"),
  )
  expect send("Maria", text) == (0, "{to_maria}\nCan't call: Thu 11 Feb 20:00 to 20:15\n")
  expect Log.lines.is_empty()
}

test "--for warns only of lines outside the voyage, even if a promise is broken too"
    with Clock = FakeClock { ms: new_year } {
  more =
    "{promise("02-11 15:00", "02-11 15:15", ["Maria"])}\nbusy 2026-02-09 08:00 to 2026-02-09 12:00"
  expect send("Maria", plan_with_duty_in(2026) + more)
    == (0, "{to_maria}\nCall: Thu 11 Feb 20:00 to 20:15\nCan't call: Thu 11 Feb 23:00 to 23:15\n")
  expect Log.lines == ["callhome: Not during the voyage: line 4 and 1 more"]
}

test "--for with an unknown name gives only its refusal, and no warning" {
  expect send("Marie", plan_with_duty_in(2026)) == (1, "")
  expect Log.lines == ["callhome: there's no person called Marie, only Maria"]
}

// The made-up voyage ends this many ticks early.
type Shortening = Int where 0 <= it < 600

test "whoever it's for, --for tells of just the lines that aren't lived during the voyage" (
  seed: u64,
  shortening: Shortening,
) {
  lived = lived_plan.make_up(seed)
  end = lived.end - shortening
  (exit_code, printed) = send(each("Ana", "Ben", "Cora"), lived.text_with_voyage(lived.start, end))
  expect exit_code == 0 and printed.starts_with("Calls for") and not printed.contains("Not during")
  match lived.outside_notice(lived.start, end) {
    some(notice) => expect Log.lines == ["callhome: {notice}"]
    none => expect Log.lines.is_empty()
  }
}
