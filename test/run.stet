// Types into the built program, PROGRAM, on a terminal of its own, and checks what it draws.
import exec
import file_details
import io
import net
import settings
import tasks
import time
import extra/tui

// Plays the program's output on `screen`, which is a terminal emulator, until that shows `text`.
fn wait_for(terminal: net.Conn, edit screen: tui.Pane, text: Str) {
  while not screen.frame(0).text().contains(text) {
    output = tasks.limit_waits(10s, () => terminal.next()) catch _ { none }
    _ = screen.push(output else panic("it didn't show {text}, but {screen.frame(0).text()}"))
  }
}

// Each step has keys to type, and some text that the screen then has to show.
fn play(command: Command, steps: [(Str, Str)]) {
  options = exec.Start {
    input: :terminal,
    output: :terminal,
    rows: 24,
    columns: 80,
    input_permit: exec.any_input(),
  }

  :started(child) = exec.start(command, options) else panic("it didn't start")
  terminal = Exec.stream(child, :input) else panic("it has no terminal")
  var screen = tui.Pane.new(80, 24, 0)
  for (keys, text) in steps {
    terminal.add(keys.bytes)
    wait_for(terminal, edit screen, text)
  }

  terminal.add("q".bytes)

  // Read to the end, since it can't end while the terminal's buffer is full.
  while tasks.limit_waits(10s, () => terminal.next()) is not none {}
  if not exec.wait_for_end(child) is :exited(0) { panic("it didn't end cleanly") }
}

// Forty years at sea, with the clock changed every third day and thirty relatives to call.
fn long_plan() -> Text {
  var plan = """
    voyage 2030-01-01 00:00 to 2070-01-01 00:00
    ship UTC
    watch daily 22:00-06:00
    signal daily 08:00-20:00
    signal daily 20:00-22:00 until 2029-12-31

    """
  first = time.Date { year: 2030, month: 1, day: 2 }.day_number()
  for change in 0..40 * 365 / 3 {
    date = time.Date.from_day_number(first + 3 * change)
    plan.add("clock {date} 02:00 {if change % 16 < 8 { "+" } else { "-" }}1h\n")
  }

  for number in 0..30 {
    place = ["Asia/Manila", "Europe/London", "America/Toronto"][number % 3]
    plan.add("person {place} \"Cousin {number}\"\nbirthday 06-{(number + 1).zero_pad(2)}\n")
    plan.add("awake daily 06:00-22:00\nbusy mon-fri 09:00-17:00\n")
  }

  plan
}

// A call on every day of the forty years. Some are broken, as the ship's clock comes and goes.
fn daily_promises() -> Text {
  first = time.Date { year: 2030, month: 1, day: 1 }.day_number()
  List
    .filled_by(40 * 365, days => {
      date = time.Date.from_day_number(first + days)
      "promise {date} 12:00 UTC to {date} 12:30 UTC \"Cousin 0\" \"Cousin 3\"\n"
    })
    .join("")
}

// The plan is named by a link from another folder, which has to stay a link.
fn check_promises(program: Command) {
  before = long_plan() + daily_promises()
  io.make_folders("plans")
  io.save("plans/promised.txt", before)
  file_details.make_symlink("plans/promised.txt", "link.txt")
  play("{program} link.txt", [("", "Cousin 0"), ("v\x1b[Fp\r", "Promised Cousin 0")])
  added = io.read_text("plans/promised.txt").strip_prefix(before).map(line => Text(line))
  if added is not some(line) or not line.starts_with("promise 2069-12-31 ") {
    panic("the promise wasn't added at the end")
  }

  play("{program} link.txt", [
    ("", "Cousin 0"),
    ("\x1b[Flxy", "Removed the promise."),
    ("l", "q quit"),
  ])
  if io.read_text("plans/promised.txt") != before { panic("the plan isn't as it was") }

  play("{program} link.txt", [
    ("", "Cousin 0"),
    ("\x1b[Fp\r", "Promised Cousin 0"),
    ("l\x1b[Hxy", "Removed the promise."),
    ("u", "Undone: the promise is back at Tue 1 Jan 12:00 aboard."),
    ("lu", "Undone: no promise at Tue 31 Dec"),
    ("u", "Nothing to undo."),
  ])
  if io.read_text("plans/promised.txt") != before { panic("undoing left a trace in the plan") }
}

fn main() {
  program = settings.program("PROGRAM") else panic("PROGRAM isn't set")
  play(program, [("", "1 column = 30m"), ("\x1b[Hn", "to call Maria"), ("+", "1 column = 15m")])

  io.save("long.txt", long_plan())
  play("{program} long.txt", [
    ("", "Cousin 0"),
    ("", "Not during the voyage: line 5"),
    ("r", "Reloaded the plan. Not during the voyage: line 5"),
    ("\x1b[Hn", "Manila         Tue 1 Jan 17:00 to 22:00"),
    ("v", "1 column = 224d"),
    ("b", "Nearest call"),
    ("\r", "Cousin 0's birthday is Sat 1 Jun"),
  ])

  check_promises(program)

  // A named pipe gives its plan once, and opening it again would wait for another writer.
  file_details.make_pipe("piped.txt", 0x180)
  :started(writer) =
    exec.start("cp long.txt piped.txt", exec.Start {}) else panic("cp didn't start")
  play("{program} piped.txt", [
    ("", "Cousin 0"),
    ("\x1b[Fp\r", "Not saved: the plan came through a pipe"),
    ("r", "Not reloaded"),
  ])
  if not exec.wait_for_end(writer) is :exited(0) { panic("cp didn't end cleanly") }
}
