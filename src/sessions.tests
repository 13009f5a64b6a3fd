// Types at the real main on a simulated machine, and checks the screen and the plan's file.
import extra/tui
import server/scenarios { HostProcess }
import ./family_plan { promise, with_lines }
import ./key_codes { ctrl_c, down, end, enter, escape, home, right }
import ./main
import ./plan
import ./steady_plan
import ./times { utc }

with scenarios

table Exit  | key: Str | code: Int {
  quit      | "q"      | 0
  interrupt | ctrl_c   | 130
}

// Runs main on a simulated machine, and lets `user` type at it. Ctrl-C ends it even in a dialog.
fn with_viewer_open(
  text: Str,
  arguments: Str = "plan.txt",
  exit: Exit = :interrupt,
  user: fn(HostProcess),
) {
  scenarios.run(main.main, autostart: false, files: [("plan.txt", text.bytes)], () => {
    viewer = scenarios.start_command(arguments, has_terminal: true)
    scenarios.wait(1s)
    user(viewer)
    viewer.type_text(exit.key)
    expect viewer.wait_for_exit(1s) == exit.code
  })
}

// A terminal starts with 24 rows, and a test may give it up to this many.
const most_rows = 30

// Returns the text on the screen after these keys.
fn press(viewer: HostProcess, keys: Str) -> Text {
  viewer.type_text(keys)
  scenarios.wait(1s)
  var pane = tui.Pane.new(80, most_rows, 0)
  _ = pane.push(viewer.terminal_output().bytes)
  pane.frame(0).text()
}

fn saved_plan() -> Text {
  scenarios.read_file("plan.txt") else panic("the plan is gone")
}

// Saves the plan as an editor would.
fn edit_plan(text: Str) { scenarios.write_file("plan.txt", text) }

// Waits until a few seconds into that minute.
fn wait_until(when: Str) {
  scenarios.wait(Moment.from_seconds(utc(when) * 60 + 5) - Clock.now())
}

// What --for prints, while the viewer is still open.
fn sent_to(name: Str) -> Text { scenarios.run_command("--for {name} plan.txt").stdout }

const readme_plan = """
  voyage 2037-03-23 00:00 to 2037-04-02 00:00 "MV Bayanihan Star"
  call 30m

  ship UTC+12
  clock 2037-03-25 00:00 -24h   # the date line, so Tuesday comes twice
  watch daily 12:00-16:00
  sleep daily 22:00-06:00
  signal daily 10:00-20:00 until 2037-03-27

  person Asia/Manila "Maria"
    awake daily 06:00-22:00

  person Europe/London "Liza"
    awake daily 07:00-23:00

  """

test "the example in README.md runs as it's shown" {
  with_viewer_open(readme_plan, exit: :quit, viewer => {
    screen = press(viewer, "2n{enter}")
    expect screen.contains("\n1h to call Maria and Liza\n")
    expect screen.contains("Promised Maria and Liza a call: Mon 23 Mar 10:00 to 10:30 aboard.")
    line = `promise 2037-03-22 22:00 UTC to 2037-03-22 22:30 UTC "Maria" "Liza"`
    expect saved_plan() == "{readme_plan}{line}\n"
    expect sent_to("Maria") == """
      Calls for Maria, in Manila time
      Call: Mon 23 Mar 06:00 to 06:30, with Liza
      No signal: Sat 28 Mar 16:00 to Thu 2 Apr 20:00

      """
  })
}

test "r reads the plan again, and keeps who's chosen" {
  with_viewer_open(plan.sample, exit: :quit, viewer => {
    _ = press(viewer, "1")
    edit_plan(plan.sample.replace("Bayanihan", "Mabuhay"))
    screen = press(viewer, "r")
    expect screen.contains("MV Mabuhay Star") and screen.contains("○ Maria")
  })
}

test "a plan that's been broken leaves the old one on the screen" {
  with_viewer_open(plan.sample, exit: :quit, viewer => {
    edit_plan(plan.sample.replace("call 20m", "call soon"))
    screen = press(viewer, "r")
    expect screen.contains("MV Bayanihan Star") and screen.contains("Not reloaded: line 3")
  })
}

// The proof that a birthday leads to a window relies on this.
test "the plan can't change under the list of birthdays" {
  with_viewer_open(plan.sample, exit: :quit, viewer => {
    _ = press(viewer, "b")
    edit_plan(plan.sample.replace("Bayanihan", "Mabuhay").replace("\nsignal", "\n#"))
    screen = press(viewer, "r{enter}")
    expect screen.contains("MV Bayanihan Star") and screen.contains("to call Maria")
  })
}

const mistyped_year = """
  voyage 2027-01-14 00:00 to 2027-01-19 00:00
  ship UTC+12
  signal 2027-01-15 18:00 to 2027-01-15 20:00
  duty 2026-01-15 18:00 to 2026-01-15 20:00
  person Asia/Manila "Maria"
  awake daily 00:00-24:00
  """

test "a duty with a mistyped year is pointed out when the plan is opened, until the next key" {
  with_viewer_open(mistyped_year, viewer => {
    expect press(viewer, "").contains("Not during the voyage: line 4")
    screen = press(viewer, "p")
    expect screen.contains("2h to call Maria") and not screen.contains("Not during")
  })
}

test "what's not during the voyage is pointed out again by r" {
  more = """
    watch daily 16:00-20:00 until 2026-03-06
    clock 2028-01-17 02:00 +1h
    sleep 2027-01-13 22:00 to 2027-01-14 00:01
    """
  with_viewer_open(mistyped_year, exit: :quit, viewer => {
    edit_plan(mistyped_year.replace("person", "{more}\nperson"))
    expect press(viewer, "r")
      .contains("Reloaded the plan. Not during the voyage: line 4 and 2 more")
  })
}

test "once the year is mended, r says only that the plan was reloaded" {
  with_viewer_open(mistyped_year, exit: :quit, viewer => {
    edit_plan(mistyped_year.replace("2026", "2027"))
    screen = press(viewer, "r")
    expect screen.contains("Reloaded the plan.") and not screen.contains("Not during")
  })
}

test "a broken promise is pointed out, ahead of what's not during the voyage" {
  text = with_lines([
    "busy 2026-03-25 10:00 to 2026-03-25 11:00",
    promise("04-25 04:00", "04-25 04:30", ["Ana"]),
    promise("03-25 04:00", "03-25 04:30", ["Ana"]),
    promise("03-25 01:45", "03-25 02:15", ["Maria"]),
  ])

  with_viewer_open(text, exit: :quit, viewer => {
    expect press(viewer, "")
      .contains("Broken promise: line 14 and 1 more. Not during the voyage: line 13")
  })
}

fn with_clock_put_back(text: Str) -> Text {
  text.replace("watch", "clock 2027-03-27 02:00 -1h\nwatch")
}

test "r points out a promise that the ship's new schedule breaks" {
  text = with_lines([promise("03-28 04:00", "03-28 04:30", ["Maria", "Liza"])])
  with_viewer_open(text, exit: :quit, viewer => {
    edit_plan(with_clock_put_back(text))
    expect press(viewer, "r").contains("Reloaded the plan. Broken promise: line 14")
    expect not viewer.terminal_output().contains("line 13")
  })
}

test "the chart names people in its order and a promise in the plan's, and r marks the first" {
  with_viewer_open(steady_plan.text, viewer => {
    viewer.resize(80, 30)
    screen = press(viewer, "3n{enter}")
    expect screen.contains("\n2h to call Maria, Ana and Liza\n") and screen.contains("› 3 ● Liza")
    expect screen.contains("Promised Maria, Liza and Ana a call: Mon 23 Mar 10:00 to 10:30 aboard.")
    reloaded = press(viewer, "r")
    for row in ["› 1 ● Maria", "  2 ● Ana", "  3 ● Liza"] { expect reloaded.contains("\n{row}") }
  })
}

test "q closes the help or the list, and only the next q quits" {
  (keys, title) = each(("?", "Keys (Esc closes)"), ("n{enter}l", "Promises, in ship's time"))
  with_viewer_open(steady_plan.text, exit: :quit, viewer => {
    viewer.resize(80, 30)
    expect press(viewer, keys).contains(title)
    expect not press(viewer, "q").contains(title) and viewer.exit_code() is none
  })
}

const first_call = promise("03-24 22:00", "03-24 22:30", ["Maria", "Ana"])

test "Enter promises a call from the cursor, or one that ends with the window" {
  with_viewer_open(family_plan.text, viewer => {
    expect press(viewer, enter).contains("the cursor is in no call window")
      and saved_plan() == family_plan.text
    screen = press(viewer, "n{enter}")
    expect screen.contains("Promised Maria and Ana a call: Thu 25 Mar 10:00 to 10:30 aboard.")
    expect screen.contains("✓") and saved_plan() == with_lines([first_call])
    expect press(viewer, enter).contains("would overlap the promise at line 13")
    expect press(viewer, "n+{right.repeat(15)}").contains("4h to call Maria and Ana, 15m left")
    _ = press(viewer, enter)
    expect saved_plan()
      == with_lines([first_call, promise("03-25 07:30", "03-25 08:00", ["Maria", "Ana"])])
  })
}

test "a promise has the length that's asked for, and its names in the order of the plan's lines" {
  text = with_lines([`person Asia/Manila "Ben"`, "awake daily 06:00-21:00"])
  with_viewer_open(text, viewer => {
    screen = press(viewer, "24]]n{enter}")
    expect saved_plan()
      == "{text}{promise("03-24 22:00", "03-24 22:40", ["Maria", "Liza", "Ben"])}\n"
    expect screen.contains("calls of 40m")
      and screen.contains("○ Ana")
      and screen.contains("› 4 ● Liza")
  })
}

test "a call may be promised from this minute, but not if it has to start earlier to fit" {
  with_viewer_open(family_plan.text, viewer => {
    wait_until("03-24 23:30")
    expect press(viewer, "]t{enter}").contains("the call would start before now")
    expect saved_plan() == family_plan.text
    _ = press(viewer, "[{enter}")
    expect saved_plan() == with_lines([promise("03-24 23:30", "03-25 00:00", ["Maria", "Ana"])])
  })
}

test "nothing is saved over a change that was made in an editor, until r has read it" {
  with_viewer_open(family_plan.text, viewer => {
    edited = with_lines(["# buy a phone card"])
    edit_plan(edited)
    screen = press(viewer, "n{enter}")
    expect screen.contains("press r first")
      and not screen.contains("Promised")
      and saved_plan() == edited
    _ = press(viewer, "r{enter}")
    expect saved_plan() == "{edited}{first_call}\n"
  })
}

test "nothing is saved over an edit in which r found a mistake" {
  with_viewer_open(family_plan.text, viewer => {
    edited = with_lines(["buy a phone card"])
    edit_plan(edited)
    expect press(viewer, "rn{enter}").contains("press r first") and saved_plan() == edited
  })
}

test "CR LF is kept, and ends a last line that had no ending" {
  text = family_plan.text.trim_end().replace("\n", "\r\n")
  with_viewer_open(text, viewer => {
    _ = press(viewer, "n{enter}")
    expect saved_plan() == "{text}\r\n{first_call}\r\n"
  })
}

test "the built-in sample takes no promise" {
  with_viewer_open("", arguments: "", viewer => {
    screen = press(viewer, "n{enter}")
    expect screen.contains("Not saved: this is the built-in sample")
      and not screen.contains("Promised")
  })
}

const too_long = promise("03-25 04:00", "03-25 08:01", ["Maria"])

test "x removes a promise only once I confirm by y" {
  with_viewer_open(with_lines([too_long]), viewer => {
    expect press(viewer, "lyx").contains("Remove this promise?")
    _ = press(viewer, enter)
    expect press(viewer, escape).contains("no signal") and saved_plan() == with_lines([too_long])
    screen = press(viewer, "xy")
    expect screen.contains("Removed the promise.") and not screen.contains("Promise")
    expect saved_plan() == family_plan.text
  })
}

test "each removal takes the line that's selected, though those after it have moved up" {
  last = promise("03-27 04:00", "03-27 04:10", ["Liza"])
  with_viewer_open(with_lines([last, "# one", first_call, "# two", too_long]), viewer => {
    expect press(viewer, "l{end}xy").contains("Removed the promise.")
    expect saved_plan() == with_lines(["# one", first_call, "# two", too_long])
    _ = press(viewer, "xy")
    expect saved_plan() == with_lines(["# one", first_call, "# two"])
  })
}

test "no line is removed from a plan that's changed while I'm asked" {
  with_viewer_open(with_lines([too_long]), viewer => {
    _ = press(viewer, "lx")
    edited = with_lines(["# buy a phone card", too_long])
    edit_plan(edited)
    screen = press(viewer, "y")
    expect screen.contains("press r first") and screen.contains("✗") and saved_plan() == edited
    _ = press(viewer, "rlxy")
    expect saved_plan() == with_lines(["# buy a phone card"])
  })
}

test "when the ship's schedule breaks a promise, m moves it to the nearest time that isn't taken" {
  (others, from, to): (List<Text>, Str, Str) = each(
    ([], "03-28 05:00", "03-28 05:30"),
    ([promise("03-28 05:00", "03-28 05:20", ["Ana"])], "03-28 05:20", "03-28 05:50"),
  )

  text = with_lines([promise("03-28 04:00", "03-28 04:30", ["Maria", "Liza"])] + others)
  with_viewer_open(text, viewer => {
    edit_plan(with_clock_put_back(text))
    expect press(viewer, "r").contains("Broken promise: line 14")
    list = press(viewer, "l")
    expect list.contains("✗ Sat 27 Mar 15:00, 30m with Maria and Liza")
      and list.contains("Broken: watch")
    expect sent_to("Maria").contains("\nCan't call: Sun 28 Mar 12:00 to 12:30, with Liza\n")
    expect press(viewer, "m")
      .contains("Moved the promise: Sat 27 Mar 16:{from[9..]} to 16:{to[9..]} aboard.")
    expect saved_plan()
      == with_clock_put_back(with_lines([promise(from, to, ["Maria", "Liza"])] + others))

    // It's still the one that's selected, though it may have passed another.
    expect press(viewer, "m").contains("this promise isn't broken")
    _ = press(viewer, "xy")
    expect saved_plan() == with_clock_put_back(with_lines(others))
  })
}

fn day_off(from: Str, to: Str) -> Text {
  with_lines(["{promise(from, to, ["Maria"])}  # her day off"])
}

test "m takes the earlier of two times that are as near, unless it's gone, and keeps the comment" {
  (now, from, to) = each(
    ("03-02 00:00", "03-24 23:30", "03-25 00:00"),
    ("03-25 00:00", "03-25 04:00", "03-25 04:30"),
  )

  with_viewer_open(day_off("03-25 01:45", "03-25 02:15"), viewer => {
    wait_until(now)
    _ = press(viewer, "lm")
    expect saved_plan() == day_off(from, to)
  })
}

test "a past promise isn't reported, moved or sent" {
  text = day_off("03-25 01:45", "03-25 02:15")
  with_viewer_open(text, viewer => {
    expect press(viewer, "").contains("Broken promise: line 13")
    wait_until("03-25 02:15")
    expect not press(viewer, "r").contains("Broken")
    expect press(viewer, "lm").contains("this promise is past") and saved_plan() == text
    expect sent_to("Maria").contains("No calls are promised yet.")
  })
}

test "m says so if there's no time for a promise" {
  with_viewer_open(with_lines([too_long]), viewer => {
    expect press(viewer, "lm").contains("there's no time for this promise")
    expect saved_plan() == with_lines([too_long])
  })
}

test "u takes a new promise away, and then there's nothing to undo" {
  with_viewer_open(family_plan.text, viewer => {
    expect press(viewer, "u").contains("Nothing to undo.")
    before = press(viewer, "n")
    screen = press(viewer, "{enter}u")
    expect screen.contains("Undone: no promise at Thu 25 Mar 10:00 aboard.")
    expect saved_plan() == family_plan.text and not screen.contains("Promised")
    expect screen.contains("Ship           Thu 25 Mar 10:00")
      and above_notice(screen) == above_notice(before)
    expect press(viewer, "u").contains("Nothing to undo.")
  })
}

fn above_notice(screen: Str) -> Text { screen.lines()[..23].join("\n") }

test "each u undoes the change before, and a key that was refused doesn't count" {
  with_viewer_open(family_plan.text, viewer => {
    expect press(viewer, "n{enter}{enter}n{enter}u")
      .contains("Undone: no promise at Thu 25 Mar 16:00 aboard.")
    expect saved_plan() == with_lines([first_call])
    expect sent_to("Ana").count("Call: ") == 1
    _ = press(viewer, "u")
    expect saved_plan() == family_plan.text
    expect press(viewer, "u").contains("Nothing to undo.")
  })
}

test "u puts a removed line back in its place, with its comment" {
  lines = family_plan.text.lines().map(line => "{line}\n")
  line = "{promise("03-25 01:45", "03-25 02:15", ["Maria"])}  # her day off\n"
  text = "{lines[..8].join("")}{line}{lines[8..].join("")}"
  with_viewer_open(text, viewer => {
    expect not press(viewer, "lxy").contains("Promise") and saved_plan() == family_plan.text
    screen = press(viewer, "u")
    expect screen.contains("Undone: the promise is back at Thu 25 Mar 13:45 aboard.")
    expect saved_plan() == text
      and screen.contains("\nPromised")
      and not screen.contains("Promises")
  })
}

test "u takes back the ending that a last line was given" {
  text = family_plan.text.trim_end().replace("\n", "\r\n")
  with_viewer_open(text, viewer => {
    expect press(viewer, "n{enter}u").contains("Undone") and saved_plan() == text
  })
}

test "u keeps the cursor, the zoom, who's chosen and the length that's asked for" {
  with_viewer_open(family_plan.text, viewer => {
    before = press(viewer, "n{enter}2]v")
    screen = press(viewer, "u")
    expect saved_plan() == family_plan.text and not screen.contains("Promised")
    expect screen.contains("calls of 35m or more") and screen.contains("2h to call Maria\n")
    expect above_notice(screen).lines().filter(line => not line.is_blank())
      == above_notice(before)
        .lines()
        .filter(line => not line.is_blank() and not line.starts_with("Promised"))
  })
}

test "the built-in sample has nothing to undo" {
  with_viewer_open("", arguments: "", viewer => {
    expect press(viewer, "n{enter}u").contains("Nothing to undo.")
  })
}

test "a change that couldn't be saved leaves nothing to undo" {
  with_viewer_open(family_plan.text, viewer => {
    edit_plan(with_lines(["# buy a phone card"]))
    expect press(viewer, "n{enter}ru").contains("Nothing to undo.")
  })
}

test "u waits for r to read an edit, and then keeps that edit" {
  with_viewer_open(family_plan.text, viewer => {
    _ = press(viewer, "n{enter}n{enter}")
    edited = "# buy a phone card\n{saved_plan().replace("UTC+12", "UTC+11")}# top it up\n"
    edit_plan(edited)
    screen = press(viewer, "u")
    expect screen.contains("Not undone: the plan has changed, so press r first.")
    expect saved_plan() == edited and screen.contains("✓")
    expect press(viewer, "ru").contains("Undone: no promise at Thu 25 Mar 15:00 aboard.")
    expect press(viewer, "u").contains("Undone: no promise at Thu 25 Mar 09:00 aboard.")
    expect saved_plan()
      == "# buy a phone card\n{family_plan.text.replace("UTC+12", "UTC+11")}# top it up\n"
  })
}

test "u says why an edit is in its way, and works once that's gone" {
  (keys, edited, reason): (Text, Text, Str) = each(
    ("n{enter}", with_lines([too_long]), "that promise has since been edited or deleted"),
    ("lxy", with_lines(["#", too_long]), "the promise would overlap the one at line 14."),
    ("lxy", family_plan.text.replace("Maria", "Marie"), "there's no longer a person called Maria."),
  )

  with_viewer_open(with_lines([too_long]), viewer => {
    _ = press(viewer, keys)
    changed = saved_plan()
    edit_plan(edited)
    expect press(viewer, "ruu").contains("Not undone: {reason}") and saved_plan() == edited
    edit_plan(changed)
    expect press(viewer, "ru").contains("Undone") and saved_plan() == with_lines([too_long])
  })
}

test "u does nothing in the help, or while x waits for y" {
  with_viewer_open(family_plan.text, viewer => {
    _ = press(viewer, "n{enter}{each("?", "lx")}u")
    expect saved_plan() == with_lines([first_call])
  })
}

test "in the list, u gives a moved promise its old times, though they're broken" {
  text = day_off("03-25 01:45", "03-25 02:15")
  with_viewer_open(text, viewer => {
    expect press(viewer, "lm").contains("✓ Thu 25 Mar 11:30, 30m with Maria")
    screen = press(viewer, "u")
    expect screen.contains("Undone: the promise is back at Thu 25 Mar 13:45 aboard.")
    expect screen.contains("✗ Thu 25 Mar 13:45, 30m with Maria") and not screen.contains("✓")
    expect saved_plan() == text
    expect sent_to("Maria").contains("\nCan't call: Thu 25 Mar 09:45 to 10:15\n")
    screen_after = press(viewer, "u")
    expect screen_after.contains("Nothing to undo.") and screen_after.contains("Promises, in")
  })
}

test "on the chart, u moves a promise back without opening the list, even once it's past" {
  text = day_off("03-25 01:45", "03-25 02:15")
  with_viewer_open(text, viewer => {
    _ = press(viewer, "lml")
    wait_until("03-26 00:00")
    screen = press(viewer, "u")
    expect screen.contains("Undone")
      and not screen.contains("Promises, in")
      and saved_plan() == text
  })
}

// Asks to remove the promise that's selected, so that the screen names it.
fn is_selected(viewer: HostProcess, time: Str) -> Bool {
  question = press(viewer, "x").cut_text("Remove this promise?").1 else ""
  _ = press(viewer, "n")
  question.lines()[1].contains(time)
}

test "the list selects a promise that has come back, wherever the selection had gone" {
  text = with_lines([
    promise("03-27 04:00", "03-27 04:10", ["Liza"]),
    promise("03-25 01:45", "03-25 02:15", ["Maria"]),
    first_call,
  ])

  with_viewer_open(text, viewer => {
    _ = press(viewer, "l{down}{each("m", "xy")}{each(home, end)}u")
    expect is_selected(viewer, "Thu 25 Mar 13:45") and saved_plan() == text
  })
}

test "when a new promise goes, the list keeps its selection, or takes the next, or else the last" {
  text = with_lines([
    first_call,
    promise("03-25 22:00", "03-25 22:10", ["Liza"]),
    promise("03-25 23:00", "03-25 23:10", ["Liza"]),
  ])
  (calls_on, rows_down, selected) = each(
    (2, 0, "Thu 25 Mar 10:00"),
    (2, 1, "Fri 26 Mar 10:00"),
    (2, 2, "Fri 26 Mar 10:00"),
    (4, 3, "Fri 26 Mar 11:00"),
  )

  with_viewer_open(text, viewer => {
    screen = press(viewer, "{"n".repeat(calls_on)}{enter}l{home}{down.repeat(rows_down)}u")
    expect screen.contains("Undone: no promise") and is_selected(viewer, selected)
  })
}

test "the list closes once u has emptied it" {
  with_viewer_open(family_plan.text, viewer => {
    screen = press(viewer, "n{enter}lu")
    expect screen.contains("Undone: no promise at Thu 25 Mar 10:00 aboard.")
    expect not screen.contains("Promise") and saved_plan() == family_plan.text
  })
}

test "a refused u leaves the list open, and says to close it for r" {
  with_viewer_open(family_plan.text, viewer => {
    _ = press(viewer, "n{enter}l")
    edited = with_lines([first_call, "# buy a phone card"])
    edit_plan(edited)
    screen = press(viewer, "u")
    expect screen.contains("press r first") and screen.contains("Close the list to do that.")
    expect screen.contains("✓ Thu 25 Mar 10:00") and saved_plan() == edited
    _ = press(viewer, escape)
    expect not press(viewer, "u").contains("Close the list")
    _ = press(viewer, "ru")
    expect saved_plan() == with_lines(["# buy a phone card"])
  })
}
