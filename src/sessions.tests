// Types at the real main on a simulated machine, and checks the screen and the plan's file.
import extra/tui
import server/scenarios { HostProcess }
import ./family_plan { promise, utc, with_lines }
import ./main

with scenarios

const enter = "\r"
const right = "\x1b[C"

// Runs main on a simulated machine, and lets `user` type at it.
fn with_viewer_open(text: Str, arguments: Str = "plan.txt", user: fn(HostProcess)) {
  scenarios.run(main.main, autostart: false, files: [("plan.txt", text.bytes)], () => {
    viewer = scenarios.start_command(arguments, has_terminal: true)
    scenarios.wait(1s)
    user(viewer)
    viewer.type_text("\x03")
    expect viewer.wait_for_exit(1s) == 130
  })
}

// Returns the text on the screen after these keys.
fn press(viewer: HostProcess, keys: Str) -> Text {
  viewer.type_text(keys)
  scenarios.wait(1s)
  var pane = tui.Pane.new(80, 24, 0)
  _ = pane.push(viewer.terminal_output().bytes)
  pane.frame(0).text()
}

fn saved_plan() -> Text {
  scenarios.read_file("plan.txt") else panic("the plan is gone")
}

// Waits until a few seconds into that minute.
fn wait_until(when: Str) {
  scenarios.wait(Moment.from_seconds(utc(when) * 60 + 5) - Clock.now())
}

const first_call = promise("03-24 22:00", "03-24 22:30", ["Maria", "Ana"])

test "Enter promises a call from the cursor, or one that ends with the window" {
  with_viewer_open(family_plan.text, viewer => {
    expect press(viewer, enter).contains("the cursor is in no call window")
      and saved_plan() == family_plan.text
    screen = press(viewer, "n{enter}")
    expect screen.contains("Promised Maria and Ana a call: Thu 25 Mar 10:00 to 10:30 aboard.")
    expect screen.contains("✓") and saved_plan() == with_lines([first_call])
    expect press(viewer, enter).contains("would overlap the promise at line 13")
    expect press(viewer, "n+{right.repeat(15)}").contains("4h to call Maria and Ana, 15m left")
    _ = press(viewer, enter)
    expect saved_plan()
      == with_lines([first_call, promise("03-25 07:30", "03-25 08:00", ["Maria", "Ana"])])
  })
}

test "a promise has the length that's asked for, and its names in the order of the plan's lines" {
  text = with_lines([`person Asia/Manila "Ben"`, "awake daily 06:00-21:00"])
  with_viewer_open(text, viewer => {
    screen = press(viewer, "24]]n{enter}")
    expect saved_plan()
      == "{text}{promise("03-24 22:00", "03-24 22:40", ["Maria", "Liza", "Ben"])}\n"
    expect screen.contains("calls of 40m")
      and screen.contains("○ Ana")
      and screen.contains("› 4 ● Liza")
  })
}

test "a call may be promised from this minute, but not if it has to start earlier to fit" {
  with_viewer_open(family_plan.text, viewer => {
    wait_until("03-24 23:30")
    expect press(viewer, "]t{enter}").contains("the call would start before now")
    expect saved_plan() == family_plan.text
    _ = press(viewer, "[{enter}")
    expect saved_plan() == with_lines([promise("03-24 23:30", "03-25 00:00", ["Maria", "Ana"])])
  })
}

test "nothing is saved over a change that was made in an editor, until r has read it" {
  with_viewer_open(family_plan.text, viewer => {
    edited = with_lines(["# buy a phone card"])
    scenarios.write_file("plan.txt", edited)
    screen = press(viewer, "n{enter}")
    expect screen.contains("press r first")
      and not screen.contains("Promised")
      and saved_plan() == edited
    _ = press(viewer, "r{enter}")
    expect saved_plan() == "{edited}{first_call}\n"
  })
}

test "nor is it if r found a mistake" {
  with_viewer_open(family_plan.text, viewer => {
    edited = with_lines(["buy a phone card"])
    scenarios.write_file("plan.txt", edited)
    expect press(viewer, "rn{enter}").contains("press r first") and saved_plan() == edited
  })
}

test "CR LF is kept, and ends a last line that had no ending" {
  text = family_plan.text.trim_end().replace("\n", "\r\n")
  with_viewer_open(text, viewer => {
    _ = press(viewer, "n{enter}")
    expect saved_plan() == "{text}\r\n{first_call}\r\n"
  })
}

test "the built-in sample takes no promise" {
  with_viewer_open("", arguments: "", viewer => {
    screen = press(viewer, "n{enter}")
    expect screen.contains("Not saved: this is the built-in sample")
      and not screen.contains("Promised")
  })
}

const escape = "\x1b"
const too_long = promise("03-25 04:00", "03-25 08:01", ["Maria"])

test "x removes a promise only once I confirm by y" {
  with_viewer_open(with_lines([too_long]), viewer => {
    expect press(viewer, "lyx").contains("Remove this promise?")
    _ = press(viewer, enter)
    expect press(viewer, escape).contains("no signal") and saved_plan() == with_lines([too_long])
    screen = press(viewer, "xy")
    expect screen.contains("Removed the promise.") and not screen.contains("Promise")
    expect saved_plan() == family_plan.text
  })
}

test "each removal takes the line that's selected, though those after it have moved up" {
  last = promise("03-27 04:00", "03-27 04:10", ["Liza"])
  with_viewer_open(with_lines([last, "# one", first_call, "# two", too_long]), viewer => {
    expect press(viewer, "l\x1b[Fxy").contains("Removed the promise.")
    expect saved_plan() == with_lines(["# one", first_call, "# two", too_long])
    _ = press(viewer, "xy")
    expect saved_plan() == with_lines(["# one", first_call, "# two"])
  })
}

test "no line is removed from a plan that's changed while I'm asked" {
  with_viewer_open(with_lines([too_long]), viewer => {
    _ = press(viewer, "lx")
    edited = with_lines(["# buy a phone card", too_long])
    scenarios.write_file("plan.txt", edited)
    screen = press(viewer, "y")
    expect screen.contains("press r first") and screen.contains("✗") and saved_plan() == edited
    _ = press(viewer, "rlxy")
    expect saved_plan() == with_lines(["# buy a phone card"])
  })
}

// What --for prints, while the viewer is still open.
fn sent_to(name: Str) -> Text { scenarios.run_command("--for {name} plan.txt").stdout }

fn with_clock_put_back(text: Str) -> Text {
  text.replace("watch", "clock 2027-03-27 02:00 -1h\nwatch")
}

test "when the ship's schedule breaks a promise, m moves it to the nearest time that isn't taken" {
  (others, from, to): (List<Text>, Str, Str) = each(
    ([], "03-28 05:00", "03-28 05:30"),
    ([promise("03-28 05:00", "03-28 05:20", ["Ana"])], "03-28 05:20", "03-28 05:50"),
  )

  text = with_lines([promise("03-28 04:00", "03-28 04:30", ["Maria", "Liza"])] + others)
  with_viewer_open(text, viewer => {
    scenarios.write_file("plan.txt", with_clock_put_back(text))
    expect press(viewer, "r").contains("Broken promise: line 14")
    list = press(viewer, "l")
    expect list.contains("✗ Sat 27 Mar 15:00, 30m with Maria and Liza")
      and list.contains("Broken: watch")
    expect sent_to("Maria").contains("\nCan't call: Sun 28 Mar 12:00 to 12:30, with Liza\n")
    expect press(viewer, "m")
      .contains("Moved the promise: Sat 27 Mar 16:{from[9..]} to 16:{to[9..]} aboard.")
    expect saved_plan()
      == with_clock_put_back(with_lines([promise(from, to, ["Maria", "Liza"])] + others))

    // It's still the one that's selected, though it may have passed another.
    expect press(viewer, "m").contains("this promise isn't broken")
    _ = press(viewer, "xy")
    expect saved_plan() == with_clock_put_back(with_lines(others))
  })
}

fn day_off(from: Str, to: Str) -> Text {
  with_lines(["{promise(from, to, ["Maria"])}  # her day off"])
}

test "m takes the earlier of two times that are as near, unless it's gone, and keeps the comment" {
  (now, from, to) = each(
    ("03-02 00:00", "03-24 23:30", "03-25 00:00"),
    ("03-25 00:00", "03-25 04:00", "03-25 04:30"),
  )

  with_viewer_open(day_off("03-25 01:45", "03-25 02:15"), viewer => {
    wait_until(now)
    _ = press(viewer, "lm")
    expect saved_plan() == day_off(from, to)
  })
}

test "a past promise isn't reported, moved or sent" {
  text = day_off("03-25 01:45", "03-25 02:15")
  with_viewer_open(text, viewer => {
    expect press(viewer, "").contains("Broken promise: line 13")
    wait_until("03-25 02:15")
    expect not press(viewer, "r").contains("Broken")
    expect press(viewer, "lm").contains("this promise is past") and saved_plan() == text
    expect sent_to("Maria").contains("No calls are promised yet.")
  })
}

test "m says so if there's no time for a promise" {
  with_viewer_open(with_lines([too_long]), viewer => {
    expect press(viewer, "lm").contains("there's no time for this promise")
    expect saved_plan() == with_lines([too_long])
  })
}
