// A Session runs the view with no terminal.
import time
import ./plan

const up = "\x1b[A"
const down = "\x1b[B"
const left = "\x1b[D"
const right = "\x1b[C"
const home = "\x1b[H"
const end = "\x1b[F"
const page_down = "\x1b[6~"

fn utc(text: Str) -> Instant {
  (time.parse("{text}:00Z") else panic("a bad time")).seconds() / 60
}

// 14:00 on Wednesday, both aboard and in Manila.
const now = utc("2027-01-06T06:00")

type Viewer { app: App, session: ui.Session }

fn Viewer.new(text: Str = plan.sample, size: (Int, Int) = (80, 24)) -> Viewer {
  var viewer = Viewer { app: App.new(plan.parse(text), now), session: ui.Session.new(size) }
  _ = viewer.press("")
  viewer
}

// Returns the text on the screen after these keys.
fn Viewer.press(edit self, keys: Str) -> Text {
  @session.send_keys(keys)
  frame = @session.render((edit provider) => with ui.View = edit provider { show(edit @app, now) })
  frame.text()
}

fn screen_after(keys: Str) -> Text {
  var viewer = Viewer.new()
  viewer.press(keys)
}

fn app_after(keys: Str) -> App {
  var viewer = Viewer.new()
  _ = viewer.press(keys)
  viewer.app
}

test "the lanes are stacked, with the calls below" {
  screen = screen_after("")
  for name in [
    "MV Bayanihan Star", "Duty", "watch", "Sleep", "Satellite", "Ana", "School", "Calls",
  ] {
    expect screen.contains(name)
  }
}

test "each clock has one ruler, however many people go by it" {
  screen = screen_after("").cut_text("\nCalls").0
  for name in ["Ship", "Manila", "London"] { expect screen.count("\n{name.pad_end(15)}") == 1 }
}

test "the cursor moves by columns, and stops at the ends" {
  expect app_after(right + right + left).cursor == now + 30
  expect app_after(page_down).cursor == now + 32 * 30
  expect app_after(home + left).cursor == utc("2027-01-04T00:00")
  expect app_after(end + right).cursor == utc("2027-06-04T03:59")
}

test "zooming runs from an hour to the whole voyage, and leaves the cursor alone" {
  expect screen_after("+++++").contains("1 column = 1m")
  expect screen_after(each("v", "-------")).contains("1 column = 2d 7h 49m")
  expect app_after("v++++++++").cursor == now
}

test "a window that's too small says so, and q still quits" {
  var viewer = Viewer.new(size: (39, 24))
  expect viewer.press("").contains("at least 40 by 12")
  _ = viewer.press("q")
  expect viewer.session.has_quit()
}

test "n and p go from call to call, and t comes back to now" {
  // Signal starts at 17:00, and Miguel goes to bed at 20:30.
  screen = screen_after("n")
  expect screen.contains("3h 30m to call Maria, Ana and Miguel")
  expect screen.contains("Ship           Wed 6 Jan 17:00 to 20:30")
  expect app_after("nnp").cursor == app_after("n").cursor
  expect app_after("nnt").cursor == now
}

test "after the last call, n stays put" {
  expect app_after(end + "pnn").cursor == app_after(end + "p").cursor
}

test "a digit or Space changes who's on the call" {
  expect screen_after("3n").contains("4h 30m to call Maria and Ana")
  expect screen_after(down.repeat(9) + up + " n").contains("4h 30m to call Maria and Ana")
  expect screen_after("1234n").contains("London         Thu 7 Jan 09:00 to 13:30")
  expect screen_after("123n").contains("Choose who to call.")
  expect app_after("9").chosen == app_after("").chosen
}

test "asking for longer calls drops the short windows" {
  expect screen_after("]]").contains("calls of 30m or more")
  expect screen_after("[[[[[").contains("calls of 5m or more")
  expect screen_after("]".repeat(38) + "n").contains("Wed 6 Jan 17:00 to 20:30")
  expect not screen_after("]".repeat(39) + "n").contains("Wed 6 Jan 17:00 to 20:30")
}

test "a short window scrolls to the marked relative, and keeps the calls in sight" {
  var viewer = Viewer.new(size: (80, 18))
  top = viewer.press("")
  expect top.contains("\nShip") and top.contains("› 1 ● Maria") and top.contains("Calls ↓5")
  bottom = viewer.press(down.repeat(3))
  expect bottom.contains("Voyage ↑5")
    and bottom.contains("› 4 ○ Ate Liza")
    and bottom.contains("Calls  ")
}
