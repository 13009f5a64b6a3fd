// A Session runs the view with no terminal.
import ./family_plan { promise }
import ./key_codes { down, end, enter, escape, home, left, page_down, page_up, right, up }
import ./plan
import ./steady_plan
import ./times { utc }

// 14:00 on Wednesday, both aboard and in Manila.
const now = utc("01-06 06:00")

type Harness { viewer: Viewer, session: ui.Session }

fn Harness.new(text: Str = plan.sample, size: (Int, Int) = (80, 24)) -> Harness {
  var harness = Harness {
    viewer: Viewer.new(App.new(plan.parse(text), now), now),
    session: ui.Session.new(size),
  }

  _ = harness.press("")
  harness
}

// Returns the text on the screen after these keys.
fn Harness.press(edit self, keys: Str) -> Text {
  @session.send_keys(keys)
  frame =
    @session.render((edit provider) => with ui.View = edit provider { show(edit @viewer, now) })
  frame.text()
}

fn screen_after(keys: Str) -> Text {
  var harness = Harness.new()
  harness.press(keys)
}

fn app_after(keys: Str) -> App {
  var harness = Harness.new()
  _ = harness.press(keys)
  harness.viewer.app
}

test "the lanes are stacked, with the calls below" {
  screen = screen_after("")
  for name in [
    "MV Bayanihan Star", "Duty", "watch", "Sleep", "Satellite", "Ana", "School", "Calls",
  ] {
    expect screen.contains(name)
  }
}

test "each clock has one ruler, however many people go by it" {
  screen = screen_after("").cut_text("\nCalls").0
  for name in ["Ship", "Manila", "London"] { expect screen.count("\n{name.pad_end(15)}") == 1 }
}

test "a ruler gives its clock's offset at the cursor" {
  expect screen_after("").contains("\n  UTC ") and screen_after(end).contains("\n  UTC+1 ")
}

test "zoomed out on Ana's birthday, Manila's ruler has that date and the ship's doesn't" {
  var harness = Harness.new(size: (120, 30))
  _ = harness.press("{home}b{enter}")
  lines = harness.press("----").lines()
  for (name, days) in [("Ship", "▏9    ▏12▏13"), ("Manila", "▏9    ▏11   ▏13")] {
    at = lines.find_where(line => line.starts_with(name)) else panic("{name} has no ruler")
    expect lines[at + 1].contains(days)
  }
}

test "the cursor moves by columns, and stops at the ends" {
  expect app_after(right + right + left).cursor == now + 30
  expect app_after(page_down).cursor == now + 32 * 30
  expect app_after(page_up).cursor == now - 32 * 30
  expect app_after(home + left).cursor == utc("01-04 00:00")
  expect app_after(end + right).cursor == utc("06-04 03:59")
}

test "zooming runs from an hour to the whole voyage, and leaves the cursor alone" {
  expect screen_after("+++++").contains("1 column = 1m")
  expect screen_after(each("v", "-------")).contains("1 column = 2d 7h 49m")
  expect app_after("v++++++++").cursor == now
}

test "= zooms in as + does" {
  var harness = Harness.new(steady_plan.text, (80, 30))
  expect harness.press(each("=", "+")).contains("1 column = 15m")
}

test "before the voyage, t says that it isn't under way" {
  var harness = Harness.new(steady_plan.text, (80, 30))
  expect harness.press("t").contains("The voyage isn't under way now.")
}

test "a window that's too small says so, and q still quits" {
  var harness = Harness.new(size: (39, 24))
  expect harness.press("").contains("at least 40 by 12")
  _ = harness.press("q")
  expect harness.session.has_quit()
}

test "n and p go from call to call, and t comes back to now" {
  // Signal starts at 17:00, and Miguel goes to bed at 20:30.
  screen = screen_after("n")
  expect screen.contains("3h 30m to call Maria, Ana and Miguel")
  expect screen.contains("Ship           Wed 6 Jan 17:00 to 20:30")
  expect app_after("nnp").cursor == app_after("n").cursor
  expect app_after("nnt").cursor == now
}

test "after the last call, n stays put" {
  expect app_after(end + "pnn").cursor == app_after(end + "p").cursor
  expect screen_after(end + "n").contains("There's no later call.")
  expect screen_after(home + "p").contains("There's no earlier call.")
}

test "a digit or Space changes who's on the call" {
  expect screen_after("3n").contains("4h 30m to call Maria and Ana")
  expect screen_after(down.repeat(9) + up + " n").contains("4h 30m to call Maria and Ana")
  expect screen_after(down + up + up + " n").contains("3h 30m to call Ana and Miguel")
  expect screen_after("1234n").contains("London         Thu 7 Jan 09:00 to 13:30")
  expect screen_after("123n").contains("Choose who to call.")
  expect app_after("9").chosen == app_after("").chosen
}

test "asking for longer calls drops the short windows" {
  expect screen_after("]]").contains("calls of 30m or more")
  expect screen_after("[[[[[").contains("calls of 5m or more")
  expect screen_after("]".repeat(38) + "n").contains("Wed 6 Jan 17:00 to 20:30")
  expect not screen_after("]".repeat(39) + "n").contains("Wed 6 Jan 17:00 to 20:30")
}

test "a short window scrolls to the marked relative, and keeps the calls in sight" {
  var harness = Harness.new(size: (80, 18))
  top = harness.press("")
  expect top.contains("\nShip") and top.contains("› 1 ● Maria") and top.contains("Calls ↓5")
  bottom = harness.press(down.repeat(3))
  expect bottom.contains("Voyage ↑5")
    and bottom.contains("› 4 ○ Ate Liza")
    and bottom.contains("Calls  ")
}

// Returns the names down the left of the chart, from the overview to the calls.
fn row_names(screen: Str) -> List<Text> {
  names = screen.lines()[1..]
    .map(line => Text(tui.truncate(line, chart.name_columns).trim_suffix("…").trim()))
  calls = names.find_where(name => name.starts_with("Calls")) else panic("there's no row of calls")
  copy names[..calls + 1]
}

test "from the first relative, ↑ scrolls up as far as the ship's dates" {
  var harness = Harness.new(size: (80, 12))
  expect row_names(harness.press(""))[0] == "Voyage ↑5" and harness.viewer.notice is none
  expect row_names(harness.press(up + up))
    == ["Voyage ↑3", "Duty", "Sleep", "Signal", "Manila", "Calls ↓8"]
  top = harness.press(up.repeat(3))
  expect row_names(top)[..2] == ["Voyage", "Ship"] and harness.press(up) == top
  expect row_names(harness.press("n+"))[..2] == ["Voyage", "Ship"]
  expect row_names(harness.press(down)).has("› 2 ● Ana")
}

test "the chart stays scrolled while I move, zoom and jump, even if it gets shorter" {
  var harness = Harness.new(size: (80, 12))
  to_lizas_birthday = "b{down}{down}{enter}"
  keys = each(left, page_down, end, "-", "v", "e", "p", "t", "]", "??", to_lizas_birthday[..])
  expect row_names(harness.press(up + up + keys))[..2] == ["Voyage ↑3", "Duty"]
  harness.viewer.replace_voyage(plan.parse(plan.sample), now)
  expect row_names(harness.press(""))[..2] == ["Voyage ↑3", "Duty"]
}

test "↓, Space and the digits bring the mark back, even if they change nothing else" {
  text = each(plan.sample, plan.sample.cut_text(`person Asia/Manila "Ana"`).0)
  key = each(down, " ", "1", "4", "9")
  var scrolled = Harness.new(text, (80, 12)), left_alone = Harness.new(text, (80, 12))
  expect scrolled.press(up.repeat(5) + key) == left_alone.press(key)
}

test "London's dates can be seen, even if the chart has less room than its ruler and Liza need" {
  var harness = Harness.new(size: (80, 12))
  expect row_names(harness.press("4"))
    == ["Voyage ↑12", "UTC", "Changes", "› 4 ● Ate Liza", "Calls"]
  expect row_names(harness.press(up))
    == ["Voyage ↑9", "2 ● Ana", "› 3 ● Miguel", "London", "Calls ↓3"]
}

// A clock that changes during the voyage has a row more in its ruler.
table Home | zone: Str {
  manila   | "Asia/Manila"
  dubai    | "Asia/Dubai"
  london   | "Europe/London"
  toronto  | "America/Toronto"
  sydney   | "Australia/Sydney"
}

type Cousin { home: Home, is_chosen: Bool }
type Family = List<Cousin> where 1 <= it.size <= 10

// Goes down the family and then up to the top, and compares what's seen with a tall screen's chart.
fn check_every_row_is_seen(family: [Cousin], size: (Int, Int)) {
  var text = Text(plan.sample.cut_text("\nperson").0)
  has_promise = each(false, true)
  if has_promise {
    text.add("\n{promise("01-06 09:00", "01-06 09:30", ["Cousin 0"])}")
  }

  for number, cousin in family {
    text.add("\nperson {cousin.home.zone} \"Cousin {number}\"\nawake daily 06:00-21:00")
  }

  var harness = Harness.new(text, size)
  for position, cousin in reverse family {
    edit app = harness.viewer.app
    app.toggle(position)
    if app.chosen.has(app.voyage.relatives[position].name) != cousin.is_chosen {
      app.toggle(position)
    }
  }

  var seen = Set<Int>(), row_count = 0
  moves = family.size - 1
  for step in 0..=2 * moves + 9 {
    screen = harness.press(if step == 0 { "" } else if step <= moves { down } else { up })
    expect screen.contains("\nPromised") == has_promise
    names = row_names(screen)
    app = harness.viewer.app
    all = chart.rows(app, app.viewport(25), now, 99)
      .map(row => Text(row.name.trim()))
      .filter(name => name != "" and name != "Promised")
    in_view = names[1..names.size - 1].filter(name => name != "")
    first = 1 + (names[0].trim_prefix("Voyage ↑").to_int() else 0)
    expect in_view == all[first..first + in_view.size]
    if step <= 2 * moves { expect in_view.any(name => name.starts_with("›")) }
    for row in first..first + in_view.size { _ = seen.add(row) }
    row_count = all.size - 2
  }

  expect seen.size == row_count
}

test "each row of the chart can be brought into view, whoever is chosen" (
  family: Family,
  columns: Columns,
  rows: Rows,
) {
  check_every_row_is_seen(family, (least_columns + columns, least_rows + each(0, rows)))
}

test "each row can be brought into view at every height, with a place for each relative" {
  family = Home.all.map(place => Cousin { home: place, is_chosen: true })
  check_every_row_is_seen(each(family, family.reversed()), (least_columns, each(least_rows..45)))
}

test "b lists the birthdays, each with its nearest call" {
  screen = screen_after("b")
  expect screen.contains("Thu 11 Feb 2027") and screen.contains("Sun 9 May 2027")
  expect screen.contains("call, on the day")
  expect not screen_after("b" + escape).contains("Nearest call")
}

test "the list of birthdays opens at the one that's coming, or else at the last" {
  expect screen_after("b{enter}" + page_down.repeat(12) + "b{enter}")
    .contains("Miguel's birthday is")
  expect screen_after(end + "b{enter}").contains("Maria's birthday is")
}

test "a birthday with no signal goes to the nearest call" {
  // The last signal is on the ship's Friday, which is Saturday in Manila. The first call after
  // the gap is on the 16th at 16:00 there, which is seven hours further from the day.
  screen = screen_after("b{enter}")
  expect screen.contains("Ana's birthday is Thu 11 Feb: 4h call, 4d 9h before the day.")
  expect screen.contains("Manila         Sat 6 Feb 11:00 to 15:00")
  expect not screen_after("b{enter}" + right).contains("Ana's birthday")
}

test "the one whose birthday it is joins the call" {
  screen = screen_after("123b" + down + down + enter)
  expect screen.contains("Ate Liza's birthday is Sat 24 Apr")
    and screen.contains("to call Ate Liza")
}

test "a birthday's call is for the length and the people that are chosen now" {
  // The calls on the 6th and the 16th last only four hours, and Liza isn't free until the 18th.
  expect screen_after("]".repeat(45) + "b{enter}").contains("4h 30m call, 5d 16h after the day.")
  expect screen_after("4b{enter}").contains("4h 30m call, 6d 16h after the day.")
}

test "nothing can be chosen while the birthdays are listed, which would leave them out of date" {
  (app, expected) = (app_after("b" + each("1", "4", " ", "]", "[") + enter), app_after("b{enter}"))
  expect app.chosen == expected.chosen and app.shortest_call == expected.shortest_call
}

test "with no birthdays, b says so" {
  var harness = Harness.new(plan.sample.replace("birthday ", "# "))
  expect harness.press("b").contains("Nobody has a birthday during this voyage.")
}

test "e goes from the whole voyage to the marked relative's evening" {
  expect screen_after("ve").contains("1 column = 5m")
  expect app_after("ve").cursor == utc("01-06 11:30")
  expect app_after("v4e").cursor == utc("01-06 19:30")
}

test "a new plan keeps the cursor, the zoom and who's chosen, and sets the shortest call" {
  before = app_after("n+4]")
  var after = copy before
  after.replace_voyage(plan.parse(plan.sample.replace("call 20m", "call 1h")))
  expect (after.cursor, after.zoom, after.chosen) == (before.cursor, before.zoom, before.chosen)
  expect after.shortest_call == 60
}

test "? shows the keys, and they do nothing until it's closed" {
  expect screen_after("?").contains("the date line")
  expect app_after("?n").cursor == now and app_after("??n").cursor != now
}

test "the help covers promises, and all of it fits the usual screen" {
  screen = screen_after("?")
  for line in dialogs.help.lines() { expect screen.contains(line) }
  for words in ["promise a call", "x removes", "m moves", "undo", "✗", "--for"] {
    expect dialogs.help.contains(words)
  }
}

// The voyages are as short, as early and as late as a plan allows, with clocks a day from UTC.
fn odd_plan(voyage: Str) -> Text {
  var text = "voyage {voyage}\nship UTC+24\nsignal daily 00:00-24:00\nwatch daily 23:00-01:00\n"
  for number, place in ["UTC-24", "UTC+24", "Pacific/Apia", "Australia/Lord_Howe", "UTC", "UTC"] {
    for name in ["祖母 {number}", "Someone with a long name {number}"] {
      text.add("person {place} \"{name}\"\nawake daily 05:00-04:00\nbirthday 12-30\n")
    }
  }

  text
}

table Trip   | dates: Str {
  one_minute | "1973-01-01 00:00 to 1973-01-01 00:01"
  last_days  | "9998-12-29 00:00 to 9998-12-31 24:00"
  samoa_jump | "2011-12-27 00:00 to 2012-01-03 00:00"
}

type Columns = Int where 0 <= it <= 140
type Rows = Int where 0 <= it <= 50

test "no keys at any size panic, or lose the row of calls" (
  trip: Trip?,
  columns: Columns,
  rows: Rows,
  choices: [u8; 12],
) {
  text: Text = if trip is some(odd) { odd_plan(odd.dates) } else { plan.sample }
  var harness = Harness.new(text, (columns, rows))
  for choice in choices {
    events = harness.session.active_events()
    harness.session.send_event(events[choice % events.size])
    screen = harness.press("")
    if harness.session.has_quit() { return }
    if columns >= 40 and rows >= 12 and harness.viewer.dialog is :closed {
      expect screen.contains("\nCalls") and screen.contains("┸")
    }
  }
}

// Returns what's drawn in the row under the calls, if that's the row of promises.
fn promised_marks(screen: Str) -> Text? {
  under_calls = (try screen.cut_text("\nCalls").1).lines()[1]
  (try under_calls.strip_prefix("Promised")).replace(" ", "").replace("│", "")
}

test "promises have a row under the calls, in which a minute shows at the widest zoom" {
  lines = [
    promise("01-04 09:00", "01-04 09:01", ["Maria"]),
    promise("03-06 09:00", "03-06 09:01", ["Maria"]),
    promise("04-25 01:00", "04-25 01:01", ["Maria"]),
  ]

  var harness = Harness.new("{plan.sample}{lines.join("\n")}", each((80, 24), (40, 12), (200, 50)))
  expect promised_marks(harness.press("v")) == "·✓✗"
  expect promised_marks(screen_after("v")) is none
}

test "in one column, a broken promise is drawn before a good one, and that before a past one" {
  past = promise("01-06 05:00", "01-06 05:30", ["Maria"])
  good = promise("01-06 09:00", "01-06 09:30", ["Maria"])
  broken = promise("01-06 08:00", "01-06 08:30", ["Maria"])
  (lines, mark) = each(("{past}\n{good}", "✓"), ("{past}\n{good}\n{broken}", "✗"))
  var harness = Harness.new("{plan.sample}{lines}", (40, 24))
  expect promised_marks(harness.press("v")) == mark
}

const with_liza = promise("03-28 04:00", "03-28 04:30", ["Maria", "Liza"])

fn with_promises(lines: [Text], size: (Int, Int) = (80, 24)) -> Harness {
  Harness.new(family_plan.with_lines(lines), size)
}

test "l lists the promises in time order, and Enter goes to one and chooses just its people" {
  var harness = with_promises([with_liza, promise("03-27 04:00", "03-27 04:10", ["Liza"])])
  expect harness.viewer.notice is none
  after_first = harness.press("l").cut_text("✓ Fri 26 Mar 16:00 (2nd), 10m with Liza").1 else ""
  expect after_first.contains("✓ Sat 27 Mar 16:00, 30m with Maria and Liza")
  expect harness.press("{down}{enter}").contains("4h to call Maria and Liza")
  expect harness.viewer.app.cursor == utc("03-28 04:00") and harness.viewer.request is none

  // The list opens at the promise that the cursor has got to.
  expect harness.press("23l{enter}").contains("4h to call Maria and Liza")
}

test "the list says what's in the way of a broken promise, in its first bad minute" {
  (from, to, why) = each(
    ("03-25 04:00", "03-25 08:01", "Broken after 4h: no signal"),
    ("03-25 03:59", "03-25 08:01", "Broken: watch"),
    ("03-25 13:30", "03-25 23:00", "Broken: no signal, Ana: asleep"),
    ("03-24 11:59", "03-24 12:01", "Broken: outside the voyage"),
  )

  var harness = with_promises([promise(from, to, ["Maria", "Ana"])], each((80, 24), (40, 12)))
  expect harness.press("l").contains("{why} ")
}

test "in a duty and a sleep at once, the list names both, and the ship's line just the duty" {
  text = steady_plan.text.replace("signal", "sleep daily 11:00-14:00 \"Nap\"\nsignal")
  line = `promise 2037-03-24 04:30 UTC to 2037-03-24 05:00 UTC "Maria"`
  var harness = Harness.new(text + line, (80, 30))
  expect harness.press("l").contains("Broken: watch, Nap ")
  expect harness.press(enter).contains("Tue 24 Mar 12:30  watch until 16:00, signal\n")
}

test "signal is unbroken over a repeated midnight, with a label on each side and none in it" {
  text = steady_plan.replacing([(4, "clock 2037-03-25 00:30 -1h"), (5, "signal daily 00:00-24:00")])
  line = `promise 2037-03-24 16:00 UTC to 2037-03-24 16:30 UTC "Liza"`
  var harness = Harness.new(text + line, (80, 30))
  screen = harness.press("l{enter}++")
  expect screen.contains("\n7d 1h to call Liza, 5d 1h left\n")

  // A column has five minutes, and the hour starts at the cursor, in the middle.
  (before, after) =
    ("{"█".repeat(13)}signal{"█".repeat(13)}", "{"█".repeat(7)}signal{"█".repeat(8)}")
  expect screen.contains("\n  Signal       {before}{"█".repeat(12)}{after}\n")
}

test "going to a promise that's outside the voyage stops at its end, and says so" {
  var harness = with_promises([promise("05-01 04:00", "05-01 04:30", ["Liza"])])
  expect harness.press("l{enter}").contains("That promise starts outside the voyage.")
  expect harness.viewer.app.cursor == utc("04-02 11:59")
}

test "a past promise is listed as neither good nor broken" {
  var harness = with_promises([promise("01-05 04:00", "01-05 04:30", ["Liza"])])
  screen = harness.press("l")
  expect screen.contains("· Tue 5 Jan 16:00, 30m with Liza (past)")
    and not screen.contains("Broken")
}

expect screen_after("l").contains("No calls are promised yet.")
