// Puts promises in made-up plans, and compares what the program makes of them with what was lived.
import io
import random
import system { FakeDisk, FakeLog }
import extra/term_ui as ui
import ./app { App }
import ./calls
import ./chart
import ./entries
import ./key_codes { down, enter, home }
import ./lived_plan { LivedPlan, LivedPromise, minute_of, shown_at, tick_minutes }
import ./message
import ./open_plan { OpenPlan }
import ./plan
import ./plan_file
import ./promises { Standing }
import ./view
import ./viewer { Viewer }
import ./viewport { Viewport }

with Fs, Disk, FileInfo, FileControl = FakeDisk.new(), Log = FakeLog.new()

// `now` is a tick, from before the first promise to the middle of the voyage.
type Trial { lived: LivedPlan, text: Text, promised: List<LivedPromise>, now: Int }

fn Trial.new(seed: u64) -> Trial {
  lived = lived_plan.make_up(seed)
  (text, promised) = lived.with_promises(seed)
  Trial { now: lived.start - 200 + Int(seed % 25) * 23, lived, text, promised }
}

// A quick run may give a generated test only a few seeds, so each check has fixed ones too.
const fixed_seeds = 25

fn check_standings(seed: u64) -> List<Standing> {
  Trial { lived, text, promised, now } = Trial.new(seed)
  voyage = plan.parse(text)
  found = voyage.promises.map(promise => promises.standing(voyage, promise, minute_of(now)))
  expected: List<Standing> = promised.map(promise => match lived.first_bad_tick(promise) {
    _ if promise.end <= now => Standing.past
    some(tick) => Standing.broken(minute_of(tick))
    none => Standing.good
  })

  expect found == expected
  found
}

test "promises are good, broken or past as they're lived" (seed: u64) { _ = check_standings(seed) }

test "fixed plans have many good, broken and past promises, each as it's lived" {
  all = List.filled_by(fixed_seeds, seed => check_standings(u64(seed))).flat_map(found => found)
  expect all.count(each => each is :good) > 50 and all.count(each => each is :past) > 50
  expect all.count(each => each is :broken(_)) > 50
}

test "promises don't change the windows" (seed: u64) {
  trial = Trial.new(seed)
  voyage = plan.parse(trial.text)
  for name in voyage.names {
    windows = calls.windows(voyage, Set.of([name]), voyage.shortest_call)
    expect windows.spans.map(span => (span.start, span.end)) == trial.lived.windows([name])
  }
}

test "the notice names the first broken promise in the file, and counts the rest" (seed: u64) {
  Trial { lived, text, promised, now } = Trial.new(seed)
  broken = promised.filter(promise => lived.is_broken(promise, now)).map(promise => promise.text())
  first =
    text.lines().find_where(line => broken.has(line)) else panic("the last is outside the voyage")
  more: Text = if broken.size > 1 { " and {broken.size - 1} more" } else { "" }
  notice = Viewer.new(App.new(plan.parse(text), 0), minute_of(now)).notice else ""
  expect notice.cut('.').0 == "Broken promise: line {first + 1}{more}"
}

test "each column of the row has the most pressing of the promises in it" (seed: u64) {
  Trial { lived, text, promised, now } = Trial.new(seed)
  app = App.new(plan.parse(text), 0)
  for ticks in [1, 7, 100] {
    span = app.voyage.span
    columns = (lived.end - lived.start).ceil_div(ticks)
    shown = Viewport { voyage: span, start: span.start, step: ticks * tick_minutes, columns }
    rows = chart.rows(app, shown, minute_of(now), 50)
    cells = rows[rows.size - 1].timeline.text().replace("│", " ").pad_end(columns).char_list()
    for column in 0..columns {
      from = lived.start + column * ticks
      here = promised.filter(each => each.start < min(from + ticks, lived.end) and from < each.end)
      expect cells[column]
        == if here.any(each => lived.is_broken(each, now)) {
          '✗'
        } else if here.any(each => each.end > now) {
          '✓'
        } else if here.is_empty() {
          ' '
        } else {
          '·'
        }
    }
  }
}

test "a message has the promises and the long silences that are still to be lived" (seed: u64) {
  Trial { lived, text, promised, now } = Trial.new(seed)
  voyage = plan.parse(text)
  for person in lived.people {
    var expected = List<(Int, Text)>()
    for promise in promised {
      if promise.end <= now or not promise.names.has(person.name) { continue }
      expected.push(
        (
          minute_of(promise.start),
          if lived.is_broken(promise, now) { "Can't call" } else { "Call" },
        )
      )
    }

    for (start, end) in lived.runs(tick => not lived.signal[tick]) {
      if end - start >= 48 * 60 and end > minute_of(now) { expected.push((start, "No signal")) }
    }

    reader =
      voyage.relatives.first_where(each => each.name == person.name) else panic("who's that?")
    sent = message.write(voyage, reader, minute_of(now))
    expect sent.lines()[1..]
        .filter(line => line.has(':'))
        .map(line => Text(line.cut_text(" to ").0))
      == expected.sorted().map(((start, news)) => "{news}: {shown_at(person.log, start)}")
  }
}

fn lived_obstacles(lived: LivedPlan, names: [Text], tick: Int) -> List<Text> {
  if not (lived.start <= tick < lived.end) { return ["outside the voyage"] }
  var found = List<Text>()
  if lived.duty[tick] { found.push("duty") }
  if lived.sleep[tick] { found.push("sleep") }
  if not lived.signal[tick] { found.push("no signal") }
  for person in lived.people {
    if not names.has(person.name) or (person.awake[tick] and not person.busy[tick]) { continue }
    found.push("{person.name}: {if person.busy[tick] { "busy" } else { "asleep" }}")
  }

  found
}

test "the list has each promise's time aboard, and what's lived in its first bad minute" (
  seed: u64,
) {
  Trial { lived, text, promised, now } = Trial.new(seed)
  voyage = plan.parse(text)
  for index, promise in promised {
    entry = entries.promise_entry(voyage, voyage.promises[index], minute_of(now))
      .map(run => run.text)
      .join("")
    is_broken = lived.is_broken(promise, now)
    mark = if is_broken { "✗" } else if promise.end > now { "✓" } else { "·" }
    expect entry.starts_with("{mark} {shown_at(lived.log, minute_of(promise.start))}, ")
    if is_broken and lived.first_bad_tick(promise) is some(tick) {
      listed = (entry.cut_text(": ").1 else "").replace("watch", "duty")
      expect listed.split_text(", ").map(each => Text(each)).sorted()
        == lived_obstacles(lived, promise.names, tick).sorted()
    }
  }
}

// The viewer, with its plan on a fake disk.
type Desk { open: OpenPlan, session: ui.Session, now: Int }

fn Desk.new(text: Str, now: Int) -> Desk {
  run_as_written()
  io.save("plan.txt", text)
  (voyage, source) = plan_file.load("plan.txt", path => io.read(path))
  Desk { open: OpenPlan.new(voyage, source, now), session: ui.Session.new((80, 24)), now }
}

fn Desk.press(edit self, keys: Str) {
  @session.send_keys(keys)
  _ = @session.render((edit provider) => with ui.View = edit provider {
    view.show(edit @open.viewer, @now)
  })

  @open.carry_out_request("plan.txt")
}

fn file_text() -> Text { io.read_text("plan.txt") }

// Whether a promise could be made, but for the one that's `ignored`.
fn Trial.allows(self, promise: LivedPromise, ignored: LivedPromise? = none) -> Bool {
  promise.start >= @now
    and @lived.first_bad_tick(promise) is none
    and @promised.all(
      other => other == ignored or other.end <= promise.start or promise.end <= other.start
    )
}

// Backs up from the cursor for as long as the call would run out of its window.
fn Trial.promise_call(edit self, cursor: Int, length: Int, names: [Text]) {
  if not @lived.can_call(names, cursor) { return }
  var end = cursor
  while end < cursor + length and @lived.can_call(names, end) { end += 1 }
  promise = LivedPromise { start: end - length, end, names: copy names }
  if not @allows(promise) { return }
  @text.add("{promise.text()}\n")
  @promised = (@promised + [promise]).sorted_by(each => each.start)
}

// Tries each tick in turn, going outward.
fn Trial.move(edit self, index: Int) {
  promise = copy @promised[index]
  if not @lived.is_broken(promise, @now) { return }
  for distance in 1..@lived.log.size {
    for by in [-distance, distance] {
      moved = LivedPromise { ..promise, start: promise.start + by, end: promise.end + by }
      if not @allows(moved, ignored: promise) { continue }
      @text = @text.replace(promise.text(), moved.text())
      @promised[index] = moved
      return @promised.sort_by(each => each.start)
    }
  }
}

fn Trial.remove(edit self, index: Int) {
  @text = @text.replace("{@promised.remove(index).text()}\n", "")
}

// The model undoes a change by going back to its copy of all that there was before it.
type Earlier { text: Text, promised: List<LivedPromise> }

fn check_undo(edit trial: Trial, edit desk: Desk, take earlier: Earlier, is_in_list: Bool) {
  back = earlier.promised.filter(promise => not trial.promised.has(promise))
  gone = trial.promised.filter(promise => not earlier.promised.has(promise))
  (news, start) = if back is [promise] {
    ("the promise is back", promise.start)
  } else {
    ("no promise", gone[0].start)
  }

  (trial.text, trial.promised) = (earlier.text, earlier.promised)
  before = copy desk.open.viewer.app
  desk.press(if is_in_list { "lu" } else { "u" })
  expect file_text() == trial.text
  expect (desk.open.viewer.notice else "").starts_with(
    "Undone: {news} at {shown_at(trial.lived.log, minute_of(start))} "
  )
  app = copy desk.open.viewer.app
  expect app.voyage.promises.map(promise => (promise.span.start, promise.span.end))
    == trial.promised.map(promise => (minute_of(promise.start), minute_of(promise.end)))
  expect (app.cursor, app.chosen, app.windows) == (before.cursor, before.chosen, before.windows)
  if is_in_list { desk.press("l") }
}

// Some changes are undone along the way, and the rest at the end. Returns the keys that changed the
// plan, but for u.
fn check_changes(seed: u64) -> List<Text> {
  var trial = Trial.new(seed), rng = random.new(seed), effective = List<Text>()
  length = 1 + rng.below(4)
  trial.text = "{trial.text.replace("call ", "call {length * tick_minutes}m # ")}\n"
  var desk = Desk.new(trial.text, minute_of(trial.now))
  var history = List<Earlier>()
  for _ in 0..12 {
    before = Earlier { text: trial.text, promised: trial.promised }
    index = rng.below(trial.promised.size)
    keys = [enter, enter, "m", "m", "xy"][rng.below(5)]
    desk.press("l{home}{down.repeat(index)}{keys}")
    match keys {
      "m" => trial.move(index)
      "xy" => trial.remove(index)
      else => {
        // That chose its people, who are now promised a call near the next window's start.
        names = trial.promised[index].names.sorted()
        desk.press("n")
        edit app = desk.open.viewer.app
        app.move_to(app.cursor + (rng.below(12) - 1) * tick_minutes)
        app.move_to(app.cursor - app.cursor % tick_minutes)
        trial.promise_call((app.cursor - minute_of(0)) / tick_minutes, length, names)
      }
    }

    desk.press(if keys == enter { enter } else { "l" })
    expect file_text() == trial.text
    if trial.text != before.text {
      effective.push(keys)
      history.push(before)
    }

    while rng.below(4) == 0 and history.pop() is some(earlier) {
      check_undo(edit trial, edit desk, earlier, is_in_list: rng.below(2) == 0)
    }
  }

  while history.pop() is some(earlier) {
    check_undo(edit trial, edit desk, earlier, is_in_list: false)
  }

  desk.press("u")
  expect desk.open.viewer.notice == "Nothing to undo." and file_text() == trial.text
  effective
}

test "Enter, m, x and u change the plan just as someone who's lived it would" (seed: u64) {
  _ = check_changes(seed)
}

test "Enter, m, x and u change fixed plans as they're lived, and each often has work to do" {
  set_time_limit(120s)
  all = List.filled_by(fixed_seeds, seed => check_changes(u64(seed))).flat_map(keys => keys)
  for keys in [enter, "m", "xy"] { expect all.count(each => each == keys) > 25 }
}
