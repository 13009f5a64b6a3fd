// Makes up a plan, along with what it means to people who live through it and watch their clocks.
// This is a model, so it calls none of the program's code. It counts time in ticks of 15 minutes,
// which is coarse enough that ends and changes often meet.
import random { Rng }
import time
import zone

pub const tick_minutes = 15
const day = 96

// The logs run from Tuesday 23 March 2027, with four days to spare on each side of the voyage.
const first_date = 20_900
const log_size = 17 * day

pub fn minute_of(tick: Int) -> Int { (first_date * day + tick) * tick_minutes }

// What a clock shows in one tick. The date line moves `face`, but not `hands`.
pub data Sight { face: Int, hands: Int }

// A flag for each tick.
pub type Ticks = List<Bool>

pub data Person { name: Text, log: List<Sight>, awake: Ticks, busy: Ticks, birthday: Ticks }

// What one line of the plan brings about.
pub type Event = change(tick: Int) | period(Ticks)
pub data LivedLine { number: Int, event: Event }

pub data LivedPlan {
  text: Text,
  start: Int,
  end: Int,
  shortest: Int,
  log: List<Sight>,
  duty: Ticks,
  sleep: Ticks,
  signal: Ticks,
  people: List<Person>,
  lines: List<LivedLine>,
}

// Offsets are in ticks. These zones' changes were looked up by hand, and are at a tick of the log.
table Zone  | word: Str             | before: Int | at: Int       | after: Int {
  manila    | "Asia/Manila"         | 32          | 0             | 32
  kathmandu | "Asia/Kathmandu"      | 23          | 0             | 23
  fixed     | "UTC-3:30"            | -14         | 0             | -14
  london    | "Europe/London"       | 0           | 5 * day + 4   | 4
  azores    | "Atlantic/Azores"     | -4          | 5 * day + 4   | 0
  lord_howe | "Australia/Lord_Howe" | 44          | 11 * day + 60 | 42
  adelaide  | "Australia/Adelaide"  | 42          | 11 * day + 66 | 38
  santiago  | "America/Santiago"    | -12         | 12 * day + 12 | -16
}

fn Zone.log(self) -> List<Sight> {
  List.filled_by(log_size, tick => {
    face = tick + if tick < @at { @before } else { @after }
    Sight { face, hands: face }
  })
}

const weekday_names = ["tue", "wed", "thu", "fri", "sat", "sun", "mon"]

fn ordinal(index: Int) -> Text {
  match index {
    0 => "1st"
    1 => "2nd"
    2 => "3rd"
    else => "{index + 1}th"
  }
}

fn date_text(date: Int) -> Text { "{time.Date.from_day_number(first_date + date)}" }

fn time_text(ticks: Int) -> Text { "{ticks / 4}:{(ticks % 4 * tick_minutes).zero_pad(2)}" }

fn face_text(face: Int) -> Text { "{date_text(face / day)} {time_text(face % day)}" }

fn sign_text(number: Int) -> Str {
  if number < 0 { "-" } else { "+" }
}

// Writes the plan as it's made up.
type Author { rng: Rng, text: Text = "", lines: List<LivedLine> = [] }

fn Author.line_number(self) -> Int { @text.count("\n") + 1 }

fn Author.between(edit self, low: Int, high: Int) -> Int { low + @rng.below(high - low + 1) }

fn Author.one_in(edit self, count: Int) -> Bool { @rng.below(count) == 0 }

// The clock is changed at any time of day, sometimes twice within an hour, and often at midnight.
fn Author.ship_log(edit self) -> List<Sight> {
  offset = @between(-48, 56)
  @text.add("ship UTC{sign_text(offset)}{time_text(offset.abs())}\n")
  var log = List<Sight>(), face = offset, hands = offset, last_change = 0, last_line = ""
  for tick in 0..log_size {
    odds = if face % day == 0 { 4 } else if tick - last_change < 4 { 12 } else { 2 * day }
    if 3 * day <= tick < 14 * day and @one_in(odds) {
      turned = if @one_in(4) { 0 } else { @between(-8, 8) }
      crossed = if turned == 0 or @one_in(4) {
        if face > tick { -day } else { day }
      } else {
        0
      }

      shift = turned + crossed
      line = "clock {face_text(face)} {sign_text(shift)}{shift.abs() * tick_minutes}m\n"
      if (face + shift - tick).abs() <= day and line != last_line {
        @lines.push(LivedLine { number: @line_number(), event: :change(tick) })
        @text.add(line)
        (face, hands, last_change, last_line) = (face + shift, hands + turned, tick, line)
      }
    }

    log.push(Sight { face, hands })
    (face, hands) = (face + 1, hands + 1)
  }

  log
}

// Returns a tick that's within two hours of one of the clock's changes, if it has any.
fn Author.near_a_change(edit self, log: [Sight]) -> Int {
  var changes = List<Int>()
  for tick in 1..log_size {
    if log[tick].face != log[tick - 1].face + 1 { changes.push(tick) }
  }

  (@rng.choice(changes) else (8 * day)) + @between(-8, 8)
}

fn Author.any_tick(edit self, log: [Sight]) -> Int {
  if @one_in(2) { @near_a_change(log) } else { @between(3 * day, 14 * day) }
}

// Returns the ticks at which a time comes round: the clock shows it, or is wound on through it.
pub fn comings(log: [Sight], face: Int) -> List<Int> {
  var ticks = List<Int>()
  for tick in 1..log_size {
    wound_from = min(log[tick - 1].face + 1, log[tick].face)
    if wound_from <= face <= log[tick].face { ticks.push(tick) }
  }

  ticks
}

// Returns the ticks at which a date is over, even if the clock is then put back into it.
pub fn endings(log: [Sight], date: Int) -> List<Int> {
  var ticks = List<Int>()
  for tick in 1..log_size {
    furthest = max(log[tick - 1].face + 1, log[tick].face)
    if log[tick - 1].face / day <= date < furthest / day { ticks.push(tick) }
  }

  ticks
}

// Spells a tick on this clock, in one of the ways that a plan may.
fn Author.moment_text(edit self, log: [Sight], tick: Int) -> Text {
  before = log[tick - 1].face
  (text, alike) = if before % day == day - 1 and @one_in(2) {
    ("{date_text(before / day)} 24:00", endings(log, before / day))
  } else {
    (face_text(log[tick].face), comings(log, log[tick].face))
  }

  if alike.size == 1 { return text }
  "{text} {ordinal(alike.count(other => other < tick))}"
}

// Returns the ticks at which the clock gets to a time, and is then put back more than 12 hours.
pub fn crossings_at(log: [Sight], face: Int) -> List<Int> {
  var ticks = List<Int>()
  for tick in 1..log_size {
    if log[tick - 1].face + 1 == face and face - log[tick].face > day / 2 { ticks.push(tick) }
  }

  ticks
}

pub fn utc_period_text(start: Int, end: Int) -> Text {
  "{face_text(start)} UTC to {face_text(end)} UTC"
}

// Spells a period in one of the ways that leave no doubt about it.
fn Author.period_text(edit self, log: [Sight], start: Int, end: Int) -> Text {
  (from, to) = (@moment_text(log, start), @moment_text(log, end))
  is_in_doubt = not to.contains("24:00") and crossings_at(log, log[end].face).any(at => at > start)
  if is_in_doubt or @one_in(5) { utc_period_text(start, end) } else { "{from} to {to}" }
}

// Returns every way to write a time on the ship's clock, with the minute that it means, or none if
// it has to be refused.
pub fn LivedPlan.spellings(self) -> List<(Text, Int?)> {
  var all = List<(Text, Int?)>()
  for face in 3 * day..=14 * day { all.append(spellings_of(@log, face)) }
  all
}

// The same for one time. Midnight is also the 24:00 of the date before.
pub fn spellings_of(log: [Sight], face: Int) -> List<(Text, Int?)> {
  var ways: List<(Text, List<Int>)> = [(face_text(face), comings(log, face))]
  date = (face - 1) / day
  if face % day == 0 { ways.push(("{date_text(date)} 24:00", endings(log, date))) }

  var all = List<(Text, Int?)>()
  for (text, alike) in ways {
    // A time that the clock is wound through never happens, but for the one it's wound from.
    meanings = alike.map(tick => {
      happens = face == log[tick].face or face == log[tick - 1].face + 1
      if happens { some(minute_of(tick)) } else { none }
    })

    all.push((text, if meanings is [only] { only } else { none }))
    for index in 0..=alike.size {
      is_needed = alike.size > 1 and index < alike.size
      all.push(("{text} {ordinal(index)}", if is_needed { meanings[index] } else { none }))
    }
  }

  all
}

fn Author.dated(edit self, log: [Sight]) -> Ticks {
  (one, length) = (@any_tick(log), @between(1, 60))
  (start, end) = if @one_in(2) { (one, one + length) } else { (one - length, one) }
  period = @period_text(log, start, end)
  @text.add(period)
  List.filled_by(log_size, tick => start <= tick < end)
}

// The times on the hands that routines cover, each with the tick at which its turn begins.
type Due = Map<Int, Int>

// What stands in the way of a call is short, and what allows one is long, so that there are calls.
fn Author.routine(edit self, log: [Sight], blocks: Bool) -> Due {
  (weekday, more) = (@between(0, 6), @between(if blocks { 0 } else { 4 }, 6))
  days: Text = match more {
    0 => weekday_names[weekday]
    1 => "{weekday_names[weekday]},{weekday_names[(weekday + 1) % 7]}"
    6 => "daily"
    else => "{weekday_names[weekday]}-{weekday_names[(weekday + more) % 7]}"
  }

  length = if blocks { @between(1, 32) } else { @between(48, day) }
  (one, is_start) = (log[@any_tick(log)].face, @one_in(2))
  start = if length == day { 0 } else if is_start { one % day } else { (one - length) % day }
  @text.add("{days} {time_text(start)}-{time_text((start + length - 1) % day + 1)}")
  var first = -day, last = day
  if @one_in(3) {
    first = @between(3, 9)
    @text.add(" from {date_text(first)}")
  }

  if @one_in(3) {
    last = @between(max(first, 6), 13)
    @text.add(" until {date_text(last)}")
  }

  earliest = doubts(log).0
  var due = Map<Int, Int>()
  for lived_day in 0..log_size / day {
    from = lived_day * day + start

    // A duty starts the first time that it comes round on a date when it's due. Signal starts once
    // it's sure to have, if it's due then.
    sure = earliest.find_where(hands => hands >= from) else continue
    chances: List<Int> = if blocks { comings_on_hands(log, from) } else { [sure] }
    begun = chances.first_where(tick => {
      date = lived_day + (log[tick].face - log[tick].hands) / day
      (date - weekday).floor_mod(7) <= more and first <= date <= last
    }) else continue

    for hands in from..from + length { due[hands] = begun }
  }

  due
}

fn comings_on_hands(log: [Sight], hands: Int) -> List<Int> {
  comings(log.map(sight => Sight { ..sight, face: sight.hands }), hands)
}

// For each tick, the earliest that the hands are still to show, and the latest that they've shown.
fn doubts(log: [Sight]) -> (List<Int>, List<Int>) {
  var latest = log.map(sight => sight.hands), earliest = copy latest
  for tick in 1..log_size { latest[tick] = max(latest[tick], latest[tick - 1]) }
  for tick in reverse 1..log_size { earliest[tick - 1] = min(earliest[tick - 1], earliest[tick]) }
  (earliest, latest)
}

// Writes a routine and perhaps more lines, and returns the ticks that they cover between them.
fn Author.periods(edit self, keywords: [Str], log: [Sight], blocks: Bool) -> Ticks {
  var due = Map<Int, Int>(), routines = List<(Int, Due)>(), lines = List<(Int, Ticks)>()
  for line in 0..@between(1, 3) {
    keyword = keywords[@rng.below(keywords.size)]
    @text.add("{keyword} ")
    number = @line_number()
    if line > 0 and @one_in(2) {
      lines.push((number, @dated(log)))
    } else {
      own = @routine(log, blocks)
      for hands, begun in own { due[hands] = begun }
      routines.push((number, own))
    }

    @text.add("\n")
  }

  // Routines that allow calls count as one, and each has those of the ticks that show its hours.
  for (number, own) in routines {
    whole = covered(log, if blocks { own } else { due }, blocks)
    share = List.filled_by(log_size, tick => whole[tick] and (blocks or own.has(log[tick].hands)))
    lines.push((number, share))
  }

  for (number, ticks) in lines { @lines.push(LivedLine { number, event: :period(ticks) }) }
  List.filled_by(log_size, tick => lines.any(line => line.1[tick]))
}

// A tick is blocked if any time that it might stand for is, by a turn that has begun. It's allowed
// only if they all are.
fn covered(log: [Sight], due: Due, blocks: Bool) -> Ticks {
  (earliest, latest) = doubts(log)
  List.filled_by(log_size, tick => {
    times = List.filled_by(latest[tick] - earliest[tick] + 1, step => earliest[tick] + step)
    due_count =
      times.count(hands => due.get(hands) is some(begun) and (begun <= tick or not blocks))
    due_count == times.size or (blocks and due_count > 0)
  })
}

fn Author.person(edit self, name: Str) -> Person {
  place = Zone.all[@rng.below(Zone.all.size)]
  @text.add("person {place.word} \"{name}\"\n")
  log = place.log()
  awake = @periods(["awake"], log, false)
  busy = @periods(["busy"], log, true)
  date = @between(3, 13)
  @text.add("birthday {date_text(date)[5..]}\n")
  Person { name, awake, busy, birthday: log.map(sight => sight.face.floor_div(day) == date), log }
}

pub fn make_up(seed: u64) -> LivedPlan {
  var author = Author { rng: random.new(seed) }
  log = author.ship_log()
  (start, end) = (author.between(4 * day, 5 * day), author.between(12 * day, 13 * day))
  period = author.period_text(log, start, end)
  shortest = author.between(1, 12) * 10
  author.text.add("voyage {period}\ncall {shortest}m\n")
  duty = author.periods(["watch", "duty"], log, true)
  sleep = author.periods(["sleep"], log, true)
  signal = author.periods(["signal"], log, false)
  var people = List<Person>()
  for name in ["Ana", "Ben", "Cora"] { people.push(author.person(name)) }
  LivedPlan {
    text: author.text,
    start,
    end,
    shortest,
    log,
    duty,
    sleep,
    signal,
    people,
    lines: author.lines,
  }
}

// Returns each unbroken run of the voyage's ticks that pass, from its first minute to its end.
pub fn LivedPlan.runs(self, passes: fn(Int) -> Bool) -> List<(Int, Int)> {
  var runs = List<(Int, Int)>()
  for tick in @start..@end {
    if not passes(tick) { continue }
    if edit runs.last() is some(run) and run.1 == minute_of(tick) {
      run.1 = minute_of(tick + 1)
    } else {
      runs.push((minute_of(tick), minute_of(tick + 1)))
    }
  }

  runs
}

pub fn LivedPlan.can_call(self, names: [Text], tick: Int) -> Bool {
  @start <= tick < @end
    and @signal[tick]
    and not @duty[tick]
    and not @sleep[tick]
    and @people.any(person => names.has(person.name))
    and @people.all(
      person => not names.has(person.name) or (person.awake[tick] and not person.busy[tick])
    )
}

pub fn LivedPlan.windows(self, names: [Text]) -> List<(Int, Int)> {
  @runs(tick => @can_call(names, tick)).filter(run => run.1 - run.0 >= @shortest)
}

// Returns the plan's text with the voyage moved to these ticks.
pub fn LivedPlan.text_with_voyage(self, start: Int, end: Int) -> Text {
  @text.replace("voyage", "voyage {utc_period_text(start, end)} #")
}

// Returns the notice of the lines that aren't lived during these ticks, if there are any.
pub fn LivedPlan.outside_notice(self, start: Int, end: Int) -> Text? {
  outside = @lines.filter_map(line => {
    is_lived = match line.event {
      :change(tick) => start <= tick <= end
      :period(ticks) => ticks[start..end].has(true)
    }

    if is_lived { none } else { some(line.number) }
  })

  more: Text = if outside.size > 1 { " and {outside.size - 1} more" } else { "" }
  outside.min().map(first => "Not during the voyage: line {first}{more}")
}

// `start` and `end` are ticks.
pub data LivedPromise { start: Int, end: Int, names: List<Text> }

// The program writes 09:00, where the other lines here have 9:00.
fn padded_text(tick: Int) -> Text {
  "{date_text(tick / day)} {time_text(tick % day).pad_start(5, '0')}"
}

pub fn LivedPromise.text(self) -> Text {
  (from, to) = (padded_text(@start), padded_text(@end))
  "promise {from} UTC to {to} UTC \"{@names.join(`" "`)}\""
}

// Returns the plan's text with promises put among its lines, and those promises in time order. Some
// touch, and some are outside the voyage.
pub fn LivedPlan.with_promises(self, seed: u64) -> (Text, List<LivedPromise>) {
  var author = Author { rng: random.new(seed) }, tick = 3 * day
  var lines = @text.lines().map(line => Text(line)), promises = List<LivedPromise>()
  while tick < 14 * day {
    var names = @people.map(person => person.name)
    author.rng.shuffle(edit names)
    names.truncate(author.between(1, 3))
    promise = LivedPromise { start: tick, end: tick + author.between(1, 8), names }
    lines.insert(author.between(0, lines.size), promise.text())
    promises.push(promise)
    tick = promise.end + if author.one_in(4) { 0 } else { author.between(1, day) }
  }

  (lines.join("\n"), promises)
}

pub fn LivedPlan.first_bad_tick(self, promise: LivedPromise) -> Int? {
  for tick in promise.start..promise.end {
    if not @can_call(promise.names, tick) { return tick }
  }

  none
}

pub fn LivedPlan.is_broken(self, promise: LivedPromise, now: Int) -> Bool {
  promise.end > now and @first_bad_tick(promise) is not none
}

// Returns the minute that a birthday's call should be joined at, if there's any call.
pub fn LivedPlan.birthday_call(self, person: Person, names: [Text]) -> Int? {
  var minutes = List<Int>()
  for tick, is_birthday in person.birthday {
    if is_birthday { minutes.push(minute_of(tick)) }
  }

  var best: Int? = none, best_rank = (0, 0)
  for (start, end) in @windows(names) {
    on_the_day = minutes.filter(minute => start <= minute < end)
    wait = max(max(minutes[0] - end, start - minutes[minutes.size - 1] - tick_minutes), 0)
    rank = (-on_the_day.size, wait)
    if best is none or rank < best_rank {
      (best, best_rank) = (on_the_day.first() else start, rank)
    }
  }

  best
}

// What the screen should say that a clock shows, as in Fri 2 Apr 17:00 (2nd).
pub fn shown_at(log: [Sight], minute: Int) -> Text {
  tick = (minute - minute_of(0)) / tick_minutes
  face = log[tick].face
  text = zone.format("%a %-d %b %H:%M", Moment.from_seconds(minute_of(face) * 60))
  alike = comings(log, face)
  if alike.size == 1 { return text }
  "{text} ({ordinal(alike.count(other => other < tick))})"
}
