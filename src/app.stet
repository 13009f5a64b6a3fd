// The viewer's state, and what the user can do to it. This module knows nothing about the screen.
import ./birthdays { Occasion }
import ./calls
import ./promises
import ./spans { Instant, Minutes, Span }
import ./viewport { Positive, Viewport, Zoom }
import ./voyage { Promise, Voyage }
import ./wall_clock { Reading, hour }

const length_step = 5
const middle_of_evening = 19 * hour + 30

// The state is copied before each key, so its large parts are Frozen.
pub type App {
  pub readonly voyage: Frozen<Voyage>,
  pub readonly chosen: Set<Text>,
  pub readonly shortest_call: Int,
  pub readonly windows: Frozen<Minutes>,
  pub readonly cursor: Instant,
  pub readonly zoom: Zoom = :one_day,
  pub readonly marked: Size = 0,  // The position of the relative that Space acts on.
}
  claim @voyage.span.start <= @cursor < @voyage.span.end
  claim every window in @windows.spans { @voyage.span.start <= window.start < @voyage.span.end }

  // The windows on the screen are never left over from an earlier choice.
  claim @windows.value == calls.windows(@voyage.value, @chosen, @shortest_call)

  // So a call that's promised in one of them can be made.
  claim every window in @windows.spans { window.end - window.start >= @shortest_call }
  claim every minute: Int {
    if @windows.value.has(minute) { calls.can_call(@voyage.value, @chosen, minute) }
  }

// Every App starts here, since this is where the windows are found. The cursor is as near to
// `minute` as the voyage gets.
fn App.with_windows(
  take voyage: Frozen<Voyage>,
  take chosen: Set<Text>,
  shortest_call: Int,
  minute: Instant,
) -> App {
  App {
    windows: Frozen.of(calls.windows(voyage.value, chosen, shortest_call)),
    cursor: minute.clamp(voyage.span.start, voyage.span.end - 1),
    voyage,
    chosen,
    shortest_call,
  }
}

// Starts at `now`, with everyone at the first relative's place chosen.
pub fn App.new(take voyage: Voyage, now: Instant) -> App {
  at_home = voyage.relatives.filter(relative => relative.place == voyage.relatives[0].place)
  chosen = Set.of(at_home.map(relative => relative.name))
  shortest_call = voyage.shortest_call
  App.with_windows(Frozen.of(voyage), chosen, shortest_call, now)
}

// Finds the windows again, and keeps the cursor, the zoom and the mark.
fn App.find_calls(
  edit self,
  take voyage: Frozen<Voyage>,
  take chosen: Set<Text>,
  shortest_call: Int,
) {
  self = App {
    ..App.with_windows(voyage, chosen, shortest_call, @cursor),
    zoom: @zoom,
    marked: @marked,
  }
}

fn App.choose(edit self, take chosen: Set<Text>) { @find_calls(@voyage, chosen, @shortest_call) }

// Takes up a changed plan and its shortest call, and keeps the cursor, the zoom and who's chosen.
pub fn App.replace_voyage(edit self, take voyage: Voyage) {
  shortest_call = voyage.shortest_call
  @find_calls(Frozen.of(voyage), @chosen, shortest_call)
  @marked = 0
}

// Takes up the plan once a change to its promises is saved or undone.
pub fn App.take_saved(edit self, take voyage: Voyage) {
  require voyage.span == @voyage.span
  claim identical(@voyage.value, old voyage)

  // All that's been chosen is kept.
  claim identical(self, App { ..old self, voyage: @voyage, windows: @windows })

  @find_calls(Frozen.of(voyage), @chosen, @shortest_call)
}

// In the chart's order.
pub fn App.chosen_names(self) -> List<Text> {
  @voyage.relatives.map(relative => relative.name).filter(name => @chosen.has(name))
}

pub fn App.viewport(self, columns: Positive) -> Viewport {
  Viewport.new(@voyage.span, @cursor, @zoom, columns)
}

// The cursor stops at the ends of the voyage.
pub fn App.move_to(edit self, minute: Instant) {
  @cursor = minute.clamp(@voyage.span.start, @voyage.span.end - 1)
}

pub fn App.move_by_columns(edit self, shown: Viewport, columns: Int) {
  column = shown.column_of(@cursor) + columns
  @move_to(shown.column_start(column))
}

pub fn App.zoom_in(edit self) { @zoom = @zoom.closer(@voyage.span) }

pub fn App.zoom_out(edit self) { @zoom = @zoom.wider(@voyage.span) }

pub fn App.show_whole_voyage(edit self) { @zoom = :whole_voyage }

// Shows the evening of the cursor's date, on the marked relative's clock.
pub fn App.show_evening(edit self) {
  clock = @voyage.relatives[@marked].clock
  today = clock.reading_at(@cursor).day_number()
  @move_to(clock.first_reaching(Reading.on_day(today, middle_of_evening)))
  @zoom = :evening
}

// Stays put if there's none.
pub fn App.go_to_next_call(edit self) {
  claim @cursor == (calls.next(@windows.value, old @cursor)?.start else old @cursor)

  if calls.next(@windows.value, @cursor) is some(window) { @move_to(window.start) }
}

pub fn App.go_to_previous_call(edit self) {
  claim @cursor == (calls.previous(@windows.value, old @cursor)?.start else old @cursor)

  if calls.previous(@windows.value, @cursor) is some(window) { @move_to(window.start) }
}

// The mark stops at the first relative and at the last.
pub fn App.move_mark(edit self, by: Int) {
  if 0 <= @marked + by < @voyage.relatives.size { @marked += by }
}

// Adds the relative at this position to the call, or takes them off it.
pub fn App.toggle(edit self, position: Size) {
  relative = @voyage.relatives.get(position) else return
  var chosen = copy @chosen
  if not chosen.add(relative.name) { _ = chosen.swap_remove(relative.name) }
  @choose(chosen)
  @marked = position
}

pub fn App.ask_for_longer_calls(edit self) { @set_shortest_call(@shortest_call + length_step) }

pub fn App.ask_for_shorter_calls(edit self) {
  if @shortest_call > length_step { @set_shortest_call(@shortest_call - length_step) }
}

fn App.set_shortest_call(edit self, minutes: Int) { @find_calls(@voyage, @chosen, minutes) }

// The one whose birthday it is joins the call, so that the windows shown are those it was found in.
pub fn App.go_to_birthday_call(edit self, occasion: Occasion) {
  claim @shortest_call == old @shortest_call and identical(@voyage, old @voyage)

  // If the occasion is up to date, the cursor lands in a window that's shown, and none is nearer.
  claim if occasion.call is some(call)
      and occasion.call == calls.nearest(
        calls.windows(@voyage.value, birthdays.company(old @chosen, occasion.name), @shortest_call),
        occasion.day,
      ) {
    @cursor == occasion.call_start()
      and @windows.spans.has(call)
      and call.has(@cursor)
      and every window in @windows.spans {
        calls.distance(call, occasion.day) <= calls.distance(window, occasion.day)
      }
  }

  start = occasion.call_start() else return
  @choose(birthdays.company(@chosen, occasion.name))
  @move_to(start)
}

// Goes as near to its start as the voyage gets, and chooses just its people.
pub fn App.go_to_promise(edit self, promise: Promise) {
  claim @chosen == promise.people
  claim if @voyage.span.has(promise.span.start) { @cursor == promise.span.start }

  @choose(promise.people)
  @move_to(promise.span.start)
}

// Returns the call that Enter promises to those chosen.
pub fn App.call_to_promise(self, now: Instant) -> Span {
  // Nobody is promised a call that can't be made, or that's at the time of another.
  claim if succeeds {
    promises.can_keep(@voyage.value, @chosen, result.start, result.end)
      and result.end - result.start == @shortest_call
      and result.start >= now
      and every other in @voyage.promises { promises.is_clear(other, result.start, result.end) }
  }

  promises.call_from(@cursor, @shortest_call, @windows.value, @voyage.promises, now)
}
