// What the main screen shows, and what each of its keys does.
import extra/term_ui as ui
import extra/tui { Style }
import ./app { App }
import ./chart { Scroll }
import ./details
import ./dialogs
import ./notation
import ./spans { Instant }
import ./viewer { Viewer }
import ./viewport { Viewport }
import ./widgets { footer, is_typed, muted }

const least_columns = 40
const least_rows = 12

const main_keys = "←→ move  +- zoom  n/p call  b birthday  1-9 who  ? help  q quit"

// This runs again after every key, so it changes the state only inside a handler.
pub fn show(edit viewer: Viewer, now: Instant) {
  ui.intercept_keys(_ => {
    viewer.notice = none
    false
  })

  ui.with_size((columns, rows) => {
    if columns < least_columns or rows < least_rows {
      return ui.text("Make the window at least {least_columns} by {least_rows}, or press q.")
    }

    shown = viewer.app.viewport(columns - chart.name_columns)
    title(viewer.app, shown)
    chart_height = body(viewer.app, shown, viewer.scroll, now, rows - 2)

    // The list may cover the footer, so it shows its own notices.
    footer(if viewer.dialog is :promises(_) { none } else { viewer.notice }, main_keys)
    movement_keys(edit viewer.app, shown)
    jump_keys(edit viewer, now)
    mark_keys(edit viewer, shown, chart_height)
    choice_keys(edit viewer)
    if ui.is_pressed(:enter) { promise_call(edit viewer, now) }
    if is_typed('u') { viewer.request = :undo }
    if is_typed('b') { dialogs.open_birthdays(edit viewer) }
    if is_typed('l') { dialogs.open_promises(edit viewer) }
    if is_typed('?') { viewer.dialog = :help }
  })

  if is_typed('q') { ui.quit() }
  dialogs.show(edit viewer, now)
}

fn title(app: App, shown: Viewport) {
  ui.row(gap: 2, () => {
    ui.label(app.voyage.title, style: Style { bold: true }, width: :fill)
    ui.label("calls of {notation.length_text(app.shortest_call)} or more", style: muted)
    ui.label("1 column = {notation.length_text(shown.step)}", style: muted)
  })
}

// Returns the height that the chart is given.
fn body(app: App, shown: Viewport, scroll: Scroll, now: Instant, height: Int) -> Int {
  clock_lines = details.clock_lines(app)

  // With less room to scroll in, the chart would pass over part of a ruler.
  details_height = min(2 + clock_lines.size, (height - chart.promised_rows(app)) / 2)
  chart_height = height - details_height
  rows = chart.rows(app, shown, now, chart_height, scroll) + [chart.baseline_row(app, shown)]
  ui.canvas(height: :fixed(rows.size), (edit frame) => chart.draw(edit frame, rows))
  ui.column(height: :fill, () => {
    ui.styled_text([details.headline(app)], wraps: false)
    for line in clock_lines { ui.styled_text(line, wraps: false) }
  })

  chart_height
}

fn movement_keys(edit app: App, shown: Viewport) {
  if ui.is_pressed(:left) { app.move_by_columns(shown, -1) }
  if ui.is_pressed(:right) { app.move_by_columns(shown, 1) }
  if ui.is_pressed(:page_up) { app.move_by_columns(shown, -shown.columns / 2) }
  if ui.is_pressed(:page_down) { app.move_by_columns(shown, shown.columns / 2) }
  if ui.is_pressed(:home) { app.move_to(shown.voyage.start) }
  if ui.is_pressed(:end) { app.move_to(shown.voyage.end) }
  if is_typed('+') or is_typed('=') { app.zoom_in() }
  if is_typed('-') { app.zoom_out() }
  if is_typed('v') { app.show_whole_voyage() }
  if is_typed('e') { app.show_evening() }
}

fn jump_keys(edit viewer: Viewer, now: Instant) {
  from = viewer.app.cursor
  if is_typed('n') {
    viewer.app.go_to_next_call()
    if viewer.app.cursor == from { viewer.notice = "There's no later call." }
  }

  if is_typed('p') {
    viewer.app.go_to_previous_call()
    if viewer.app.cursor == from { viewer.notice = "There's no earlier call." }
  }

  if is_typed('t') {
    viewer.app.move_to(now)
    if viewer.app.cursor != now { viewer.notice = "The voyage isn't under way now." }
  }
}

fn mark_keys(edit viewer: Viewer, shown: Viewport, chart_height: Int) {
  if ui.is_pressed(:up) {
    if viewer.app.marked == 0 {
      viewer.scroll = viewer.scroll.up_a_row(viewer.app, shown, chart_height)
    } else {
      viewer.app.move_mark(-1)
      viewer.scroll = :up_to_mark
    }
  }

  if ui.is_pressed(:down) {
    viewer.app.move_mark(1)
    viewer.scroll = :to_mark
  }
}

fn choice_keys(edit viewer: Viewer) {
  if is_typed(' ') { toggle(edit viewer, viewer.app.marked) }
  for position, digit in "123456789".char_list() {
    if is_typed(digit) { toggle(edit viewer, position) }
  }

  if is_typed('[') { viewer.app.ask_for_shorter_calls() }
  if is_typed(']') { viewer.app.ask_for_longer_calls() }
}

fn toggle(edit viewer: Viewer, position: Size) {
  viewer.app.toggle(position)
  viewer.scroll = :to_mark
}

fn promise_call(edit viewer: Viewer, now: Instant) {
  call = viewer.app.call_to_promise(now) catch refusal {
    viewer.notice = match refusal {
      :no_window => "Not promised: the cursor is in no call window."
      :too_early => "Not promised: the call would start before now."
      :overlaps(line) => "Not promised: the call would overlap the promise at line {line}."
    }

    return
  }

  viewer.request =
    :change(:add(call, viewer.app.voyage.names.filter(name => viewer.app.chosen.has(name))))
}
