// What the screen shows, and what each key does.
import extra/term_ui as ui
import extra/tui { Style }
import ./app { App }
import ./chart
import ./details
import ./notation
import ./spans { Instant }
import ./viewport { Viewport }

const least_columns = 40
const least_rows = 12

// This runs again after every key, so it changes the state only inside a handler.
pub fn show(edit app: App, now: Instant) {
  ui.with_size((columns, rows) => {
    if columns < least_columns or rows < least_rows {
      return ui.text("Make the window at least {least_columns} by {least_rows}, or press q.")
    }

    shown = app.viewport(columns - chart.name_columns)
    title(app, shown)
    body(app, shown, rows - 2)
    ui.label("←→ move  +- zoom  n/p call  1-9 who  q quit", style: Style { dim: true })
    movement_keys(edit app, shown)
    jump_keys(edit app, now)
    choice_keys(edit app)
  })

  if is_typed('q') { ui.quit() }
}

fn title(app: App, shown: Viewport) {
  ui.row(gap: 2, () => {
    ui.label(app.voyage.title, style: Style { bold: true }, width: :fill)
    ui.label("calls of {notation.length_text(app.shortest_call)} or more", style: Style {
      dim: true,
    })

    ui.label("1 column = {notation.length_text(shown.step)}", style: Style { dim: true })
  })
}

fn body(app: App, shown: Viewport, height: Int) {
  clock_lines = details.clock_lines(app)
  details_height = min(2 + clock_lines.size, height / 2)
  rows = chart.rows(app, shown, height - details_height)
  ui.canvas(height: :fixed(rows.size), (edit frame) => chart.draw(edit frame, rows))
  ui.column(height: :fill, () => {
    ui.separator()
    ui.styled_text([details.headline(app)], wraps: false)
    for line in clock_lines { ui.styled_text(line, wraps: false) }
  })
}

fn is_typed(char: Char) -> Bool { ui.is_pressed(:char(char)) }

fn movement_keys(edit app: App, shown: Viewport) {
  if ui.is_pressed(:left) { app.move_by_columns(shown, -1) }
  if ui.is_pressed(:right) { app.move_by_columns(shown, 1) }
  if ui.is_pressed(:page_up) { app.move_by_columns(shown, -shown.columns / 2) }
  if ui.is_pressed(:page_down) { app.move_by_columns(shown, shown.columns / 2) }
  if ui.is_pressed(:home) { app.move_to(shown.voyage.start) }
  if ui.is_pressed(:end) { app.move_to(shown.voyage.end) }
  if is_typed('+') or is_typed('=') { app.zoom_in() }
  if is_typed('-') { app.zoom_out() }
  if is_typed('v') { app.show_whole_voyage() }
}

fn jump_keys(edit app: App, now: Instant) {
  if is_typed('n') { app.go_to_next_call() }
  if is_typed('p') { app.go_to_previous_call() }
  if is_typed('t') { app.move_to(now) }
}

fn choice_keys(edit app: App) {
  if ui.is_pressed(:up) { app.move_mark(-1) }
  if ui.is_pressed(:down) { app.move_mark(1) }
  if is_typed(' ') { app.toggle(app.marked) }
  for position, digit in "123456789".char_list() {
    if is_typed(digit) { app.toggle(position) }
  }

  if is_typed('[') { app.ask_for_shorter_calls() }
  if is_typed(']') { app.ask_for_longer_calls() }
}
