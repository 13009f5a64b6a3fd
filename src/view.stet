// What the screen shows, and what each key does.
import extra/term_ui as ui
import extra/tui { Style }
import ./app { App }
import ./birthdays { Occasion }
import ./chart { Scroll }
import ./details
import ./entries
import ./notation
import ./notices
import ./plan_edit { Edit }
import ./promises
import ./spans { Instant }
import ./viewport { Viewport }
import ./voyage { Promise, Voyage }

const least_columns = 40
const least_rows = 12

const help = """
  n  p          the next call, and the previous one
  b             the call that's nearest to a birthday
  1-9           add someone to the call, or take them off
  ↑  ↓  Space   the same, for the one marked ›; ↑ also scrolls up
  [  ]          ask for shorter or longer calls
  Enter         promise a call from the cursor; it's saved at once
  l             list the promises: Enter goes to one, x removes it,
                and m moves a broken one to the nearest good time
  u             undo the last Enter, m or x, and then the one before

  +  -          zoom in and out
  v  e          the whole voyage, or this evening at home
  ←  →          move a column, or half a screen by PgUp and PgDn
  Home  End  t  the start, the end, and the time now
  r  q          read the plan again, and quit

  █  all of a column     ▃  part of it     ─  a relative is busy
  ▲  clock put on        ▼  put back       ◆  the date line
  ✓  a good promise      ✗  a broken one   ·  one that's past

  In the plan:  promise DATE TIME UTC to DATE TIME UTC "Name" …
  To send home: callhome --for NAME PLAN
  """

const main_keys = "←→ move  +- zoom  n/p call  b birthday  1-9 who  ? help  q quit"
const muted = Style { dim: true }

const birthday_columns = [
  ui.TableColumn { title: "Who", width: :at_most(16) },
  ui.TableColumn { title: "Birthday", width: :fixed(15) },
  ui.TableColumn { title: "Nearest call" },
]

pub type BirthdayMenu { occasions: List<Occasion>, selected: Size }

// `promises` and `removal` have the position of the promise that's selected.
pub type Dialog = closed | help | birthdays(BirthdayMenu) | promises(Size) | removal(Size)

// What a key asks to have done to the plan. `undo` is of the latest change.
pub type Request = change(Edit) | undo

// `notice` stands in for the line of keys, until the next key. A key only leaves a `request`, which
// src/open_plan.stet then carries out, so nothing changes on the chart until it's saved.
pub type Viewer {
  pub app: App,
  pub notice: Text? = none,
  pub request: Request? = none,
  pub dialog: Dialog = :closed,
  scroll: Scroll = :to_mark,
}

pub fn Viewer.new(take app: App, now: Instant) -> Viewer {
  Viewer { notice: notices.warnings(app.voyage.value, now), app }
}

pub fn Viewer.replace_voyage(edit self, take voyage: Voyage, now: Instant) {
  var notice = "Reloaded the plan."
  if notices.warnings(voyage, now) is some(text) { notice.add(" {text}") }
  @notice = notice
  @app.replace_voyage(voyage)
}

// This runs again after every key, so it changes the state only inside a handler.
pub fn show(edit viewer: Viewer, now: Instant) {
  ui.intercept_keys(_ => {
    viewer.notice = none
    false
  })

  ui.with_size((columns, rows) => {
    if columns < least_columns or rows < least_rows {
      return ui.text("Make the window at least {least_columns} by {least_rows}, or press q.")
    }

    shown = viewer.app.viewport(columns - chart.name_columns)
    title(viewer.app, shown)
    chart_height = body(viewer.app, shown, viewer.scroll, now, rows - 2)

    // The list may cover the footer, so it shows its own notices.
    footer(if viewer.dialog is :promises(_) { none } else { viewer.notice }, main_keys)
    movement_keys(edit viewer.app, shown)
    jump_keys(edit viewer, now)
    mark_keys(edit viewer, shown, chart_height)
    choice_keys(edit viewer)
    if ui.is_pressed(:enter) { viewer.promise_call(now) }
    if is_typed('u') { viewer.request = :undo }
    if is_typed('b') { viewer.open_birthdays() }
    if is_typed('l') { viewer.open_promises() }
    if is_typed('?') { viewer.dialog = :help }
  })

  if is_typed('q') { ui.quit() }
  match viewer.dialog {
    :closed => {}
    :help => help_dialog(edit viewer)
    :birthdays(_) => birthday_dialog(edit viewer)
    :promises(selected) => promise_dialog(edit viewer, selected, now)
    :removal(selected) => removal_dialog(edit viewer, selected)
  }
}

fn title(app: App, shown: Viewport) {
  ui.row(gap: 2, () => {
    ui.label(app.voyage.title, style: Style { bold: true }, width: :fill)
    ui.label("calls of {notation.length_text(app.shortest_call)} or more", style: muted)
    ui.label("1 column = {notation.length_text(shown.step)}", style: muted)
  })
}

// Returns the height that the chart is given.
fn body(app: App, shown: Viewport, scroll: Scroll, now: Instant, height: Int) -> Int {
  clock_lines = details.clock_lines(app)

  // With less room to scroll in, the chart would pass over part of a ruler.
  details_height = min(2 + clock_lines.size, (height - chart.promised_rows(app)) / 2)
  chart_height = height - details_height
  rows = chart.rows(app, shown, now, chart_height, scroll) + [chart.baseline_row(app, shown)]
  ui.canvas(height: :fixed(rows.size), (edit frame) => chart.draw(edit frame, rows))
  ui.column(height: :fill, () => {
    ui.styled_text([details.headline(app)], wraps: false)
    for line in clock_lines { ui.styled_text(line, wraps: false) }
  })

  chart_height
}

fn footer(notice: Text?, keys: Str) {
  match notice {
    some(text) => ui.text(text, style: Style { color: :yellow })
    none => ui.label(keys, style: muted)
  }
}

fn is_typed(char: Char) -> Bool { ui.is_pressed(:char(char)) }

fn movement_keys(edit app: App, shown: Viewport) {
  if ui.is_pressed(:left) { app.move_by_columns(shown, -1) }
  if ui.is_pressed(:right) { app.move_by_columns(shown, 1) }
  if ui.is_pressed(:page_up) { app.move_by_columns(shown, -shown.columns / 2) }
  if ui.is_pressed(:page_down) { app.move_by_columns(shown, shown.columns / 2) }
  if ui.is_pressed(:home) { app.move_to(shown.voyage.start) }
  if ui.is_pressed(:end) { app.move_to(shown.voyage.end) }
  if is_typed('+') or is_typed('=') { app.zoom_in() }
  if is_typed('-') { app.zoom_out() }
  if is_typed('v') { app.show_whole_voyage() }
  if is_typed('e') { app.show_evening() }
}

fn jump_keys(edit viewer: Viewer, now: Instant) {
  from = viewer.app.cursor
  if is_typed('n') {
    viewer.app.go_to_next_call()
    if viewer.app.cursor == from { viewer.notice = "There's no later call." }
  }

  if is_typed('p') {
    viewer.app.go_to_previous_call()
    if viewer.app.cursor == from { viewer.notice = "There's no earlier call." }
  }

  if is_typed('t') {
    viewer.app.move_to(now)
    if viewer.app.cursor != now { viewer.notice = "The voyage isn't under way now." }
  }
}

fn mark_keys(edit viewer: Viewer, shown: Viewport, chart_height: Int) {
  if ui.is_pressed(:up) {
    if viewer.app.marked == 0 {
      viewer.scroll = viewer.scroll.up_a_row(viewer.app, shown, chart_height)
    } else {
      viewer.app.move_mark(-1)
      viewer.scroll = :up_to_mark
    }
  }

  if ui.is_pressed(:down) {
    viewer.app.move_mark(1)
    viewer.scroll = :to_mark
  }
}

fn choice_keys(edit viewer: Viewer) {
  if is_typed(' ') { viewer.toggle(viewer.app.marked) }
  for position, digit in "123456789".char_list() {
    if is_typed(digit) { viewer.toggle(position) }
  }

  if is_typed('[') { viewer.app.ask_for_shorter_calls() }
  if is_typed(']') { viewer.app.ask_for_longer_calls() }
}

fn Viewer.toggle(edit self, position: Size) {
  @app.toggle(position)
  @scroll = :to_mark
}

fn Viewer.promise_call(edit self, now: Instant) {
  call = @app.call_to_promise(now) catch refusal {
    @notice = match refusal {
      :no_window => "Not promised: the cursor is in no call window."
      :too_early => "Not promised: the call would start before now."
      :overlaps(line) => "Not promised: the call would overlap the promise at line {line}."
    }

    return
  }

  @request = :change(:add(call, @app.voyage.names.filter(name => @app.chosen.has(name))))
}

fn help_dialog(edit viewer: Viewer) {
  ui.dialog("help", "Keys (Esc closes)", width: :fixed(70), () => {
    ui.text(help)
    if ui.is_pressed(:escape) or is_typed('?') or is_typed('q') { viewer.dialog = :closed }
  })
}

// Selects the first birthday that isn't over at the cursor, or else the last.
fn Viewer.open_birthdays(edit self) {
  occasions = birthdays.occasions(@app.voyage.value, @app.chosen, @app.shortest_call)
  if occasions.is_empty() {
    @notice = "Nobody has a birthday during this voyage."
    return
  }

  selected = occasions.find_where(each => each.day.end > @app.cursor) else occasions.size - 1
  @dialog = :birthdays(BirthdayMenu { occasions, selected })
}

fn birthday_dialog(edit viewer: Viewer) {
  ui.dialog("birthdays", "Birthdays", width: :fixed(74), () => {
    if edit viewer.dialog is :birthdays(menu) {
      birthday_table(edit menu)
      ui.label("↑↓ choose  Enter go to the call  Esc close", style: muted)
      if ui.is_pressed(:enter) { viewer.choose_birthday(menu.occasions[menu.selected]) }
    }

    if ui.is_pressed(:escape) or is_typed('b') or is_typed('q') { viewer.dialog = :closed }
  })
}

fn birthday_table(edit menu: BirthdayMenu) {
  count = menu.occasions.size
  menu.selected = ui.table_list(
    "birthdays",
    birthday_columns,
    count,
    menu.selected,
    height: :at_most(9),
    (row, column) => {
      occasion = menu.occasions[row]
      ui.label(match column {
        0 => occasion.name
        1 => notation.date_text(occasion.date, "%a %-d %b %Y")
        else => entries.birthday_call_text(occasion)
      })
    },
  )
}

fn Viewer.choose_birthday(edit self, occasion: Occasion) {
  @app.go_to_birthday_call(occasion)
  @notice = "{occasion.name}'s birthday is {notation.date_text(occasion.date)}: {entries.birthday_call_text(occasion)}."
  @dialog = :closed
}

// Selects the first promise that isn't over at the cursor, or else the last.
fn Viewer.open_promises(edit self) {
  all = @app.voyage.promises
  if all.is_empty() {
    @notice = "No calls are promised yet."
    return
  }

  @dialog = :promises(all.find_where(each => each.span.end > @app.cursor) else all.size - 1)
}

fn promise_dialog(edit viewer: Viewer, was_selected: Size, now: Instant) {
  ui.dialog("promises", "Promises, in ship's time", width: :fixed(74), () => {
    all = viewer.app.voyage.promises
    selected = ui.list("promises", all.size, was_selected, height: :at_most(14), position => {
      ui.styled_text(entries.promise_entry(viewer.app.voyage.value, all[position], now))
    })

    viewer.dialog = :promises(selected)
    promise = copy all[selected]
    footer(viewer.notice, "Enter go  m move  x remove  Esc close  u undo")
    if is_typed('m') { viewer.move_promise(promise, now) }
    if is_typed('x') { viewer.dialog = :removal(selected) }
    if is_typed('u') { viewer.request = :undo }
    if ui.is_pressed(:enter) { viewer.choose_promise(promise) }
    if ui.is_pressed(:escape) or is_typed('l') or is_typed('q') { viewer.dialog = :closed }
  })
}

fn Viewer.move_promise(edit self, promise: Promise, now: Instant) {
  match promises.standing(@app.voyage.value, promise, now) {
    :good => @notice = "Not moved: this promise isn't broken."
    :past => @notice = "Not moved: this promise is past."
    :broken(_) => match promises.nearest_time(@app.voyage.value, promise, now) {
      some(span) => @request = :change(:move(promise, span))
      none => @notice = "Not moved: there's no time for this promise."
    }
  }
}

fn removal_dialog(edit viewer: Viewer, selected: Size) {
  ui.dialog("removal", "Remove this promise?", width: :fixed(74), () => {
    promise = copy viewer.app.voyage.promises[selected]
    ui.text(entries.promise_text(viewer.app.voyage.value, promise))
    ui.label("y remove  Esc keep", style: muted)
    is_confirmed = is_typed('y')
    if is_confirmed { viewer.request = :change(:remove(promise)) }
    if is_confirmed or ui.is_pressed(:escape) or is_typed('n') or is_typed('q') {
      viewer.dialog = :promises(selected)
    }
  })
}

fn Viewer.choose_promise(edit self, promise: Promise) {
  @app.go_to_promise(promise)
  if @app.cursor != promise.span.start { @notice = "That promise starts outside the voyage." }
  @dialog = :closed
}
