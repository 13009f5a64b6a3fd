// The help, the birthdays, the list of promises and the question before one is removed.
import extra/term_ui as ui
import ./birthdays { Occasion }
import ./entries
import ./notation
import ./promises
import ./spans { Instant }
import ./viewer { BirthdayMenu, Viewer }
import ./voyage { Promise }
import ./widgets { footer, is_typed, muted }

pub const help = """
  n  p          the next call, and the previous one
  b             the call that's nearest to a birthday
  1-9           add someone to the call, or take them off
  ↑  ↓  Space   the same, for the one marked ›; ↑ also scrolls up
  [  ]          ask for shorter or longer calls
  Enter         promise a call from the cursor; it's saved at once
  l             list the promises: Enter goes to one, x removes it,
                and m moves a broken one to the nearest good time
  u             undo the last Enter, m or x, and then the one before

  +  -          zoom in and out
  v  e          the whole voyage, or this evening at home
  ←  →          move a column, or half a screen by PgUp and PgDn
  Home  End  t  the start, the end, and the time now
  r  q          read the plan again, and quit

  █  all of a column     ▃  part of it     ─  a relative is busy
  ▲  clock put on        ▼  put back       ◆  the date line
  ✓  a good promise      ✗  a broken one   ·  one that's past

  In the plan:  promise DATE TIME UTC to DATE TIME UTC "Name" …
  To send home: callhome --for NAME PLAN
  """

const birthday_columns = [
  ui.TableColumn { title: "Who", width: :at_most(16) },
  ui.TableColumn { title: "Birthday", width: :fixed(15) },
  ui.TableColumn { title: "Nearest call" },
]

// Draws the dialog that's open, which then takes every key.
pub fn show(edit viewer: Viewer, now: Instant) {
  match viewer.dialog {
    :closed => {}
    :help => help_dialog(edit viewer)
    :birthdays(_) => birthday_dialog(edit viewer)
    :promises(selected) => promise_dialog(edit viewer, selected, now)
    :removal(selected) => removal_dialog(edit viewer, selected)
  }
}

fn help_dialog(edit viewer: Viewer) {
  ui.dialog("help", "Keys (Esc closes)", width: :fixed(70), () => {
    ui.text(help)
    if ui.is_pressed(:escape) or is_typed('?') or is_typed('q') { viewer.dialog = :closed }
  })
}

// Selects the first birthday that isn't over at the cursor, or else the last.
pub fn open_birthdays(edit viewer: Viewer) {
  occasions =
    birthdays.occasions(viewer.app.voyage.value, viewer.app.chosen, viewer.app.shortest_call)
  if occasions.is_empty() {
    viewer.notice = "Nobody has a birthday during this voyage."
    return
  }

  selected = occasions.find_where(each => each.day.end > viewer.app.cursor) else occasions.size - 1
  viewer.dialog = :birthdays(BirthdayMenu { occasions, selected })
}

fn birthday_dialog(edit viewer: Viewer) {
  ui.dialog("birthdays", "Birthdays", width: :fixed(74), () => {
    if edit viewer.dialog is :birthdays(menu) {
      birthday_table(edit menu)
      ui.label("↑↓ choose  Enter go to the call  Esc close", style: muted)
      if ui.is_pressed(:enter) { choose_birthday(edit viewer, menu.occasions[menu.selected]) }
    }

    if ui.is_pressed(:escape) or is_typed('b') or is_typed('q') { viewer.dialog = :closed }
  })
}

fn birthday_table(edit menu: BirthdayMenu) {
  count = menu.occasions.size
  menu.selected = ui.table_list(
    "birthdays",
    birthday_columns,
    count,
    menu.selected,
    height: :at_most(9),
    (row, column) => {
      occasion = menu.occasions[row]
      ui.label(match column {
        0 => occasion.name
        1 => notation.date_text(occasion.date, "%a %-d %b %Y")
        else => entries.birthday_call_text(occasion)
      })
    },
  )
}

fn choose_birthday(edit viewer: Viewer, occasion: Occasion) {
  viewer.app.go_to_birthday_call(occasion)
  viewer.notice = "{occasion.name}'s birthday is {notation.date_text(occasion.date)}: {entries.birthday_call_text(occasion)}."
  viewer.dialog = :closed
}

// Selects the first promise that isn't over at the cursor, or else the last.
pub fn open_promises(edit viewer: Viewer) {
  all = viewer.app.voyage.promises
  if all.is_empty() {
    viewer.notice = "No calls are promised yet."
    return
  }

  viewer.dialog =
    :promises(all.find_where(each => each.span.end > viewer.app.cursor) else all.size - 1)
}

fn promise_dialog(edit viewer: Viewer, was_selected: Size, now: Instant) {
  ui.dialog("promises", "Promises, in ship's time", width: :fixed(74), () => {
    all = viewer.app.voyage.promises
    selected = ui.list("promises", all.size, was_selected, height: :at_most(14), position => {
      ui.styled_text(entries.promise_entry(viewer.app.voyage.value, all[position], now))
    })

    viewer.dialog = :promises(selected)
    promise = copy all[selected]
    footer(viewer.notice, "Enter go  m move  x remove  Esc close  u undo")
    if is_typed('m') { move_promise(edit viewer, promise, now) }
    if is_typed('x') { viewer.dialog = :removal(selected) }
    if is_typed('u') { viewer.request = :undo }
    if ui.is_pressed(:enter) { choose_promise(edit viewer, promise) }
    if ui.is_pressed(:escape) or is_typed('l') or is_typed('q') { viewer.dialog = :closed }
  })
}

fn move_promise(edit viewer: Viewer, promise: Promise, now: Instant) {
  match promises.standing(viewer.app.voyage.value, promise, now) {
    :good => viewer.notice = "Not moved: this promise isn't broken."
    :past => viewer.notice = "Not moved: this promise is past."
    :broken(_) => match promises.nearest_time(viewer.app.voyage.value, promise, now) {
      some(span) => viewer.request = :change(:move(promise, span))
      none => viewer.notice = "Not moved: there's no time for this promise."
    }
  }
}

fn choose_promise(edit viewer: Viewer, promise: Promise) {
  viewer.app.go_to_promise(promise)
  if viewer.app.cursor != promise.span.start {
    viewer.notice = "That promise starts outside the voyage."
  }

  viewer.dialog = :closed
}

fn removal_dialog(edit viewer: Viewer, selected: Size) {
  ui.dialog("removal", "Remove this promise?", width: :fixed(74), () => {
    promise = copy viewer.app.voyage.promises[selected]
    ui.text(entries.promise_text(viewer.app.voyage.value, promise))
    ui.label("y remove  Esc keep", style: muted)
    is_confirmed = is_typed('y')
    if is_confirmed { viewer.request = :change(:remove(promise)) }
    if is_confirmed or ui.is_pressed(:escape) or is_typed('n') or is_typed('q') {
      viewer.dialog = :promises(selected)
    }
  })
}
