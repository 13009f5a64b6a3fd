// All that the screen is drawn from. src/view.stet and src/dialogs.stet draw it, and act on its
// keys.
import ./app { App }
import ./birthdays { Occasion }
import ./chart { Scroll }
import ./notices
import ./plan_edit { Edit }
import ./spans { Instant }
import ./voyage { Voyage }

pub data BirthdayMenu { occasions: List<Occasion>, selected: Size }

// `promises` and `removal` have the position of the promise that's selected.
pub type Dialog = closed | help | birthdays(BirthdayMenu) | promises(Size) | removal(Size)

// What a key asks to have done to the plan. `undo` is of the latest change.
pub type Request = change(Edit) | undo

// `notice` stands in for the line of keys, until the next key. A key only leaves a `request`, which
// src/open_plan.stet then carries out, so nothing changes on the chart until it's saved.
pub data Viewer {
  app: App,
  notice: Text? = none,
  request: Request? = none,
  dialog: Dialog = :closed,
  scroll: Scroll = :to_mark,
}

pub fn Viewer.new(take app: App, now: Instant) -> Viewer {
  Viewer { notice: notices.warnings(app.voyage.value, now), app }
}

pub fn Viewer.replace_voyage(edit self, take voyage: Voyage, now: Instant) {
  var notice = "Reloaded the plan."
  if notices.warnings(voyage, now) is some(text) { notice.add(" {text}") }
  @notice = notice
  @app.replace_voyage(voyage)
}
