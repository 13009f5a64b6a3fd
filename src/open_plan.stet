// The plan that's on the screen, and the changes that have been saved in it. A change and an undo
// take the same road from here: the text is edited and saved, the history is brought up to date,
// and then the viewer shows what came of it.
import file_details
import ./app { App }
import ./plan_edit { Edit }
import ./plan_file { Failure, Saved, Source }
import ./spans { Instant }
import ./undo { Undo }
import ./viewer { Viewer }
import ./voyage { Voyage }
import ./wall_clock { WallClock }
import ./wording

pub type OpenPlan {
  pub viewer: Viewer,
  source: Source,
  history: Frozen<List<Undo>> = Frozen.of([]),  // The latest change is last.
}

type Step = change(Edit) | undo(Undo)

pub fn OpenPlan.new(take voyage: Voyage, take source: Source, now: Instant) -> OpenPlan {
  OpenPlan { viewer: Viewer.new(App.new(voyage, now), now), source }
}

// Schedules change at sea. A plan with a mistake leaves the last good one on the screen.
pub fn OpenPlan.reload(edit self, file: Path?, now: Instant) {
  // A pipe is refused, since opening it again would wait for a writer while no key is read.
  (loaded, source) = plan_file.load(
    file,
    path => file_details.open_regular_file(path).read_all(),
  ) catch e {
    @viewer.notice = "Not reloaded: {e.message}"
    return
  }

  @viewer.replace_voyage(loaded, now)
  @source = source
}

// Does what the last key asked for, if anything.
pub fn OpenPlan.carry_out_request(edit self, file: Path?) {
  step: Step = match @viewer.request.take() {
    none => return
    some(:change(change)) => :change(change)
    some(:undo) => :undo(@history.value.last() else {
      @viewer.notice = "Nothing to undo."
      return
    })
  }

  saved = @source.save(file, text => step.applied_to(text, @viewer.app.voyage.value)) catch e {
    return show_failure(edit @viewer, step, e)
  }

  @history.edit_value(history => step.record(edit history, saved))
  show_saved(edit @viewer, step, take saved.voyage)
}

// `voyage` is what was read from `plan`.
fn Step.applied_to(self, plan: Str, voyage: Voyage) -> Text {
  match self {
    :change(change) => change.applied_to(plan)
    :undo(reversal) => reversal.applied_to(plan, voyage) catch refusal {
      fail Failure { message: refusal_text(refusal) }
    }
  }
}

fn refusal_text(refusal: undo.Refusal) -> Text {
  match refusal {
    :edited => "that promise has since been edited or deleted in the plan."
    :overlaps(line) => "the promise would overlap the one at line {line}."
    :no_person(name) => "there's no longer a person called {name}."
  }
}

fn Step.record(self, edit history: List<Undo>, saved: Saved) {
  match self {
    :change(change) => history.push(Undo.new(change, saved.before.value, saved.after.value))
    :undo(_) => _ = history.pop() else panic("it came from the history")
  }
}

// r does nothing in the list of promises. So a change closes the list, and an undo says to.
fn show_failure(edit viewer: Viewer, step: Step, failure: Failure) {
  match step {
    :change(_) => {
      viewer.notice = "Not saved: {failure.message}"
      viewer.dialog = :closed
    }
    :undo(_) => {
      is_in_the_way = failure.asks_for_r and viewer.dialog is :promises(_)
      hint = if is_in_the_way { "\nClose the list to do that." } else { "" }
      viewer.notice = "Not undone: {failure.message}{hint}"
    }
  }
}

// An open list selects the promise that has moved or come back. Otherwise it keeps the one that's
// selected, or takes the next, or else the last.
fn show_saved(edit viewer: Viewer, step: Step, take voyage: Voyage) {
  if viewer.dialog is :promises(selected) {
    wanted = step.new_start() else viewer.app.voyage.promises[selected].span.start
    all = voyage.promises
    viewer.dialog = if all.is_empty() {
      :closed
    } else {
      :promises(all.find_where(each => each.span.start >= wanted) else all.size - 1)
    }
  }

  viewer.notice = step.notice(voyage.ship.clock)
  viewer.app.take_saved(voyage)
}

// Returns where the step's promise then starts, or none if it's gone.
fn Step.new_start(self) -> Instant? {
  match self {
    :change(:add(span, _) | :move(_, span)) => span.start
    :undo(:move_back(promise, _, _) | :put_back(promise, _, _)) => promise.span.start
    :change(:remove(_)) | :undo(:take_away(_, _)) => none
  }
}

fn Step.notice(self, clock: WallClock) -> Text {
  match self {
    :change(:add(span, people)) =>
      "Promised {wording.name_list(people)} a call: {wording.window_text(clock, span)} aboard."
    :change(:move(_, span)) => "Moved the promise: {wording.window_text(clock, span)} aboard."
    :change(:remove(_)) => "Removed the promise."
    :undo(:take_away(span, _)) =>
      "Undone: no promise at {wording.instant_text(clock, span.start)} aboard."
    :undo(:move_back(promise, _, _) | :put_back(promise, _, _)) =>
      "Undone: the promise is back at {wording.instant_text(clock, promise.span.start)} aboard."
  }
}
