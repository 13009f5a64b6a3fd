// callhome [PLAN]
// callhome --for NAME PLAN
//
// Lines up a ship's clock, duties and signal with the waking hours of family at home.
import cli
import file_details
import io
import screen_io { ScreenIo }
import system
import terminal
import extra/term_ui as ui
import ./app { App }
import ./message
import ./notices
import ./plan
import ./plan_edit { Edit }
import ./plan_file { Source }
import ./spans { Instant }
import ./undo { Undo }
import ./view { Viewer }
import ./voyage { Voyage }
import ./wording

// Shows when to call home during the voyage in PLAN, or during a sample voyage if there's none.
data Options {
  plan: cli.File?,
  sample: Bool,   // print the sample's plan, to start your own from
  reader: Text?,  // print the calls promised to NAME in PLAN, as a message to send
}

Options is cli.Cli { plan as "PLAN", reader as "--for NAME" }

// What's sent home is never made up: no message is written until a plan has been read. The limits
// allow no file but the one that's named.
claim before message.write(_, _, _) { io.read returned _ }

// How long the program has to finish after a signal such as SIGTERM.
const time_to_stop = 5s

type State { viewer: Viewer, source: Source }

fn now() -> Instant { Clock.now().seconds().floor_div(60) }

// Schedules change at sea. A plan with a mistake leaves the last good one on the screen.
fn reload(edit state: State, file: Path?) {
  // A pipe is refused, since opening it again would wait for a writer while no key is read.
  (loaded, source) = plan_file.load(
    file,
    path => file_details.open_regular_file(path).read_all(),
  ) catch e {
    state.viewer.notice = "Not reloaded: {e.message}"
    return
  }

  state.viewer.replace_voyage(loaded, now())
  state.source = source
}

fn save(edit state: State, file: Path?, change: Edit) {
  (saved, reversal) = state.source.save(file, change) catch e {
    return state.viewer.show_not_saved(e.message)
  }

  state.viewer.show_saved(change, reversal, saved)
}

fn save_undo(edit state: State, file: Path?, reversal: Undo) {
  saved = state.source.save_undo(file, reversal, state.viewer.app.voyage.value) catch e {
    return state.viewer.show_not_undone(e.message, e.asks_for_r)
  }

  state.viewer.show_undone(saved)
}

// Takes over the terminal, runs the view until it ends, and then puts the terminal back.
fn run_on_screen(edit state: State, file: Path?) -> ui.Ending {
  (ending, received) = terminal.full_screen(time_to_stop, screen => with ScreenIo = screen.io() {
    ui.run(edit state, (edit draft, edit provider) => with ui.View = edit provider {
      view.show(edit draft.viewer, now())
      if draft.viewer.to_save.take() is some(change) { save(edit draft, file, change) }
      if draft.viewer.to_undo.take() is some(reversal) { save_undo(edit draft, file, reversal) }
      if ui.is_pressed(:char('r')) { reload(edit draft, file) }
    })
  })

  // If a signal stopped the program, it exits by that signal once main has returned.
  if received is some(signal) { Signals.exit_with_signal(signal) }
  ending
}

fn print_message(loaded: Voyage, name: Str) -> u8 {
  reader = loaded.relatives.first_where(relative => relative.name == name) else {
    refusal = "there's no person called {name}, only {wording.name_list(loaded.names)}"
    return io.report(1, "callhome: {system.unquoted_line(refusal)}")
  }

  if notices.outside_voyage(loaded) is some(notice) {
    Log.line("callhome: {system.unquoted_line(notice)}")
  }

  Console.print(message.write(loaded, reader, now()))
  0
}

pub fn main() -> u8 {
  options = cli.read<Options>("callhome") catch e { return cli.report(e) }
  if options.sample {
    Console.print(plan.sample.trim_end())
    return 0
  }

  file = options.plan?.path()
  if options.reader is not none and file is none {
    return cli.report(cli.invalid("callhome", "--for needs a plan"))
  }

  (loaded, source) = plan_file.load(file, path => io.read(path)) catch e {
    return io.report(1, "callhome: {system.unquoted_line(e.message)}")
  }

  if options.reader is some(name) { return print_message(loaded, name) }
  var state = State { viewer: Viewer.new(App.new(loaded, now()), now()), source }
  ending = run_on_screen(edit state, file) catch e {
    return io.report(1, "callhome: can't use the terminal: {e}")
  }

  match ending {
    :quit => 0
    :interrupted => 130  // as a shell reports Ctrl-C
  }
}
