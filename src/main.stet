// callhome [PLAN]
// callhome --for NAME PLAN
//
// Lines up a ship's clock, duties and signal with the waking hours of family at home.
import cli
import io
import screen_io { ScreenIo }
import system
import terminal
import extra/term_ui as ui
import ./message
import ./notices
import ./open_plan { OpenPlan }
import ./plan
import ./plan_file
import ./spans { Instant }
import ./view
import ./voyage { Voyage }
import ./wording

// Shows when to call home during the voyage in PLAN, or during a sample voyage if there's none.
data Options {
  plan: cli.File?,
  sample: Bool,   // print the sample's plan, to start your own from
  reader: Text?,  // print the calls promised to NAME in PLAN, as a message to send
}

Options is cli.Cli { plan as "PLAN", reader as "--for NAME" }

// What's sent home is never made up: no message is written until a plan has been read. The limits
// allow no file but the one that's named.
claim before message.write(_, _, _) { io.read returned _ }

// How long the program has to finish after a signal such as SIGTERM.
const time_to_stop = 5s

fn now() -> Instant { Clock.now().seconds().floor_div(60) }

// Takes over the terminal, runs the view until it ends, and then puts the terminal back.
fn run_on_screen(edit state: OpenPlan, file: Path?) -> ui.Ending {
  (ending, received) = terminal.full_screen(time_to_stop, screen => with ScreenIo = screen.io() {
    ui.run(edit state, (edit draft, edit provider) => with ui.View = edit provider {
      view.show(edit draft.viewer, now())
      draft.carry_out_request(file)
      if ui.is_pressed(:char('r')) { draft.reload(file, now()) }
    })
  })

  // If a signal stopped the program, it exits by that signal once main has returned.
  if received is some(signal) { Signals.exit_with_signal(signal) }
  ending
}

fn print_message(loaded: Voyage, name: Str) -> u8 {
  reader = loaded.relatives.first_where(relative => relative.name == name) else {
    refusal = "there's no person called {name}, only {wording.name_list(loaded.names)}"
    return io.report(1, "callhome: {system.unquoted_line(refusal)}")
  }

  if notices.outside_voyage(loaded) is some(notice) {
    Log.line("callhome: {system.unquoted_line(notice)}")
  }

  Console.print(message.write(loaded, reader, now()))
  0
}

pub fn main() -> u8 {
  options = cli.read<Options>("callhome") catch e { return cli.report(e) }
  if options.sample {
    Console.print(plan.sample.trim_end())
    return 0
  }

  file = options.plan?.path()
  if options.reader is not none and file is none {
    return cli.report(cli.invalid("callhome", "--for needs a plan"))
  }

  (loaded, source) = plan_file.load(file, path => io.read(path)) catch e {
    return io.report(1, "callhome: {system.unquoted_line(e.message)}")
  }

  if options.reader is some(name) { return print_message(loaded, name) }
  var state = OpenPlan.new(loaded, source, now())
  ending = run_on_screen(edit state, file) catch e {
    return io.report(1, "callhome: can't use the terminal: {e}")
  }

  match ending {
    :quit => 0
    :interrupted => 130  // as a shell reports Ctrl-C
  }
}
