// parcels PLAN
//
// Draws a parcel from its survey description, and divides it into lots. The work is saved in PLAN
// as it changes.
import cli
import io
import json
import screen_io { ScreenIo }
import system
import terminal
import extra/term_ui as ui
import ./app { App }
import ./plan_file { PlanFile }
import ./refusal { refusal }
import ./view

// Draws a parcel from its survey description, and divides it into lots. The work is kept in PLAN.
data Options {
  plan: cli.File,
  out: cli.File?,  // write the descriptions here, and not to NAME-descriptions.txt in this folder
}

Options is cli.Cli { plan as "PLAN" }

// How long the program has to finish after a signal such as SIGTERM.
const time_to_stop = 5s

// Saving waits this long, so that a key that's held down doesn't wait for the disk at each repeat.
const save_interval = 250ms

type State { app: App, file: PlanFile }

// It's unsaved after a failure even if the change is undone, since the file may hold either.
fn State.is_unsaved(self) -> Bool {
  @app.plan.value != @file.saved.value or @app.save_problem is not none
}

fn State.save(edit self) {
  @app.save_problem = none
  @file.save(@app.plan) catch refused { @app.save_problem = refused.message }
}

fn descriptions_path(options: Options) -> Path {
  if options.out is some(file) { return file.path() }
  plan_path = options.plan.text()
  name = plan_path.cut_last('/').1 else plan_path
  "./{name.trim_suffix(".json")}-descriptions.txt"
}

fn write_descriptions(options: Options, text: Str) -> Text {
  claim before io.save(written, _, _) {
    io.is_same_file(written, _) returned false and io.is_within(written, _) returned false
  }

  path = descriptions_path(options)
  {
    // Only the second of these works before the plan's file exists.
    if io.is_same_file(path, options.plan.path()) or io.is_within(path, options.plan.path()) {
      fail refusal("Not written: that's the plan's own file.")
    }

    io.save(path, text)
  } catch io.Error(e) {
    fail refusal("Not written: {e.unquoted()}")
  }

  "{path.display()}"
}

// Takes over the terminal, runs the view until it ends, and then puts the terminal back.
fn run_on_screen(edit state: State, options: Options) -> ui.Ending {
  (ending, received) = terminal.full_screen(time_to_stop, screen => with ScreenIo = screen.io() {
    ui.run(edit state, (edit draft, edit provider) => with ui.View = edit provider {
      view.show(edit draft.app, text => write_descriptions(options, text))
      if draft.is_unsaved() and ui.every("save", save_interval) { draft.save() }
    })
  })

  // If a signal stopped the program, it exits by that signal once main has returned.
  if received is some(signal) { Signals.exit_with_signal(signal) }
  ending
}

fn complain(message: Str) -> u8 { io.report(1, "parcels: {system.unquoted_line(message)}") }

fn main() -> u8 {
  options = cli.read<Options>("parcels") catch e { return cli.report(e) }
  file = PlanFile.open(options.plan.path()) catch refused { return complain(refused.message) }
  var state = State { app: App.new(file.saved.value), file }
  exit_code: u8 = match run_on_screen(edit state, options) {
    :quit => 0
    :interrupted => 130  // as a shell reports Ctrl-C
  } catch e {
    complain("can't use the terminal: {e}")
  }

  if state.is_unsaved() { state.save() }
  problem = state.app.save_problem else return exit_code
  Console.print(json.encode(state.app.plan.value))
  complain("can't save the plan, so it's printed above: {problem}")
}
