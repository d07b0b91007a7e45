// scorecard [FILE]
//
// Shows the decision form on the terminal, and keeps its record in FILE as it changes.
import cli
import io
import screen_io { ScreenIo }
import system
import terminal
import extra/term_ui as ui
import ./app { App }
import ./record
import ./storage { Storage }
import ./view

// Ranks designs by criteria that you compare in pairs.
data Options {
  file: cli.File?,  // the decision record to open or start (default: decision.md)
}

Options is cli.Cli { file as "FILE" }

// How long the program has to finish after a signal such as SIGTERM.
const time_to_stop = 5s
const save_interval = 250ms

// The form only reads single keys, so the mouse is left for selecting text.
const screen_options = ui.Options { uses_mouse: false }

type State { app: App, storage: Storage }

fn State.is_unsaved(self) -> Bool { @storage.is_behind(@app.decision()) }

fn State.save(edit self, path: Path) { @storage.save(path, @app.findings()) }

// Takes over the terminal, runs the form until it ends, and then puts the terminal back.
fn run_on_screen(edit state: State, path: Path) -> ui.Ending {
  (ending, received) = terminal.full_screen(time_to_stop, screen => with ScreenIo = screen.io() {
    ui.run(edit state, screen_options, (edit draft, edit provider) => with ui.View = edit provider {
      view.show(
        edit draft.app,
        path.display(),
        draft.storage.problem(),
        draft.storage.has_stale_report(),
      )
      if draft.is_unsaved() and ui.every("save", save_interval) { draft.save(path) }
    })
  })

  // If a signal stopped the program, it exits by that signal once main has returned.
  if received is some(signal) { Signals.exit_with_signal(signal) }
  ending
}

fn main() -> u8 {
  options = cli.read<Options>("scorecard") catch e { return cli.report(e) }
  path: Path = options.file?.path() else "decision.md"
  (opened, findings) = storage.open(path) catch e {
    return match e {
      io.Error(problem) => io.report(1, "scorecard: can't open {problem}")
      record.Unreadable(problem) =>
        io.report(1, "scorecard: can't open {path.display()}: {problem}")
    }
  }

  var state = State { app: App.new(findings), storage: opened }
  exit_code: u8 = match run_on_screen(edit state, path) {
    :quit => 0
    :interrupted => 130  // as a shell reports Ctrl-C
  } catch e {
    io.report(1, "scorecard: can't use the terminal: {e}")
  }

  // The work is saved however the form ended, and whatever has happened to the file.
  if state.is_unsaved() or state.storage.has_lost_work(path) { state.save(path) }
  problem = state.storage.problem() else return exit_code
  Console.print(record.render(state.app.findings(), notes: ""))
  io.report(
    1,
    "scorecard: the record is printed above, since it can't be saved: {system.unquoted_line(problem)}",
  )
}
