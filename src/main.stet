// road-train
//
// A game in which you back a road train into outback depots.
import cli
import io
import screen_io { ScreenIo }
import settings
import system
import terminal
import extra/term_ui as ui
import ./app { App }
import ./logbook_file { LogbookFile }
import ./view

// Back a truck and up to three trailers into outback depots. The keys are shown on the screen.
data Options {
  logbook: cli.File?,  // keep your best runs in FILE, and not in ~/.road-train-logbook
}

Options is cli.Cli { logbook as "--logbook FILE" }

// How long the program has to finish after a signal such as SIGTERM.
const time_to_stop = 5s

// Takes over the terminal, runs the view until it ends, and then puts the terminal back.
fn run_on_screen(edit app: App, file: LogbookFile) -> ui.Ending {
  (ending, received) = terminal.full_screen(time_to_stop, screen => with ScreenIo = screen.io() {
    app.display.has_colors = ScreenIo.palette() is not :plain | :no_color

    // `ui.run` would copy the whole history of the drive twice for each step.
    options = ui.Options { uses_mouse: false, uses_alt: false }
    ended = ui.run_without_undo(options, (edit provider) => with ui.View = edit provider {
      view.show(edit app, (edit best, run) => file.save_run(edit best, run))
    })

    // In here a second signal can't cut the save short, and the terminal may already be gone.
    as_cleanup(() => save_on_quit(app, file))
    ended
  })

  // If a signal stopped the program, it exits by that signal once main has returned.
  if received is some(signal) { Signals.exit_with_signal(signal) }
  ending
}

// The message is shown once the terminal has been put back.
fn save_on_quit(app: App, file: LogbookFile) {
  var best = copy app.best
  file.save(edit best, :quit(app.as_quit())) catch reason {
    Log.line("road-train: Not saved: {system.unquoted_line(reason.problem)}")
  }
}

fn logbook_path(options: Options) -> Path? {
  if options.logbook is some(file) { return file.path() }
  settings.path("HOME/.road-train-logbook")
}

pub fn main() -> u8 {
  options = cli.read<Options>("road-train") catch e { return cli.report(e) }
  (file, book) = logbook_file.open(logbook_path(options))
  var app = App.new(book, if file is :unusable(reason) { reason.problem } else { none })
  ending = run_on_screen(edit app, file) catch e {
    return io.report(1, "road-train: can't use the terminal: {e}")
  }

  match ending {
    :quit => 0
    :interrupted => 130  // as a shell reports Ctrl-C
  }
}
