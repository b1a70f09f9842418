// gradematch EDL GRADES...
//
// Pairs a colorist's grades with the events of an edit list.
import cli
import io
import screen_io { ScreenIo }
import terminal
import extra/term_ui as ui
import ./app { App }
import ./inputs
import ./view

// Pairs the grades in .cdl, .ccc or .cc files with the events of a CMX 3600 edit list.
data Options { edit_list: cli.File, grades: GradeFiles }

type GradeFiles = List<cli.File> where it.size > 0

Options is cli.Cli { edit_list as "EDL", grades as "GRADES" }

// How long the program has to finish after a signal such as SIGTERM.
const time_to_stop = 5s

// No key uses Alt, so a key that closely follows Esc is a key of its own.
const screen_options = ui.Options { uses_alt: false }

// Takes over the terminal, runs the view until it ends, and then puts the terminal back.
fn run_on_screen(edit app: App) -> ui.Ending {
  (ending, received) = terminal.full_screen(time_to_stop, screen => with ScreenIo = screen.io() {
    ui.run(edit app, screen_options, (edit draft, edit provider) => with ui.View = edit provider {
      view.show(edit draft)
    })
  })

  // If a signal stopped the program, it exits by that signal once main has returned.
  if received is some(signal) { Signals.exit_with_signal(signal) }
  ending
}

fn main() -> u8 {
  options = cli.read<Options>("gradematch") catch e { return cli.report(e) }
  board = inputs.load_board(options.edit_list, options.grades) catch failure {
    return io.report(1, "gradematch: {failure.message}")
  }

  var app = App.new(board)
  ending = run_on_screen(edit app) catch e {
    return io.report(1, "gradematch: can't use the terminal: {e}")
  }

  match ending {
    :quit => 0
    :interrupted => 130  // as a shell reports Ctrl-C
  }
}
