// gradematch EDL GRADES... --out FILE [--graded FILE]
//
// Pairs a colorist's grades with the events of an edit list. The results are saved in FILE as they
// change, and if FILE is already there, the work carries on from it.
import cli
import io
import printf
import screen_io { ScreenIo }
import terminal
import extra/term_ui as ui
import ./app { App }
import ./graded_file { GradedFile, OtherFiles }
import ./inputs { Failure }
import ./report
import ./results { Results }
import ./view

// Pairs the grades in .cdl, .ccc or .cc files with the events of a CMX 3600 edit list.
data Options {
  edit_list: cli.File,
  grades: GradeFiles,
  out: cli.File,      // save the results in this CSV file, and resume from it
  graded: cli.File?,  // on quitting, write a copy of the edit list with the grades in it
  drops_stale: Bool,  // drop saved work and typed cells that don't fit the inputs
}

type GradeFiles = List<cli.File> where it.size > 0

Options is cli.Cli {
  edit_list as "EDL",
  grades as "GRADES",
  out as "-o --out FILE",
  graded as "--graded FILE",
  drops_stale as "--drop-stale"
}

// Only the results and the graded list are written, and each has just one way to write it.
claim never uses files except [files.read, Results.save, GradedFile.save]

// How long the program has to finish after a signal such as SIGTERM.
const time_to_stop = 5s
const save_interval = 250ms

// No key uses Alt, so a key that closely follows Esc is a key of its own.
const screen_options = ui.Options { uses_alt: false }

type State { app: App, results: Results, saved_revision: Int = 0 }

// Work goes on after a failure, and the save is tried again.
fn autosave(path: Path, edit state: State) {
  if state.saved_revision != state.app.history.revision and ui.every("save", save_interval) {
    state.results.save(path, state.app.board()) catch e {
      state.app.save_error = if e.reason is :changed {
        "something else has written the file. Rename it to let this run save."
      } else {
        "{e}"
      }

      return
    }

    (state.saved_revision, state.app.save_error) = (state.app.history.revision, none)
  }
}

fn run(options: Options) -> ui.Ending {
  // A run never ends well unless the board was saved after its screen closed.
  claim if succeeds {
    after ui.run returned _ { Results.save returned _ }
  }

  // The graded list is written only after q, and once the CSV has been saved.
  claim before GradedFile.save(_, _) {
    ui.run returned :quit and after ui.run returned _ { Results.save returned _ }
  }

  // And then the run doesn't end well without it.
  claim if succeeds and result is :quit and options.graded is not none {
    GradedFile.save returned _
  }

  edit_bytes = inputs.read_bytes(options.edit_list)
  var board = inputs.load_board(options.edit_list, edit_bytes, options.grades)
  others = OtherFiles { edit_list: options.edit_list, grades: options.grades, results: options.out }
  graded = options.graded.map(file => GradedFile.open(file, others, edit_bytes))
  results = Results.open(options.out, edit board, options.drops_stale)
  var state = State { app: App.new(board), results }
  path = options.out.path()
  (ending, received) = terminal.full_screen(time_to_stop, screen => with ScreenIo = screen.io() {
    // If the file can't be written, it's best to learn that before doing any work.
    state.results.save(path, state.app.board()) catch e {
      fail Failure { message: "can't save the results: {e}" }
    }

    ui.run(edit state, screen_options, (edit draft, edit provider) => with ui.View = edit provider {
      view.show(edit draft.app)
      autosave(path, edit draft)
    })
  }) catch e {
    fail match e {
      Failure(failure) => failure
      else => Failure { message: "can't use the terminal: {e}" }
    }
  }

  // If a signal stopped the program, it exits by that signal once main has returned.
  if received is some(signal) { Signals.exit_with_signal(signal) }

  state.results.save(path, state.app.board()) catch e {
    unsaved = report.write_report(state.app.board())
    for line in unsaved.lines() { Console.print(printf.replace_control_chars(line)) }
    fail Failure { message: "can't save the results, so they're printed above: {e}" }
  }

  if ending is :quit and graded is some(file) { file.save(state.app.board()) }
  ending
}

pub fn main() -> u8 {
  options = cli.read<Options>("gradematch") catch e { return cli.report(e) }
  ending = run(options) catch failure { return io.report(1, "gradematch: {failure.message}") }
  match ending {
    :quit => 0
    :interrupted => 130  // as a shell reports Ctrl-C
  }
}
