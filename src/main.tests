// These tests run the real main on a simulated machine, so waiting takes no time.
import extra/tui
import server/scenarios { HostProcess, becomes_true, run_command, start_command, write_file }

const edit_list: [u8] = embed "../example/reel1.edl"
const grades: [u8] = embed "../example/grades.ccc"
const arguments = "reel1.edl grades.ccc"

fn with_example(scene: fn()) {
  files = [("reel1.edl", edit_list), ("grades.ccc", grades)]
  scenarios.run(main, autostart: false, files: files, scene)
}

fn screen(process: HostProcess) -> Text {
  var pane = tui.Pane.new(80, 24, 0)
  _ = pane.push(process.terminal_output().bytes)
  pane.frame(0).text()
}

// Types the keys, and waits for the screen to show the text.
fn press(process: HostProcess, keys: Str, expected: Str) {
  process.type_text(keys)
  expect becomes_true(5s, () => screen(process).contains(expected))
}

fn start(command: Str = arguments) -> HostProcess {
  process = start_command(command, has_terminal: true)
  press(process, "", "Grades:")
  process
}

fn quit(process: HostProcess) -> Int? {
  process.type_text("q")
  process.wait_for_exit(1m)
}

// Returns what the program says as it refuses to start.
fn refusal(command: Str) -> Text {
  result = run_command(command)
  expect result.exit_code == 1
  result.stderr
}

test "the files are shown, and q quits" with scenarios {
  with_example(() => {
    process = start("{arguments} grades.ccc")
    press(process, "", "Grades: 6 of 6 unmatched")
    press(process, "\t", "14-4 Street night")
    expect quit(process) == 0
  })
}

test "Ctrl-C isn't a success" with scenarios {
  with_example(() => {
    process = start()
    process.type_text("\x03")
    expect process.wait_for_exit(1m) == 130
  })
}

test "an edit list may be in Latin-1" with scenarios {
  with_example(() => {
    write_file("reel1.edl", edit_list.replace("Gulls", ['C', 'a', 'f', 0xe9]))
    process = start()
    press(process, "\t", "Café")
    expect quit(process) == 0
  })
}

test "it says why it can't start" with scenarios {
  with_example(() => {
    expect refusal(arguments).contains("can't use the terminal")
    expect refusal("{arguments} lost.cc").contains("lost.cc")
    expect refusal("grades.ccc reel1.edl").contains("no picture events")
    expect refusal("{arguments} reel1.edl").contains("can't read the grades in")
    expect run_command("reel1.edl").exit_code == 2
  })
}
