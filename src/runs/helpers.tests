// The tests in this folder run the real main on a simulated machine, so waiting takes no time.
import csv
import file_details
import extra/tui
import server/scenarios {
  HostProcess, becomes_true, main_host, read_file, start_command, write_file,
}
import ../main
import ../samples { with_cell }

// The machine and its files

pub const edit_list: [u8] = embed "../../example/reel1.edl"
pub const grades: [u8] = embed "../../example/grades.ccc"

pub fn with_example(scene: fn()) {
  files = [("reel1.edl", edit_list), ("grades.ccc", grades)]
  scenarios.run(main.main, autostart: false, files: files, scene)
}

pub fn write_grade(path: Str, identifier: Str) {
  main_host()
    .edit_disk(disk => disk.files[path] = copy "<ColorCorrection id='{identifier}'/>".bytes)
}

pub fn link(target: Path, at: Path) {
  main_host().run_function(() => file_details.make_symlink(target, at) catch e { panic("{e}") })
}

fn all_files() -> Map<Text, List<u8>> { main_host().edit_disk(disk => disk.files) }

// Running the program

// The CSV is o.csv in every test, and the graded list is g.edl.
pub const arguments = "-o o.csv reel1.edl grades.ccc"
pub const graded_arguments = "--out o.csv --graded g.edl reel1.edl grades.ccc"

pub const up = "\x1b[A"
pub const down = "\x1b[B"
pub const right = "\x1b[C"
pub const left = "\x1b[D"

pub fn screen(process: HostProcess) -> Text {
  var pane = tui.Pane.new(80, 24, 0)
  _ = pane.push(process.terminal_output().bytes)
  pane.frame(0).text()
}

// Types the keys, and waits for the screen to show the text.
pub fn press(process: HostProcess, keys: Str, expected: Str) {
  process.type_text(keys)
  expect becomes_true(5s, () => screen(process).contains(expected))
}

pub fn start(command: Str = arguments) -> HostProcess {
  process = start_command(command, has_terminal: true)
  press(process, "", "Grades:")
  process
}

// Starts a run with --graded, on this list in place of the example's.
pub fn start_on(list: Str) -> HostProcess {
  write_file("reel1.edl", list)
  start(graded_arguments)
}

pub fn quit(process: HostProcess) -> Int? {
  process.type_text("q")
  process.wait_for_exit(1m)
}

// Makes a run that types the keys and quits, and returns what it said on standard error.
pub fn run_keys(command: Str, keys: Str = "") -> Text {
  process = start(command)
  process.type_text(keys)
  expect quit(process) == 0
  process.stderr()
}

// Returns what the program says as it stops with 1 before its screen, with no file made or changed.
pub fn refusal(command: Str, has_terminal: Bool = true) -> Text {
  before = all_files()
  process = start_command(command, has_terminal: has_terminal)
  expect process.wait_for_exit(1m) == 1 and all_files() == before
  if has_terminal { expect not process.terminal_output().contains("Grades:") }

  process.stderr()
}

// The CSV

// Returns these cells of each saved row that has the status, with a bar between them.
pub fn saved_cells(status: Str, columns: [Str]) -> List<Text> {
  rows = csv.rows(read_file("o.csv") else "", ',') catch e { panic("the file is damaged: {e}") }
  [header, ..] = rows else return []
  positions = columns.map(column => header.find(column) else panic("there's no such column"))
  rows.filter(cells => cells[0] == status).map(cells => positions.map(at => cells[at]).join("|"))
}

pub fn saved_events(status: Str) -> List<Text> { saved_cells(status, ["event", "clip", "scene"]) }
pub fn saved_grades(status: Str) -> List<Text> { saved_cells(status, ["grade"]) }

// Returns the event, the grade and any shared scene of each pair, as in "001 a001c0 12".
pub fn saved_pairs() -> List<Text> {
  saved_cells("paired", ["event", "grade", "shared_scene"])
    .map(pair => pair.replace("|", " ").trim())
}

// Gives a run time to save, and then expects just these pairs.
pub fn expect_pairs(expected: [Text]) {
  scenarios.wait(1s)
  expect saved_pairs() == expected
}

// Replaces one cell of the saved file, as an editor might by hand.
pub fn type_cell(line: Int, column: Str, text: Str) {
  write_file("o.csv", with_cell(read_file("o.csv") else "", line, column, text))
}

// The graded list

pub const a001c0 = "*ASC_SOP (1.06 1.00 0.93)(0.004 0.000 -0.006)(0.98 1.00 1.03)\n*ASC_SAT 0.95\n"

pub const b001_tom =
  "*ASC_SOP (1.10 1.02 0.94)(0.002 0.000 -0.004)(0.97 1.00 1.02)\n*ASC_SAT 0.95\n"

pub const a002c = "*ASC_SOP (0.88 0.96 1.12)(-0.010 -0.004 0.008)(1.05 1.02 0.97)\n*ASC_SAT 0.80\n"
pub const dji0042 = "*ASC_SOP (1.02 1.01 1.00)(0.000 0.000 0.003)(1.00 1.00 0.99)\n*ASC_SAT 1.10\n"

// Returns the list with each text below the line that has its number.
pub fn with_below(list: [u8], additions: [(Int, Str)]) -> Text {
  var text = ""
  for at, line in list.utf8_lossy().lines() {
    text.add("{line}\n")
    for (number, addition) in additions {
      if number == at + 1 { text.add(addition) }
    }
  }

  text
}

// The saved work opens on the graded list without a message, and stays as it is.
pub fn expect_resumes_on_graded_list() {
  saved = read_file("o.csv")
  expect run_keys("--out o.csv g.edl grades.ccc") == "" and read_file("o.csv") == saved
}
