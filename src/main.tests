// These tests run the real main on a simulated machine, so waiting takes no time.
import csv
import file_details
import unix
import extra/tui
import server/scenarios {
  HostProcess, becomes_true, main_host, read_file, run_command, set_disk_fault, start_command,
  write_file,
}
import ./samples { with_cell }

// The machine and its files

const edit_list: [u8] = embed "../example/reel1.edl"
const grades: [u8] = embed "../example/grades.ccc"

fn with_example(scene: fn()) {
  files = [("reel1.edl", edit_list), ("grades.ccc", grades)]
  scenarios.run(main, autostart: false, files: files, scene)
}

fn write_grade(path: Str, identifier: Str) {
  main_host()
    .edit_disk(disk => disk.files[path] = copy "<ColorCorrection id='{identifier}'/>".bytes)
}

fn link(target: Path, at: Path) {
  main_host().run_function(() => file_details.make_symlink(target, at) catch e { panic("{e}") })
}

fn all_files() -> Map<Text, List<u8>> { main_host().edit_disk(disk => disk.files) }

// Running the program

// The CSV is o.csv in every test, and the graded list is g.edl.
const arguments = "-o o.csv reel1.edl grades.ccc"
const graded_arguments = "--out o.csv --graded g.edl reel1.edl grades.ccc"

const up = "\x1b[A"
const down = "\x1b[B"

fn screen(process: HostProcess) -> Text {
  var pane = tui.Pane.new(80, 24, 0)
  _ = pane.push(process.terminal_output().bytes)
  pane.frame(0).text()
}

// Types the keys, and waits for the screen to show the text.
fn press(process: HostProcess, keys: Str, expected: Str) {
  process.type_text(keys)
  expect becomes_true(5s, () => screen(process).contains(expected))
}

fn start(command: Str = arguments) -> HostProcess {
  process = start_command(command, has_terminal: true)
  press(process, "", "Grades:")
  process
}

// Starts a run with --graded, on this list in place of the example's.
fn start_on(list: Str) -> HostProcess {
  write_file("reel1.edl", list)
  start(graded_arguments)
}

fn quit(process: HostProcess) -> Int? {
  process.type_text("q")
  process.wait_for_exit(1m)
}

// Makes a run that types the keys and quits, and returns what it said on standard error.
fn run_keys(command: Str, keys: Str = "") -> Text {
  process = start(command)
  process.type_text(keys)
  expect quit(process) == 0
  process.stderr()
}

// Returns what the program says as it stops with 1 before its screen, with no file made or changed.
fn refusal(command: Str, has_terminal: Bool = true) -> Text {
  before = all_files()
  process = start_command(command, has_terminal: has_terminal)
  expect process.wait_for_exit(1m) == 1 and all_files() == before
  if has_terminal { expect not process.terminal_output().contains("Grades:") }

  process.stderr()
}

// The CSV

// Returns these cells of each saved row that has the status, with a bar between them.
fn saved_cells(status: Str, columns: [Str]) -> List<Text> {
  rows = csv.rows(read_file("o.csv") else "", ',') catch e { panic("the file is damaged: {e}") }
  [header, ..] = rows else return []
  positions = columns.map(column => header.find(column) else panic("there's no such column"))
  rows.filter(cells => cells[0] == status).map(cells => positions.map(at => cells[at]).join("|"))
}

fn saved_events(status: Str) -> List<Text> { saved_cells(status, ["event", "clip", "scene"]) }
fn saved_grades(status: Str) -> List<Text> { saved_cells(status, ["grade"]) }

// Returns the event, the grade and any shared scene of each pair, as in "001 a001c0 12".
fn saved_pairs() -> List<Text> {
  saved_cells("paired", ["event", "grade", "shared_scene"])
    .map(pair => pair.replace("|", " ").trim())
}

// Gives a run time to save, and then expects just these pairs.
fn expect_pairs(expected: [Text]) {
  scenarios.wait(1s)
  expect saved_pairs() == expected
}

// Returns the shared scene of each unmatched grade that has one.
fn saved_shares() -> List<Text> {
  saved_cells("unmatched grade", ["shared_scene"]).filter(scene => not scene.is_empty())
}

// Replaces one cell of the saved file, as an editor might by hand.
fn type_cell(line: Int, column: Str, text: Str) {
  write_file("o.csv", with_cell(read_file("o.csv") else "", line, column, text))
}

// Returns the lines of the CSV that a message names.
fn named_lines(message: Str) -> List<Int> {
  message.lines().filter_map(line => (try line.cut_text("o.csv line ").1).cut(':').0.to_int())
}

// Returns the identifier, occurrence and file of each grade that these files give.
fn loaded_grades(files: Str) -> List<Text> {
  _ = run_keys("-o o.csv reel1.edl {files}")
  saved_cells("unmatched grade", ["grade", "occurrence", "grade_file"])
}

// Returns the number, clip and scene of each event that a first run finds in this list.
fn events_in(list: [u8]) -> List<Text> {
  write_file("reel1.edl", list)
  _ = run_keys(arguments)
  events = saved_events("unmatched event")
  scenarios.remove_file("o.csv")
  events
}

// The graded list

// These pair a001c0 with 001, the first A002C with 005 and dji0042 with 007.
const three_pairs = "\rwide\r{down}\rstreet\r{down}\rharbor\r"

const a001c0 = "*ASC_SOP (1.06 1.00 0.93)(0.004 0.000 -0.006)(0.98 1.00 1.03)\n*ASC_SAT 0.95\n"
const b001_tom = "*ASC_SOP (1.10 1.02 0.94)(0.002 0.000 -0.004)(0.97 1.00 1.02)\n*ASC_SAT 0.95\n"
const a002c = "*ASC_SOP (0.88 0.96 1.12)(-0.010 -0.004 0.008)(1.05 1.02 0.97)\n*ASC_SAT 0.80\n"
const dji0042 = "*ASC_SOP (1.02 1.01 1.00)(0.000 0.000 0.003)(1.00 1.00 0.99)\n*ASC_SAT 1.10\n"

// Returns the list with each text below the line that has its number.
fn with_below(list: [u8], additions: [(Int, Str)]) -> Text {
  var text = ""
  for at, line in list.utf8_lossy().lines() {
    text.add("{line}\n")
    for (number, addition) in additions {
      if number == at + 1 { text.add(addition) }
    }
  }

  text
}

// The saved work opens on the graded list without a message, and stays as it is.
fn expect_resumes_on_graded_list() {
  saved = read_file("o.csv")
  expect run_keys("--out o.csv g.edl grades.ccc") == "" and read_file("o.csv") == saved
}

test "the files are shown, and q quits" with scenarios {
  with_example(() => {
    process = start("{arguments} grades.ccc")
    press(process, "", "Grades: 6 of 6 unmatched")
    press(process, "\t", "14-4 Street night")
    expect quit(process) == 0
    expect read_file("o.csv")?.count("unmatched ") == 6 + 8
  })
}

test "files with one name in different folders are all read, in order" with scenarios {
  with_example(() => {
    write_grade("day1/grades.ccc", "first")
    write_grade("day2/grades.ccc", "second")
    write_grade("day3/grades.ccc", "first")
    expect loaded_grades("day1/grades.ccc day2/grades.ccc day3/grades.ccc")
      == ["first|1|grades.ccc", "second|1|grades.ccc", "first|2|grades.ccc"]
  })
}

// Otherwise each of its grades could be attached to two events without being shared.
test "a file that's named twice is read once, however its path is spelled" with scenarios {
  with_example(() => {
    write_grade("day1/a.cc", "first")
    write_grade("day1/b.cc", "second")
    link("day1", "latest")
    again = each("day1/a.cc", "./day1/a.cc", "day1/../day1/a.cc", "latest/a.cc")
    expect loaded_grades("day1/a.cc {again} day1/b.cc") == ["first|1|a.cc", "second|1|b.cc"]
  })
}

test "a link with a name of its own is a grade of its own" with scenarios {
  with_example(() => {
    write_grade("day1/shot1.cc", "")
    link("shot1.cc", "day1/shot2.cc")
    expect loaded_grades("day1/shot1.cc day1/shot2.cc") == ["shot1|1|shot1.cc", "shot2|1|shot2.cc"]
  })
}

test "Ctrl-C saves, but isn't a success" with scenarios {
  with_example(() => {
    process = start()
    process.type_text("\r\r\x03")
    expect process.wait_for_exit(1m) == 130 and saved_pairs() == ["001 a001c0"]
  })
}

test "an edit list may be in Latin-1" with scenarios {
  with_example(() => {
    write_file("reel1.edl", edit_list.replace("Gulls", ['C', 'a', 'f', 0xe9]))
    process = start()
    press(process, "\t", "Café")
    expect quit(process) == 0
  })
}

test "it says why it can't start" with scenarios {
  with_example(() => {
    for (command, reason) in [
      (arguments, "can't use the terminal"),
      ("{arguments} lost.cc", "lost.cc"),
      ("-o o.csv grades.ccc reel1.edl", "no picture events"),
      ("{arguments} reel1.edl", "can't read the grades in"),
    ] {
      expect refusal(command, has_terminal: false).contains(reason)
    }

    expect run_command("-o o.csv reel1.edl").exit_code == 2
    expect read_file("o.csv") is none
  })
}

test "work is saved at a signal, and the next run carries on from it" with scenarios {
  with_example(() => {
    first = start()
    press(first, "\r\r", "Paired a001c0")
    (signal, exit_code): (unix.SignalKind, Int) = each((:term, 143), (:hup, 129))
    first.signal(signal)
    expect first.wait_for_exit(1m) == exit_code and saved_pairs() == ["001 a001c0"]

    second = start()
    press(second, "n\r\r", "Grades: 4 of 6 unmatched")
    expect quit(second) == 0 and saved_pairs() == ["001 a001c0", "003 b001_TOM"]
  })
}

test "changes and undos are saved without quitting" with scenarios {
  with_example(() => {
    process = start()
    process.type_text("\r\r\r\r")
    expect becomes_true(5s, () => saved_pairs().size == 2)
    process.type_text("u")
    expect becomes_true(5s, () => saved_pairs() == ["001 a001c0"])
    expect quit(process) == 0
  })
}

test "a change outlasts a power cut half a second later" with scenarios {
  with_example(() => {
    process = start()
    press(process, "\r\r", "Paired a001c0")
    scenarios.wait(500ms)
    scenarios.power_loss()
    expect saved_pairs() == ["001 a001c0"]
  })
}

test "work is saved if the keyboard goes away" with scenarios {
  with_example(() => {
    process = start()
    press(process, "\r\r", "Paired a001c0")
    process.close_input()
    expect process.wait_for_exit(1m) is not none and saved_pairs() == ["001 a001c0"]
  })
}

test "the file isn't written again while nothing changes" with scenarios {
  with_example(() => {
    process = start()
    process.type_text("\r\r")
    scenarios.wait(1s)
    changes = main_host().edit_disk(disk => disk.changes_tried)
    process.type_text("n\t")
    scenarios.wait(5s)
    expect main_host().edit_disk(disk => disk.changes_tried) == changes and quit(process) == 0
  })
}

test "a key that closely follows Esc isn't lost" with scenarios {
  with_example(() => {
    process = start()
    process.type_text("\r\x1bq")
    expect process.wait_for_exit(1m) == 0
  })
}

test "a pairing that no longer fits is dropped only on request" with scenarios {
  with_example(() => {
    _ = run_keys(arguments, "\r\r\r\r")
    write_file("grades.ccc", grades.replace("b001_TOM", "b001_ANN"))
    expect refusal(arguments).contains("line 3: its grade isn't in the grade files")
    expect saved_pairs().size == 2
    _ = run_keys("--drop-stale {arguments}")
    expect saved_pairs() == ["001 a001c0"]
  })
}

test "it doesn't start if the results can't be written" with scenarios {
  with_example(() => {
    process = start_command("-o lost/o.csv reel1.edl grades.ccc", has_terminal: true)
    expect process.wait_for_exit(1m) == 1
    expect (process.terminal_output() + process.stderr()).contains("can't save the results")
  })
}

test "a file that isn't a report is left alone" with scenarios {
  with_example(() => {
    expect refusal("--drop-stale -o reel1.edl reel1.edl grades.ccc").contains("can't resume")
    expect read_file("reel1.edl") == edit_list.utf8()
  })
}

test "a report that has been saved in another encoding is left alone" with scenarios {
  with_example(() => {
    _ = run_keys(arguments)
    latin1 = (read_file("o.csv") else "").bytes.replace("Gulls", ['C', 'a', 'f', 0xe9])
    write_file("o.csv", latin1)
    expect refusal("--drop-stale {arguments}").contains("it isn't UTF-8")
    expect scenarios.read_file_bytes("o.csv") == latin1
  })
}

test "results that can't be saved are printed whole, and can't control the terminal"
    with scenarios {
  with_example(() => {
    write_file("reel1.edl", edit_list.replace("Gulls", "Gulls\x1b]0;title\x07"))
    process = start()
    process.type_text("\r\r")
    expect becomes_true(5s, () => saved_pairs().size == 1)
    work = read_file("o.csv") else ""
    write_file("o.csv", "my notes")
    expect quit(process) == 1 and read_file("o.csv") == "my notes"

    printed = process.terminal_output()
    expect work.lines().all(line => printed.contains(line.cut('\x1b').0))
    expect not printed.contains("\x1b]0;title")
  })
}

test "of two runs at once, one saves and the other prints its work" with scenarios {
  with_example(() => {
    (first, second) = (start(), start())
    first.type_text("\rwide\rq")
    second.type_text("\rgulls\rq")
    codes = (first.wait_for_exit(1m), second.wait_for_exit(1m))
    expect (codes, saved_pairs()) == ((0, 1), ["001 a001c0"])
      or (codes, saved_pairs()) == ((1, 0), ["008 a001c0"])

    loser = if codes.0 == 1 { first } else { second }
    expect loser.terminal_output().contains("status,event,reel")
  })
}

test "someone else's edit is kept, and saving goes on once it's moved away" with scenarios {
  with_example(() => {
    process = start()
    write_file("o.csv", "my notes")
    press(process, "\r\r", "Rename it")
    expect read_file("o.csv") == "my notes"
    scenarios.remove_file("o.csv")
    expect quit(process) == 0 and saved_pairs() == ["001 a001c0"]
  })
}

test "a failed save is shown, and tried again until it works" with scenarios {
  with_example(() => {
    process = start()
    set_disk_fault(each(:full, :error))
    press(process, "\r\r", "Not saved")
    set_disk_fault(:ok)
    expect becomes_true(5s, () => not screen(process).contains("Not saved"))
    expect saved_pairs() == ["001 a001c0"] and quit(process) == 0
  })
}

test "whatever fails during a save, the file has the old work or the new" with scenarios {
  with_example(() => {
    _ = run_keys(arguments, "\r\r")
    process = start()
    var exit_code: Int? = none
    simulate(() => {
      process.type_text("n\r\rq")
      exit_code = process.wait_for_exit(1m)
    })

    process.signal(:kill)
    expect saved_pairs() == ["001 a001c0", "003 b001_TOM"]
      or (exit_code != 0 and saved_pairs() == ["001 a001c0"])
  })
}

test "a removed grade whose file is left out is forgotten only on request" with scenarios {
  with_example(() => {
    write_grade("old.cc", "old_look")
    with_old = "-o o.csv reel1.edl old.cc grades.ccc"
    _ = run_keys(with_old, "dy")
    expect named_lines(refusal(arguments)) == [16]
    expect run_keys(with_old) == "" and saved_grades("removed grade") == ["old_look"]
    expect named_lines(run_keys("--drop-stale {arguments}")) == [16]
    expect read_file("o.csv")?.contains("old_look") == false
  })
}

test "a removed event that has been trimmed comes back only on request" with scenarios {
  with_example(() => {
    _ = run_keys(arguments, "\t{down.repeat(7)}dy")
    expect saved_cells("removed event", ["event"]) == ["008"]
    write_file("reel1.edl", edit_list.replace("38:00 01:00:42:00", "38:00 01:00:41:00"))
    expect named_lines(refusal(arguments)) == [15]
    expect named_lines(run_keys("--drop-stale {arguments}")) == [15]
    expect saved_cells("unmatched event", ["event"]).has("008")
  })
}

test "when one of two identical grades leaves, the removed one's line is stale" with scenarios {
  with_example(() => {
    write_grade("a.cc", "twin")
    write_grade("b.cc", "twin")
    _ = run_keys("-o o.csv reel1.edl a.cc b.cc", "dy")
    only_b = "-o o.csv reel1.edl b.cc"
    expect named_lines(refusal(only_b)) == [11]
    expect named_lines(run_keys("--drop-stale {only_b}")) == [11]
    expect saved_grades("unmatched grade") == ["twin"] and saved_grades("removed grade") == []
    expect run_keys(only_b) == "" and saved_grades("unmatched grade") == ["twin"]
  })
}

test "a grade or a scene that's typed into the file is erased only on request" with scenarios {
  with_example(() => {
    _ = run_keys(arguments, "\rwide\r")
    work = read_file("o.csv")
    type_cell(13, "grade", "dji0042")
    type_cell(14, "scene", "15")
    message = refusal(arguments)
    expect named_lines(message) == [13, 14] and message.contains("line 13: its grade cell")
    expect message.contains("line 14: its scene cell") and message.contains("set in the EDL")
    expect named_lines(run_keys("--drop-stale {arguments}")) == [13, 14]
    expect read_file("o.csv") == work and saved_pairs() == ["001 a001c0"]
  })
}

test "giving up a typed cell keeps its line's pairing or removal" with scenarios {
  with_example(() => {
    _ = run_keys(arguments, "\rwide\r{down.repeat(4)}dy")
    work = read_file("o.csv")
    type_cell(2, "scene", "13")
    type_cell(14, "event", "004")
    message = refusal(arguments)
    expect named_lines(message) == [2, 14] and message.contains("line 14: its event cell")
    expect named_lines(run_keys("--drop-stale {arguments}")) == [2, 14]
    expect read_file("o.csv") == work and saved_grades("removed grade") == ["test_chart"]
    expect saved_events("paired") == ["001|12-1 Kitchen wide|12"]
  })
}

test "an empty scene and a grade's file are refreshed without a word" with scenarios {
  with_example(() => {
    _ = run_keys(arguments, "\rwide\r")
    type_cell(2, "scene", "")
    write_file("reel1.edl", edit_list.replace("Gulls", "Gulls\n* SCENE: 15"))
    write_file("day1.ccc", grades)
    scenarios.remove_file("grades.ccc")
    expect run_keys("-o o.csv reel1.edl day1.ccc") == ""
    expect saved_cells("paired", ["event", "scene", "grade_file"]) == ["001|12|day1.ccc"]
    expect saved_events("unmatched event").has("008|Gulls|15")
  })
}

test "a key's foreground is found by its name" with scenarios {
  with_example(() => {
    write_file(
      "reel1.edl",
      """
        001  A001C003 V  K B      09:12:04:10 09:12:10:10 01:00:00:00 01:00:06:00
        001  B001C004 V  K    000 09:58:11:02 09:58:17:02 01:00:00:00 01:00:06:00
        * FROM CLIP NAME: 12-1 Kitchen wide
        * SCENE: 20
        * KEY CLIP NAME: 14-2 Screen insert
        """,
    )
    process = start()
    process.type_text("\rinsert")
    scenarios.wait(1s)
    expect screen(process).contains("B001C004") and not screen(process).contains("A001C003")
    press(process, "\r", "Paired a001c0")
    expect quit(process) == 0 and saved_events("paired") == ["001|14-2 Screen insert|14"]
    expect saved_events("unmatched event") == ["001|12-1 Kitchen wide|20"]
  })
}

test "a key's name under a plain cut is ignored" with scenarios {
  with_example(() => {
    write_file("reel1.edl", edit_list.replace("wide", "wide\n* KEY CLIP NAME: 14-2 Screen insert"))
    _ = run_keys(arguments)
    events = saved_events("unmatched event")
    expect events.size == 8 and events[0] == "001|12-1 Kitchen wide|12"
  })
}

test "quitting writes the graded list, and the same CSV carries on from that" with scenarios {
  with_example(() => {
    expect run_keys(graded_arguments, three_pairs) == "gradematch: g.edl: 3 of 8 events graded\n"
    expect read_file("g.edl") == with_below(edit_list, [(5, a001c0), (15, a002c), (20, dji0042)])

    message = run_keys("--out o.csv --graded h.edl g.edl grades.ccc", "\t{down.repeat(6)}x")
    expect message.lines() == [
      "gradematch: h.edl: 2 of 8 events graded",
      "gradematch: h.edl: old grade comments left out: 6",
    ]
    expect read_file("h.edl") == with_below(edit_list, [(5, a001c0), (15, a002c)])
  })
}

test "a shared grade is written for each of its events, but not for a removed one" with scenarios {
  with_example(() => {
    message = run_keys(graded_arguments, "\rwide\r{up}sf\t{down.repeat(2)}dy")
    expect message == "gradematch: g.edl: 3 of 7 events graded\n"
    expect read_file("g.edl") == with_below(edit_list, [(5, a001c0), (7, a001c0), (11, a001c0)])
    expect run_keys(graded_arguments, "x") == "gradematch: g.edl: 0 of 7 events graded\n"
    expect read_file("g.edl") == edit_list.utf8()
  })
}

test "each side of a key and each listing of an event is graded, and old grades go" with scenarios {
  with_example(() => {
    list = """
      001  A001C003 V  K B      09:12:04:10 09:12:10:10 01:00:00:00 01:00:06:00
      001  B001C004 V  K    000 09:58:11:02 09:58:17:02 01:00:00:00 01:00:06:00
      * FROM CLIP NAME: 12-1 Kitchen wide
      * KEY CLIP NAME: 14-2 Screen insert
      002  DJI_0042 V  C        00:01:12:00 00:01:21:00 01:00:06:00 01:00:15:00
      * asc_sat 0.5
      M2   DJI_0042       048.0 00:01:12:00

      FCM: NON-DROP FRAME
      003  SCORE    AA C        00:00:00:00 00:00:15:00 01:00:00:00 01:00:15:00
      *ASC_CC_XML dailies_7
      002  DJI_0042 V  C        00:01:12:00 00:01:21:00 01:00:06:00 01:00:15:00
      """
    write_file("reel1.edl", list)
    message = run_keys(graded_arguments, "\rwide\r\rinsert\r{down.repeat(2)}\rdji\r")
    expect message.lines() == [
      "gradematch: g.edl: 3 of 3 events graded",
      "gradematch: g.edl: old grade comments left out: 2",
    ]
    expected = with_below(list, [(1, a001c0), (4, b001_tom), (7, dji0042), (12, dji0042)])
    expect read_file("g.edl")
      == expected.replace("* asc_sat 0.5\n", "").replace("*ASC_CC_XML dailies_7\n", "")
  })
}

test "a Latin-1 list keeps its bytes, and its last line is ended only for a grade" with scenarios {
  with_example(() => {
    list = edit_list.lines()[..7].join("\r\n".bytes).replace("Mara", ['M', 0xe1, 'r', 'a'])
    write_file("reel1.edl", list)
    write_file("grades.ccc", `<ColorCorrection id="flat"/>`)
    _ = run_keys(graded_arguments, "\rclose\r")
    expect scenarios.read_file_bytes("g.edl")
      == concat([list, "\r\n*ASC_SOP (1 1 1)(0 0 0)(1 1 1)\r\n*ASC_SAT 1\r\n"])
    expect run_keys(graded_arguments, "x") == "gradematch: g.edl: 0 of 2 events graded\n"
    expect scenarios.read_file_bytes("g.edl") == list
  })
}

test "the graded list is never an input, the CSV or another cut" with scenarios {
  with_example(() => {
    write_file("reel2.edl", edit_list.replace("09:12:04:10", "09:12:04:11"))
    main_host().edit_disk(disk => disk.files["day1/notes"] = [])
    link("reel1.edl", "link.edl")
    link("o.csv", "link.csv")
    main_host().run_function(() => file_details.make_hard_link("reel1.edl", "hard.edl") catch e {
      panic("{e}")
    })

    for (file, rest, reason) in [
      ("./reel1.edl", "o.csv reel1.edl", "it's the edit list"),
      ("link.edl", "o.csv reel1.edl", "it's the edit list"),
      ("hard.edl", "o.csv reel1.edl", "it's the edit list"),
      ("reel1.edl", "o.csv link.edl", "it's the edit list"),
      ("grades.ccc", "o.csv reel1.edl", "it's a grade file"),
      ("./o.csv", "o.csv reel1.edl", "it's the CSV"),
      ("day1/../o.csv", "o.csv reel1.edl", "it's the CSV"),
      ("link.csv", "o.csv reel1.edl", "it's the CSV"),
      ("o.csv", "link.csv reel1.edl", "it's the CSV"),
      ("reel2.edl", "o.csv reel1.edl", "it isn't empty or a copy of this edit list"),
      ("day1", "o.csv reel1.edl", "it isn't a plain file"),
    ] {
      for option in ["", " --drop-stale"] {
        expect refusal("--graded {file} --out {rest} grades.ccc{option}")
          .contains("{file}: {reason}")
      }
    }
  })
}

test "an empty file is replaced by the graded list, unless it's the CSV" with scenarios {
  with_example(() => {
    write_file("o.csv", "")
    expect refusal("--graded ./o.csv --out o.csv reel1.edl grades.ccc").contains("it's the CSV")
    write_file("g.edl", "")
    _ = run_keys(graded_arguments)
    expect read_file("g.edl") == edit_list.utf8()
  })
}

test "a list isn't graded if the CSV wouldn't resume on the copy" with scenarios {
  with_example(() => {
    write_file("reel1.edl", concat([edit_list.replace("Mara", "Mára"), "*ASC_CC_XML caf", [0xe9]]))
    expect refusal(graded_arguments).contains("g.edl: the edit list mixes encodings")
    expect run_keys(arguments) == ""
  })
}

test "Ctrl-C and a stale CSV leave the graded list alone" with scenarios {
  with_example(() => {
    _ = run_keys(graded_arguments, three_pairs)
    before = read_file("g.edl")
    process = start(graded_arguments)
    process.type_text("x\x03")
    expect process.wait_for_exit(1m) == 130 and process.stderr() == ""
    saved = read_file("o.csv") else ""
    expect saved.contains("\nunmatched event,001,") and read_file("g.edl") == before

    type_cell(2, "scene", "13")
    scenarios.remove_file("g.edl")
    expect saved.lines()[1].starts_with(`"paired","005"`)
    expect refusal(graded_arguments).contains("o.csv line 2: its scene cell")
  })
}

test "a signal, or a CSV that can't be saved, writes no graded list" with scenarios {
  with_example(() => {
    process = start(graded_arguments)
    if each(true, false) {
      process.signal(:term)
      expect process.wait_for_exit(1m) == 143
    } else {
      write_file("o.csv", "my notes")
      expect quit(process) == 1
    }

    expect read_file("g.edl") is none
  })
}

test "the file is checked again at the end, and the list is copied as it began" with scenarios {
  with_example(() => {
    first = start(graded_arguments)
    press(first, "\rwide\r", "Paired a001c0")
    write_file("g.edl", "notes")
    expect quit(first) == 1 and first.stderr().contains("g.edl: it isn't empty or a copy")
    expect saved_pairs() == ["001 a001c0"] and read_file("g.edl") == "notes"

    scenarios.remove_file("g.edl")
    second = start(graded_arguments)
    write_file("reel1.edl", edit_list.replace("Gulls", "Terns"))
    expect quit(second) == 0 and read_file("g.edl") == with_below(edit_list, [(5, a001c0)])
  })
}

test "a link to the edit list that's made during the run is refused" with scenarios {
  with_example(() => {
    process = start(graded_arguments)
    press(process, "\rwide\r", "Paired a001c0")
    link("reel1.edl", "g.edl")
    expect quit(process) == 1 and process.stderr().contains("g.edl: it's the edit list")
    expect read_file("reel1.edl") == edit_list.utf8()
  })
}

test "if the graded list can't be written, the CSV is still saved" with scenarios {
  with_example(() => {
    process = start("--graded lost/g.edl {arguments}")
    process.type_text("\rwide\r")
    expect quit(process) == 1 and saved_pairs() == ["001 a001c0"]
    expect process.stderr().contains("can't write the graded list to lost/g.edl")
    expect not process.stderr().contains("events graded")
  })
}

test "whatever fails, the graded list is the old one, or the new one of a saved CSV"
    with scenarios {
  with_example(() => {
    _ = run_keys(graded_arguments, "\rwide\r")
    process = start(graded_arguments)
    var exit_code: Int? = none
    simulate(() => {
      process.type_text("n\r\rq")
      exit_code = process.wait_for_exit(1m)
    })

    process.signal(:kill)
    if read_file("g.edl") == with_below(edit_list, [(5, a001c0), (9, b001_tom)]) {
      expect saved_pairs() == ["001 a001c0", "003 b001_TOM"]
    } else {
      expect exit_code != 0 and read_file("g.edl") == with_below(edit_list, [(5, a001c0)])
    }
  })
}

test "of two cuts that are graded into one file at once, only one is written" with scenarios {
  with_example(() => {
    recut = edit_list.replace("Gulls", "Terns")
    write_file("reel2.edl", recut)
    first = start(graded_arguments)
    second = start("--out p.csv --graded g.edl reel2.edl grades.ccc")
    first.type_text("q")
    second.type_text("q")
    outcome = (first.wait_for_exit(1m), second.wait_for_exit(1m), read_file("g.edl"))
    expect outcome == (0, 1, edit_list.utf8()) or outcome == (1, 0, recut.utf8())
  })
}

test "t grades the rest of a take, and that's saved, written and resumed" with scenarios {
  with_example(() => {
    process = start(graded_arguments)
    press(process, "\rmara\r{up}t", "Attached a001c0 to 1 more event.")
    expect quit(process) == 0 and process.stderr() == "gradematch: g.edl: 2 of 8 events graded\n"
    expect_pairs(["002 a001c0 12", "004 a001c0 12"])
    expect read_file("g.edl") == with_below(edit_list, [(7, a001c0), (11, a001c0)])

    saved = read_file("o.csv")
    second = start(graded_arguments)
    press(second, "", "Events: 6 of 8 unmatched")
    expect quit(second) == 0 and second.stderr() == process.stderr() and read_file("o.csv") == saved
  })
}

test "a second t adds nothing, and one u takes back the first with its mark" with scenarios {
  with_example(() => {
    process = start(graded_arguments)
    press(process, "\rmara\r{up}tt", "There's no event to add")
    process.type_text("u")
    expect_pairs(["002 a001c0"])
    process.type_text("u")
    expect_pairs([])
    expect saved_shares() == [] and quit(process) == 0
  })
}

test "a t that adds nothing says why, and leaves no mark and nothing to undo" with scenarios {
  with_example(() => {
    process = start(graded_arguments)
    press(process, "\rmara\r\rmara\r{up}{up}t", "There's no event to add")
    press(process, "{down.repeat(5)}t", "It's on no event")
    expect_pairs(["002 a001c0", "004 b001_TOM"])
    expect saved_shares() == []
    process.type_text("u")
    expect_pairs(["002 a001c0"])
    expect quit(process) == 0
  })
}

const intercut = """
  001  A001C003 V  C  09:12:04:00 09:12:06:00 01:00:00:00 01:00:02:00
  * FROM CLIP NAME: 12-1 Kitchen wide
  002  A001C007 V  C  09:41:30:00 09:41:32:00 01:00:02:00 01:00:04:00
  * FROM CLIP NAME: 12A-3 Mara close
  003  B001C007 V  C  09:41:32:00 09:41:34:00 01:00:04:00 01:00:06:00
  * FROM CLIP NAME: 12A-3 Mara close
  004  A001C003 V  C  09:12:20:00 09:12:22:00 01:00:06:00 01:00:08:00
  * FROM CLIP NAME: 12-1 Kitchen wide
  005  A001C007 V  C  09:41:40:00 09:41:42:00 01:00:08:00 01:00:10:00
  * FROM CLIP NAME: 12A-3 Mara close
  006  A001C007 V  C  09:43:00:00 09:43:02:00 01:00:10:00 01:00:12:00
  * FROM CLIP NAME: 12A-4 Mara close
  007  A001C007 V  C  09:41:50:00 09:41:52:00 01:00:12:00 01:00:14:00
  * FROM CLIP NAME: 12A-3 Mara close
  """

test "t passes over another reel and another clip name" with scenarios {
  with_example(() => {
    process = start_on(intercut)
    press(process, "\ra001c007{down}\r", "Paired a001c0 with event 005.")
    press(process, "{up}t", "Attached a001c0 to 2 more events.")
    expect_pairs(["002 a001c0 12", "005 a001c0 12", "007 a001c0 12"])
    expect screen(process)
      .contains("enter pair  s unshare  f fill  t add  x unpair  d remove  n next  u undo  q quit")
    expect quit(process) == 0
  })
}

test "t fills each of a shared grade's takes, and u leaves its mark" with scenarios {
  with_example(() => {
    process = start_on(intercut)
    press(process, "\t{down.repeat(6)}dy", "Removed event 007.")
    press(process, "\t\rwide\r{up}s\rmara\r", "Paired a001c0 with event 002.")
    press(process, "t", "Attached a001c0 to 2 more events.")
    expect_pairs(["001 a001c0 12", "002 a001c0 12", "004 a001c0 12", "005 a001c0 12"])
    expect saved_cells("removed event", ["event"]) == ["007"]
    process.type_text("u")
    expect_pairs(["001 a001c0 12", "002 a001c0 12"])
    expect quit(process) == 0
  })
}

test "t leaves another grade's event alone" with scenarios {
  with_example(() => {
    process = start_on(intercut)
    press(process, "\ra001c007\r\ra001c007\r", "Paired b001_TOM with event 005.")
    press(process, "{up}{up}t", "Attached a001c0 to 1 more event.")
    expect_pairs(["002 a001c0 12", "005 b001_TOM", "007 a001c0 12"])
    expect quit(process) == 0
  })
}

test "t doesn't take events with no clip name for one take" with scenarios {
  with_example(() => {
    lines = intercut.lines().map(line => if line.starts_with("*") { "* SCENE: 12" } else { line })
    process = start_on(lines.join("\n"))
    press(process, "\ra001c007\r{up}t", "There's no event to add")
    expect_pairs(["002 a001c0"])
    expect quit(process) == 0
  })
}

test "a take that's in two scenes is filled in one, and its CSV resumes" with scenarios {
  with_example(() => {
    process = start_on("{intercut}\n* SCENE: 30")
    press(process, "\ra001c007\r{up}t", "to 1 more event. Left out 1 outside its scene.")
    expect quit(process) == 0
    expect run_keys(graded_arguments) == "gradematch: g.edl: 2 of 7 events graded\n"
    expect_pairs(["002 a001c0 12", "005 a001c0 12"])
  })
}

test "f passes over a picture whose sound is from the scene" with scenarios {
  with_example(() => {
    process = start_on("""
      001  A001 V C 09:00:00:00 09:00:02:00 01:00:00:00 01:00:02:00
      * FROM CLIP NAME: 12-1 Kitchen
      002  A002 V C 21:00:00:00 21:00:02:00 01:00:02:00 01:00:04:00
      * FROM CLIP NAME: 14-1 Street
      002  S001 A C 09:00:02:00 09:00:04:00 01:00:02:00 01:00:04:00
      * FROM CLIP NAME: 12-1.wav
      * SCENE: 12
      """)
    process.type_text("\rkitchen\r{up}sf")
    expect_pairs(["001 a001c0 12"])
    expect quit(process) == 0 and saved_events("unmatched event") == ["002|14-1 Street|14"]
  })
}

test "pictures aren't named after their sound, or made one take by it" with scenarios {
  with_example(() => {
    list = """
      001  A001 V  C     09:00:00:00 09:00:02:00 01:00:00:00 01:00:02:00
      * SCENE: 12
      001  MUS  A  C     00:00:00:00 00:00:02:00 01:00:00:00 01:00:02:00
      * FROM CLIP NAME: Theme.wav
      002  A001 V  C     11:00:00:00 11:00:02:00 01:00:02:00 01:00:04:00
      * SCENE: 12
      002  MUS  A  C     00:00:02:00 00:00:04:00 01:00:02:00 01:00:04:00
      * FROM CLIP NAME: Theme.wav
      003  A001 V  C     11:00:02:00 11:00:02:00 01:00:04:00 01:00:04:00
      003  A002 V  D 024 21:00:00:00 21:00:02:00 01:00:04:00 01:00:06:00
      003  S001 A  C     11:00:02:00 11:00:02:00 01:00:04:00 01:00:04:00
      003  S002 A  D 024 21:00:00:00 21:00:02:00 01:00:04:00 01:00:06:00
      * FROM CLIP NAME: 12-1 Kitchen
      * TO CLIP NAME: 14-1 Street
      * FROM CLIP NAME: room.wav
      * TO CLIP NAME: traffic.wav
      004  A003 V  C     22:00:00:00 22:00:02:00 01:00:06:00 01:00:08:00
      004  A003 AA C     22:00:00:00 22:00:02:00 01:00:06:00 01:00:08:00
      * FROM CLIP NAME: Hall
      * SCENE: 15

      """
    expect events_in(list) == ["001||12", "002||12", "003|14-1 Street|14", "004|Hall|15"]

    process = start(graded_arguments)
    press(process, "\ra001\r{up}t", "There's no event to add")
    process.type_text("{down}\rhall\r")
    expect_pairs(["001 a001c0", "004 b001_TOM"])
    expect quit(process) == 0
    expect read_file("g.edl") == with_below(list, [(2, a001c0), (17, b001_tom)])
    expect_resumes_on_graded_list()
  })
}

const fades = """
  001  A001 V C     09:00:00:00 09:00:02:00 01:00:00:00 01:00:02:00
  001  BL   V D 024 00:00:00:00 00:00:02:00 01:00:02:00 01:00:04:00
  * FROM CLIP NAME: Kitchen
  * SCENE: 12
  * TO CLIP NAME: Black
  * SCENE: 13
  002  BL   V C     00:00:00:00 00:00:00:00 01:00:04:00 01:00:04:00
  002  A002 V D 024 21:00:00:00 21:00:02:00 01:00:04:00 01:00:06:00
  * FROM CLIP NAME: Black
  * SCENE: 12
  * TO CLIP NAME: 14-1 Street
  """

fn without_line(list: Str, number: Int) -> Text {
  lines = list.lines()
  (lines[..number - 1] + lines[number..]).join("\n")
}

test "a scene between a fade's names is the outgoing clip's, or nobody's" with scenarios {
  with_example(() => {
    street = "002|14-1 Street|14"
    expect events_in(fades) == ["001|Kitchen|12", street]
    expect events_in(without_line(fades, 7)) == ["001|Kitchen|12", street]
    expect events_in(without_line(fades, 4)) == ["001|Kitchen|13", street]
  })
}

test "a joined list's heading gives no scene to the event above, and gets no grade" with scenarios {
  with_example(() => {
    list = """
      TITLE: REEL 1
      001  A001 V C 09:00:00:00 09:00:02:00 01:00:00:00 01:00:02:00
      * FROM CLIP NAME: 12-1 Kitchen
      TITLE: REEL 2
      * SCENE: 40
      001  A002 V C 21:00:00:00 21:00:02:00 02:00:00:00 02:00:02:00
      * FROM CLIP NAME: 14-1 Street

      """
    expect events_in(list) == ["001|12-1 Kitchen|12", "001|14-1 Street|14"]
    _ = run_keys(graded_arguments, "\rkitchen\r")
    expect read_file("g.edl") == with_below(list, [(3, a001c0)])
    expect_resumes_on_graded_list()
  })
}

test "a key that's listed twice with no key name counts once, and is graded twice" with scenarios {
  with_example(() => {
    list = """
      001  A001C003 V  K B      09:12:04:10 09:12:10:10 01:00:00:00 01:00:06:00
      001  B001C004 V  K    000 09:58:11:02 09:58:17:02 01:00:00:00 01:00:06:00
      * FROM CLIP NAME: 12-1 Kitchen wide

      """.repeat(2)
    expect events_in(list) == ["001|12-1 Kitchen wide|12", "001||"]
    expect run_keys(graded_arguments, "\ra001c003\r") == "gradematch: g.edl: 1 of 2 events graded\n"
    expect saved_cells("unmatched event", ["reel"]) == ["B001C004"]
    expect read_file("g.edl") == with_below(list, [(1, a001c0), (4, a001c0)])
    expect_resumes_on_graded_list()
  })
}

test "a mark or a Ctrl-Z hides no event of a Latin-1 list, and is copied" with scenarios {
  with_example(() => {
    (at_start, at_join): (Str, Str) = each(("", "\u{feff}"), ("", "\x1a"), ("\u{feff}", ""))
    list = concat([
      "{at_start}001  A001 V C 00:00:01:00 00:00:02:00 01:00:01:00 01:00:02:00\n",
      "* FROM CLIP NAME: 12-1 Caf",
      [0xe9, '\n'],
      "{at_join}002  A002 V C 00:00:02:00 00:00:03:00 01:00:02:00 01:00:03:00\n",
      "* FROM CLIP NAME: 14-1 Street\n* SCENE: 20\n",
    ])
    expect events_in(list) == ["001|12-1 Café|12", "002|14-1 Street|20"]
    expect run_keys(graded_arguments, "\rstreet\r") == "gradematch: g.edl: 1 of 2 events graded\n"
    expect scenarios.read_file_bytes("g.edl") == concat([list, a001c0])
    expect_resumes_on_graded_list()
  })
}

// A grade that another tool has added to, with this as its third line.
fn noted_grade(line: Str) -> Text {
  """
    <ColorCorrection id="A001C003" xmlns:v="urn:vendor" v:id="77">
      <SOPNode><Slope>1.1 1 0.9</Slope></SOPNode>
      {line}
    </ColorCorrection>
    """
}

test "a value outside its grade's own nodes stops the run, with its file and line" with scenarios {
  with_example(() => {
    line = each(
      "<v:Monitor><v:Saturation>0</v:Saturation></v:Monitor>",
      "<Description><Offset>1 1 1</Offset></Description>",
      "<SatNode><v:Saturation>0</v:Saturation></SatNode>",
    )
    write_file("grades.ccc", noted_grade(line))
    message = refusal(graded_arguments)
    expect message.contains("the grades in grades.ccc:") and message.contains("on line 3,")
  })
}

test "another tool's id doesn't rename a grade" with scenarios {
  with_example(() => {
    (line, saturation): (Str, Str) =
      each(("", "1"), ("<ASC_SAT><Saturation>0.5</Saturation></ASC_SAT>", "0.5"))
    write_file("grades.ccc", noted_grade(line).replace("v:id", each("v:id", "xml:id")))
    _ = run_keys(graded_arguments)
    expect saved_cells("unmatched grade", ["grade", "asc_sop", "asc_sat"])
      == ["A001C003|(1.1 1 0.9)(0 0 0)(1 1 1)|{saturation}"]
  })
}

test "a pairing that was saved with its sound's name or scene is stale" with scenarios {
  with_example(() => {
    sound = "008  S001 A C 00:00:03:00 00:00:07:00 01:00:38:00 01:00:42:00"
    comments = "* FROM CLIP NAME: gulls.wav\n* SCENE: 12"
    write_file("reel1.edl", edit_list.replace("Gulls", "Gulls\n{sound}\n{comments}"))
    _ = run_keys(arguments, "\rgulls\r")
    (column, text, kept): (Str, Str, List<Text>) =
      each(("clip", "gulls.wav", []), ("scene", "12", ["008 a001c0"]))
    type_cell(2, column, text)
    expect named_lines(refusal(arguments)) == [2]
    expect named_lines(run_keys("--drop-stale {arguments}")) == [2] and saved_pairs() == kept
  })
}
