import ./encoding { decode }
import ./report
import ./resume

const times = "01:00:00:00 01:00:05:00 10:00:00:00 10:00:05:00"
const shot = "001 A V C {times}"

test "an old grade is left out, in any case and with any spaces" {
  comment = each(
    "*ASC_SOP (1 1 1)(0 0 0)(1 1 1)",
    "*ASC_SOP(1 1 1)(0 0 0)(1 1 1)",
    "* asc_sat 0.5",
    " \t*\t Asc_Cc_Xml: dailies_7",
    "\u{a0}*\u{a0}ASC_SAT 1",
    "\u{feff}*ASC_SAT",
  )
  ending = each("\n", "\r\n", "\r", "")
  list = EditList.new("{shot}\n{comment}{ending}")
  expect list.without_grades() == "{shot}\n".bytes and list.old_grade_count() == 1
}

test "an old grade is left out of a Latin-1 list" {
  list = EditList.new(concat(["{shot}\n*", [0xa0], "ASC_CC_XML M", [0xe1], "ra\n"]))
  expect list.without_grades() == "{shot}\n".bytes
}

test "a line that only mentions a grade stays" {
  text = "{shot}\n{each("* NOTE: ASC_SOP to come", "* ASC_SO", "* ASC_CC 7", "ASC_SAT 1", "*")}\n"
  expect EditList.new(text).without_grades() == text.bytes
  expect EditList.new(text).old_grade_count() == 0
}

test "a byte-order mark stays when the first line is an old grade" {
  expect EditList.new("\u{feff}*ASC_SAT 1\n{shot}").without_grades() == "\u{feff}{shot}".bytes
}

test "whatever isn't a grade is copied byte for byte" (parts: List<List<u8>>) {
  bytes = parts.join(each("\n", "\r\n", "\r").bytes)
  if bytes.upper_ascii().contains("ASC_") { return }
  expect EditList.new(bytes).without_grades() == bytes
}

fn correction(number: Int) -> Correction {
  Correction {
    identifier: "grade{number}",
    file: "day1.ccc",
    offset: "-0.010 0 1e-3",
    saturation: "{number}.50",
  }
}

fn grade_lines(number: Int) -> List<Text> {
  ["*ASC_SOP (1 1 1)(-0.010 0 1e-3)(1 1 1)", "*ASC_SAT {number}.50"]
}

// Returns a board with nothing paired, which has a grade for each event.
fn board_for(bytes: [u8]) -> Board {
  events = edl.read_events(bytes) catch e { panic("{e}") }
  Board.new(List.filled_by(events.size, number => correction(number)), events)
}

fn pair_at(edit board: Board, at: Size) {
  board.pair(board.grade_order[at], board.event_order[at]) catch _ { panic("nothing is shared") }
}

fn graded(bytes: [u8], board: Board) -> List<u8> {
  keys = edl.read_line_keys(bytes) catch e { panic("{e}") }
  EditList.new(bytes).with_grades(keys, board)
}

// Pairs every event with the grade that has its position.
fn fully_graded(text: Str) -> Text {
  var board = board_for(text)
  for at in 0..board.event_order.size { pair_at(edit board, at) }
  decode(graded(text, board))
}

test "new lines end as the first line does, whatever the others do" {
  (first, other) = (each("\n", "\r\n", "\r"), each("\n", "\r\n", "\r"))
  expect fully_graded("*ASC_SAT 2{first}{shot}{other}")
    == "{shot}{other}{grade_lines(0).join(first)}{first}"
}

expect fully_graded(shot) == "{shot}\n{grade_lines(0).join("\n")}\n"

test "a last line that isn't a note gets no ending" {
  expect fully_graded("{shot}\r\n\x1a") == "{shot}\r\n{grade_lines(0).join("\r\n")}\r\n\x1a"
}

test "a grade stays above the first event of a list that was joined on" {
  joined = "\u{feff}002 B V C {times}\n* FROM CLIP NAME: b\n"
  expect fully_graded("{shot}\n{joined}")
    == "{shot}\n{grade_lines(0).join("\n")}\n{joined}{grade_lines(1).join("\n")}\n"
}

table Filler | text: Str                        | is_note: Bool | is_kept: Bool {
  comment    | "* SOURCE FILE: Mára.mov"        | true          | true
  speed      | "M2   A      048.0 01:00:00:00"  | true          | true
  old_sop    | "*ASC_SOP (2 2 2)(0 0 0)(2 2 2)" | false         | false
  old_sat    | " * asc_sat 0.5"                 | false         | false
  blank      | ""                               | false         | true
  mode       | "FCM: NON-DROP FRAME"            | false         | true
  title      | "TITLE: REEL 2"                  | false         | true
  unknown    | "M20 >>> SOURCE A"               | false         | true
}

// Event lines with one number. They have no names or scenes, since those are for the reader's
// tests.
type LineSet = cut | repeated | dissolve | key | cut_with_sound | sound | black | first_again
type Fate = paired | unmatched | removed

// For each of its one or two lines, what becomes of the event, and the other lines below it.
data GradingCase { line_set: LineSet, fates: (Fate, Fate), fillers: (List<Filler>, List<Filler>) }

// Returns a set's lines, each with its event's position. New events start at `next`.
fn lines_with_events(kind: LineSet, number: Int, next: Size) -> List<(Text, Size?)> {
  cut = "{number} A V C {times}"
  match kind {
    :cut => [(cut, next)]
    :repeated => [(cut, next), (cut, next)]
    :dissolve => [
      ("{number} A V C 01:00:00:00 01:00:00:00 10:00:00:00 10:00:00:00", none),
      ("{number} A V D 030 {times}", next),
    ]
    :key => [("{number} A V K B {times}", next), ("{number} B V K 000 {times}", next + 1)]
    :cut_with_sound => [(cut, next), ("{number} A AA C {times}", none)]
    :sound => [("{number} A AA C {times}", none)]
    :black => [("{number} BL V C {times}", none)]
    :first_again => [("0 A V C {times}", 0)]
  }
}

// A drawn list, what becomes of each of its events, and the graded list that it should give.
data GradedDrawing { lines: List<Text> = [], fates: List<Fate> = [], expected: List<Text> = [] }

fn draw_graded(cases: [GradingCase]) -> GradedDrawing {
  var drawn = GradedDrawing {}
  for number, case in cases {
    kind = if number == 0 { LineSet.cut } else { case.line_set }
    for side, (line, event) in lines_with_events(kind, number, drawn.fates.size) {
      (fate, fillers) = if side == 0 {
        (case.fates.0, case.fillers.0)
      } else {
        (case.fates.1, case.fillers.1)
      }

      if event == drawn.fates.size { drawn.fates.push(fate) }
      drawn.lines.append([line] + fillers.map(filler => Text(filler.text)))

      var kept = fillers.filter(filler => filler.is_kept)
      var below = kept.split_off(kept.find(:title) else kept.size).map(filler => Text(filler.text))
      while kept.last() is some(last) and not last.is_note {
        below.insert(0, last.text)
        _ = kept.pop()
      }

      drawn.expected.append([line] + kept.map(filler => Text(filler.text)))
      if event is some(at) and drawn.fates[at] is :paired { drawn.expected.append(grade_lines(at)) }
      drawn.expected.append(below)
    }
  }

  drawn
}

table Ending | text: Str {
  lf         | "\n"
  cr_lf      | "\r\n"
  cr         | "\r"
}

type Encoding = utf8 | marked_utf8 | latin1

fn encode(lines: [Text], ending: Ending, encoding: Encoding) -> List<u8> {
  bytes = (lines.join(ending.text) + ending.text).into_bytes()
  match encoding {
    :utf8 => bytes
    :marked_utf8 => concat(["\u{feff}", bytes])
    :latin1 => bytes.replace("á", [0xe1])
  }
}

test "a drawn list gets just its pairs' grades, and the same report resumes on it" (
  first: GradingCase,
  rest: List<GradingCase>,
  ending: Ending,
  encoding: Encoding,
) {
  drawn = draw_graded([first] + rest.first_items(6))
  input = encode(drawn.lines, ending, encoding)
  var board = board_for(input)
  for at, fate in reverse drawn.fates {
    match fate {
      :paired => pair_at(edit board, at)
      :unmatched => {}
      :removed => board.remove_event(board.event_order[at])
    }
  }

  output = graded(input, board)
  expect output == encode(drawn.expected, ending, encoding)
  expect EditList.new(input).is_copied_in(output) and EditList.new(output).is_copied_in(input)

  saved = report.write_report(board)
  var resumed = board_for(output)
  expect resume.restore(edit resumed, report.read_report(saved)).is_empty()
  expect report.write_report(resumed) == saved and graded(output, resumed) == output
}

test "a copy may have an ending that the last line lacked, or lack the one that it had" {
  ended = shot + each("\n", "\r\n", "\r") + each("", "*ASC_SAT 1", "*ASC_SAT 1\n")
  expect EditList.new(shot).is_copied_in(ended) and EditList.new(ended).is_copied_in(shot)
}

test "a list that differs in more than its grades isn't a copy" {
  text = "TITLE: Mára\n{shot}\n* FROM CLIP NAME: a\n"
  other = each(
    text.replace("10:00:05:00", "10:00:05:01"),
    text.replace("\n", "\r\n"),
    text.replace("a\n", "a \n"),
    text.replace("* FROM CLIP NAME: a\n", ""),
    text + "\n",
    text + "* my notes\n",
    "\u{feff}" + text,
    "*ASC_SAT 1\n",
  )
  expect not EditList.new(text).is_copied_in(other) and not EditList.new(other).is_copied_in(text)
  expect not EditList.new(text).is_copied_in(text.bytes.replace("á", [0xe1]))
}

test "a grade that ends with CR may be just above a blank line that ends with LF" {
  text = "TITLE: A\r{shot}\n\n002 B V C {times}\n"
  expect EditList.new(text).is_copied_in(fully_graded(text))
}

test "a list knows its own graded copy, however its endings are mixed" (
  fillers: List<(Filler, Ending, Bool)>,
) {
  var text = "TITLE: A{each(Ending.all).text}{shot}"
  for number, (filler, ending, is_event) in fillers {
    text.add(ending.text + if is_event { "{number} A V C {times}" } else { filler.text })
  }

  expect EditList.new(text).is_copied_in(text)
    and EditList.new(text).is_copied_in(fully_graded(text))
}

test "a list reads differently without its old grades if they have its only Latin-1" {
  (name, is_same): (Str, Bool) = each(("Mara", true), ("Mára", false))
  bytes = concat(["{shot}\n* FROM CLIP NAME: {name}\n*ASC_CC_XML caf", [0xe9]])
  events = edl.read_events(bytes)
  expect EditList.new(bytes).reads_the_same_without_grades(events) == is_same
}

table Mark   | text: Str {
  byte_order | "\u{feff}"
  ctrl_z     | "\x1a"
  space      | " "
}

test "marks before any lines change nothing that's read or graded, and are copied with them" (
  marks: [List<Mark>; 11],
  ending: Ending,
  encoding: Encoding,
) {
  lines: List<Text> = [
    "001 A V C {times}",
    "* FROM CLIP NAME: Mára",
    "* SCENE: 4",
    "*ASC_SAT 2",
    "TITLE: Mára",
    "* SCENE: 40",
    "002 B V C {times}",
    "M2   B      048.0 01:00:00:00",
    "",
    "003 S A C {times}",
    "* FROM CLIP NAME: theme.wav",
  ]
  marked = List.filled_by(lines.size, at => marks[at].map(mark => mark.text).join("") + lines[at])
  input = encode(marked, ending, encoding)
  expect edl.read_events(input) == edl.read_events(lines.join("\n"))

  var board = board_for(input)
  for at in 0..2 { pair_at(edit board, at) }
  expected = marked[..3] + grade_lines(0) + marked[4..8] + grade_lines(1) + marked[8..]
  output = graded(input, board)
  expect output == encode(expected, ending, encoding) and EditList.new(input).is_copied_in(output)
  expect edl.read_events(output) == edl.read_events(lines.join("\n"))
}
