// A small cut and its grades, for the tests of every module.
import csv
import ./board { Board }
import ./cdl { Correction }
import ./event { Event }
import ./history { Change, History }

pub fn sample_event(number: Int, reel: Str, clip: Str, scene: Text?) -> Event {
  Event {
    number: number.zero_pad(3),
    reel,
    clip,
    scene,
    source_in: "01:00:00:00",
    source_out: "01:00:01:00",
    record_in: "10:00:{number.zero_pad(2)}:00",
    record_out: "10:00:{(number + 1).zero_pad(2)}:00",
  }
}

pub fn sample_events() -> List<Event> {
  [
    sample_event(1, "A001C003", "Kitchen_wide", "12"),
    sample_event(2, "A001C007", "Kitchen_close", "12"),
    sample_event(3, "B002C001", "Street_night", "14"),
    sample_event(4, "DRONE01", "Aerial", none),
  ]
}

// Four events of one take, which are in these scenes.
pub fn one_take(scenes: [Text?; 4]) -> List<Event> {
  List.filled_by(4, at => sample_event(at + 1, "A001C007", "Mára close", scenes[at]))
}

pub fn sample_corrections() -> List<Correction> {
  [
    Correction { identifier: "a001c0", file: "day1.ccc", saturation: "0.9" },
    Correction { identifier: "STREET", file: "day1.ccc", slope: "0.8 0.9 1.1" },
    Correction { identifier: "look_7", file: "look_7.cc", offset: "-0.01 0 0" },
  ]
}

pub fn sample_board() -> Board { Board.new(sample_corrections(), sample_events()) }

// Returns the position of each event's grade, or a dash, as in "0-1-".
pub fn pairings(board: Board) -> Text {
  board.event_order
    .map(event => {
      grade = board.grade_of(event) else return "-"
      "{board.grade_order.find(grade) else panic("a pairing's grade is missing")}"
    })
    .join("")
}

pub type GradeAt = Int where 0 <= it < 3
pub type EventAt = Int where 0 <= it < 4

pub table Scene | text: Str {
  kitchen       | "12"
  street        | "14"
}

// A change to the sample board, by the positions that its grades and events start with.
pub type Step =
  | pair(GradeAt, EventAt)
  | unpair_grade(GradeAt)
  | unpair_event(EventAt)
  | share(GradeAt, Scene)
  | unshare(GradeAt)
  | fill_scene(GradeAt)
  | fill_takes(GradeAt)
  | remove_grade(GradeAt)
  | remove_event(EventAt)

// Returns false if the step is refused, or names something that has been removed.
pub fn take_step(edit history: History, start: Board, step: Step) -> Bool {
  (grades, events) = (start.grade_order, start.event_order)
  (change, grade, event): (Change, Int?, Int?) = match step {
    :pair(g, e) => (:pair(grades[g], events[e]), g, e)
    :unpair_grade(g) => (:unpair_grade(grades[g]), g, none)
    :unpair_event(e) => (:unpair_event(events[e]), none, e)
    :share(g, scene) => (:share(grades[g], scene.text), g, none)
    :unshare(g) => (:unshare(grades[g]), g, none)
    :fill_scene(g) => (:fill_scene(grades[g]), g, none)
    :fill_takes(g) => (:fill_takes(grades[g]), g, none)
    :remove_grade(g) => (:remove_grade(grades[g]), g, none)
    :remove_event(e) => (:remove_event(events[e]), none, e)
  }

  if grade is some(at) and not history.board.grades.has(grades[at]) { return false }
  if event is some(at) and not history.board.events.has(events[at]) { return false }
  history.apply(change) catch _ { return false }
  true
}

pub fn board_after(steps: [Step]) -> Board {
  start = sample_board()
  var history = History.new(start)
  for step in steps { _ = take_step(edit history, start, step) }
  history.board
}

// Returns the report with one cell replaced. No cell above it may span lines.
pub fn with_cell(report: Str, line: Int, column: Str, text: Str) -> Text {
  var rows = csv.rows(report, ',') catch e { panic("the report is damaged: {e}") }
  at = rows[0].find(column) else panic("there's no such column")
  rows[line - 1][at] = text
  var writer = csv.Writer.for_people(',', line_ending: :lf)
  for cells in rows { writer.write_row(cells) }
  writer.take_text()
}
