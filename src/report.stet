// The CSV file of results: the pairs, then what's unmatched, and then what was removed.
import csv
import ./board { Board, Grade }
import ./edl { Event }

table Status      | label: Str {
  paired          | "paired"
  unmatched_grade | "unmatched grade"
  unmatched_event | "unmatched event"
  removed_grade   | "removed grade"
  removed_event   | "removed event"
}

// Each side starts with the columns of its `key`.
const event_columns: List<Text> = [
  "event", "reel", "clip", "source_in", "source_out", "record_in", "record_out", "scene",
]

const grade_columns: List<Text> = [
  "grade", "asc_sop", "asc_sat", "occurrence", "grade_file", "shared_scene",
]

const header: List<Text> = ["status"] + event_columns + grade_columns

pub fn write_report(board: Board) -> Text {
  // The names come from other people's files, so a spreadsheet mustn't run one as a formula.
  var writer = csv.Writer.for_people(',', line_ending: :lf)
  writer.write_row(header)
  for (grade, event) in board.pairs() {
    writer.write_row(
      row(:paired, event_cells(board.events.at(event)), grade_cells(board.grades.at(grade)))
    )
  }

  for grade in board.unmatched_grades() {
    writer.write_row(grade_row(:unmatched_grade, board.grades.at(grade)))
  }

  for event in board.unmatched_events() {
    writer.write_row(event_row(:unmatched_event, board.events.at(event)))
  }

  for grade in board.removed_grades { writer.write_row(grade_row(:removed_grade, grade)) }
  for event in board.removed_events { writer.write_row(event_row(:removed_event, event)) }
  writer.take_text()
}

fn row(status: Status, event: [Text], grade: [Text]) -> List<Text> {
  var cells: List<Text> = [status.label]
  cells.extend(event)
  cells.extend(grade)
  cells
}

fn grade_row(status: Status, grade: Grade) -> List<Text> {
  row(status, event_columns.map(_ => Text()), grade_cells(grade))
}

fn event_row(status: Status, event: Event) -> List<Text> {
  row(status, event_cells(event), grade_columns.map(_ => Text()))
}

fn event_cells(event: Event) -> List<Text> { event.key() + [event.scene else ""] }

fn grade_cells(grade: Grade) -> List<Text> {
  grade.key() + [grade.correction.file, grade.shared_scene else ""]
}
