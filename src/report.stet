// The CSV file of results: the pairs, then what's unmatched, and then what was removed.
import csv
import ./board { Board, Grade }
import ./event { Event }

pub table Status  | label: Str        | has_event: Bool | has_grade: Bool {
  paired          | "paired"          | true            | true
  unmatched_grade | "unmatched grade" | false           | true
  unmatched_event | "unmatched event" | true            | false
  removed_grade   | "removed grade"   | false           | true
  removed_event   | "removed event"   | true            | false
}

// These are in the order of `Event.key` and `Grade.key`.
const event_key_columns: List<Text> = [
  "event", "reel", "clip", "source_in", "source_out", "record_in", "record_out",
]

const grade_key_columns: List<Text> = ["grade", "asc_sop", "asc_sat", "occurrence"]

const event_columns: List<Text> = event_key_columns + ["scene"]
const grade_columns: List<Text> = grade_key_columns + ["grade_file", "shared_scene"]
const header: List<Text> = ["status"] + event_columns + grade_columns

// A row that has been read back. Its status says which of the two sides mean anything.
pub data Row {
  line: Int,
  status: Status,
  event_key: List<Text>,
  scene: Text?,
  grade_key: List<Text>,
  shared_scene: Text?,
  // The columns that are filled on a side that the row doesn't have.
  stray_columns: List<Text>,
}

// The grade's key without its occurrence, which is the same for identical grades.
pub fn Row.correction_key(self) -> List<Text> { copy @grade_key[..grade_key_columns.size - 1] }

pub data NotAReport { line: Int }

pub NotAReport is Shown {
  fn text(self) -> LogLine { "line {@line} isn't one that gradematch writes" }
}

pub fn write_report(board: Board) -> Text {
  // The names come from other people's files, so a spreadsheet mustn't run one as a formula.
  var writer = csv.Writer.for_people(',', line_ending: :lf)
  writer.write_row(header)
  for (grade, event) in board.pairs() {
    writer.write_row(
      row(:paired, event_cells(board.events.at(event)), grade_cells(board.grades.at(grade)))
    )
  }

  for grade in board.unmatched_grades() {
    writer.write_row(grade_row(:unmatched_grade, board.grades.at(grade)))
  }

  for event in board.unmatched_events() {
    writer.write_row(event_row(:unmatched_event, board.events.at(event)))
  }

  for grade in board.removed_grades { writer.write_row(grade_row(:removed_grade, grade)) }
  for event in board.removed_events { writer.write_row(event_row(:removed_event, event)) }
  writer.take_text()
}

// This insists on the exact columns, because the next save would erase any that were added.
pub fn read_report(text: Str) -> List<Row> {
  var reader = csv.reader(text, ','), rows = List<Row>()
  if reader.next() and reader.row != header { fail NotAReport { line: reader.line } }
  while reader.next() {
    cells = reader.row.map(cell => csv.unescape_formula(cell))
    rows.push(parse_row(cells, reader.line) else fail NotAReport { line: reader.line })
  }

  rows
}

fn parse_row(cells: [Text], line: Int) -> Row? {
  if cells.size != header.size { return none }
  status = try Status.all.first_where(status => status.label == cells[0])
  event = cells[1..1 + event_columns.size]
  grade = cells[1 + event_columns.size..]
  var stray_columns = List<Text>()
  if not status.has_event { stray_columns.append(filled_columns(event_columns, event)) }
  if not status.has_grade { stray_columns.append(filled_columns(grade_columns, grade)) }
  Row {
    line,
    status,
    event_key: copy event[..event_key_columns.size],
    scene: if_filled(event[event.size - 1]),
    grade_key: copy grade[..grade_key_columns.size],
    shared_scene: if_filled(grade[grade.size - 1]),
    stray_columns,
  }
}

fn if_filled(cell: Str) -> Text? {
  if cell.is_empty() { none } else { cell }
}

fn filled_columns(columns: [Text], cells: [Text]) -> List<Text> {
  var filled = List<Text>()
  for at, cell in cells {
    if not cell.is_empty() { filled.push(columns[at]) }
  }

  filled
}

fn row(status: Status, event: [Text], grade: [Text]) -> List<Text> {
  var cells: List<Text> = [status.label]
  cells.extend(event)
  cells.extend(grade)
  cells
}

fn grade_row(status: Status, grade: Grade) -> List<Text> {
  row(status, event_columns.map(_ => Text()), grade_cells(grade))
}

fn event_row(status: Status, event: Event) -> List<Text> {
  row(status, event_cells(event), grade_columns.map(_ => Text()))
}

fn event_cells(event: Event) -> List<Text> { event.key() + [event.scene else ""] }

fn grade_cells(grade: Grade) -> List<Text> {
  grade.key() + [grade.correction.file, grade.shared_scene else ""]
}
