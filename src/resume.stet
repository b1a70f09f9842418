// Puts the work in an earlier report back on a board. It goes through the board's own methods, so a
// report that has been edited can't break a rule.
import idmap { Id }
import ./board { Board, Grade }
import ./edl { Event }
import ./report { Row }

pub table Misfit | message: LogLine {
  no_event       | "its event isn't in the edit list, or has changed"
  no_grade       | "its grade isn't in the grade files, or has changed"
  outside_scene  | "its event isn't in the scene that its grade is shared across"
  conflict       | "it conflicts with an earlier line"
}

// A line of the report whose work couldn't be put back.
pub data StaleRow { line: Int, misfit: Misfit }

type Index {
  grades: Map<List<Text>, Id<Grade>>,
  events: Map<List<Text>, Id<Event>>,
  // The shared scene on each grade's first row.
  marks: Map<Id<Grade>, Text?> = Map(),
}

// `board` has to be new.
pub fn restore(edit board: Board, rows: [Row]) -> List<StaleRow> {
  var index = Index {
    grades: Map.of(board.grade_order, id => (board.grades.at(id).key(), id)),
    events: Map.of(board.event_order, id => (board.events.at(id).key(), id)),
  }

  var stale = List<StaleRow>()
  for row in rows {
    restore_row(edit board, edit index, row) catch misfit {
      stale.push(StaleRow { line: row.line, misfit })
    }
  }

  stale
}

// A row with no pairing and no mark loses nothing if its grade or event has gone from the inputs.
fn restore_row(edit board: Board, edit index: Index, row: Row) {
  match row.status {
    :paired => {
      grade = restore_mark(edit board, edit index, row)
      event = index.events.get(row.event_key) else fail Misfit.no_event
      would_move = row.shared_scene is none and not board.events_of(grade).is_empty()
      if would_move or not is_free(board, event) { fail Misfit.conflict }
      board.pair(grade, event) catch _ { fail Misfit.outside_scene }
    }
    :unmatched_grade => if row.shared_scene is not none {
      _ = restore_mark(edit board, edit index, row)
    }
    :unmatched_event => {}
    :removed_grade => if index.grades.has(row.grade_key) {
      grade = restore_mark(edit board, edit index, row)
      if not board.events_of(grade).is_empty() { fail Misfit.conflict }
      board.remove_grade(grade)
    }
    :removed_event => if index.events.get(row.event_key) is some(event) {
      if not is_free(board, event) { fail Misfit.conflict }
      board.remove_event(event)
    }
  }
}

// Finds the row's grade, and shares it if the row says so.
fn restore_mark(edit board: Board, edit index: Index, row: Row) -> Id<Grade> {
  grade = index.grades.get(row.grade_key) else fail Misfit.no_grade
  if not board.grades.has(grade) { fail Misfit.conflict }
  if index.marks.get(grade) is some(earlier) {
    if earlier != row.shared_scene { fail Misfit.conflict }
    return grade
  }

  index.marks[grade] = row.shared_scene
  if row.shared_scene is some(scene) {
    board.share(grade, scene) catch _ { panic("a grade has no event before its first row") }
  }

  grade
}

fn is_free(board: Board, event: Id<Event>) -> Bool {
  board.events.has(event) and board.grade_of(event) is none
}
