// Puts the work in an earlier report back on a board. It goes through the board's own methods, so a
// report that has been edited can't break a rule.
import idmap { Id }
import ./board { Board, Grade }
import ./edl { Event }
import ./report { Row }

pub table Misfit | message: LogLine {
  no_event       | "its event isn't in the edit list, or has changed"
  no_grade       | "its grade isn't in the grade files, or has changed"
  outside_scene  | "its event isn't in the scene that its grade is shared across"
  conflict       | "it conflicts with an earlier line"
}

// A line of the report whose work couldn't be put back.
pub data StaleRow { line: Int, misfit: Misfit }

type Index {
  grades: Map<List<Text>, Id<Grade>>,
  events: Map<List<Text>, Id<Event>>,
  // The shared scene on each grade's first row.
  marks: Map<Id<Grade>, Text?> = Map(),
  // How many grades were kept but aren't in the inputs, by their `correction_key`.
  missing: Map<List<Text>, Int>,
}

// `board` has to be new.
pub fn restore(edit board: Board, rows: [Row]) -> List<StaleRow> {
  // Each saved pairing is put back, or else its line is reported.
  claim every row in rows {
    if row.status is :paired and not result.any(stale => stale.line == row.line) {
      any event in (old board).event_order {
        board.grade_of(event) is some(grade) and names_pair(row, old board, grade, event)
      }
    }
  }

  // So is each share, and each removal.
  claim every row in rows {
    result.any(stale => stale.line == row.line)
      or (is_share_back(row, board) and is_removal_back(row, board))
  }

  // No pairing is made up.
  claim every event: Id<Event> {
    if board.grade_of(event) is some(grade) and (old board).grade_of(event) is none {
      any row in rows {
        row.status is :paired and names_pair(row, old board, grade, event)
      }
    }
  }

  grades = Map.of(board.grade_order, id => (board.grades.at(id).key(), id))
  var index = Index {
    grades,
    events: Map.of(board.event_order, id => (board.events.at(id).key(), id)),
    missing: count_missing(rows, grades),
  }

  var stale = List<StaleRow>()
  prove every key, grade in index.grades {
    board.grades.has(grade) and board.grades.at(grade).key() == key
  }

  prove every key, event in index.events {
    board.events.has(event) and board.events.at(event).key() == key
  }

  spec first = index
  for done, row in rows {
    invariant every earlier in rows[..done] {
      if earlier.status is :paired and not stale.any(each => each.line == earlier.line) {
        first.events.get(earlier.event_key) is some(event)
          and board.grade_of(event) is some(grade)
          and first.grades.get(earlier.grade_key) == grade
      }
    }

    invariant index.describes(board)
    invariant every earlier in rows[..done] {
      stale.any(each => each.line == earlier.line)
        or (index.has_share(earlier, board) and is_removal_back(earlier, board))
    }

    restore_row(edit board, edit index, row) catch misfit {
      stale.push(StaleRow { line: row.line, misfit })
    }
  }

  stale
}

fn count_missing(rows: [Row], grades: Map<List<Text>, Id<Grade>>) -> Map<List<Text>, Int> {
  var counts = Map<List<Text>, Int>(), seen = Set<List<Text>>()
  for row in rows {
    is_kept = row.status is :paired | :unmatched_grade
    if is_kept and not grades.has(row.grade_key) and not seen.has(row.grade_key) {
      seen.add(row.grade_key)
      counts.increment(row.correction_key())
    }
  }

  counts
}

spec fn names_pair(row: Row, board: Board, grade: Id<Grade>, event: Id<Event>) -> Bool {
  board.grades.get(grade) is some(named_grade)
    and named_grade.key() == row.grade_key
    and board.events.get(event) is some(named_event)
    and named_event.key() == row.event_key
}

spec fn is_share_back(row: Row, board: Board) -> Bool {
  if row.status is :paired | :unmatched_grade and row.shared_scene is not none {
    any id in board.grade_order {
      board.grades.at(id).key() == row.grade_key
        and board.grades.at(id).shared_scene == row.shared_scene
    }
  }
}

spec fn is_removal_back(row: Row, board: Board) -> Bool {
  match row.status {
    :removed_grade => any grade in board.removed_grades { grade.key() == row.grade_key }
    :removed_event => any event in board.removed_events { event.key() == row.event_key }
    :paired | :unmatched_grade | :unmatched_event => true
  }
}

// True if what's left on the board has the keys and the marks that the index gives it.
spec fn Index.describes(self, board: Board) -> Bool {
  (every key, id in @grades {
    if board.grades.get(id) is some(grade) { grade.key() == key }
  })
    and (every key, id in @events {
      if board.events.get(id) is some(event) { event.key() == key }
    })
    and every id, mark in @marks {
      if mark is not none and board.grades.get(id) is some(grade) { grade.shared_scene == mark }
    }
}

spec fn Index.has_share(self, row: Row, board: Board) -> Bool {
  if row.status is :paired | :unmatched_grade and row.shared_scene is not none {
    @grades.get(row.grade_key) is some(id)
      and @marks.has(id)
      and board.grades.get(id)?.shared_scene == row.shared_scene
  }
}

spec fn Index.pair_in(self, row: Row) -> (Id<Grade>, Id<Event>)? {
  if row.status is not :paired { return none }
  (try @grades.get(row.grade_key), try @events.get(row.event_key))
}

// An unmatched row with no mark loses nothing if its grade or event has gone from the inputs.
fn restore_row(edit board: Board, edit index: Index, row: Row) {
  claim identical(index.grades, (old index).grades) and identical(index.events, (old index).events)
  claim if succeeds and row.status is :paired {
    index.pair_in(row) is some((grade, event)) and board.grade_of(event) == grade
  }

  claim every event: Id<Event> {
    board.grade_of(event) == (old board).grade_of(event)
      or ((old board).grade_of(event) is none
        and board.grade_of(event) is some(grade)
        and index.pair_in(row) == (grade, event))
  }

  claim if (old index).describes(old board) { index.describes(board) }
  claim if (old index).describes(old board) and succeeds {
    index.has_share(row, board) and is_removal_back(row, board)
  }

  claim every grade: Id<Grade> {
    if (old index).describes(old board)
        and (old index).marks.has(grade)
        and (old board).grades.get(grade)?.shared_scene is some(scene) {
      board.grades.get(grade)?.shared_scene == scene
    }
  }

  claim (old board).removed_grades.is_prefix_of(board.removed_grades)
    and (old board).removed_events.is_prefix_of(board.removed_events)
  claim every grade: Id<Grade> {
    if (old index).marks.has(grade) { index.marks.has(grade) }
  }

  match row.status {
    :paired => {
      grade = restore_mark(edit board, edit index, row)
      event = index.events.get(row.event_key) else fail Misfit.no_event
      would_move =
        board.grades.at(grade).shared_scene is none and not board.events_of(grade).is_empty()
      if would_move or not is_free(board, event) { fail Misfit.conflict }
      board.pair(grade, event) catch _ { fail Misfit.outside_scene }
    }
    :unmatched_grade => if row.shared_scene is not none {
      _ = restore_mark(edit board, edit index, row)
    }
    :unmatched_event => {}
    :removed_grade => {
      grade = index.grades.get(row.grade_key) else fail Misfit.no_grade
      is_shared = board.grades.get(grade)?.shared_scene is not none
      if is_shared or not board.events_of(grade).is_empty() { fail Misfit.conflict }

      // When one of several identical grades leaves the inputs, the rest are numbered anew. So this
      // number may now be a kept one's, and the removed one counts as having left.
      if edit index.missing.get(row.correction_key()) is some(count) and count > 0 {
        count -= 1
        fail Misfit.no_grade
      }

      board.remove_grade(restore_mark(edit board, edit index, row))
    }
    :removed_event => {
      event = index.events.get(row.event_key) else fail Misfit.no_event
      if not is_free(board, event) { fail Misfit.conflict }
      board.remove_event(event)
    }
  }
}

// Finds the row's grade, and shares it if the row says so.
fn restore_mark(edit board: Board, edit index: Index, row: Row) -> Id<Grade> {
  grade = index.grades.get(row.grade_key) else fail Misfit.no_grade
  if not board.grades.has(grade) { fail Misfit.conflict }
  if index.marks.get(grade) is some(earlier) {
    if earlier != row.shared_scene { fail Misfit.conflict }
    return grade
  }

  index.marks[grade] = row.shared_scene
  if row.shared_scene is some(scene) {
    board.share(grade, scene) catch _ { panic("a grade has no event before its first row") }
  }

  grade
}

fn is_free(board: Board, event: Id<Event>) -> Bool {
  board.events.has(event) and board.grade_of(event) is none
}
