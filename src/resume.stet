// Puts the work in an earlier report back on a board. It goes through the board's own methods, so a
// report that has been edited can't break a rule.
import idmap { Id }
import ./board { Board, Grade }
import ./event { Event }
import ./report { Row }

pub type Misfit =
  // The line's pairing, share or removal can't be put back.
  | no_event
  | no_grade
  | outside_scene
  | conflict
  // The next save would erase one cell. The rest of the line may still fit.
  | stray_cell(column: Text)
  | other_scene

pub Misfit is Shown {
  fn text(self) -> LogLine {
    match self {
      :no_event => "its event isn't in the edit list, or has changed"
      :no_grade => "its grade isn't in the grade files, or has changed"
      :outside_scene => "its event isn't in the scene that its grade is shared across"
      :conflict => "it conflicts with an earlier line"
      :stray_cell(column) => "its {column} cell is filled, but has to be empty with that status"
      :other_scene => "its scene cell isn't its event's scene, and scenes are set in the EDL"
    }
  }
}

// Something on a line of the report that would be lost. A line may have several.
pub data StaleRow { line: Int, misfit: Misfit }

type Index {
  grades: Map<List<Text>, Id<Grade>>,
  events: Map<List<Text>, Id<Event>>,
  // The shared scene on each grade's first row.
  marks: Map<Id<Grade>, Text?> = Map(),
  // How many grades were kept but aren't in the inputs, by their `correction_key`.
  missing: Map<List<Text>, Int>,
}

// `board` has to be new.
pub fn restore(edit board: Board, rows: [Row]) -> List<StaleRow> {
  // Each saved pairing is put back, or else its line is reported.
  claim every row in rows {
    if row.status is :paired and not reports_work(result, row) {
      any event in (old board).event_order {
        board.grade_of(event) is some(grade) and names_pair(row, old board, grade, event)
      }
    }
  }

  // So is each share, and each removal.
  claim every row in rows {
    reports_work(result, row) or (is_share_back(row, board) and is_removal_back(row, board))
  }

  // A cell is reported if it's filled on a side that its row doesn't have, or if it gives an event
  // a scene that the event isn't in.
  claim every row in rows { reports_cells(result, row, old board) }

  // No pairing is made up.
  claim every event: Id<Event> {
    if board.grade_of(event) is some(grade) and (old board).grade_of(event) is none {
      any row in rows {
        row.status is :paired and names_pair(row, old board, grade, event)
      }
    }
  }

  grades = Map.of(board.grade_order, id => (board.grades.at(id).key(), id))
  var index = Index {
    grades,
    events: Map.of(board.event_order, id => (board.events.at(id).key(), id)),
    missing: count_missing(rows, grades),
  }

  var stale = find_stale_cells(board, index.events, rows)
  spec stale_cells = stale
  prove every key, grade in index.grades {
    board.grades.has(grade) and board.grades.at(grade).key() == key
  }

  prove every key, event in index.events {
    board.events.has(event) and board.events.at(event).key() == key
  }

  spec first = index
  for done, row in rows {
    invariant every earlier in rows[..done] {
      if earlier.status is :paired and not reports_work(stale, earlier) {
        first.events.get(earlier.event_key) is some(event)
          and board.grade_of(event) is some(grade)
          and first.grades.get(earlier.grade_key) == grade
      }
    }

    invariant index.describes(board) and stale_cells.is_prefix_of(stale)
    invariant every earlier in rows[..done] {
      reports_work(stale, earlier)
        or (index.has_share(earlier, board) and is_removal_back(earlier, board))
    }

    restore_row(edit board, edit index, row) catch misfit {
      stale.push(StaleRow { line: row.line, misfit })
    }
  }

  stale
}

fn find_stale_cells(
  board: Board,
  events: Map<List<Text>, Id<Event>>,
  rows: [Row],
) -> List<StaleRow> {
  proved require indexes_events(events, board)
  claim every row in rows { reports_cells(result, row, board) }

  var stale = List<StaleRow>()
  for done, row in rows {
    invariant every earlier in rows[..done] { reports_cells(stale, earlier, board) }

    stale.append(row.stray_columns.map(column => StaleRow {
      line: row.line,
      misfit: :stray_cell(column),
    }))

    if row.status.has_event
        and row.scene is not none
        and events.get(row.event_key) is some(event)
        and board.events.at(event).scene != row.scene {
      stale.push(StaleRow { line: row.line, misfit: :other_scene })
    }
  }

  stale
}

fn count_missing(rows: [Row], grades: Map<List<Text>, Id<Grade>>) -> Map<List<Text>, Int> {
  var counts = Map<List<Text>, Int>(), seen = Set<List<Text>>()
  for row in rows {
    is_kept = row.status is :paired | :unmatched_grade
    if is_kept and not grades.has(row.grade_key) and not seen.has(row.grade_key) {
      seen.add(row.grade_key)
      counts.increment(row.correction_key())
    }
  }

  counts
}

// True if the row is reported for more than a cell.
spec fn reports_work(stale: [StaleRow], row: Row) -> Bool {
  stale.any(each => each.line == row.line and each.misfit is not (:stray_cell(_) | :other_scene))
}

spec fn reports_cells(stale: [StaleRow], row: Row, board: Board) -> Bool {
  (every column in row.stray_columns {
    stale.has(StaleRow { line: row.line, misfit: :stray_cell(column) })
  })
    and if gives_other_scene(row, board) {
      stale.has(StaleRow { line: row.line, misfit: :other_scene })
    }
}

spec fn indexes_events(events: Map<List<Text>, Id<Event>>, board: Board) -> Bool {
  (every id in board.event_order { events.has(board.events.at(id).key()) })
    and every key, id in events {
      board.event_order.has(id) and board.events.at(id).key() == key
    }
}

spec fn gives_other_scene(row: Row, board: Board) -> Bool {
  row.status is :paired | :unmatched_event | :removed_event
    and row.scene is not none
    and (any id in board.event_order { board.events.at(id).key() == row.event_key })
    and every id in board.event_order {
      board.events.at(id).key() != row.event_key or board.events.at(id).scene != row.scene
    }
}

spec fn names_pair(row: Row, board: Board, grade: Id<Grade>, event: Id<Event>) -> Bool {
  board.grades.get(grade) is some(named_grade)
    and named_grade.key() == row.grade_key
    and board.events.get(event) is some(named_event)
    and named_event.key() == row.event_key
}

spec fn is_share_back(row: Row, board: Board) -> Bool {
  if row.status is :paired | :unmatched_grade and row.shared_scene is not none {
    any id in board.grade_order {
      board.grades.at(id).key() == row.grade_key
        and board.grades.at(id).shared_scene == row.shared_scene
    }
  }
}

spec fn is_removal_back(row: Row, board: Board) -> Bool {
  match row.status {
    :removed_grade => any grade in board.removed_grades { grade.key() == row.grade_key }
    :removed_event => any event in board.removed_events { event.key() == row.event_key }
    :paired | :unmatched_grade | :unmatched_event => true
  }
}

// True if what's left on the board has the keys and the marks that the index gives it.
spec fn Index.describes(self, board: Board) -> Bool {
  (every key, id in @grades {
    if board.grades.get(id) is some(grade) { grade.key() == key }
  })
    and (every key, id in @events {
      if board.events.get(id) is some(event) { event.key() == key }
    })
    and every id, mark in @marks {
      if mark is not none and board.grades.get(id) is some(grade) { grade.shared_scene == mark }
    }
}

spec fn Index.has_share(self, row: Row, board: Board) -> Bool {
  if row.status is :paired | :unmatched_grade and row.shared_scene is not none {
    @grades.get(row.grade_key) is some(id)
      and @marks.has(id)
      and board.grades.get(id)?.shared_scene == row.shared_scene
  }
}

spec fn Index.pair_in(self, row: Row) -> (Id<Grade>, Id<Event>)? {
  if row.status is not :paired { return none }
  (try @grades.get(row.grade_key), try @events.get(row.event_key))
}

// An unmatched row with no mark loses nothing if its grade or event has gone from the inputs.
fn restore_row(edit board: Board, edit index: Index, row: Row) {
  claim identical(index.grades, (old index).grades) and identical(index.events, (old index).events)
  claim if succeeds and row.status is :paired {
    index.pair_in(row) is some((grade, event)) and board.grade_of(event) == grade
  }

  claim every event: Id<Event> {
    board.grade_of(event) == (old board).grade_of(event)
      or ((old board).grade_of(event) is none
        and board.grade_of(event) is some(grade)
        and index.pair_in(row) == (grade, event))
  }

  claim if (old index).describes(old board) { index.describes(board) }
  claim if (old index).describes(old board) and succeeds {
    index.has_share(row, board) and is_removal_back(row, board)
  }

  claim every grade: Id<Grade> {
    if (old index).describes(old board)
        and (old index).marks.has(grade)
        and (old board).grades.get(grade)?.shared_scene is some(scene) {
      board.grades.get(grade)?.shared_scene == scene
    }
  }

  claim (old board).removed_grades.is_prefix_of(board.removed_grades)
    and (old board).removed_events.is_prefix_of(board.removed_events)
  claim every grade: Id<Grade> {
    if (old index).marks.has(grade) { index.marks.has(grade) }
  }

  match row.status {
    :paired => {
      grade = restore_mark(edit board, edit index, row)
      event = index.events.get(row.event_key) else fail Misfit.no_event
      would_move =
        board.grades.at(grade).shared_scene is none and not board.events_of(grade).is_empty()
      if would_move or not is_free(board, event) { fail Misfit.conflict }
      board.pair(grade, event) catch _ { fail Misfit.outside_scene }
    }
    :unmatched_grade => if row.shared_scene is not none {
      _ = restore_mark(edit board, edit index, row)
    }
    :unmatched_event => {}
    :removed_grade => {
      grade = index.grades.get(row.grade_key) else fail Misfit.no_grade
      is_shared = board.grades.get(grade)?.shared_scene is not none
      if is_shared or not board.events_of(grade).is_empty() { fail Misfit.conflict }

      // When one of several identical grades leaves the inputs, the rest are numbered anew. So this
      // number may now be a kept one's, and the removed one counts as having left.
      if edit index.missing.get(row.correction_key()) is some(count) and count > 0 {
        count -= 1
        fail Misfit.no_grade
      }

      board.remove_grade(restore_mark(edit board, edit index, row))
    }
    :removed_event => {
      event = index.events.get(row.event_key) else fail Misfit.no_event
      if not is_free(board, event) { fail Misfit.conflict }
      board.remove_event(event)
    }
  }
}

// Finds the row's grade, and shares it if the row says so.
fn restore_mark(edit board: Board, edit index: Index, row: Row) -> Id<Grade> {
  grade = index.grades.get(row.grade_key) else fail Misfit.no_grade
  if not board.grades.has(grade) { fail Misfit.conflict }
  if index.marks.get(grade) is some(earlier) {
    if earlier != row.shared_scene { fail Misfit.conflict }
    return grade
  }

  index.marks[grade] = row.shared_scene
  if row.shared_scene is some(scene) {
    board.share(grade, scene) catch _ { panic("a grade has no event before its first row") }
  }

  grade
}

fn is_free(board: Board, event: Id<Event>) -> Bool {
  board.events.has(event) and board.grade_of(event) is none
}
