// Makes the graded copy of an edit list. It works on bytes, so that nothing else is changed.
import ./board { Board }
import ./cdl { Correction }
import ./edl
import ./edl/lines { LineToCopy, leading_mark, lines_to_copy }
import ./event { Event }

// An edit list as it was read.
pub type EditList {
  // A byte-order mark belongs to the file, so it stays even if the first line goes.
  mark: List<u8>,
  lines: List<LineToCopy>,
}

pub fn EditList.new(bytes: [u8]) -> EditList {
  EditList { mark: leading_mark(bytes), lines: lines_to_copy(bytes) }
}

// What the list's new lines end with.
fn EditList.ending(self) -> List<u8> {
  if @lines.first() is some(first) and not first.ending.is_empty() { first.ending } else { ['\n'] }
}

pub fn EditList.old_grade_count(self) -> Size { @lines.count(line => line.kind is :old_grade) }

// The key of the shot on each picture line, by the line's position.
pub type LineKeys = Map<Size, List<Text>>

// Returns the list with the board's grades in place of any that it had.
pub fn EditList.with_grades(self, keys: LineKeys, board: Board) -> List<u8> {
  @write(place_grades(@lines, keys, grades_by_event(board)))
}

fn EditList.without_grades(self) -> List<u8> { @write(Map()) }

// Returns the grade of each paired event, by the event's key.
fn grades_by_event(board: Board) -> Map<List<Text>, Correction> {
  claim every event in board.event_order {
    board.grade_of(event) is none or result.has(board.events.at(event).key())
  }

  claim every key, correction in result {
    any event in board.event_order {
      board.events.at(event).key() == key
        and board.grade_of(event) is some(grade)
        and board.grades.at(grade).correction == correction
    }
  }

  Map.of(
    board.pairs(),
    ((grade, event)) => (board.events.at(event).key(), board.grades.at(grade).correction),
  )
}

// Returns the grades to write, each by the position of the line that it follows.
fn place_grades(
  lines: [LineToCopy],
  keys: LineKeys,
  grades: Map<List<Text>, Correction>,
) -> Map<Size, Correction> {
  // Each line of a paired event gets its grade.
  claim every event, line in lines {
    if line.kind is :event and grade_on(event, keys, grades) is some(grade) {
      result.get(grade_position(lines, event)) == grade
    }
  }

  // A conform gives each grade to the nearest event line above it. That's always the grade's own,
  // and no title comes between them.
  claim every at, grade in result {
    any event, line in lines {
      line.kind is :event
        and is_in_event(lines, event, at)
        and grade_on(event, keys, grades) == grade
    }
  }

  // No event line has two grades under it.
  claim every first, _ in result {
    every second, _ in result { first == second or not is_under(lines, first, second) }
  }

  var placed = Map<Size, Correction>()
  for at, line in lines {
    invariant every position, _ in placed {
      any event in 0..at {
        lines[event].kind is :event and is_under(lines, event, position)
      }
    }

    invariant every first, _ in placed {
      every second, _ in placed { first == second or not is_under(lines, first, second) }
    }

    if line.kind is :event and keys.get(at) is some(key) and grades.get(key) is some(grade) {
      placed[grade_position(lines, at)] = grade
    }
  }

  placed
}

spec fn grade_on(line: Size, keys: LineKeys, grades: Map<List<Text>, Correction>) -> Correction? {
  grades.get(try keys.get(line))
}

// True if going down from `top` to `at` meets no new event line.
spec fn is_under(lines: [LineToCopy], top: Int, at: Int) -> Bool {
  0 <= top <= at < lines.size
    and every between in top + 1..=at { lines[between].kind is not :event }
}

// True if it meets no title either.
spec fn is_in_event(lines: [LineToCopy], top: Int, at: Int) -> Bool {
  is_under(lines, top, at) and every between in top + 1..=at { lines[between].kind is not :title }
}

// Returns the last note above the next event line or title, or else the event line itself.
fn grade_position(lines: [LineToCopy], event: Size) -> Size {
  require event < lines.size
  claim is_in_event(lines, event, result) and (result == event or lines[result].kind is :note)
  claim every at in result + 1..lines.size {
    if is_in_event(lines, event, at) { lines[at].kind is not :note }
  }

  var position = event
  for at in event + 1..lines.size {
    match lines[at].kind {
      :event | :title => break
      :note => position = at
      :old_grade | :other => {}
    }
  }

  position
}

fn EditList.write(self, placed: Map<Size, Correction>) -> List<u8> {
  // Apart from its old grades, a list that gets no grade is copied as it is.
  claim if placed.is_empty() { result == @mark + kept_bytes(@lines) }

  ending = @ending()
  var bytes = copy @mark
  for at, line in @lines {
    if line.kind is :old_grade { continue }
    bytes.extend(line.text)
    bytes.extend(line.ending)
    grade = placed.get(at) else continue
    if line.ending.is_empty() { bytes.extend(ending) }
    bytes.append(concat(["*ASC_SOP {grade.sop()}", ending, "*ASC_SAT {grade.saturation}", ending]))
  }

  bytes
}

spec fn kept_bytes(lines: [LineToCopy]) -> [u8] {
  lines.flat_map(line => if line.kind is :old_grade { [] } else { line.text + line.ending })
}

// True if the contents are this same list, with any grades or none.
pub fn EditList.is_copied_in(self, contents: [u8]) -> Bool {
  own = @without_grades()
  var other = EditList.new(contents)
  if is_same_but_for_last_ending(own, other.without_grades()) { return true }
  if @ending() != "\r".bytes { return false }

  // In a list with mixed endings, a grade's CR may have run into the LF of a blank line.
  for edit line in other.lines {
    if line.kind is :old_grade and line.ending == "\r\n".bytes {
      line = LineToCopy { text: [], ending: ['\n'], kind: :other }
    }
  }

  is_same_but_for_last_ending(own, other.without_grades())
}

// A last line that had no ending is given one when a grade follows it.
fn is_same_but_for_last_ending(a: [u8], b: [u8]) -> Bool {
  shorter = if a.size < b.size { a } else { b }
  longer = if a.size < b.size { b } else { a }
  extra = longer.strip_prefix(shorter) else return false
  extra.is_empty()
    or (extra.utf8() is some("\n" | "\r\n" | "\r") and shorter.last() is not some('\r' | '\n'))
}

// False if leaving out the old grades would change the events that are read, as it can when they
// have the list's only Latin-1.
pub fn EditList.reads_the_same_without_grades(self, events: [Event]) -> Bool {
  (edl.read_events(@without_grades()) catch _ { return false }) == events
}
