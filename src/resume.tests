import random
import ./cdl { Correction }
import ./report { read_report, write_report }
import ./samples {
  EventAt, GradeAt, Step, board_after, pairings, sample_board, sample_corrections, sample_event,
  sample_events, with_cell,
}

// Returns the pairings that are put back, and why each of the other rows isn't.
fn resumed(take board: Board, text: Str) -> (Text, List<Misfit>) {
  stale = restore(edit board, read_report(text))
  (pairings(board), stale.map(row => row.misfit))
}

fn expect_round_trip(take fresh: Board, worked: Board) {
  written = write_report(worked)
  expect restore(edit fresh, read_report(written)) == []
  expect write_report(fresh) == written and pairings(fresh) == pairings(worked)
}

// The first grade is on both kitchen shots, and the second is on the street.
fn saved_work() -> Text {
  write_report(board_after([:share(0, :kitchen), :fill_scene(0), :pair(1, 2)]))
}

test "any work is put back as it was" (steps: List<Step>) {
  expect_round_trip(sample_board(), board_after(steps))
}

test "work is put back whatever the names are" (identifier: Text, clip: Text, scene: Text) {
  correction = Correction { identifier, file: "a.cc" }
  fresh = Board.new([correction, correction], [sample_event(1, "A", clip, "{scene}1")])
  var worked = copy fresh
  worked.share(worked.grade_order[1], "{scene}1")
  worked.pair(worked.grade_order[1], worked.event_order[0])
  expect_round_trip(fresh, worked)
}

test "pairings follow their grades when the files come in another order" {
  board = Board.new(sample_corrections().reversed(), sample_events())
  expect resumed(board, saved_work()) == ("221-", [])
}

test "an event that has only kept its number doesn't get the old grade" {
  var events = sample_events()
  events[2].clip = "Other_shot"
  expect resumed(Board.new(sample_corrections(), events), saved_work()) == ("00--", [:no_event])
}

test "a grade that has only kept its identifier doesn't get the old event" {
  var corrections = sample_corrections()
  corrections[1].power = "2 2 2"
  expect resumed(Board.new(corrections, sample_events()), saved_work()) == ("00--", [:no_grade])
}

test "an event that has changed scene loses a shared grade, but keeps its own" {
  var events = sample_events()
  (events[0].scene, events[2].scene) = ("13", "13")
  expect resumed(Board.new(sample_corrections(), events), saved_work())
    == ("-01-", [:other_scene, :other_scene, :outside_scene])
}

test "once the inputs have gone, a removal is a loss and what's unmatched isn't" {
  text = write_report(board_after([:remove_grade(0), :remove_event(0)]))
  expect resumed(Board.new([], []), text) == ("", [:no_grade, :no_event])
}

test "whatever leaves the inputs, the stale lines are just those that had work on it" (
  steps: List<Step>,
  gone_grades: List<GradeAt>,
  gone_events: List<EventAt>,
) {
  identifiers = gone_grades.map(at => sample_corrections()[at].identifier)
  numbers = gone_events.map(at => sample_events()[at].number)
  var board = Board.new(
    sample_corrections().filter(correction => not identifiers.has(correction.identifier)),
    sample_events().filter(event => not numbers.has(event.number)),
  )

  rows = read_report(write_report(board_after(steps)))
  lost = rows.filter(row => {
    is_work =
      row.status is not (:unmatched_grade | :unmatched_event) or row.shared_scene is not none
    is_work and (identifiers.has(row.grade_key[0]) or numbers.has(row.event_key[0]))
  })

  expect restore(edit board, rows).map(row => row.line) == lost.map(row => row.line)
}

test "where an edited report contradicts itself, the earlier line wins" {
  step: Step = each(
    :pair(1, 3),
    :pair(2, 2),
    :pair(0, 3),
    :share(1, :street),
    :remove_grade(1),
    :remove_event(2),
  )
  extra = write_report(board_after([step])).lines()[1..].join("\n")
  expect resumed(sample_board(), saved_work() + extra) == ("001-", [:conflict])
}

test "two reports run together never cause a panic" (first: List<Step>, second: List<Step>) {
  extra = write_report(board_after(second)).lines()[1..].join("\n")
  expect resumed(sample_board(), write_report(board_after(first)) + extra) succeeds
}

test "an event that has changed in any way doesn't get the old grade" {
  var events = sample_events()
  was = events[2]
  later = "11:00:00:00"
  events[2] = each(
    Event { ..was, number: "009" },
    Event { ..was, reel: "B002C002" },
    Event { ..was, source_in: later },
    Event { ..was, source_out: later },
    Event { ..was, record_in: later },
    Event { ..was, record_out: later },
  )
  expect resumed(Board.new(sample_corrections(), events), saved_work()) == ("00--", [:no_event])
}

test "a grade that has changed in any way doesn't get the old event" {
  var corrections = sample_corrections()
  was = corrections[1]
  corrections[1] = each(
    Correction { ..was, identifier: "street" },
    Correction { ..was, slope: "2 2 2" },
    Correction { ..was, offset: "2 2 2" },
    Correction { ..was, saturation: "2" },
  )
  expect resumed(Board.new(corrections, sample_events()), saved_work()) == ("00--", [:no_grade])
}

test "a grade keeps its events when its file is renamed" {
  corrections = sample_corrections().map(correction => Correction { ..correction, file: "all.ccc" })
  expect resumed(Board.new(corrections, sample_events()), saved_work()) == ("001-", [])
}

test "a share is work, even if its grade has no event" {
  text = write_report(board_after([:share(0, :kitchen)]))
  expect resumed(Board.new([], sample_events()), text) == ("----", [:no_grade])
}

test "names that a spreadsheet could misread come back as they were" {
  name = each(
    "=1+1",
    "'=1+1",
    "''",
    "-x",
    "+1",
    "@a",
    "a,=b",
    "a;'-b",
    "\t=",
    "a\rb",
    "a\r\nb",
    `"a"`,
    " a ",
    "\u{feff}a",
  )
  fresh =
    Board.new([Correction { identifier: name, file: name }], [sample_event(1, name, name, name)])
  var worked = copy fresh
  worked.share(worked.grade_order[0], name)
  worked.fill_scene(worked.grade_order[0])
  expect_round_trip(fresh, worked)
}

// Returns the board that these lines of a report give, and the numbers of the stale lines.
fn restored(lines: [Str]) -> (Board, List<Int>) {
  var board = sample_board()
  stale = restore(edit board, read_report(lines.join("\n")))
  (board, stale.map(row => row.line))
}

test "the rows of a report may be in any order" (steps: List<Step>, seed: Int) {
  worked = board_after(steps)
  written = write_report(worked)
  var lines = written.lines(), rng = random.new(seed)
  rng.shuffle(edit lines[1..])
  (board, stale) = restored(lines)
  expect stale == [] and write_report(board).lines().sorted() == lines.sorted()
}

test "a later line never takes away a share or a removal" (first: List<Step>, second: List<Step>) {
  (before, extra) = (board_after(first), write_report(board_after(second)))
  written = write_report(before)
  (board, stale) = restored(written.lines() + extra.lines()[1..])
  expect stale.all(line => line > written.lines().size)
  expect before.removed_grades.all(grade => board.removed_grades.has(grade))
  expect before.removed_events.all(event => board.removed_events.has(event))
  for id in before.grade_order {
    if before.grades.at(id).shared_scene is some(scene) {
      expect board.grades.get(id)?.shared_scene == scene
    }
  }
}

test "a shared grade isn't removed by a later line" {
  shared_lines = write_report(board_after([:share(0, :kitchen)]))
  removal = write_report(board_after([:share(0, :kitchen), :remove_grade(0)]))
  (board, stale) = restored(shared_lines.lines() + removal.lines().last_items(1))
  expect stale == [9] and board.grades.size() == 3
}

test "a grade stays shared when all of its events have been recut" {
  events = sample_events().map(event => Event { ..event, record_out: "11:00:00:00" })
  var board = Board.new(sample_corrections(), events)
  expect restore(edit board, read_report(saved_work())).map(row => row.line) == [2, 3, 4]
  expect board.grades.values.map(grade => grade.shared_scene else "-") == ["12", "-", "-"]
}

test "a grade that was kept isn't removed in place of its twin, once the twin's file has gone" {
  (a, b) =
    (Correction { identifier: "g", file: "a.cc" }, Correction { identifier: "g", file: "b.cc" })
  var worked = Board.new([a, b], sample_events()), board = Board.new([b], sample_events())
  worked.remove_grade(worked.grade_order[0])
  expect restore(edit board, read_report(write_report(worked)))
    == [StaleRow { line: 7, misfit: :no_grade }]
  expect board.grades.size() == 1
}

type Fate = unmatched | paired | shared | removed
type Twins = List<Fate> where it.size <= 5
type TwinCount = Int where 0 <= it <= 5

test "of identical grades, as many are kept as were, if that many are left" (
  fates: Twins,
  count: TwinCount,
) {
  twin = Correction { identifier: "g", file: "a.cc" }
  events = List.filled_by(10, at => sample_event(at, "A", "", "{at / 2}"))
  others = sample_corrections()
  var worked = Board.new(List.filled(fates.size, twin) + others, events)
  grades = copy worked.grade_order
  worked.remove_grade(grades[fates.size])
  for at, fate in fates {
    match fate {
      :unmatched => {}
      :paired => worked.pair(grades[at], worked.event_order[2 * at])
      :shared => {
        worked.share(grades[at], "{at}")
        worked.fill_scene(grades[at])
      }
      :removed => worked.remove_grade(grades[at])
    }
  }

  var board = Board.new(List.filled(count, twin) + others, events)
  rows = read_report(write_report(worked))
  stale = restore(edit board, rows).map(row => row.line)
  kept = fates.count(fate => fate is not :removed)
  added = max(count - fates.size, 0)
  expect board.grades.values.count(grade => grade.correction == twin) == min(kept, count) + added
  expect board.removed_grades.count(grade => grade.correction != twin) == 1

  // Each removal is either put back or named.
  named = rows.count(row => row.status is :removed_grade and stale.has(row.line))
  expect board.removed_grades.size + named == worked.removed_grades.size
}

test "what's typed into a scene or an empty cell is either saved again or reported" (
  steps: List<Step>,
  is_a_scene: Bool,
) {
  written = write_report(board_after(steps))
  rows = written.lines().map(line => line.split(',').list())
  typed = if is_a_scene { "12" } else { "x" }
  for line in 2..=rows.size {
    for at, column in rows[0] {
      if column != "scene" and not rows[line - 1][at].is_empty() { continue }
      edited = with_cell(written, line, column, typed)
      (board, stale) = restored(edited.lines())
      saved = write_report(board)
      expect stale == if saved == edited { [] } else { [line] }

      // Only that cell is given up. A grade's own shared scene is no stray cell, but its share.
      is_share = column == "shared_scene" and not rows[line - 1][0].ends_with("event")
      expect is_share or saved == written
    }
  }
}

test "each typed cell is reported, even on a line whose event or grade has gone" {
  typed = with_cell(with_cell(saved_work(), 6, "grade", "look_7"), 6, "shared_scene", " ")
  board = Board.new(sample_corrections()[..2], sample_events()[..3])
  expect resumed(board, with_cell(typed, 5, "scene", "12"))
    == ("001", [:stray_cell("scene"), :stray_cell("grade"), :stray_cell("shared_scene")])
}

test "a line's scene is reported if the edit list no longer gives it, whatever its status" {
  text = write_report(board_after([:pair(0, 0), :remove_event(2)]))
  scene: Text? = each(none, "13")
  events = sample_events().map(event => Event { ..event, scene })
  expect resumed(Board.new(sample_corrections(), events), text)
    == ("0--", [:other_scene, :other_scene, :other_scene])
}

test "no scene that the program wrote is taken for a typed one" {
  marks = ["", "'", "=", "-", "+", "@", ",", ";", `"`, " ", "\t", "0", "1"]
  var events = List<Event>()
  for first in marks {
    for second in marks {
      for third in marks[1..] {
        events.push(sample_event(events.size, "A", "", first + second + third))
      }
    }
  }

  board = Board.new([], events)
  expect_round_trip(board, board)
}
