import ./samples { one_take, pairings, sample_board, sample_corrections }

fn Board.pair_at(edit self, grade: Size, event: Size) {
  @pair(@grade_order[grade], @event_order[event])
}

test "a grade that's paired again moves" {
  var board = sample_board()
  board.pair_at(0, 0)
  board.pair_at(0, 2)
  expect pairings(board) == "--0-"
}

test "an event's new grade leaves the old one unmatched" {
  var board = sample_board()
  board.pair_at(0, 0)
  board.pair_at(1, 0)
  expect pairings(board) == "1---"
  expect board.unmatched_grades() == [board.grade_order[0], board.grade_order[2]]
  expect board.unmatched_events() == board.event_order[1..]
}

test "a removal frees the other side, and keeps the order of the rest" {
  var board = sample_board()
  board.pair_at(0, 1)
  board.pair_at(1, 0)
  board.remove_grade(board.grade_order[0])
  expect pairings(board) == "0---"

  board.remove_event(board.event_order[0])
  expect pairings(board) == "---" and board.unmatched_grades() == board.grade_order
  expect board.event_order.map(event => board.events.at(event).number) == ["002", "003", "004"]
}

test "grades that can't be told apart are counted" {
  first = sample_corrections()[0]
  board = Board.new([first, Correction { ..first, saturation: "2" }, first], [])
  expect board.grades.values.map(grade => grade.occurrence) == [1, 1, 2]
}

test "a shared grade stays on several events, but only in its scene" {
  var board = sample_board()
  board.share(board.grade_order[0], "12")
  board.pair_at(0, 0)
  board.pair_at(0, 1)
  expect board.pair_at(0, each(2, 3)) fails :outside_scene
  expect board.share(board.grade_order[0], "14") fails :outside_scene
  expect board.unshare(board.grade_order[0]) fails :on_several_events
  expect pairings(board) == "00--"
}

test "filling a scene leaves an event's own grade alone" {
  var board = sample_board()
  board.pair_at(1, 0)
  expect board.fill_scene(board.grade_order[0]) fails :not_shared
  board.share(board.grade_order[0], "12")
  board.fill_scene(board.grade_order[0])
  expect pairings(board) == "10--"
}

fn Board.rest_of_takes_at(self, grade: Size) -> List<Text> {
  @rest_of_takes(@grade_order[grade]).map(event => copy @events.at(event).number)
}

test "the rest of a take is its kept events that have no grade, in any scene" {
  var board = Board.new(sample_corrections(), one_take(["12", "12", "14", none]))
  expect board.rest_of_takes_at(0) == []
  board.pair_at(0, 1)
  expect board.rest_of_takes_at(0) == ["001", "003", "004"]
  board.pair_at(1, 0)
  board.remove_event(board.event_order[2])
  expect board.rest_of_takes_at(0) == ["004"]
}

test "a take's reel and clip name have to match exactly" {
  var events = one_take(["12", "12", "12", "12"])
  (events[1].reel, events[1].clip) = each(
    ("B001C007", "Mára close"),
    ("a001c007", "Mára close"),
    ("A001C007", "mára close"),
    ("A001C007", "Mara close"),
    ("A001C007", "Mára close 2"),
    ("A001C007 Mára", "close"),
    ("A001C007", ""),
  )

  var board = Board.new(sample_corrections(), events)
  board.pair_at(0, 0)
  expect board.rest_of_takes_at(0) == ["003", "004"]
}

test "an event with no clip name is a take of its own" {
  events = one_take(["12", "12", "12", "12"]).map(event => Event { ..event, clip: "" })
  var board = Board.new(sample_corrections(), events)
  board.pair_at(0, 0)
  expect board.rest_of_takes_at(0) == []
}

test "filling a take shares the grade, and stops at the edge of its scene" {
  var board = Board.new(sample_corrections(), one_take(["12", "14", "12", none]))
  grade = board.grade_order[0]
  board.pair_at(0, 2)
  board.fill_takes(grade)
  expect pairings(board) == "0-0-" and board.grades.at(grade).shared_scene == "12"
}

test "a take that can't be filled leaves the grade unshared" {
  var board = Board.new(sample_corrections(), one_take(["12", "14", none, none]))
  grade = board.grade_order[0]
  expect board.fill_takes(grade) fails :not_paired
  board.pair_at(0, 2)
  expect board.fill_takes(grade) fails :no_scene
  board.pair_at(0, 0)
  expect board.fill_takes(grade) fails :take_leaves_scene
  board.pair_at(1, 1)
  board.pair_at(2, 2)
  board.remove_event(board.event_order[3])
  expect board.fill_takes(grade) fails :take_is_full
  expect pairings(board) == "012" and board.grades.at(grade).shared_scene is none
}
