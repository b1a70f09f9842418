import ./cdl { Correction }
import ./report { read_report, write_report }
import ./samples {
  Step, board_after, pairings, sample_board, sample_corrections, sample_event, sample_events,
}

// Returns the pairings that are put back, and why each of the other rows isn't.
fn resumed(take board: Board, text: Str) -> (Text, List<Misfit>) {
  stale = restore(edit board, read_report(text))
  (pairings(board), stale.map(row => row.misfit))
}

fn expect_round_trip(take fresh: Board, worked: Board) {
  written = write_report(worked)
  expect restore(edit fresh, read_report(written)) == []
  expect write_report(fresh) == written and pairings(fresh) == pairings(worked)
}

// The first grade is on both kitchen shots, and the second is on the street.
fn saved_work() -> Text {
  write_report(board_after([:share(0, :kitchen), :fill_scene(0), :pair(1, 2)]))
}

test "any work is put back as it was" (steps: List<Step>) {
  expect_round_trip(sample_board(), board_after(steps))
}

test "work is put back whatever the names are" (identifier: Text, clip: Text, scene: Text) {
  correction = Correction { identifier, file: "a.cc" }
  fresh = Board.new([correction, correction], [sample_event(1, "A", clip, "{scene}1")])
  var worked = copy fresh
  worked.share(worked.grade_order[1], "{scene}1")
  worked.pair(worked.grade_order[1], worked.event_order[0])
  expect_round_trip(fresh, worked)
}

test "pairings follow their grades when the files come in another order" {
  board = Board.new(sample_corrections().reversed(), sample_events())
  expect resumed(board, saved_work()) == ("221-", [])
}

test "an event that has only kept its number doesn't get the old grade" {
  var events = sample_events()
  events[2].clip = "Other_shot"
  expect resumed(Board.new(sample_corrections(), events), saved_work()) == ("00--", [:no_event])
}

test "a grade that has only kept its identifier doesn't get the old event" {
  var corrections = sample_corrections()
  corrections[1].power = "2 2 2"
  expect resumed(Board.new(corrections, sample_events()), saved_work()) == ("00--", [:no_grade])
}

test "an event that has changed scene loses a shared grade, but keeps its own" {
  var events = sample_events()
  (events[0].scene, events[2].scene) = ("13", "13")
  expect resumed(Board.new(sample_corrections(), events), saved_work())
    == ("-01-", [:outside_scene])
}

test "it isn't a loss if something unmatched or removed has left the inputs" {
  text = write_report(board_after([:remove_grade(0), :remove_event(0)]))
  expect resumed(Board.new([], []), text) == ("", [])
}

test "where an edited report contradicts itself, the earlier line wins" {
  step: Step = each(
    :pair(1, 3),
    :pair(2, 2),
    :pair(0, 3),
    :share(1, :street),
    :remove_grade(1),
    :remove_event(2),
  )
  extra = write_report(board_after([step])).lines()[1..].join("\n")
  expect resumed(sample_board(), saved_work() + extra) == ("001-", [:conflict])
}

test "two reports run together never cause a panic" (first: List<Step>, second: List<Step>) {
  extra = write_report(board_after(second)).lines()[1..].join("\n")
  expect resumed(sample_board(), write_report(board_after(first)) + extra) succeeds
}
