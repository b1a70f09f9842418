import random
import ./cdl { Correction }
import ./samples { sample_board, sample_corrections, sample_event }

// Returns the numbers of the ranked events, as in "2 1".
fn ranked(board: Board, grade: Size, typed: Str) -> Text {
  rank(board, board.grade_order[grade], typed)
    .map(event => board.events.at(event).number.trim_prefix("0").trim_prefix("0"))
    .join(" ")
}

test "fragments of a reel or a clip match in any case, order and punctuation" {
  typed = each("c007", "CLOSE", "KitClo", "close a001", "a001_c007", "kitchen-close", "clöse")
  expect ranked(sample_board(), 2, typed) == "2"
}

test "a name without the typed letters is left out" { expect ranked(sample_board(), 2, "zz") == "" }

test "a run of letters beats scattered ones" {
  board = Board.new(
    [Correction { identifier: "x", file: "x.cc" }],
    [sample_event(1, "A001C013", "", none), sample_event(2, "A001C003", "", none)],
  )
  expect ranked(board, 0, "003") == "2 1"
}

// Returns a board with these reels and clips, and one grade.
fn board_of(identifier: Str, names: [(Text, Text)]) -> Board {
  var events = List<Event>()
  for at, (reel, clip) in names { events.push(sample_event(at + 1, reel, clip, none)) }
  Board.new([Correction { identifier, file: "x.cc" }], events)
}

test "a slate finds its own shot before one that only has its digits" {
  board = board_of("12-3", [("A020C001", "123-1"), ("A004C003", "12-3")])
  expect ranked(board, 0, each("", "12-3", "12_3")) == "2 1"
}

test "whole words come first, then the start of a word, and then any other match" {
  board = board_of("x", [("A", "123-1"), ("A", "12-31"), ("A", "12_3")])
  expect ranked(board, 0, "12-3") == "3 2 1"
}

test "a name that's cut short finds the shot that starts with it" {
  board = board_of("12-3_Kitc", [("A1", "123-1 Kitchen"), ("A1", "12-3 Kitchen")])
  expect ranked(board, 0, "") == "2 1"
}

test "a slash in a clip's name doesn't count against its reel" {
  board = board_of("a001c003", [("A001C004", "7-3"), ("A001C003", "7/2")])
  expect ranked(board, 0, each("", "a001c003", "001c003")) == "2 1"
}

test "with nothing typed, every event is listed, and those like the identifier lead" {
  expect ranked(sample_board(), 1, each("", " ")) == "3 1 2 4"
  expect ranked(sample_board(), 2, "") == "1 2 3 4"
}

test "in a tie, an event with no grade comes first" {
  var board = sample_board()
  expect ranked(board, 0, "kitchen") == "1 2"
  board.pair(board.grade_order[1], board.event_order[0])
  expect ranked(board, 0, "kitchen") == "2 1"
}

test "a long list is whole, and events that tie stay in the order of the cut" {
  var board = Board.new(
    sample_corrections(),
    List.filled_by(300, at => sample_event(at, "A001", "Kitchen", "12")),
  )
  (grade, events) = (board.grade_order[0], copy board.event_order)
  if each(false, true) { board.share(grade, "12") }
  board.pair(board.grade_order[1], events[7])
  expect rank(board, grade, each("", "kit")) == events[..7] + events[8..] + [events[7]]
}

table Letter | text: Str {
  a          | "a"
  capital_a  | "A"
  b          | "b"
  seven      | "7"
  underscore | "_"
  space      | " "
}

type Name = List<Letter> where it.size <= 6

fn spelled(name: Name) -> Text { name.map(letter => letter.text).join("") }

// True if the letters of each fragment are in the name, in order.
fn has_fragments(name: Str, typed: Str) -> Bool {
  typed.lower_ascii().replace("_", "").words().all(fragment => {
    var found = 0
    for byte in name.lower_ascii().bytes {
      if fragment.get(found) == byte { found += 1 }
    }

    found == fragment.size
  })
}

test "an event is listed just when it has the typed letters" (
  names: List<(Name, Name)>,
  typed: Name,
) {
  events = names.map(((reel, clip)) => sample_event(1, spelled(reel), spelled(clip), none))
  board = Board.new(sample_corrections(), events)
  listed = rank(board, board.grade_order[0], spelled(typed))
  for at, event in events {
    expect listed.has(board.event_order[at])
      == has_fragments(event.reel + event.clip, spelled(typed))
  }
}

const marks: List<Text> = ["_", "-", ".", "/", "\\", ":", "~"]

// Returns the reels and slates of a cut. They have few digits, so that many are nearly alike.
fn similar_names(edit rng: random.Rng, mark: Str) -> List<(Text, Text)> {
  numbers: List<Text> = ["1", "2", "12", "21", "121"]
  List.filled_by(
    30,
    _ => (
      "A00{1 + rng.below(2)}C0{numbers[rng.below(5)]}",
      "{numbers[rng.below(5)]}{mark}{numbers[rng.below(5)]}",
    ),
  )
}

test "the events that have just the wanted reel or clip come first" (seed: Int) {
  var rng = random.new(seed)
  names = similar_names(edit rng, marks[rng.below(marks.size)])
  (reel, clip) = names[rng.below(names.size)]
  name = each(reel, clip)
  mangled = name.lower_ascii().split_in(ignored_marks).list().join(marks[rng.below(marks.size)])
  board = board_of(mangled, names)
  is_exact = rank(board, board.grade_order[0], each("", mangled))
    .map(id => board.events.at(id).reel == name or board.events.at(id).clip == name)
  expect is_exact[0] and is_exact.reversed().is_sorted()
}

test "which of the ignored marks a name has never changes its rank" (seed: Int) {
  var rng = random.new(seed)
  names = similar_names(edit rng, "-")
  mixed = names.map(((reel, clip)) => (reel, clip.replace("-", marks[rng.below(marks.size)])))
  typed = each("1", "12", "1-2", "c01", "a0012")
  expect ranked(board_of("x", mixed), 0, typed) == ranked(board_of("x", names), 0, typed)
}

test "none of the ignored marks has to match" {
  expect ranked(sample_board(), 2, "kit{each("_", "-", ".", "/", "\\", ":", "~")}clo") == "2"
}

test "a shared grade is offered only its scene" {
  var board = sample_board()
  board.share(board.grade_order[1], "12")
  expect ranked(board, 1, "") == "1 2" and ranked(board, 1, "street") == ""
}

test "highlights are split between the reel and the clip" {
  grade = sample_board().grades.values[0]
  event = sample_event(1, "A001C003", "Café_wide", none)
  expect highlights(grade, "WIDE a0", event) == Highlights { reel: [0, 1], clip: [6, 7, 8, 9] }
  expect highlights(grade, "", event) == Highlights { reel: [0, 1, 2, 3, 4, 5], clip: [] }
}

test "an event is found by its own clip name, whatever that is" (clip: Text) {
  board = Board.new([Correction { identifier: "", file: "" }], [sample_event(1, "A", clip, none)])
  expect ranked(board, 0, clip) == "1"
}

test "names that lowering or folding would change are found too" {
  clip = each("Straße", "STRAẞE", "İstanbul", "ΟΔΟΣ", "ØRESUND", "Москва")
  board = Board.new([Correction { identifier: "", file: "" }], [sample_event(1, "A", clip, none)])
  expect ranked(board, 0, clip) == "1"
}

test "a circled take, or a name by a comma or a bracket, is a whole word" {
  takes = ["12-31 Mara", "12-3* Mara", "123-1 Mara"]
  expect ranked(board_of("x", takes.map(clip => (Text("A001C007"), Text(clip)))), 0, "12-3")
    == "2 1 3"

  names = ["12-1 Tomato insert", "12-3 Mara, Tom, Ann", "12-2 (Tom) close"]
  listed = ranked(board_of("x", names.map(clip => (Text("A001C007"), Text(clip)))), 0, "tom")
  expect listed is "2 3 1" | "3 2 1"
}

// Returns every character of a Unicode category.
fn characters_in(category: Str) -> List<Char> {
  ranges = unicode.category_ranges(category) else panic("there's no such category")
  var characters = List<Char>()
  for at in 0..ranges.size by 2 {
    for code in ranges[at]..=ranges[at + 1] {
      characters.push(Char.of(u32(code)) else panic("that isn't a character"))
    }
  }

  characters
}

test "every punctuation mark and symbol ends a word, and the same events match" {
  for mark in characters_in(each("P", "S")) {
    board = board_of("x", [("A", "atom"), ("A", "tomb"), ("A", "a{mark}tom{mark}b"), ("A", "to")])
    expect ranked(board, 0, "tom") == "3 2 1"
  }
}

test "a star that's typed still has to be in the name" {
  board = board_of("x", [("A", "12-3"), ("A", "12-31*"), ("A", "12-3*")])
  expect ranked(board, 0, "12-3*") == "3 2"
}

test "a letter, a digit or an accent doesn't end a word" {
  board = board_of("x", [("A", "tom{each("é", "ж", "7", "\u{301}a")}"), ("A", "a tom")])
  expect ranked(board, 0, "tom") == "2 1"
}
