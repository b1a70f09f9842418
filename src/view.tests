// A Session runs the view with no terminal.
import random
import ./board { Board }
import ./cdl { Correction }
import ./samples {
  Step, board_after, one_take, pairings, sample_board, sample_corrections, sample_event,
}

const escape = "\x1b"
const up = "\x1b[A"
const down = "\x1b[B"
const page_down = "\x1b[6~"

type Rows = Int where 0 <= it <= 40
type Screen { app: App, session: ui.Session }

fn Screen.new() -> Screen {
  Screen { app: App.new(sample_board()), session: ui.Session.new((80, 24)) }
}

fn Screen.frame(edit self) -> tui.Frame {
  @session.render((edit provider) => with ui.View = edit provider { show(edit @app) })
}

// Returns the text on the screen after these keys are typed.
fn Screen.press(edit self, keys: Str) -> Text {
  @session.send_keys(keys, uses_alt: false)
  @frame().text()
}

fn Screen.selection(edit self) -> Text { ui.highlighted_text(@frame()).words().list().join(" ") }

fn pairings_after(keys: Str) -> Text {
  var screen = Screen.new()
  _ = screen.press(keys)
  pairings(screen.app.board())
}

test "the grades are listed, with the values of the selected one" {
  var screen = Screen.new()
  text = screen.press(down)
  expect text.contains("Grades: 3 of 3 unmatched") and text.contains("look_7")
  expect text.contains("STREET, from day1.ccc") and text.contains("(0.8 0.9 1.1)(0 0 0)(1 1 1)")
  expect screen.selection() == "STREET unmatched"
}

test "a grade with six decimal places shows its saturation on 80 columns" {
  values = "1.000000 1.000000 1.000000"
  correction = Correction {
    identifier: "a",
    file: "a.cc",
    slope: values,
    offset: values,
    power: values,
    saturation: "0.950000",
  }

  var screen = Screen { ..Screen.new(), app: App.new(Board.new([correction], [])) }
  expect screen.press("").contains("0.950000")
}

type Columns = Int where 50 <= it <= 120
type NameSize = Int where 1 <= it <= 100
type Places = Int where 1 <= it <= 16

// Returns the text without the spaces and borders that wrapping may have put in it.
fn unwrapped(text: Str) -> Text { text.replace("│", "").words().list().join("") }

test "all that tells the selected grade or event from another is shown" (
  columns: Columns,
  name_size: NameSize,
  places: Places,
) {
  (name, zeros) = ("n".repeat(name_size), "0".repeat(places))
  values = List.filled_by(3, at => "0.{zeros}{at}").join(" ")
  correction = Correction {
    identifier: "{name}1",
    file: "a.cc",
    slope: values,
    offset: values,
    power: values,
    saturation: "0.{zeros}9",
  }

  event = sample_event(1, "A001C003_270107_R1AB", "{name}2", none)
  var screen = Screen {
    app: App.new(Board.new([correction], [event])),
    session: ui.Session.new((columns, 24)),
  }

  grade_text = unwrapped(screen.press(""))
  expect correction.key().all(part => grade_text.contains(unwrapped(part)))
  event_text = unwrapped(screen.press(each("\t", "\r")))
  expect event.key().all(part => event_text.contains(part))
}

test "Tab shows the events, and goes back" {
  var screen = Screen.new()
  expect screen.press("\t{down}").contains("Record 10:00:02:00 to 10:00:03:00")
  expect screen.selection() == "002 A001C007 Kitchen_close 12 unmatched"
  _ = screen.press("\t")
  expect screen.selection() == "a001c0 unmatched"
}

test "n goes round the unmatched rows" {
  var board = sample_board()
  board.pair(board.grade_order[1], board.event_order[1])
  var screen = Screen { ..Screen.new(), app: App.new(board) }
  _ = screen.press("n\tn")
  expect (screen.app.grade_row, screen.app.event_row) == (2, 2)
  _ = screen.press("nn\tn")
  expect (screen.app.grade_row, screen.app.event_row) == (0, 0)
}

test "typing narrows the events, and Enter pairs the best and moves on" {
  var screen = Screen.new()
  text = screen.press("\rCLOSE")
  expect text.contains("Kitchen_close") and not text.contains("Kitchen_wide")
  expect screen.press("\r").contains("Paired a001c0 with event 002.")
  expect pairings(screen.app.board()) == "-0--" and screen.selection() == "STREET unmatched"
}

test "the matched characters are highlighted" {
  var screen = Screen.new()
  _ = screen.press("\rb002 night")
  runs = screen.frame().runs().flat_map(row => row)
  expect runs.filter(run => run.style.underline and run.style.color is :green).map(run => run.text)
    == ["B002", "night"]
}

test "the arrows choose another match, until more is typed" {
  expect pairings_after("\rkit{down}\r") == "-0--"
  expect pairings_after("\rkit{down}c\r") == "0---"
}

test "letters that are commands elsewhere are only text in the picker" {
  var screen = Screen.new()
  expect screen.press("\rqudsxftn\r").contains("No event matches.")
  expect not screen.session.has_quit() and screen.app.history.revision == 0
}

expect pairings_after("\rkit{escape}{down}\r\r") == "--1-"

test "it says so when a grade leaves its event for another" {
  var screen = Screen.new()
  expect screen.press("\rwide\r{up}\rclose\r").contains("Moved a001c0 from event 001 to event 002.")
  expect pairings(screen.app.board()) == "-0--"
}

test "it asks before replacing another grade" {
  var screen = Screen.new()
  expect screen.press("\rwide\r\rwide\r").contains("Replace a001c0 with STREET on event 001?")
  expect pairings_after("\rwide\r\rwide\r{each("n", escape, "\r")}") == "0---"
  expect pairings_after("\rwide\r\rwide\ry") == "1---"
}

test "it asks before replacing a grade, even if one of the two is shared" {
  expect pairings_after("s\rf{down}\rwide\r") == "00--"
  expect pairings_after("s\rf{down}\rwide\ry") == "10--"
  expect pairings_after("\rwide\rskit\r\rwide\r") == "0---"
  expect pairings_after("\rwide\rskit\r\rwide\ry") == "1---"
}

test "it doesn't ask or speak of a move when no event loses its grade" {
  var screen = Screen.new()
  expect screen.press("\rwide\r{up}\rwide\r").contains("Paired a001c0 with event 001.")
  expect screen.press("{up}s\rclose\r").contains("Paired a001c0 with event 002.")
}

test "u undoes a change, and says which" {
  var screen = Screen.new()
  expect screen.press("\rwide\r\rwide\ryu").contains("Undone: Paired STREET with event 001.")
  expect pairings(screen.app.board()) == "0---"
  expect screen.press("uu").contains("nothing to undo")
  expect not screen.press(down).contains("nothing to undo")
}

test "a paired grade is shared across its event's scene, and f fills that" {
  var screen = Screen.new()
  expect screen.press("\rwide\r{up}f").contains("Press s to share it.")
  expect screen.press("s").contains("Shared a001c0 across scene 12.")
  expect pairings(screen.app.board()) == "0---"
  _ = screen.press("f")
  expect pairings(screen.app.board()) == "00--" and screen.selection() == "a001c0 scene 12 2 events"
  expect screen.press("f").contains("Every event in scene 12 has a grade already.")
}

test "an unpaired grade's scene is picked, and then only that scene is offered" {
  var screen = Screen.new()
  expect screen.press("saerial\r").contains("The edit list gives no scene for event 004.")
  text = screen.press("{escape}skit\r\r")
  expect text.contains("Kitchen_close") and not text.contains("Street_night")
  _ = screen.press("\r\r\r")
  expect pairings(screen.app.board()) == "00--"
}

test "a grade stays shared until it's on one event at most" {
  var screen = Screen.new()
  expect screen.press("s\rfs").contains("It's on several events.")
  expect screen.press("\tx\ts").contains("Stopped sharing a001c0.")
  expect pairings(screen.app.board()) == "-0--"
}

expect pairings_after("s\rfx") == "----"

fn Screen.of_take(scenes: [Text?; 4]) -> Screen {
  Screen { ..Screen.new(), app: App.new(Board.new(sample_corrections(), one_take(scenes))) }
}

// Returns the last line of the screen after these keys are typed.
fn Screen.key_line(edit self, keys: Str) -> Text {
  (@press(keys).lines().last() else panic("the screen is empty")).trim()
}

test "the line of keys has t for a paired grade, and all of it fits on 80 columns" {
  var screen = Screen.of_take(["12", "12", "12", "12"])
  expect screen.key_line("") == "enter pair  s share  d remove  n next  u undo  q quit"
  expect screen.key_line("\r\r{up}")
    == "enter pair  s share  t add  x unpair  d remove  n next  u undo  q quit"
  expect screen.key_line("t")
    == "enter pair  s unshare  f fill  t add  x unpair  d remove  n next  u undo  q quit"
}

test "t says what it left out for being in another scene, or in none" {
  var screen = Screen.of_take(["12", "14", "12", none])
  expect screen.press("\r\r{up}t")
    .contains("Attached a001c0 to 1 more event. Left out 2 outside its scene.")
  expect screen.press("t").contains("There's no event to add in its scene")
  expect pairings(screen.app.board()) == "0-0-" and screen.selection() == "a001c0 scene 12 2 events"
  expect screen.press("u").contains("Undone: Attached a001c0 to 1 more event.")
}

test "t can't share a grade whose event has no scene" {
  var screen = Screen.of_take([none, none, "12", "12"])
  expect screen.press("\r\r{up}t").contains("The edit list gives no scene for its event")
  expect pairings(screen.app.board()) == "0---" and screen.app.history.revision == 1
}

test "t does nothing in the list of events, or while a question is open" {
  var screen = Screen.of_take(["12", "12", "12", "12"])
  expect not screen.press("\r\r{up}{each("\t", "d")}t").contains("t add")
  expect screen.app.notice is none and screen.app.history.revision == 1
}

test "a removal asks first, takes its pairings with it and can be undone" {
  expect pairings_after("s\rfdn") == "00--"
  expect pairings_after("s\rfdy") == "----"
  expect pairings_after("s\rf\tdy") == "0--"
  expect pairings_after("s\rfdy\tdyuu") == "00--"
}

fn Screen.after(steps: [Step]) -> Screen {
  Screen { ..Screen.new(), app: App.new(board_after(steps)) }
}

// Each grade's row has to show its pairing, and d has to remove that grade.
fn expect_grade_rows(steps: [Step]) {
  board = board_after(steps)
  for row, id in board.grade_order {
    grade = board.grades.at(id)
    mark = grade.shared_scene.map(scene => " scene {scene}") else ""
    events = board.event_order
      .filter(event => board.grade_of(event) == id)
      .map(event => board.events.at(event))
    paired_with = match events {
      [] => "unmatched"
      [only] => "{only.number} {only.reel} {only.clip}"
      else => "{events.size} events"
    }

    var screen = Screen.after(steps)
    _ = screen.press(down.repeat(row))
    expect screen.selection() == "{grade.correction.identifier}{mark} {paired_with}"
    _ = screen.press("dy")
    expect screen.app.board().removed_grades == board.removed_grades + [grade]
  }
}

// Each event's row has to show its grade, and d has to remove that event.
fn expect_event_rows(steps: [Step]) {
  board = board_after(steps)
  for row, id in board.event_order {
    event = board.events.at(id)
    scene = event.scene.map(name => " {name}") else ""
    grade = board.grade_of(id).map(found => copy board.grades.at(found).correction.identifier)
      else "unmatched"

    var screen = Screen.after(steps)
    _ = screen.press("\t" + down.repeat(row))
    expect screen.selection() == "{event.number} {event.reel} {event.clip}{scene} {grade}"
    _ = screen.press("dy")
    expect screen.app.board().removed_events == board.removed_events + [event]
  }
}

test "a row shows what a key would act on" (steps: List<Step>) {
  expect_grade_rows(steps)
  expect_event_rows(steps)
}

test "rows stay right after a removal has reordered the board's maps" {
  steps: List<Step> = [
    :remove_grade(0),
    :remove_event(0),
    :pair(1, 1),
    :share(2, :street),
    :pair(2, 2),
  ]
  expect_grade_rows(steps)
  expect_event_rows(steps)
}

test "the counts leave out what's paired or removed" {
  var screen =
    Screen.after([:share(0, :kitchen), :fill_scene(0), :remove_grade(1), :remove_event(3)])
  text = screen.press("")
  expect text.contains("Grades: 1 of 2 unmatched") and text.contains("Events: 1 of 3 unmatched")
}

test "the picker can reach the end of a long cut" {
  events = List.filled_by(300, at => sample_event(at, "A001", "Kitchen", none))
  var screen = Screen { ..Screen.new(), app: App.new(Board.new(sample_corrections(), events)) }
  expect screen.press("\r{page_down.repeat(30)}\r").contains("Paired a001c0 with event 299.")
}

// Enter and y are frequent so that most runs of keys get something done.
const commands: List<Text> = [
  "\r",
  "\r",
  "\r",
  "y",
  "y",
  "n",
  "s",
  "f",
  "t",
  "x",
  "d",
  "\t",
  up,
  down,
  down,
  escape,
]

test "a key changes only the selected row's pairings, and only y replaces or removes" (seed: Int) {
  var screen = each(Screen.new(), Screen.of_take(["12", "12", "12", "14"])), rng = random.new(seed)
  _ = screen.frame()
  for _ in 0..40 {
    (app, key) = (copy screen.app, commands[rng.below(commands.size)])
    _ = screen.press(key)
    (before, after) = (app.board(), screen.app.board())
    is_confirmed = key == "y" and app.question is not none
    expect is_confirmed
      or (after.grade_order, after.event_order) == (before.grade_order, before.event_order)
    for event in before.event_order {
      (was, now) = (before.grade_of(event), after.grade_of(event))
      if was == now { continue }
      expect is_confirmed or was is none or now is none
      expect match app.tab {
        :grades => now == app.selected_grade() or was == app.selected_grade()
        :events => event == app.selected_event() and now is none
      }
    }
  }
}

test "the screen still works with everything removed" {
  var screen = Screen.new()
  expect screen.press("\tdydydydy\t\r\r").contains("No event matches.")
  expect screen.press("{escape}dydydy\rsftxdn").contains("Grades: 0 of 0 unmatched")
}

test "no run of keys or clicks breaks the screen, and undo takes it all back" (
  choices: List<u8>,
  columns: u8,
  rows: Rows,
) {
  var screen = Screen.new()
  screen.session.resize((columns, rows))
  _ = screen.frame()
  for choice in choices.first_items(60) {
    events = screen.session.active_events()
    screen.session.send_event(events[choice % events.size])
    _ = screen.frame()
  }

  while screen.app.history.undo() is not none {}
  expect pairings(screen.app.board()) == "----" and screen.app.board().grades.size() == 3
}
