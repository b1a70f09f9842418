// A Session runs the view with no terminal.
import ./samples { pairings, sample_board }

const escape = "\x1b"
const up = "\x1b[A"
const down = "\x1b[B"

type Rows = Int where 0 <= it <= 40
type Screen { app: App, session: ui.Session }

fn Screen.new() -> Screen {
  Screen { app: App.new(sample_board()), session: ui.Session.new((80, 24)) }
}

fn Screen.frame(edit self) -> tui.Frame {
  @session.render((edit provider) => with ui.View = edit provider { show(edit @app) })
}

// Returns the text on the screen after these keys are typed.
fn Screen.press(edit self, keys: Str) -> Text {
  @session.send_keys(keys, uses_alt: false)
  @frame().text()
}

fn Screen.selection(edit self) -> Text { ui.highlighted_text(@frame()).words().list().join(" ") }

fn pairings_after(keys: Str) -> Text {
  var screen = Screen.new()
  _ = screen.press(keys)
  pairings(screen.app.board())
}

test "the grades are listed, with the values of the selected one" {
  var screen = Screen.new()
  text = screen.press(down)
  expect text.contains("Grades: 3 of 3 unmatched") and text.contains("look_7")
  expect text.contains("STREET, from day1.ccc") and text.contains("(0.8 0.9 1.1)(0 0 0)(1 1 1)")
  expect screen.selection() == "STREET unmatched"
}

test "Tab shows the events, and goes back" {
  var screen = Screen.new()
  expect screen.press("\t{down}").contains("Record 10:00:02:00 to 10:00:03:00")
  expect screen.selection() == "002 A001C007 Kitchen_close 12 unmatched"
  _ = screen.press("\t")
  expect screen.selection() == "a001c0 unmatched"
}

test "n goes round the unmatched rows" {
  var board = sample_board()
  board.pair(board.grade_order[1], board.event_order[1])
  var screen = Screen { ..Screen.new(), app: App.new(board) }
  _ = screen.press("n\tn")
  expect (screen.app.grade_row, screen.app.event_row) == (2, 2)
  _ = screen.press("nn\tn")
  expect (screen.app.grade_row, screen.app.event_row) == (0, 0)
}

test "typing narrows the events, and Enter pairs the best and moves on" {
  var screen = Screen.new()
  text = screen.press("\rCLOSE")
  expect text.contains("Kitchen_close") and not text.contains("Kitchen_wide")
  expect screen.press("\r").contains("Paired a001c0 with event 002.")
  expect pairings(screen.app.board()) == "-0--" and screen.selection() == "STREET unmatched"
}

test "the matched characters are highlighted" {
  var screen = Screen.new()
  _ = screen.press("\rb002 night")
  runs = screen.frame().runs().flat_map(row => row)
  expect runs.filter(run => run.style.underline and run.style.color is :green).map(run => run.text)
    == ["B002", "night"]
}

test "the arrows choose another match, until more is typed" {
  expect pairings_after("\rkit{down}\r") == "-0--"
  expect pairings_after("\rkit{down}c\r") == "0---"
}

test "letters that are commands elsewhere are only text in the picker" {
  var screen = Screen.new()
  expect screen.press("\rqudsxfn\r").contains("No event matches.")
  expect not screen.session.has_quit() and screen.app.history.revision == 0
}

expect pairings_after("\rkit{escape}{down}\r\r") == "--1-"

test "it says so when a grade leaves its event for another" {
  var screen = Screen.new()
  expect screen.press("\rwide\r{up}\rclose\r").contains("Moved a001c0 from event 001 to event 002.")
  expect pairings(screen.app.board()) == "-0--"
}

test "it asks before replacing another grade" {
  var screen = Screen.new()
  expect screen.press("\rwide\r\rwide\r").contains("Replace a001c0 with STREET on event 001?")
  expect pairings_after("\rwide\r\rwide\r{each("n", escape, "\r")}") == "0---"
  expect pairings_after("\rwide\r\rwide\ry") == "1---"
}

test "u undoes a change, and says which" {
  var screen = Screen.new()
  expect screen.press("\rwide\r\rwide\ryu").contains("Undone: Paired STREET with event 001.")
  expect pairings(screen.app.board()) == "0---"
  expect screen.press("uu").contains("nothing to undo")
  expect not screen.press(down).contains("nothing to undo")
}

test "a paired grade is shared across its event's scene, and f fills that" {
  var screen = Screen.new()
  expect screen.press("\rwide\r{up}f").contains("Press s to share it.")
  expect screen.press("s").contains("Shared a001c0 across scene 12.")
  expect pairings(screen.app.board()) == "0---"
  _ = screen.press("f")
  expect pairings(screen.app.board()) == "00--" and screen.selection() == "a001c0 scene 12 2 events"
  expect screen.press("f").contains("Every event in scene 12 has a grade already.")
}

test "an unpaired grade's scene is picked, and then only that scene is offered" {
  var screen = Screen.new()
  expect screen.press("saerial\r").contains("The edit list gives no scene for event 004.")
  text = screen.press("{escape}skit\r\r")
  expect text.contains("Kitchen_close") and not text.contains("Street_night")
  _ = screen.press("\r\r\r")
  expect pairings(screen.app.board()) == "00--"
}

test "a grade stays shared until it's on one event at most" {
  var screen = Screen.new()
  expect screen.press("s\rfs").contains("It's on several events.")
  expect screen.press("\tx\ts").contains("Stopped sharing a001c0.")
  expect pairings(screen.app.board()) == "-0--"
}

expect pairings_after("s\rfx") == "----"

test "a removal asks first, takes its pairings with it and can be undone" {
  expect pairings_after("s\rfdn") == "00--"
  expect pairings_after("s\rfdy") == "----"
  expect pairings_after("s\rf\tdy") == "0--"
  expect pairings_after("s\rfdy\tdyuu") == "00--"
}

test "the screen still works with everything removed" {
  var screen = Screen.new()
  expect screen.press("\tdydydydy\t\r\r").contains("No event matches.")
  expect screen.press("{escape}dydydy\rsfxdn").contains("Grades: 0 of 0 unmatched")
}

test "no run of keys or clicks breaks the screen, and undo takes it all back" (
  choices: List<u8>,
  columns: u8,
  rows: Rows,
) {
  var screen = Screen.new()
  screen.session.resize((columns, rows))
  _ = screen.frame()
  for choice in choices.first_items(60) {
    events = screen.session.active_events()
    screen.session.send_event(events[choice % events.size])
    _ = screen.frame()
  }

  while screen.app.history.undo() is not none {}
  expect pairings(screen.app.board()) == "----" and screen.app.board().grades.size() == 3
}
