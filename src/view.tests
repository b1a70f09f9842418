// A Session runs the view with no terminal.
import ./samples { pairings, sample_board }

const escape = "\x1b"
const down = "\x1b[B"

type Screen { app: App, session: ui.Session }

fn Screen.new() -> Screen {
  Screen { app: App.new(sample_board()), session: ui.Session.new((80, 24)) }
}

fn Screen.frame(edit self) -> tui.Frame {
  @session.render((edit provider) => with ui.View = edit provider { show(edit @app) })
}

// Returns the text on the screen after these keys are typed.
fn Screen.press(edit self, keys: Str) -> Text {
  @session.send_keys(keys, uses_alt: false)
  @frame().text()
}

fn Screen.selection(edit self) -> Text { ui.highlighted_text(@frame()).words().list().join(" ") }

fn pairings_after(keys: Str) -> Text {
  var screen = Screen.new()
  _ = screen.press(keys)
  pairings(screen.app.board())
}

test "the grades are listed, with the values of the selected one" {
  var screen = Screen.new()
  text = screen.press(down)
  expect text.contains("Grades: 3 of 3 unmatched") and text.contains("look_7")
  expect text.contains("STREET, from day1.ccc") and text.contains("(0.8 0.9 1.1)(0 0 0)(1 1 1)")
  expect screen.selection() == "STREET unmatched"
}

test "Tab shows the events, and goes back" {
  var screen = Screen.new()
  expect screen.press("\t{down}").contains("Record 10:00:02:00 to 10:00:03:00")
  expect screen.selection() == "002 A001C007 Kitchen_close 12 unmatched"
  _ = screen.press("\t")
  expect screen.selection() == "a001c0 unmatched"
}

test "n goes round the unmatched rows" {
  var board = sample_board()
  board.pair(board.grade_order[1], board.event_order[1])
  var screen = Screen { ..Screen.new(), app: App.new(board) }
  _ = screen.press("n\tn")
  expect (screen.app.grade_row, screen.app.event_row) == (2, 2)
  _ = screen.press("nn\tn")
  expect (screen.app.grade_row, screen.app.event_row) == (0, 0)
}

test "typing narrows the events, and Enter pairs the best and moves on" {
  var screen = Screen.new()
  text = screen.press("\rCLOSE")
  expect text.contains("Kitchen_close") and not text.contains("Kitchen_wide")
  expect screen.press("\r").contains("Paired a001c0 with event 002.")
  expect pairings(screen.app.board()) == "-0--" and screen.selection() == "STREET unmatched"
}

test "the matched characters are highlighted" {
  var screen = Screen.new()
  _ = screen.press("\rb002 night")
  runs = screen.frame().runs().flat_map(row => row)
  expect runs.filter(run => run.style.underline and run.style.color is :green).map(run => run.text)
    == ["B002", "night"]
}

test "the arrows choose another match, until more is typed" {
  expect pairings_after("\rkit{down}\r") == "-0--"
  expect pairings_after("\rkit{down}c\r") == "0---"
}

test "letters that are commands elsewhere are only text in the picker" {
  var screen = Screen.new()
  expect screen.press("\rqudsxan\r").contains("No event matches.")
  expect not screen.session.has_quit() and screen.app.history.revision == 0
}

expect pairings_after("\rkit{escape}{down}\r\r") == "--1-"

test "it asks before replacing another grade" {
  var screen = Screen.new()
  expect screen.press("\rwide\r\rwide\r").contains("Replace a001c0 with STREET on event 001?")
  expect pairings_after("\rwide\r\rwide\r{each("n", escape, "\r")}") == "0---"
  expect pairings_after("\rwide\r\rwide\ry") == "1---"
}

test "u undoes a change, and says which" {
  var screen = Screen.new()
  expect screen.press("\rwide\r\rwide\ryu").contains("Undone: Paired STREET with event 001.")
  expect pairings(screen.app.board()) == "0---"
  expect screen.press("uu").contains("nothing to undo")
  expect not screen.press(down).contains("nothing to undo")
}
