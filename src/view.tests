// A Session runs the view with no terminal.
import ./samples { sample_board }

const down = "\x1b[B"

type Screen { app: App, session: ui.Session }

fn Screen.new() -> Screen {
  Screen { app: App.new(sample_board()), session: ui.Session.new((80, 24)) }
}

fn Screen.frame(edit self) -> tui.Frame {
  @session.render((edit provider) => with ui.View = edit provider { show(edit @app) })
}

// Returns the text on the screen after these keys are typed.
fn Screen.press(edit self, keys: Str) -> Text {
  @session.send_keys(keys, uses_alt: false)
  @frame().text()
}

fn Screen.selection(edit self) -> Text { ui.highlighted_text(@frame()).words().list().join(" ") }

test "the grades are listed, with the values of the selected one" {
  var screen = Screen.new()
  text = screen.press(down)
  expect text.contains("Grades: 3 of 3 unmatched") and text.contains("look_7")
  expect text.contains("STREET, from day1.ccc") and text.contains("(0.8 0.9 1.1)(0 0 0)(1 1 1)")
  expect screen.selection() == "STREET unmatched"
}

test "Tab shows the events, and goes back" {
  var screen = Screen.new()
  expect screen.press("\t{down}").contains("Record 10:00:02:00 to 10:00:03:00")
  expect screen.selection() == "002 A001C007 Kitchen_close 12 unmatched"
  _ = screen.press("\t")
  expect screen.selection() == "a001c0 unmatched"
}

test "n goes round the unmatched rows" {
  var board = sample_board()
  board.pair(board.grade_order[1], board.event_order[1])
  var screen = Screen { ..Screen.new(), app: App.new(board) }
  _ = screen.press("n\tn")
  expect (screen.app.grade_row, screen.app.event_row) == (2, 2)
  _ = screen.press("nn\tn")
  expect (screen.app.grade_row, screen.app.event_row) == (0, 0)
}
