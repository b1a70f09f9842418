// What the screen shows, and what each key does.
import extra/term_ui as ui
import extra/tui { Style }
import ./app { App }
import ./tables

// This runs again after every key or timer, so change the state only inside a handler, such as
// `if ui.is_pressed(…)` or `if ui.every(…)`.
pub fn show(edit app: App) {
  tab_bar(app)
  match app.tab {
    :grades => grades_tab(edit app)
    :events => events_tab(edit app)
  }

  if ui.is_pressed(:char('n'), help: "next unmatched") { app.select_next_unmatched() }
  if ui.is_pressed(:tab) or ui.is_pressed(:left) or ui.is_pressed(:right) { app.switch_tab() }
  if ui.is_pressed(:char('q'), help: "quit") { ui.quit() }
  ui.key_help()
}

fn tab_bar(app: App) {
  board = app.board()
  ui.row(gap: 3, padding: (1, 0), () => {
    tab_title("Grades", board.unmatched_grades().size, board.grades.size(), app.tab is :grades)
    tab_title("Events", board.unmatched_events().size, board.events.size(), app.tab is :events)
    ui.spacer()
    ui.label("Tab switches", style: Style { dim: true })
  })
}

fn tab_title(name: Str, unmatched: Size, total: Size, is_current: Bool) {
  style = if is_current { Style { color: :cyan, bold: true } } else { Style { dim: true } }
  ui.label("{name}: {unmatched} of {total} unmatched", style: style)
}

fn grades_tab(edit app: App) {
  ui.panel("Grades", () => {
    app.grade_row = tables.grade_table(app.board(), app.grade_row)
    grade = app.selected_grade() else return
    ui.separator()
    tables.grade_details(app.board().grades.at(grade))
  })
}

fn events_tab(edit app: App) {
  ui.panel("Events", () => {
    app.event_row = tables.event_table(app.board(), app.event_row)
    event = app.selected_event() else return
    ui.separator()
    tables.event_details(app.board().events.at(event))
  })
}
