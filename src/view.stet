// What the screen shows, and what each key does.
import idmap { Id }
import extra/term_ui as ui
import extra/tui { Style }
import ./app { App, Notice }
import ./board { Grade }
import ./tables

const error_style = Style { color: :red, bold: true }

// This runs again after every key or timer, so change the state only inside a handler, such as
// `if ui.is_pressed(…)` or `if ui.every(…)`.
pub fn show(edit app: App) {
  // A notice stays until the next key.
  ui.intercept_keys(_ => {
    app.notice = none
    false
  })

  tab_bar(app)
  if app.picker is none { lists(edit app) } else { picker_panel(edit app) }
  if app.save_error is some(reason) { ui.text("Not saved: {reason}", style: error_style) }
  notice_line(app.notice)
  if app.question is some(question) {
    ui.label("")
    question_dialog(edit app, question.text)
  } else if app.picker is none {
    ui.key_help()
  } else {
    // `key_help` leaves out the keys that the input and the table handle themselves.
    ui.label("up/down move  enter choose  escape cancel", style: Style { dim: true })
  }
}

fn lists(edit app: App) {
  match app.tab {
    :grades => grades_tab(edit app)
    :events => events_tab(edit app)
  }

  if ui.is_pressed(:char('n'), help: "next") { app.select_next_unmatched() }
  if ui.is_pressed(:char('u'), help: "undo") { app.undo() }
  if ui.is_pressed(:char('q'), help: "quit") { ui.quit() }
  if ui.is_pressed(:tab) or ui.is_pressed(:left) or ui.is_pressed(:right) { app.switch_tab() }
}

fn tab_bar(app: App) {
  board = app.board()
  ui.row(gap: 3, padding: (1, 0), () => {
    tab_title("Grades", board.unmatched_grades().size, board.grades.size(), app.tab is :grades)
    tab_title("Events", board.unmatched_events().size, board.events.size(), app.tab is :events)
    ui.spacer()
    if app.picker is none { ui.label("Tab switches", style: Style { dim: true }) }
  })
}

fn tab_title(name: Str, unmatched: Size, total: Size, is_current: Bool) {
  style = if is_current { Style { color: :cyan, bold: true } } else { Style { dim: true } }
  ui.label("{name}: {unmatched} of {total} unmatched", style: style)
}

fn grades_tab(edit app: App) {
  ui.panel("Grades", () => {
    app.grade_row = tables.grade_table(app.board(), app.grade_row)
    grade = app.selected_grade() else return
    ui.separator()
    tables.grade_details(app.board().grades.at(grade))
    grade_keys(edit app, grade)
  })
}

fn grade_keys(edit app: App, grade: Id<Grade>) {
  is_shared = app.board().grades.at(grade).shared_scene is not none
  is_paired = not app.board().events_of(grade).is_empty()
  if ui.is_pressed(:enter, help: "pair") { app.open_picker(:pair, grade) }
  if ui.is_pressed(:char('s'), help: if is_shared { "unshare" } else { "share" }) {
    app.toggle_sharing(grade)
  }

  if ui.is_pressed(:char('f'), help: if is_shared { "fill" } else { "" }) { app.fill_scene(grade) }

  // With "take" as its help, a shared grade's keys would need 81 columns.
  if ui.is_pressed(:char('t'), help: if is_paired { "add" } else { "" }) {
    app.make(:fill_takes(grade))
  }

  if is_paired and ui.is_pressed(:char('x'), help: "unpair") { app.make(:unpair_grade(grade)) }
  if ui.is_pressed(:char('d'), help: "remove") { app.ask_to_remove_grade(grade) }
}

fn events_tab(edit app: App) {
  ui.panel("Events", () => {
    app.event_row = tables.event_table(app.board(), app.event_row)
    event = app.selected_event() else return
    ui.separator()
    tables.event_details(app.board().events.at(event))

    is_paired = app.board().grade_of(event) is not none
    if is_paired and ui.is_pressed(:char('x'), help: "unpair") { app.make(:unpair_event(event)) }
    if ui.is_pressed(:char('d'), help: "remove") { app.ask_to_remove_event(event) }
  })
}

fn picker_panel(edit app: App) {
  picker = app.picker else return
  board = app.history.board
  grade = board.grades.at(picker.grade)
  title = match picker.purpose {
    :pair => "Pair {grade.correction.identifier} with"
    :share => "Share {grade.correction.identifier} across the scene of"
  }

  ui.panel(title, () => {
    var typed = copy picker.typed
    is_chosen = ui.text_input("search", edit typed, placeholder: "Type part of a clip or reel name")
    ui.separator()
    row = tables.match_table(board, picker)
    if edit app.picker is some(open) { open.row = row }

    ui.separator()
    if picker.matches.get(row) is some(event) {
      tables.event_details(board.events.at(event))
    } else {
      ui.label("No event matches.")
    }

    app.search(typed)
    if is_chosen { app.choose() }
    if ui.is_pressed(:escape) { app.picker = none }
  })
}

fn notice_line(notice: Notice?) {
  match notice {
    some(:done(text)) => ui.label(text, style: Style { color: :green })
    some(:refused(text)) => ui.label(text, style: error_style)
    none => ui.label("")
  }
}

fn question_dialog(edit app: App, text: Str) {
  ui.dialog("question", "Are you sure?", gap: 1, () => {
    ui.text(text)
    if ui.is_pressed(:char('y'), help: "yes") { app.answer(true) }
    if ui.is_pressed(:char('n'), help: "no") or ui.is_pressed(:escape) { app.answer(false) }
    ui.key_help()
  })
}
