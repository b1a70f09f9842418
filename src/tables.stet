// Draws the tables of grades and events, and the details of one row.
import idmap { Id }
import extra/term_ui as ui
import extra/tui { Style }
import ./app { Picker }
import ./board { Board, Grade }
import ./event { Event }
import ./ranking

const unmatched_style = Style { color: :yellow }
const match_style = Style { color: :green, bold: true, underline: true }
const muted = Style { dim: true }

const grade_columns = [
  ui.TableColumn { title: "Grade", width: :weighted(2) },
  ui.TableColumn { title: "Shared", width: :fixed(11) },
  ui.TableColumn { title: "Paired with", width: :weighted(3) },
]

const event_columns = [
  ui.TableColumn { title: "Event", width: :fit },
  ui.TableColumn { title: "Reel", width: :weighted(2) },
  ui.TableColumn { title: "Clip", width: :weighted(3) },
  ui.TableColumn { title: "Scene", width: :at_most(10) },
  ui.TableColumn { title: "Grade", width: :weighted(2) },
]

// Each table takes the selected row, and returns it after any key that moved it.
pub fn grade_table(board: Board, selected: Size) -> Size {
  ui.table_list("grades", grade_columns, board.grade_order.size, selected, (row, column) => {
    id = board.grade_order[row]
    grade = board.grades.at(id)
    match column {
      0 => ui.label(grade.correction.identifier)
      1 => ui.label(if grade.shared_scene is some(scene) { "scene {scene}" } else { "" })
      else => match board.events_of(id) {
        [] => ui.label("unmatched", style: unmatched_style)
        [only] => ui.label(event_title(board.events.at(only)))
        else => ui.label("{board.events_of(id).size} events")
      }
    }
  })
}

pub fn event_table(board: Board, selected: Size) -> Size {
  ui.table_list("events", event_columns, board.event_order.size, selected, (row, column) => {
    event_cell(board, board.event_order[row], column)
  })
}

// The focus stays on the picker's input, and the table takes the keys that it leaves.
pub fn match_table(board: Board, picker: Picker) -> Size {
  count = picker.matches.size
  ui.table_list("matches", event_columns, count, picker.row, takes_focus: false, (row, column) => {
    id = picker.matches[row]
    if column is not (1 | 2) { return event_cell(board, id, column) }

    event = board.events.at(id)
    found = ranking.highlights(board.grades.at(picker.grade), picker.typed, event)
    if column == 1 {
      highlighted(event.reel, found.reel)
    } else {
      highlighted(event.clip, found.clip)
    }
  })
}

fn highlighted(text: Str, offsets: [Size]) {
  ranges = offsets.map(start => tui.StyledRange { start, end: start + 1, style: match_style })
  ui.styled_text(tui.styled_runs(text, ranges), wraps: false)
}

fn event_cell(board: Board, id: Id<Event>, column: Size) {
  event = board.events.at(id)
  match column {
    0 => ui.label(event.number)
    1 => ui.label(event.reel)
    2 => ui.label(event.clip)
    3 => ui.label(event.scene else "")
    else => if board.grade_of(id) is some(grade) {
      ui.label(board.grades.at(grade).correction.identifier)
    } else {
      ui.label("unmatched", style: unmatched_style)
    }
  }
}

fn event_title(event: Event) -> Text { "{event.number} {event.reel} {event.clip}".trim() }

// The details tell apart grades or events that have the same names, so they wrap and aren't cut
// off.
pub fn grade_details(grade: Grade) {
  correction = grade.correction
  ui.text("{correction.identifier}, from {correction.file}", style: muted)
  ui.text("SOP {correction.sop()}  SAT {correction.saturation}", style: muted)
}

pub fn event_details(event: Event) {
  ui.text(event_title(event), style: muted)
  ui.text(
    "Source {event.source_in} to {event.source_out}  Record {event.record_in} to {event.record_out}",
    style: muted,
  )
}
