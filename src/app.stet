// The state of the interface, and what the editor can do to it. This module uses no ports.
import idmap { Id }
import ./board { Board, Grade }
import ./edl { Event }
import ./history { History }

pub type Tab = grades | events

pub data App { history: History, tab: Tab = :grades, grade_row: Size = 0, event_row: Size = 0 }

pub fn App.new(take board: Board) -> App { App { history: History.new(board) } }

pub fn App.board(self) -> read Board { @history.board }

// These are none once everything in the list has been removed.
pub fn App.selected_grade(self) -> Id<Grade>? { @board().grade_order.get(@grade_row) }
pub fn App.selected_event(self) -> Id<Event>? { @board().event_order.get(@event_row) }

pub fn App.switch_tab(edit self) {
  @tab = if @tab is :grades { :events } else { :grades }
}

// Selects the next unmatched row, going round to the top. With none, the selection stays.
pub fn App.select_next_unmatched(edit self) {
  board = @history.board
  match @tab {
    :grades => @grade_row =
      next_row(board.grade_order, @grade_row, grade => board.events_of(grade).is_empty())
    :events =>
      @event_row = next_row(board.event_order, @event_row, event => board.grade_of(event) is none)
  }
}

fn next_row<T>(rows: [T], current: Size, is_wanted: fn(T) -> Bool) -> Size {
  for distance in 1..rows.size {
    row = (current + distance) % rows.size
    if is_wanted(rows[row]) { return row }
  }

  current
}
