// The changes that the editor has made, so that they can be undone.
import idmap { Id }
import ./board { Board, Grade }
import ./event { Event }

pub type Change =
  | pair(Id<Grade>, Id<Event>)
  | unpair_grade(Id<Grade>)
  | unpair_event(Id<Event>)
  | share(Id<Grade>, Text)
  | unshare(Id<Grade>)
  | fill_scene(Id<Grade>)
  | fill_takes(Id<Grade>)
  | remove_grade(Id<Grade>)
  | remove_event(Id<Event>)

// The boards are Frozen because the interface copies its state for every key.
pub type History {
  pub readonly board: Frozen<Board>,
  // Goes up with each change and each undo.
  pub readonly revision: Int = 0,
  start: Frozen<Board>,
  changes: List<Change> = [],
}

pub fn History.new(take board: Board) -> History {
  start = Frozen.of(board)
  History { board: start, start }
}

pub fn History.apply(edit self, take change: Change) {
  @board.edit_value(board => apply_to(edit board, change))
  @changes.push(change)
  @revision += 1
}

// Returns the change that was undone. Replaying the others saves keeping a board for each one.
pub fn History.undo(edit self) -> Change? {
  undone = try @changes.pop()
  @board = @start
  @board.edit_value(
    board => for change in @changes {
      apply_to(edit board, change) catch _ { panic("a change was accepted the first time") }
    }
  )
  @revision += 1
  undone
}

fn apply_to(edit board: Board, change: Change) {
  match change {
    :pair(grade, event) => board.pair(grade, event)
    :unpair_grade(grade) => board.unpair_grade(grade)
    :unpair_event(event) => board.unpair_event(event)
    :share(grade, scene) => board.share(grade, scene)
    :unshare(grade) => board.unshare(grade)
    :fill_scene(grade) => board.fill_scene(grade)
    :fill_takes(grade) => board.fill_takes(grade)
    :remove_grade(grade) => board.remove_grade(grade)
    :remove_event(event) => board.remove_event(event)
  }
}
