// The state of the interface, and what the editor can do to it. This module uses no ports.
import idmap { Id }
import ./board { Board, Grade, Refusal }
import ./event { Event }
import ./history { Change, History }
import ./ranking

pub type Tab = grades | events

// Whether the chosen event gets the grade, or names the scene to share it across.
pub type Purpose = pair | share

// A search for one grade's event. The board doesn't change while it's open.
pub data Picker {
  purpose: Purpose,
  grade: Id<Grade>,
  typed: Text = "",
  matches: List<Id<Event>>,
  row: Size = 0,
}

// A change that waits for a yes or a no.
pub data Question { text: Text, change: Change }

pub type Notice = done(Text) | refused(Text)

pub data App {
  history: History,
  tab: Tab = :grades,
  grade_row: Size = 0,
  event_row: Size = 0,
  picker: Picker? = none,
  question: Question? = none,
  notice: Notice? = none,
  // Unlike a notice, this stays until a save works.
  save_error: Text? = none,
}

table explanation(refusal: Refusal) -> Str {
  :outside_scene     => "A shared grade can only be on events in its scene."
  :on_several_events => "It's on several events. Unpair it from all but one first."
  :not_shared        => "Only a shared grade can fill a scene. Press s to share it."
  :not_paired        => "It's on no event, so it has no take. Pair it first."
  :take_is_full      => "There's no event to add, since none of the same take is ungraded."
  :no_scene          => "The edit list gives no scene for its event, so it can't be shared."
  :take_leaves_scene => "There's no event to add in its scene, and a shared grade can't leave that."
}

pub fn App.new(take board: Board) -> App { App { history: History.new(board) } }

pub fn App.board(self) -> read Board { @history.board }

// These are none once everything in the list has been removed.
pub fn App.selected_grade(self) -> Id<Grade>? { @board().grade_order.get(@grade_row) }
pub fn App.selected_event(self) -> Id<Event>? { @board().event_order.get(@event_row) }

pub fn App.switch_tab(edit self) {
  @tab = if @tab is :grades { :events } else { :grades }
}

// Selects the next unmatched row, going round to the top. With none, the selection stays.
pub fn App.select_next_unmatched(edit self) {
  board = @history.board
  match @tab {
    :grades => @grade_row =
      next_row(board.grade_order, @grade_row, grade => board.events_of(grade).is_empty())
    :events =>
      @event_row = next_row(board.event_order, @event_row, event => board.grade_of(event) is none)
  }
}

fn next_row<T>(rows: [T], current: Size, is_wanted: fn(T) -> Bool) -> Size {
  for distance in 1..rows.size {
    row = (current + distance) % rows.size
    if is_wanted(rows[row]) { return row }
  }

  current
}

pub fn App.open_picker(edit self, purpose: Purpose, grade: Id<Grade>) {
  @picker = Picker { purpose, grade, matches: ranking.rank(@board(), grade, "") }
}

pub fn App.search(edit self, typed: Str) {
  edit picker = @picker else return
  if typed == picker.typed { return }
  picker.matches = ranking.rank(@history.board, picker.grade, typed)
  (picker.typed, picker.row) = (typed, 0)
}

// Acts on the picker's selected event. It asks before it takes an event from another grade.
pub fn App.choose(edit self) {
  // Until there's an answer, every other grade keeps its events.
  claim every event: Id<Event> {
    if (old self).board().grade_of(event) is some(grade) and (old @picker)?.grade != grade {
      @board().grade_of(event) == grade
    }
  }

  picker = @picker else return
  event = picker.matches.get(picker.row) else return
  if picker.purpose is :share { return @share_across_scene_of(picker.grade, event) }

  change = Change.pair(picker.grade, event)
  if @board().grade_of(event) is some(current) and current != picker.grade {
    text =
      "Replace {@grade_name(current)} with {@grade_name(picker.grade)} on {@event_name(event)}?"
    @question = Question { text, change }
  } else {
    @make(change)
  }
}

// A grade that's paired can only be shared across that event's scene, so there's nothing to pick.
pub fn App.toggle_sharing(edit self, grade: Id<Grade>) {
  if @board().grades.at(grade).shared_scene is not none {
    @make(:unshare(grade))
  } else if @board().events_of(grade).first() is some(event) {
    @share_across_scene_of(grade, event)
  } else {
    @open_picker(:share, grade)
  }
}

fn App.share_across_scene_of(edit self, grade: Id<Grade>, event: Id<Event>) {
  if @board().events.at(event).scene is some(scene) {
    @make(:share(grade, scene))
  } else {
    @notice = :refused("The edit list gives no scene for {@event_name(event)}.")
  }
}

pub fn App.fill_scene(edit self, grade: Id<Grade>) {
  board = @history.board
  is_full = not board.unmatched_events().any(event => board.can_pair(grade, event))
  if is_full and board.grades.at(grade).shared_scene is some(scene) {
    @notice = :refused("Every event in scene {scene} has a grade already.")
  } else {
    @make(:fill_scene(grade))
  }
}

pub fn App.ask_to_remove_grade(edit self, grade: Id<Grade>) {
  text = "Remove {@grade_name(grade)}, and any pairings that it has?"
  @question = Question { text, change: :remove_grade(grade) }
}

pub fn App.ask_to_remove_event(edit self, event: Id<Event>) {
  text = "Remove {@event_name(event)}, and any pairing that it has?"
  @question = Question { text, change: :remove_event(event) }
}

pub fn App.answer(edit self, is_yes: Bool) {
  question = @question.take() else return
  if is_yes { @make(question.change) }
}

pub fn App.make(edit self, change: Change) {
  // This comes first, since a removal takes its name with it.
  message = @message_for(change)
  @history.apply(change) catch refusal {
    @notice = :refused(explanation(refusal))
    return
  }

  @notice = :done(message)
  @picker = none

  // A shared grade stays selected, since it may have more events to go on.
  if change is :pair(grade, _) and @board().grades.at(grade).shared_scene is none {
    @select_next_unmatched()
  }
}

pub fn App.undo(edit self) {
  @notice = if @history.undo() is some(change) {
    :done("Undone: {@describe(change)}.")
  } else {
    :refused("There's nothing to undo.")
  }
}

// Returns all that's said once the change is made. The board has to be as it was before it.
fn App.message_for(self, change: Change) -> Text {
  :fill_takes(grade) = change else return "{@describe(change)}."
  added = @board().rest_of_takes_in_scene(grade).size
  left_out = @board().rest_of_takes(grade).size - added
  remark = if left_out > 0 { " Left out {left_out} outside its scene." } else { "" }
  "{@describe_additions(grade, added)}.{remark}"
}

// Names a change, whether it's being made or undone. The board has to be as it was before it.
fn App.describe(self, change: Change) -> Text {
  match change {
    :pair(grade, event) if @event_left_by(grade, event) is some(earlier) =>
      "Moved {@grade_name(grade)} from {@event_name(earlier)} to {@event_name(event)}"
    :pair(grade, event) => "Paired {@grade_name(grade)} with {@event_name(event)}"
    :unpair_grade(grade) => "Unpaired {@grade_name(grade)}"
    :unpair_event(event) => "Unpaired {@event_name(event)}"
    :share(grade, scene) => "Shared {@grade_name(grade)} across scene {scene}"
    :unshare(grade) => "Stopped sharing {@grade_name(grade)}"
    :fill_scene(grade) => "Attached {@grade_name(grade)} to the ungraded events in its scene"
    :fill_takes(grade) => @describe_additions(grade, @board().rest_of_takes_in_scene(grade).size)
    :remove_grade(grade) => "Removed {@grade_name(grade)}"
    :remove_event(event) => "Removed {@event_name(event)}"
  }
}

fn App.describe_additions(self, grade: Id<Grade>, count: Size) -> Text {
  "Attached {@grade_name(grade)} to {count} more {if count == 1 { "event" } else { "events" }}"
}

// Returns the event that would lose the grade if it were paired with this one.
fn App.event_left_by(self, grade: Id<Grade>, event: Id<Event>) -> Id<Event>? {
  if @board().grades.at(grade).shared_scene is not none { return none }
  @board().events_of(grade).first_where(other => other != event)
}

fn App.grade_name(self, grade: Id<Grade>) -> Str { @board().grades.at(grade).correction.identifier }
fn App.event_name(self, event: Id<Event>) -> Text { "event {@board().events.at(event).number}" }
