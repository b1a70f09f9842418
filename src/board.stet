// The grades, the events and the pairings between them. Every rule about pairing is here.
import idmap { Groups, Id, IdMap }
import ./cdl { Correction }
import ./event { Event }

pub data Grade {
  correction: Correction,
  // Mangling can leave grades with the same identifier and values. This counts them, from 1.
  occurrence: Size,
  shared_scene: Text? = none,
}

// No two grades on a board have the same key.
pub fn Grade.key(self) -> List<Text> { @correction.key() + ["{@occurrence}"] }

pub proof fn keys_tell_grades_apart(a: Grade, b: Grade) {
  claim (a.key() == b.key())
    == (a.correction.key() == b.correction.key() and a.occurrence == b.occurrence)
}

pub type Refusal =
  | outside_scene
  | on_several_events
  | not_shared
  | not_paired
  | take_is_full
  | no_scene
  | take_leaves_scene

pub type Board {
  pub readonly grades: IdMap<Grade> = IdMap.new(),
  pub readonly events: IdMap<Event> = IdMap.new(),
  pub readonly links: Groups<Grade, Event> = Groups.new(),
  // A removal reorders an IdMap, so these keep the order of the files.
  pub readonly grade_order: List<Id<Grade>> = [],
  pub readonly event_order: List<Id<Event>> = [],
  pub readonly removed_grades: List<Grade> = [],
  pub readonly removed_events: List<Event> = [],
}
  // Both sides of a pairing are on the board, so whatever was removed has left none behind.
  claim @links.joins(@grades, @events)

  // A grade is attached to at most one event, unless it's shared.
  claim every first: Id<Event> {
    every second: Id<Event> {
      if @links.owner_of(first) is some(grade) and @links.owner_of(second) == grade {
        first == second or @grades.get(grade)?.shared_scene is not none
      }
    }
  }

  // A shared grade is attached only within its scene.
  claim every event: Id<Event> {
    if @links.owner_of(event) is some(grade) and @grades.get(grade)?.shared_scene is some(scene) {
      @events.get(event)?.scene == scene
    }
  }

  // Each grade and event on the board is listed once, and nothing else is.
  claim every grade: Id<Grade> { @grade_order.has(grade) == @grades.has(grade) }
  claim every event: Id<Event> { @event_order.has(event) == @events.has(event) }
  claim @grade_order.all_distinct(grade => grade) and @event_order.all_distinct(event => event)

  // Nothing is ever lost or altered, apart from a grade's mark. What leaves the board is recorded.
  claim every method {
    keeps_grades(old self, self) and keeps_events(old self, self)
  }

spec fn keeps_grades(before: Board, after: Board) -> Bool {
  before.removed_grades.is_prefix_of(after.removed_grades) and every id in before.grade_order {
    was = before.grades.at(id)
    if after.grades.get(id) is some(now) {
      now.correction == was.correction and now.occurrence == was.occurrence
    } else {
      after.removed_grades.has(was)
    }
  }
}

spec fn keeps_events(before: Board, after: Board) -> Bool {
  before.removed_events.is_prefix_of(after.removed_events) and every id in before.event_order {
    was = before.events.at(id)
    if after.events.get(id) is some(now) { now == was } else { after.removed_events.has(was) }
  }
}

// An event has at most one grade.
pub proof fn one_grade_each(board: Board, event: Id<Event>, first: Id<Grade>, second: Id<Grade>) {
  require board.links.members_of(first).has(event), board.links.members_of(second).has(event)
  claim first == second
}

// Every grade and event goes on the board, in order, with nothing paired, shared or removed.
pub fn Board.new(corrections: [Correction], events: [Event]) -> Board {
  claim result.grade_order.size == corrections.size and result.event_order.size == events.size
  claim every at, grade in result.grade_order {
    result.grades.at(grade).correction == corrections[at]
      and result.grades.at(grade).shared_scene is none
  }

  claim every at, event in result.event_order { result.events.at(event) == events[at] }
  claim every event: Id<Event> { result.grade_of(event) is none }
  claim result.removed_grades.is_empty() and result.removed_events.is_empty()

  // Saved work is found by a grade's key, so two with the same one could swap pairings.
  claim are_told_apart(result.grades)

  var board = Board {}, seen = Map<List<Text>, Int>()
  for correction in corrections {
    invariant are_told_apart(board.grades)
    invariant every id in board.grade_order {
      board.grades.at(id).occurrence <= (seen.get(board.grades.at(id).correction.key()) else 0)
    }

    seen.increment(correction.key())
    board.add_grade(Grade { correction, occurrence: seen[correction.key()] })
  }

  for event in events { board.add_event(event) }
  board
}

spec fn are_told_apart(grades: IdMap<Grade>) -> Bool {
  every first: Id<Grade> {
    every second: Id<Grade> {
      if first != second and grades.get(first) is some(a) and grades.get(second) is some(b) {
        a.correction.key() != b.correction.key() or a.occurrence != b.occurrence
      }
    }
  }
}

fn Board.add_grade(edit self, take grade: Grade) { @grade_order.push(@grades.add(grade)) }
fn Board.add_event(edit self, take event: Event) { @event_order.push(@events.add(event)) }

pub fn Board.grade_of(self, event: Id<Event>) -> Id<Grade>? { @links.owner_of(event) }
pub fn Board.events_of(self, grade: Id<Grade>) -> [Id<Event>] { @links.members_of(grade) }

pub fn Board.can_pair(self, grade: Id<Grade>, event: Id<Event>) -> Bool {
  require @grades.has(grade), @events.has(event)
  claim result
    == (@grades.at(grade).shared_scene is none
      or @grades.at(grade).shared_scene == @events.at(event).scene)

  scene = @grades.at(grade).shared_scene else return true
  @events.at(event).scene == scene
}

// Gives the event this grade, in place of any that it had. Unless the grade is shared, it leaves
// its earlier event.
pub fn Board.pair(edit self, grade: Id<Grade>, event: Id<Event>) {
  require @grades.has(grade), @events.has(event)
  claim fails
    == (@grades.at(grade).shared_scene is some(scene) and @events.at(event).scene != scene)
  claim if fails { identical(self, old self) } else { @grade_of(event) == grade }
  claim if succeeds {
    every other: Id<Event> {
      was = (old self).grade_of(other)
      moves = was == grade and @grades.at(grade).shared_scene is none
      other == event or @grade_of(other) == if moves { none } else { was }
    }
  }

  claim identical(self, Board { ..old self, links: @links })

  if not @can_pair(grade, event) { fail Refusal.outside_scene }
  if @grades.at(grade).shared_scene is none { _ = @links.remove_owner(grade) }
  @links.put(grade, event)
}

// Marks the grade as shared across the scene. It attaches it to nothing new.
pub fn Board.share(edit self, grade: Id<Grade>, scene: Str) {
  require @grades.has(grade)
  claim fails == any event in (old self).events_of(grade) { @events.at(event).scene != scene }
  claim if fails { identical(self, old self) } else { @grades.at(grade).shared_scene == scene }
  claim only_marks(old self, self, grade)

  if @events_of(grade).any(event => @events.at(event).scene != scene) { fail Refusal.outside_scene }
  @grades.at(grade).shared_scene = scene
}

// This refuses a grade that's on several events, since only the editor knows which should keep it.
pub fn Board.unshare(edit self, grade: Id<Grade>) {
  require @grades.has(grade)
  claim fails == (@events_of(grade).size > 1)
  claim if fails { identical(self, old self) } else { @grades.at(grade).shared_scene is none }
  claim only_marks(old self, self, grade)

  if @events_of(grade).size > 1 { fail Refusal.on_several_events }
  @grades.at(grade).shared_scene = none
}

// True if no pairing, event or other grade has changed.
spec fn only_marks(before: Board, after: Board, grade: Id<Grade>) -> Bool {
  identical(after, Board { ..before, grades: after.grades }) and every other: Id<Grade> {
    other == grade or identical(after.grades.get(other), before.grades.get(other))
  }
}

// Attaches a shared grade to each event in its scene that has no grade.
pub fn Board.fill_scene(edit self, grade: Id<Grade>) {
  require @grades.has(grade)
  claim fails == (@grades.at(grade).shared_scene is none)
  claim if fails { identical(self, old self) }
  claim if @grades.at(grade).shared_scene is some(scene) {
    every event: Id<Event> {
      was = (old self).grade_of(event)
      is_filled = was is none and @events.get(event)?.scene == scene
      @grade_of(event) == if is_filled { some(grade) } else { was }
    }
  }

  claim identical(self, Board { ..old self, links: @links })

  if @grades.at(grade).shared_scene is none { fail Refusal.not_shared }
  ungraded = @unmatched_events()
  for done, event in ungraded {
    invariant every other: Id<Event> {
      is_filled =
        ungraded[..done].has(other) and @events.get(other)?.scene == @grades.at(grade).shared_scene
      @grade_of(other) == if is_filled { some(grade) } else { (old self).grade_of(other) }
    }

    if @can_pair(grade, event) { @links.put(grade, event) }
  }
}

spec fn is_same_take(a: Event, b: Event) -> Bool {
  a.clip != "" and a.reel == b.reel and a.clip == b.clip
}

// True if the event has no grade, and is cut from the same take as one that has this grade.
spec fn Board.is_rest_of_take(self, grade: Id<Grade>, event: Id<Event>) -> Bool {
  @events.has(event)
    and @grade_of(event) is none
    and any own in @events_of(grade) { is_same_take(@events.at(own), @events.at(event)) }
}

// True if it's also in the scene of the grade's events, so that they could share the grade.
spec fn Board.can_join_take(self, grade: Id<Grade>, event: Id<Event>) -> Bool {
  @is_rest_of_take(grade, event)
    and @events.at(event).scene is not none
    and every own in @events_of(grade) { @events.at(own).scene == @events.at(event).scene }
}

// Returns the ungraded events of each take that the grade is on, whatever their scenes.
pub fn Board.rest_of_takes(self, grade: Id<Grade>) -> List<Id<Event>> {
  claim every event: Id<Event> { result.has(event) == @is_rest_of_take(grade, event) }
  claim result.all_distinct(event => event)

  takes = Set.of(@events_of(grade).filter_map(event => @events.at(event).take_key()))
  @unmatched_events().filter(event => @events.at(event).take_key() is some(key) and takes.has(key))
}

// Returns the scene of the grade's events. If it's on several, they're all in the same one.
fn Board.paired_scene(self, grade: Id<Grade>) -> Text? {
  @events.at(try @events_of(grade).first()).scene
}

// Returns the rest of the grade's takes, as far as a share can reach.
pub fn Board.rest_of_takes_in_scene(self, grade: Id<Grade>) -> List<Id<Event>> {
  claim every event: Id<Event> { result.has(event) == @can_join_take(grade, event) }
  claim result.all_distinct(event => event)

  scene = @paired_scene(grade) else return []
  @rest_of_takes(grade).filter(event => @events.at(event).scene == scene)
}

// Shares the grade across its events' scene, and attaches it to the rest of their takes there.
pub fn Board.fill_takes(edit self, grade: Id<Grade>) {
  require @grades.has(grade)
  claim succeeds == any event in @event_order { (old self).can_join_take(grade, event) }
  claim if fails { identical(self, old self) } else { @grades.at(grade).shared_scene is not none }
  claim every event: Id<Event> {
    is_added = (old self).can_join_take(grade, event)
    @grade_of(event) == if is_added { some(grade) } else { (old self).grade_of(event) }
  }

  // No other grade's mark changes, and nor does this one's if it had one.
  claim identical(self, Board { ..old self, grades: @grades, links: @links })
  claim every other: Id<Grade> {
    (other == grade and (old self).grades.at(grade).shared_scene is none)
      or identical(@grades.get(other), (old self).grades.get(other))
  }

  // No event loses its grade.
  claim every event: Id<Event> {
    if (old self).grade_of(event) is some(was) { @grade_of(event) == was }
  }

  // No look spreads to other footage.
  claim every event in @event_order {
    @grade_of(event) == (old self).grade_of(event)
      or any own in (old self).events_of(grade) { is_same_take(@events.at(own), @events.at(event)) }
  }

  if @events_of(grade).is_empty() { fail Refusal.not_paired }
  if @rest_of_takes(grade).is_empty() { fail Refusal.take_is_full }
  scene = @paired_scene(grade) else fail Refusal.no_scene
  added = @rest_of_takes_in_scene(grade)
  if added.is_empty() { fail Refusal.take_leaves_scene }
  prove @event_order.has(added[0]) and @can_join_take(grade, added[0])

  @grades.at(grade).shared_scene = scene
  for done, event in added {
    invariant every other: Id<Event> {
      @grade_of(other)
        == if added[..done].has(other) { some(grade) } else { (old self).grade_of(other) }
    }

    @links.put(grade, event)
  }
}

pub fn Board.unpair_event(edit self, event: Id<Event>) {
  claim every other: Id<Event> {
    @grade_of(other) == if other == event { none } else { (old self).grade_of(other) }
  }

  claim identical(self, Board { ..old self, links: @links })

  _ = @links.remove_member(event)
}

pub fn Board.unpair_grade(edit self, grade: Id<Grade>) {
  claim every event: Id<Event> {
    was = (old self).grade_of(event)
    @grade_of(event) == if was == grade { none } else { was }
  }

  claim identical(self, Board { ..old self, links: @links })

  _ = @links.remove_owner(grade)
}

pub fn Board.remove_grade(edit self, grade: Id<Grade>) {
  require @grades.has(grade)
  claim not @grades.has(grade) and identical(@events, old @events)
  claim @removed_grades == old @removed_grades + [(old self).grades.at(grade)]
  claim @grade_order == (old @grade_order).filter(other => other != grade)
  claim @removed_events == old @removed_events and @event_order == old @event_order
  claim every other: Id<Grade> {
    other == grade or identical(@grades.get(other), (old self).grades.get(other))
  }

  claim every event: Id<Event> {
    was = (old self).grade_of(event)
    @grade_of(event) == if was == grade { none } else { was }
  }

  @removed_grades.push(@grades.at(grade))
  _ = @links.remove_owner(grade)
  _ = @grades.remove(grade)
  @grade_order.retain(other => other != grade)
}

pub fn Board.remove_event(edit self, event: Id<Event>) {
  require @events.has(event)
  claim not @events.has(event) and identical(@grades, old @grades)
  claim @removed_events == old @removed_events + [(old self).events.at(event)]
  claim @event_order == (old @event_order).filter(other => other != event)
  claim @removed_grades == old @removed_grades and @grade_order == old @grade_order
  claim every other: Id<Event> {
    other == event or identical(@events.get(other), (old self).events.get(other))
  }

  claim every other: Id<Event> {
    @grade_of(other) == if other == event { none } else { (old self).grade_of(other) }
  }

  @removed_events.push(@events.at(event))
  _ = @links.remove_member(event)
  _ = @events.remove(event)
  @event_order.retain(other => other != event)
}

// Returns each pairing, in the order of the cut.
pub fn Board.pairs(self) -> List<(Id<Grade>, Id<Event>)> {
  claim every grade: Id<Grade> {
    every event: Id<Event> { result.has((grade, event)) == (@grade_of(event) == grade) }
  }

  claim result.all_distinct(pair => pair.1)

  @event_order.filter_map(event => (try @grade_of(event), event))
}

pub fn Board.unmatched_grades(self) -> List<Id<Grade>> {
  claim every grade: Id<Grade> {
    result.has(grade)
      == (@grades.has(grade) and every event: Id<Event> { @grade_of(event) != grade })
  }

  claim result.all_distinct(grade => grade)

  prove every grade in @grade_order {
    if @events_of(grade).size > 0 { @grade_of(@events_of(grade)[0]) == grade }
  }

  @grade_order.filter(grade => @events_of(grade).is_empty())
}

pub fn Board.unmatched_events(self) -> List<Id<Event>> {
  claim every event: Id<Event> {
    result.has(event) == (@events.has(event) and @grade_of(event) is none)
  }

  claim result.all_distinct(event => event)

  @event_order.filter(event => @grade_of(event) is none)
}

// Every grade and event on the board is reported either as paired or as unmatched, and never as
// both.
pub proof fn all_are_reported(board: Board, grade: Id<Grade>, event: Id<Event>) {
  claim if board.grades.has(grade) {
    board.pairs().any(pair => pair.0 == grade) != board.unmatched_grades().has(grade)
  }

  claim if board.events.has(event) {
    board.pairs().any(pair => pair.1 == event) != board.unmatched_events().has(event)
  }
}
