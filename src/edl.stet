// Reads the picture events of a CMX 3600 edit list.
import ./edl/fields { parse_comment, parse_event }
import ./edl/groups { Group }
import ./edl/lines { lines_to_read }
import ./edl/shots { Shot, shots_of }
import ./edl/slates
import ./event { Event, is_same_shot }

pub type ReadError = bad_event(line: Int) | no_events

pub ReadError is Shown {
  fn text(self) -> LogLine {
    match self {
      :bad_event(line) =>
        "line {line}: expected an event's number, reel, track, transition and four timecodes"
      :no_events => "it has no picture events"
    }
  }
}

// Returns the events that can take a grade, in the list's order.
pub fn read_events(bytes: [u8]) -> List<Event> {
  // Saved work is found by an event's key, so two with the same one could swap pairings.
  claim if succeeds { result.all_distinct(event => event.key()) }

  var shots = List<Event>()
  for_each_shot(bytes, shot => shots.push(shot.event()))
  events = gradable_events(shots)
  if events.is_empty() { fail ReadError.no_events }
  events
}

// Returns the key of the shot on each line that has picture, by the line's position from 0.
pub fn read_line_keys(bytes: [u8]) -> Map<Size, List<Text>> {
  var keys = Map<Size, List<Text>>()
  for_each_shot(bytes, shot => for position in shot.lines { keys[position] = shot.event().key() })
  keys
}

// Hands over every shot in the list, in order, even if it's black or has no length.
fn for_each_shot(bytes: [u8], handle: fn(Shot)) {
  var group = Group.new()
  for position, line in lines_to_read(bytes) {
    match line.kind {
      :event => {
        parsed = parse_event(line.text) else fail ReadError.bad_event(position + 1)
        if group.number != parsed.event.number { finish(edit group, handle) }
        group.add_line(parsed, position)
      }
      :note => if parse_comment(line.text) is some(comment) { group.add_comment(comment) }
      // A title starts a list, so it ends any event above it.
      :title => finish(edit group, handle)
      :old_grade | :other => {}
    }
  }

  finish(edit group, handle)
}

fn finish(edit group: Group, handle: fn(Shot)) {
  for shot in shots_of(group) { handle(shot) }
  group = Group.new()
}

// Leaves out black, lines with no length, and repeats.
fn gradable_events(shots: [Event]) -> List<Event> {
  claim every shot in shots {
    if needs_grade(shot) {
      any event in result { is_same_shot(event, shot) }
    }
  }

  claim every event in result {
    any shot in shots { needs_grade(shot) and is_same_shot(event, shot) }
  }

  claim result.all_distinct(event => event.key())

  // A scene that's given for a shot is kept, unless a repeat of that shot gives another.
  claim every event in result {
    if any shot in shots { is_same_shot(event, shot) and shot.scene is not none } {
      event.scene is not none and shots.has(event)
    }
  }

  scenes = given_scenes(shots)
  var events = List<Event>(), seen = Set<List<Text>>()
  for shot in shots {
    invariant every key: List<Text> { seen.has(key) == events.any(event => event.key() == key) }

    // The outgoing side of a dissolve has no length. It only repeats the end of the shot before.
    if shot.is_black() or shot.record_in == shot.record_out or seen.has(shot.key()) { continue }
    seen.add(shot.key())
    events.push(Event { ..shot, scene: scenes.get(shot.key()) else slates.slate_scene(shot.clip) })
  }

  events
}

// Returns the first scene that's given for each shot, by its key.
fn given_scenes(shots: [Event]) -> Map<List<Text>, Text> {
  claim every shot in shots { shot.scene is none or result.has(shot.key()) }
  claim every key, scene in result {
    any shot in shots { shot.key() == key and shot.scene == scene }
  }

  var scenes = Map<List<Text>, Text>()
  for shot in shots {
    if shot.scene is some(scene) and not scenes.has(shot.key()) { scenes[shot.key()] = scene }
  }

  scenes
}

spec fn needs_grade(shot: Event) -> Bool {
  not shot.is_black() and shot.record_in != shot.record_out
}
