// Reads the picture events of a CMX 3600 edit list.
import ./edl/fields { Comment, EventLine, parse_comment, parse_event }
import ./edl/lines { lines_to_read }
import ./edl/slates
import ./event { Event, is_same_shot }

pub type ReadError = bad_event(line: Int) | no_events

pub ReadError is Shown {
  fn text(self) -> LogLine {
    match self {
      :bad_event(line) =>
        "line {line}: expected an event's number, reel, track, transition and four timecodes"
      :no_events => "it has no picture events"
    }
  }
}

// Returns the events that can take a grade, in the list's order.
pub fn read_events(bytes: [u8]) -> List<Event> {
  // Saved work is found by an event's key, so two with the same one could swap pairings.
  claim if succeeds { result.all_distinct(event => event.key()) }

  events = gradable_events(read_cut(bytes).shots)
  if events.is_empty() { fail ReadError.no_events }
  events
}

// Returns the key of the shot on each line that has picture, by the line's position from 0.
pub fn read_line_keys(bytes: [u8]) -> Map<Size, List<Text>> {
  cut = read_cut(bytes)
  Map.of(cut.placements, placement => (placement.line, cut.shots[placement.shot].key()))
}

// Every shot in a list, and which of them is on each line that has picture.
type Cut { shots: List<Event> = [], placements: List<Placement> = [] }
type Placement { line: Size, shot: Size }

fn read_cut(bytes: [u8]) -> Cut {
  var cut = Cut {}, group = Group {}
  for position, line in lines_to_read(bytes) {
    match line.kind {
      :event => {
        parsed = parse_event(line.text) else fail ReadError.bad_event(position + 1)
        if group.number != parsed.event.number { group.finish(edit cut) }
        group.add(parsed, position)
      }
      :note => if parse_comment(line.text) is some(comment) { group.add_comment(comment) }
      // A title starts a list, so it ends any event above it.
      :title => group.finish(edit cut)
      :old_grade | :other => {}
    }
  }

  group.finish(edit cut)
  cut
}

// Leaves out black, lines with no length, and repeats.
fn gradable_events(shots: [Event]) -> List<Event> {
  claim every shot in shots {
    if needs_grade(shot) {
      any event in result { is_same_shot(event, shot) }
    }
  }

  claim every event in result {
    any shot in shots { needs_grade(shot) and is_same_shot(event, shot) }
  }

  claim result.all_distinct(event => event.key())

  // A scene that's given for a shot is kept, unless a repeat of that shot gives another.
  claim every event in result {
    if any shot in shots { is_same_shot(event, shot) and shot.scene is not none } {
      event.scene is not none and shots.has(event)
    }
  }

  scenes = given_scenes(shots)
  var events = List<Event>(), seen = Set<List<Text>>()
  for shot in shots {
    invariant every key: List<Text> { seen.has(key) == events.any(event => event.key() == key) }

    // The outgoing side of a dissolve has no length. It only repeats the end of the shot before.
    if shot.is_black() or shot.record_in == shot.record_out or seen.has(shot.key()) { continue }
    seen.add(shot.key())
    events.push(Event { ..shot, scene: scenes.get(shot.key()) else slates.slate_scene(shot.clip) })
  }

  events
}

// Returns the first scene that's given for each shot, by its key.
fn given_scenes(shots: [Event]) -> Map<List<Text>, Text> {
  claim every shot in shots { shot.scene is none or result.has(shot.key()) }
  claim every key, scene in result {
    any shot in shots { shot.key() == key and shot.scene == scene }
  }

  var scenes = Map<List<Text>, Text>()
  for shot in shots {
    if shot.scene is some(scene) and not scenes.has(shot.key()) { scenes[shot.key()] = scene }
  }

  scenes
}

spec fn needs_grade(shot: Event) -> Bool {
  not shot.is_black() and shot.record_in != shot.record_out
}

// The lines that have one number. A dissolve, a wipe or a key has two, and then its comments.
type Group {
  number: Text? = none,
  // The lines that have picture.
  shots: List<Event> = [],
  // The comments since the latest line.
  comments: List<Comment> = [],
  // The lines with picture that are just above those comments, and any repeats among them.
  lines: List<EventLine> = [],
  repeats: List<Repeat> = [],
  // Whether a line with only sound is just above those comments too.
  has_sound: Bool = false,
  runs: List<Run> = [],
  // The position of the foreground, if the latest shots are a key.
  foreground: Size? = none,
  // The position of the latest shot that isn't a foreground.
  background: Size? = none,
  // The position of the earliest shot that those comments may be about.
  first: Size = 0,
  // The first scene that each shot got below a FROM CLIP NAME and above any TO, by its position.
  scenes_below_names: Map<Size, Text> = Map(),
}

// The positions of a picture line and its repeats, and of the shots that they turned out to be.
type Run { lines: List<Size>, shots: List<Size> }
type Repeat { event: Event, run: Size }

fn Group.add(edit self, line: EventLine, position: Size) {
  if not @comments.is_empty() { @apply_comments() }
  @number = line.event.number
  if not line.has_picture {
    @has_sound = true
  } else if @find_repeated_run(line) is some(run) {
    @runs[run].lines.push(position)
    @repeats.push(Repeat { event: line.event, run })
  } else {
    if @lines.is_empty() {
      // A dissolve's outgoing line may have had comments of its own.
      is_continued = line.is_dissolve() and @foreground is none and not @shots.is_empty()
      @first = if is_continued { @shots.size - 1 } else { @shots.size }
    }

    if line.is_foreground() {
      @foreground = @shots.size
    } else {
      @background = @shots.size

      // A number may be used again, below the comments of a key.
      if @lines.is_empty() { @foreground = none }
    }

    @runs.push(Run { lines: [position], shots: [@shots.size] })
    @shots.push(line.event)
    @lines.push(line)
  }
}

// A line may be repeated at once, and so may the two lines of a key.
fn Group.find_repeated_run(self, line: EventLine) -> Size? {
  if @lines.last() == line { return @runs.size - 1 }
  [first, second] = @lines else return none
  if first == line and first.is_foreground() != second.is_foreground() {
    @runs.size - 2
  } else {
    none
  }
}

fn Group.add_comment(edit self, take comment: Comment) {
  // A key's name is left out where there's no key, so that it can't part a line from its repeat.
  if comment.label is :key_clip and @foreground is none { return }

  // A key that's repeated may have its names repeated too.
  is_repeated_key = @foreground is not none and not @repeats.is_empty()
  if is_repeated_key and comment.label is :from_clip and @comments.has(comment) { return }

  // Where picture and sound share their comments, a second name of one kind is the sound's.
  is_shared_name = @has_sound and comment.label is not :scene
  if is_shared_name and @comments.any(earlier => earlier.label == comment.label) { return }
  @comments.push(comment)
}

// Moves the shots to the cut, with their names and scenes, and leaves the group empty.
fn Group.finish(edit self, edit cut: Cut) {
  @apply_comments()
  for run in @runs {
    // The repeats that got no name of their own count as the first ones.
    unnamed = run.lines.size - run.shots.size
    for at, line in run.lines {
      shot = cut.shots.size + run.shots[max(at - unnamed, 0)]
      cut.placements.push(Placement { line, shot })
    }
  }

  cut.shots.append(replace(edit self, Group {}).shots)
}

fn Group.apply_comments(edit self) {
  comments = replace(edit @comments, [])
  lines = replace(edit @lines, [])
  var repeats = replace(edit @repeats, [])
  @has_sound = false

  // Comments that follow only sound are the sound's, and those in a heading are no event's.
  if lines.is_empty() { return }

  has_transition = lines.any(line => line.transition != "C")
  is_dissolve = lines.any(line => line.is_dissolve())
  last = @shots.size - 1
  names = NamePositions {
    from: comments.find_where(comment => comment.label is :from_clip),
    to: comments.find_where(comment => comment.label is :to_clip),
    key: comments.find_where(comment => comment.label is :key_clip),
  }

  // A line that already has another name isn't the outgoing clip's.
  if names.from is some(from) and not ["", comments[from].value].has(@shots[@first].clip) {
    @first += 1
  }

  var key_name: Text? = none
  for position, comment in comments {
    if comment.value.is_empty() { continue }
    match comment.label {
      :from_clip => if @find_unnamed() is some(at) {
        @shots[at].clip = comment.value
      } else if position != names.from and repeats.pop() is some(repeat) {
        // A repeat with a name of its own, which the first can't be, may be another shot.
        @runs[repeat.run].shots.push(@shots.size)
        @shots.push(Event { ..repeat.event, clip: comment.value })
      }

      // With no transition in the picture, a second name belongs to a crossfade in the sound.
      :to_clip => if has_transition or @shots[last].clip.is_empty() {
        @shots[last].clip = comment.value
      }
      :key_clip => key_name = comment.value
      :scene => if @find_scene_owner(position, names, is_dissolve) is some(at) {
        @shots[at].scene = comment.value
        if names.from is some(from) and from < position < (names.to else comments.size) {
          _ = @scenes_below_names.get_or_insert(at, comment.value)
        }
      }
    }
  }

  // Nothing replaces a scene that's between a dissolve's two names.
  if is_dissolve and names.to is not none and @find_outgoing() is some(at) {
    if @scenes_below_names.get(at) is some(scene) { @shots[at].scene = scene }
  }

  // This comes last, since another name may have gone to the foreground for want of a background.
  if @foreground is some(at) and key_name is some(name) { @shots[at].clip = name }
}

// Returns the first shot that the comments may name, though a key's background comes before its
// foreground, even from above earlier comments.
fn Group.find_unnamed(self) -> Size? {
  unnamed = @shots[@first..].find_where(shot => needs_name(shot)).map(at => @first + at)
  is_key_next = @foreground is not none and (unnamed is none or unnamed == @foreground)
  if is_key_next and @background is some(at) and needs_name(@shots[at]) { at } else { unnamed }
}

fn needs_name(shot: Event) -> Bool { shot.clip.is_empty() and not shot.is_black() }

// Where each kind of clip name first appears among some comments.
type NamePositions { from: Size?, to: Size?, key: Size? }

// Returns the shot that the scene comment at this position was written for. Between two names,
// that's the background or the outgoing clip.
fn Group.find_scene_owner(self, position: Size, names: NamePositions, is_dissolve: Bool) -> Size? {
  if names.from is some(from) {
    if names.key is some(key) and min(from, key) < position < max(from, key) { return @background }
    if names.to is some(to) and from < position < to {
      // Under a cut, the second name is the sound's.
      outgoing = @find_outgoing()
      if is_dissolve or outgoing is not none { return outgoing }
    }
  }

  if @foreground is some(at) {
    // Black takes a scene from the background only if it has been named as a clip.
    return if names.key is none and @shots[at].is_black() { @background } else { at }
  }

  @first + try @shots[@first..].find_last_where(shot => not shot.is_black())
}

// Returns none if the outgoing clip is black, or has no line.
fn Group.find_outgoing(self) -> Size? {
  at = @shots.size - 2
  if at < @first or @shots[at].is_black() { none } else { at }
}
