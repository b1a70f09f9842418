// The one way that the reader's tests draw an edit list, with the events that it should give. A
// list is some edits, and each has a `Picture`, written in a `Style`. A new kind of picture is a
// case of the first, and a new way to write any picture is a field of the second.
import ../edl
import ./fields { Label }

pub const times = "01:00:00:00 01:00:05:00 10:00:00:00 10:00:05:00"
pub const no_length = "01:00:05:00 01:00:05:00 10:00:05:00 10:00:05:00"

// Returns the number, reel, clip and scene of each event that's read, if the list has any.
pub fn events_of(lines: [Text]) -> List<Text> {
  events = edl.read_events(lines.join("\n")) catch :no_events { [] }
  events.map(event => "{event.number}|{event.reel}|{event.clip}|{event.scene else "-"}")
}

// What's drawn

// All that's written under one number.
pub data Edit { picture: Picture, style: Style }

pub type Picture = cut(Cut) | two_cuts | dissolve(Dissolve) | key(Key)

// With no name, its comment is there but empty.
pub data Cut { source: Source = :clip, has_name: Bool = true }
pub type Source = clip | repeated_clip | black | only_sound

pub data Dissolve {
  outgoing: Outgoing = :clip,
  is_to_black: Bool = false,
  is_wipe: Bool = false,
  has_incoming_name: Bool = true,
  has_comments_below_each_line: Bool = false,
}

pub type Outgoing = clip | clip_with_no_length | black | unnamed_black | no_line

pub data Key {
  codes: (BackgroundCode, ForegroundCode) = (:apart, :key_in),
  is_over_black: Bool = false,
  has_black_foreground: Bool = false,
  has_foreground_first: Bool = false,
  has_key_name_first: Bool = false,
}

pub table BackgroundCode | text: Str {
  apart                  | "K B"
  joined                 | "KB"
  faded                  | "K B (F)"
}

pub table ForegroundCode | text: Str {
  key_in                 | "K 000"
  bare                   | "K"
  key_out                | "K O 030"
  joined                 | "KO 030"
}

pub data Style {
  // Before the picture's two names, between them and after them.
  scene_counts: (SceneCount, SceneCount, SceneCount),
  sound: Sound?,
  // If not, the sound's lines share the picture's comments.
  has_sound_below_comments: Bool,
  repeats_each_line: Bool,
  is_listed_twice: Bool,
  // Another cut may have the same number.
  has_cut_above: Bool,
  has_cut_below: Bool,
}

pub type SceneCount = Int where 0 <= it <= 2
pub type Sound = cut | two_tracks | crossfade

// One of each kind, for tests that try them all under comments of their own.
pub const sample_keys: List<Picture> = [
  :key(Key {}),
  :key(Key { has_foreground_first: true }),
  :key(Key { has_black_foreground: true }),
  :key(Key { is_over_black: true }),
]

pub const sample_pictures: List<Picture> = sample_keys + [
  :cut(Cut {}),
  :cut(Cut { source: :repeated_clip }),
  :cut(Cut { source: :black }),
  :two_cuts,
  :dissolve(Dissolve {}),
  :dissolve(Dissolve { is_wipe: true }),
  :dissolve(Dissolve { outgoing: :black }),
  :dissolve(Dissolve { is_to_black: true }),
  :dissolve(Dissolve { outgoing: :no_line }),
]

// Its lines

// `start` is a reel, a track and a transition.
fn event_line(number: Int, start: Str) -> Text { "{number} {start} {times}" }

pub fn Picture.lines(self, number: Int = 1) -> List<Text> {
  match self {
    :cut(cut) => match cut.source {
      :clip => [event_line(number, "A V C")]
      :repeated_clip => List.filled(2, event_line(number, "A V C"))
      :black => [event_line(number, "BL V C")]
      :only_sound => [event_line(number, "A A2 C")]
    }
    :two_cuts => [event_line(number, "A V C"), event_line(number, "B V C")]
    :dissolve(dissolve) => {
      outgoing: List<Text> = match dissolve.outgoing {
        :clip => [event_line(number, "A V C")]
        :clip_with_no_length => ["{number} A V C {no_length}"]
        :black => [event_line(number, "BL V C")]
        :unnamed_black => ["{number} BL V C {no_length}"]
        :no_line => []
      }

      reel = if dissolve.is_to_black { "BL" } else { "B" }
      outgoing + [event_line(number, "{reel} V {if dissolve.is_wipe { "W001" } else { "D" }} 030")]
    }
    :key(key) => {
      back = event_line(number, "{if key.is_over_black { "BL" } else { "A" }} V {key.codes.0.text}")
      front = event_line(
        number,
        "{if key.has_black_foreground { "BL" } else { "B" }} V {key.codes.1.text}",
      )
      if key.has_foreground_first { [front, back] } else { [back, front] }
    }
  }
}

pub fn Sound.lines(self, number: Int = 1) -> List<Text> {
  match self {
    :cut => [event_line(number, "S A C")]
    :two_tracks => [event_line(number, "S A C"), event_line(number, "S A2 C")]
    :crossfade => [event_line(number, "S AA C"), event_line(number, "T AA D 030")]
  }
}

table comment_start(label: Label) -> Str {
  :from_clip => "* FROM CLIP NAME:"
  :to_clip   => "* TO CLIP NAME:"
  :key_clip  => "* KEY CLIP NAME:"
  :scene     => "* SCENE:"
}

// Each comment's value is its owner and its position, so it shows where it came from.
pub fn comment_lines(labels: [Label], owner: Str) -> List<Text> {
  List.filled_by(labels.size, at => "{comment_start(labels[at])} {owner}{at}")
}

// Its comments, and the events that they should give

// The events are written as `events_of` has them.
pub data Drawn { lines: List<Text> = [], events: List<Text> = [] }

pub fn draw(edits: [Edit]) -> Drawn {
  var list = Drawn {}
  for index, Edit { picture, style } in edits {
    number = index + 1
    if style.has_cut_above { list.add_other_cut(number, "C") }

    scenes = Scenes.new(number, style)
    comments = match picture {
      :cut(cut) => cut_comments(cut, number, scenes, style)
      :two_cuts => two_cuts_comments(number, scenes, style)
      :dissolve(dissolve) => dissolve_comments(dissolve, number, scenes)
      :key(key) => key_comments(key, number, scenes)
    }

    lines = laid_out(picture.lines(number), comments, number, style)
    list.lines.append(if style.is_listed_twice { lines + lines } else { lines })
    list.events.extend(comments.events)
    if style.has_cut_below { list.add_other_cut(number, "D") }
  }

  list
}

fn Drawn.add_other_cut(edit self, number: Int, reel: Str) {
  @lines.push(event_line(number, "{reel} V C"))
  @lines.append(["* FROM CLIP NAME: other", "* SCENE: 4", "* KEY CLIP NAME: stray"])
  @events.push("{number}|{reel}|other|4")
}

// A picture's comments, and its events. Most have no comments but those below their last line.
data Comments { below_first_line: List<Text> = [], below: List<Text>, events: List<Text> }

fn laid_out(picture: [Text], comments: Comments, number: Int, style: Style) -> List<Text> {
  sound = style.sound.map(sound => sound.lines(number)) else []
  var lines = picture[..1] + comments.below_first_line + picture[1..]
  if style.shares_comments() { lines.extend(sound) }
  lines.append(comments.below + ["* SCENE TO COME"])
  if style.sound is some(kind) and style.has_sound_below_comments {
    lines.append(sound + ["* FROM CLIP NAME: sound"])
    if kind is :crossfade { lines.push("* TO CLIP NAME: next sound") }
  }

  repeats = if style.repeats_each_line { 2 } else { 1 }
  lines.flat_map(line => List.filled(if line.starts_with("*") { 1 } else { repeats }, line))
}

fn Style.shares_comments(self) -> Bool { @sound is not none and not @has_sound_below_comments }

// The scene comments in each place. Every edit's have values of their own.
data Scenes { before: List<Text>, between: List<Text>, after: List<Text> }

fn Scenes.new(number: Int, style: Style) -> Scenes {
  (before, between, after) = style.scene_counts
  Scenes {
    before: comment_lines(List.filled(before, Label.scene), "{number}before"),
    between: comment_lines(List.filled(between, Label.scene), "{number}between"),
    after: comment_lines(List.filled(after, Label.scene), "{number}after"),
  }
}

fn Scenes.around(self, first_name: Text, second_name: Text) -> List<Text> {
  @before + [first_name] + @between + [second_name] + @after
}

fn last_scene(comments: [Text]) -> Text { comments.last()?.trim_prefix("* SCENE: ") else "-" }

// A cut has the last of all the scenes. A second name is a crossfade's.
fn cut_comments(cut: Cut, number: Int, scenes: Scenes, style: Style) -> Comments {
  name = if cut.has_name { "a{number}" } else { "" }
  has_sound_name = cut.has_name and style.shares_comments() and style.sound is some(:crossfade)
  second = if has_sound_name { "* TO CLIP NAME: next sound" } else { "* NOTE" }
  scene = last_scene(scenes.before + scenes.between + scenes.after)
  Comments {
    below: scenes.around("* FROM CLIP NAME: {name}", second),
    events: if cut.source is :clip | :repeated_clip { ["{number}|A|{name}|{scene}"] } else { [] },
  }
}

// The second has the last of all the scenes, and the second name unless that could be the sound's.
fn two_cuts_comments(number: Int, scenes: Scenes, style: Style) -> Comments {
  name = if style.shares_comments() { "" } else { "b{number}" }
  scene = last_scene(scenes.before + scenes.between + scenes.after)
  Comments {
    below: scenes.around("* FROM CLIP NAME: a{number}", "* FROM CLIP NAME: b{number}"),
    events: ["{number}|A|a{number}|-", "{number}|B|{name}|{scene}"],
  }
}

// The outgoing clip has the first scene between the names, and the incoming one the last elsewhere.
fn dissolve_comments(dissolve: Dissolve, number: Int, scenes: Scenes) -> Comments {
  // An incoming clip with no name would take one that had no clip of its own.
  has_name = dissolve.has_incoming_name or dissolve.outgoing is :black | :no_line
  name = if has_name { "b{number}" } else { "" }
  outgoing: List<Text> = if dissolve.outgoing is :unnamed_black {
    []
  } else {
    ["* FROM CLIP NAME: a{number}"] + scenes.between
  }

  incoming = ["* TO CLIP NAME: {name}"] + scenes.after
  outside = last_scene(scenes.before + scenes.after)
  var events = List<Text>()
  if dissolve.outgoing is :clip {
    is_outside = scenes.between.is_empty() and dissolve.is_to_black
    scene = if is_outside { outside } else { last_scene(scenes.between.first_items(1)) }
    events.push("{number}|A|a{number}|{scene}")
  }

  if not dissolve.is_to_black { events.push("{number}|B|{name}|{outside}") }
  if dissolve.has_comments_below_each_line and dissolve.outgoing is not :no_line {
    Comments { below_first_line: outgoing, below: scenes.before + incoming, events }
  } else {
    Comments { below: scenes.before + outgoing + incoming, events }
  }
}

// The background has the last scene between the names, and the foreground the last elsewhere.
fn key_comments(key: Key, number: Int, scenes: Scenes) -> Comments {
  var events = List<Text>()
  if not key.is_over_black {
    events.push("{number}|A|a{number}|{last_scene(scenes.between)}")
  }

  if not key.has_black_foreground {
    events.push("{number}|B|b{number}|{last_scene(scenes.before + scenes.after)}")
  }

  if key.has_foreground_first { events.reverse() }
  (back, front) = ("* FROM CLIP NAME: a{number}", "* KEY CLIP NAME: b{number}")
  below = if key.has_key_name_first {
    scenes.around(front, back)
  } else {
    scenes.around(back, front)
  }

  Comments { below, events }
}
