import ./edl/fields { Label }

const times = "01:00:00:00 01:00:05:00 10:00:00:00 10:00:05:00"
const no_length = "01:00:05:00 01:00:05:00 10:00:05:00 10:00:05:00"

// Returns the number, reel, clip and scene of each event, if the list has any.
fn events_of(lines: [Text]) -> List<Text> {
  events = read_events(lines.join("\n")) catch :no_events { [] }
  events.map(event => "{event.number}|{event.reel}|{event.clip}|{event.scene else "-"}")
}

test "a cut is read with its comments, whatever the line endings" {
  ending = each("\n", "\r\n", "\r")
  lines = [
    "\u{feff}TITLE: REEL 1",
    "FCM: NON-DROP FRAME",
    "",
    "001  A001C003 V     C        {times}",
    "M2   A001C003       048.0    01:00:00:00",
    "* FROM CLIP NAME:  Kitchen: wide.mov ",
    "*SCENE: 12",
  ]
  expect read_events(lines.join(ending)) == [
    Event {
      number: "001",
      reel: "A001C003",
      clip: "Kitchen: wide.mov",
      scene: "12",
      source_in: "01:00:00:00",
      source_out: "01:00:05:00",
      record_in: "10:00:00:00",
      record_out: "10:00:05:00",
    },
  ]
}

test "a dissolve or a wipe is one event, named after the incoming clip" {
  transition = each("D 030", "W001 030")
  expect events_of([
    "002 A001 V C {no_length}",
    "002 B002 V {transition} {times}",
    "* FROM CLIP NAME: outgoing",
    "* TO CLIP NAME: incoming",
  ]) == ["002|B002|incoming|-"]
}

test "the incoming clip doesn't get the outgoing clip's scene" {
  expect events_of([
    "002 A001 V C {no_length}",
    "002 B002 V D 030 {times}",
    "* FROM CLIP NAME: 12-1",
    "* SCENE: 12",
    "* TO CLIP NAME: 14-1",
  ]) == ["002|B002|14-1|14"]
}

test "a crossfade in the sound doesn't rename the picture" {
  expect events_of([
    "001 A001 V C {times}",
    "* FROM CLIP NAME: 12-1",
    "001 S001 A C {no_length}",
    "001 S002 A D 030 {times}",
    "* FROM CLIP NAME: 12-1.wav",
    "* TO CLIP NAME: 14-1.wav",
  ]) == ["001|A001|12-1|12"]
}

test "black is left out, and doesn't take or give a name" {
  expect events_of([
    "001 BL V C {no_length}",
    "001 A001 V D 030 {times}",
    "* FROM CLIP NAME: fades in",
    "002 A002 V C {times}",
    "002 BL V D 030 {times}",
    "* FROM CLIP NAME: fades out",
    "* TO CLIP NAME: BL",
    "* SCENE: 4",
  ]) == ["001|A001|fades in|-", "002|A002|fades out|4"]
}

test "sound is left out, along with its comments" {
  expect events_of([
    "001 A001 AA/V C {times}",
    "002 MUSIC A2 C {times}",
    "* FROM CLIP NAME: theme.wav",
    "003 A003 B C {times}",
    "003 A003 NONE C {times}",
    "* FROM CLIP NAME: both",
  ]) == ["001|A001||-", "003|A003|both|-"]
}

test "a reel's name may have spaces, even before a letter that could be a transition" {
  expect events_of(["1 DAY 2 V C {times}", "2 DAY 2 CAM C V C {times}", "3 CAM A C V K B {times}"])
    == ["1|DAY 2||-", "2|DAY 2 CAM C||-", "3|CAM A C||-"]
}

test "an event that's listed twice counts once, but a number may be used again" {
  expect events_of(["1 A V C {times}", "1 A V C {times}", "1 B V C {times}"])
    == ["1|A||-", "1|B||-"]
}

test "a line that's repeated above its name counts once" {
  expect events_of(["1 A V C {times}", "1 A V C {times}", "* FROM CLIP NAME: 12-1"])
    == ["1|A|12-1|12"]
}

test "a scene under the repeat of an event isn't lost" {
  expect events_of(["1 A V C {times}", "1 A V C {times}", "* SCENE: 4"]) == ["1|A||4"]
}

test "a repeat with its own name, or a key over a background that's like it, is another event" {
  line = "1 A V C {times}"
  expect events_of([line, line, "* FROM CLIP NAME: a", "* FROM CLIP NAME: b"])
    == ["1|A|a|-", "1|A|b|-"]
  expect events_of([line, line, "* FROM CLIP NAME: a", "* FROM CLIP NAME: a"]) == ["1|A|a|-"]
  expect events_of(["1 A V K B {times}", "1 A V K 000 {times}", "* FROM CLIP NAME: a"])
    == ["1|A|a|-", "1|A||-"]
}

test "of the scenes that are given for an event and its repeats, the first is kept" {
  lines = [1, 2, 3].flat_map(n => [
    "1 A V C {times}",
    "* FROM CLIP NAME: 9-1",
    if n > 1 { "* SCENE: {n}" } else { "" },
  ])
  expect events_of(lines) == ["1|A|9-1|2"]
}

test "lines that differ in any one way are two events" {
  line = "1 A V C {times}"
  other = each(
    line.replace("1 A", "2 A"),
    line.replace("1 A", "1 B"),
    line.replace("01:00:00:00", "01:00:00:01"),
    line.replace("01:00:05:00", "01:00:05:01"),
    line.replace("10:00:00:00", "10:00:00:01"),
    line.replace("10:00:05:00", "10:00:05:01"),
    line.replace("10:00:00:00 10:00:05:00", "10:00:20:00 10:00:25:00"),
    "{line}\n* FROM CLIP NAME: other",
  )
  expect events_of([line, "* FROM CLIP NAME: shot", other, "* FROM CLIP NAME: shot"]).size == 2
}

test "a freeze frame has no source length, but it's in the cut" {
  expect events_of(["1 A V C 01:00:00:00 01:00:00:00 10:00:00:00 10:00:05:00"]) == ["1|A||-"]
}

test "black goes by any of its names, and other reels don't" {
  expect events_of(["1 {each("BL", "blk", "Black")} V C {times}", "2 BLUE V C {times}"])
    == ["2|BLUE||-"]
}

test "a line is read however a tool lays it out" {
  line = each(
    "  1 A V C {times}",
    "1\tA\tV\tC\t{times}\t",
    "1 A V KB {times}",
    "1 A V KO 030 {times}",
    "1 A V C 01:00:00;00 01:00:05;00 10:00:00.00 10:00:05,00",
  )
  expect events_of([line, " * From Clip Name : shot", "*scene:4"]) == ["1|A|shot|4"]
}

test "an empty comment says nothing" {
  expect events_of(["1 A V C {times}", "* FROM CLIP NAME: 12-3", "* SCENE:", "* TO CLIP NAME: "])
    == ["1|A|12-3|12"]
}

test "a byte-order mark doesn't hide the first event" {
  expect events_of(["\u{feff}1 A V C {times}", "2 B V C {times}"]) == ["1|A||-", "2|B||-"]
}

test "nothing invisible hides a later event or comment, as where two lists were joined" {
  blank = each("\u{feff}", "\u{a0}", "\u{3000} ")
  expect events_of(["1 A V C {times}", "{blank}2 B V C {times}", "{blank}* FROM CLIP NAME: b"])
    == ["1|A||-", "2|B|b|-"]
}

test "a scene comment comes before the slate" {
  expect events_of(["1 A V C {times}", "* FROM CLIP NAME: 12A-3"]) == ["1|A|12A-3|12"]
  expect events_of(["1 A V C {times}", "* SCENE: 9B", "* FROM CLIP NAME: 12A-3"])
    == ["1|A|12A-3|9B"]
}

type Edit = cut | dissolve | fade_in | sound | black
data Entry { kind: Edit, has_name: Bool, has_scene: Bool }

test "every shot of a cut is read, in order, with its own name and scene" (entries: List<Entry>) {
  var lines: List<Text> = ["0 FIRST V C {times}"], expected: List<Text> = ["0|FIRST||-"]
  for index, entry in entries {
    number = index + 1
    lines.append(match entry.kind {
      :cut => ["{number} A V C {times}"]
      :dissolve => [
        "{number} B V C {no_length}",
        "{number} A V D 030 {times}",
        "* FROM CLIP NAME: outgoing",
      ]
      :fade_in => ["{number} BL V C {no_length}", "{number} A V D 030 {times}"]
      :sound => ["{number} A A2 C {times}"]
      :black => ["{number} BL V C {times}"]
    })

    name = if entry.has_name { "clip {number}" } else { "" }
    lines.push(
      "* {if entry.kind is :dissolve | :fade_in { "TO" } else { "FROM" }} CLIP NAME: {name}"
    )
    lines.push(if entry.has_scene { "* SCENE: {number}" } else { "* SCENE TO COME" })
    if entry.kind is not (:sound | :black) {
      expected.push("{number}|A|{name}|{if entry.has_scene { "{number}" } else { "-" }}")
    }
  }

  expect events_of(lines) == expected
}

type Picture = cut | dissolve | dissolve_from_shot
type Sound = silent | cut_beside | fade_beside | cut_below | fade_below
data Layout { picture: Picture, sound: Sound, has_scenes: (Bool, Bool) }

// Returns an edit list's lines, and the events that they should give.
fn laid_out(layouts: [Layout]) -> (List<Text>, List<Text>) {
  var lines: List<Text> = ["0 FIRST V C {times}"], expected: List<Text> = ["0|FIRST||-"]
  for index, layout in layouts {
    n = index + 1
    is_cut = layout.picture is :cut
    has_length = layout.picture is not :dissolve
    lines.push("{n} A V C {if has_length { times } else { no_length }}")
    if not is_cut { lines.push("{n} B V D 030 {times}") }

    has_fade = layout.sound is :fade_beside | :fade_below
    var sound: List<Text> = ["{n} S A C {times}"]
    if has_fade { sound.push("{n} T A D 030 {times}") }
    if layout.sound is :cut_beside | :fade_beside { lines.extend(sound) }

    lines.push("* FROM CLIP NAME: a")
    if layout.has_scenes.0 { lines.push("* SCENE: 1") }
    if has_length {
      expected.push("{n}|A|a|{if layout.has_scenes.0 { "1" } else { "-" }}")
    }

    if not is_cut {
      lines.push("* TO CLIP NAME: b")
      if layout.has_scenes.1 { lines.push("* SCENE: 2") }
      expected.push("{n}|B|b|{if layout.has_scenes.1 { "2" } else { "-" }}")
    }

    if layout.sound is :cut_below | :fade_below { lines.append(sound + ["* FROM CLIP NAME: s"]) }
    if layout.sound is :fade_below or (has_fade and is_cut) { lines.push("* TO CLIP NAME: t") }
  }

  (lines, expected)
}

test "each clip's comments go to that clip, whatever else has its number" (layouts: List<Layout>) {
  (lines, expected) = laid_out(layouts)
  expect events_of(lines) == expected
}

test "repeating any event's line changes nothing" (layouts: List<Layout>) {
  (lines, expected) = laid_out(layouts.first_items(4))
  for at, line in lines {
    if line.starts_with("*") { continue }
    repeated = lines[..at] + [line] + lines[at..]
    expect events_of(repeated) == expected
  }
}

test "a damaged event is refused, with its line" {
  line = each(
    "002 A001 V C 01:00:00:00 01:00:05:00 10:00:00:00",
    "002 A001 V C 01:00:00:00 01:00:05:00 10:00:00:00 10:00:05",
    "002 A001 V X {times}",
    "002 A001 Q C {times}",
    "002 V C {times}",
  )
  expect events_of(["001 A001 V C {times}", line]) fails :bad_event(2)
}

expect read_events("") fails :no_events
expect read_events("001 MUSIC A C {times}") fails :no_events

test "no text makes the reader panic" (reel: Text, clip: Text) {
  _ = events_of(["001 {reel} V C {times}", "* FROM CLIP NAME: {clip}"]) catch _ { [] }
}

test "a key's foreground has its own name, and doesn't get the background's scene" {
  lines: List<Text> = [
    "001  A001C003 V  K B      09:12:04:10 09:12:10:10 01:00:00:00 01:00:06:00",
    "001  B001C004 V  K    000 09:58:11:02 09:58:17:02 01:00:00:00 01:00:06:00",
    "* FROM CLIP NAME: 12-1 Kitchen wide",
  ]
  (scene, key) = ("* SCENE: 20", "* KEY CLIP NAME: 14-2 Screen insert")
  expect events_of(lines + [scene, key])
    == ["001|A001C003|12-1 Kitchen wide|20", "001|B001C004|14-2 Screen insert|14"]
  expect events_of(lines + [key, scene])
    == ["001|A001C003|12-1 Kitchen wide|12", "001|B001C004|14-2 Screen insert|20"]
}

table BackgroundCode | text: Str {
  apart              | "K B"
  joined             | "KB"
  faded              | "K B (F)"
}

table ForegroundCode | text: Str {
  key_in             | "K 000"
  bare               | "K"
  key_out            | "K O 030"
  joined             | "KO 030"
}

data KeyLayout {
  codes: (BackgroundCode, ForegroundCode),
  is_black: (Bool, Bool),
  has_foreground_first: Bool,
  has_key_name_first: Bool,
  // Before the two names, between them and after them.
  has_scenes: (Bool, Bool, Bool),
  has_sound: Bool,
  repeats_lines: Bool,
  shares_number_with_cut: Bool,
}

test "each side of a key gets its own name and scene, however it's written" (
  layouts: List<KeyLayout>,
) {
  var lines: List<Text> = ["0 FIRST V C {times}"], expected: List<Text> = ["0|FIRST||-"]
  for index, layout in layouts {
    n = index + 1
    (before, between, after) = layout.has_scenes
    var sides = [
      (layout.is_black.0, "A", layout.codes.0.text, "back|{if between { "2" } else { "-" }}"),
      (
        layout.is_black.1,
        "B",
        layout.codes.1.text,
        "front|{if after { "3" } else if before { "1" } else { "-" }}",
      ),
    ]
    if layout.has_foreground_first { sides.reverse() }
    for (is_black, reel, code, name_and_scene) in sides {
      line = "{n} {if is_black { "BL" } else { reel }} V {code} {times}"
      lines.append(if layout.repeats_lines { [line, line] } else { [line] })
      if not is_black { expected.push("{n}|{reel}|{name_and_scene}") }
    }

    if layout.has_sound { lines.push("{n} S A C {times}") }
    var names = ["* FROM CLIP NAME: back", "* KEY CLIP NAME: front"]
    if layout.has_key_name_first { names.reverse() }
    if before { lines.push("* SCENE: 1") }
    lines.push(names[0])
    if between { lines.push("* SCENE: 2") }
    lines.push(names[1])
    if after { lines.push("* SCENE: 3") }

    if layout.shares_number_with_cut {
      lines.append([
        "{n} C V C {times}",
        "* FROM CLIP NAME: cut",
        "* SCENE: 4",
        "* KEY CLIP NAME: x",
      ])
      expected.push("{n}|C|cut|4")
    }
  }

  expect events_of(lines) == expected
}

test "a key's name changes nothing where there's no key" (layouts: List<Layout>) {
  (lines, expected) = laid_out(layouts.first_items(4))
  for at, line in lines {
    // It mustn't even come between a line and its repeat.
    repeat: List<Text> = if line.starts_with("*") { [] } else { [line] }
    named = lines[..=at] + ["* KEY CLIP NAME: 14-2"] + repeat + lines[at + 1..]
    expect events_of(named) == expected
  }
}

test "each line of a key may have its comments just below it" {
  lines: List<Text> = [
    "1 A V K B {times}",
    "* FROM CLIP NAME: a",
    "* SCENE: 1",
    "1 B V K 000 {times}",
    "* KEY CLIP NAME: b",
    each("", "* SCENE: 2"),
  ]
  scene = if lines[5].is_empty() { "-" } else { "2" }
  listed = each(lines, lines + lines)
  expect events_of(listed) == ["1|A|a|1", "1|B|b|{scene}"]
}

test "with no key name, a key's scene is the foreground's unless that's black" {
  (back, name, scene) = ("1 A V K B {times}", "* FROM CLIP NAME: a", "* SCENE: 4")
  expect events_of([back, "1 B V K {times}", name, scene]) == ["1|A|a|-", "1|B||4"]
  expect events_of(["1 B V K {times}", back, name, scene]) == ["1|B||4", "1|A|a|-"]
  expect events_of([back, "1 BL V K {times}", name, scene]) == ["1|A|a|4"]
}

test "a key's name is ignored if only its background, or its sound, is keyed" {
  lines: List<Text> = each(["1 A V K B {times}"], ["1 A V C {times}", "1 S A K 000 {times}"])
  expect events_of(lines + ["* KEY CLIP NAME: b"]) == ["1|A||-"]
}

// Returns the position, reel and clip of each line that has picture.
fn shots_on_lines(lines: [Text]) -> List<Text> {
  read_line_keys(lines.join("\n")).map((line, key) => "{line}|{key[1]}|{key[2]}")
}

test "each picture line is found with its shot, and a sound line that's like it isn't" {
  expect shots_on_lines([
    "TITLE: REEL 1",
    "1 A V C {times}",
    "1 A A C {times}",
    "* FROM CLIP NAME: a",
    "",
    "2 A V C {no_length}",
    "2 B V D 030 {times}",
    "* FROM CLIP NAME: a",
    "* TO CLIP NAME: b",
  ]) == ["1|A|a", "5|A|a", "6|B|b"]
}

test "identical lines take their names in order, and the first name has any extra lines" {
  lines = List.filled(3, "1 A V C {times}")
  names: List<Text> = ["* FROM CLIP NAME: a", "* FROM CLIP NAME: b", "* FROM CLIP NAME: c"]
  (count, expected): (Size, List<Text>) = each(
    (1, ["0|A|a", "1|A|a", "2|A|a"]),
    (2, ["0|A|a", "1|A|a", "2|A|b"]),
    (3, ["0|A|a", "1|A|b", "2|A|c"]),
  )
  named = lines + names[..count]
  expect shots_on_lines(named) == expected
}

test "every event is on a line, and a repeat is the same shot" (layouts: List<Layout>) {
  (lines, _) = laid_out(layouts.first_items(4))
  doubled = lines.flat_map(line => List.filled(if line.starts_with("*") { 1 } else { 2 }, line))
  keys = read_line_keys(lines.join("\n")).values()
  expect read_events(lines.join("\n")).all(event => keys.has(event.key()))
  expect read_line_keys(doubled.join("\n")).values() == keys.flat_map(key => List.filled(2, key))
}

// The ways that picture is written under one number. Each line is a reel, a track and a transition.
table Shape        | lines: Str {
  cut              | "A V C"
  repeated_cut     | "A V C, A V C"
  two_cuts         | "A V C, B V C"
  black            | "BL V C"
  dissolve         | "A V C, B V D 030"
  wipe             | "A V C, B V W001 030"
  fade_in          | "BL V C, B V D 030"
  fade_out         | "A V C, BL V D 030"
  incoming_only    | "B V D 030"
  key              | "A V K B, B V K 000"
  foreground_first | "B V K 000, A V K B"
  black_key        | "A V K B, BL V K 000"
  key_over_black   | "BL V K B, B V K 000"
}

table SoundShape | lines: Str {
  cut            | "S A C"
  two_tracks     | "S A C, S A2 C"
  crossfade      | "S AA C, T AA D 030"
}

fn event_lines(lines: Str) -> List<Text> { lines.split(',').map(line => "1 {line} {times}") }

table comment_start(label: Label) -> Str {
  :from_clip => "* FROM CLIP NAME:"
  :to_clip   => "* TO CLIP NAME:"
  :key_clip  => "* KEY CLIP NAME:"
  :scene     => "* SCENE:"
}

// Each comment's value is its owner and its position, so it shows where it came from.
fn comment_lines(labels: [Label], owner: Str) -> List<Text> {
  List.filled_by(labels.size, at => "{comment_start(labels[at])} {owner}{at}")
}

// A comment that counts under any picture, as a key's name doesn't.
type FirstLabel = Label where it is not :key_clip

test "sound with comments of its own changes no picture, above it or below" (
  first: FirstLabel,
  rest: List<Label>,
  sound_shape: SoundShape,
  sound_labels: List<Label>,
) {
  labels: List<Label> = [first] + rest.first_items(4)
  picture = event_lines(each(Shape.all).lines) + comment_lines(labels, "picture")
  sound = event_lines(sound_shape.lines) + comment_lines(sound_labels + [first], "sound")
  expect events_of(each(picture + sound, sound + picture)) == events_of(picture)
}

test "in comments that it shares with sound, a picture takes only the first name of each kind" (
  labels: List<Label>,
  sound_shape: SoundShape,
) {
  (picture, sound) = (event_lines(each(Shape.all).lines), event_lines(sound_shape.lines))
  comments = comment_lines(labels, "shared")
  var own = List<Text>()
  for at, label in labels {
    if label is :scene or labels.find(label) == at { own.push(comments[at]) }
  }

  for at in 0..=picture.size {
    expect events_of(picture[..at] + sound + picture[at..] + comments) == events_of(picture + own)
  }
}

test "a picture with an empty name doesn't take its sound's" {
  (picture, sound, empty) = ("1 A V C {times}", "1 S A C {times}", "* FROM CLIP NAME:")
  above: List<Text> = each([picture, empty, sound], [picture, sound, empty])
  expect events_of(above + ["* FROM CLIP NAME: theme.wav"]) == ["1|A||-"]
}

type Outgoing = picture | black | no_line
type SceneCount = Int where 0 <= it <= 2

data DissolveLayout {
  outgoing: Outgoing,
  is_to_black: Bool,
  is_wipe: Bool,
  // Before the two names, between them and after them.
  scene_counts: (SceneCount, SceneCount, SceneCount),
  has_comments_below_each_line: Bool,
  shares_number_with_cut: Bool,
  is_listed_twice: Bool,
}

test "each side of a dissolve gets only its own scenes, even if the other is black or missing" (
  layout: DissolveLayout,
) {
  (before, between, after) = layout.scene_counts
  scenes = [("before", before), ("between", between), ("after", after)].map(
    ((owner, count)) => comment_lines(List.filled(count, Label.scene), owner)
  )
  outgoing_line: List<Text> = match layout.outgoing {
    :picture => event_lines("A V C")
    :black => event_lines("BL V C")
    :no_line => []
  }

  reel = if layout.is_to_black { "BL" } else { "B" }
  incoming_line = event_lines("{reel} V {if layout.is_wipe { "W001" } else { "D" }} 030")
  outgoing_comments = ["* FROM CLIP NAME: out"] + scenes[1]
  incoming_comments = ["* TO CLIP NAME: in"] + scenes[2]
  var lines = if layout.has_comments_below_each_line and not outgoing_line.is_empty() {
    outgoing_line + outgoing_comments + incoming_line + scenes[0] + incoming_comments
  } else {
    outgoing_line + incoming_line + scenes[0] + outgoing_comments + incoming_comments
  }

  if layout.is_listed_twice { lines = lines + lines }

  outside = if after > 0 {
    "after{after - 1}"
  } else if before > 0 {
    "before{before - 1}"
  } else {
    "-"
  }

  outgoing_scene = if between > 0 { "between0" } else if layout.is_to_black { outside } else { "-" }
  var expected = List<Text>()
  if layout.shares_number_with_cut {
    lines = event_lines("C V C") + ["* FROM CLIP NAME: cut", "* SCENE: 4"] + lines
    expected.push("1|C|cut|4")
  }

  if layout.outgoing is :picture { expected.push("1|A|out|{outgoing_scene}") }
  if not layout.is_to_black { expected.push("1|B|in|{outside}") }
  expect events_of(lines) == expected
}

test "two lists that are joined have just the events of each, whatever is in the heading" (
  shapes: (Shape, Shape),
  labels: (List<Label>, List<Label>),
  heading: List<Label>,
) {
  first = event_lines(shapes.0.lines) + comment_lines(labels.0, "first")
  second = (event_lines(shapes.1.lines) + comment_lines(labels.1, "second")).map(
    line => line.replace("10:00:", "11:00:")
  )
  title: Text = each("TITLE: REEL 2", "TITLE:", " Title : 2", "\u{feff}TITLE:   A: B")
  expect events_of(first + [title] + comment_lines(heading, "heading") + second)
    == events_of(first) + events_of(second)
}

test "an event that's listed again below its comments counts once" (
  first: FirstLabel,
  rest: List<Label>,
) {
  labels: List<Label> = [first] + rest.first_items(4)
  lines = event_lines(each(Shape.all).lines) + comment_lines(labels, "own")
  expect events_of(lines + lines + lines) == events_of(lines)
}

test "two events with one number are read as they are with two, if comments part them" (
  shapes: (Shape, Shape),
  first: FirstLabel,
  labels: (List<Label>, List<Label>),
) {
  // The line above a dissolve is its outgoing clip's, so that would be one event.
  if shapes.1 is :incoming_only { return }
  above = event_lines(shapes.0.lines) + comment_lines([first] + labels.0, "above")
  below = (event_lines(shapes.1.lines) + comment_lines(labels.1, "below")).map(
    line => line.replace("10:00:", "11:00:")
  )
  expect events_of(above + below) == events_of(above) + events_of(below)
}

test "a name still reaches a key's background or a dissolve's outgoing line above a comment" {
  second = "1 {each("B", "BL")} V {each("K 000", "D 030")} {times}"
  first = "1 A V {if second.contains("K") { "K B" } else { "C" }} {times}"
  expect events_of([first, "* SCENE: 4", second, "* FROM CLIP NAME: a"])[0] == "1|A|a|4"
}

test "a key whose lines are listed twice above its comments counts once" (labels: List<Label>) {
  key = event_lines(
    each(Shape.key, Shape.foreground_first, Shape.black_key, Shape.key_over_black).lines
  )
  var kinds = List<Label>()
  for label in labels { kinds.push_unique(label) }
  comments = comment_lines(kinds, "own")
  names = comments.filter(comment => comment.contains("CLIP NAME"))
  twice = key + key + comments + each([], names)
  expect events_of(twice) == events_of(key + comments)

  keys = read_line_keys((key + comments).join("\n")).values()
  placed = read_line_keys(twice.join("\n"))
  for line in 0..4 { expect placed.get(line) == keys[line % 2] }
}
