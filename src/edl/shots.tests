import ../edl
import ./drawing {
  Cut, Dissolve, Edit, Key, Picture, Sound, Style, comment_lines, draw, events_of, no_length,
  sample_keys, sample_pictures, times,
}

fn expect_read_as_drawn(edits: [Edit]) {
  list = draw(edits)
  expect events_of(list.lines) == list.events
}

// A comment that counts under any picture, as a key's name doesn't.
type FirstLabel = Label where it is not :key_clip

test "every shot of a list is read, in order, with its own name and scene" (edits: List<Edit>) {
  expect_read_as_drawn(edits)
}

// Cuts

test "a cut's comments go to that clip, whatever else has its number" (cuts: List<(Cut, Style)>) {
  expect_read_as_drawn(cuts.map(((cut, style)) => Edit { picture: :cut(cut), style }))
}

test "an empty comment says nothing" {
  expect events_of(["1 A V C {times}", "* FROM CLIP NAME: 12-3", "* SCENE:", "* TO CLIP NAME: "])
    == ["1|A|12-3|12"]
}

// Dissolves

test "a dissolve or a wipe is one event, named after the incoming clip" {
  transition = each("D 030", "W001 030")
  expect events_of([
    "002 A001 V C {no_length}",
    "002 B002 V {transition} {times}",
    "* FROM CLIP NAME: outgoing",
    "* TO CLIP NAME: incoming",
  ]) == ["002|B002|incoming|-"]
}

test "the incoming clip doesn't get the outgoing clip's scene" {
  expect events_of([
    "002 A001 V C {no_length}",
    "002 B002 V D 030 {times}",
    "* FROM CLIP NAME: 12-1",
    "* SCENE: 12",
    "* TO CLIP NAME: 14-1",
  ]) == ["002|B002|14-1|14"]
}

test "black is left out, and doesn't take or give a name" {
  expect events_of([
    "001 BL V C {no_length}",
    "001 A001 V D 030 {times}",
    "* FROM CLIP NAME: fades in",
    "002 A002 V C {times}",
    "002 BL V D 030 {times}",
    "* FROM CLIP NAME: fades out",
    "* TO CLIP NAME: BL",
    "* SCENE: 4",
  ]) == ["001|A001|fades in|-", "002|A002|fades out|4"]
}

test "each side of a dissolve gets only its own scenes, even if the other is black or missing" (
  dissolves: List<(Dissolve, Style)>,
) {
  expect_read_as_drawn(dissolves.map(((dissolve, style)) => Edit {
    picture: :dissolve(dissolve),
    style,
  }))
}

test "an empty name doesn't erase the incoming clip's" {
  lines = Picture.dissolve(Dissolve {}).lines() + ["* TO CLIP NAME: b", "* TO CLIP NAME:"]
  expect events_of(lines) == ["1|A||-", "1|B|b|-"]
}

// Keys

test "a key's foreground has its own name, and doesn't get the background's scene" {
  lines: List<Text> = [
    "001  A001C003 V  K B      09:12:04:10 09:12:10:10 01:00:00:00 01:00:06:00",
    "001  B001C004 V  K    000 09:58:11:02 09:58:17:02 01:00:00:00 01:00:06:00",
    "* FROM CLIP NAME: 12-1 Kitchen wide",
  ]
  (scene, key) = ("* SCENE: 20", "* KEY CLIP NAME: 14-2 Screen insert")
  expect events_of(lines + [scene, key])
    == ["001|A001C003|12-1 Kitchen wide|20", "001|B001C004|14-2 Screen insert|14"]
  expect events_of(lines + [key, scene])
    == ["001|A001C003|12-1 Kitchen wide|12", "001|B001C004|14-2 Screen insert|20"]
}

test "each side of a key gets its own name and scene, however it's written" (
  keys: List<(Key, Style)>,
) {
  expect_read_as_drawn(keys.map(((key, style)) => Edit { picture: :key(key), style }))
}

test "each line of a key may have its comments just below it" {
  lines: List<Text> = [
    "1 A V K B {times}",
    "* FROM CLIP NAME: a",
    "* SCENE: 1",
    "1 B V K 000 {times}",
    "* KEY CLIP NAME: b",
    each("", "* SCENE: 2"),
  ]
  scene = if lines[5].is_empty() { "-" } else { "2" }
  listed = each(lines, lines + lines)
  expect events_of(listed) == ["1|A|a|1", "1|B|b|{scene}"]
}

test "with no key name, a key's scene is the foreground's unless that's black" {
  (back, name, scene) = ("1 A V K B {times}", "* FROM CLIP NAME: a", "* SCENE: 4")
  expect events_of([back, "1 B V K {times}", name, scene]) == ["1|A|a|-", "1|B||4"]
  expect events_of(["1 B V K {times}", back, name, scene]) == ["1|B||4", "1|A|a|-"]
  expect events_of([back, "1 BL V K {times}", name, scene]) == ["1|A|a|4"]
}

test "a key's name is ignored if only its background, or its sound, is keyed" {
  lines: List<Text> = each(["1 A V K B {times}"], ["1 A V C {times}", "1 S A K 000 {times}"])
  expect events_of(lines + ["* KEY CLIP NAME: b"]) == ["1|A||-"]
}

test "a key's name changes nothing where there's no key" (edits: List<Edit>) {
  list = draw(edits.filter(drawn => drawn.picture is not :key(_)).first_items(4))
  for at, line in list.lines {
    // It mustn't even come between a line and its repeat.
    repeat: List<Text> = if line.starts_with("*") { [] } else { [line] }
    named = list.lines[..=at] + ["* KEY CLIP NAME: 14-2"] + repeat + list.lines[at + 1..]
    expect events_of(named) == list.events
  }
}

// Sound

test "a crossfade in the sound doesn't rename the picture" {
  expect events_of([
    "001 A001 V C {times}",
    "* FROM CLIP NAME: 12-1",
    "001 S001 A C {no_length}",
    "001 S002 A D 030 {times}",
    "* FROM CLIP NAME: 12-1.wav",
    "* TO CLIP NAME: 14-1.wav",
  ]) == ["001|A001|12-1|12"]
}

test "sound with comments of its own changes no picture, above it or below" (
  first: FirstLabel,
  rest: List<Label>,
  sound_kind: Sound,
  sound_labels: List<Label>,
) {
  labels: List<Label> = [first] + rest.first_items(4)
  picture = each(sample_pictures).lines() + comment_lines(labels, "picture")
  sound = sound_kind.lines() + comment_lines(sound_labels + [first], "sound")
  expect events_of(each(picture + sound, sound + picture)) == events_of(picture)
}

test "in comments that it shares with sound, a picture takes only the first name of each kind" (
  labels: List<Label>,
  sound_kind: Sound,
) {
  (picture, sound) = (each(sample_pictures).lines(), sound_kind.lines())
  comments = comment_lines(labels, "shared")
  var own = List<Text>()
  for at, label in labels {
    if label is :scene or labels.find(label) == at { own.push(comments[at]) }
  }

  for at in 0..=picture.size {
    expect events_of(picture[..at] + sound + picture[at..] + comments) == events_of(picture + own)
  }
}

test "a picture with an empty name doesn't take its sound's" {
  (picture, sound, empty) = ("1 A V C {times}", "1 S A C {times}", "* FROM CLIP NAME:")
  above: List<Text> = each([picture, empty, sound], [picture, sound, empty])
  expect events_of(above + ["* FROM CLIP NAME: theme.wav"]) == ["1|A||-"]
}

// Repeats

test "a line that's repeated above its name counts once" {
  expect events_of(["1 A V C {times}", "1 A V C {times}", "* FROM CLIP NAME: 12-1"])
    == ["1|A|12-1|12"]
}

test "a scene under the repeat of an event isn't lost" {
  expect events_of(["1 A V C {times}", "1 A V C {times}", "* SCENE: 4"]) == ["1|A||4"]
}

test "a repeat with its own name, or a key over a background that's like it, is another event" {
  line = "1 A V C {times}"
  expect events_of([line, line, "* FROM CLIP NAME: a", "* FROM CLIP NAME: b"])
    == ["1|A|a|-", "1|A|b|-"]
  expect events_of([line, line, "* FROM CLIP NAME: a", "* FROM CLIP NAME: a"]) == ["1|A|a|-"]
  expect events_of(["1 A V K B {times}", "1 A V K 000 {times}", "* FROM CLIP NAME: a"])
    == ["1|A|a|-", "1|A||-"]
}

test "a repeat with its own name has only the scenes below that name" {
  line = "1 A V C {times}"
  expect events_of([
    line,
    line,
    "* FROM CLIP NAME: a",
    "* SCENE: 1",
    "* FROM CLIP NAME: b",
    "* SCENE: 2",
  ]) == ["1|A|a|1", "1|A|b|2"]
}

test "repeating any event's line changes nothing" (edits: List<Edit>) {
  list = draw(edits.first_items(4))
  for at, line in list.lines {
    if line.starts_with("*") { continue }
    expect events_of(list.lines[..at] + [line] + list.lines[at..]) == list.events
  }
}

test "an event that's listed again below its comments counts once" (
  first: FirstLabel,
  rest: List<Label>,
) {
  labels: List<Label> = [first] + rest.first_items(4)
  lines = each(sample_pictures).lines() + comment_lines(labels, "own")
  expect events_of(lines + lines + lines) == events_of(lines)
}

test "a key whose lines are listed twice above its comments counts once" (labels: List<Label>) {
  key = each(sample_keys).lines()
  var kinds = List<Label>()
  for label in labels { kinds.push_unique(label) }
  comments = comment_lines(kinds, "own")
  names = comments.filter(comment => comment.contains("CLIP NAME"))
  twice = key + key + comments + each([], names)
  expect events_of(twice) == events_of(key + comments)

  keys = edl.read_line_keys((key + comments).join("\n")).values()
  placed = edl.read_line_keys(twice.join("\n"))
  for line in 0..4 { expect placed.get(line) == keys[line % 2] }
}

// A number that is used again

test "two events with one number are read as they are with two, if comments part them" (
  pictures: (Picture, Picture),
  first: FirstLabel,
  labels: (List<Label>, List<Label>),
) {
  // The line above a dissolve is its outgoing clip's, so that would be one event.
  if pictures.1 is :dissolve(Dissolve { outgoing: :no_line, .. }) { return }
  above = pictures.0.lines() + comment_lines([first] + labels.0, "above")
  below = (pictures.1.lines() + comment_lines(labels.1, "below")).map(
    line => line.replace("10:00:", "11:00:")
  )
  expect events_of(above + below) == events_of(above) + events_of(below)
}

test "a name still reaches a key's background or a dissolve's outgoing line above a comment" {
  second = "1 {each("B", "BL")} V {each("K 000", "D 030")} {times}"
  first = "1 A V {if second.contains("K") { "K B" } else { "C" }} {times}"
  expect events_of([first, "* SCENE: 4", second, "* FROM CLIP NAME: a"])[0] == "1|A|a|4"
}

test "a line above a dissolve is still its outgoing clip's if both give it the same name" {
  name = "* FROM CLIP NAME: a"
  lines: List<Text> = ["1 A V C {times}", name, "1 B V D 030 {times}", name]
  expect events_of(lines + ["* SCENE: 4", "* TO CLIP NAME: b"]) == ["1|A|a|4", "1|B|b|-"]
}

test "a key above a dissolve isn't its outgoing clip" {
  key = Picture.key(Key {}).lines() + ["* FROM CLIP NAME: a"]
  expect events_of(key + ["1 C V D 030 {times}", "* FROM CLIP NAME: c"])
    == ["1|A|a|-", "1|B||-", "1|C|c|-"]
}

test "two lists that are joined have just the events of each, whatever is in the heading" (
  pictures: (Picture, Picture),
  labels: (List<Label>, List<Label>),
  heading: List<Label>,
) {
  first = pictures.0.lines() + comment_lines(labels.0, "first")
  second = (pictures.1.lines() + comment_lines(labels.1, "second")).map(
    line => line.replace("10:00:", "11:00:")
  )
  title: Text = each("TITLE: REEL 2", "TITLE:", " Title : 2", "\u{feff}TITLE:   A: B")
  expect events_of(first + [title] + comment_lines(heading, "heading") + second)
    == events_of(first) + events_of(second)
}
