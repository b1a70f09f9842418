// Reading a list into events. edl/shots.tests has the tests of whose name or scene a comment is.
import ./edl/drawing { Edit, draw, events_of, no_length, times }

// Lines

test "a cut is read with its comments, whatever the line endings" {
  ending = each("\n", "\r\n", "\r")
  lines = [
    "\u{feff}TITLE: REEL 1",
    "FCM: NON-DROP FRAME",
    "",
    "001  A001C003 V     C        {times}",
    "M2   A001C003       048.0    01:00:00:00",
    "* FROM CLIP NAME:  Kitchen: wide.mov ",
    "*SCENE: 12",
  ]
  expect read_events(lines.join(ending)) == [
    Event {
      number: "001",
      reel: "A001C003",
      clip: "Kitchen: wide.mov",
      scene: "12",
      source_in: "01:00:00:00",
      source_out: "01:00:05:00",
      record_in: "10:00:00:00",
      record_out: "10:00:05:00",
    },
  ]
}

test "a line is read however a tool lays it out" {
  line = each(
    "  1 A V C {times}",
    "1\tA\tV\tC\t{times}\t",
    "1 A V KB {times}",
    "1 A V KO 030 {times}",
    "1 A V C 01:00:00;00 01:00:05;00 10:00:00.00 10:00:05,00",
  )
  expect events_of([line, " * From Clip Name : shot", "*scene:4"]) == ["1|A|shot|4"]
}

test "a reel's name may have spaces, even before a letter that could be a transition" {
  expect events_of(["1 DAY 2 V C {times}", "2 DAY 2 CAM C V C {times}", "3 CAM A C V K B {times}"])
    == ["1|DAY 2||-", "2|DAY 2 CAM C||-", "3|CAM A C||-"]
}

test "a byte-order mark doesn't hide the first event" {
  expect events_of(["\u{feff}1 A V C {times}", "2 B V C {times}"]) == ["1|A||-", "2|B||-"]
}

test "nothing invisible hides a later event or comment, as where two lists were joined" {
  blank = each("\u{feff}", "\u{a0}", "\u{3000} ")
  expect events_of(["1 A V C {times}", "{blank}2 B V C {times}", "{blank}* FROM CLIP NAME: b"])
    == ["1|A||-", "2|B|b|-"]
}

test "a damaged event is refused, with its line" {
  line = each(
    "002 A001 V C 01:00:00:00 01:00:05:00 10:00:00:00",
    "002 A001 V C 01:00:00:00 01:00:05:00 10:00:00:00 10:00:05",
    "002 A001 V X {times}",
    "002 A001 Q C {times}",
    "002 V C {times}",
  )
  expect events_of(["001 A001 V C {times}", line]) fails :bad_event(2)
}

expect read_events("") fails :no_events
expect read_events("001 MUSIC A C {times}") fails :no_events

test "no text makes the reader panic" (reel: Text, clip: Text) {
  _ = events_of(["001 {reel} V C {times}", "* FROM CLIP NAME: {clip}"]) catch _ { [] }
}

// Which shots are events

test "sound is left out, along with its comments" {
  expect events_of([
    "001 A001 AA/V C {times}",
    "002 MUSIC A2 C {times}",
    "* FROM CLIP NAME: theme.wav",
    "003 A003 B C {times}",
    "003 A003 NONE C {times}",
    "* FROM CLIP NAME: both",
  ]) == ["001|A001||-", "003|A003|both|-"]
}

test "black goes by any of its names, and other reels don't" {
  expect events_of(["1 {each("BL", "blk", "Black")} V C {times}", "2 BLUE V C {times}"])
    == ["2|BLUE||-"]
}

test "a freeze frame has no source length, but it's in the cut" {
  expect events_of(["1 A V C 01:00:00:00 01:00:00:00 10:00:00:00 10:00:05:00"]) == ["1|A||-"]
}

test "an event that's listed twice counts once, but a number may be used again" {
  expect events_of(["1 A V C {times}", "1 A V C {times}", "1 B V C {times}"])
    == ["1|A||-", "1|B||-"]
}

test "lines that differ in any one way are two events" {
  line = "1 A V C {times}"
  other = each(
    line.replace("1 A", "2 A"),
    line.replace("1 A", "1 B"),
    line.replace("01:00:00:00", "01:00:00:01"),
    line.replace("01:00:05:00", "01:00:05:01"),
    line.replace("10:00:00:00", "10:00:00:01"),
    line.replace("10:00:05:00", "10:00:05:01"),
    line.replace("10:00:00:00 10:00:05:00", "10:00:20:00 10:00:25:00"),
    "{line}\n* FROM CLIP NAME: other",
  )
  expect events_of([line, "* FROM CLIP NAME: shot", other, "* FROM CLIP NAME: shot"]).size == 2
}

test "of the scenes that are given for an event and its repeats, the first is kept" {
  lines = [1, 2, 3].flat_map(n => [
    "1 A V C {times}",
    "* FROM CLIP NAME: 9-1",
    if n > 1 { "* SCENE: {n}" } else { "" },
  ])
  expect events_of(lines) == ["1|A|9-1|2"]
}

test "a scene comment comes before the slate" {
  expect events_of(["1 A V C {times}", "* FROM CLIP NAME: 12A-3"]) == ["1|A|12A-3|12"]
  expect events_of(["1 A V C {times}", "* SCENE: 9B", "* FROM CLIP NAME: 12A-3"])
    == ["1|A|12A-3|9B"]
}

// The shot on each line

// Returns the position, reel and clip of each line that has picture.
fn shots_on_lines(lines: [Text]) -> List<Text> {
  read_line_keys(lines.join("\n")).map((line, key) => "{line}|{key[1]}|{key[2]}")
}

test "each picture line is found with its shot, and a sound line that's like it isn't" {
  expect shots_on_lines([
    "TITLE: REEL 1",
    "1 A V C {times}",
    "1 A A C {times}",
    "* FROM CLIP NAME: a",
    "",
    "2 A V C {no_length}",
    "2 B V D 030 {times}",
    "* FROM CLIP NAME: a",
    "* TO CLIP NAME: b",
  ]) == ["1|A|a", "5|A|a", "6|B|b"]
}

test "identical lines take their names in order, and the first name has any extra lines" {
  lines = List.filled(3, "1 A V C {times}")
  names: List<Text> = ["* FROM CLIP NAME: a", "* FROM CLIP NAME: b", "* FROM CLIP NAME: c"]
  (count, expected): (Size, List<Text>) = each(
    (1, ["0|A|a", "1|A|a", "2|A|a"]),
    (2, ["0|A|a", "1|A|a", "2|A|b"]),
    (3, ["0|A|a", "1|A|b", "2|A|c"]),
  )
  named = lines + names[..count]
  expect shots_on_lines(named) == expected
}

test "every event is on a line, and a repeat is the same shot" (edits: List<Edit>) {
  lines = draw(edits.first_items(4)).lines
  doubled = lines.flat_map(line => List.filled(if line.starts_with("*") { 1 } else { 2 }, line))
  keys = read_line_keys(lines.join("\n")).values()
  events = read_events(lines.join("\n")) catch :no_events { [] }
  expect events.all(event => keys.has(event.key()))
  expect read_line_keys(doubled.join("\n")).values() == keys.flat_map(key => List.filled(2, key))
}
