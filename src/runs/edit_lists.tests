// Which events, names and scenes a run finds in an edit list, and what follows from them.
import server/scenarios { read_file, write_file }
import ./helpers {
  a001c0, arguments, b001_tom, down, edit_list, expect_pairs, expect_resumes_on_graded_list,
  graded_arguments, press, quit, refusal, run_keys, saved_cells, saved_events, screen, start,
  start_on, up, with_below, with_example,
}

const cut_line = "001  A001 V C 09:00:00:00 09:00:02:00 01:00:00:00 01:00:02:00"

// Returns the number, clip and scene of each event that a first run finds in this list.
fn events_in(list: [u8]) -> List<Text> {
  write_file("reel1.edl", list)
  _ = run_keys(arguments)
  events = saved_events("unmatched event")
  scenarios.remove_file("o.csv")
  events
}

test "an edit list may be in Latin-1" with scenarios {
  with_example(() => {
    write_file("reel1.edl", edit_list.replace("Gulls", ['C', 'a', 'f', 0xe9]))
    process = start()
    press(process, "\t", "Café")
    expect quit(process) == 0
  })
}

test "a mark or a Ctrl-Z hides no event of a Latin-1 list, and is copied" with scenarios {
  with_example(() => {
    (at_start, at_join): (Str, Str) = each(("", "\u{feff}"), ("", "\x1a"), ("\u{feff}", ""))
    list = concat([
      "{at_start}001  A001 V C 00:00:01:00 00:00:02:00 01:00:01:00 01:00:02:00\n",
      "* FROM CLIP NAME: 12-1 Caf",
      [0xe9, '\n'],
      "{at_join}002  A002 V C 00:00:02:00 00:00:03:00 01:00:02:00 01:00:03:00\n",
      "* FROM CLIP NAME: 14-1 Street\n* SCENE: 20\n",
    ])
    expect events_in(list) == ["001|12-1 Café|12", "002|14-1 Street|20"]
    expect run_keys(graded_arguments, "\rstreet\r") == "gradematch: g.edl: 1 of 2 events graded\n"
    expect scenarios.read_file_bytes("g.edl") == concat([list, a001c0])
    expect_resumes_on_graded_list()
  })
}

test "a damaged event is named by its line, whatever ends or starts the lines" with scenarios {
  with_example(() => {
    write_file("reel1.edl", "TITLE: A\r\n\r{cut_line}\n\n\x1a002  A002 V C 09:00:00:00")
    expect refusal(graded_arguments).contains("reel1.edl: line 5: expected an event's number")
  })
}

test "a mark after the star hides a name, but not an old grade" with scenarios {
  with_example(() => {
    kept = "{cut_line}\n*\u{feff}FROM CLIP NAME: 12-1 Kitchen\n"
    write_file("reel1.edl", "{kept}*\u{feff}ASC_SAT 0.5\n")
    expect run_keys(graded_arguments, "\r\r").lines() == [
      "gradematch: g.edl: 1 of 1 events graded",
      "gradematch: g.edl: old grade comments left out: 1",
    ]
    expect saved_events("paired") == ["001||"] and read_file("g.edl") == kept + a001c0
  })
}

test "a title in lower case ends an event, for its scene and for its grade" with scenarios {
  with_example(() => {
    list = "{cut_line}\nM2   A001 048.0 09:00:00:00\ntitle: reel 2\n* SCENE: 40\n"
    write_file("reel1.edl", list)
    _ = run_keys(graded_arguments, "\r\r")
    expect saved_events("paired") == ["001||"]
    expect read_file("g.edl") == with_below(list, [(2, a001c0)])
  })
}

test "a joined list's heading gives no scene to the event above, and gets no grade" with scenarios {
  with_example(() => {
    list = """
      TITLE: REEL 1
      001  A001 V C 09:00:00:00 09:00:02:00 01:00:00:00 01:00:02:00
      * FROM CLIP NAME: 12-1 Kitchen
      TITLE: REEL 2
      * SCENE: 40
      001  A002 V C 21:00:00:00 21:00:02:00 02:00:00:00 02:00:02:00
      * FROM CLIP NAME: 14-1 Street

      """
    expect events_in(list) == ["001|12-1 Kitchen|12", "001|14-1 Street|14"]
    _ = run_keys(graded_arguments, "\rkitchen\r")
    expect read_file("g.edl") == with_below(list, [(3, a001c0)])
    expect_resumes_on_graded_list()
  })
}

test "a cut takes its first name and its last scene, or else an incoming name" with scenarios {
  with_example(() => {
    list = """
      {cut_line}
      * FROM CLIP NAME: 12-1 Kitchen
      * FROM CLIP NAME: 13-1 Hall
      * TO CLIP NAME: 14-1 Street
      * SCENE: 20
      * SCENE: 21
      """
    expect events_in(list) == ["001|12-1 Kitchen|21"]
    expect events_in("{cut_line}\n* TO CLIP NAME: 14-1 Street") == ["001|14-1 Street|14"]
  })
}

test "in a dissolve with only one name, a scene is the incoming clip's" with scenarios {
  with_example(() => {
    dissolve = """
      001  A001 V C     09:00:00:00 09:00:02:00 01:00:00:00 01:00:02:00
      001  A002 V D 024 21:00:00:00 21:00:02:00 01:00:02:00 01:00:04:00
      """
    expect events_in("{dissolve}\n* FROM CLIP NAME: 12-1 Kitchen\n* SCENE: 30")
      == ["001|12-1 Kitchen|12", "001||30"]
    expect events_in("{dissolve}\n* SCENE: 30\n* TO CLIP NAME: 14-1 Street")
      == ["001||", "001|14-1 Street|30"]
  })
}

const fades = """
  001  A001 V C     09:00:00:00 09:00:02:00 01:00:00:00 01:00:02:00
  001  BL   V D 024 00:00:00:00 00:00:02:00 01:00:02:00 01:00:04:00
  * FROM CLIP NAME: Kitchen
  * SCENE: 12
  * TO CLIP NAME: Black
  * SCENE: 13
  002  BL   V C     00:00:00:00 00:00:00:00 01:00:04:00 01:00:04:00
  002  A002 V D 024 21:00:00:00 21:00:02:00 01:00:04:00 01:00:06:00
  * FROM CLIP NAME: Black
  * SCENE: 12
  * TO CLIP NAME: 14-1 Street
  """

fn without_line(list: Str, number: Int) -> Text {
  lines = list.lines()
  (lines[..number - 1] + lines[number..]).join("\n")
}

test "a scene between a fade's names is the outgoing clip's, or nobody's" with scenarios {
  with_example(() => {
    street = "002|14-1 Street|14"
    expect events_in(fades) == ["001|Kitchen|12", street]
    expect events_in(without_line(fades, 7)) == ["001|Kitchen|12", street]
    expect events_in(without_line(fades, 4)) == ["001|Kitchen|13", street]
  })
}

test "a key's foreground is found by its name" with scenarios {
  with_example(() => {
    write_file(
      "reel1.edl",
      """
        001  A001C003 V  K B      09:12:04:10 09:12:10:10 01:00:00:00 01:00:06:00
        001  B001C004 V  K    000 09:58:11:02 09:58:17:02 01:00:00:00 01:00:06:00
        * FROM CLIP NAME: 12-1 Kitchen wide
        * SCENE: 20
        * KEY CLIP NAME: 14-2 Screen insert
        """,
    )
    process = start()
    process.type_text("\rinsert")
    scenarios.wait(1s)
    expect screen(process).contains("B001C004") and not screen(process).contains("A001C003")
    press(process, "\r", "Paired a001c0")
    expect quit(process) == 0 and saved_events("paired") == ["001|14-2 Screen insert|14"]
    expect saved_events("unmatched event") == ["001|12-1 Kitchen wide|20"]
  })
}

test "a key's name under a plain cut is ignored" with scenarios {
  with_example(() => {
    write_file("reel1.edl", edit_list.replace("wide", "wide\n* KEY CLIP NAME: 14-2 Screen insert"))
    _ = run_keys(arguments)
    events = saved_events("unmatched event")
    expect events.size == 8 and events[0] == "001|12-1 Kitchen wide|12"
  })
}

test "a key that's listed twice with no key name counts once, and is graded twice" with scenarios {
  with_example(() => {
    list = """
      001  A001C003 V  K B      09:12:04:10 09:12:10:10 01:00:00:00 01:00:06:00
      001  B001C004 V  K    000 09:58:11:02 09:58:17:02 01:00:00:00 01:00:06:00
      * FROM CLIP NAME: 12-1 Kitchen wide

      """.repeat(2)
    expect events_in(list) == ["001|12-1 Kitchen wide|12", "001||"]
    expect run_keys(graded_arguments, "\ra001c003\r") == "gradematch: g.edl: 1 of 2 events graded\n"
    expect saved_cells("unmatched event", ["reel"]) == ["B001C004"]
    expect read_file("g.edl") == with_below(list, [(1, a001c0), (4, a001c0)])
    expect_resumes_on_graded_list()
  })
}

test "f passes over a picture whose sound is from the scene" with scenarios {
  with_example(() => {
    process = start_on("""
      001  A001 V C 09:00:00:00 09:00:02:00 01:00:00:00 01:00:02:00
      * FROM CLIP NAME: 12-1 Kitchen
      002  A002 V C 21:00:00:00 21:00:02:00 01:00:02:00 01:00:04:00
      * FROM CLIP NAME: 14-1 Street
      002  S001 A C 09:00:02:00 09:00:04:00 01:00:02:00 01:00:04:00
      * FROM CLIP NAME: 12-1.wav
      * SCENE: 12
      """)
    process.type_text("\rkitchen\r{up}sf")
    expect_pairs(["001 a001c0 12"])
    expect quit(process) == 0 and saved_events("unmatched event") == ["002|14-1 Street|14"]
  })
}

test "pictures aren't named after their sound, or made one take by it" with scenarios {
  with_example(() => {
    list = """
      001  A001 V  C     09:00:00:00 09:00:02:00 01:00:00:00 01:00:02:00
      * SCENE: 12
      001  MUS  A  C     00:00:00:00 00:00:02:00 01:00:00:00 01:00:02:00
      * FROM CLIP NAME: Theme.wav
      002  A001 V  C     11:00:00:00 11:00:02:00 01:00:02:00 01:00:04:00
      * SCENE: 12
      002  MUS  A  C     00:00:02:00 00:00:04:00 01:00:02:00 01:00:04:00
      * FROM CLIP NAME: Theme.wav
      003  A001 V  C     11:00:02:00 11:00:02:00 01:00:04:00 01:00:04:00
      003  A002 V  D 024 21:00:00:00 21:00:02:00 01:00:04:00 01:00:06:00
      003  S001 A  C     11:00:02:00 11:00:02:00 01:00:04:00 01:00:04:00
      003  S002 A  D 024 21:00:00:00 21:00:02:00 01:00:04:00 01:00:06:00
      * FROM CLIP NAME: 12-1 Kitchen
      * TO CLIP NAME: 14-1 Street
      * FROM CLIP NAME: room.wav
      * TO CLIP NAME: traffic.wav
      004  A003 V  C     22:00:00:00 22:00:02:00 01:00:06:00 01:00:08:00
      004  A003 AA C     22:00:00:00 22:00:02:00 01:00:06:00 01:00:08:00
      * FROM CLIP NAME: Hall
      * SCENE: 15

      """
    expect events_in(list) == ["001||12", "002||12", "003|14-1 Street|14", "004|Hall|15"]

    process = start(graded_arguments)
    press(process, "\ra001\r{up}t", "There's no event to add")
    process.type_text("{down}\rhall\r")
    expect_pairs(["001 a001c0", "004 b001_TOM"])
    expect quit(process) == 0
    expect read_file("g.edl") == with_below(list, [(2, a001c0), (17, b001_tom)])
    expect_resumes_on_graded_list()
  })
}
