// Adding the rest of a take with t.
import server/scenarios { read_file }
import ./helpers {
  a001c0, down, edit_list, expect_pairs, graded_arguments, grades, press, quit, run_keys,
  saved_cells, screen, start, start_on, up, with_below, with_example,
}

// Returns the shared scene of each unmatched grade that has one.
fn saved_shares() -> List<Text> {
  saved_cells("unmatched grade", ["shared_scene"]).filter(scene => not scene.is_empty())
}

test "t grades the rest of a take, and that's saved, written and resumed" with scenarios {
  with_example(() => {
    process = start(graded_arguments)
    press(process, "\rmara\r{up}t", "Attached a001c0 to 1 more event.")
    expect quit(process) == 0 and process.stderr() == "gradematch: g.edl: 2 of 8 events graded\n"
    expect_pairs(["002 a001c0 12", "004 a001c0 12"])
    expect read_file("g.edl") == with_below(edit_list, [(7, a001c0), (11, a001c0)])

    saved = read_file("o.csv")
    second = start(graded_arguments)
    press(second, "", "Events: 6 of 8 unmatched")
    expect quit(second) == 0 and second.stderr() == process.stderr() and read_file("o.csv") == saved
  })
}

test "a second t adds nothing, and one u takes back the first with its mark" with scenarios {
  with_example(() => {
    process = start(graded_arguments)
    press(process, "\rmara\r{up}tt", "There's no event to add")
    process.type_text("u")
    expect_pairs(["002 a001c0"])
    process.type_text("u")
    expect_pairs([])
    expect saved_shares() == [] and quit(process) == 0
  })
}

test "a t that adds nothing says why, and leaves no mark and nothing to undo" with scenarios {
  with_example(() => {
    process = start(graded_arguments)
    press(process, "\rmara\r\rmara\r{up}{up}t", "There's no event to add")
    press(process, "{down.repeat(5)}t", "It's on no event")
    expect_pairs(["002 a001c0", "004 b001_TOM"])
    expect saved_shares() == []
    process.type_text("u")
    expect_pairs(["002 a001c0"])
    expect quit(process) == 0
  })
}

const intercut = """
  001  A001C003 V  C  09:12:04:00 09:12:06:00 01:00:00:00 01:00:02:00
  * FROM CLIP NAME: 12-1 Kitchen wide
  002  A001C007 V  C  09:41:30:00 09:41:32:00 01:00:02:00 01:00:04:00
  * FROM CLIP NAME: 12A-3 Mara close
  003  B001C007 V  C  09:41:32:00 09:41:34:00 01:00:04:00 01:00:06:00
  * FROM CLIP NAME: 12A-3 Mara close
  004  A001C003 V  C  09:12:20:00 09:12:22:00 01:00:06:00 01:00:08:00
  * FROM CLIP NAME: 12-1 Kitchen wide
  005  A001C007 V  C  09:41:40:00 09:41:42:00 01:00:08:00 01:00:10:00
  * FROM CLIP NAME: 12A-3 Mara close
  006  A001C007 V  C  09:43:00:00 09:43:02:00 01:00:10:00 01:00:12:00
  * FROM CLIP NAME: 12A-4 Mara close
  007  A001C007 V  C  09:41:50:00 09:41:52:00 01:00:12:00 01:00:14:00
  * FROM CLIP NAME: 12A-3 Mara close
  """

test "t passes over another reel and another clip name" with scenarios {
  with_example(() => {
    process = start_on(intercut)
    press(process, "\ra001c007{down}\r", "Paired a001c0 with event 005.")
    press(process, "{up}t", "Attached a001c0 to 2 more events.")
    expect_pairs(["002 a001c0 12", "005 a001c0 12", "007 a001c0 12"])
    expect screen(process)
      .contains("enter pair  s unshare  f fill  t add  x unpair  d remove  n next  u undo  q quit")
    expect quit(process) == 0
  })
}

test "t fills each of a shared grade's takes, and u leaves its mark" with scenarios {
  with_example(() => {
    process = start_on(intercut)
    press(process, "\t{down.repeat(6)}dy", "Removed event 007.")
    press(process, "\t\rwide\r{up}s\rmara\r", "Paired a001c0 with event 002.")
    press(process, "t", "Attached a001c0 to 2 more events.")
    expect_pairs(["001 a001c0 12", "002 a001c0 12", "004 a001c0 12", "005 a001c0 12"])
    expect saved_cells("removed event", ["event"]) == ["007"]
    process.type_text("u")
    expect_pairs(["001 a001c0 12", "002 a001c0 12"])
    expect quit(process) == 0
  })
}

test "t leaves another grade's event alone" with scenarios {
  with_example(() => {
    process = start_on(intercut)
    press(process, "\ra001c007\r\ra001c007\r", "Paired b001_TOM with event 005.")
    press(process, "{up}{up}t", "Attached a001c0 to 1 more event.")
    expect_pairs(["002 a001c0 12", "005 b001_TOM", "007 a001c0 12"])
    expect quit(process) == 0
  })
}

test "t doesn't take events with no clip name for one take" with scenarios {
  with_example(() => {
    lines = intercut.lines().map(line => if line.starts_with("*") { "* SCENE: 12" } else { line })
    process = start_on(lines.join("\n"))
    press(process, "\ra001c007\r{up}t", "There's no event to add")
    expect_pairs(["002 a001c0"])
    expect quit(process) == 0
  })
}

test "a take that's in two scenes is filled in one, and its CSV resumes" with scenarios {
  with_example(() => {
    process = start_on("{intercut}\n* SCENE: 30")
    press(process, "\ra001c007\r{up}t", "to 1 more event. Left out 1 outside its scene.")
    expect quit(process) == 0
    expect run_keys(graded_arguments) == "gradematch: g.edl: 2 of 7 events graded\n"
    expect_pairs(["002 a001c0 12", "005 a001c0 12"])
  })
}
