// What --graded writes, and when it may.
import file_details
import server/scenarios { main_host, read_file, write_file }
import ./helpers {
  a001c0, a002c, arguments, b001_tom, dji0042, down, edit_list, graded_arguments, grades, link,
  press, quit, refusal, run_keys, saved_pairs, start, type_cell, up, with_below, with_example,
}

// These pair a001c0 with 001, the first A002C with 005 and dji0042 with 007.
const three_pairs = "\rwide\r{down}\rstreet\r{down}\rharbor\r"

test "quitting writes the graded list, and the same CSV carries on from that" with scenarios {
  with_example(() => {
    expect run_keys(graded_arguments, three_pairs) == "gradematch: g.edl: 3 of 8 events graded\n"
    expect read_file("g.edl") == with_below(edit_list, [(5, a001c0), (15, a002c), (20, dji0042)])

    message = run_keys("--out o.csv --graded h.edl g.edl grades.ccc", "\t{down.repeat(6)}x")
    expect message.lines() == [
      "gradematch: h.edl: 2 of 8 events graded",
      "gradematch: h.edl: old grade comments left out: 6",
    ]
    expect read_file("h.edl") == with_below(edit_list, [(5, a001c0), (15, a002c)])
  })
}

test "a shared grade is written for each of its events, but not for a removed one" with scenarios {
  with_example(() => {
    message = run_keys(graded_arguments, "\rwide\r{up}sf\t{down.repeat(2)}dy")
    expect message == "gradematch: g.edl: 3 of 7 events graded\n"
    expect read_file("g.edl") == with_below(edit_list, [(5, a001c0), (7, a001c0), (11, a001c0)])
    expect run_keys(graded_arguments, "x") == "gradematch: g.edl: 0 of 7 events graded\n"
    expect read_file("g.edl") == edit_list.utf8()
  })
}

test "each side of a key and each listing of an event is graded, and old grades go" with scenarios {
  with_example(() => {
    list = """
      001  A001C003 V  K B      09:12:04:10 09:12:10:10 01:00:00:00 01:00:06:00
      001  B001C004 V  K    000 09:58:11:02 09:58:17:02 01:00:00:00 01:00:06:00
      * FROM CLIP NAME: 12-1 Kitchen wide
      * KEY CLIP NAME: 14-2 Screen insert
      002  DJI_0042 V  C        00:01:12:00 00:01:21:00 01:00:06:00 01:00:15:00
      * asc_sat 0.5
      M2   DJI_0042       048.0 00:01:12:00

      FCM: NON-DROP FRAME
      003  SCORE    AA C        00:00:00:00 00:00:15:00 01:00:00:00 01:00:15:00
      *ASC_CC_XML dailies_7
      002  DJI_0042 V  C        00:01:12:00 00:01:21:00 01:00:06:00 01:00:15:00
      """
    write_file("reel1.edl", list)
    message = run_keys(graded_arguments, "\rwide\r\rinsert\r{down.repeat(2)}\rdji\r")
    expect message.lines() == [
      "gradematch: g.edl: 3 of 3 events graded",
      "gradematch: g.edl: old grade comments left out: 2",
    ]
    expected = with_below(list, [(1, a001c0), (4, b001_tom), (7, dji0042), (12, dji0042)])
    expect read_file("g.edl")
      == expected.replace("* asc_sat 0.5\n", "").replace("*ASC_CC_XML dailies_7\n", "")
  })
}

test "a Latin-1 list keeps its bytes, and its last line is ended only for a grade" with scenarios {
  with_example(() => {
    list = edit_list.lines()[..7].join("\r\n".bytes).replace("Mara", ['M', 0xe1, 'r', 'a'])
    write_file("reel1.edl", list)
    write_file("grades.ccc", `<ColorCorrection id="flat"/>`)
    _ = run_keys(graded_arguments, "\rclose\r")
    expect scenarios.read_file_bytes("g.edl")
      == concat([list, "\r\n*ASC_SOP (1 1 1)(0 0 0)(1 1 1)\r\n*ASC_SAT 1\r\n"])
    expect run_keys(graded_arguments, "x") == "gradematch: g.edl: 0 of 2 events graded\n"
    expect scenarios.read_file_bytes("g.edl") == list
  })
}

test "the graded list is never an input, the CSV or another cut" with scenarios {
  with_example(() => {
    write_file("reel2.edl", edit_list.replace("09:12:04:10", "09:12:04:11"))
    main_host().edit_disk(disk => disk.files["day1/notes"] = [])
    link("reel1.edl", "link.edl")
    link("o.csv", "link.csv")
    main_host().run_function(() => file_details.make_hard_link("reel1.edl", "hard.edl") catch e {
      panic("{e}")
    })

    for (file, rest, reason) in [
      ("./reel1.edl", "o.csv reel1.edl", "it's the edit list"),
      ("link.edl", "o.csv reel1.edl", "it's the edit list"),
      ("hard.edl", "o.csv reel1.edl", "it's the edit list"),
      ("reel1.edl", "o.csv link.edl", "it's the edit list"),
      ("grades.ccc", "o.csv reel1.edl", "it's a grade file"),
      ("./o.csv", "o.csv reel1.edl", "it's the CSV"),
      ("day1/../o.csv", "o.csv reel1.edl", "it's the CSV"),
      ("link.csv", "o.csv reel1.edl", "it's the CSV"),
      ("o.csv", "link.csv reel1.edl", "it's the CSV"),
      ("reel2.edl", "o.csv reel1.edl", "it isn't empty or a copy of this edit list"),
      ("day1", "o.csv reel1.edl", "it isn't a plain file"),
    ] {
      for option in ["", " --drop-stale"] {
        expect refusal("--graded {file} --out {rest} grades.ccc{option}")
          .contains("{file}: {reason}")
      }
    }
  })
}

test "an empty file is replaced by the graded list, unless it's the CSV" with scenarios {
  with_example(() => {
    write_file("o.csv", "")
    expect refusal("--graded ./o.csv --out o.csv reel1.edl grades.ccc").contains("it's the CSV")
    write_file("g.edl", "")
    _ = run_keys(graded_arguments)
    expect read_file("g.edl") == edit_list.utf8()
  })
}

test "a list isn't graded if the CSV wouldn't resume on the copy" with scenarios {
  with_example(() => {
    write_file("reel1.edl", concat([edit_list.replace("Mara", "Mára"), "*ASC_CC_XML caf", [0xe9]]))
    expect refusal(graded_arguments).contains("g.edl: the edit list mixes encodings")
    expect run_keys(arguments) == ""
  })
}

test "the file is checked again at the end, and the list is copied as it began" with scenarios {
  with_example(() => {
    first = start(graded_arguments)
    press(first, "\rwide\r", "Paired a001c0")
    write_file("g.edl", "notes")
    expect quit(first) == 1 and first.stderr().contains("g.edl: it isn't empty or a copy")
    expect saved_pairs() == ["001 a001c0"] and read_file("g.edl") == "notes"

    scenarios.remove_file("g.edl")
    second = start(graded_arguments)
    write_file("reel1.edl", edit_list.replace("Gulls", "Terns"))
    expect quit(second) == 0 and read_file("g.edl") == with_below(edit_list, [(5, a001c0)])
  })
}

test "a link to the edit list that's made during the run is refused" with scenarios {
  with_example(() => {
    process = start(graded_arguments)
    press(process, "\rwide\r", "Paired a001c0")
    link("reel1.edl", "g.edl")
    expect quit(process) == 1 and process.stderr().contains("g.edl: it's the edit list")
    expect read_file("reel1.edl") == edit_list.utf8()
  })
}

test "Ctrl-C and a stale CSV leave the graded list alone" with scenarios {
  with_example(() => {
    _ = run_keys(graded_arguments, three_pairs)
    before = read_file("g.edl")
    process = start(graded_arguments)
    process.type_text("x\x03")
    expect process.wait_for_exit(1m) == 130 and process.stderr() == ""
    saved = read_file("o.csv") else ""
    expect saved.contains("\nunmatched event,001,") and read_file("g.edl") == before

    type_cell(2, "scene", "13")
    scenarios.remove_file("g.edl")
    expect saved.lines()[1].starts_with(`"paired","005"`)
    expect refusal(graded_arguments).contains("o.csv line 2: its scene cell")
  })
}

test "a signal, or a CSV that can't be saved, writes no graded list" with scenarios {
  with_example(() => {
    process = start(graded_arguments)
    if each(true, false) {
      process.signal(:term)
      expect process.wait_for_exit(1m) == 143
    } else {
      write_file("o.csv", "my notes")
      expect quit(process) == 1
    }

    expect read_file("g.edl") is none
  })
}

test "if the graded list can't be written, the CSV is still saved" with scenarios {
  with_example(() => {
    process = start("--graded lost/g.edl {arguments}")
    process.type_text("\rwide\r")
    expect quit(process) == 1 and saved_pairs() == ["001 a001c0"]
    expect process.stderr().contains("can't write the graded list to lost/g.edl")
    expect not process.stderr().contains("events graded")
  })
}

test "whatever fails, the graded list is the old one, or the new one of a saved CSV"
    with scenarios {
  with_example(() => {
    _ = run_keys(graded_arguments, "\rwide\r")
    process = start(graded_arguments)
    var exit_code: Int? = none
    simulate(() => {
      process.type_text("n\r\rq")
      exit_code = process.wait_for_exit(1m)
    })

    process.signal(:kill)
    if read_file("g.edl") == with_below(edit_list, [(5, a001c0), (9, b001_tom)]) {
      expect saved_pairs() == ["001 a001c0", "003 b001_TOM"]
    } else {
      expect exit_code != 0 and read_file("g.edl") == with_below(edit_list, [(5, a001c0)])
    }
  })
}

test "of two cuts that are graded into one file at once, only one is written" with scenarios {
  with_example(() => {
    recut = edit_list.replace("Gulls", "Terns")
    write_file("reel2.edl", recut)
    first = start(graded_arguments)
    second = start("--out p.csv --graded g.edl reel2.edl grades.ccc")
    first.type_text("q")
    second.type_text("q")
    outcome = (first.wait_for_exit(1m), second.wait_for_exit(1m), read_file("g.edl"))
    expect outcome == (0, 1, edit_list.utf8()) or outcome == (1, 0, recut.utf8())
  })
}
