// Carrying on from a CSV, when it or the inputs have changed.
import server/scenarios { read_file, write_file }
import ./helpers {
  a001c0, arguments, dji0042, down, edit_list, grades, refusal, run_keys, saved_cells, saved_events,
  saved_grades, saved_pairs, type_cell, up, with_example, write_grade,
}

// Returns the lines of the CSV that a message names.
fn named_lines(message: Str) -> List<Int> {
  message.lines().filter_map(line => (try line.cut_text("o.csv line ").1).cut(':').0.to_int())
}

test "a file that isn't a report is left alone" with scenarios {
  with_example(() => {
    expect refusal("--drop-stale -o reel1.edl reel1.edl grades.ccc").contains("can't resume")
    expect read_file("reel1.edl") == edit_list.utf8()
  })
}

test "a report that has been saved in another encoding is left alone" with scenarios {
  with_example(() => {
    _ = run_keys(arguments)
    latin1 = (read_file("o.csv") else "").bytes.replace("Gulls", ['C', 'a', 'f', 0xe9])
    write_file("o.csv", latin1)
    expect refusal("--drop-stale {arguments}").contains("it isn't UTF-8")
    expect scenarios.read_file_bytes("o.csv") == latin1
  })
}

test "a pairing that no longer fits is dropped only on request" with scenarios {
  with_example(() => {
    _ = run_keys(arguments, "\r\r\r\r")
    write_file("grades.ccc", grades.replace("b001_TOM", "b001_ANN"))
    expect refusal(arguments).contains("line 3: its grade isn't in the grade files")
    expect saved_pairs().size == 2
    _ = run_keys("--drop-stale {arguments}")
    expect saved_pairs() == ["001 a001c0"]
  })
}

test "a pairing that was saved with its sound's name or scene is stale" with scenarios {
  with_example(() => {
    sound = "008  S001 A C 00:00:03:00 00:00:07:00 01:00:38:00 01:00:42:00"
    comments = "* FROM CLIP NAME: gulls.wav\n* SCENE: 12"
    write_file("reel1.edl", edit_list.replace("Gulls", "Gulls\n{sound}\n{comments}"))
    _ = run_keys(arguments, "\rgulls\r")
    (column, text, kept): (Str, Str, List<Text>) =
      each(("clip", "gulls.wav", []), ("scene", "12", ["008 a001c0"]))
    type_cell(2, column, text)
    expect named_lines(refusal(arguments)) == [2]
    expect named_lines(run_keys("--drop-stale {arguments}")) == [2] and saved_pairs() == kept
  })
}

test "a removed grade whose file is left out is forgotten only on request" with scenarios {
  with_example(() => {
    write_grade("old.cc", "old_look")
    with_old = "-o o.csv reel1.edl old.cc grades.ccc"
    _ = run_keys(with_old, "dy")
    expect named_lines(refusal(arguments)) == [16]
    expect run_keys(with_old) == "" and saved_grades("removed grade") == ["old_look"]
    expect named_lines(run_keys("--drop-stale {arguments}")) == [16]
    expect read_file("o.csv")?.contains("old_look") == false
  })
}

test "a removed event that has been trimmed comes back only on request" with scenarios {
  with_example(() => {
    _ = run_keys(arguments, "\t{down.repeat(7)}dy")
    expect saved_cells("removed event", ["event"]) == ["008"]
    write_file("reel1.edl", edit_list.replace("38:00 01:00:42:00", "38:00 01:00:41:00"))
    expect named_lines(refusal(arguments)) == [15]
    expect named_lines(run_keys("--drop-stale {arguments}")) == [15]
    expect saved_cells("unmatched event", ["event"]).has("008")
  })
}

test "when one of two identical grades leaves, the removed one's line is stale" with scenarios {
  with_example(() => {
    write_grade("a.cc", "twin")
    write_grade("b.cc", "twin")
    _ = run_keys("-o o.csv reel1.edl a.cc b.cc", "dy")
    only_b = "-o o.csv reel1.edl b.cc"
    expect named_lines(refusal(only_b)) == [11]
    expect named_lines(run_keys("--drop-stale {only_b}")) == [11]
    expect saved_grades("unmatched grade") == ["twin"] and saved_grades("removed grade") == []
    expect run_keys(only_b) == "" and saved_grades("unmatched grade") == ["twin"]
  })
}

test "a grade or a scene that's typed into the file is erased only on request" with scenarios {
  with_example(() => {
    _ = run_keys(arguments, "\rwide\r")
    work = read_file("o.csv")
    type_cell(13, "grade", "dji0042")
    type_cell(14, "scene", "15")
    message = refusal(arguments)
    expect named_lines(message) == [13, 14] and message.contains("line 13: its grade cell")
    expect message.contains("line 14: its scene cell") and message.contains("set in the EDL")
    expect named_lines(run_keys("--drop-stale {arguments}")) == [13, 14]
    expect read_file("o.csv") == work and saved_pairs() == ["001 a001c0"]
  })
}

test "giving up a typed cell keeps its line's pairing or removal" with scenarios {
  with_example(() => {
    _ = run_keys(arguments, "\rwide\r{down.repeat(4)}dy")
    work = read_file("o.csv")
    type_cell(2, "scene", "13")
    type_cell(14, "event", "004")
    message = refusal(arguments)
    expect named_lines(message) == [2, 14] and message.contains("line 14: its event cell")
    expect named_lines(run_keys("--drop-stale {arguments}")) == [2, 14]
    expect read_file("o.csv") == work and saved_grades("removed grade") == ["test_chart"]
    expect saved_events("paired") == ["001|12-1 Kitchen wide|12"]
  })
}

test "an empty scene and a grade's file are refreshed without a word" with scenarios {
  with_example(() => {
    _ = run_keys(arguments, "\rwide\r")
    type_cell(2, "scene", "")
    write_file("reel1.edl", edit_list.replace("Gulls", "Gulls\n* SCENE: 15"))
    write_file("day1.ccc", grades)
    scenarios.remove_file("grades.ccc")
    expect run_keys("-o o.csv reel1.edl day1.ccc") == ""
    expect saved_cells("paired", ["event", "scene", "grade_file"]) == ["001|12|day1.ccc"]
    expect saved_events("unmatched event").has("008|Gulls|15")
  })
}
