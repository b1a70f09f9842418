// Which grades a run finds in its grade files.
import server/scenarios { write_file }
import ./helpers {
  graded_arguments, grades, link, refusal, run_keys, saved_cells, with_example, write_grade,
}

// Returns the identifier, occurrence and file of each grade that these files give.
fn loaded_grades(files: Str) -> List<Text> {
  _ = run_keys("-o o.csv reel1.edl {files}")
  saved_cells("unmatched grade", ["grade", "occurrence", "grade_file"])
}

test "files with one name in different folders are all read, in order" with scenarios {
  with_example(() => {
    write_grade("day1/grades.ccc", "first")
    write_grade("day2/grades.ccc", "second")
    write_grade("day3/grades.ccc", "first")
    expect loaded_grades("day1/grades.ccc day2/grades.ccc day3/grades.ccc")
      == ["first|1|grades.ccc", "second|1|grades.ccc", "first|2|grades.ccc"]
  })
}

// Otherwise each of its grades could be attached to two events without being shared.
test "a file that's named twice is read once, however its path is spelled" with scenarios {
  with_example(() => {
    write_grade("day1/a.cc", "first")
    write_grade("day1/b.cc", "second")
    link("day1", "latest")
    again = each("day1/a.cc", "./day1/a.cc", "day1/../day1/a.cc", "latest/a.cc")
    expect loaded_grades("day1/a.cc {again} day1/b.cc") == ["first|1|a.cc", "second|1|b.cc"]
  })
}

test "a link with a name of its own is a grade of its own" with scenarios {
  with_example(() => {
    write_grade("day1/shot1.cc", "")
    link("shot1.cc", "day1/shot2.cc")
    expect loaded_grades("day1/shot1.cc day1/shot2.cc") == ["shot1|1|shot1.cc", "shot2|1|shot2.cc"]
  })
}

// A grade that another tool has added to, with this as its third line.
fn noted_grade(line: Str) -> Text {
  """
    <ColorCorrection id="A001C003" xmlns:v="urn:vendor" v:id="77">
      <SOPNode><Slope>1.1 1 0.9</Slope></SOPNode>
      {line}
    </ColorCorrection>
    """
}

test "a value outside its grade's own nodes stops the run, with its file and line" with scenarios {
  with_example(() => {
    line = each(
      "<v:Monitor><v:Saturation>0</v:Saturation></v:Monitor>",
      "<Description><Offset>1 1 1</Offset></Description>",
      "<SatNode><v:Saturation>0</v:Saturation></SatNode>",
    )
    write_file("grades.ccc", noted_grade(line))
    message = refusal(graded_arguments)
    expect message.contains("the grades in grades.ccc:") and message.contains("on line 3,")
  })
}

test "another tool's id doesn't rename a grade" with scenarios {
  with_example(() => {
    (line, saturation): (Str, Str) =
      each(("", "1"), ("<ASC_SAT><Saturation>0.5</Saturation></ASC_SAT>", "0.5"))
    write_file("grades.ccc", noted_grade(line).replace("v:id", each("v:id", "xml:id")))
    _ = run_keys(graded_arguments)
    expect saved_cells("unmatched grade", ["grade", "asc_sop", "asc_sat"])
      == ["A001C003|(1.1 1 0.9)(0 0 0)(1 1 1)|{saturation}"]
  })
}

const decision = """
  <ColorDecision>
    <MediaRef ref="a/A001.mov"/><ColorCorrection/>
    <MediaRef ref="b/B002.mov"/><ColorCorrection/>
    <ColorCorrection id="own"><ASC_SOP><Slope>2 1 1</Slope><Gain>3</Gain></ASC_SOP></ColorCorrection>
  </ColorDecision>
  """

test "the last MediaRef names the grades beside it, and ASC_SOP may hold other numbers"
    with scenarios {
  with_example(() => {
    write_file("grades.ccc", decision)
    _ = run_keys(graded_arguments)
    expect saved_cells("unmatched grade", ["grade", "occurrence", "asc_sop", "asc_sat"]) == [
      "B002.mov|1|(1 1 1)(0 0 0)(1 1 1)|1",
      "B002.mov|2|(1 1 1)(0 0 0)(1 1 1)|1",
      "own|1|(2 1 1)(0 0 0)(1 1 1)|1",
    ]
  })
}

test "other numbers in a SOPNode stop the run, with their element and line" with scenarios {
  with_example(() => {
    write_file("grades.ccc", decision.replace("ASC_SOP", "SOPNode"))
    message = refusal(graded_arguments)
    expect message.contains("<Gain> has numbers") and message.contains("on line 4,")
  })
}
