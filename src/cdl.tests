const collection = """
  <?xml version="1.0" encoding="UTF-8"?>
  <ColorCorrectionCollection xmlns="urn:ASC:CDL:v1.01">
    <ColorCorrection id=" a001c0 ">
      <SOPNode>
        <Description>warm</Description>
        <Slope>1.100000 1.0
          0.9</Slope>
        <Offset>-0.01 0 1e-3</Offset>
        <Power>1 1 1.2</Power>
      </SOPNode>
      <SatNode><Saturation>0.80</Saturation></SatNode>
    </ColorCorrection>
    <ColorCorrection id="a001c0"><SATNode><Saturation>0</Saturation></SATNode></ColorCorrection>
  </ColorCorrectionCollection>
  """

fn identifiers(document: Str) -> List<Text> {
  read_corrections(document, "day.1.cdl").map(correction => correction.identifier)
}

test "grades keep their digits, and two may have one identifier" {
  found = read_corrections(collection, "day1.ccc")
  expect found.map(each_one => (each_one.identifier, each_one.sop(), each_one.saturation)) == [
    ("a001c0", "(1.100000 1.0 0.9)(-0.01 0 1e-3)(1 1 1.2)", "0.80"),
    ("a001c0", "(1 1 1)(0 0 0)(1 1 1)", "0"),
  ]
  expect found.all(correction => correction.file == "day1.ccc")
}

test "a grade with no id goes by its media, or else by its file" {
  expect identifiers("""
    <ColorDecisionList>
      <ColorDecision><ColorCorrection/><MediaRef ref="cards/A001C003.mov"/></ColorDecision>
      <ColorDecision><MediaRef ref="B002.mov"/><ColorCorrection id="own"/></ColorDecision>
      <ColorDecision><ColorCorrection id=" "/></ColorDecision>
    </ColorDecisionList>
    """)
    == ["A001C003.mov", "own", "day.1"]
}

test "grades that are the same in every way are all kept" {
  expect identifiers(`<ColorCorrection id="a"/>`.repeat(2)) == ["a", "a"]
}

test "an id may be escaped, and the media may have a Windows path" {
  expect identifiers(`<ColorCorrection id="R&amp;D"/>`) == ["R&D"]
  expect identifiers(`<ColorCorrection/><MediaRef ref="D:\cards\A001.mov"/>`) == ["A001.mov"]
}

test "a reference to a grade isn't one" {
  expect identifiers(`<ColorCorrection id="a"/><ColorCorrectionRef ref="a"/>`) == ["a"]
}

test "each value goes to its own grade, and a missing one is neutral" (
  given: List<(u8?, u8?, u8?, u8?)>,
) {
  var document = `<ColorCorrection id="first"/>`
  var expected: List<Correction> = [Correction { identifier: "first", file: "a.ccc" }]
  for at, (slope, offset, power, saturation) in given {
    correction = Correction {
      identifier: "{at}",
      file: "a.ccc",
      slope: slope.map(n => "{n} 2 3") else "1 1 1",
      offset: offset.map(n => "4 {n} 5") else "0 0 0",
      power: power.map(n => "6 7 {n}") else "1 1 1",
      saturation: saturation.map(n => "0.{n}") else "1",
    }

    document.add("<ColorCorrection id='{at}'><SOPNode>")
    if slope is not none { document.add("<Slope>{correction.slope}</Slope>") }
    if offset is not none { document.add("<Offset>{correction.offset}</Offset>") }
    if power is not none { document.add("<Power>{correction.power}</Power>") }
    document.add("</SOPNode><SatNode>")
    if saturation is not none {
      document.add("<Saturation>{correction.saturation}</Saturation>")
    }

    document.add("</SatNode></ColorCorrection>")
    expected.push(correction)
  }

  expect read_corrections(document, "a.ccc") == expected
}

test "a value that isn't the right count of numbers is refused, with its line" {
  damaged = collection.replace("-0.01 0 1e-3", each("", "0 0", "0 0 0 0", "0 0 nan", "0,1 0 0"))
  expect identifiers(damaged) fails scan.ParseError {
    message: "<Offset> needs 3 numbers",
    line: 8,
    ..,
  }
}

test "a value in the wrong place is refused" {
  slope = "<Slope>1 1 1</Slope>"
  expect identifiers(
    each(
      slope,
      "<ColorCorrection>{slope}</ColorCorrection>",
      "<a><ColorCorrection/><SOPNode>{slope}</SOPNode></a>",
    )
  ) fails scan.ParseError { message: "<Slope> isn't in a node of a <ColorCorrection>", .. }
}

test "a value with a misspelled name is refused" {
  expect identifiers(collection.replace("Slope>", "slope>")) fails scan.ParseError { line: 6, .. }
}

test "however a node or a value is renamed, its numbers are read or the file is refused" {
  name = each("SOPNode", "SatNode", "Slope", "Offset", "Power", "Saturation")
  other = each(name.lower_ascii(), name.upper_ascii(), name[..3], "ASC_{name}")
  damaged = each(
    collection.replace("{name}>", "{other}>"),
    collection.replace("{name}>", "{other}>").replace("Node>", "node>"),
    collection.replace("<{name}>", "").replace("</{name}>", ""),
  )
  found = read_corrections(damaged, "a.ccc") catch _ { return }
  expect found == read_corrections(collection, "a.ccc")
}

test "a description or another tool's note may hold numbers" {
  annotated = collection
    .replace(
      "<Description>warm</Description>",
      "<Description>12</Description><InputDescription>709</InputDescription><Note>take 2</Note>",
    )
    .replace("</SOPNode>", "</SOPNode><Scene>12</Scene>")
  expect read_corrections(annotated, "a.ccc") == read_corrections(collection, "a.ccc")
}

test "a grade inside another's node is a grade, whatever text it has" {
  inner = `<SOPNode><ColorCorrection id="b">2</ColorCorrection></SOPNode>`
  expect identifiers("<ColorCorrection id='a'>{inner}</ColorCorrection>") == ["a", "b"]
}

test "a grade may repeat a value, but not contradict it" {
  same = collection.replace("</SOPNode>", "<Power>1 1 1.2</Power></SOPNode>")
  expect read_corrections(same, "a.ccc") == read_corrections(collection, "a.ccc")
  expect identifiers(
    collection.replace("</SOPNode>", "<Power>2 2 2</Power></SOPNode>")
  ) fails scan.ParseError {
    message: "<Power> differs from an earlier one in its <ColorCorrection>",
    line: 10,
    ..,
  }
}

test "a file with no grade is refused" {
  expect identifiers(each("", "TITLE: REEL 1", "<html/>")) fails scan.ParseError { .. }
}

test "a file that's cut short is refused wherever the cut is" {
  for size in 0..collection.size {
    expect identifiers(collection[..size]) fails scan.ParseError { .. }
  }
}

table Prefix | text: Str {
  plain      | ""
  cdl        | "cdl:"
  vendor     | "v:"
}

table Holder  | text: Str     | is_node: Bool {
  sop_node    | "SOPNode"     | true
  sat_node    | "SATNode"     | true
  asc_sop     | "asc_sop"     | true
  asc_sat     | "ASC_SAT"     | true
  description | "Description" | false
  monitor     | "Monitor"     | false
  other_node  | "LUTNode"     | false
}

type Holders = List<(Prefix, Holder)> where it.size <= 2

test "a value counts only directly in a node with its grade's prefix, or else it's refused" (
  holders: Holders,
) {
  (grade_prefix, value_prefix) = (each(Prefix.all), each(Prefix.all))
  neutral = Correction { identifier: "a", file: "a.cc" }
  (name, value, expected): (Str, Str, Correction) = each(
    ("Slope", "2 3 4", Correction { ..neutral, slope: "2 3 4" }),
    ("Offset", "2 3 4", Correction { ..neutral, offset: "2 3 4" }),
    ("Power", "2 3 4", Correction { ..neutral, power: "2 3 4" }),
    ("Saturation", "2", Correction { ..neutral, saturation: "2" }),
  )
  var document = "\n" + wrapped(value_prefix, name, value)
  for (prefix, holder) in holders { document = wrapped(prefix, holder.text, document) }
  document = wrapped(grade_prefix, "ColorCorrection", document)

  if holders is [(prefix, holder)] and holder.is_node and prefix == grade_prefix == value_prefix {
    expect read_corrections(document, "a.cc") == [expected]
  } else {
    expect read_corrections(document, "a.cc") fails scan.ParseError { line: 2, .. }
  }
}

fn wrapped(prefix: Prefix, name: Str, contents: Str) -> Text {
  "<{prefix.text}{name}>{contents}</{prefix.text}{name}>"
}

test "a plain id or ref counts, whatever other attributes are around it" (
  before: List<Prefix>,
  after: List<Prefix>,
) {
  (start, name): (Str, Str) =
    each(("<ColorCorrection", "id"), ("<ColorCorrection/><MediaRef", "ref"))
  others = [before, after].map(prefixes => {
    prefixes
      .map(prefix => " {prefix.text}{if prefix is :plain { "u" } else { "" }}{name}='77'")
      .join("")
  })

  expect identifiers("{start}{others[0]} {name}='own'{others[1]}/>") == ["own"]
}

test "with no plain id, the last one that has a prefix counts" {
  expect identifiers(`<cdl:ColorCorrection v:id="77" cdl:id="own"/>`) == ["own"]
}
