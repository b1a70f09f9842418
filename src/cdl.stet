// Reads the grades in an ASC CDL file, whether it's a .cc, a .ccc or a .cdl.
import scan
import ./elements { Element, read_elements }

// One grade, as the colorist handed it over. Its numbers are kept as text so that none is rounded.
pub data Correction {
  identifier: Text,
  file: Text,
  slope: Text = "1 1 1",
  offset: Text = "0 0 0",
  power: Text = "1 1 1",
  saturation: Text = "1",
}

// The slope, offset and power, as edit lists and ALE files write them.
pub fn Correction.sop(self) -> Text { "({@slope})({@offset})({@power})" }

// What tells one grade from another. The file is left out, since it may be renamed or merged.
pub fn Correction.key(self) -> List<Text> { [@identifier, @sop(), @saturation] }

// Returns the file's grades in order. `file` is its name, without a folder.
pub fn read_corrections(document: Str, file: Str) -> List<Correction> {
  found = read_elements(document)
  values = read_values(found) catch flaw {
    fail scan.new(document).error_at(flaw.offset, flaw.message)
  }

  media = media_names(found)
  var corrections = List<Correction>()
  for position, element in found {
    if not is_grade(element) { continue }
    neutral = Correction {
      identifier: identifier_of(element, media.get(element.parent), file),
      file,
    }

    corrections.push(with_values(neutral, values, position))
  }

  if corrections.is_empty() { fail scan.new(document).error("it has no <ColorCorrection>") }
  corrections
}

fn is_grade(element: Element) -> Bool { element.name == "ColorCorrection" }

const path_separators = ascii_set("/\\")

// Returns the file name in each element's last MediaRef, by that element's position.
fn media_names(found: [Element]) -> Map<Size?, Text> {
  var names = Map<Size?, Text>()
  for element in found {
    if element.name == "MediaRef" and element.attributes.get("ref") is some(ref) {
      names[element.parent] = ref.trim().split_in(path_separators).last() else ""
    }
  }

  names
}

// A grade that has lost its id goes by the media that it names, or else by its file.
fn identifier_of(element: Element, media_name: Str?, file: Str) -> Text {
  if element.attributes.get("id") is some(id) and not id.is_blank() { return id.trim() }
  if media_name is some(name) and not name.is_empty() { return name }
  file.cut_last('.').0
}

table ValueKind | tag: Str     | number_count: Size {
  slope         | "Slope"      | 3
  offset        | "Offset"     | 3
  power         | "Power"      | 3
  saturation    | "Saturation" | 1
}

// Each value's numbers, by its grade's position and its kind.
type Values = Map<(Size, ValueKind), Text>

fn with_values(take grade: Correction, values: Values, position: Size) -> Correction {
  if values.get((position, :slope)) is some(slope) { grade.slope = slope }
  if values.get((position, :offset)) is some(offset) { grade.offset = offset }
  if values.get((position, :power)) is some(power) { grade.power = power }
  if values.get((position, :saturation)) is some(saturation) { grade.saturation = saturation }
  grade
}

// What's wrong with an element, and where that starts in the document.
type Flaw { offset: Size, message: Text }

fn flaw_in(element: Element, problem: Str) -> Flaw {
  Flaw { offset: element.offset, message: "<{element.name}> {problem}" }
}

// Fails at the first flaw, since a value that was skipped would silently change its grade.
fn read_values(found: [Element]) -> Values {
  var values = Values()
  for element in found {
    if ValueKind.all.first_where(kind => kind.tag == element.name) is some(kind) {
      grade = grade_of(found, element)
      value = numbers(element, kind.number_count)
      if values.get_or_insert((grade, kind), value) != value {
        fail flaw_in(element, "differs from an earlier one in its <ColorCorrection>")
      }
    } else if not is_grade(element) and has_stray_numbers(found, element) {
      fail flaw_in(element, "has numbers, but isn't <Slope>, <Offset>, <Power> or <Saturation>")
    }
  }

  values
}

// Returns the position of a value's grade. It has to be directly in a node of that grade, of either
// kind, and all three need the same prefix.
fn grade_of(found: [Element], value: Element) -> Size {
  if value.parent is some(node)
      and node_kind(found[node]) is not none
      and found[node].parent is some(grade)
      and is_grade(found[grade]) {
    if value.prefix == found[node].prefix == found[grade].prefix { return grade }
    fail flaw_in(value, "and its node need the namespace prefix of their <ColorCorrection>")
  }

  fail flaw_in(value, "isn't in a node of a <ColorCorrection>")
}

fn numbers(element: Element, count: Size) -> Text {
  words = element.text.words().list()
  if words.size != count or words.any(word => word.to_float() is none) {
    fail flaw_in(element, "needs {count.with_noun("number", "numbers")}")
  }

  words.join(" ")
}

// Some tools name the nodes as an edit list does. Both kinds hold a grade's values, but only a
// standard one is refused for having other numbers.
type NodeKind = standard | edit_list_style

fn node_kind(element: Element) -> NodeKind? {
  match element.name.lower_ascii() {
    "sopnode" | "satnode" => :standard
    "asc_sop" | "asc_sat" => :edit_list_style
    else => none
  }
}

// True if the element holds only numbers, and is a standard node or is directly in one.
fn has_stray_numbers(found: [Element], element: Element) -> Bool {
  is_in_standard_node = node_kind(element) is some(:standard)
    or (element.parent is some(parent) and node_kind(found[parent]) is some(:standard))
  is_in_standard_node
    and not element.name.ends_with("Description")
    and not element.text.is_blank()
    and element.text.words().all(word => word.to_float() is not none)
}
