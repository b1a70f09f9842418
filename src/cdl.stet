// Reads the grades in an ASC CDL file, whether it's a .cc, a .ccc or a .cdl.
import scan
import ./elements { Element, read_elements }

// One grade, as the colorist handed it over. Its numbers are kept as text so that none is rounded.
pub data Correction {
  identifier: Text,
  file: Text,
  slope: Text = "1 1 1",
  offset: Text = "0 0 0",
  power: Text = "1 1 1",
  saturation: Text = "1",
}

// The slope, offset and power, as edit lists and ALE files write them.
pub fn Correction.sop(self) -> Text { "({@slope})({@offset})({@power})" }

// What tells one grade from another. The file is left out, since it may be renamed or merged.
pub fn Correction.key(self) -> List<Text> { [@identifier, @sop(), @saturation] }

// Returns the file's grades in order. `file` is its name, without a folder.
pub fn read_corrections(document: Str, file: Str) -> List<Correction> {
  found = read_elements(document)

  // Both of these are keyed by the position of an element.
  var corrections = Map<Size, Correction>(), media_names = Map<Size?, Text>()
  for element in found {
    if element.name == "MediaRef" and element.attributes.get("ref") is some(ref) {
      media_names[element.parent] = ref.trim().split_in(path_separators).last() else ""
    }
  }

  // Each value that has been read, by the position of its grade and its own name.
  var values = Map<(Size, Text), Text>()
  for position, element in found {
    if element.name == "ColorCorrection" {
      identifier = identifier_of(element, media_names.get(element.parent), file)
      corrections[position] = Correction { identifier, file }
    } else if element.name is "Slope" | "Offset" | "Power" | "Saturation" {
      // A value that was skipped would silently turn a grade into no grade at all.
      node = element.parent else fail misplaced(document, element)
      owner = found[node].parent else fail misplaced(document, element)
      edit correction = corrections.get(owner) else fail misplaced(document, element)
      if not holds_values(found[node]) { fail misplaced(document, element) }
      if element.prefix != found[owner].prefix or found[node].prefix != found[owner].prefix {
        message =
          "<{element.name}> and its node need the namespace prefix of their <ColorCorrection>"
        fail scan.new(document).error_at(element.offset, message)
      }

      value = numbers(document, element, if element.name == "Saturation" { 1 } else { 3 })
      if values.get_or_insert((owner, element.name), value) != value {
        message = "<{element.name}> differs from an earlier one in its <ColorCorrection>"
        fail scan.new(document).error_at(element.offset, message)
      }

      match element.name {
        "Slope" => correction.slope = value
        "Offset" => correction.offset = value
        "Power" => correction.power = value
        else => correction.saturation = value
      }
    } else if has_stray_numbers(found, element) {
      message = "<{element.name}> has numbers, but isn't <Slope>, <Offset>, <Power> or <Saturation>"
      fail scan.new(document).error_at(element.offset, message)
    }
  }

  if corrections.is_empty() { fail scan.new(document).error("it has no <ColorCorrection>") }
  corrections.values()
}

const path_separators = ascii_set("/\\")

// A grade that has lost its id goes by the media that it names, or else by its file.
fn identifier_of(element: Element, media_name: Str?, file: Str) -> Text {
  if element.attributes.get("id") is some(id) and not id.is_blank() { return id.trim() }
  if media_name is some(name) and not name.is_empty() { return name }
  file.cut_last('.').0
}

fn numbers(document: Str, element: Element, count: Size) -> Text {
  words = element.text.words().list()
  if words.size != count or words.any(word => word.to_float() is none) {
    message = "<{element.name}> needs {count.with_noun("number", "numbers")}"
    fail scan.new(document).error_at(element.offset, message)
  }

  words.join(" ")
}

// True if the element holds only numbers, and is where a value belongs.
fn has_stray_numbers(found: [Element], element: Element) -> Bool {
  is_in_node = is_node(element) or (element.parent is some(parent) and is_node(found[parent]))
  is_in_node
    and not element.name.ends_with("Description")
    and not element.text.is_blank()
    and element.text.words().all(word => word.to_float() is not none)
}

fn is_node(element: Element) -> Bool { element.name.lower_ascii() is "sopnode" | "satnode" }

// Some tools name the nodes as an edit list does.
fn holds_values(element: Element) -> Bool {
  is_node(element) or element.name.lower_ascii() is "asc_sop" | "asc_sat"
}

fn misplaced(document: Str, element: Element) -> scan.ParseError {
  message = "<{element.name}> isn't in a node of a <ColorCorrection>"
  scan.new(document).error_at(element.offset, message)
}
