// Reads as much of XML as CDL files use: nested elements, their attributes and their text.
import scan { Scanner }

// Names are given without their namespace prefixes.
pub data Element {
  // This is empty if the element has none.
  prefix: Text,
  name: Text,
  // The position of the element around this one, which always comes earlier in the list.
  parent: Size?,
  // Where its opening tag starts in the document.
  offset: Size,
  // Of those that have one name, a plain one is kept over any that has a prefix.
  attributes: Map<Text, Text> = Map(),
  text: Text = "",
}

const name_bytes = ascii_set_where(byte => {
  byte is 'a'..='z' | 'A'..='Z' | '0'..='9' | '_' | '-' | '.' | ':'
})

// Returns every element, in the order of their opening tags.
pub fn read_elements(document: Str) -> List<Element> {
  var scanner = scan.new(document), elements = List<Element>(), open = List<Size>()
  loop {
    text = unescape(scanner.eat_until('<'))
    if open.last() is some(current) { elements[current].text.add(text) }
    if scanner.is_at_end() { break }

    if scanner.eat("<!--") {
      _ = read_through(edit scanner, "-->")
    } else if scanner.eat("<![CDATA[") {
      raw = read_through(edit scanner, "]]>")
      if open.last() is some(current) { elements[current].text.add(raw) }
    } else if scanner.eat("<?") or scanner.eat("<!") {
      _ = read_through(edit scanner, ">")
    } else if scanner.eat("</") {
      (_, name) = read_name(edit scanner)
      if not (open.pop() is some(current) and elements[current].name == name) {
        fail scanner.error("</{name}> doesn't close the element that's open")
      }

      scanner.expect_token(">")
    } else {
      elements.push(read_opening_tag(edit scanner, open.last()))
      if not scanner.eat_token("/>") {
        scanner.expect_token(">")
        open.push(elements.size - 1)
      }
    }
  }

  if open.last() is some(current) {
    fail scanner.error("<{elements[current].name}> isn't closed")
  }

  elements
}

// Reads up to the tag's > or />.
fn read_opening_tag(edit scanner: Scanner, parent: Size?) -> Element {
  offset = scanner.offset()
  scanner.expect_token("<")
  (prefix, name) = read_name(edit scanner)
  var element = Element { prefix, name, parent, offset }, plain_keys = Set<Text>()
  while scanner.skip_to_token() is some(next) and name_bytes.has(next) {
    (key_prefix, key) = read_name(edit scanner)
    scanner.expect_token("=")
    quote = if scanner.skip_to_token() == '\'' { "'" } else { "\"" }
    scanner.expect_token(quote)
    value = unescape(read_through(edit scanner, quote))
    if key_prefix.is_empty() { plain_keys.add(key) }
    if key_prefix.is_empty() or not plain_keys.has(key) { element.attributes[key] = value }
  }

  element
}

// Returns the namespace prefix, which may be empty, and the rest of the name.
fn read_name(edit scanner: Scanner) -> (Text, Text) {
  name = scanner.eat_while(name_bytes)
  if name.is_empty() { fail scanner.error("expected a name") }
  (before, after_prefix) = name.cut_last(':')
  if after_prefix is some(rest) { (before, rest) } else { ("", name) }
}

// Returns the text before `end`, and moves past both.
fn read_through(edit scanner: Scanner, end: Str) -> Text {
  text = scanner.eat_until_text(end)
  if not scanner.eat(end) { fail scanner.error("expected {end}") }
  text
}

// An & that starts no entity is kept, since tools put names such as "R&D" in without escaping them.
fn unescape(text: Str) -> Text {
  var plain = ""
  for index, part in text.split('&').list() {
    if index == 0 {
      plain.add(part)
    } else if part.cut(';') is (name, some(rest)) and entity(name) is some(char) {
      plain.push_char(char)
      plain.add(rest)
    } else {
      plain.add("&{part}")
    }
  }

  plain
}

fn entity(name: Str) -> Char? {
  match name {
    "amp" => '&'
    "lt" => '<'
    "gt" => '>'
    "quot" => '"'
    "apos" => '\''
    else => {
      number = try name.strip_prefix("#")
      code = if number.strip_prefix("x") is some(hex) {
        hex.parse_digits(16)
      } else {
        number.parse_digits(10)
      }

      Char.of(try u32.of(try code))
    }
  }
}
