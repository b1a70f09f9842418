// Splits an edit list into lines, and tells what kind each is. All that's known of line endings,
// byte-order marks and titles is here, for both reading the events and making the graded copy.
//
// The two uses have the same lines, and the same rule for their kinds. They differ on purpose in
// the text that they give that rule, since no old grade may be left in the copy:
// - Reading passes over a byte-order mark only at the start of a line, and copying anywhere in it.
//   So a mark after a comment's star hides a clip name, but doesn't hide an old grade.
// - Reading takes the whole list to have one encoding. Copying decodes each line by itself, so
//   that a line is of the same kind whichever others are left out.
import unicode
import ../encoding { with_text }

// A note is any other comment, or an M2 line.
pub type Kind = event | title | old_grade | note | other

// The text has no spaces around it, and no marks before it.
pub data LineToRead { text: Text, kind: Kind }

// Only the last line may have an empty ending.
pub data LineToCopy { text: List<u8>, ending: List<u8>, kind: Kind }

pub fn lines_to_read(bytes: [u8]) -> List<LineToRead> {
  // A grade is placed by the position that its event's line has here.
  claim result.size == lines_to_copy(bytes).size

  is_utf8 = bytes.utf8() is not none
  split_lines(bytes).map(((text, _)) => {
    if is_utf8 { with_text(text, line_to_read) } else { line_to_read(Text.from_latin1(text)) }
  })
}

fn line_to_read(line: Str) -> LineToRead {
  text = trim_line(line)
  LineToRead { text, kind: kind_of(text) }
}

pub fn lines_to_copy(bytes: [u8]) -> List<LineToCopy> {
  claim leading_mark(bytes) + result.flat_map(line => line.text + line.ending) == bytes
  claim result.size == split_lines(bytes).size

  split = split_lines(bytes)
  var lines = List<LineToCopy>()
  for done, (text, ending) in split {
    invariant lines.flat_map(line => line.text + line.ending)
      == split[..done].flat_map(line => line.0 + line.1)

    kind = with_text(text.replace(byte_order_mark, ""), line => kind_of(trim_line(line)))
    lines.push(LineToCopy { text, ending, kind })
  }

  lines
}

const byte_order_mark = "\u{feff}"

// Returns the byte-order mark that starts the file, if any. It's no part of the first line.
pub fn leading_mark(bytes: [u8]) -> [u8] {
  bytes[..if bytes.starts_with(byte_order_mark) { byte_order_mark.size } else { 0 }]
}

const line_breaks = ascii_set("\r\n")

// Returns each line's text and its ending, which is CR LF, LF or CR.
fn split_lines(bytes: [u8]) -> List<([u8], [u8])> {
  claim leading_mark(bytes) + result.flat_map(((text, ending)) => text + ending) == bytes

  var lines = List<([u8], [u8])>(), start = leading_mark(bytes).size
  while start < bytes.size {
    end = start + bytes[start..].find_in_or_end(line_breaks)
    next = if bytes[end..].starts_with("\r\n") { end + 2 } else { min(end + 1, bytes.size) }
    lines.push((bytes[start..end], bytes[end..next]))
    start = next
  }

  lines
}

// Lists that have been joined may each start with a byte-order mark, which is three characters in
// Latin-1, or end with a Ctrl-Z.
const join_marks: List<Text> = [byte_order_mark, "\u{ef}\u{bb}\u{bf}", "\x1a"]

// Returns a line without the spaces around it, or the marks before it.
fn trim_line(line: Str) -> Str {
  var rest = unicode.trim(line)
  while join_marks.first_where(mark => rest.starts_with(mark)) is some(mark) {
    rest = unicode.trim(rest[mark.size..])
  }

  rest
}

const grade_labels: List<Text> = ["ASC_SOP", "ASC_SAT", "ASC_CC_XML"]

// The line has to be trimmed.
fn kind_of(line: Str) -> Kind {
  if line.strip_prefix("*") is some(comment) {
    is_grade = grade_labels.any(label => unicode.trim(comment).starts_with_no_case_ascii(label))
    return if is_grade { :old_grade } else { :note }
  }

  if line.get(0) is some('0'..='9') { return :event }
  if line.cut(':') is (name, some(_)) and name.trim().equals_no_case_ascii("TITLE") {
    return :title
  }

  if line.words().first() == "M2" { :note } else { :other }
}
