// Parses the fields of one event line, or of one comment.
import ../event { Event }

pub data EventLine { event: Event, has_picture: Bool, transition: Text }

// A key's foreground is written K, K O or KO, and its background K B or KB.
pub fn EventLine.is_foreground(self) -> Bool {
  code = @transition.replace(" ", "")
  code.starts_with("K") and not code.starts_with("KB")
}

// A wipe is read as a dissolve is.
pub fn EventLine.is_dissolve(self) -> Bool { @transition.get(0) is some('D' | 'W') }

pub fn parse_event(line: Str) -> EventLine? {
  words = line.words().list()
  if words.size < 8 { return none }
  times = words[words.size - 4..]
  if not times.all(time => is_timecode(time)) { return none }

  // Some tools write reel names with spaces, so the track is found from the transition after it.
  transition_at = 3 + try words[3..words.size - 4].find_last_where(word => is_transition(word))
  track = words[transition_at - 1]
  event = Event {
    number: words[0],
    reel: words[1..transition_at - 1].join(" "),
    source_in: times[0],
    source_out: times[1],
    record_in: times[2],
    record_out: times[3],
  }

  EventLine {
    event,
    has_picture: try track_has_picture(track),
    transition: words[transition_at..words.size - 4].join(" "),
  }
}

// Returns none if the word isn't a track, such as V, B (both), A2 or AA/V.
fn track_has_picture(word: Str) -> Bool? {
  if word == "NONE" { return false }
  if not word.bytes.all(byte => byte is 'A' | 'B' | 'V' | '/' | '0'..='9') { return none }
  word == "B" or word.has('V')
}

// A cut, a dissolve, a key or a numbered wipe.
fn is_transition(word: Str) -> Bool {
  word is "C" | "D" | "K" | "KB" | "KO"
    or (word.strip_prefix("W") is some(code) and is_number(code))
}

fn is_timecode(word: Str) -> Bool {
  separators = ascii_set(":;.,")
  fields = word.split_in(separators).list()
  fields.size == 4 and fields.all(field => field.size >= 2 and is_number(field))
}

pub fn is_number(word: Str) -> Bool {
  not word.is_empty() and word.bytes.all(byte => byte.is_digit())
}

pub type Label = from_clip | to_clip | key_clip | scene
pub data Comment { label: Label, value: Text }

// Returns none unless the line is a comment that gives a name or a scene.
pub fn parse_comment(line: Str) -> Comment? {
  comment = try line.strip_prefix("*")
  (name, some(value)) = comment.cut(':') else return none
  label: Label = match name.trim().upper_ascii() {
    "FROM CLIP NAME" => :from_clip
    "TO CLIP NAME" => :to_clip
    "KEY CLIP NAME" => :key_clip
    "SCENE" => :scene
    else => return none
  }

  Comment { label, value: value.trim() }
}
