// An event of the cut, and what tells it from another.

// One shot in the cut. Numbers and timecodes are kept as the list has them.
pub data Event {
  number: Text,
  reel: Text,
  clip: Text = "",
  scene: Text? = none,
  source_in: Text,
  source_out: Text,
  record_in: Text,
  record_out: Text,
}

// True if the two differ in nothing but their scenes.
pub spec fn is_same_shot(a: Event, b: Event) -> Bool { a == Event { ..b, scene: a.scene } }

// What tells one event from another. The scene is left out, since an editor may add it later.
pub fn Event.key(self) -> List<Text> {
  [@number, @reel, @clip, @source_in, @source_out, @record_in, @record_out]
}

pub proof fn keys_tell_events_apart(a: Event, b: Event) {
  claim (a.key() == b.key()) == is_same_shot(a, b)
}

// What the events of one take have in common. An event with no clip name is a take of its own.
pub fn Event.take_key(self) -> (Str, Str)? {
  if @clip.is_empty() { none } else { (@reel[..], @clip[..]) }
}

pub fn Event.is_black(self) -> Bool { @reel.upper_ascii() is "BL" | "BLK" | "BLACK" }
