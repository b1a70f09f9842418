// Turns an input's bytes into text.

// Older editing systems write Latin-1, so that's assumed of whatever isn't UTF-8.
pub fn decode(bytes: [u8]) -> Text { bytes.utf8() else Text.from_latin1(bytes) }

// Returns true if `decode` would take these bytes for Latin-1.
pub fn is_latin1(bytes: [u8]) -> Bool { bytes.utf8() is none }
