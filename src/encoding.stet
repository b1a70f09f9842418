// Turns an input's bytes into text.

// Older editing systems write Latin-1, so that's assumed of whatever isn't UTF-8.
pub fn decode(bytes: [u8]) -> Text { with_text(bytes, text => Text(text)) }

// Lends the text that `decode` would return, which saves copying any that's in UTF-8.
pub fn with_text<T: Owned>(bytes: [u8], handle: fn(Str) -> T) -> T {
  if bytes.utf8() is some(text) { handle(text) } else { handle(Text.from_latin1(bytes)) }
}
