// Guesses a clip's scene from its name.
import ./fields { is_number }

// Returns the scene of a clip that's named after its slate, as 12 is for "12A-3" or "SC012_TK3".
// The sizes are kept short so that a camera's name or a year isn't taken for a scene.
pub fn slate_scene(clip: Str) -> Text? {
  if starts_with_date(clip) { return none }
  letters = ascii_set_where(byte => byte is 'A'..='Z')
  name = clip.upper_ascii()
  parts = name.trim_prefix("SC").split_in(name_separators).filter(part => not part.is_empty())
  [slate, take_number, ..] = parts else return none

  digits = slate[..slate.find_in(letters) else slate.size]
  setup = slate[digits.size..]
  if digits.size > 3 or setup.size > 2 or setup.skip(0, letters) < setup.size { return none }

  count = take_number.trim_prefix("TK").trim_prefix("T")
  if count.size > 2 or not is_number(count) { return none }
  "{try digits.parse_digits(10)}"
}

const name_separators = ascii_set("-_/ .")

// True for a day and a month, in either order, and then a year, as in "07.01.2027".
fn starts_with_date(clip: Str) -> Bool {
  parts = clip.split_in(name_separators).list()
  [first, second, year, ..] = parts else return false
  first.parse_digits(10) is some(1..=31)
    and second.parse_digits(10) is some(1..=31)
    and year.parse_digits(10) is some(1900..=2099)
    and clip[first.size] == clip[first.size + 1 + second.size]
}
