// Returns the kind that the list's last line has in reading, and then in copying.
fn last_kinds(bytes: [u8]) -> (Kind?, Kind?) {
  (lines_to_read(bytes).last()?.kind, lines_to_copy(bytes).last()?.kind)
}

test "both uses give a line one kind, whatever marks are before it" {
  (line, kind): (Str, Kind) = each(
    ("001 A V C", :event),
    ("Title : A", :title),
    ("* asc_sat 1", :old_grade),
    ("* SCENE: 4", :note),
    ("M2 A 048.0", :note),
    ("FCM: DROP FRAME", :other),
  )
  marks = each("", " ", "\u{feff}", "\x1a \u{feff}")
  bytes = concat([each(['a'], [0xe9]), each("\n", "\r\n", "\r"), marks, line])
  expect last_kinds(bytes) == (kind, kind)
}

test "only copying passes over a mark inside a line" {
  expect last_kinds("*\u{feff}ASC_SAT 1") == (:note, :old_grade)
}

test "only copying takes a line for UTF-8 if another is in Latin-1" {
  expect last_kinds(concat([[0xe9], "\n\u{a0}*ASC_SAT 1"])) == (:other, :old_grade)
}
