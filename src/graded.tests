const times = "01:00:00:00 01:00:05:00 10:00:00:00 10:00:05:00"
const shot = "001 A V C {times}"

test "an old grade is left out, in any case and with any spaces" {
  comment = each(
    "*ASC_SOP (1 1 1)(0 0 0)(1 1 1)",
    "*ASC_SOP(1 1 1)(0 0 0)(1 1 1)",
    "* asc_sat 0.5",
    " \t*\t Asc_Cc_Xml: dailies_7",
    "\u{a0}*\u{a0}ASC_SAT 1",
    "\u{feff}*ASC_SAT",
  )
  ending = each("\n", "\r\n", "\r", "")
  list = EditList.new("{shot}\n{comment}{ending}")
  expect list.without_grades() == "{shot}\n".bytes and list.old_grade_count() == 1
}

test "an old grade is left out of a Latin-1 list" {
  list = EditList.new(concat(["{shot}\n*", [0xa0], "ASC_CC_XML M", [0xe1], "ra\n"]))
  expect list.without_grades() == "{shot}\n".bytes
}

test "a line that only mentions a grade stays" {
  text = "{shot}\n{each("* NOTE: ASC_SOP to come", "* ASC_SO", "* ASC_CC 7", "ASC_SAT 1", "*")}\n"
  expect EditList.new(text).without_grades() == text.bytes
  expect EditList.new(text).old_grade_count() == 0
}

test "a byte-order mark stays when the first line is an old grade" {
  expect EditList.new("\u{feff}*ASC_SAT 1\n{shot}").without_grades() == "\u{feff}{shot}".bytes
}

test "whatever isn't a grade is copied byte for byte" (parts: List<List<u8>>) {
  bytes = parts.join(each("\n", "\r\n", "\r").bytes)
  if bytes.upper_ascii().contains("ASC_") { return }
  expect EditList.new(bytes).without_grades() == bytes
}
