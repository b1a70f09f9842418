test "a slate gives its scene" {
  expect slate_scene(each("12-3", "12A-3", "12aa/03", "SC012_TK3", "sc_12B_t3.mov")) == "12"
}

test "other names give no scene" {
  expect slate_scene(
    each("", "12", "A001C003_2", "20260101_12", "001_0042", "12 Angry", "é-1", "24FPS_1")
  ) is none
}

expect slate_scene("07.01.2027 interview") is none

type Day = Int where 1 <= it <= 31
type Month = Int where 1 <= it <= 12
type Year = Int where 1900 <= it <= 2099

test "no date with a whole year gives a scene" (day: Day, month: Month, year: Year) {
  width = each(1, 2)
  (d, m, y) = (day.zero_pad(width), month.zero_pad(width), "{year}")
  date = each([d, m, y], [m, d, y], [y, m, d]).join(each("-", "_", "/", ".", " ", ""))
  expect slate_scene(date + each("", " drone", ".mov")) is none
}

test "a slate may have another number after it" {
  name = each(
    "12-3-1",
    "12-3_2027",
    "12A-3-2027",
    "SC12_3_2027",
    "12_T3_2027",
    "12_3_0001",
    "12-3-20270",
  )
  expect slate_scene(name) == "12" and slate_scene("45-3-2027") == "45"
}
