test "a length reads back as it's written" (length: Length) {
  expect parse_length(clock_text(length)) == length
}

test "a length is minutes, with or without seconds" {
  expect clock_text(185) == "3:05"
  expect parse_length(" 3:05 ") == 185
  expect parse_length("4") == 240
}

test "a length that's empty, unclear or an hour long is refused" {
  expect parse_length(each("", "0", "0:00", "3:5", "3:60", "3.5", "-2", "60", ":30", "1:02:03"))
    is none
}
