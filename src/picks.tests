fn numbers_in(text: Str, count: Size) -> List<WindowNumber>? {
  (parse(text) else panic("not a list of windows")).numbers(count)
}

test "order and repeats don't matter" {
  expect numbers_in(each("2,5-7", "5-7,2", "7,2-2,5-6,6-7,2"), each(7, 8)) is some([2, 5, 6, 7])
}

test "refuses a list that's empty or malformed, or has a 0" {
  expect parse(each("", "3-1", "1,", ",1", "-1", "+1", "1-", "1-2-3", "a", "1, 2", "1.5")) is none
  expect parse(each("0", "0-2", "1,00")) is none
}

test "a number can be higher than any processor's" {
  expect numbers_in("8191-8193,100000", 100_000) is some([8191, 8192, 8193, 100_000])
}

test "refuses a number beyond the last window, however far" {
  expect numbers_in(each("6", "5-6", "6,1", "1-9999999999999999"), 5) is none
}

test "a list is shown as it was written" {
  expect "{parse("5-7,2") else panic("not a list of windows")}" == "5-7,2"
}
