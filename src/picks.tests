fn positions_in(text: Str, count: Size) -> List<Size>? {
  (parse(text) else panic("not a list of windows")).positions(count)
}

test "order and repeats don't matter" {
  expect positions_in(each("2,5-7", "5-7,2", "7,2-2,5-6,6-7,2"), each(7, 8)) is some([1, 4, 5, 6])
}

test "refuses a list that's empty or malformed, or has a 0" {
  expect parse(each("", "3-1", "1,", ",1", "-1", "+1", "1-", "1-2-3", "a", "1, 2", "1.5")) is none
  expect parse(each("0", "0-2", "1,00")) is none
}

test "a number can be higher than any processor's" {
  expect positions_in("8191-8193,100000", 100_000) is some([8190, 8191, 8192, 99_999])
}

test "refuses a number beyond the last window, however far" {
  expect positions_in(each("6", "5-6", "6,1", "1-9999999999999999"), 5) is none
}

test "a list is shown as it was written" {
  expect "{parse("5-7,2") else panic("not a list of windows")}" == "5-7,2"
}
