fn numbers_in(text: Str) -> List<Size>? { parse(text).map(cpus => cpus.set.list()) }

test "reads single processors and ranges, in any order" {
  expect numbers_in("0-2,8,10-11") is some([0, 1, 2, 8, 10, 11])
  expect numbers_in("5,1-2,2") is some([1, 2, 5])
  expect numbers_in("8191") is some([8191])
  expect numbers_in("") is some([])
}

test "refuses what isn't a list of processors" {
  expect parse(each("3-1", "1,", ",", "-1", "1-", "1-2-3", "a", "1 ", "8192", "0-99999999999"))
    is none
}

test "a set reads back as it was written" (members: List<u8>) {
  set = BitSet.of(members.map(member => Size(member)))
  expect numbers_in("{Cpus { set }}") == set.list()
}
