test "writes runs as ranges" {
  expect format([0, 1, 2, 8, 10, 11]) == "0-2,8,10-11"
  expect format([]) == ""
}
