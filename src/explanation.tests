test "an explanation reads back as it's written" (convention: Convention, slip: Slip?) {
  written = Explanation { convention, slip }
  expect parse("{written}") == written
}
