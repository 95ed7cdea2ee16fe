import ./art { from_art, to_art }

test "rows are packed from the highest bit, and padded with zeros" {
  expect from_art("#.# .#.").words == [0xA000_0000_0000_0000, 0x4000_0000_0000_0000]
  expect to_art(from_art("#.# .#.")) == "#.# .#."
}

test "a span sets just its own pixels, wherever it meets a word's edge" {
  columns = [0, 1, 62, 63, 64, 65, 127, 128, 129, 199]
  for left in columns {
    for right in columns.filter(x => x >= left) {
      var filled = Picture(200, 3), dotted = Picture(200, 3)
      filled.fill_span(1, left, right)
      for x in left..=right { dotted.set(x, 1) }
      expect filled.words == dotted.words
    }
  }
}

test "mismatches come in reading order, up to the limit" {
  (expected, submitted) = (from_art("##. ..."), from_art("#.. #.#"))
  expect count_mismatches(expected, submitted) == 3
  expect first_mismatches(expected, submitted, 2) == [
    Mismatch { x: 1, y: 0, expected: true, submitted: false },
    Mismatch { x: 0, y: 1, expected: false, submitted: true },
  ]
}

type Column = Int where 0 <= it < 130
type Row = Int where 0 <= it < 3

test "counting by words finds as many as looking at each pixel" (dots: List<(Column, Row, Bool)>) {
  var expected = Picture(130, 3), submitted = Picture(130, 3)
  for (x, y, is_expected) in dots {
    if is_expected { expected.set(x, y) } else { submitted.set(x, y) }
  }

  expect count_mismatches(expected, submitted) == first_mismatches(expected, submitted, 390).size
}
