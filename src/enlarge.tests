import ./art { from_art }

test "each kind of pixel has its own mark" {
  expect overlay(from_art("#. #."), from_art("## .."), 1, 0)
    == ["       0   1", "   0 ### +++", "     ### +++", "   1 ---   .", "     ---", legend]
}

test "a large canvas is cropped around the focus" {
  var submitted = Picture(4096, 40)
  submitted.set(4094, 20)
  lines = overlay(Picture(4096, 40), submitted, 4094, 20)
  expect lines[0] == "    4080    4082    4084    4086    4088    4090    4092    4094"
  expect lines[17] == "  20{"   .".repeat(14)} +++   ."
  expect lines.last() == "Only columns 4080 to 4095 and rows 12 to 27 are shown."
}

type Length = Int where 1 <= it <= 40

test "each pixel that's shown has its own mark, and a picture that's cropped says so" (
  width: Length,
  height: Length,
  focus: (u8, u8),
  dots: List<(u8, u8, Bool)>,
) {
  var expected = Picture(width, height), submitted = Picture(width, height)
  for (across, down, is_expected) in dots {
    (x, y) = (Int(across) % width, Int(down) % height)
    if is_expected { expected.set(x, y) } else { submitted.set(x, y) }
  }

  (focus_x, focus_y) = (Int(focus.0) % width, Int(focus.1) % height)
  lines = overlay(expected, submitted, focus_x, focus_y)
  columns = lines[0].words().filter_map(word => word.to_int())
  var rows = List<Int>()
  for i in 0..min(height, 16) {
    words = lines[1 + 2 * i].words().list()
    y = words[0].to_int() else panic("a row starts with its number")
    rows.push(y)
    expect words[1..] == columns.map(x => {
      [".", "+++", "---", "###"][2 * Int(expected.at(x, y)) + Int(submitted.at(x, y))]
    })
  }

  expect columns == List.filled_by(min(width, 16), i => columns[0] + i) and columns.has(focus_x)
  expect rows == List.filled_by(min(height, 16), i => rows[0] + i) and rows.has(focus_y)

  note = "Only columns {columns[0]} to {columns[columns.size - 1]} "
    + "and rows {rows[0]} to {rows[rows.size - 1]} are shown."
  expect lines.last() == if width > 16 or height > 16 { note[..] } else { legend }
}
