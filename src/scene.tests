test "comments, blank lines and CR LF are allowed" {
  text = "# two scenes\r\nscene 8 6\r\n\n  line 0.5 -0.0625 7 3.250 # shallow\nscene 1 4096"
  line = Shape.line(Point { x: 8, y: -1 }, Point { x: 112, y: 52 })
  expect parse(text)
    == [Scene { width: 8, height: 6, shapes: [line] }, Scene { width: 1, height: 4096, shapes: [] }]
}

test "a line and its comment can end at LF, CR LF or CR" {
  ending = each("\n", "\r\n", "\r")
  expect parse("scene 3 1 # wide{ending}line 0 0 3 0{ending}") == parse("scene 3 1\nline 0 0 3 0")
  expect parse("scene 3 1{ending}{ending}circle") fails :at_line(3, :unknown_word)
}

test parse_coordinate {
  "1000000"              => 16_000_000
  "-1000000.0"           => -16_000_000
  "1000000.0625"         => none
  "99999999999999999999" => none
  "0.1"                  => none
  "0.05"                 => none
  "1e3"                  => none
  "--1"                  => none
  "-"                    => none
  "1.5.0"                => none
}

test "each fraction has its decimal value" {
  for i, digits in fractions { expect "0.{digits}0".to_float() == F64(i) / 16.0 }
}

test "a failure names the line and the problem" {
  expect parse("# nothing\n") fails :empty
  expect parse("line 0 0 1 1") fails :at_line(1, :stray_shape)
  expect parse("scene 0 4") fails :at_line(1, :bad_canvas)
  expect parse("scene 4 4097") fails :at_line(1, :bad_canvas)
  expect parse("scene 4 4\n\ncircle 1 1 1") fails :at_line(3, :unknown_word)
  expect parse("scene 4 4\nline 0 0 1") fails :at_line(2, :bad_line)
  expect parse("scene 4 4\ntriangle 0 0 1 1 2 2 3") fails :at_line(2, :bad_triangle)
  expect parse("scene 4 4\ntriangle 0 0 1 1 2 x") fails :at_line(2, :bad_coordinate)
}

test "what's written reads back the same" (first: Scene, second: Scene) {
  expect parse("{first}{second}") == [first, second]
}
