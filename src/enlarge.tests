import ./art { from_art }

test "each kind of pixel has its own mark" {
  expect overlay(from_art("#. #."), from_art("## .."), 1, 0)
    == ["       0   1", "   0 ### +++", "     ### +++", "   1 ---   .", "     ---", legend]
}

test "a large canvas is cropped around the focus" {
  var submitted = Picture(4096, 40)
  submitted.set(4094, 20)
  lines = overlay(Picture(4096, 40), submitted, 4094, 20)
  expect lines[0] == "    4080    4082    4084    4086    4088    4090    4092    4094"
  expect lines[17] == "  20{"   .".repeat(14)} +++   ."
  expect lines.last() == "Only columns 4080 to 4095 and rows 12 to 27 are shown."
}
