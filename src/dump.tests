import system { FakeDisk }
import ./art { from_art }

with Fs, Disk, FileInfo, FileControl = FakeDisk.new()

fn read_dump(bytes: [u8], scenes: [Scene]) -> Dump {
  Fs.files["dump"] = copy bytes
  var input = io.reader("dump")
  parse(edit input, scenes)
}

// Returns the pictures of a dump that has to be undamaged.
fn parse_bytes(bytes: [u8], scenes: [Scene]) -> List<Picture> {
  parsed = read_dump(bytes, scenes)
  expect parsed.damage is none
  parsed.pictures
}

fn canvases(sizes: [(Int, Int)]) -> List<Scene> {
  sizes.map(((width, height)) => Scene { width, height, shapes: [] })
}

test "plain and raw pictures can be mixed, with comments and any spacing" {
  bytes = concat(["# mine\nP1\r\n3 2 # size\n1 0\t1# row\n010P4 2 2\n", [0x80, 0x40], "\n# done"])
  expect parse_bytes(bytes, canvases([(3, 2), (2, 2)])) == [from_art("#.# .#."), from_art("#. .#")]
}

test "a comment ends at CR too, and a form feed or a vertical tab is white space" {
  text = each("P1\r# mine\r2 1\r10\r", "P1 2 1 1# half\r0", "P1\u{c}2\u{b}1\n1\u{b}0\u{c}")
  expect parse_bytes(text, canvases([(2, 1)])) == [from_art("#.")]
}

test "raw bytes that look like white space or a comment are pixels" {
  expect parse_bytes("P4 8 2\n\n#", canvases([(8, 2)])) == [from_art("....#.#. ..#...##")]
}

test "the bits that pad a raw row are ignored" {
  bytes = concat(["P4 67 1\n", [u8(0xFF); 9]])
  expect parse_bytes(bytes, canvases([(67, 1)])) == [from_art("#".repeat(67))]
}

test "it makes no difference where one read of the file ends and the next begins" {
  // The first read is of 4,096 bytes.
  bytes = concat(["P4 16 1\n", [0xF0, 0x0F], "# next\r\nP1 02 1\n1 0"])
  padded = concat([" ".repeat(4096 - each(0..=bytes.size)), bytes])
  expect parse_bytes(padded, canvases([(16, 1), (2, 1)]))
    == [from_art("####........####"), from_art("#.")]
}

test "a width that overflows is refused, and one with any number of leading zeros is read" {
  expect complaint("P1 18446744073709551618 1 10 P1 1 1 1")
    == "picture 1 doesn't begin with P1 or P4, a width and a height (at byte 22)"
  expect complaint("P1 {"0".repeat(5000)}2 1 10 P1 1 1 1") == "accepted"
}

fn complaint(text: Str) -> Text {
  damage = read_dump(text, canvases([(2, 1), (1, 1)])).damage else return "accepted"
  "{damage}"
}

test complaint {
  "P1 2 1 10 P1 1 1 1"  => "accepted"
  ""                    => "picture 1 is missing (at byte 0)"
  "P1 2 1 10\n"         => "picture 2 is missing (at byte 10)"
  "P2 2 1 10"           => "picture 1 doesn't begin with P1 or P4, a width and a height (at byte 0)"
  "P1 -2 1 10"          => "picture 1 doesn't begin with P1 or P4, a width and a height (at byte 3)"
  "P4 2 1x0"            => "picture 1 doesn't begin with P1 or P4, a width and a height (at byte 6)"
  "P1 1 2 10"           => "picture 1 is 1 by 2, which isn't its scene's size (at byte 6)"
  "P1 2 1 12"           => "picture 1 has a pixel that isn't 0 or 1 (at byte 8)"
  "P1 2 1 1 P1 1 1 1"   => "picture 1 has too few pixels (at byte 9)"
  "P4 2 1\n"            => "picture 1 has too few pixels (at byte 7)"
  "P1 2 1 10 P1 1 1 11" => "there's more after picture 2, which should be the last (at byte 18)"
}

test "only white space or a comment can come after P1 or P4" {
  kind = each("P1", "P4")
  for byte in 0..256 {
    bytes = concat([kind, [u8(byte)], if byte == '#' { "\n" } else { "" }, "1 1 1"])
    damage = read_dump(bytes, canvases([(1, 1)])).damage
    if byte is ' ' | '\t'..='\r' | '#' {
      expect damage is none
    } else {
      expect damage == Damage { pictures_before: 0, offset: 2, problem: :bad_header }
    }
  }
}

test "a comment that ends at CR doesn't hide the pixels after it" {
  expect complaint("P1 2 1 10 P1 1 1 1#\r1")
    == "there's more after picture 2, which should be the last (at byte 20)"
}

fn whole_pictures(text: Str) -> List<Picture> {
  read_dump(text, canvases([(2, 1), (1, 1), (1, 1)])).pictures
}

test "the pictures before the damage are kept, and none after it, even if it looks sound" {
  broken = each("", "P1 1 1", "P1 1 1 x", "P1 2 1 11", "P4 1 1")
  rest = if broken is "" | "P4 1 1" { "" } else { " P1 1 1 1" }
  expect whole_pictures("P1 2 1 10 {broken}{rest}") == [from_art("#.")]
}

test "the picture just before a bad header isn't whole, but those before that are" {
  broken = each("P2 1 1 1", "oops", "1", "P1 1 x", "P4 1 1#\n@", "P1 1 99999999999999999999")
  expect whole_pictures("P1 2 1 10 P1 1 1 0 {broken} P1 1 1 1") == [from_art("#.")]
  expect whole_pictures("P1 2 1 10 {broken} P1 1 1 1") == []
  expect whole_pictures("{broken} P1 2 1 10") == []
}

test "if there's more after the last picture, all the others are whole" {
  expect whole_pictures("P1 2 1 10 P1 1 1 0 P1 1 1 1{each("1", " P1 1 1 0", "done in 3 ms")}")
    == [from_art("#."), from_art(".")]
}

test "a P4 picture whose rows aren't padded isn't kept with the next header's bytes in it" {
  parsed = read_dump(concat(["P4 2 2\n", [0x80], "P4 1 1\n@"]), canvases([(2, 2), (1, 1)]))
  expect parsed
    == Dump { pictures: [], damage: Damage { pictures_before: 1, offset: 9, problem: :bad_header } }
}

test "a dump that's cut off keeps each picture whose last pixel came, less one if it's in a header" {
  text = "P1 2 1 10\nP4 1 1\n@P1 1 1 1"
  size = each(0..=text.size)
  lacks_height = size is 11..=15 | 19..=23
  count = [9, 18, 26].count(end => end <= size) - Int(lacks_height)
  expect whole_pictures(text[..size]) == [from_art("#."), from_art("."), from_art("#")][..count]
}

test "wherever a message interrupts a dump, none of it is kept as pixels" {
  bytes = concat(["P1 2 1 00\nP4 8 2\n", [0, 0], "P1 3 1\n0 0 0\nP4 1 1\n", [0]])
  scenes = canvases([(2, 1), (8, 2), (3, 1), (1, 1)])
  message = each("12 ms\n", "1111111 pixels", "Segmentation fault\n", "Panic")
  for size in 0..=bytes.size {
    kept = read_dump(concat([bytes[..size], message]), scenes).pictures
    expect kept == scenes[..kept.size].map(scene => Picture(scene.width, scene.height))

    // It costs at most one of the pictures that came before it.
    expect kept.size >= read_dump(bytes[..size], scenes).pictures.size - 1
  }
}

type Width = Int where 1 <= it <= 200

test "what's written reads back the same" (width: Width, dots: List<u16>) {
  var drawn = Picture(width, 3)
  for dot in dots { drawn.set(Int(dot) / 3 % width, Int(dot) % 3) }
  expect parse_bytes(write(drawn), canvases([(width, 3)])) == [drawn]
}
