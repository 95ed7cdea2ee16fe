// Why reading a word of pixels at a time gives what pbm.stet defines.
part of dump

proof fn spaces_are_blanks(bytes: [u8], at: Int) {
  require 0 <= at <= bytes.size
  decreases bytes.size - at

  claim pbm.blanks_end(bytes, bytes.skip(at, spaces)) == pbm.blanks_end(bytes, at)

  if at < bytes.size and spaces.has(bytes[at]) { spaces_are_blanks(bytes, at + 1) }
}

// Whether the pixels before (x, y) are all there, and end at `at`.
spec fn has_reached(bytes: [u8], header: Int, scene: Scene, x: Int, y: Int, at: Int) -> Bool {
  start = pbm.pixels_start(bytes, header)
  if pbm.is_raw(bytes, header) {
    at == start + y * pbm.row_bytes(scene) + (x + 7) / 8
  } else {
    done = y * scene.width + x
    at == pbm.plain_end(bytes, start, done) and pbm.has_plain_pixels(bytes, start, done)
  }
}

spec fn is_read_up_to(
  drawn: Picture,
  bytes: [u8],
  header: Int,
  scene: Scene,
  x: Int,
  y: Int,
) -> Bool {
  every row in 0..scene.height {
    every column in 0..scene.width {
      if row < y or row == y and column < x {
        drawn.has(column, row) == pbm.is_drawn(bytes, header, scene, column, row)
      }
    }
  }
}

// The `count` pixels at `at` are those from (x, y) on, and the picture is only whole if they're
// there.
proof fn reads_a_word(bytes: [u8], header: Int, scene: Scene, x: Int, y: Int, count: Int, at: Int) {
  require 0 <= y < scene.height, x >= 0, x % 64 == 0, count > 0, x + count <= scene.width
  require has_reached(bytes, header, scene, x, y, at)

  spec is_raw = pbm.is_raw(bytes, header)
  spec is_there = if is_raw {
    at + (count + 7) / 8 <= bytes.size
  } else {
    pbm.has_plain_pixels(bytes, at, count)
  }

  spec end = if is_raw { at + (count + 7) / 8 } else { pbm.plain_end(bytes, at, count) }
  claim if pbm.has_picture(bytes, header, scene) { is_there }
  claim if is_there { has_reached(bytes, header, scene, x + count, y, end) }
  claim every column in x..x + count {
    pbm.is_drawn(bytes, header, scene, column, y)
      == if is_raw {
        pbm.raw_bit(bytes, at, column - x)
      } else {
        pbm.plain_digit(bytes, at, column - x) == '1'
      }
  }

  if not is_raw {
    plain_pixels_join(bytes, pbm.pixels_start(bytes, header), y * scene.width + x, count)
  }
}

proof fn plain_pixels_join(bytes: [u8], start: Int, done: Int, count: Int) {
  require done >= 0, count >= 0

  spec at = pbm.plain_end(bytes, start, done)
  claim pbm.plain_end(bytes, at, count) == pbm.plain_end(bytes, start, done + count)
  claim every k in 0..count {
    pbm.plain_digit(bytes, at, k) == pbm.plain_digit(bytes, start, done + k)
  }

  claim pbm.has_plain_pixels(bytes, start, done + count)
    == (pbm.has_plain_pixels(bytes, start, done) and pbm.has_plain_pixels(bytes, at, count))

  if count > 0 { plain_pixels_join(bytes, start, done, count - 1) }
}
