// Why reading a word of pixels at a time gives what pbm.stet defines.
part of dump

// Whether the pixels before (x, y) are all there, and end at `at`.
spec fn has_reached(bytes: [u8], header: Int, scene: Scene, x: Int, y: Int, at: Int) -> Bool {
  start = pbm.pixels_start(bytes, header)
  if pbm.is_raw(bytes, header) {
    at == start + y * pbm.row_bytes(scene) + (x + 7) / 8
  } else {
    done = y * scene.width + x
    at == pbm.plain_end(bytes, start, done) and pbm.has_plain_pixels(bytes, start, done)
  }
}

spec fn is_read_up_to(
  drawn: Picture,
  bytes: [u8],
  header: Int,
  scene: Scene,
  x: Int,
  y: Int,
) -> Bool {
  every row in 0..scene.height {
    every column in 0..scene.width {
      if row < y or row == y and column < x {
        drawn.has(column, row) == pbm.is_drawn(bytes, header, scene, column, row)
      }
    }
  }
}

// Whether the `count` pixels at `at` are those from (x, y) on. If they aren't all there, then the
// bytes have no picture at `header`.
spec fn is_next_word(
  bytes: [u8],
  header: Int,
  scene: Scene,
  x: Int,
  y: Int,
  count: Int,
  at: Int,
) -> Bool {
  is_raw = pbm.is_raw(bytes, header)
  is_there = if is_raw {
    at + (count + 7) / 8 <= bytes.size
  } else {
    pbm.has_plain_pixels(bytes, at, count)
  }

  end = if is_raw { at + (count + 7) / 8 } else { pbm.plain_end(bytes, at, count) }
  (if is_there {
    has_reached(bytes, header, scene, x + count, y, end)
  } else {
    not pbm.has_picture(bytes, header, scene)
  })
    and every column in x..x + count {
      pbm.is_drawn(bytes, header, scene, column, y)
        == if is_raw {
          pbm.raw_bit(bytes, at, column - x)
        } else {
          pbm.plain_digit(bytes, at, column - x) == '1'
        }
    }
}

proof fn reads_a_word(bytes: [u8], header: Int, scene: Scene, x: Int, y: Int, count: Int, at: Int) {
  require 0 <= y < scene.height, x >= 0, x % 64 == 0, count > 0, x + count <= scene.width

  claim if has_reached(bytes, header, scene, x, y, at) {
    is_next_word(bytes, header, scene, x, y, count, at)
  }

  if not pbm.is_raw(bytes, header) {
    plain_pixels_join(bytes, pbm.pixels_start(bytes, header), y * scene.width + x, count)
  }
}

proof fn plain_pixels_join(bytes: [u8], start: Int, done: Int, count: Int) {
  require done >= 0, count >= 0

  spec at = pbm.plain_end(bytes, start, done)
  claim pbm.plain_end(bytes, at, count) == pbm.plain_end(bytes, start, done + count)
  claim every k in 0..count {
    pbm.plain_digit(bytes, at, k) == pbm.plain_digit(bytes, start, done + k)
  }

  claim pbm.has_plain_pixels(bytes, start, done + count)
    == (pbm.has_plain_pixels(bytes, start, done) and pbm.has_plain_pixels(bytes, at, count))

  if count > 0 { plain_pixels_join(bytes, start, done, count - 1) }
}
