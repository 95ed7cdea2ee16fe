// What the bytes of a dump mean, a byte and a pixel at a time. This is the definition that the
// reader in dump.stet has to meet, so it shares no code with that. None of it runs.
import ./scene { Scene }

// The byte at a position, or -1 if there's none.
pub spec fn byte_at(bytes: [u8], at: Int) -> Int {
  if 0 <= at < bytes.size { bytes[at] } else { -1 }
}

// White space is a space, a tab, LF, a vertical tab, a form feed or CR.
spec fn is_space(byte: Int) -> Bool { byte == ' ' or '\t' <= byte <= '\r' }

// The first CR or LF from `at` on, or else the end of the bytes. A comment runs up to there.
pub spec fn line_end(bytes: [u8], at: Int) -> Int {
  decreases bytes.size - at
  claim at <= result <= max(at, bytes.size)

  if byte_at(bytes, at) is -1 | '\r' | '\n' { at } else { line_end(bytes, at + 1) }
}

// Where the white space and comments that start at `at` end.
pub spec fn blanks_end(bytes: [u8], at: Int) -> Int {
  decreases bytes.size - at
  claim at <= result <= max(at, bytes.size)

  if is_space(byte_at(bytes, at)) {
    blanks_end(bytes, at + 1)
  } else if byte_at(bytes, at) == '#' {
    blanks_end(bytes, line_end(bytes, at + 1))
  } else {
    at
  }
}

pub spec fn digits_end(bytes: [u8], at: Int) -> Int {
  decreases bytes.size - at
  claim at <= result <= max(at, bytes.size)

  if '0' <= byte_at(bytes, at) <= '9' { digits_end(bytes, at + 1) } else { at }
}

// Where the next number after `at` ends.
pub spec fn number_end(bytes: [u8], at: Int) -> Int { digits_end(bytes, blanks_end(bytes, at)) }

// What a number becomes when the digits from `at` on are written after it.
pub spec fn with_digits(number: Int, bytes: [u8], at: Int) -> Int {
  decreases bytes.size - at
  claim if number >= 0 { result >= number }

  byte = byte_at(bytes, at)
  if '0' <= byte <= '9' { with_digits(10 * number + byte - '0', bytes, at + 1) } else { number }
}

// The value of the next number after `at`. If there's none, it's 0, which is no scene's side.
pub spec fn number_at(bytes: [u8], at: Int) -> Int { with_digits(0, bytes, blanks_end(bytes, at)) }

// Whether white space or a comment starts at `at`, and then a number that isn't too large to read.
pub spec fn has_number(bytes: [u8], at: Int) -> Bool {
  start = blanks_end(bytes, at)
  start > at and '0' <= byte_at(bytes, start) <= '9' and number_at(bytes, at) <= Int.max_value()
}

// In the rest of these, a picture's header starts at `at`, and P4 is the raw form.
pub spec fn is_raw(bytes: [u8], at: Int) -> Bool { byte_at(bytes, at + 1) == '4' }

pub spec fn pixels_start(bytes: [u8], at: Int) -> Int {
  number_end(bytes, number_end(bytes, at + 2)) + Int(is_raw(bytes, at))
}

// Whether there's P1 or P4, a width and a height.
spec fn begins_picture(bytes: [u8], at: Int) -> Bool {
  byte_at(bytes, at) == 'P'
    and byte_at(bytes, at + 1) is '1' | '4'
    and has_number(bytes, at + 2)
    and has_number(bytes, number_end(bytes, at + 2))
}

spec fn has_size(bytes: [u8], at: Int, scene: Scene) -> Bool {
  number_at(bytes, at + 2) == scene.width
    and number_at(bytes, number_end(bytes, at + 2)) == scene.height
}

pub spec fn has_header(bytes: [u8], at: Int, scene: Scene) -> Bool {
  opaque

  begins_picture(bytes, at)
    and has_size(bytes, at, scene)
    and if is_raw(bytes, at) { is_space(byte_at(bytes, pixels_start(bytes, at) - 1)) }
}

// Whether something's there that isn't a header. One that has another size isn't bad, and nor is
// one that the dump ends with.
pub spec fn has_bad_header(bytes: [u8], at: Int, scene: Scene) -> Bool {
  opaque

  if begins_picture(bytes, at) {
    has_size(bytes, at, scene)
      and pixels_start(bytes, at) <= bytes.size
      and not has_header(bytes, at, scene)
  } else {
    at < bytes.size
  }
}

// Where the first `count` pixels of a plain picture end, if they start at `start`.
pub spec fn plain_end(bytes: [u8], start: Int, count: Int) -> Int {
  if count <= 0 { start } else { blanks_end(bytes, plain_end(bytes, start, count - 1)) + 1 }
}

// The byte for pixel number n of a plain picture, counting from 0.
pub spec fn plain_digit(bytes: [u8], start: Int, n: Int) -> Int {
  byte_at(bytes, blanks_end(bytes, plain_end(bytes, start, n)))
}

pub spec fn has_plain_pixels(bytes: [u8], start: Int, count: Int) -> Bool {
  every n in 0..count { '0' <= plain_digit(bytes, start, n) <= '1' }
}

// Pixel x of a raw row that starts at `start`.
pub spec fn raw_bit(bytes: [u8], start: Int, x: Int) -> Bool {
  has_bit(bytes.get(start + x / 8) else 0, 7 - x % 8)
}

pub spec fn row_bytes(scene: Scene) -> Int { (scene.width + 7) / 8 }

pub spec fn picture_end(bytes: [u8], at: Int, scene: Scene) -> Int {
  start = pixels_start(bytes, at)
  if is_raw(bytes, at) {
    start + scene.height * row_bytes(scene)
  } else {
    plain_end(bytes, start, scene.height * scene.width)
  }
}

// Whether there's a picture of the scene's size, with enough pixels.
pub spec fn has_picture(bytes: [u8], at: Int, scene: Scene) -> Bool {
  has_header(bytes, at, scene)
    and if is_raw(bytes, at) {
      picture_end(bytes, at, scene) <= bytes.size
    } else {
      has_plain_pixels(bytes, pixels_start(bytes, at), scene.height * scene.width)
    }
}

// Whether the picture says that pixel (x, y) is drawn.
pub spec fn is_drawn(bytes: [u8], at: Int, scene: Scene, x: Int, y: Int) -> Bool {
  start = pixels_start(bytes, at)
  if is_raw(bytes, at) {
    raw_bit(bytes, start + y * row_bytes(scene), x)
  } else {
    plain_digit(bytes, start, y * scene.width + x) == '1'
  }
}

// Where the picture for scene i starts, or for `scenes.size`, whatever follows the last one.
pub spec fn picture_start(bytes: [u8], scenes: [Scene], i: Int) -> Int {
  require 0 <= i <= scenes.size

  if i == 0 { return blanks_end(bytes, 0) }
  blanks_end(bytes, picture_end(bytes, picture_start(bytes, scenes, i - 1), scenes[i - 1]))
}

// Whether there's a bad header where picture i should start, or for `scenes.size`, anything at all.
pub spec fn has_stray_bytes(bytes: [u8], scenes: [Scene], i: Int) -> Bool {
  require 0 <= i <= scenes.size

  at = picture_start(bytes, scenes, i)
  if i < scenes.size { has_bad_header(bytes, at, scenes[i]) } else { at < bytes.size }
}

// Whether picture i is whole. If stray bytes follow it, others may have been taken for its pixels.
pub spec fn is_whole_picture(bytes: [u8], scenes: [Scene], i: Int) -> Bool {
  require 0 <= i < scenes.size

  has_picture(bytes, picture_start(bytes, scenes, i), scenes[i])
    and not has_stray_bytes(bytes, scenes, i + 1)
}

// Whether there's a picture for each scene, and nothing else.
pub spec fn is_whole_dump(bytes: [u8], scenes: [Scene]) -> Bool {
  picture_start(bytes, scenes, scenes.size) == bytes.size and every i in 0..scenes.size {
    has_picture(bytes, picture_start(bytes, scenes, i), scenes[i])
  }
}
