// An entrant's pixel dump: a PBM picture for each scene, one after another, where 1 means drawn.
// Each has a header, `P1 WIDTH HEIGHT` or `P4 WIDTH HEIGHT`. P1 then has a digit for each pixel,
// with any white space. P4 has one byte of white space, and then rows of bits, each padded to a
// byte.

// Entrants' programs write these bytes, so they could be anything.
must not panic

part proofs/dump

import io
import ./pbm
import ./picture { Picture, word_bit }
import ./scene { Scene }

pub type Problem = missing | bad_header | wrong_size(Int, Int) | bad_pixel | cut_short | extra

// `pictures_before` counts the pictures that were read before the problem, whether or not the last
// of them is whole. If there's more at the end, that's all of them.
pub data Damage { pictures_before: Size, offset: Size, problem: Problem }

pub Damage is Shown {
  fn text(self) -> Text {
    name = "picture {@pictures_before + 1}"
    what = match @problem {
      :missing => "{name} is missing"
      :bad_header => "{name} doesn't begin with P1 or P4, a width and a height"
      :wrong_size(width, height) => "{name} is {width} by {height}, which isn't its scene's size"
      :bad_pixel => "{name} has a pixel that isn't 0 or 1"
      :cut_short => "{name} has too few pixels"
      :extra => "there's more after picture {@pictures_before}, which should be the last"
    }

    "{what} (at byte {@offset})"
  }
}

// The whole pictures that come before any damage.
pub data Dump { pictures: List<Picture>, damage: Damage? }

// Makes a dump of the pictures that were read before a problem. A bad header or more at the end
// means stray bytes. Those can't be told from pixels, so the picture just before them isn't whole.
fn Dump.damaged(take pictures: List<Picture>, problem: Problem, offset: Size) -> Dump {
  damage = Damage { pictures_before: pictures.size, offset, problem }
  if problem is :bad_header | :extra { _ = pictures.pop() }
  Dump { pictures, damage }
}

// Whether there's one picture for each scene, of that scene's size.
pub spec fn fits(pictures: [Picture], scenes: [Scene]) -> Bool {
  pictures.size == scenes.size and every i in 0..scenes.size {
    pictures[i].width == scenes[i].width and pictures[i].height == scenes[i].height
  }
}

// The same for as many of the first scenes as there are pictures.
pub spec fn fits_first(pictures: [Picture], scenes: [Scene]) -> Bool {
  pictures.size <= scenes.size and fits(pictures, scenes[..pictures.size])
}

// Whether the picture has the scene's size, and the pixels of the PBM picture that starts at `at`.
spec fn is_read_from(drawn: Picture, bytes: [u8], at: Int, scene: Scene) -> Bool {
  drawn.width == scene.width and drawn.height == scene.height and every y in 0..scene.height {
    every x in 0..scene.width { drawn.has(x, y) == pbm.is_drawn(bytes, at, scene, x, y) }
  }
}

// Whether a dump's bytes start with these pictures for the first scenes.
pub spec fn spells(bytes: [u8], scenes: [Scene], pictures: [Picture]) -> Bool {
  pictures.size <= scenes.size and every i in 0..pictures.size {
    start = pbm.picture_start(bytes, scenes, i)
    pbm.has_picture(bytes, start, scenes[i]) and is_read_from(pictures[i], bytes, start, scenes[i])
  }
}

// Whether the damage is at the first picture that isn't there, or after the last if they all are.
spec fn is_first_damage(damage: Damage, bytes: [u8], scenes: [Scene]) -> Bool {
  found = damage.pictures_before
  found <= scenes.size
    and (found == scenes.size) == (damage.problem is :extra)
    and every i in 0..min(found + 1, scenes.size) {
      pbm.has_picture(bytes, pbm.picture_start(bytes, scenes, i), scenes[i]) == (i < found)
    }
}

// Whether `bytes` are the whole file, as far as its reads have shown. They're never all in memory,
// so each claim below is about whichever bytes the file has.
spec fn has_bytes(input: io.Reader, bytes: [u8]) -> Bool {
  io.holds(input.name, bytes) and bytes.size <= input.end
}

spec fn is_same_file(a: io.Reader, b: io.Reader) -> Bool { a.name == b.name and a.end == b.end }

// Each pass of a loop that reads has to make this smaller, by taking in at least one byte.
pub spec fn room_left(input: io.Reader) -> Int { Size.largest() - input.position() }

// Reads a dump as it arrives, and keeps nothing but its whole pictures.
pub fn parse(edit input: io.Reader, scenes: [Scene]) -> Dump fails io.Error {
  require scenes.size > 0
  proved require input.position() == 0

  claim never uses files except [io.Reader.fill]
  claim if succeeds { fits_first(result.pictures, scenes) }
  claim if succeeds and result.damage is none { fits(result.pictures, scenes) }

  // All the pictures before the damage are kept, but for the last if stray bytes follow it.
  claim if succeeds and result.damage is some(damage) {
    result.pictures.size
      == max(damage.pictures_before - Int(damage.problem is :bad_header | :extra), 0)
  }

  claim every bytes: List<u8> {
    if has_bytes(old input, bytes) and succeeds and result.damage is some(damage) {
      is_first_damage(damage, bytes, scenes)
    }
  }

  claim every bytes: List<u8> {
    if has_bytes(old input, bytes) and succeeds {
      (result.damage is none) == pbm.is_whole_dump(bytes, scenes)
    }
  }

  // They're the ones that the bytes give, up to the first that isn't whole.
  claim every bytes: List<u8> {
    if has_bytes(old input, bytes) and succeeds {
      next = result.pictures.size
      spells(bytes, scenes, result.pictures)
        and (every i in 0..next { pbm.is_whole_picture(bytes, scenes, i) })
        and (next == scenes.size or not pbm.is_whole_picture(bytes, scenes, next))
    }
  }

  var pictures = List<Picture>()
  for i, scene in scenes {
    // Each scene so far has its picture, and the reader is just past the last of those.
    invariant is_same_file(input, old input) and fits(pictures, scenes[..i])
    invariant every bytes: List<u8> {
      if has_bytes(old input, bytes) {
        pbm.blanks_end(bytes, input.position()) == pbm.picture_start(bytes, scenes, i)
          and spells(bytes, scenes, pictures)
      }
    }

    drawn = read_picture(edit input, scene) catch Problem(problem) {
      prove every bytes: List<u8> {
        if has_bytes(old input, bytes) {
          not pbm.has_picture(bytes, pbm.picture_start(bytes, scenes, i), scenes[i])
        }
      }

      return Dump.damaged(pictures, problem, input.position())
    }

    pictures.push(drawn)
  }

  if skip_blanks(edit input) is not none { return Dump.damaged(pictures, :extra, input.position()) }

  Dump { pictures, damage: none }
}

const spaces = ascii_set(" \t\n\u{b}\u{c}\r")

// Returns the next byte without moving past it, or none at the end.
inline fn peek(edit input: io.Reader) -> u8? fails io.Error {
  claim is_same_file(input, old input) and input.position() == (old input).position()
  claim if succeeds and result is not none { input.buffered().size > 0 }
  claim every bytes: List<u8> {
    if has_bytes(old input, bytes) and succeeds { result == bytes.get(input.position()) }
  }

  if input.fill(1) > 0 { input.buffered()[0] } else { none }
}

fn read_picture(edit input: io.Reader, scene: Scene) -> Picture fails Problem | io.Error {
  spec from = (old input).position()
  claim is_same_file(input, old input)
  claim never fails Problem(:extra)
  claim if succeeds {
    result.width == scene.width and result.height == scene.height
  }

  claim every bytes: List<u8> {
    header = pbm.blanks_end(bytes, from)
    if has_bytes(old input, bytes) and not fails io.Error(_) {
      succeeds == pbm.has_picture(bytes, header, scene)
        and if succeeds {
          input.position() == pbm.picture_end(bytes, header, scene)
            and is_read_from(result, bytes, header, scene)
        }
    }
  }

  claim every bytes: List<u8> {
    if has_bytes(old input, bytes) and not fails io.Error(_) {
      (fails Problem(:bad_header)) == pbm.has_bad_header(bytes, pbm.blanks_end(bytes, from), scene)
    }
  }

  is_raw = read_header(edit input, scene)
  var drawn = Picture(scene.width, scene.height)
  for y in 0..scene.height {
    invariant is_same_file(input, old input)
    invariant every bytes: List<u8> {
      header = pbm.blanks_end(bytes, from)
      if has_bytes(old input, bytes) {
        has_reached(bytes, header, scene, 0, y, input.position())
          and is_read_up_to(drawn, bytes, header, scene, 0, y)
      }
    }

    for x in 0..scene.width by 64 {
      // The reader is just past the bytes of the pixels that have been stored.
      invariant is_same_file(input, old input)
      invariant every bytes: List<u8> {
        header = pbm.blanks_end(bytes, from)
        if has_bytes(old input, bytes) {
          has_reached(bytes, header, scene, min(x, scene.width), y, input.position())
            and is_read_up_to(drawn, bytes, header, scene, x, y)
        }
      }

      count = min(scene.width - x, 64)
      prove every bytes: List<u8> {
        header = pbm.blanks_end(bytes, from)
        if has_reached(bytes, header, scene, x, y, input.position()) {
          is_next_word(bytes, header, scene, x, y, count, input.position())
        }
      } by {
        reads_a_word(bytes, pbm.blanks_end(bytes, from), scene, x, y, count, input.position())
      }

      bits = if is_raw { raw_pixels(edit input, count) } else { plain_pixels(edit input, count) }
      drawn.store(x, y, bits)
    }
  }

  drawn
}

// Reads up to a picture's pixels, and returns whether they're raw.
fn read_header(edit input: io.Reader, scene: Scene) -> Bool fails Problem | io.Error {
  claim is_same_file(input, old input)
  claim every bytes: List<u8> {
    header = pbm.blanks_end(bytes, (old input).position())
    if has_bytes(old input, bytes) and not fails io.Error(_) {
      succeeds == pbm.has_header(bytes, header, scene)
        and (fails Problem(:bad_header)) == pbm.has_bad_header(bytes, header, scene)
        and if succeeds {
          result == pbm.is_raw(bytes, header)
            and input.position() == pbm.pixels_start(bytes, header)
        }
    }
  }

  if skip_blanks(edit input) is none { fail Problem.missing }
  if input.fill(2) < 2 { fail Problem.bad_header }
  (letter, kind) = (input.buffered()[0], input.buffered()[1])
  if letter != 'P' or kind is not '1' | '4' { fail Problem.bad_header }
  input.skip(2)
  width = read_number(edit input)
  height = read_number(edit input)
  if width != scene.width or height != scene.height { fail Problem.wrong_size(width, height) }

  if kind == '4' {
    separator = peek(edit input) else fail Problem.cut_short
    if not spaces.has(separator) { fail Problem.bad_header }
    input.skip(1)
  }

  kind == '4'
}

// Skips white space and comments, and returns the byte that comes next.
fn skip_blanks(edit input: io.Reader) -> u8? fails io.Error {
  spec from = (old input).position()
  claim is_same_file(input, old input)
  claim every bytes: List<u8> {
    if has_bytes(old input, bytes) and succeeds {
      input.position() == pbm.blanks_end(bytes, from) and result == bytes.get(input.position())
    }
  }

  loop {
    decreases room_left(input)
    invariant is_same_file(input, old input)
    invariant every bytes: List<u8> {
      if has_bytes(old input, bytes) {
        pbm.blanks_end(bytes, input.position()) == pbm.blanks_end(bytes, from)
      }
    }

    byte = try peek(edit input)
    if byte == '#' {
      skip_comment(edit input)
    } else if spaces.has(byte) {
      input.skip(1)
    } else {
      return byte
    }
  }
}

// A comment runs from # to the end of its line.
fn skip_comment(edit input: io.Reader) fails io.Error {
  spec from = (old input).position()
  claim is_same_file(input, old input)
  claim if succeeds and (old input).buffered().first() == '#' { input.position() > from }
  claim every bytes: List<u8> {
    if has_bytes(old input, bytes) and succeeds { input.position() == pbm.line_end(bytes, from) }
  }

  while peek(edit input) is some(byte) and byte is not '\r' | '\n' {
    decreases room_left(input)
    invariant every bytes: List<u8> {
      if has_bytes(old input, bytes) {
        pbm.line_end(bytes, input.position()) == pbm.line_end(bytes, from)
      }
    }

    input.skip(1)
  }
}

// Reads a width or a height, which has to come after white space or a comment.
fn read_number(edit input: io.Reader) -> Int fails Problem | io.Error {
  spec from = (old input).position()
  claim is_same_file(input, old input)
  claim every bytes: List<u8> {
    if has_bytes(old input, bytes) and not fails io.Error(_) {
      succeeds == pbm.has_number(bytes, from)
        and if succeeds {
          result == pbm.number_at(bytes, from) and input.position() == pbm.number_end(bytes, from)
        } else {
          fails Problem(:bad_header)
        }
    }
  }

  start = input.position()
  next = skip_blanks(edit input)
  if input.position() == start or next is not some('0'..='9') { fail Problem.bad_header }

  var number = 0
  while peek(edit input) is some(byte) and byte.is_digit() {
    decreases room_left(input)
    invariant is_same_file(input, old input) and number >= 0
    invariant every bytes: List<u8> {
      if has_bytes(old input, bytes) {
        pbm.digits_end(bytes, input.position()) == pbm.number_end(bytes, from)
          and pbm.with_digits(number, bytes, input.position()) == pbm.number_at(bytes, from)
      }
    }

    number = number.checked_mul(10)?.checked_add(byte - '0') else fail Problem.bad_header
    input.skip(1)
  }

  number
}

type WordPixels = Int where 1 <= it <= 64

// Returns the next pixels of a P1 picture, starting from the highest bit.
fn plain_pixels(edit input: io.Reader, count: WordPixels) -> u64 fails Problem | io.Error {
  spec from = (old input).position()
  claim is_same_file(input, old input)
  claim never fails Problem(:bad_header | :extra)
  claim every bytes: List<u8> {
    if has_bytes(old input, bytes) and not fails io.Error(_) {
      succeeds == pbm.has_plain_pixels(bytes, from, count)
        and if succeeds {
          input.position() == pbm.plain_end(bytes, from, count) and every k in 0..count {
            word_bit(result, k) == (pbm.plain_digit(bytes, from, k) == '1')
          }
        }
    }
  }

  var bits = u64(0), found = 0
  while found < count {
    decreases room_left(input)
    invariant is_same_file(input, old input) and 0 <= found <= count
    invariant every bytes: List<u8> {
      end = pbm.plain_end(bytes, from, found)
      if has_bytes(old input, bytes) {
        pbm.blanks_end(bytes, input.position()) == pbm.blanks_end(bytes, end)
          and (found < count or input.position() == end)
          and pbm.has_plain_pixels(bytes, from, found)
          and every k in 0..found {
            has_bit(bits, found - 1 - k) == (pbm.plain_digit(bytes, from, k) == '1')
          }
      }
    }

    byte = peek(edit input) else fail Problem.cut_short
    if byte | 1 == '1' {
      bits = (bits <<% 1) | u64(byte & 1)
      found += 1
      input.skip(1)
    } else if spaces.has(byte) {
      input.skip(1)
    } else if byte == '#' {
      skip_comment(edit input)
    } else {
      fail if byte == 'P' { Problem.cut_short } else { Problem.bad_pixel }
    }
  }

  bits <<% (64 - count)
}

// Returns the next pixels of a P4 picture, starting from the highest bit, and any padding after
// them.
fn raw_pixels(edit input: io.Reader, count: WordPixels) -> u64 fails Problem | io.Error {
  spec from = (old input).position()
  claim is_same_file(input, old input)
  claim never fails Problem(:bad_header | :extra)
  claim every bytes: List<u8> {
    if has_bytes(old input, bytes) and not fails io.Error(_) {
      succeeds == (from + (count + 7) / 8 <= bytes.size)
        and if succeeds {
          input.position() == from + (count + 7) / 8
            and every k in 0..count { word_bit(result, k) == pbm.raw_bit(bytes, from, k) }
        }
    }
  }

  size = count.ceil_div(8)
  if input.fill(size) < size { fail Problem.cut_short }
  word = leading_bytes(input.buffered()[..size])
  input.skip(size)
  word
}

// Returns a word that starts with these bytes.
fn leading_bytes(packed: [u8]) -> u64 {
  require packed.size <= 8

  claim every k in 0..8 * packed.size { word_bit(result, k) == pbm.raw_bit(packed, 0, k) }

  var word = [u8(0); 8]
  word[..packed.size].copy_from(packed)
  word.load_be64(0)
}

// Writes a picture as P1, with a line for each row.
pub fn write(drawn: Picture) -> Text {
  var text = "P1\n{drawn.width} {drawn.height}\n"
  for y in 0..drawn.height {
    for x in 0..drawn.width {
      text.push(if drawn.at(x, y) { '1' } else { '0' })
    }

    text.push('\n')
  }

  text
}
