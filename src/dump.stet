// An entrant's pixel dump: a PBM picture for each scene, one after another, where 1 means drawn.
// Each has a header, `P1 WIDTH HEIGHT` or `P4 WIDTH HEIGHT`. P1 then has a digit for each pixel,
// with any white space. P4 has one byte of white space, and then rows of bits, each padded to a
// byte.

// Entrants' programs write these bytes, so they could be anything.
must not panic

part proofs/dump

import ./pbm
import ./picture { Picture, word_bit }
import ./scene { Scene }

pub type Problem = missing | bad_header | wrong_size(Int, Int) | bad_pixel | cut_short | extra

// `scene` counts from 0. Extra data is blamed on the last scene.
pub data Damage { scene: Size, offset: Size, problem: Problem }

pub Damage is Shown {
  fn text(self) -> Text {
    name = "picture {@scene + 1}"
    what = match @problem {
      :missing => "{name} is missing"
      :bad_header => "{name} doesn't begin with P1 or P4, a width and a height"
      :wrong_size(width, height) => "{name} is {width} by {height}, which isn't its scene's size"
      :bad_pixel => "{name} has a pixel that isn't 0 or 1"
      :cut_short => "{name} has too few pixels"
      :extra => "there's more after {name}, which should be the last"
    }

    "{what} (at byte {@offset})"
  }
}

// Whether there's one picture for each scene, of that scene's size.
pub spec fn fits(pictures: [Picture], scenes: [Scene]) -> Bool {
  pictures.size == scenes.size and every i in 0..scenes.size {
    pictures[i].width == scenes[i].width and pictures[i].height == scenes[i].height
  }
}

// Whether the picture has the scene's size, and the pixels of the PBM picture that starts at `at`.
spec fn is_read_from(drawn: Picture, bytes: [u8], at: Int, scene: Scene) -> Bool {
  drawn.width == scene.width and drawn.height == scene.height and every y in 0..scene.height {
    every x in 0..scene.width { drawn.has(x, y) == pbm.is_drawn(bytes, at, scene, x, y) }
  }
}

// Whether these are the pictures that a dump's bytes give for the scenes.
pub spec fn spells(bytes: [u8], scenes: [Scene], pictures: [Picture]) -> Bool {
  pictures.size == scenes.size and every i in 0..scenes.size {
    is_read_from(pictures[i], bytes, pbm.picture_start(bytes, scenes, i), scenes[i])
  }
}

pub fn parse(bytes: [u8], scenes: [Scene]) -> List<Picture> fails Damage {
  require scenes.size > 0

  claim succeeds == pbm.is_whole_dump(bytes, scenes)
  claim if succeeds { fits(result, scenes) and spells(bytes, scenes, result) }
  claim terminates

  var reader = Reader { bytes, at: 0 }, pictures = List<Picture>()
  for i, scene in scenes {
    invariant reader.bytes == bytes and pictures.size == i
    invariant pbm.blanks_end(bytes, reader.at) == pbm.picture_start(bytes, scenes, i)
    invariant every k in 0..i {
      pbm.has_picture(bytes, pbm.picture_start(bytes, scenes, k), scenes[k])
        and is_read_from(pictures[k], bytes, pbm.picture_start(bytes, scenes, k), scenes[k])
    }

    drawn = reader.picture(scene) catch problem {
      fail Damage { scene: i, offset: reader.at, problem }
    }

    pictures.push(drawn)
  }

  reader.skip_blanks()
  if reader.at < bytes.size {
    fail Damage { scene: scenes.size - 1, offset: reader.at, problem: :extra }
  }

  pictures
}

const spaces = ascii_set(" \t\n\u{b}\u{c}\r")
const digits = ascii_set("0123456789")

type Reader { bytes: [u8], at: Size } where at <= bytes.size

fn Reader.picture(edit self, scene: Scene) -> Picture fails Problem {
  spec header = pbm.blanks_end(old @bytes, old @at)
  claim @bytes == old @bytes
  claim succeeds == pbm.has_picture(@bytes, header, scene)
  claim if succeeds {
    @at == pbm.picture_end(@bytes, header, scene) and is_read_from(result, @bytes, header, scene)
  }

  is_raw = @header(scene)
  var drawn = Picture(scene.width, scene.height)
  for y in 0..scene.height {
    invariant has_reached(@bytes, header, scene, 0, y, @at)
    invariant is_read_up_to(drawn, @bytes, header, scene, 0, y)

    for x in 0..scene.width by 64 {
      // The reader is just past the bytes of the pixels that have been stored.
      invariant has_reached(@bytes, header, scene, min(x, scene.width), y, @at)
      invariant is_read_up_to(drawn, @bytes, header, scene, x, y)

      count = min(scene.width - x, 64)
      proof reads_a_word(@bytes, header, scene, x, y, count, @at)
      drawn.store(x, y, if is_raw { @raw_pixels(count) } else { @plain_pixels(count) })
    }
  }

  drawn
}

// Reads up to a picture's pixels, and returns whether they're raw.
fn Reader.header(edit self, scene: Scene) -> Bool fails Problem {
  spec header = pbm.blanks_end(old @bytes, old @at)
  claim @bytes == old @bytes
  claim succeeds == pbm.has_header(@bytes, header, scene)
  claim if succeeds {
    result == pbm.is_raw(@bytes, header) and @at == pbm.pixels_start(@bytes, header)
  }

  @skip_blanks()
  if @at == @bytes.size { fail :missing }
  ['P', kind] = @bytes.slice(@at, @at + 2) else fail :bad_header
  if kind is not '1' | '4' { fail :bad_header }
  @at += 2
  width = @number()
  height = @number()
  if width != scene.width or height != scene.height { fail :wrong_size(width, height) }

  if kind == '4' {
    separator = @bytes.get(@at) else fail :cut_short
    if not spaces.has(separator) { fail :bad_header }
    @at += 1
  }

  kind == '4'
}

// Skips white space and comments.
fn Reader.skip_blanks(edit self) {
  claim @bytes == old @bytes and @at == pbm.blanks_end(@bytes, old @at)

  proof spaces_are_blanks(@bytes, @at)
  @at = @bytes.skip(@at, spaces)
  while @bytes.get(@at) == '#' {
    invariant pbm.blanks_end(@bytes, @at) == pbm.blanks_end(@bytes, old @at)
    invariant @at == @bytes.size or not spaces.has(@bytes[@at])

    @skip_comment()
    @at = @bytes.skip(@at, spaces)
  }
}

// A comment runs from # to the end of its line.
fn Reader.skip_comment(edit self) {
  claim @bytes == old @bytes and @at == pbm.line_end(@bytes, old @at)

  while @bytes.get(@at) is some(byte) and byte is not '\r' | '\n' {
    invariant @bytes == old @bytes and pbm.line_end(@bytes, @at) == pbm.line_end(@bytes, old @at)

    @at += 1
  }
}

fn Reader.number(edit self) -> Int fails Problem {
  spec written = pbm.number_at(old @bytes, old @at)
  claim @bytes == old @bytes
  claim if succeeds { written == result and @at == pbm.number_end(@bytes, old @at) }
  claim if written is some(n) and 0 <= n <= 4096 { succeeds }

  @skip_blanks()
  end = @bytes.skip(@at, digits)
  number = @bytes[@at..end].to_int() else fail :bad_header
  @at = end
  number
}

type WordPixels = Int where 1 <= it <= 64

// Returns the next pixels of a P1 picture, starting from the highest bit.
fn Reader.plain_pixels(edit self, count: WordPixels) -> u64 fails Problem {
  claim @bytes == old @bytes
  claim succeeds == pbm.has_plain_pixels(@bytes, old @at, count)
  claim if succeeds {
    @at == pbm.plain_end(@bytes, old @at, count) and every k in 0..count {
      word_bit(result, k) == (pbm.plain_digit(@bytes, old @at, k) == '1')
    }
  }

  var bits = u64(0), found = 0
  while found < count {
    decreases @bytes.size - @at
    invariant @bytes == old @bytes and 0 <= found <= count
    invariant pbm.blanks_end(@bytes, @at)
      == pbm.blanks_end(@bytes, pbm.plain_end(@bytes, old @at, found))
    invariant if found == count { @at == pbm.plain_end(@bytes, old @at, count) }
    invariant pbm.has_plain_pixels(@bytes, old @at, found)
    invariant every k in 0..found {
      has_bit(bits, found - 1 - k) == (pbm.plain_digit(@bytes, old @at, k) == '1')
    }

    byte = @bytes.get(@at) else fail :cut_short
    if byte | 1 == '1' {
      bits = (bits <<% 1) | u64(byte & 1)
      found += 1
      @at += 1
    } else if spaces.has(byte) {
      @at += 1
    } else if byte == '#' {
      @skip_comment()
    } else {
      fail if byte == 'P' { :cut_short } else { :bad_pixel }
    }
  }

  bits <<% (64 - count)
}

// Returns the next pixels of a P4 picture, starting from the highest bit, and any padding after
// them.
fn Reader.raw_pixels(edit self, count: WordPixels) -> u64 fails Problem {
  claim @bytes == old @bytes
  claim succeeds == (old @at + (count + 7) / 8 <= @bytes.size)
  claim if succeeds {
    @at == old @at + (count + 7) / 8
      and every k in 0..count { word_bit(result, k) == pbm.raw_bit(@bytes, old @at, k) }
  }

  size = count.ceil_div(8)
  packed = @bytes.slice(@at, @at + size) else fail :cut_short
  @at += size
  var word = [u8(0); 8]
  word[..size].copy_from(packed)
  word.load_be64(0)
}

// Writes a picture as P1, with a line for each row.
pub fn write(drawn: Picture) -> Text {
  var text = "P1\n{drawn.width} {drawn.height}\n"
  for y in 0..drawn.height {
    for x in 0..drawn.width {
      text.push(if drawn.at(x, y) { '1' } else { '0' })
    }

    text.push('\n')
  }

  text
}
