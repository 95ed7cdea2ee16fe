// Black-and-white pictures, packed 64 pixels to a word.
part proofs/picture

pub const max_side = 4096

pub type Side = Int where 1 <= it <= max_side

// Each row starts a new word, with its leftmost pixel in the highest bit.
pub type Picture {
  pub readonly width: Side,
  pub readonly height: Side,
  pub readonly words: List<u64>,
} where words.size == words_for(width) * height
  // The bits that pad a row are 0, so two pictures of one size can be compared a word at a time.
  claim every y in 0..@height {
    every x in @width..64 * words_for(@width) { not row_bit(@words, words_for(@width), x, y) }
  }

pub data Mismatch { x: Int, y: Int, expected: Bool, submitted: Bool }

fn words_for(width: Side) -> Int { (width + 63) / 64 }

fn bit_for(x: Size) -> u64 { u64(1) << (63 - x % 64) }

// Bit k of a word, counting from the highest.
pub spec fn word_bit(word: u64, k: Int) -> Bool { has_bit(word, 63 - k) }

// Bit x of row y, where each row takes `stride` words. It may be padding.
spec fn row_bit(words: [u64], stride: Int, x: Int, y: Int) -> Bool {
  word_bit(words.get(y * stride + x / 64) else 0, x % 64)
}

// Whether (x, y) is on the canvas and drawn.
pub spec fn Picture.has(self, x: Int, y: Int) -> Bool {
  0 <= x < @width and 0 <= y < @height and row_bit(@words, words_for(@width), x, y)
}

pub fn Picture.new(width: Side, height: Side) -> Picture {
  claim result.width == width and result.height == height
  claim every y in 0..height {
    every x in 0..width { not result.has(x, y) }
  }

  Picture { width, height, words: List.filled(words_for(width) * height, u64(0)) }
}

pub fn Picture.has_size_of(self, other: Picture) -> Bool {
  @width == other.width and @height == other.height
}

pub fn Picture.at(self, x: Int, y: Int) -> Bool {
  require 0 <= x < @width, 0 <= y < @height

  claim result == @has(x, y)

  @words[y * words_for(@width) + x / 64] & bit_for(x) != 0
}

pub fn Picture.set(edit self, x: Int, y: Int) {
  require 0 <= x < @width, 0 <= y < @height

  claim @has_size_of(old self)
  claim every row in 0..@height {
    every column in 0..@width {
      @has(column, row) == ((old self).has(column, row) or row == y and column == x)
    }
  }

  @words[y * words_for(@width) + x / 64] |= bit_for(x)
}

// Returns the 64 pixels that start at (x, y).
pub fn Picture.load(self, x: Int, y: Int) -> u64 {
  require 0 <= x < @width, x % 64 == 0, 0 <= y < @height

  claim every column in x..min(x + 64, @width) { word_bit(result, column - x) == @has(column, y) }

  @words[y * words_for(@width) + x / 64]
}

// Replaces the 64 pixels that start at (x, y). Bits that fall past the end of the row are ignored.
pub fn Picture.store(edit self, x: Int, y: Int, bits: u64) {
  require 0 <= x < @width, x % 64 == 0, 0 <= y < @height

  claim @has_size_of(old self)
  claim every row in 0..@height {
    every column in 0..@width {
      @has(column, row)
        == if row == y and x <= column < x + 64 {
          word_bit(bits, column - x)
        } else {
          (old self).has(column, row)
        }
    }
  }

  padding = max(x + 64 - @width, 0)
  @words[y * words_for(@width) + x / 64] = bits & (u64.max_value() <<% padding)
}

// Sets the pixels of row y from `left` to `right`, inclusive.
pub fn Picture.fill_span(edit self, y: Int, left: Int, right: Int) {
  require 0 <= left <= right < @width, 0 <= y < @height

  claim @has_size_of(old self)
  claim every other in 0..@height {
    every x in 0..@width {
      @has(x, other) == ((old self).has(x, other) or other == y and left <= x <= right)
    }
  }

  row = y * words_for(@width)
  (first, last) = (row + left / 64, row + right / 64)
  from_left = u64.max_value() >> (left % 64)
  up_to_right = u64.max_value() <<% (63 - right % 64)
  if first == last {
    @words[first] |= from_left & up_to_right
  } else {
    @words[first] |= from_left
    @words[first + 1..last].fill(u64.max_value())
    @words[last] |= up_to_right
  }
}

// How many of the first `columns` pixels of row y differ.
pub spec fn wrong_in_row(expected: Picture, submitted: Picture, y: Int, columns: Int) -> Int {
  range_list(0, columns).count(x => expected.has(x, y) != submitted.has(x, y))
}

// How many pixels differ in the first `rows` rows.
pub spec fn wrong_in_rows(expected: Picture, submitted: Picture, rows: Int) -> Int {
  range_list(0, rows).sum(y => wrong_in_row(expected, submitted, y, expected.width))
}

pub spec fn wrong_pixels(expected: Picture, submitted: Picture) -> Int {
  claim result >= 0

  wrong_in_rows(expected, submitted, expected.height)
}

// Two pictures of one size are `==` just when they have the same pixels.
pub proof fn equal_means_no_wrong_pixels(a: Picture, b: Picture) {
  require a.has_size_of(b)

  claim (a == b) == (wrong_pixels(a, b) == 0)
  claim (a == b) == every y in 0..a.height {
    every x in 0..a.width { a.has(x, y) == b.has(x, y) }
  }

  words_count_pixels(a, b)
  no_wrong_bits(a.words, b.words, a.words.size)
  no_wrong_rows(a, b, a.height)
}

// How many bits differ in the first `count` words.
pub spec fn wrong_bits(expected: [u64], submitted: [u64], count: Int) -> Int {
  range_list(0, count).sum(i => ((expected.get(i) else 0) ^ (submitted.get(i) else 0)).count_ones())
}

pub simd fn count_mismatches(expected: Picture, submitted: Picture) -> Int {
  require expected.has_size_of(submitted)

  claim result == wrong_pixels(expected, submitted)

  var count = 0
  for i, word in expected.words {
    invariant count == wrong_bits(expected.words, submitted.words, i)

    count += (word ^ submitted.words[i]).count_ones()
  }

  proof words_count_pixels(expected, submitted)
  count
}

spec fn is_real(mismatch: Mismatch, expected: Picture, submitted: Picture) -> Bool {
  0 <= mismatch.x < expected.width
    and 0 <= mismatch.y < expected.height
    and expected.has_size_of(submitted)
    and mismatch.expected == expected.has(mismatch.x, mismatch.y)
    and mismatch.submitted == submitted.has(mismatch.x, mismatch.y)
    and mismatch.expected != mismatch.submitted
}

// How many wrong pixels come before this one in reading order.
spec fn Mismatch.rank(self, expected: Picture, submitted: Picture) -> Int {
  wrong_in_rows(expected, submitted, @y) + wrong_in_row(expected, submitted, @y, @x)
}

// Whether the list has the first `limit` wrong pixels in reading order, or all if there are fewer.
pub spec fn lists_first(
  listed: [Mismatch],
  expected: Picture,
  submitted: Picture,
  limit: Int,
) -> Bool {
  listed.size == min(limit, wrong_pixels(expected, submitted))
    and is_in_order(listed, expected, submitted)
}

// Whether each mismatch is real, and no wrong pixel is repeated, out of order or passed over.
spec fn is_in_order(listed: [Mismatch], expected: Picture, submitted: Picture) -> Bool {
  every i, mismatch in listed {
    is_real(mismatch, expected, submitted) and mismatch.rank(expected, submitted) == i
  }
}

// Returns up to `limit` of the pixels that differ, in reading order.
pub fn first_mismatches(expected: Picture, submitted: Picture, limit: Size) -> List<Mismatch> {
  require expected.has_size_of(submitted)

  claim lists_first(result, expected, submitted, limit)

  var found = List<Mismatch>()
  for y in 0..expected.height {
    invariant found.size <= limit and is_in_order(found, expected, submitted)
    invariant found.size == wrong_in_rows(expected, submitted, y)

    for x in 0..expected.width {
      invariant found.size
        == wrong_in_rows(expected, submitted, y) + wrong_in_row(expected, submitted, y, x)

      proof part_has_no_more(expected, submitted, x, y)
      if found.size == limit { return found }
      pixel = Mismatch { x, y, expected: expected.at(x, y), submitted: submitted.at(x, y) }
      if pixel.expected != pixel.submitted { found.push(pixel) }
    }
  }

  found
}
