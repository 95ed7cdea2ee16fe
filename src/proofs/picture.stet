// Why comparing pictures a word at a time is the same as comparing their pixels.
part of picture

pub proof fn words_count_pixels(a: Picture, b: Picture) {
  require a.has_size_of(b)

  claim wrong_bits(a.words, b.words, a.words.size) == wrong_pixels(a, b)

  rows_count_pixels(a, b, a.height)
}

proof fn rows_count_pixels(a: Picture, b: Picture, rows: Int) {
  require a.has_size_of(b), 0 <= rows <= a.height

  claim wrong_bits(a.words, b.words, rows * words_for(a.width)) == wrong_in_rows(a, b, rows)

  if rows > 0 {
    y = rows - 1
    rows_count_pixels(a, b, y)
    row_counts_pixels(a, b, y, words_for(a.width))
    prove every x in a.width..64 * words_for(a.width) + 1 {
      wrong_in_row(a, b, y, x) == wrong_in_row(a, b, y, a.width)
    }
  }
}

proof fn row_counts_pixels(a: Picture, b: Picture, y: Int, words: Int) {
  require a.has_size_of(b), 0 <= y < a.height, 0 <= words <= words_for(a.width)

  spec start = y * words_for(a.width)
  claim wrong_bits(a.words, b.words, start + words)
    == wrong_bits(a.words, b.words, start) + wrong_in_row(a, b, y, 64 * words)

  if words > 0 {
    last = words - 1
    row_counts_pixels(a, b, y, last)
    difference = a.words[start + last] ^ b.words[start + last]
    word_counts_pixels(a, b, y, last, 64)
    counts_each_bit(difference)
  }
}

proof fn word_counts_pixels(a: Picture, b: Picture, y: Int, word: Int, bits: Int) {
  require a.has_size_of(b), 0 <= y < a.height, 0 <= word < words_for(a.width), 0 <= bits <= 64

  spec at = y * words_for(a.width) + word
  claim wrong_in_row(a, b, y, 64 * word + bits)
    == wrong_in_row(a, b, y, 64 * word) + ones_before(a.words[at] ^ b.words[at], bits)

  if bits > 0 {
    k = bits - 1
    word_counts_pixels(a, b, y, word, k)
    x = 64 * word + k
    prove a.has(x, y) == word_bit(a.words[at], k) and b.has(x, y) == word_bit(b.words[at], k)
  }
}

// How many of a word's highest `bits` bits are set.
spec fn ones_before(word: u64, bits: Int) -> Int {
  if bits <= 0 { 0 } else { ones_before(word, bits - 1) + Int(word_bit(word, bits - 1)) }
}

proof fn counts_each_bit(word: u64) { claim ones_before(word, 64) == word.count_ones() }

proof fn no_wrong_bits(a: [u64], b: [u64], count: Int) {
  require 0 <= count <= a.size, a.size == b.size

  claim wrong_bits(a, b, count) >= 0
  claim (wrong_bits(a, b, count) == 0) == every i in 0..count { a[i] == b[i] }

  if count > 0 {
    no_wrong_bits(a, b, count - 1)
    only_equal_words_cancel(a[count - 1], b[count - 1])
  }
}

proof fn only_equal_words_cancel(a: u64, b: u64) {
  claim ((a ^ b).count_ones() == 0) == (a == b) by bits
}

proof fn no_wrong_rows(a: Picture, b: Picture, rows: Int) {
  require rows >= 0

  claim wrong_in_rows(a, b, rows) >= 0
  claim (wrong_in_rows(a, b, rows) == 0) == every y in 0..rows {
    every x in 0..a.width { a.has(x, y) == b.has(x, y) }
  }

  if rows > 0 {
    no_wrong_rows(a, b, rows - 1)
    count_range(range_list(0, a.width), x => a.has(x, rows - 1) != b.has(x, rows - 1))
  }
}

proof fn part_has_no_more(a: Picture, b: Picture, x: Int, y: Int) {
  require 0 <= x <= a.width, 0 <= y < a.height

  claim wrong_in_rows(a, b, y) + wrong_in_row(a, b, y, x) <= wrong_pixels(a, b)

  prove every columns in x..a.width + 1 {
    wrong_in_row(a, b, y, x) <= wrong_in_row(a, b, y, columns)
  }

  prove every rows in y + 1..a.height + 1 {
    wrong_in_rows(a, b, y + 1) <= wrong_in_rows(a, b, rows)
  }
}

// A picture that has the pixels of two others has the union of their words.
pub proof fn union_of_words(whole: Picture, a: Picture, b: Picture) {
  require whole.has_size_of(a), whole.has_size_of(b)
  require every y in 0..whole.height {
    every x in 0..whole.width { whole.has(x, y) == (a.has(x, y) or b.has(x, y)) }
  }

  claim every at in 0..whole.words.size { whole.words[at] == a.words[at] | b.words[at] } by {
    stride = words_for(whole.width)
    (y, word) = (at / stride, at % stride)
    prove 0 <= y < whole.height and at == y * stride + word
    prove every k in 0..64 {
      word_bit(whole.words[at], k) == word_bit(a.words[at] | b.words[at], k)
    } by {
      bit_is_pixel(whole, y, word, k)
      bit_is_pixel(a, y, word, k)
      bit_is_pixel(b, y, word, k)
    }

    same_bits(whole.words[at], a.words[at] | b.words[at])
  }
}

proof fn bit_is_pixel(a: Picture, y: Int, word: Int, k: Int) {
  require 0 <= y < a.height, 0 <= word < words_for(a.width), 0 <= k < 64

  claim word_bit(a.words[y * words_for(a.width) + word], k) == a.has(64 * word + k, y)

  prove word_bit(a.words[y * words_for(a.width) + word], k)
    == row_bit(a.words, words_for(a.width), 64 * word + k, y)
}

proof fn same_bits(a: u64, b: u64) {
  claim if every k in 0..64 { word_bit(a, k) == word_bit(b, k) } { a == b } by bits
}

// If two pictures differ in every pixel, just one of them is wrong in each.
pub proof fn opposites_share_the_pixels(a: Picture, b: Picture, submitted: Picture, rows: Int) {
  require a.has_size_of(b), 0 <= rows <= a.height
  require every y in 0..a.height {
    every x in 0..a.width { a.has(x, y) != b.has(x, y) }
  }

  claim wrong_in_rows(a, submitted, rows) + wrong_in_rows(b, submitted, rows) == a.width * rows

  if rows > 0 {
    opposites_share_the_pixels(a, b, submitted, rows - 1)
    prove every columns in 0..a.width + 1 {
      wrong_in_row(a, submitted, rows - 1, columns) + wrong_in_row(b, submitted, rows - 1, columns)
        == columns
    }
  }
}
