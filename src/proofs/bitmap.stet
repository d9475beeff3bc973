// The lemmas that lead from a bitmap's words to its pixels.
part of bitmap

// A bit that's set in a row, or in the spare words on either side of it, is one of its pixels.
proof fn bit_is_pixel(picture: Bitmap, x: Int, y: Int) {
  require 0 <= y < picture.rows, -64 * vector_words <= x < 64 * picture.stride
  claim bit_at(picture.words, 64 * (vector_words + y * picture.stride) + x)
    == picture.has_pixel(x, y)

  if x >= picture.columns { prove not is_stored(picture.words, picture.stride, x, y) }
  if x < 0 and y > 0 {
    prove not is_stored(picture.words, picture.stride, x + 64 * picture.stride, y - 1)
  }
}

// The same for all of word i of a row.
proof fn word_has_pixels(picture: Bitmap, i: Int, y: Int) {
  require 0 <= y < picture.rows, -vector_words <= i < picture.stride
  claim 0 <= vector_words + y * picture.stride + i < picture.words.size
  claim every x in 64 * i..64 * i + 64 {
    picture.has_pixel(x, y)
      == has_bit(picture.words[vector_words + y * picture.stride + i], x - 64 * i)
  } by {
    bit_is_pixel(picture, x, y)
  }
}

proof fn one_word_changed(before: [u64], after: [u64], i: Int) {
  require 0 <= i < before.size, after.size == before.size
  require every j in 0..after.size { j == i or after[j] == before[j] }
  claim every n in 0..64 * after.size {
    if n / 64 == i {
      bit_at(after, n) == has_bit(after[i], n - 64 * i)
        and bit_at(before, n) == has_bit(before[i], n - 64 * i)
    } else {
      bit_at(after, n) == bit_at(before, n)
    }
  }
}

// Where bit x of a row is, in relation to the bits of row y.
proof fn bit_is_in_its_row(picture: Bitmap, x: Int, row: Int, y: Int) {
  require 0 <= x < 64 * picture.stride, 0 <= row < picture.rows
  claim 0 <= 64 * (vector_words + row * picture.stride) + x < 64 * picture.words.size
  claim if row < y { 64 * row * picture.stride + x < 64 * y * picture.stride }
  claim if row > y { row * picture.stride >= y * picture.stride + picture.stride }
}

proof fn run_was_set(before: Bitmap, after: [u64], y: Int, start: Int, end: Int) {
  spec stride = before.stride

  require 0 <= y < before.rows, 0 <= start <= end <= before.columns
  require every n in 0..64 * before.words.size {
    bit_at(after, n)
      == (bit_at(before.words, n) or start <= n - 64 * (vector_words + y * stride) < end)
  }

  claim every row in 0..before.rows, x in 0..64 * stride {
    is_stored(after, stride, x, row)
      == (is_stored(before.words, stride, x, row) or (row == y and start <= x < end))
  }

  claim is_padded(after, stride, before.columns, before.rows)
}

// Word i of a row that has been moved `shift` bits along.
spec fn shifted_word(row: [u64], shift: Shift, i: Int) -> u64 {
  require 0 <= i < row.size

  if i == 0 { row[0] <<% shift } else { (row[i] <<% shift) | ((row[i - 1] >> 1) >> (63 - shift)) }
}

spec fn is_flipped(before: Bitmap, after: [u64], piece: Bitmap, at: Pixel, y: Int) -> Bool {
  first = vector_words + (at.y + y) * before.stride + at.x / 64
  from = vector_words + y * piece.stride
  size = piece.stride - vector_words + 1
  0 <= from
    and from + size <= piece.words.size
    and at.x >= 0
    and after.size == before.words.size
    and every i in 0..after.size {
      after[i]
        == if first <= i < first + size {
          before.words[i] ^ shifted_word(piece.words[from..from + size], at.x % 64, i - first)
        } else {
          before.words[i]
        }
    }
}

proof fn bit_was_flipped(before: Bitmap, after: [u64], piece: Bitmap, at: Pixel, y: Int, n: Int) {
  spec origin = 64 * (vector_words + (at.y + y) * before.stride) + at.x

  require is_flipped(before, after, piece, at, y), 0 <= y < piece.rows, 0 <= n < 64 * after.size

  claim bit_at(after, n) == (bit_at(before.words, n) != piece.has_pixel(n - origin, y))

  i = n / 64 - (vector_words + (at.y + y) * before.stride + at.x / 64)
  size = piece.stride - vector_words + 1
  if 0 <= i < size {
    word_has_pixels(piece, i, y)
    word_has_pixels(piece, i - 1, y)
  }
}

proof fn row_was_flipped(before: Bitmap, after: [u64], piece: Bitmap, at: Pixel, y: Int) {
  spec stride = before.stride

  require is_flipped(before, after, piece, at, y), 0 <= y < piece.rows
  require at.x + piece.columns <= before.columns, 0 <= at.y <= before.rows - piece.rows

  claim every row in 0..before.rows, x in 0..64 * stride {
    is_stored(after, stride, x, row)
      == (is_stored(before.words, stride, x, row)
        != (row == at.y + y and piece.has_pixel(x - at.x, y)))
  } by {
    bit_is_in_its_row(before, x, row, at.y + y)
    bit_was_flipped(before, after, piece, at, y, 64 * (vector_words + row * stride) + x)
  }

  claim is_padded(after, stride, before.columns, before.rows)
}

// Whether `mask` is some words of the piece's row y, from word `first` on, and `taken` is those
// that are under them when that row starts at column `left` of row `other_y` of `other`.
spec fn are_row_words(
  piece: Bitmap,
  y: Int,
  other: Bitmap,
  left: Int,
  other_y: Int,
  first: Int,
  mask: [u64],
  taken: [u64],
) -> Bool {
  (from, under) = (
    vector_words + y * piece.stride + first,
    vector_words + other_y * other.stride + first + left.floor_div(64),
  )
  0 <= y < piece.rows
    and 0 <= other_y < other.rows
    and -vector_words <= first
    and first + mask.size <= piece.stride
    and -vector_words <= first + left.floor_div(64)
    and first + left.floor_div(64) + taken.size <= other.stride
    and taken.size == mask.size + 1
    and 0 <= from
    and from + mask.size <= piece.words.size
    and mask == piece.words[from..from + mask.size]
    and 0 <= under
    and under + taken.size <= other.words.size
    and taken == other.words[under..under + taken.size]
}

proof fn shared_bit_is_pixel(
  piece: Bitmap,
  y: Int,
  other: Bitmap,
  left: Int,
  other_y: Int,
  first: Int,
  mask: [u64],
  taken: [u64],
  k: Int,
  bit: Int,
) {
  spec x = 64 * (first + k) + bit

  require are_row_words(piece, y, other, left, other_y, first, mask, taken)
  require 0 <= k < mask.size, 0 <= bit < 64

  claim has_bit(shared_word(mask, taken, left.floor_mod(64), k), bit)
    == (piece.has_pixel(x, y) and other.has_pixel(left + x, other_y))

  word_has_pixels(piece, first + k, y)
  word_has_pixels(other, first + k + left.floor_div(64) + 1, other_y)
}

// Masking those words finds just the pixels that the two rows share there.
proof fn words_are_rows(
  piece: Bitmap,
  y: Int,
  other: Bitmap,
  left: Int,
  other_y: Int,
  first: Int,
  mask: [u64],
  taken: [u64],
) {
  spec shift = left.floor_mod(64)

  require are_row_words(piece, y, other, left, other_y, first, mask, taken)

  claim every n in 0..64 * mask.size {
    if has_bit(shared_word(mask, taken, shift, n / 64), n % 64) {
      piece.has_pixel(64 * first + n, y) and other.has_pixel(left + 64 * first + n, other_y)
    }
  } by {
    shared_bit_is_pixel(piece, y, other, left, other_y, first, mask, taken, n / 64, n % 64)
  }

  claim every k in 0..mask.size {
    word = shared_word(mask, taken, shift, k)
    x = 64 * (first + k) + word.trailing_zeros()
    word == 0
      or (word.trailing_zeros() < 64
        and piece.has_pixel(x, y)
        and other.has_pixel(left + x, other_y))
  }

  claim every x in 64 * first..64 * (first + mask.size) {
    if piece.has_pixel(x, y) and other.has_pixel(left + x, other_y) {
      has_bit(shared_word(mask, taken, shift, x.floor_div(64) - first), x.floor_mod(64))
    }
  }
}

proof fn highest_bit(word: u64) {
  claim word == 0 or has_bit(word, word.bit_width() - 1)
  claim every k in 0..64 {
    if has_bit(word, k) { k < word.bit_width() }
  }
}
