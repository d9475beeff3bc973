// One-bit pictures, which hold both a piece's silhouette and the cloth that's already taken.
//
// A row runs along the cloth, since pieces are longest along their grain. Pixel x of a row is bit
// x % 64 of its word x / 64.
part proofs/bitmap

import ./row_order { row_after, scattering_step, steps_between }

// The overlap test takes this many words at once: 256 pixels, or one AVX2 vector.
const vector_words = 4

pub data Pixel { x: Int, y: Int }

pub type Bitmap {
  pub readonly columns: Size,
  pub readonly rows: Size,

  // There are `vector_words` spare words before and after each row, so that a vector that's partly
  // in a row reaches no other.
  stride: Size,
  words: List<u64>,

  // The overlap test moves on by this many rows at a time, wrapping around.
  pub readonly row_step: Size,
}
  claim @stride == @columns.ceil_div(64) + vector_words
    and @words.size == vector_words + @stride * @rows
  claim @rows == 0 or (@row_step <= @rows and @row_step.gcd(@rows) == 1)

  // All the bits that aren't pixels are 0.
  claim is_padded(@words, @stride, @columns, @rows)

// Bit n of some words, counting from the lowest bit of the first.
spec fn bit_at(words: [u64], n: Int) -> Bool {
  opaque

  0 <= n < 64 * words.size and has_bit(words[n / 64], n % 64)
}

// The bit that's x bits from the start of row y, which may be a spare one.
spec fn is_stored(words: [u64], stride: Int, x: Int, y: Int) -> Bool {
  bit_at(words, 64 * (vector_words + y * stride) + x)
}

spec fn is_padded(words: [u64], stride: Int, columns: Int, rows: Int) -> Bool {
  opaque

  (every n in 0..64 * vector_words { not bit_at(words, n) })
    and every y in 0..rows, x in columns..64 * stride { not is_stored(words, stride, x, y) }
}

pub fn Bitmap.new(columns: Size, rows: Size) -> Bitmap {
  claim result.columns == columns and result.rows == rows
  claim every x: Int, y: Int { not result.has_pixel(x, y) }

  stride = columns.ceil_div(64) + vector_words
  words = List.filled(vector_words + stride * rows, u64(0))
  Bitmap { columns, rows, stride, words, row_step: scattering_step(rows) }
}

// The position of row y's first word.
inline fn Bitmap.row_at(self, y: Int) -> Int { vector_words + y * @stride }

// Everything outside the picture is clear.
pub fn Bitmap.is_set(self, x: Int, y: Int) -> Bool {
  claim result == @has_pixel(x, y)

  0 <= x < @columns and 0 <= y < @rows and ((@words[@row_at(y) + x / 64] >> (x % 64)) & 1) == 1
}

// The same, for claims, whose numbers can be of any size.
pub spec fn Bitmap.has_pixel(self, x: Int, y: Int) -> Bool {
  0 <= x < @columns and 0 <= y < @rows and is_stored(@words, @stride, x, y)
}

// The pixel-by-pixel check: whether `piece` has a pixel on one of this picture's, when its top left
// corner is at `left`, `top`.
pub spec fn Bitmap.overlaps(self, piece: Bitmap, left: Int, top: Int) -> Bool {
  any y in 0..piece.rows, x in 0..piece.columns {
    piece.has_pixel(x, y) and @has_pixel(left + x, top + y)
  }
}

// Whether row y has all the pixels from `start` up to, but not including, `end`.
pub spec fn Bitmap.has_run(self, y: Int, start: Int, end: Int) -> Bool {
  every x in start..end { @has_pixel(x, y) }
}

// A run of a piece that has met one of this picture's will overlap it until it has passed its end.
pub proof fn runs_overlap(
  picture: Bitmap,
  piece: Bitmap,
  left: Int,
  top: Int,
  met: Pixel,
  start: Int,
  end: Int,
) {
  require start <= met.x < end
  require piece.has_run(met.y, start, met.x + 1),
    picture.has_run(top + met.y, left + met.x, left + end)
  claim every x in left..left + end - start { picture.overlaps(piece, x, top) }
}

// The 64 pixels of row y that start with column x, from the lowest bit up.
pub fn Bitmap.strip(self, x: Int, y: Int) -> u64 {
  require 0 <= x < @columns, 0 <= y < @rows
  claim every k in 0..64 {
    if @has_pixel(x + k, y) { (result >> k) & 1 == 1 }
  }

  at = @row_at(y) + x / 64
  window(@words[at], @words[at + 1], x % 64)
}

// Sets the pixels of row y from `start` up to, but not including, `end`.
pub fn Bitmap.set_run(edit self, y: Int, start: Int, end: Int) {
  require 0 <= y < @rows, 0 <= start <= end <= @columns
  claim @columns == old @columns and @rows == old @rows
  claim every column: Int, row: Int {
    @has_pixel(column, row)
      == ((old self).has_pixel(column, row) or (row == y and start <= column < end))
  }

  first = @row_at(y)
  var x = start
  while x < end {
    invariant start <= x <= end and @words.size == (old @words).size

    count = min(64 - x % 64, end - x)
    spec before = @words
    @words[first + x / 64] |= ones(x % 64, count)
    proof one_word_changed(before, @words, first + x / 64)
    x += count
  }

  proof run_was_set(old self, @words, y, start, end)
}

inline fn ones(first: Shift, count: Int) -> u64 {
  proved require 0 < count <= 64 - first
  claim every k in 0..64 { has_bit(result, k) == (first <= k < first + count) }

  (u64.max_value() >> (64 - count)) << first
}

// This picture without the rows above `top`.
pub fn Bitmap.rows_from(self, top: Size) -> Bitmap {
  require top <= @rows
  claim result.columns == @columns and result.rows == @rows - top
  claim every y in 0..result.rows, x in 0..@columns {
    result.has_pixel(x, y) == @has_pixel(x, y + top)
  }

  var rest = Bitmap(@columns, @rows - top)
  for y in 0..rest.rows {
    invariant every row in 0..rest.rows, column in 0..@columns {
      rest.has_pixel(column, row) == (row < y and @has_pixel(column, row + top))
    }

    var (x, end) = @extent(y + top) else continue
    while x < end {
      invariant every row in 0..rest.rows, column in 0..@columns {
        rest.has_pixel(column, row)
          == ((row < y or (row == y and column < x)) and @has_pixel(column, row + top))
      }

      if @is_set(x, y + top) {
        run_end = @run_end(Pixel { x, y: y + top })
        rest.set_run(y, x, run_end)
        x = run_end
      } else {
        x += 1
      }
    }
  }

  rest
}

// Whether `piece` stays inside this picture, with its top left corner at `at`.
pub fn Bitmap.has_room(self, piece: Bitmap, at: Pixel) -> Bool {
  0 <= at.x <= @columns - piece.columns and 0 <= at.y <= @rows - piece.rows
}

// Flips the pixels under `piece`. That lays a piece on free cloth, and doing it again lifts it off.
pub simd fn Bitmap.toggle(edit self, piece: Bitmap, at: Pixel) {
  require @has_room(piece, at)
  claim @columns == old @columns and @rows == old @rows
  claim every y in 0..@rows, x in 0..@columns {
    @has_pixel(x, y) == ((old self).has_pixel(x, y) != piece.has_pixel(x - at.x, y - at.y))
  }

  shift = at.x % 64
  count = piece.columns.ceil_div(64)
  for y in 0..piece.rows {
    invariant every row in 0..@rows, x in 0..@columns {
      @has_pixel(x, row)
        == ((old self).has_pixel(x, row)
          != (row < at.y + y and piece.has_pixel(x - at.x, row - at.y)))
    }

    from = piece.words[piece.row_at(y)..][..count + 1]
    first = @row_at(at.y + y) + at.x / 64
    spec before = self
    flip_words(edit @words[first..first + count + 1], from, shift)
    proof row_was_flipped(before, @words, piece, at, y)
  }
}

// Flips the bits of `to` that are `shift` further on than those that are set in `from`.
inline fn flip_words(edit to: [u64], from: [u64], shift: Shift) {
  require to.size == from.size, from.size > 0
  claim to.size == from.size
  claim every i in 0..to.size { to[i] == (old to)[i] ^ shifted_word(from, shift, i) }

  to[0] ^= from[0] <<% shift
  for k in 0..from.size - 1 {
    to[k + 1] ^= (from[k + 1] <<% shift) | ((from[k] >> 1) >> (63 - shift))
  }
}

// The overlap test. Returns a pixel of `piece` that would fall on a set pixel of this picture, or
// none if there isn't one. It starts with the piece's row `first_row`, which only affects its speed
// and which pixel it finds.
pub simd fn Bitmap.find_overlap(self, piece: Bitmap, at: Pixel, first_row: Int) -> Pixel? {
  require @has_room(piece, at), 0 <= first_row < piece.rows
  claim @is_overlap_answer(piece, at, result)
  claim if result is some(pixel) { @is_first_overlap(piece, at, first_row, pixel) }

  // Pieces up to a meter long get a copy of the loop in which a row is unrolled.
  match piece.columns.ceil_div(64 * vector_words) {
    1 => @scan_rows(piece, at, first_row, vector_words)
    2 => @scan_rows(piece, at, first_row, 2 * vector_words)
    3 => @scan_rows(piece, at, first_row, 3 * vector_words)
    4 => @scan_rows(piece, at, first_row, 4 * vector_words)
    vectors => @scan_rows(piece, at, first_row, vectors * vector_words)
  }
}

spec fn Bitmap.is_overlap_answer(self, piece: Bitmap, at: Pixel, answer: Pixel?) -> Bool {
  match answer {
    some(pixel) => piece.has_pixel(pixel.x, pixel.y) and @has_pixel(at.x + pixel.x, at.y + pixel.y)
    none => not @overlaps(piece, at.x, at.y)
  }
}

// Whether no row that's taken before this pixel's has an overlap, and nor does the rest of its own.
pub spec fn Bitmap.is_first_overlap(
  self,
  piece: Bitmap,
  at: Pixel,
  first_row: Int,
  pixel: Pixel,
) -> Bool {
  piece.rows > 0 and every y in 0..piece.rows, x in 0..piece.columns {
    is_sooner = steps_between(first_row, y, piece.row_step, piece.rows)
      < steps_between(first_row, pixel.y, piece.row_step, piece.rows)
    if is_sooner or (y == pixel.y and x > pixel.x) {
      not (piece.has_pixel(x, y) and @has_pixel(at.x + x, at.y + y))
    }
  }
}

// `count` is the number of words to mask in each row.
inline fn Bitmap.scan_rows(self, piece: Bitmap, at: Pixel, first_row: Size, count: Size) -> Pixel? {
  require @has_room(piece, at), first_row < piece.rows
  proved require count == piece.columns.ceil_div(64 * vector_words) * vector_words
  claim @is_overlap_answer(piece, at, result)
  claim if result is some(pixel) { @is_first_overlap(piece, at, first_row, pixel) }

  shift = at.x % 64
  below = @words[@row_at(at.y) + at.x / 64..]
  var y = first_row
  for done in 0..piece.rows {
    invariant y == row_after(first_row, done, piece.row_step, piece.rows)
    invariant every row in 0..piece.rows, x in 0..piece.columns {
      if steps_between(first_row, row, piece.row_step, piece.rows) < done {
        not (piece.has_pixel(x, row) and @has_pixel(at.x + x, at.y + row))
      }
    }

    (from, under) = (piece.row_at(y), y * @stride)
    mask = piece.words[from..from + count]
    taken = below[under..under + count + 1]
    proof words_are_rows(piece, y, self, at.x, at.y + y, 0, mask, taken)
    proof row_order.repeats_no_row(first_row, done, piece.row_step, piece.rows)
    if rows_overlap(mask, taken, shift) { return Pixel { x: last_overlap(mask, taken, shift), y } }
    prove every x in 0..piece.columns {
      not (piece.has_pixel(x, y) and @has_pixel(at.x + x, at.y + y))
    }

    prove every row in 0..piece.rows {
      row == y or steps_between(first_row, row, piece.row_step, piece.rows) != done
    } by {
      row_order.reaches_row(first_row, row, piece.row_step, piece.rows)
    }

    proof row_order.moves_on_by_step(first_row, done, piece.row_step, piece.rows)
    next = y + piece.row_step
    y = if next >= piece.rows { next - piece.rows } else { next }
  }

  none
}

type Shift = Int where 0 <= it < 64

// The 64 pixels that start `shift` pixels into the word `low`, and run on into `high`.
inline fn window(low: u64, high: u64, shift: Shift) -> u64 {
  claim every k in 0..64 {
    (result >> k) & 1
      == if shift + k < 64 { (low >> (shift + k)) & 1 } else { (high >> (shift + k - 64)) & 1 }
  }

  (low >> shift) | ((high <<% 1) <<% (63 - shift))
}

// The bits of word k of `mask` that are set in `taken` too, `shift` bits further on.
spec fn shared_word(mask: [u64], taken: [u64], shift: Shift, k: Int) -> u64 {
  require 0 <= k < mask.size, taken.size == mask.size + 1

  mask[k] & window(taken[k], taken[k + 1], shift)
}

// Masks a whole row, a vector at a time, and looks at the result only once.
inline fn rows_overlap(mask: [u64], taken: [u64], shift: Shift) -> Bool {
  require taken.size == mask.size + 1, mask.size % vector_words == 0
  claim result == any k in 0..mask.size { shared_word(mask, taken, shift, k) != 0 }

  var shared = [u64(0); vector_words], at: Size = 0
  while at + vector_words <= mask.size {
    invariant at % vector_words == 0 and at <= mask.size
    invariant (shared[0] | shared[1] | shared[2] | shared[3] != 0)
      == any k in 0..at { shared_word(mask, taken, shift, k) != 0 }

    for k in 0..vector_words {
      shared[k] |= mask[at + k] & window(taken[at + k], taken[at + k + 1], shift)
    }

    at += vector_words
  }

  var any_shared: u64 = 0
  for k in 0..vector_words { any_shared |= shared[k] }
  any_shared != 0
}

// The last column in which two rows overlap.
inline fn last_overlap(mask: [u64], taken: [u64], shift: Shift) -> Int {
  require taken.size == mask.size + 1
  claim 0 <= result < 64 * mask.size
  claim has_bit(shared_word(mask, taken, shift, result / 64), result % 64)
  claim every n in result + 1..64 * mask.size {
    not has_bit(shared_word(mask, taken, shift, n / 64), n % 64)
  }

  for k in reverse 0..mask.size {
    invariant every after in k..mask.size { shared_word(mask, taken, shift, after) == 0 }

    shared = mask[k] & window(taken[k], taken[k + 1], shift)
    proof highest_bit(shared)
    if shared != 0 { return 64 * k + shared.bit_width() - 1 }
  }

  panic("the rows were found to overlap")
}

// Whether pixel x of row y is on a pixel of `other`, when that row starts at `at` in it.
pub spec fn Bitmap.shares(self, x: Int, y: Int, other: Bitmap, at: Pixel) -> Bool {
  @has_pixel(x, y) and other.has_pixel(at.x + x, at.y)
}

// The overlap test for one row of two pictures. This one's row y lies on `other`, with its first
// pixel at `at`. Masks the vector that ends with the word of `column`, which both pictures have.
pub inline fn Bitmap.overlaps_near(self, y: Int, other: Bitmap, at: Pixel, column: Int) -> Bool {
  proved require 0 <= y < @rows, 0 <= column < @columns
  proved require 0 <= at.y < other.rows, 0 <= at.x + column < other.columns
  spec end = 64 * (column / 64 + 1)
  claim result == any x in end - 64 * vector_words..end { @shares(x, y, other, at) }

  first = (column >> 6) - (vector_words - 1)
  (from, under) = (@row_at(y) + first, other.row_at(at.y) + first + (at.x >> 6))
  (mask, taken) = (@words[from..from + vector_words], other.words[under..under + vector_words + 1])
  proof words_are_rows(self, y, other, at.x, at.y, first, mask, taken)
  rows_overlap(mask, taken, at.x & 63)
}

// The last column in which those two rows overlap. They have no pixel in common before `start` or
// from `end` on, and both pictures have the columns between.
pub inline fn Bitmap.last_shared(
  self,
  y: Int,
  other: Bitmap,
  at: Pixel,
  start: Int,
  end: Int,
) -> Int? {
  require 0 <= start < end
  proved require 0 <= y < @rows, end <= @columns
  proved require 0 <= at.y < other.rows, at.x + start >= 0, at.x + end <= other.columns
  claim if result is some(last) { @shares(last, y, other, at) }
  claim every x in start..end {
    if @shares(x, y, other, at) { result is some(last) and x <= last }
  }

  var word: Int = (end - 1) >> 6
  while 64 * word + 63 >= start {
    invariant every x in 64 * word + 64..end { not @shares(x, y, other, at) }

    first = word - (vector_words - 1)
    (from, under) = (@row_at(y) + first, other.row_at(at.y) + first + (at.x >> 6))
    (mask, taken) =
      (@words[from..from + vector_words], other.words[under..under + vector_words + 1])
    proof words_are_rows(self, y, other, at.x, at.y, first, mask, taken)
    if rows_overlap(mask, taken, at.x & 63) {
      return 64 * first + last_overlap(mask, taken, at.x & 63)
    }

    word -= vector_words
  }

  none
}

// The plain check that `find_overlap` has to agree with.
pub fn Bitmap.overlaps_by_pixel(self, piece: Bitmap, at: Pixel) -> Bool {
  claim result == @overlaps(piece, at.x, at.y)

  for y in 0..piece.rows {
    for x in 0..piece.columns {
      if piece.is_set(x, y) and @is_set(at.x + x, at.y + y) { return true }
    }
  }

  false
}

// The first column of the run of set pixels that includes `inside`.
pub fn Bitmap.run_start(self, inside: Pixel) -> Int {
  require @is_set(inside.x, inside.y)
  claim 0 <= result <= inside.x and @has_run(inside.y, result, inside.x + 1)
  claim not @has_pixel(result - 1, inside.y)

  row = @words[@row_at(inside.y)..]
  var at = inside.x / 64, clear = ~row[at] & (u64.max_value() >> (63 - inside.x % 64))
  proof word_has_pixels(self, at, inside.y)
  while clear == 0 and at > 0 {
    invariant 0 <= at <= inside.x / 64 and @has_run(inside.y, 64 * at + 64, inside.x + 1)
    invariant every x in 64 * at..64 * at + 64 {
      has_bit(clear, x - 64 * at) == (x <= inside.x and not @has_pixel(x, inside.y))
    }

    at -= 1
    clear = ~row[at]
  }

  proof highest_bit(clear)
  64 * at + clear.bit_width()
}

// The column just after that run. The spare words at the end of a row stop the search.
pub fn Bitmap.run_end(self, inside: Pixel) -> Int {
  require @is_set(inside.x, inside.y)
  claim inside.x < result <= @columns and @has_run(inside.y, inside.x, result)
  claim not @has_pixel(result, inside.y)

  row = @words[@row_at(inside.y)..]
  var at = inside.x / 64, clear = ~row[at] & (u64.max_value() <<% (inside.x % 64))
  proof word_has_pixels(self, at, inside.y)
  while clear == 0 {
    invariant inside.x / 64 <= at <= @stride - vector_words
      and @has_run(inside.y, inside.x, 64 * at)
    invariant every x in 64 * at..64 * at + 64 {
      has_bit(clear, x - 64 * at) == (x >= inside.x and not @has_pixel(x, inside.y))
    }

    at += 1
    clear = ~row[at]
    proof word_has_pixels(self, at, inside.y)
  }

  prove @has_pixel(64 * at + clear.trailing_zeros() - 1, inside.y)
  64 * at + clear.trailing_zeros()
}

// Row y's first set column and the column just after its last, unless the row is blank.
pub fn Bitmap.extent(self, y: Int) -> (Int, Int)? {
  require 0 <= y < @rows
  claim if result is some((start, end)) { @has_pixel(start, y) and @has_pixel(end - 1, y) }
  claim every x in 0..@columns {
    if @has_pixel(x, y) { result is some((start, end)) and start <= x < end }
  }

  row = @words[@row_at(y)..][..@stride - vector_words]
  prove every x in 0..64 * row.size { @has_pixel(x, y) == has_bit(row[x / 64], x % 64) } by {
    word_has_pixels(self, x / 64, y)
  }

  (first, last) =
    (try row.find_where(word => word != 0), try row.find_last_where(word => word != 0))
  proof highest_bit(row[last])
  (64 * first + row[first].trailing_zeros(), 64 * last + row[last].bit_width())
}
