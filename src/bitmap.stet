// One-bit pictures, which hold both a piece's silhouette and the cloth that's already taken.
//
// A row runs along the cloth, since pieces are longest along their grain. Pixel x of a row is bit
// x % 64 of its word x / 64.

// The overlap test takes this many words at once: 256 pixels, or one AVX2 vector.
const lanes = 4

pub data Pixel { x: Int, y: Int }

pub type Bitmap {
  pub readonly columns: Size,
  pub readonly rows: Size,

  // Each row ends with `lanes` spare words, so that a vector that starts in a row stays in it. All
  // the bits after a row's last pixel are 0.
  stride: Size,
  words: List<u64>,
}

pub fn Bitmap.new(columns: Size, rows: Size) -> Bitmap {
  stride = columns.ceil_div(64) + lanes
  Bitmap { columns, rows, stride, words: List.filled(stride * rows, u64(0)) }
}

// Everything outside the picture is clear.
pub fn Bitmap.is_set(self, x: Int, y: Int) -> Bool {
  0 <= x < @columns and 0 <= y < @rows and ((@words[y * @stride + x / 64] >> (x % 64)) & 1) == 1
}

// Sets the pixels of row y from `start` up to, but not including, `end`.
pub fn Bitmap.set_run(edit self, y: Int, start: Int, end: Int) {
  require 0 <= y < @rows, 0 <= start <= end <= @columns

  var x = start
  while x < end {
    count = min(64 - x % 64, end - x)
    @words[y * @stride + x / 64] |= (u64.max_value() >> (64 - count)) << (x % 64)
    x += count
  }
}

// Whether `piece` stays inside this picture, with its top left corner at `at`.
pub fn Bitmap.has_room(self, piece: Bitmap, at: Pixel) -> Bool {
  0 <= at.x <= @columns - piece.columns and 0 <= at.y <= @rows - piece.rows
}

// Flips the pixels under `piece`. That lays a piece on free cloth, and doing it again lifts it off.
pub simd fn Bitmap.toggle(edit self, piece: Bitmap, at: Pixel) {
  require @has_room(piece, at)

  shift = at.x % 64
  count = piece.columns.ceil_div(64)
  for y in 0..piece.rows {
    from = piece.words[y * piece.stride..][..count + 1]
    edit to = @words[(at.y + y) * @stride + at.x / 64..][..count + 1]
    to[0] ^= from[0] <<% shift
    for k in 0..count {
      to[k + 1] ^= (from[k + 1] <<% shift) | ((from[k] >> 1) >> (63 - shift))
    }
  }
}
