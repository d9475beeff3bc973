// The terms and lemmas that show a slide agrees with a pixel-by-pixel check. Throughout, the piece
// that's sliding has its top left corner at x, y on the cloth, and `row` is one of its rows.
part of spread

spec fn Laid.has_pixel(self, x: Int, y: Int) -> Bool { @stencil.picture.has_pixel(x - @x, y - @y) }

spec fn Laid.has_run(self, y: Int, start: Int, end: Int) -> Bool {
  start < end and @stencil.picture.has_run(y - @y, start - @x, end - @x)
}

spec fn Laid.is_near(self, piece: Stencil, x: Int, y: Int) -> Bool {
  box = box_of(@stencil, @x, @y)
  box.is_in_rows(y, y + piece.rows) and box.is_in_columns(x, x + piece.columns)
}

// Whether `near` is just the pieces whose boxes meet the piece's.
spec fn are_near(laid: [Laid], near: u64, piece: Stencil, x: Int, y: Int) -> Bool {
  laid.size <= max_pieces and every i in 0..max_pieces {
    has_bit(near, i) == (i < laid.size and laid[i].is_near(piece, x, y))
  }
}

spec fn is_subset(part: u64, whole: u64) -> Bool {
  every i in 0..64 { has_bit(whole, i) or not has_bit(part, i) }
}

proof fn takes_lowest(set: u64) {
  require set != 0
  claim has_bit(set, set.trailing_zeros())
  claim every i in 0..64 {
    has_bit(set & (set - 1), i) == (has_bit(set, i) and i != set.trailing_zeros())
  }
}

// Whether the row's extent meets that of the row of this piece which it's level with.
spec fn Laid.meets(self, piece: Stencil, x: Int, y: Int, row: Int) -> Bool {
  at = y + row - @y
  0 <= row < piece.rows
    and 0 <= at < @stencil.rows
    and @is_near(piece, x, y)
    and 2 * x + piece.starts[row] < 2 * @x + @ends[at]
    and 2 * @x + @starts[at] < 2 * x + piece.ends[row]
}

spec fn misses_all(laid: [Laid], piece: Stencil, x: Int, y: Int, row: Int) -> Bool {
  every other in laid { not other.meets(piece, x, y, row) }
}

// Whether the row has no pixel on this piece.
spec fn Laid.is_clear(self, piece: Stencil, x: Int, y: Int, row: Int) -> Bool {
  every column in 0..piece.columns {
    not (piece.picture.has_pixel(column, row) and @has_pixel(x + column, y + row))
  }
}

spec fn is_clear(laid: [Laid], piece: Stencil, x: Int, y: Int, row: Int) -> Bool {
  opaque

  every other in laid { other.is_clear(piece, x, y, row) }
}

proof fn missing_is_clear(laid: [Laid], piece: Stencil, x: Int, y: Int, row: Int) {
  require 0 <= row < piece.rows, misses_all(laid, piece, x, y, row)
  claim is_clear(laid, piece, x, y, row)
}

proof fn fits(laid: [Laid], piece: Stencil, x: Int, y: Int) {
  require every row in 0..piece.rows { is_clear(laid, piece, x, y, row) }
  claim every other in laid {
    not other.stencil.picture.overlaps(piece.picture, x - other.x, y - other.y)
  }

  prove every row in 0..piece.rows, other in laid { other.is_clear(piece, x, y, row) }
}

// How many steps it is from `row` to `later`, in the piece's order of rows, wrapping around.
spec fn steps_from(piece: Stencil, row: Int, later: Int) -> Int {
  require 0 <= row < piece.rows, 0 <= later < piece.rows

  steps = piece.ranks[later] / 2 - piece.ranks[row] / 2
  if steps < 0 { steps + piece.rows } else { steps }
}

spec fn are_clear_before(
  laid: [Laid],
  piece: Stencil,
  x: Int,
  y: Int,
  row: Int,
  steps: Int,
) -> Bool {
  0 <= row < piece.rows and every later in 0..piece.rows {
    steps_from(piece, row, later) >= steps or is_clear(laid, piece, x, y, later)
  }
}

spec fn are_clear_after(
  laid: [Laid],
  piece: Stencil,
  x: Int,
  y: Int,
  row: Int,
  steps: Int,
) -> Bool {
  0 <= row < piece.rows and every later in 0..piece.rows {
    steps_from(piece, row, later) < steps or is_clear(laid, piece, x, y, later)
  }
}

proof fn rows_are_clear(laid: [Laid], piece: Stencil, x: Int, y: Int, row: Int, steps: Int) {
  require 0 <= row < piece.rows, misses_all(laid, piece, x, y, row)
  require every later in 0..piece.rows {
    if 0 < steps_from(piece, row, later) < steps { misses_all(laid, piece, x, y, later) }
  }

  claim are_clear_before(laid, piece, x, y, row, steps)

  prove every later in 0..piece.rows {
    steps_from(piece, row, later) >= steps or is_clear(laid, piece, x, y, later)
  } by {
    missing_is_clear(laid, piece, x, y, later)
  }
}

// Whether the piece overlaps at each x from `start` up to `end`, and always with a piece that it
// has reached by the time that it's at `tried`.
spec fn is_blocked(laid: [Laid], piece: Stencil, y: Int, start: Int, end: Int, tried: Int) -> Bool {
  every x in start..end { is_blocked_at(laid, piece, x, y, tried) }
}

spec fn is_blocked_at(laid: [Laid], piece: Stencil, x: Int, y: Int, tried: Int) -> Bool {
  any other in laid {
    other.x < tried + piece.columns
      and other.stencil.picture.overlaps(piece.picture, x - other.x, y - other.y)
  }
}

// Whether it's right to skip this far, and to look at column `joint` of the row next.
spec fn is_skip(
  laid: [Laid],
  piece: Stencil,
  x: Int,
  y: Int,
  row: Int,
  skip: Int,
  joint: Int,
) -> Bool {
  skip > 0 and piece.picture.has_pixel(joint, row) and is_blocked(laid, piece, y, x, x + skip, x)
}

proof fn runs_meet(
  laid: [Laid],
  i: Int,
  piece: Stencil,
  x: Int,
  y: Int,
  row: Int,
  start: Int,
  met: Int,
  end: Int,
) {
  require 0 <= i < laid.size, start <= met
  require piece.picture.has_run(row, start, met + 1), laid[i].has_run(y + row, x + met, x + end)
  claim is_skip(laid, piece, x, y, row, end - start, start)

  other = laid[i]
  prove piece.picture.has_pixel(met, row) and other.has_pixel(x + met, y + row)
}

proof fn extends_block(
  laid: [Laid],
  piece: Stencil,
  y: Int,
  start: Int,
  x: Int,
  row: Int,
  skip: Int,
  joint: Int,
) {
  require is_blocked(laid, piece, y, start, x, x), is_skip(laid, piece, x, y, row, skip, joint)
  claim is_blocked(laid, piece, y, start, x + skip, x)
  claim is_blocked(laid, piece, y, start, x + skip, x + skip)
}

// Whether `meeting` stands for a piece whose extent meets the row's, where neither has a gap.
spec fn is_plain_meeting(
  laid: [Laid],
  piece: Stencil,
  x: Int,
  y: Int,
  row: Int,
  meeting: Int,
) -> Bool {
  i = meeting % max_pieces
  if meeting < max_pieces or i >= laid.size or not laid[i].meets(piece, x, y, row) { return false }
  (other, at) = (laid[i], y + row - laid[i].y)
  piece.starts[row] % 2 == 0
    and other.starts[at] % 2 == 0
    and 2 * (meeting / max_pieces) == 2 * other.x + other.ends[at] - 2 * x - piece.starts[row]
}

proof fn plain_meeting_is_skip(
  laid: [Laid],
  piece: Stencil,
  x: Int,
  y: Int,
  row: Int,
  meeting: Int,
) {
  require is_plain_meeting(laid, piece, x, y, row, meeting)
  claim is_skip(laid, piece, x, y, row, meeting / max_pieces, piece.starts[row] / 2)
}

proof fn compares_extents(other: Laid, piece: Stencil, x: Int, y: Int, row: Int, at: Int) {
  require other.is_near(piece, x, y), 0 <= row < piece.rows
  require at
    == if 0 <= y + row - other.y < other.starts.size {
      y + row - other.y
    } else {
      other.starts.size - 1
    }

  claim other.meets(piece, x, y, row)
    == (2 * x + piece.starts[row] < 2 * other.x + other.ends[at]
      and 2 * other.x + other.starts[at] < 2 * x + piece.ends[row])
}

// The least of the first `count` ranks.
spec fn lowest(ranks: [u16; sweep], count: Int) -> u16 {
  require 0 <= count <= sweep
  claim every k in 0..count { result <= ranks[k] }
  claim result == u16.max_value() or any k in 0..count { result == ranks[k] }

  if count == 0 { u16.max_value() } else { min(lowest(ranks, count - 1), ranks[count - 1]) }
}

proof fn lowest_falls(before: [u16; sweep], after: [u16; sweep]) {
  require every k in 0..sweep { after[k] <= before[k] }
  claim lowest(after, sweep) <= lowest(before, sweep)
}

// Whether this is some row's rank, counted from `next`, or else stands for no row.
spec fn is_rank(counted: u16, piece: Stencil, next: u16) -> Bool {
  counted == u16.max_value() or ((counted +% next) % 2 == 0 and counted +% next < 2 * piece.rows)
}

spec fn are_ranks(ranks: [u16; sweep], piece: Stencil, next: u16) -> Bool {
  every k in 0..sweep { is_rank(ranks[k], piece, next) }
}

// Whether no row above `end` that meets `other` has a rank below `least`, counted from `next`.
spec fn is_swept(
  other: Laid,
  piece: Stencil,
  x: Int,
  y: Int,
  end: Int,
  next: u16,
  least: u16,
) -> Bool {
  every row in 0..end {
    if other.meets(piece, x, y, row) { least <= piece.ranks[row] -% next }
  }
}

// Ranks that are counted from the next row's, in 16 bits, are in the order that the rows come in.
proof fn ranks_keep_order(piece: Stencil, row: Int, first: u16) {
  require 0 <= row < piece.rows

  spec next = piece.ranks[row] +% 2
  spec ahead = (first +% next) / 2 - piece.ranks[row] / 2
  spec steps = if first == u16.max_value() {
    Int(piece.rows)
  } else if ahead <= 0 {
    ahead + piece.rows
  } else {
    ahead
  }

  require is_rank(first, piece, next)

  claim 1 <= steps <= piece.rows
  claim every later in 0..piece.rows {
    if 0 < steps_from(piece, row, later) < steps { piece.ranks[later] -% next < first }
  }
}
