// The cloth as a short list of the pieces on it. Its slides make just the trials that a Cloth's do,
// but laying a piece costs nothing, and a row is only masked where another's extent meets it.
import cpu/simd512
import ./bitmap { Pixel }
import ./boxes { Boxes, Place, max_pieces }
import ./stencil { Halves, Row, Stencil, max_columns, sweep }

// A piece on the cloth. It has its own borrow of the extents, which saves the hot loops a step.
data Laid { starts: [Halves], ends: [Halves], stencil: read Stencil, x: Place, y: Place }
  where sweep < starts.size <= 1 << 15, ends.size == starts.size

pub type Spread { laid: List<Laid> = [], boxes: Boxes = Boxes() }

// It has room for this many pieces before it needs more memory.
pub fn Spread.new(pieces: Size = 0) -> Spread {
  var spread = Spread {}
  spread.laid.reserve(pieces)
  spread
}

// Lays a piece in a free spot.
pub fn Spread.push(edit self, piece: Stencil, x: Place, y: Place) {
  from piece

  @boxes.push(piece, x, y)
  @laid.push(Laid { starts: piece.starts, ends: piece.ends, stencil: piece, x, y })
}

// How a piece slid along row `y` from `start`. It was last tried at `tried`, where it either fit or
// had to `skip` further. That depended only on the pieces whose boxes met its own along the way.
pub data Slide { start: Place, tried: Place, trials: u32, y: u16, skip: u16 }

pub inline fn Slide.has_fit(self) -> Bool { @skip == 0 }

pub inline fn Slide.stop(self) -> i32 { @tried + i32(@skip) }

// Slides a piece along the cloth from `start`, until it fits or has gone past `last`.
pub simd fn Spread.slide(self, piece: Stencil, start: Place, y: Place, last: Place) -> Slide {
  require start <= last
  tested claim start <= result.tried <= last and (result.has_fit() or result.stop() > last)
  tested claim not (result.has_fit() and @overlaps_by_pixel(piece, result.tried, y))
  tested claim every x in start..result.stop() { @overlaps_by_pixel(piece, x, y) }

  simd512.enable()
  laid = @laid[..]
  band = @boxes.in_rows(y, y + piece.rows)
  var x = start, row: Row = u16(piece.rows / 2), trials = 0

  // A run of taken cloth can go on into the next piece. So after a skip, this is the column of the
  // piece that's just past the end of the run that it skipped, and is still to be looked at.
  var joint = no_joint
  loop {
    trials += 1
    near = @boxes.in_columns(band, x, x + piece.columns)
    var rows_left = Int(piece.rows), skip = 0
    loop {
      meeting = find_meeting(laid, near, piece, x, y, row)
      if meeting != none_meets {
        if meeting != tangled and overlaps_rightmost(laid, piece, x, y, row, meeting) {
          (skip, joint) = (meeting / max_pieces, piece.starts[row] >> 1)
          break
        }

        overlap = mask_row(laid, near, piece, x, y, row, joint)
        if overlap.skip > 0 {
          (skip, joint) = (overlap.skip, overlap.run_start)
          trials -= Int(overlap.is_same_run)
          break
        }
      }

      joint = no_joint
      position = Int(piece.ranks[row] >> 1)

      // Extents that meet with no overlap mean a hollow, which the next row is likely to be in too.
      steps = if meeting == none_meets { steps_to_meeting(laid, near, piece, x, y, row) } else { 1 }
      rows_left -= steps
      if rows_left <= 0 {
        return Slide { y: u16(y), start, tried: x, skip: 0, trials: u32(trials) }
      }

      next = position + steps
      row = piece.order[next - Int(next >= piece.rows) * piece.rows]
    }

    if x + skip > last {
      return Slide { y: u16(y), start, tried: x, skip: u16(skip), trials: u32(trials) }
    }

    x = i32(x + skip)
  }
}

// The plain check that a slide has to agree with, at each place that it tries or skips.
spec fn Spread.overlaps_by_pixel(self, piece: Stencil, x: Int, y: Int) -> Bool {
  @laid.any(other => {
    other.stencil.picture.overlaps_by_pixel(piece.picture, Pixel { x: x - other.x, y: y - other.y })
  })
}

const no_joint: Int = -2 * max_columns
const none_meets = 0
const tangled = 1

// Finds the rightmost of the `near` pieces whose extent meets that of the piece's row. Returns the
// distance that would clear it, times `max_pieces`, plus its number. If there's more to it than
// that, because a row has gaps or there may be a joint, the answer is `tangled`.
//
// Nothing here can be predicted, so it's all done without branches.
inline fn find_meeting(
  laid: [Laid],
  near: u64,
  piece: Stencil,
  x: Place,
  y: Place,
  row: Row,
) -> Int {
  (start, end) = (2 * Int(x) + piece.starts[row], 2 * Int(x) + piece.ends[row])
  var rest = near, best = none_meets, odd = start
  while rest != 0 {
    i = rest.trailing_zeros()
    rest &= rest - 1
    other = laid[i]

    // A row that's above the other piece wraps around, and so is blank like one that's below it.
    at = Int(min(u32.wrap(y + i32(row) - other.y), u32(other.starts.size - 1)))
    other_start = 2 * Int(other.x) + other.starts[at]
    distance = 2 * Int(other.x) + other.ends[at] - start
    meets = ((other_start - end) & -distance) >> 63
    odd |= (other_start | Int(other_start == start)) & meets
    best = max(best, (distance * (max_pieces / 2) + i) & meets)
  }

  if best != none_meets and odd & 1 == 1 { tangled } else { best }
}

// Masks a row against the piece that `find_meeting` found.
inline fn overlaps_rightmost(
  laid: [Laid],
  piece: Stencil,
  x: Place,
  y: Place,
  row: Row,
  meeting: Int,
) -> Bool {
  other = laid[meeting & (max_pieces - 1)]
  end = min(Int(piece.ends[row] >> 1), Int(piece.starts[row] >> 1) + meeting / max_pieces)
  at = Pixel { x: x - other.x, y: y + i32(row) - other.y }
  piece.picture.overlaps_near(row, other.stencil.picture, at, end - 1)
}

// `skip` is how far the piece has to move for its run, which begins at `run_start`, to pass the one
// that it overlaps. It's 0 if there's no overlap.
data Overlap { skip: Int = 0, run_start: Int = 0, is_same_run: Bool = false }

// Masks a row against each of the `near` pieces, and finds the last pixel that overlaps.
simd fn mask_row(
  laid: [Laid],
  near: u64,
  piece: Stencil,
  x: Place,
  y: Place,
  row: Row,
  joint: Int,
) -> Overlap {
  (row_start, row_end) = (Int(piece.starts[row] >> 1), Int(piece.ends[row] >> 1))
  var rest = near, last = -1, run_end = 0
  while rest != 0 {
    other = laid[rest.trailing_zeros()]
    rest &= rest - 1
    at = Pixel { x: x - other.x, y: y + i32(row) - other.y }
    if at.y < 0 or at.y >= other.starts.size { continue }
    start = max(row_start, Int(other.starts[at.y] >> 1) - at.x)
    end = min(row_end, Int(other.ends[at.y] >> 1) - at.x)
    if start >= end { continue }
    if start <= joint < end and other.stencil.picture.is_set(at.x + joint, at.y) {
      skip = other.stencil.run_end(Pixel { x: at.x + joint, y: at.y }) - at.x - joint
      return Overlap { skip, run_start: joint, is_same_run: true }
    }

    column = piece.picture.last_shared(row, other.stencil.picture, at, start, end) else continue
    if column > last {
      (last, run_end) = (column, other.stencil.run_end(Pixel { x: at.x + column, y: at.y }) - at.x)
    }
  }

  if last < 0 { return Overlap {} }
  run_start = piece.run_start(Pixel { x: last, y: row })
  Overlap { skip: run_end - run_start, run_start }
}

// How many steps it is, in the piece's order of rows, from `row` to the next whose extent meets one
// of the `near` pieces'. It's the number of rows if there's no other.
inline fn steps_to_meeting(
  laid: [Laid],
  near: u64,
  piece: Stencil,
  x: Place,
  y: Place,
  row: Row,
) -> Int {
  // Ranks are counted from the next row's, and wrap around, so the earlier ones come last.
  rank = piece.ranks[row]
  next = rank +% 2
  var least = [u16.max_value(); sweep], rest = near
  while rest != 0 {
    other = laid[rest.trailing_zeros()]
    rest &= rest - 1
    shift: Halves = i16(2 * (x - other.x))
    drop = Int(y - other.y)
    var at = max(-drop, 0)
    end = min(Int(piece.rows), other.starts.size - sweep - drop)
    while at < end {
      (starts, ends) = (piece.starts[at..at + sweep], piece.ends[at..at + sweep])
      other_starts = other.starts[at + drop..at + drop + sweep]
      other_ends = other.ends[at + drop..at + drop + sweep]
      ranks = piece.ranks[at..at + sweep]
      for k in 0..sweep {
        meets = (starts[k] + shift < other_ends[k]) & (other_starts[k] < ends[k] + shift)
        least[k] = min(least[k], if meets { ranks[k] -% next } else { u16.max_value() })
      }

      at += sweep
    }
  }

  var first = u16.max_value()
  for k in 0..sweep { first = min(first, least[k]) }
  if first == u16.max_value() { return piece.rows }
  steps = (Int(first +% next) - rank) >> 1
  steps + Int(steps <= 0) * piece.rows
}
