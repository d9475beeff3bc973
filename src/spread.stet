// The cloth as a short list of the pieces on it. Its slides make just the trials that a Cloth's do,
// but laying a piece costs nothing, and a row is only masked where another's extent meets it.
part proofs/spread, proofs/spread_trials

import cpu/simd512
import ./bitmap { Bitmap, Pixel }
import ./boxes { Boxes, Place, box_of, max_pieces }
import ./slide_model { Hit, Lying, Table, Track, Trial }
import ./slide_record { is_record, skips_to, trial_after }
import ./stencil { Halves, Row, Stencil, max_columns, sweep }

// A piece on the cloth. It has its own borrow of the extents, which saves the hot loops a step.
type Laid { starts: [Halves], ends: [Halves], stencil: read Stencil, x: Place, y: Place }
  where sweep < starts.size <= 1 << 15, ends.size == starts.size
  claim @starts == @stencil.starts and @ends == @stencil.ends

pub type Spread { laid: List<Laid> = [], boxes: Boxes = Boxes() }
  claim @boxes.count == @laid.size
  claim every i in 0..@laid.size {
    @boxes.at(i) == box_of(@laid[i].stencil, @laid[i].x, @laid[i].y)
  }

pub spec fn Spread.table(self) -> Table { table_of(@laid) }

// It has room for this many pieces before it needs more memory.
pub fn Spread.new(pieces: Size = 0) -> Spread {
  claim result.table().pieces.is_empty()

  var spread = Spread {}
  spread.laid.reserve(pieces)
  spread
}

// Lays a piece in a free spot.
pub fn Spread.push(edit self, piece: Stencil, x: Place, y: Place) {
  from piece
  claim @table().pieces == (old self).table().pieces + [Lying { picture: piece.picture, x, y }]

  @boxes.push(piece, x, y)
  @laid.push(Laid { starts: piece.starts, ends: piece.ends, stencil: piece, x, y })
}

// How a piece slid along row `y` from `start`. It was last tried at `tried`, where it either fit or
// had to `skip` further. That depended only on the pieces whose boxes met its own along the way.
pub data Slide { start: Place, tried: Place, trials: u32, y: u16, skip: u16 }

pub inline fn Slide.has_fit(self) -> Bool { @skip == 0 }

pub inline fn Slide.stop(self) -> i32 { @tried + i32(@skip) }

// Whether it began here, and ended as it would with this limit.
pub spec fn Slide.is_for(self, start: Int, y: Int, last: Int) -> Bool {
  @start == start and Int(@y) == y and @tried <= last and (@skip == 0 or @tried + @skip > last)
}

// Whether the model's slide on this table makes just these trials.
pub spec fn Slide.is_models(self, table: Table, piece: Bitmap) -> Bool {
  is_record(Track { table, piece, y: @y }, @start, @tried, @skip, @trials)
}

// Slides a piece along the cloth from `start`, until it fits or has gone past `last`.
pub simd fn Spread.slide(self, piece: Stencil, start: Place, y: Place, last: Place) -> Slide {
  require start <= last
  claim start <= result.tried <= last and (result.has_fit() or result.stop() > last)
  claim not (result.has_fit() and @overlaps_by_pixel(piece, result.tried, y))
  claim every x in start..result.stop() { @overlaps_by_pixel(piece, x, y) }
  claim result.start == start and Int(result.y) == y
  claim if @table().are_apart() { result.is_models(@table(), piece.picture) }

  simd512.enable()
  laid = @laid[..]
  band = @boxes.in_rows(y, y + piece.rows)
  var x = start, row: Row = u16(piece.rows / 2), trials = 0

  // A run of taken cloth can go on into the next piece. So after a skip, this is the column of the
  // piece that's just past the end of the run that it skipped, and is still to be looked at.
  var joint = no_joint
  spec track = track_of(laid, piece, y)
  spec are_apart = track.table.are_apart()
  loop {
    // No place that has been skipped would have fit.
    invariant is_blocked(laid, piece, y, start, x, x)

    // The trials so far are the model's, though the last one's skip may go on past a joint.
    invariant if joint == no_joint {
      trials == 0 and x == start and row == piece.rows / 2
    } else {
      not are_apart or has_skipped(track, start, trials, row, joint, x, x)
    }

    spec (made, first_row, first_joint) = (trials, row, joint)
    spec is_midrun = is_on_joint(track, x, row, joint)
    proof if are_apart { trial_begins(track, start, trials, row, joint, x) }
    trials += 1
    near = @boxes.in_columns(band, x, x + piece.columns)
    var rows_left = Int(piece.rows), skip = 0
    loop {
      // Each row is clear, except perhaps the next `rows_left` in the piece's order.
      invariant are_clear_after(laid, piece, x, y, row, rows_left)
      invariant trials == made + 1 and steps_from(piece, first_row, row) == piece.rows - rows_left
      invariant (joint == first_joint and row == first_row) or (joint == no_joint and not is_midrun)

      meeting = find_meeting(laid, near, piece, x, y, row)
      if meeting != none_meets {
        if meeting != tangled and overlaps_rightmost(laid, piece, x, y, row, meeting) {
          (skip, joint) = (meeting / max_pieces, piece.starts[row] >> 1)
          proof plain_meeting_is_skip(laid, piece, x, y, row, meeting)
          proof if are_apart {
            rightmost_is_last_hit(laid, piece, x, y, row, meeting)
            if is_midrun {
              rightmost_has_no_joint(laid, piece, x, y, row, first_joint, meeting)
            }

            hit_is_first(laid, piece, x, y, first_row, row, rows_left, skip, joint)
            new_skip(laid, piece, y, start, made, first_row, x, row, skip, joint)
          }

          break
        }

        overlap = mask_row(laid, near, piece, x, y, row, joint)
        if overlap.skip > 0 {
          (skip, joint) = (overlap.skip, overlap.run_start)
          trials -= Int(overlap.is_same_run)
          proof if are_apart and is_midrun {
            longer_skip(laid, piece, y, start, made, x, row, skip, joint)
          } else if are_apart {
            hit_is_first(laid, piece, x, y, first_row, row, rows_left, skip, joint)
            new_skip(laid, piece, y, start, made, first_row, x, row, skip, joint)
          }

          break
        }
      }

      joint = no_joint
      position = Int(piece.ranks[row] >> 1)

      // Extents that meet with no overlap mean a hollow, which the next row is likely to be in too.
      steps = if meeting == none_meets { steps_to_meeting(laid, near, piece, x, y, row) } else { 1 }
      rows_left -= steps
      proof if meeting == none_meets { rows_are_clear(laid, piece, x, y, row, steps) }
      proof clear_has_no_hits(laid, piece, x, y, row)
      if rows_left <= 0 {
        proof fits(laid, piece, x, y)
        proof if are_apart { fit_is_record(laid, piece, y, start, made, first_row, x) }
        return Slide { y: u16(y), start, tried: x, skip: 0, trials: u32(trials) }
      }

      next = position + steps
      row = piece.order[next - Int(next >= piece.rows) * piece.rows]
    }

    proof extends_block(laid, piece, y, start, x, row, skip, joint)
    proof if are_apart { skip_is_record(track, start, trials, row, joint, x, skip) }
    if x + skip > last {
      return Slide { y: u16(y), start, tried: x, skip: u16(skip), trials: u32(trials) }
    }

    x = i32(x + skip)
  }
}

// The plain check that a slide has to agree with, at each place that it tries or skips.
spec fn Spread.overlaps_by_pixel(self, piece: Stencil, x: Int, y: Int) -> Bool {
  @laid.any(other => {
    other.stencil.picture.overlaps(piece.picture, x - other.x, y - other.y)
  })
}

const no_joint: Int = -2 * max_columns
const none_meets = 0
const tangled = 1

// Finds the rightmost of the `near` pieces whose extent meets that of the piece's row. Returns the
// distance that would clear it, times `max_pieces`, plus its number. If there's more to it than
// that, because a row has gaps or there may be a joint, the answer is `tangled`.
//
// Nothing here can be predicted, so it's all done without branches.
inline fn find_meeting(
  laid: [Laid],
  near: u64,
  piece: Stencil,
  x: Place,
  y: Place,
  row: Row,
) -> Int {
  proved require are_near(laid, near, piece, x, y), row < piece.rows
  claim result >= 0
  claim if result == none_meets { misses_all(laid, piece, x, y, row) }
  claim if result > tangled { is_plain_meeting(laid, piece, x, y, row, result) }
  claim if result > tangled {
    every other in laid {
      other.is_cleared_by(piece, x, y, row, result, is_tangled: false)
    }
  }

  (start, end) = (2 * Int(x) + piece.starts[row], 2 * Int(x) + piece.ends[row])
  var rest = near, best = none_meets, odd = start
  while rest != 0 {
    invariant is_subset(rest, near) and best >= 0 and (piece.starts[row] % 2 == 0 or odd & 1 == 1)

    invariant best == none_meets or odd & 1 == 1 or is_plain_meeting(laid, piece, x, y, row, best)
    invariant every i in 0..laid.size {
      has_bit(rest, i) or laid[i].is_cleared_by(piece, x, y, row, best, is_tangled: odd & 1 == 1)
    }

    proof takes_lowest(rest)
    i = rest.trailing_zeros()
    rest &= rest - 1
    other = laid[i]

    // A row that's above the other piece wraps around, and so is blank like one that's below it.
    at = Int(min(u32.wrap(y + i32(row) - other.y), u32(other.starts.size - 1)))
    other_start = 2 * Int(other.x) + other.starts[at]
    distance = 2 * Int(other.x) + other.ends[at] - start
    meets = ((other_start - end) & -distance) >> 63
    proof compares_extents(other, piece, x, y, row, at)
    prove (meets != 0) == other.meets(piece, x, y, row)
    proof if meets != 0 and start % 2 == 0 and other_start % 2 == 0 {
      prove is_plain_meeting(laid, piece, x, y, row, distance * (max_pieces / 2) + i)
    }

    odd |= (other_start | Int(other_start == start)) & meets
    best = max(best, (distance * (max_pieces / 2) + i) & meets)
  }

  if best != none_meets and odd & 1 == 1 { tangled } else { best }
}

// Masks a row against the piece that `find_meeting` found.
inline fn overlaps_rightmost(
  laid: [Laid],
  piece: Stencil,
  x: Place,
  y: Place,
  row: Row,
  meeting: Int,
) -> Bool {
  proved require is_plain_meeting(laid, piece, x, y, row, meeting)

  // Two rows that have no gaps always do overlap if their extents meet.
  claim result

  other = laid[meeting & (max_pieces - 1)]
  end = min(Int(piece.ends[row] >> 1), Int(piece.starts[row] >> 1) + meeting / max_pieces)
  at = Pixel { x: x - other.x, y: y + i32(row) - other.y }
  prove piece.picture.shares(end - 1, row, other.stencil.picture, at)
  piece.picture.overlaps_near(row, other.stencil.picture, at, end - 1)
}

// `skip` is how far the piece has to move for its run, which begins at `run_start`, to pass the one
// that it overlaps. It's 0 if there's no overlap.
data Overlap { skip: Int = 0, run_start: Int = 0, is_same_run: Bool = false }

// Masks a row against each of the `near` pieces, and finds the last pixel that overlaps.
simd fn mask_row(
  laid: [Laid],
  near: u64,
  piece: Stencil,
  x: Place,
  y: Place,
  row: Row,
  joint: Int,
) -> Overlap {
  proved require are_near(laid, near, piece, x, y), row < piece.rows
  proved require joint == no_joint or piece.picture.has_pixel(joint, row)
  claim if result.skip > 0 {
    is_skip(laid, piece, x, y, row, result.skip, result.run_start)
  } else {
    is_clear(laid, piece, x, y, row)
  }

  spec is_midrun = is_on_joint(track_of(laid, piece, y), x, row, joint)
  claim result.is_same_run == is_midrun
  claim if is_midrun {
    result.run_start == joint and ends_run(laid, y + row, x + joint, x + joint + result.skip)
  } else {
    result.skip <= 0 or is_last_hit(laid, piece, x, y, row, result.skip, result.run_start)
  }

  (row_start, row_end) = (Int(piece.starts[row] >> 1), Int(piece.ends[row] >> 1))
  var rest = near, last = -1, run_end = 0
  spec var hit = 0
  while rest != 0 {
    invariant every i in 0..laid.size {
      has_bit(rest, i) or laid[i].is_clear_after(piece, x, y, row, last, joint)
    }

    proof takes_lowest(rest)
    i = rest.trailing_zeros()
    other = laid[i]
    rest &= rest - 1
    at = Pixel { x: x - other.x, y: y + i32(row) - other.y }
    if at.y < 0 or at.y >= other.starts.size { continue }
    start = max(row_start, Int(other.starts[at.y] >> 1) - at.x)
    end = min(row_end, Int(other.ends[at.y] >> 1) - at.x)
    if start >= end { continue }
    if start <= joint < end and other.stencil.picture.is_set(at.x + joint, at.y) {
      skip = other.stencil.run_end(Pixel { x: at.x + joint, y: at.y }) - at.x - joint
      proof runs_meet(laid, i, piece, x, y, row, joint, joint, joint + skip)
      return Overlap { skip, run_start: joint, is_same_run: true }
    }

    column = piece.picture.last_shared(row, other.stencil.picture, at, start, end) else continue
    if column > last {
      spec hit = i
      (last, run_end) = (column, other.stencil.run_end(Pixel { x: at.x + column, y: at.y }) - at.x)
    }
  }

  if last < 0 { return Overlap {} }
  run_start = piece.run_start(Pixel { x: last, y: row })
  proof runs_meet(laid, hit, piece, x, y, row, run_start, last, run_end)
  proof last_hit_is(laid, hit, piece, x, y, row, run_start, last, run_end)
  Overlap { skip: run_end - run_start, run_start }
}

// How many steps it is, in the piece's order of rows, from `row` to the next whose extent meets one
// of the `near` pieces'. It's the number of rows if there's no other.
inline fn steps_to_meeting(
  laid: [Laid],
  near: u64,
  piece: Stencil,
  x: Place,
  y: Place,
  row: Row,
) -> Int {
  proved require are_near(laid, near, piece, x, y), row < piece.rows
  claim 1 <= result <= piece.rows
  claim every later in 0..piece.rows {
    if 0 < steps_from(piece, row, later) < result { misses_all(laid, piece, x, y, later) }
  }

  // Ranks are counted from the next row's, and wrap around, so the earlier ones come last.
  rank = piece.ranks[row]
  next = rank +% 2
  var least = [u16.max_value(); sweep], rest = near
  while rest != 0 {
    invariant every i in 0..laid.size {
      has_bit(rest, i) or is_swept(laid[i], piece, x, y, piece.rows, next, lowest(least, sweep))
    }

    proof takes_lowest(rest)
    other = laid[rest.trailing_zeros()]
    rest &= rest - 1
    shift: Halves = i16(2 * (x - other.x))
    drop = Int(y - other.y)
    var at = max(-drop, 0)
    end = min(Int(piece.rows), other.starts.size - sweep - drop)
    spec lowest_before = lowest(least, sweep)
    while at < end {
      invariant at >= max(-drop, 0)
        and are_ranks(least, piece, next)
        and lowest(least, sweep) <= lowest_before
      invariant is_swept(other, piece, x, y, at, next, lowest(least, sweep))

      (starts, ends) = (piece.starts[at..at + sweep], piece.ends[at..at + sweep])
      other_starts = other.starts[at + drop..at + drop + sweep]
      other_ends = other.ends[at + drop..at + drop + sweep]
      ranks = piece.ranks[at..at + sweep]
      spec before = least
      for k in 0..sweep {
        invariant every swept in at..at + k {
          if other.meets(piece, x, y, swept) { least[swept - at] <= piece.ranks[swept] -% next }
        }

        meets = (starts[k] + shift < other_ends[k]) & (other_starts[k] < ends[k] + shift)
        least[k] = min(least[k], if meets { ranks[k] -% next } else { u16.max_value() })
      }

      proof lowest_falls(before, least)
      at += sweep
    }
  }

  var first = u16.max_value()
  for k in 0..sweep {
    invariant first == lowest(least, k)

    first = min(first, least[k])
  }

  proof ranks_keep_order(piece, row, first)
  if first == u16.max_value() { return piece.rows }
  steps = (Int(first +% next) - rank) >> 1
  steps + Int(steps <= 0) * piece.rows
}
