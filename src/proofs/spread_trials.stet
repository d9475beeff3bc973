// The terms and lemmas that show a slide on a Spread makes just the model's trials.
part of spread

import ../row_order

spec fn table_of(laid: [Laid]) -> Table {
  claim result.pieces.size == laid.size
  claim every i, other in laid {
    result.pieces[i].x == other.x
      and result.pieces[i].y == other.y
      and identical(result.pieces[i].picture, other.stencil.picture)
  }

  Table {
    pieces: laid.map(other => Lying { picture: other.stencil.picture, x: other.x, y: other.y }),
  }
}

spec fn track_of(laid: [Laid], piece: Stencil, y: Int) -> Track {
  Track { table: table_of(laid), piece: piece.picture, y }
}

proof fn clear_has_no_hits(laid: [Laid], piece: Stencil, x: Int, y: Int, row: Int) {
  require is_clear(laid, piece, x, y, row)
  claim not track_of(laid, piece, y).row_hits(x, row)
}

// One row of a trial

// Whether the run that the piece was skipping goes on, in another piece.
spec fn is_on_joint(track: Track, x: Int, row: Int, joint: Int) -> Bool {
  joint != no_joint and track.hits(x, joint, row)
}

// Whether some piece has the pixels of row y from `start` up to `end`, and not the one at `end`.
spec fn ends_run(laid: [Laid], y: Int, start: Int, end: Int) -> Bool {
  laid.any(other => other.has_run(y, start, end) and not other.has_pixel(end, y))
}

// Whether the row has no pixel on this piece after column `last`, or at the joint.
spec fn Laid.is_clear_after(
  self,
  piece: Stencil,
  x: Int,
  y: Int,
  row: Int,
  last: Int,
  joint: Int,
) -> Bool {
  every column in 0..piece.columns {
    (column <= last and column != joint)
      or not (piece.picture.has_pixel(column, row) and @has_pixel(x + column, y + row))
  }
}

// Whether the row's last hit is in a run that begins at `start`, and `skip` takes that past the run
// of the piece that it hit.
spec fn is_last_hit(
  laid: [Laid],
  piece: Stencil,
  x: Int,
  y: Int,
  row: Int,
  skip: Int,
  start: Int,
) -> Bool {
  column = track_of(laid, piece, y).last_column(x, row, piece.columns)
  column >= 0
    and slide_model.is_run_start(piece.picture, Hit { column, row }, start)
    and ends_run(laid, y + row, x + column, x + start + skip)
}

proof fn last_hit_is(
  laid: [Laid],
  i: Int,
  piece: Stencil,
  x: Int,
  y: Int,
  row: Int,
  start: Int,
  last: Int,
  end: Int,
) {
  require 0 <= i < laid.size,
    slide_model.is_run_start(piece.picture, Hit { column: last, row }, start)
  require laid[i].has_run(y + row, x + last, x + end), not laid[i].has_pixel(x + end, y + row)
  require every other in laid { other.is_clear_after(piece, x, y, row, last, no_joint) }
  claim is_last_hit(laid, piece, x, y, row, end - start, start)

  track = track_of(laid, piece, y)
  prove track.hits(x, last, row)
  prove track.last_column(x, row, piece.columns) == last
}

// Whether `meeting` goes far enough to clear this piece, which is no reason for it to be tangled.
spec fn Laid.is_cleared_by(
  self,
  piece: Stencil,
  x: Int,
  y: Int,
  row: Int,
  meeting: Int,
  is_tangled: Bool,
) -> Bool {
  if not @meets(piece, x, y, row) { return true }
  (at, start) = (y + row - @y, 2 * x + piece.starts[row])
  (2 * @x + @ends[at] - start) * (max_pieces / 2) <= meeting
    and (is_tangled or (@starts[at] % 2 == 0 and 2 * @x + @starts[at] != start))
}

proof fn rightmost_is_last_hit(
  laid: [Laid],
  piece: Stencil,
  x: Int,
  y: Int,
  row: Int,
  meeting: Int,
) {
  require is_plain_meeting(laid, piece, x, y, row, meeting)
  require every other in laid {
    other.is_cleared_by(piece, x, y, row, meeting, is_tangled: false)
  }

  claim is_last_hit(laid, piece, x, y, row, meeting / max_pieces, piece.starts[row] / 2)

  start = piece.starts[row] / 2
  end = start + meeting / max_pieces
  last_hit_is(
    laid,
    meeting % max_pieces,
    piece,
    x,
    y,
    row,
    start,
    min(end, piece.ends[row] / 2) - 1,
    end,
  )
}

// Whether no piece has both the pixel at x, y and the one before it.
spec fn is_seam(table: Table, x: Int, y: Int) -> Bool {
  every piece in table.pieces { not (piece.has_pixel(x - 1, y) and piece.has_pixel(x, y)) }
}

proof fn rightmost_has_no_joint(
  laid: [Laid],
  piece: Stencil,
  x: Int,
  y: Int,
  row: Int,
  joint: Int,
  meeting: Int,
) {
  require is_plain_meeting(laid, piece, x, y, row, meeting)
  require every other in laid {
    other.is_cleared_by(piece, x, y, row, meeting, is_tangled: false)
  }

  require is_seam(table_of(laid), x + joint, y + row), not piece.picture.has_pixel(joint - 1, row)
  claim not track_of(laid, piece, y).hits(x, joint, row)

  if piece.picture.has_pixel(joint, row) {
    prove joint == piece.starts[row] / 2
    prove every i, other in laid { not other.has_pixel(x + joint, y + row) } by {
      prove other.meets(piece, x, y, row)
    }
  }
}

// A whole trial

proof fn hit_is_first(
  laid: [Laid],
  piece: Stencil,
  x: Int,
  y: Int,
  first_row: Int,
  row: Int,
  rows_left: Int,
  skip: Int,
  start: Int,
) {
  spec track = track_of(laid, piece, y)

  require 0 <= first_row < piece.rows, are_clear_after(laid, piece, x, y, row, rows_left)
  require steps_from(piece, first_row, row) == piece.rows - rows_left
  require is_last_hit(laid, piece, x, y, row, skip, start)

  claim track.first_hit(Trial { x, row: first_row })
    == Hit { column: track.last_column(x, row, piece.columns), row }

  prove every later in 0..piece.rows {
    track.steps(first_row, later) == steps_from(piece, first_row, later)
  } by {
    row_order.steps_subtract(first_row, later, piece.picture.row_step, piece.picture.rows)
  }

  prove every later in 0..piece.rows {
    steps_from(piece, first_row, later) >= steps_from(piece, first_row, row)
      or not track.row_hits(x, later)
  } by {
    clear_has_no_hits(laid, piece, x, y, later)
  }
}

// Whether the last of so many trials hit in `row`, with the run that begins at `joint`, and has
// skipped to the end of a piece's run at `stop`.
spec fn has_skipped(
  track: Track,
  start: Int,
  trials: Int,
  row: Int,
  joint: Int,
  tried: Int,
  stop: Int,
) -> Bool {
  opaque

  trial = trial_after(track, start, trials - 1) else return false
  hit = track.first_hit(trial) else return false
  trials > 0
    and hit.row == row
    and slide_model.run_start(track.piece, hit.column, row) == joint
    and skips_to(track, trial, tried, stop)
    and is_seam(track.table, stop + joint, track.y + row)
}

proof fn trial_begins(track: Track, start: Int, trials: Int, row: Int, joint: Int, x: Int) {
  require if joint == no_joint {
    trials == 0 and Trial { x, row } == track.first_trial(start)
  } else {
    has_skipped(track, start, trials, row, joint, x, x) and track.piece.has_pixel(joint, row)
  }

  claim trials >= 0
    and if is_on_joint(track, x, row, joint) {
      is_seam(track.table, x + joint, track.y + row) and not track.piece.has_pixel(joint - 1, row)
    } else {
      trial_after(track, start, trials) == Trial { x, row }
    }

  if joint != no_joint and trial_after(track, start, trials - 1) is some(trial) {
    slide_record.skip_is_made(track, trial, x, x)
  }
}

// Since no two pieces overlap, the end of one's run isn't in the middle of another's.
proof fn run_ends_at_seam(laid: [Laid], y: Int, start: Int, end: Int, edge: Int) {
  require table_of(laid).are_apart(), ends_run(laid, y, start, end), start < edge
  claim start < end and is_seam(table_of(laid), end, y)
  claim every x in start..end { slide_record.is_taken_before(table_of(laid), x, y, edge) }

  table = table_of(laid)
  unfold table.are_apart()
  if laid.find_where(other => other.has_run(y, start, end) and not other.has_pixel(end, y))
      is some(i) {
    prove table.pieces[i].has_pixel(start, y) and table.pieces[i].has_pixel(end - 1, y)
  }
}

proof fn new_skip(
  laid: [Laid],
  piece: Stencil,
  y: Int,
  start: Int,
  made: Int,
  first_row: Int,
  x: Int,
  row: Int,
  skip: Int,
  joint: Int,
) {
  spec track = track_of(laid, piece, y)
  spec column = track.last_column(x, row, piece.columns)

  require track.table.are_apart(),
    made >= 0,
    trial_after(track, start, made) == Trial { x, row: first_row }
  require track.first_hit(Trial { x, row: first_row }) == Hit { column, row }
  require is_last_hit(laid, piece, x, y, row, skip, joint)

  claim has_skipped(track, start, made + 1, row, joint, x, x + skip)

  run_ends_at_seam(laid, y + row, x + column, x + joint + skip, x + piece.columns)
}

proof fn longer_skip(
  laid: [Laid],
  piece: Stencil,
  y: Int,
  start: Int,
  made: Int,
  x: Int,
  row: Int,
  skip: Int,
  joint: Int,
) {
  spec track = track_of(laid, piece, y)

  require track.table.are_apart(), has_skipped(track, start, made, row, joint, x, x)
  require joint < piece.columns, ends_run(laid, y + row, x + joint, x + joint + skip)

  claim has_skipped(track, start, made, row, joint, x, x + skip)

  run_ends_at_seam(laid, y + row, x + joint, x + joint + skip, x + piece.columns)
}

proof fn skip_is_record(
  track: Track,
  start: Int,
  trials: Int,
  row: Int,
  joint: Int,
  x: Int,
  skip: Int,
) {
  require skip > 0, has_skipped(track, start, trials, row, joint, x, x + skip)
  claim is_record(track, start, x, skip, trials)
  claim has_skipped(track, start, trials, row, joint, x + skip, x + skip)
}

proof fn fit_is_record(
  laid: [Laid],
  piece: Stencil,
  y: Int,
  start: Int,
  made: Int,
  first_row: Int,
  x: Int,
) {
  spec track = track_of(laid, piece, y)

  require made >= 0, trial_after(track, start, made) == Trial { x, row: first_row }
  require every row in 0..piece.rows { is_clear(laid, piece, x, y, row) }

  claim is_record(track, start, x, 0, made + 1)

  prove every row in 0..piece.rows { not track.row_hits(x, row) } by {
    clear_has_no_hits(laid, piece, x, y, row)
  }
}
