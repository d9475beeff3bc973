// What a slide along the cloth has to come to, pixel by pixel. None of this is compiled. Both
// searches are proved to follow it, down to the number of trials, since that decides when they
// stop.
import ./bitmap { Bitmap }
import ./row_order { steps_between }

// A silhouette whose top left corner is at x, y.
pub spec data Lying { picture: Bitmap, x: Int, y: Int }

pub spec fn Lying.has_pixel(self, x: Int, y: Int) -> Bool { @picture.has_pixel(x - @x, y - @y) }

pub spec fn Lying.overlaps(self, other: Lying) -> Bool {
  @picture.overlaps(other.picture, other.x - @x, other.y - @y)
}

// The pieces that are on the cloth.
pub spec data Table { pieces: List<Lying> = [] }

pub spec fn Table.is_taken(self, x: Int, y: Int) -> Bool {
  @pieces.any(piece => piece.has_pixel(x, y))
}

pub spec fn Table.adding(self, piece: Lying) -> Table { Table { pieces: @pieces + [piece] } }

pub spec fn Table.first(self, count: Int) -> Table {
  require 0 <= count <= @pieces.size

  Table { pieces: @pieces[..count] }
}

pub spec fn Table.are_apart(self) -> Bool {
  opaque

  every j in 0..@pieces.size, i in 0..j { not @pieces[i].overlaps(@pieces[j]) }
}

// Whether no piece is further along than it would be if they were all this long, and end to end.
pub spec fn Table.is_compact(self, longest: Int) -> Bool {
  every i, piece in @pieces {
    0 <= piece.x <= i * longest and piece.picture.columns <= longest
  }
}

// The column just after the last piece's box.
pub spec fn Table.length(self) -> Int {
  opaque

  decreases @pieces.size
  claim result >= 0 and every piece in @pieces { piece.x + piece.picture.columns <= result }
  claim result == 0 or any piece in @pieces { piece.x + piece.picture.columns == result }

  last = @pieces.last() else return 0
  max(Table { pieces: @pieces[..@pieces.size - 1] }.length(), last.x + last.picture.columns)
}

// A piece that slides along the cloth, with its top in row `y`.
pub spec data Track { table: Table, piece: Bitmap, y: Int }

// Whether this pixel of the piece is on taken cloth, when the piece is at x.
pub spec fn Track.hits(self, x: Int, column: Int, row: Int) -> Bool {
  @piece.has_pixel(column, row) and @table.is_taken(x + column, @y + row)
}

pub spec fn Track.row_hits(self, x: Int, row: Int) -> Bool {
  any column in 0..@piece.columns { @hits(x, column, row) }
}

pub spec fn Track.fits(self, x: Int) -> Bool {
  every row in 0..@piece.rows { not @row_hits(x, row) }
}

// A trial puts the piece at x, and looks at its rows in their scattered order, from `row` on.
pub spec data Trial { x: Int, row: Int }

pub spec fn Track.steps(self, from: Int, to: Int) -> Int {
  if @piece.rows == 0 { 0 } else { steps_between(from, to, @piece.row_step, @piece.rows) }
}

// The first row that a trial finds on taken cloth, and that row's last such column.
pub spec data Hit { column: Int, row: Int }

pub spec fn Track.is_first_hit(self, trial: Trial, hit: Hit) -> Bool {
  @hits(trial.x, hit.column, hit.row)
    and (every column in hit.column + 1..@piece.columns { not @hits(trial.x, column, hit.row) })
    and every row in 0..@piece.rows {
      @steps(trial.row, row) >= @steps(trial.row, hit.row) or not @row_hits(trial.x, row)
    }
}

pub spec fn Track.first_hit(self, trial: Trial) -> Hit? {
  opaque

  claim if result is some(hit) { @is_first_hit(trial, hit) } else { @fits(trial.x) }

  row = try @first_row(trial, @piece.rows)
  Hit { column: @last_column(trial.x, row, @piece.columns), row }
}

// These two only look at the rows or the columns before `end`.
spec fn Track.first_row(self, trial: Trial, end: Int) -> Int? {
  decreases max(end, 0)
  claim if result is some(first) { 0 <= first < end and @row_hits(trial.x, first) }
  claim every row in 0..end {
    not @row_hits(trial.x, row)
      or (result is some(first) and @steps(trial.row, first) <= @steps(trial.row, row))
  }

  if end <= 0 { return none }
  first = @first_row(trial, end - 1)
  is_sooner =
    first is none or (first is some(row) and @steps(trial.row, end - 1) < @steps(trial.row, row))
  if @row_hits(trial.x, end - 1) and is_sooner { end - 1 } else { first }
}

pub spec fn Track.last_column(self, x: Int, row: Int, end: Int) -> Int {
  decreases max(end, 0)
  claim result == -1 or @hits(x, result, row)
  claim every column in result + 1..end { not @hits(x, column, row) }

  if end <= 0 {
    -1
  } else if @hits(x, end - 1, row) {
    end - 1
  } else {
    @last_column(x, row, end - 1)
  }
}

// Where the run of the piece's pixels that ends at this column begins.
pub spec fn run_start(piece: Bitmap, column: Int, row: Int) -> Int {
  opaque

  decreases max(column, 0)
  claim result <= column
    and piece.has_run(row, result, column)
    and not piece.has_pixel(result - 1, row)
  claim result >= min(column, 0)

  if piece.has_pixel(column - 1, row) { run_start(piece, column - 1, row) } else { column }
}

// The first free pixel of row y, from x on.
pub spec fn Table.run_end(self, x: Int, y: Int) -> Int {
  opaque

  decreases max(@length() - x, 0)
  claim x <= result <= max(x, @length()) and not @is_taken(result, y)
  claim every each in x..result { @is_taken(each, y) }

  if @is_taken(x, y) { @run_end(x + 1, y) } else { x }
}

// After a hit, the piece skips to where the two runs that met have just passed each other. There's
// no next trial if it fits.
pub spec fn Track.next(self, trial: Trial) -> Trial? {
  opaque

  claim if result is some(next) { trial.x < next.x <= @table.length() } else { @fits(trial.x) }

  hit = try @first_hit(trial)
  end = @table.run_end(trial.x + hit.column, @y + hit.row)
  Trial { x: end - run_start(@piece, hit.column, hit.row), row: hit.row }
}

pub spec fn Track.first_trial(self, start: Int) -> Trial {
  Trial { x: start, row: @piece.rows / 2 }
}

// Where a slide found that the piece fits, if it did, and how many trials it made.
pub spec data Slid { fit: Int?, trials: Int }

pub spec fn Track.slide(self, trial: Trial, last: Int) -> Slid {
  decreases max(last + 1 - trial.x, 0)
  claim if result.fit is some(x) {
    trial.x <= x <= last and x <= max(trial.x, @table.length()) and @fits(x)
  }

  if trial.x > last { return Slid { fit: none, trials: 0 } }
  next = @next(trial) else return Slid { fit: trial.x, trials: 1 }
  rest = @slide(next, last)
  Slid { fit: rest.fit, trials: rest.trials + 1 }
}

// No other hit is the first, so whatever finds such a hit has found the model's.
pub proof fn first_hit_is(track: Track, trial: Trial, hit: Hit) {
  require track.is_first_hit(trial, hit)
  claim track.first_hit(trial) is some(first)
    and first.row == hit.row
    and first.column == hit.column

  if track.first_hit(trial) is some(first) {
    row_order.reaches_row(trial.row, hit.row, track.piece.row_step, track.piece.rows)
    row_order.reaches_row(trial.row, first.row, track.piece.row_step, track.piece.rows)
  }
}

// Whether the piece's run that has this hit begins at `start`.
pub spec fn is_run_start(piece: Bitmap, hit: Hit, start: Int) -> Bool {
  start <= hit.column
    and piece.has_run(hit.row, start, hit.column + 1)
    and not piece.has_pixel(start - 1, hit.row)
}

// The next trial is at x or beyond, if the cloth is taken from the hit up to where the piece's run
// then begins. It's at x if the cloth is free there.
pub proof fn next_is_from(track: Track, trial: Trial, hit: Hit, start: Int, x: Int) {
  require track.is_first_hit(trial, hit), is_run_start(track.piece, hit, start)
  require trial.x + hit.column < x + start
  require every each in trial.x + hit.column..x + start {
    track.table.is_taken(each, track.y + hit.row)
  }

  claim track.next(trial) is some(next)
    and next.row == hit.row
    and next.x >= x
    and (next.x == x or track.table.is_taken(x + start, track.y + hit.row))

  first_hit_is(track, trial, hit)
}

pub proof fn fit_is_apart(track: Track, x: Int) {
  require track.table.are_apart(), track.fits(x)

  spec piece = Lying { picture: track.piece, x, y: track.y }
  claim track.table.adding(piece).are_apart()
}

pub proof fn added_piece_is_on_free_cloth(table: Table, piece: Lying) {
  require table.adding(piece).are_apart()
  claim every x: Int, y: Int { not (table.is_taken(x, y) and piece.has_pixel(x, y)) }
}

pub proof fn fits_by_the_end(track: Track, trial: Trial, last: Int, other_last: Int) {
  require min(last, other_last) >= max(trial.x, track.table.length())
  decreases last - trial.x
  claim track.slide(trial, last) == track.slide(trial, other_last)
    and track.slide(trial, last).fit is not none

  if track.next(trial) is some(next) { fits_by_the_end(track, next, last, other_last) }
}
