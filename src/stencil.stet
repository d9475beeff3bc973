// A silhouette with the extent of each of its rows, which tells which rows are worth masking.
import ./bitmap { Bitmap, Pixel }
import ./row_order { row_after, steps_between }

// Extents are kept in 16 bits, so a larger silhouette can't have a stencil.
pub const max_columns = 8000
pub const max_rows = 20_000

// Extents are compared this many rows at a time.
pub const sweep = 32

// An extent is counted in half pixels, so that an odd start can mark a row that has gaps in it.
pub type Halves = i16 where -2 * max_columns <= it <= 2 * max_columns

pub type Columns = i32 where 1 <= it <= max_columns
pub type Rows = i32 where 1 <= it <= max_rows
pub type Row = u16 where it < max_rows

pub type Stencil {
  pub readonly picture: read Bitmap,
  pub readonly columns: Columns,
  pub readonly rows: Rows,

  // These three are by row, and go on with a sweep of blank rows. A blank row ends so far to the
  // left that it meets no other.
  pub readonly starts: List<Halves>,
  pub readonly ends: List<Halves>,

  // A row's rank is twice its position in `order`.
  pub readonly ranks: List<u16>,

  // The order in which the overlap test takes the rows, as `Bitmap.find_overlap` does.
  pub readonly order: List<Row>,
}
  where order.size == Int(rows),
    starts.size == order.size + sweep,
    ends.size == starts.size,
    ranks.size == starts.size
  claim Int(@columns) == @picture.columns and Int(@rows) == @picture.rows
  claim every y in 0..@starts.size { is_extent(@picture, y, @starts[y], @ends[y]) }

  // `order` has each row once, and `ranks` says where.
  claim every i, y in @order { y < @rows and @ranks[y] == 2 * i }
  claim every y in 0..@order.size { @ranks[y] < 2 * @rows and @order[@ranks[y] / 2] == y }
  claim every rank in @ranks { rank % 2 == 0 and rank < 2 * @rows }
  claim @picture.rows > 0 and every y in 0..@order.size {
    @ranks[y] == 2 * steps_between(0, y, @picture.row_step, @picture.rows)
  }

pub spec fn is_extent(picture: Bitmap, y: Int, start: Halves, end: Halves) -> Bool {
  if end <= 0 {
    start == 0
      and end == -2 * max_columns
      and every x in 0..picture.columns { not picture.has_pixel(x, y) }
  } else {
    start >= 0
      and end % 2 == 0
      and picture.has_pixel(start / 2, y)
      and picture.has_pixel(end / 2 - 1, y)
      and (every x in 0..picture.columns {
        if picture.has_pixel(x, y) { start / 2 <= x < end / 2 }
      })
      and (start % 2 == 1 or picture.has_run(y, start / 2, end / 2))
  }
}

pub fn is_possible(picture: Bitmap) -> Bool {
  1 <= picture.columns <= max_columns and 1 <= picture.rows <= max_rows
}

pub fn Stencil.new(picture: Bitmap) -> Stencil {
  require is_possible(picture)
  claim identical(result.picture, picture)

  rows = picture.rows
  var starts = List<Halves>.filled(rows + sweep, 0)
  var ends = List<Halves>.filled(rows + sweep, -2 * max_columns)
  for y in 0..rows {
    invariant every row in 0..y { is_extent(picture, row, starts[row], ends[row]) }

    (start, end) = picture.extent(y) else continue
    has_gaps = picture.run_end(Pixel { x: start, y }) < end
    (starts[y], ends[y]) = (i16(2 * start + Int(has_gaps)), i16(2 * end))
  }

  var order = List<Row>.filled(rows, 0), ranks = List.filled(rows + sweep, u16(0)), y = 0
  proof row_order.starts_at_first(0, picture.row_step, rows)
  for i in 0..rows {
    spec step = picture.row_step

    invariant every k in 0..i { order[k] == row_after(0, k, step, rows) }
    invariant every row in 0..rows {
      steps_between(0, row, step, rows) >= i or ranks[row] == 2 * steps_between(0, row, step, rows)
    }

    proof row_order.repeats_no_row(0, i, step, rows)
    proof row_order.moves_on_by_step(0, i, step, rows)
    prove every row in 0..rows { row == y or steps_between(0, row, step, rows) != i } by {
      row_order.reaches_row(0, row, step, rows)
    }

    (order[i], ranks[y]) = (u16(y), u16(2 * i))
    next = y + picture.row_step
    y = if next >= rows { next - rows } else { next }
  }

  Stencil { picture, columns: i32(picture.columns), rows: i32(rows), starts, ends, ranks, order }
}

// The same as the picture's `run_start` and `run_end`, but quicker in a row with no gaps.
pub inline fn Stencil.run_start(self, inside: Pixel) -> Int {
  proved require @picture.has_pixel(inside.x, inside.y)
  claim 0 <= result <= inside.x and @picture.has_run(inside.y, result, inside.x + 1)
  claim not @picture.has_pixel(result - 1, inside.y)

  start = @starts[inside.y]
  if start & 1 == 0 { start >> 1 } else { @picture.run_start(inside) }
}

pub inline fn Stencil.run_end(self, inside: Pixel) -> Int {
  proved require @picture.has_pixel(inside.x, inside.y)
  claim inside.x < result <= @columns and @picture.has_run(inside.y, inside.x, result)
  claim not @picture.has_pixel(result, inside.y)

  if @starts[inside.y] & 1 == 0 { @ends[inside.y] >> 1 } else { @picture.run_end(inside) }
}

pub fn Stencil.rows_with_gaps(self) -> Int { @starts.count(start => start & 1 == 1) }
