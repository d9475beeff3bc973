// The boxes of some pieces on the cloth, which can all be compared with another at once.
import masks
import ./stencil { Stencil, max_columns }

// A set of pieces is a u64, with a bit for each.
pub const max_pieces = 64

// A position along the cloth or across it. The pieces fit in this end to end.
pub const max_place = (max_pieces + 1) * max_columns
pub type Place = i32 where 0 <= it <= max_place

type Edges = [i32; max_pieces]

pub type Boxes {
  pub readonly count: Int where 0 <= it <= max_pieces = 0,
  all: u64 = 0,
  lefts: Edges = [0; max_pieces],
  rights: Edges = [0; max_pieces],
  tops: Edges = [0; max_pieces],
  bottoms: Edges = [0; max_pieces],
}

pub fn Boxes.new() -> Boxes { Boxes {} }

pub fn Boxes.clear(edit self) { (@count, @all) = (0, 0) }

pub inline fn Boxes.push(edit self, piece: Stencil, x: Place, y: Place) {
  require @count < max_pieces

  i = @count
  (@lefts[i], @rights[i], @tops[i], @bottoms[i]) = (x, x + piece.columns, y, y + piece.rows)
  @all |= u64(1) << i
  @count += 1
}

// The set of boxes that have any of these rows.
pub inline fn Boxes.in_rows(self, start: i32, end: i32) -> u64 {
  @all & meeting(@tops, @bottoms, @count, start, end)
}

// Those of a set that have any of these columns.
pub inline fn Boxes.in_columns(self, set: u64, start: i32, end: i32) -> u64 {
  set & meeting(@lefts, @rights, @count, start, end)
}

inline fn meeting(starts: Edges, ends: Edges, count: Int, start: i32, end: i32) -> u64 {
  low = u64(masks.bitmask_x32(k => (starts[k] < end) & (ends[k] > start)))
  if count <= 32 { return low }
  low | (u64(masks.bitmask_x32(k => (starts[k + 32] < end) & (ends[k + 32] > start))) << 32)
}
