// The boxes of some pieces on the cloth, which can all be compared with another at once.
import masks
import ./stencil { Stencil, max_columns }

// A set of pieces is a u64, with a bit for each.
pub const max_pieces = 64

// A position along the cloth or across it. The pieces fit in this end to end.
pub const max_place = (max_pieces + 1) * max_columns
pub type Place = i32 where 0 <= it <= max_place

type Edges = [i32; max_pieces]

pub type Boxes {
  pub readonly count: Int where 0 <= it <= max_pieces = 0,
  all: u64 = 0,
  lefts: Edges = [0; max_pieces],
  rights: Edges = [0; max_pieces],
  tops: Edges = [0; max_pieces],
  bottoms: Edges = [0; max_pieces],
}
  claim every i in 0..max_pieces { has_bit(@all, i) == (i < @count) }

pub spec data Area { left: Int, right: Int, top: Int, bottom: Int }

pub spec fn box_of(piece: Stencil, x: Int, y: Int) -> Area {
  Area { left: x, right: x + piece.columns, top: y, bottom: y + piece.rows }
}

pub spec fn Area.is_in_rows(self, start: Int, end: Int) -> Bool { @top < end and start < @bottom }

pub spec fn Area.is_in_columns(self, start: Int, end: Int) -> Bool {
  @left < end and start < @right
}

pub spec fn Boxes.at(self, i: Int) -> Area {
  require 0 <= i < max_pieces

  Area { left: @lefts[i], right: @rights[i], top: @tops[i], bottom: @bottoms[i] }
}

pub spec fn Boxes.has(self, area: Area) -> Bool {
  any i in 0..@count { @at(i) == area }
}

pub fn Boxes.new() -> Boxes { Boxes {} }

pub fn Boxes.clear(edit self) { (@count, @all) = (0, 0) }

pub inline fn Boxes.push(edit self, piece: Stencil, x: Place, y: Place) {
  require @count < max_pieces
  claim @count == old @count + 1 and @at(old @count) == box_of(piece, x, y)
  claim every i in 0..old @count { @at(i) == (old self).at(i) }

  i = @count
  (@lefts[i], @rights[i], @tops[i], @bottoms[i]) = (x, x + piece.columns, y, y + piece.rows)
  @all |= u64(1) << i
  @count += 1
}

// The set of boxes that have any of these rows.
pub inline fn Boxes.in_rows(self, start: i32, end: i32) -> u64 {
  claim every i in 0..max_pieces {
    has_bit(result, i) == (i < @count and @at(i).is_in_rows(start, end))
  }

  @all & meeting(@tops, @bottoms, @count, start, end)
}

// Those of a set that have any of these columns.
pub inline fn Boxes.in_columns(self, set: u64, start: i32, end: i32) -> u64 {
  claim every i in 0..max_pieces { has_bit(set, i) or not has_bit(result, i) }
  claim every i in 0..@count {
    has_bit(result, i) == (has_bit(set, i) and @at(i).is_in_columns(start, end))
  }

  set & meeting(@lefts, @rights, @count, start, end)
}

inline fn meeting(starts: Edges, ends: Edges, count: Int, start: i32, end: i32) -> u64 {
  claim every i in 0..min(count, max_pieces) {
    has_bit(result, i) == (starts[i] < end and ends[i] > start)
  }

  low = u64(masks.bitmask_x32(k => (starts[k] < end) & (ends[k] > start)))
  if count <= 32 { return low }
  low | (u64(masks.bitmask_x32(k => (starts[k + 32] < end) & (ends[k + 32] > start))) << 32)
}
