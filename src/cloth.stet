// The cloth on the table, and the search for a free spot for one piece.
import ./bitmap { Bitmap, Pixel }

pub type Cloth {
  taken: Bitmap,

  // No piece has been laid beyond this column.
  furthest: Int = 0,

  // How many trial placements have been tested.
  pub readonly trials: Int = 0,
}

// A piece is first tried at every 64th position across the cloth.
pub const lane_spacing = 64

pub fn Cloth.new(rows: Size) -> Cloth { Cloth { taken: Bitmap(0, rows) } }

// Takes more cloth from the bolt, if there are fewer columns than this on the table.
pub fn Cloth.unroll(edit self, columns: Size) {
  if columns <= @taken.columns { return }
  var longer = Bitmap(columns + columns / 4, @taken.rows)
  longer.toggle(@taken, Pixel { x: 0, y: 0 })
  @taken = longer
}

// Lays a piece in a free spot, or lifts one that was laid there.
pub fn Cloth.toggle(edit self, piece: Bitmap, at: Pixel) {
  @furthest = max(@furthest, at.x + piece.columns)
  @unroll(@furthest)
  @taken.toggle(piece, at)
}

// Slides a piece along the cloth from `start`, and returns the first x where it fits, if that's no
// more than `last`.
pub fn Cloth.slide(edit self, piece: Bitmap, start: Pixel, last: Int) -> Int? {
  var x = start.x, row = piece.rows / 2
  while x <= last {
    @trials += 1
    overlap = @taken.find_overlap(piece, Pixel { x, y: start.y }, row) else return x

    // The two runs that met will overlap until the piece's has passed the cloth's, so skip to
    // there.
    x = @taken.run_end(Pixel { x: x + overlap.x, y: start.y + overlap.y })
      - piece.run_start(overlap)
    row = overlap.y
  }

  none
}

// Finds a free spot with a small x, from about `first` up to `last`. Of equal spots, it takes the
// one that's nearest to the top edge, or else to the bottom if `from_bottom`.
pub fn Cloth.find_spot(
  edit self,
  piece: Bitmap,
  from_bottom: Bool,
  first: Int,
  last: Int,
) -> Pixel? {
  require piece.rows <= @taken.rows, 0 <= first <= @furthest

  // No slide goes past the end of what's taken.
  @unroll(@furthest + piece.columns)

  // An offset is the piece's distance from the chosen edge.
  room = @taken.rows - piece.rows
  var best: Pixel? = none, best_offset = 0
  for lane in 0..=room.ceil_div(lane_spacing) {
    offset = min(lane * lane_spacing, room)
    y = if from_bottom { room - offset } else { offset }
    limit = if best is some(spot) { spot.x - 1 } else { last }
    if @slide(piece, Pixel { x: first, y }, limit) is some(x) {
      (best, best_offset) = (Pixel { x, y }, offset)
    }
  }

  // Then it's nudged across the cloth by smaller and smaller steps, as long as that does no harm.
  // A small step can only gain a little, so its slide starts close by.
  var spot = try best, step = lane_spacing / 2
  while step > 0 {
    for offset in [best_offset - step, best_offset + step] {
      if offset < 0 or offset > room { continue }
      y = if from_bottom { room - offset } else { offset }
      limit = if offset < best_offset { spot.x } else { spot.x - 1 }
      if @slide(piece, Pixel { x: max(spot.x - 4 * step - 16, 0), y }, limit) is some(x) {
        (spot, best_offset) = (Pixel { x, y }, offset)
      }
    }

    step /= 2
  }

  spot
}
