// The cloth on the table, and the search for a free spot for one piece.
import ./bitmap { Bitmap, Pixel }

pub type Cloth {
  taken: Bitmap,

  // How many trial placements have been tested.
  pub readonly trials: Int = 0,
}

// A piece is first tried at every 32nd position across the cloth.
const lane_spacing = 32

pub fn Cloth.new(columns: Size, rows: Size) -> Cloth { Cloth { taken: Bitmap(columns, rows) } }

// Lays a piece in a free spot, or lifts one that was laid there.
pub fn Cloth.toggle(edit self, piece: Bitmap, at: Pixel) { @taken.toggle(piece, at) }

// Slides a piece along the cloth from `start`, and returns the first x where it fits, if that's no
// more than `last`.
fn Cloth.slide(edit self, piece: Bitmap, start: Pixel, last: Int) -> Int? {
  var x = start.x, row = piece.rows / 2
  while x <= last {
    @trials += 1
    overlap = @taken.find_overlap(piece, Pixel { x, y: start.y }, row) else return x

    // The two runs that met will overlap until the piece's has passed the cloth's, so skip to
    // there.
    x = @taken.run_end(Pixel { x: x + overlap.x, y: start.y + overlap.y })
      - piece.run_start(overlap)
    row = overlap.y
  }

  none
}

// Finds a free spot near the start of the cloth, in which the piece ends by column `end`. Of equal
// spots, it takes the one that's nearest to the top edge, or else to the bottom if `from_bottom`.
pub fn Cloth.find_spot(edit self, piece: Bitmap, from_bottom: Bool, end: Int) -> Pixel? {
  require piece.rows <= @taken.rows, end <= @taken.columns

  // An offset is the piece's distance from the chosen edge.
  room = @taken.rows - piece.rows
  var best: Pixel? = none, best_offset = 0
  for lane in 0..=room.ceil_div(lane_spacing) {
    offset = min(lane * lane_spacing, room)
    y = if from_bottom { room - offset } else { offset }
    last = if best is some(spot) { spot.x - 1 } else { end - piece.columns }
    if @slide(piece, Pixel { x: 0, y }, last) is some(x) {
      (best, best_offset) = (Pixel { x, y }, offset)
    }
  }

  // Then it's nudged across the cloth by smaller and smaller steps, as long as that does no harm.
  var spot = try best, step = lane_spacing / 2
  while step > 0 {
    for offset in [best_offset - step, best_offset + step] {
      if offset < 0 or offset > room { continue }
      y = if from_bottom { room - offset } else { offset }
      last = if offset < best_offset { spot.x } else { spot.x - 1 }
      if @slide(piece, Pixel { x: 0, y }, last) is some(x) {
        (spot, best_offset) = (Pixel { x, y }, offset)
      }
    }

    step /= 2
  }

  spot
}
