// The cloth on the table, and the search for a free spot for one piece.
part proofs/cloth

import ./bitmap { Bitmap, Pixel }
import ./slide_model { Hit, Lying, Table, Track, Trial }
import ./spot_model { Best, Hunt, found }

pub type Cloth {
  taken: Bitmap,

  // No piece has been laid beyond this column.
  furthest: Int = 0,

  // How many trial placements have been tested.
  pub readonly trials: Int = 0,
}

// A piece is first tried at every 64th position across the cloth.
pub const lane_spacing = 64

pub fn Cloth.new(rows: Size) -> Cloth {
  claim result.rows() == rows and result.trials == 0 and result.shows(Table {})
  claim every x: Int, y: Int { not result.is_taken(x, y) }

  Cloth { taken: Bitmap(0, rows) }
}

pub spec fn Cloth.is_taken(self, x: Int, y: Int) -> Bool { @taken.has_pixel(x, y) }

pub spec fn Cloth.rows(self) -> Int { @taken.rows }

// Whether the cloth is taken just where the table's pieces are.
pub spec fn Cloth.shows(self, table: Table) -> Bool { is_picture_of(@taken, table) }

// The pixel-by-pixel check, for a piece whose top left corner is at x, y.
pub spec fn Cloth.overlaps(self, piece: Bitmap, x: Int, y: Int) -> Bool {
  @taken.overlaps(piece, x, y)
}

// Takes more cloth from the bolt, if there are fewer columns than this on the table.
pub fn Cloth.unroll(edit self, columns: Size) {
  claim @rows() == (old self).rows()
    and @trials == old @trials
    and @taken.columns >= (old @taken).columns
  claim every table: Table { @shows(table) or not (old self).shows(table) }
  claim every x: Int, y: Int { @is_taken(x, y) == (old self).is_taken(x, y) }

  if columns <= @taken.columns { return }
  var longer = Bitmap(columns + columns / 4, @taken.rows)
  longer.toggle(@taken, Pixel { x: 0, y: 0 })
  @taken = longer
}

// Lays a piece in a free spot, or lifts one that was laid there.
pub fn Cloth.toggle(edit self, piece: Bitmap, at: Pixel) {
  claim @rows() == (old self).rows() and @trials == old @trials
  claim every table: Table {
    is_toggled(old @taken, @taken, table, Lying { picture: piece, x: at.x, y: at.y })
  }

  claim every x: Int, y: Int {
    @is_taken(x, y) == ((old self).is_taken(x, y) != piece.has_pixel(x - at.x, y - at.y))
  }

  @furthest = max(@furthest, at.x + piece.columns)
  @unroll(@furthest)
  @taken.toggle(piece, at)
  prove every table: Table {
    is_toggled(old @taken, @taken, table, Lying { picture: piece, x: at.x, y: at.y })
  } by {
    piece_is_toggled(old @taken, @taken, table, Lying { picture: piece, x: at.x, y: at.y })
  }
}

// Slides a piece along the cloth from `start`, and returns the first x where it fits, if that's no
// more than `last`.
pub fn Cloth.slide(edit self, piece: Bitmap, start: Pixel, last: Int) -> Int? {
  claim identical(@taken, old @taken)
  claim if result is some(x) { start.x <= x <= last and not @overlaps(piece, x, start.y) }
  claim every x in start.x..=last {
    @overlaps(piece, x, start.y) or (result is some(fit) and fit <= x)
  }

  claim every table: Table {
    track = Track { table, piece, y: start.y }
    slid = track.slide(track.first_trial(start.x), last)
    if is_picture_of(old @taken, table) {
      result == slid.fit and @trials == old @trials + slid.trials
    }
  }

  var x = start.x, row = piece.rows / 2
  while x <= last {
    // No place that has been skipped would have fit.
    invariant every before in start.x..x { (old @taken).overlaps(piece, before, start.y) }
    invariant every table: Table {
      track = Track { table, piece, y: start.y }
      (whole, rest) =
        (track.slide(track.first_trial(start.x), last), track.slide(Trial { x, row }, last))
      if is_picture_of(old @taken, table) {
        whole.fit == rest.fit and whole.trials == @trials - old @trials + rest.trials
      }
    }

    @trials += 1
    overlap = @taken.find_overlap(piece, Pixel { x, y: start.y }, row) else {
      proof fit_is_models(@taken, piece, Pixel { x, y: start.y }, row)
      return x
    }

    // The two runs that met will overlap until the piece's has passed the cloth's, so skip to
    // there.
    end = @taken.run_end(Pixel { x: x + overlap.x, y: start.y + overlap.y })
    run_start = piece.run_start(overlap)
    proof bitmap.runs_overlap(@taken, piece, x, start.y, overlap, run_start, end - x)
    proof skip_is_models(@taken, piece, Pixel { x, y: start.y }, row, overlap, run_start, end)
    x = end - run_start
    row = overlap.y
  }

  none
}

// Finds a free spot with a small x, from about `first` up to `last`, and a y from 0 to `room`. Of
// equal spots, it takes the one that's nearest to the top edge, or to the bottom if `from_bottom`.
pub fn Cloth.find_spot(
  edit self,
  piece: Bitmap,
  room: Int,
  from_bottom: Bool,
  first: Int,
  last: Int,
) -> Pixel? {
  require 0 <= room <= @taken.rows - piece.rows, 0 <= first <= @furthest
  claim every x: Int, y: Int { @is_taken(x, y) == (old self).is_taken(x, y) }
  claim if result is some(spot) { spot.x <= last and not @overlaps(piece, spot.x, spot.y) }
  claim @rows() == (old self).rows()
  claim every table: Table {
    hunt = Hunt { table, piece, room, from_bottom, first, last }
    if (old self).shows(table) {
      @shows(table) and hunt.outcome() == found(piece, result, @trials - old @trials)
    }
  }

  // No slide goes past the end of what's taken.
  @unroll(@furthest + piece.columns)

  // An offset is the piece's distance from the chosen edge.
  spec taken = @taken
  var best: Pixel? = none, best_offset = 0
  spec hunt = Hunt { table: Table {}, piece, room, from_bottom, first, last }
  for lane in 0..room.ceil_div(lane_spacing) + 1 {
    invariant if best is some(spot) { spot.y == hunt.row(best_offset) }
    invariant every table: Table {
      if is_picture_of(taken, table) {
        Hunt { ..hunt, table }.after_lanes(lane)
          == progress(best, best_offset, @trials - old @trials)
      }
    }

    invariant if best is some(spot) { spot.x <= last and not taken.overlaps(piece, spot.x, spot.y) }

    offset = min(lane * lane_spacing, room)
    y = if from_bottom { room - offset } else { offset }
    limit = if best is some(spot) { spot.x - 1 } else { last }
    if @slide(piece, Pixel { x: first, y }, limit) is some(x) {
      (best, best_offset) = (Pixel { x, y }, offset)
    }
  }

  // Then it's nudged across the cloth by smaller and smaller steps, as long as that does no harm.
  // A small step can only gain a little, so its slide starts close by.
  var spot = try best, step = lane_spacing / 2
  spec var pairs = 0
  while step > 0 {
    invariant 0 <= pairs <= spot_model.nudges / 2
      and step == (lane_spacing / 2) >> pairs
      and spot.y == hunt.row(best_offset)
    invariant every table: Table {
      if is_picture_of(taken, table) {
        Hunt { ..hunt, table }.after_nudges(2 * pairs)
          == progress(spot, best_offset, @trials - old @trials)
      }
    }

    spec center = best_offset
    for side, offset in [best_offset - step, best_offset + step] {
      invariant spot.y == hunt.row(best_offset)
        and (side == 2 or best_offset == center or (side == 1 and best_offset < center))
      invariant every table: Table {
        if is_picture_of(taken, table) {
          Hunt { ..hunt, table }.after_nudges(2 * pairs + side)
            == progress(spot, best_offset, @trials - old @trials)
        }
      }

      if offset < 0 or offset > room { continue }
      y = if from_bottom { room - offset } else { offset }
      limit = if offset < best_offset { spot.x } else { spot.x - 1 }
      if @slide(piece, Pixel { x: max(spot.x - 4 * step - 16, 0), y }, limit) is some(x) {
        (spot, best_offset) = (Pixel { x, y }, offset)
      }
    }

    step /= 2
    spec pairs += 1
  }

  spot
}
