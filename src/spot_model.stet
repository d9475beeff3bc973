// What the hunt for one piece's spot has to come to, in terms of the model's slides. None of this
// is compiled.
import ./bitmap { Bitmap, Pixel }
import ./cloth { lane_spacing }
import ./slide_model { Lying, Table, Track }

// The piece's top may be in any row from 0 to `room`. It may go from about `first` up to `last`.
pub spec data Hunt {
  table: Table,
  piece: Bitmap,
  room: Int,
  from_bottom: Bool,
  first: Int,
  last: Int,
}

// The best spot so far, if there's one, and the trials so far. An offset is the piece's distance
// from the chosen edge.
pub spec data Best { x: Int? = none, offset: Int = 0, trials: Int = 0 }

pub spec fn Hunt.row(self, offset: Int) -> Int {
  if @from_bottom { @room - offset } else { offset }
}

pub spec fn Hunt.track(self, offset: Int) -> Track {
  Track { table: @table, piece: @piece, y: @row(offset) }
}

pub spec fn Hunt.after_slide(self, best: Best, offset: Int, start: Int, limit: Int) -> Best {
  if offset < 0 or offset > @room { return best }
  slid = @track(offset).slide(@track(offset).first_trial(start), limit)
  trials = best.trials + slid.trials
  if slid.fit is none { Best { ..best, trials } } else { Best { x: slid.fit, offset, trials } }
}

// Whether the spot, if there's one, is free, on the cloth, within the limit and not past a gap.
pub spec fn Hunt.allows(self, best: Best) -> Bool {
  x = best.x else return true
  min(@first, 0) <= x <= min(@last, max(@first, @table.length()))
    and 0 <= best.offset <= @room
    and @track(best.offset).fits(x)
}

pub spec fn Hunt.lanes(self) -> Int { (@room + lane_spacing - 1) / lane_spacing + 1 }

// A lane only has to look before the best spot so far.
pub spec fn Hunt.after_lanes(self, count: Int) -> Best {
  decreases max(count, 0)
  claim @allows(result)

  if count <= 0 { return Best {} }
  best = @after_lanes(count - 1)
  limit = if best.x is some(x) { x - 1 } else { @last }
  @after_slide(best, min((count - 1) * lane_spacing, @room), @first, limit)
}

// The nudges come in pairs, back and then forward from the same offset, with half the last step.
pub spec fn Hunt.after_nudges(self, count: Int) -> Best {
  require count <= nudges
  decreases max(count, 0)
  claim @allows(result) and (result.x is none) == (@after_lanes(@lanes()).x is none)

  if count <= 0 { return @after_lanes(@lanes()) }
  best = @after_nudges(count - 1)
  x = best.x else return best
  step = (lane_spacing / 2) >> ((count - 1) / 2)
  start = max(x - 4 * step - 16, 0)
  if count % 2 == 1 {
    @after_slide(best, best.offset - step, start, x)
  } else {
    @after_slide(best, @after_nudges(count - 2).offset + step, start, x - 1)
  }
}

// There's one each way, at each step from half a lane down to a pixel.
pub const nudges = 2 * (lane_spacing / 2).bit_width()

// The piece where it was laid, if it found a spot.
pub spec data Found { piece: Lying?, trials: Int }

pub spec fn found(picture: Bitmap, spot: Pixel?, trials: Int) -> Found {
  at = spot else return Found { piece: none, trials }
  Found { piece: Lying { picture, x: at.x, y: at.y }, trials }
}

pub spec fn Hunt.outcome(self) -> Found {
  best = @after_nudges(nudges)
  x = best.x else return Found { piece: none, trials: best.trials }
  Found { piece: Lying { picture: @piece, x, y: @row(best.offset) }, trials: best.trials }
}

pub proof fn spot_is_free(hunt: Hunt) {
  require hunt.table.are_apart()
  claim if hunt.outcome().piece is some(piece) { hunt.table.adding(piece).are_apart() }

  if hunt.outcome().piece is some(piece) {
    slide_model.fit_is_apart(hunt.track(hunt.after_nudges(nudges).offset), piece.x)
  }
}

// Once a spot is at the very start, or the limit is before that, no lane is slid along.
pub proof fn lanes_stop(hunt: Hunt, done: Int, count: Int) {
  require 0 <= done <= count, (hunt.after_lanes(done).x else hunt.last + 1) <= hunt.first
  decreases count
  claim hunt.after_lanes(count) == hunt.after_lanes(done)

  if count > done { lanes_stop(hunt, done, count - 1) }
}

// A piece always fits by the end of the table, so it doesn't matter how far past that its limit is.
pub proof fn far_limits_are_alike(hunt: Hunt, last: Int) {
  require min(hunt.last, last) >= max(hunt.first, hunt.table.length())

  spec other = Hunt { ..hunt, last }
  claim other.outcome() == hunt.outcome()

  slide_model.fits_by_the_end(hunt.track(0), hunt.track(0).first_trial(hunt.first), hunt.last, last)
  prove every count in 1..=hunt.lanes() {
    other.after_lanes(count) == hunt.after_lanes(count)
      and (hunt.room < 0 or hunt.after_lanes(count).x is not none)
  }
}
