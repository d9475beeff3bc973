// A record of how pieces were laid, down to each slide. Most of an attempt's slides pass nothing
// that has moved since an earlier one, so it can take their results from that one's trail.
part proofs/trail

import ./bitmap { Bitmap }
import ./boxes { Boxes, Place, box_of, max_pieces }
import ./kit { Kit }
import ./layout { Choice, Step }
import ./search_model { Order, lying, order_of, picture_of }
import ./slide_model { Lying, Table, Track }
import ./spread { Slide }
import ./stencil { Stencil, max_columns }

// The search for one piece's spot, whose slides start at `first_slide`. Searches of the same kind
// have the same stencil, edge and first column, and so begin with the same slides.
data Search { kind: Int, first_slide: Size }

// Which stencil lies where on the cloth. Two that are equal take the same pixels.
data Footprint { stencil: u8, y: u16, x: Place }

pub type Trail {
  pub readonly steps: List<Step> = [],
  footprints: List<Footprint> = [],

  // There's one for each step, and one more if the last piece found no spot.
  searches: List<Search> = [],
  slides: List<Slide> = [],
}

pub spec fn Trail.order(self, kit: Kit) -> Order { order_of(kit.job, @steps) }

// Whether this is a true record of laying some of the kit's pieces.
pub spec fn Trail.is_of(self, kit: Kit) -> Bool {
  opaque

  claim if result {
    @order(kit).table.are_apart() and @order(kit).table.is_compact(max_columns)
  }

  table = @order(kit).table
  table.are_apart()
    and table.is_compact(max_columns)
    and @has_footprints(kit)
    and @has_searches(kit)
}

// Whether the next piece's search has been made.
pub spec fn Trail.is_searched(self) -> Bool { @searches.size > @steps.size }

// Whether each slide that was made is the model's, for this piece on this table.
pub spec fn are_models(slides: [Slide], table: Table, piece: Bitmap) -> Bool {
  every slide in slides { slide == no_slide or slide.is_models(table, piece) }
}

pub fn Trail.new() -> Trail {
  claim result.steps.is_empty()
  claim every kit: Kit { result.is_of(kit) }

  Trail {}
}

// Where the slides of the first `count` searches end.
fn Trail.slides_end(self, count: Size) -> Size {
  @searches.get(count)?.first_slide else @slides.size
}

// Makes this the trail of the first `count` steps of `other`, in the memory that it already has.
pub fn Trail.start_like(edit self, other: Trail, count: Size) {
  claim count <= other.steps.size and @steps == other.steps[..count] and not @is_searched()
  claim every kit: Kit { @is_of(kit) or not other.is_of(kit) } by {
    start_is_of(self, other, count, kit)
  }

  refill(edit @steps, other.steps, count)
  refill(edit @footprints, other.footprints, count)
  refill(edit @searches, other.searches, count)
  refill(edit @slides, other.slides, other.slides_end(count))
}

// The list will probably grow to be as long as `other`.
fn refill<T: Plain>(edit list: List<T>, other: [T], count: Size) {
  claim count <= other.size and identical(list[..], other[..count])

  list.clear()
  list.reserve(other.size)
  list.extend(other[..count])
}

// A stencil's number is a u8, which has this many values.
const stencil_numbers = 256

// Packs the first column, the edge and the stencil into one number, which is quick to compare. The
// stencil is the remainder after dividing by `stencil_numbers`.
pub fn search_kind(kit: Kit, choice: Choice, first: Int) -> Int {
  claim picture_for(kit, result) == picture_of(kit.job, choice)

  (2 * first + Int(choice.from_bottom)) * stencil_numbers + kit.number(choice)
}

// The picture of the piece that this kind of search is for.
pub spec fn picture_for(kit: Kit, kind: Int) -> Bitmap? {
  kit.stencils.get(kind.floor_mod(stencil_numbers))?.picture
}

// Stands for a slide that wasn't made. No piece can start in its row.
pub const no_slide = Slide { y: u16.max_value(), start: 0, tried: 0, skip: 0, trials: 0 }

// Starts a search, and returns the places for its slides.
pub fn Trail.add_search(edit self, kind: Int, slides: Size) -> edit [Slide] {
  first_slide = @slides.size
  @searches.push(Search { kind, first_slide })
  @slides.grow_by(slides, no_slide)
  @slides[first_slide..]
}

// Whether this is `before`, with one more search that made these slides.
pub spec fn Trail.is_with_search(self, before: Trail, kind: Int, slides: [Slide]) -> Bool {
  @steps == before.steps
    and @footprints == before.footprints
    and @slides == before.slides + slides
    and @searches == before.searches + [Search { kind, first_slide: before.slides.size }]
}

pub proof fn search_is_added(after: Trail, before: Trail, kit: Kit, kind: Int, slides: [Slide]) {
  require before.is_of(kit), not before.is_searched(), after.is_with_search(before, kind, slides)
  require picture_for(kit, kind) is some(piece)
    and are_models(slides, before.order(kit).table, piece)
  claim after.is_of(kit) and after.is_searched()
}

pub fn Trail.add_step(edit self, kit: Kit, step: Step) {
  spec table = (old self).order(kit).table.adding(lying(kit.job, step))
  claim @steps == old @steps + [step]
  claim if (old self).is_of(kit)
      and (old self).is_searched()
      and table.are_apart()
      and table.is_compact(max_columns) {
    @is_of(kit) and not @is_searched()
  } by {
    step_is_added(self, old self, kit, step)
  }

  @steps.push(step)
  @footprints.push(Footprint {
    stencil: kit.number(step.choice),
    y: u16(step.at.y),
    x: i32(step.at.x),
  })
}

// The slides of an earlier search, if there was one, and the pieces that are on the cloth now but
// weren't then, or the other way around.
pub type Precedent { slides: [Slide] = [], moved: Boxes = Boxes() }

pub fn Precedent.new() -> Precedent { Precedent {} }

// Whether each of its slides that meets nothing which has moved is still the model's.
pub spec fn Precedent.is_for(self, table: Table, piece: Bitmap) -> Bool {
  every slide in @slides {
    slide == no_slide or is_disturbed(@moved, slide, piece) or slide.is_models(table, piece)
  }
}

// Looks in `trail` for a search like the one that comes next in `next`.
pub fn Precedent.find(edit self, kit: Kit, trail: Trail, next: Trail, kind: Int) {
  from trail
  claim if trail.is_of(kit) and next.is_of(kit) and picture_for(kit, kind) is some(piece) {
    @is_for(next.order(kit).table, piece)
  }

  @slides = []
  count = trail.nearest_search(kind, next.footprints.size) else return
  (before, now) = (trail.footprints[..count], next.footprints[..])
  var same = 0
  while same < min(before.size, now.size) and before[same] == now[same] { same += 1 }

  if before.size + now.size - 2 * same > max_pieces { return }

  @slides = trail.slides[trail.searches[count].first_slide..trail.slides_end(count + 1)]
  @moved.clear()
  var stayed: u64 = 0
  spec slides = @slides
  for done, piece in now[same..] {
    invariant @slides == slides and are_accounted_for(kit, now[..same + done], before, @moved)
    invariant every i in 0..64 {
      not has_bit(stayed, i) or (same + i < before.size and now.has(before[same + i]))
    }

    if before[same..].find(piece) is some(i) {
      stayed |= u64(1) << i
    } else {
      @add_moved(kit, piece)
    }
  }

  for i, piece in before[same..] {
    invariant are_accounted_for(kit, before[..same + i], now, @moved)

    if (stayed >> i) & 1 == 0 { @add_moved(kit, piece) }
  }

  proof if trail.is_of(kit) and next.is_of(kit) { precedent_is_for(self, kit, trail, next, count) }
}

inline fn Precedent.add_moved(edit self, kit: Kit, piece: Footprint) {
  claim @slides == old @slides and has_moved(kit, piece, @moved)
  claim every other: Footprint {
    has_moved(kit, other, @moved) or not has_moved(kit, other, old @moved)
  }

  @moved.push(kit.stencils[piece.stencil], piece.x, i32(piece.y))
}

// The position of the search of this kind that's nearest to `position`.
inline fn Trail.nearest_search(self, kind: Int, position: Size) -> Size? {
  claim if result is some(i) { i < @searches.size and @searches[i].kind == kind }

  var found: Size? = none
  for i, search in @searches {
    if search.kind != kind { continue }
    if found is some(before) and position - before <= i - position { break }
    found = i
  }

  found
}

// The search's slide number i, if the same would come of sliding from `start` in row y now, with
// `last` as the limit.
pub inline fn Precedent.recall(
  self,
  i: Size,
  piece: Stencil,
  start: Place,
  y: Place,
  last: Place,
) -> Slide? {
  claim if result is some(slide) { slide.is_for(start, y, last) }
  claim every table: Table {
    if result is some(slide) and @is_for(table, piece.picture) and y < no_slide.y {
      slide.is_models(table, piece.picture)
    }
  }

  slide = try @slides.get(i)
  band = @moved.in_rows(y, y + piece.rows)
  is_undisturbed = @moved.in_columns(band, start, slide.tried + piece.columns) == 0
  starts_alike = (i32(slide.y) == y) & (slide.start == start)
  ends_alike = (slide.tried <= last) & (slide.has_fit() | (slide.stop() > last))
  if is_undisturbed & starts_alike & ends_alike { slide } else { none }
}
