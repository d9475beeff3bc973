// A record of how pieces were laid, down to each slide. Most of an attempt's slides pass nothing
// that has moved since an earlier one, so it can take their results from that one's trail.
import ./boxes { Boxes, Place, max_pieces }
import ./kit { Kit }
import ./layout { Choice, Step }
import ./spread { Slide }
import ./stencil { Stencil }

// The search for one piece's spot, whose slides start at `first_slide`. Searches of the same kind
// have the same stencil, edge and first column, and so begin with the same slides.
data Search { kind: Int, first_slide: Size }

// A piece on the cloth. Two that are equal take the same pixels.
data Laid { stencil: u8, y: u16, x: Place }

pub type Trail {
  pub readonly steps: List<Step> = [],
  laid: List<Laid> = [],

  // There's one for each step, and one more if the last piece found no spot.
  searches: List<Search> = [],
  slides: List<Slide> = [],
}

pub fn Trail.new() -> Trail { Trail {} }

// Makes this the trail of the first `count` steps of `other`, in the memory that it already has.
pub fn Trail.start_like(edit self, other: Trail, count: Size) {
  end = other.searches.get(count)?.first_slide else other.slides.size
  refill(edit @steps, other.steps, count)
  refill(edit @laid, other.laid, count)
  refill(edit @searches, other.searches, count)
  refill(edit @slides, other.slides, end)
}

// The list will probably grow to be as long as `other`.
fn refill<T: Plain>(edit list: List<T>, other: [T], count: Size) {
  list.clear()
  list.reserve(other.size)
  list.extend(other[..count])
}

pub fn search_kind(kit: Kit, choice: Choice, first: Int) -> Int {
  (2 * first + Int(choice.from_bottom)) * 256 + kit.number(choice)
}

// Stands for a slide that wasn't made. No piece can start in its row.
const no_slide = Slide { y: u16.max_value(), start: 0, tried: 0, skip: 0, trials: 0 }

// Starts a search, and returns the places for its slides.
pub fn Trail.add_search(edit self, kind: Int, slides: Size) -> edit [Slide] {
  first_slide = @slides.size
  @searches.push(Search { kind, first_slide })
  @slides.grow_by(slides, no_slide)
  @slides[first_slide..]
}

pub fn Trail.add_step(edit self, kit: Kit, step: Step) {
  @steps.push(step)
  @laid.push(Laid { stencil: kit.number(step.choice), y: u16(step.at.y), x: i32(step.at.x) })
}

// The slides of an earlier search, if there was one, and the pieces that are on the cloth now but
// weren't then, or the other way around.
pub type Precedent { slides: [Slide] = [], moved: Boxes = Boxes() }

pub fn Precedent.new() -> Precedent { Precedent {} }

// Looks in `trail` for a search like the one that comes next in `next`.
pub fn Precedent.find(edit self, kit: Kit, trail: Trail, next: Trail, kind: Int) {
  from trail

  @slides = []
  count = trail.nearest_search(kind, next.laid.size) else return
  (before, now) = (trail.laid[..count], next.laid[..])
  var same = 0
  while same < min(before.size, now.size) and before[same] == now[same] { same += 1 }
  if before.size + now.size - 2 * same > max_pieces { return }

  @slides = trail.slides[trail.searches[count].first_slide..]
  @moved.clear()
  var stayed: u64 = 0
  for piece in now[same..] {
    if before[same..].find(piece) is some(i) {
      stayed |= u64(1) << i
    } else {
      @add_moved(kit, piece)
    }
  }

  for i, piece in before[same..] {
    if (stayed >> i) & 1 == 0 { @add_moved(kit, piece) }
  }
}

inline fn Precedent.add_moved(edit self, kit: Kit, piece: Laid) {
  @moved.push(kit.stencils[piece.stencil], piece.x, i32(piece.y))
}

// The position of the search of this kind that's nearest to `position`.
inline fn Trail.nearest_search(self, kind: Int, position: Size) -> Size? {
  var found: Size? = none
  for i, search in @searches {
    if search.kind != kind { continue }
    if found is some(before) and position - before <= i - position { break }
    found = i
  }

  found
}

// The search's slide number i, if the same would come of sliding from `start` in row y now, with
// `last` as the limit.
pub inline fn Precedent.recall(
  self,
  i: Size,
  piece: Stencil,
  start: Place,
  y: Place,
  last: Place,
) -> Slide? {
  slide = try @slides.get(i)
  band = @moved.in_rows(y, y + piece.rows)
  is_undisturbed = @moved.in_columns(band, start, slide.tried + piece.columns) == 0
  starts_alike = (i32(slide.y) == y) & (slide.start == start)
  ends_alike = (slide.tried <= last) & (slide.has_fit() | (slide.stop() > last))
  if is_undisturbed & starts_alike & ends_alike { slide } else { none }
}
