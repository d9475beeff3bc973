// One attempt to lay all the pieces in a new order, on a Spread. It finds the spots that a Layout
// would, and counts as many trials.
import cpu/simd512
import ./bitmap { Pixel }
import ./boxes { Boxes, Place, max_place }
import ./cloth { lane_spacing }
import ./kit { Kit }
import ./layout { Choice, Step }
import ./spread { Slide, Spread }
import ./stencil { Stencil }
import ./trail { Trail, would_repeat }

pub type Attempt {
  choices: List<Choice>,
  goal: Int,

  // The area that may still hang over the goal.
  spare: Int,
  pub readonly trail: Trail,
  pub readonly trials: Int = 0,
}

// It starts with the steps of `base` whose choices are the same. `allowed` is the area that all the
// steps may have over the goal.
pub fn Attempt.new(
  kit: Kit,
  base: Trail,
  take choices: List<Choice>,
  goal: Int,
  allowed: Int,
) -> Attempt {
  var same = 0
  while same < base.steps.size and choices[same] == base.steps[same].choice { same += 1 }
  spare = allowed - base.steps[..same].sum(step => step.overhang(kit.job, goal))
  Attempt { choices, goal, spare, trail: base.prefix(same) }
}

// Lays the rest of the pieces, and returns false as soon as too much would hang over the goal.
pub fn Attempt.run(edit self, kit: Kit, base: Trail) -> Bool {
  var cloth = Spread(), moved = Boxes()
  for step in @trail.steps {
    cloth.push(kit.stencil(step.choice), i32(step.at.x), i32(step.at.y))
  }

  while @trail.steps.size < @choices.size {
    choice = @choices[@trail.steps.size]
    piece = kit.stencil(choice)
    twin = @trail.steps.last_where(step => {
      step.choice.shape == choice.shape and step.choice.is_turned == choice.is_turned
    })

    first = twin?.at.x else 0
    last = min(@goal + @spare / piece.rows - piece.columns, max_place)
    room = kit.job.fabric.rows - piece.rows
    kind = trail.search_kind(kit, choice, first)
    earlier = base.precedent(kit, @trail, kind, edit moved) else []
    edit slides = @trail.add_search(kind, lanes(room) + nudges)
    spot =
      find_spot(cloth, piece, room, choice.from_bottom, first, last, earlier, moved, edit slides)
    @trials += slides.sum(slide => Int(slide.trials))
    at = spot else return false
    cloth.push(piece, i32(at.x), i32(at.y))
    step = Step { choice, at }
    @spare -= step.overhang(kit.job, @goal)
    @trail.add_step(kit, step)
  }

  true
}

fn lanes(room: Int) -> Int { room.ceil_div(lane_spacing) + 1 }

// There's one each way, at each step from half a lane down to a pixel.
const nudges = 2 * (lane_spacing / 2).bit_width()

// The same as `Cloth.find_spot`, for a piece that leaves `room` rows of the cloth's width. It
// writes each lane's slide and each nudge's in `slides`, and looks for it first in `earlier`.
simd fn find_spot(
  cloth: Spread,
  piece: Stencil,
  room: Int,
  from_bottom: Bool,
  first: Int,
  last: Int,
  earlier: [Slide],
  moved: Boxes,
  edit slides: [Slide],
) -> Pixel? {
  simd512.enable()
  var best_x = last + 1, best_offset = 0
  for lane in 0..lanes(room) {
    if best_x <= first { break }
    offset = min(lane * lane_spacing, room)
    y = if from_bottom { room - offset } else { offset }
    slide = recall_or_slide(cloth, piece, i32(first), i32(y), i32(best_x - 1), earlier, lane, moved)
    slides[lane] = slide
    if slide.has_fit() { (best_x, best_offset) = (slide.stop, offset) }
  }

  if best_x > last { return none }
  var center = best_offset
  for nudge in 0..nudges {
    step = (lane_spacing / 2) >> (nudge / 2)
    is_back = nudge % 2 == 0
    if is_back { center = best_offset }
    offset = if is_back { center - step } else { center + step }
    (start, limit) = (max(best_x - 4 * step - 16, 0), best_x - Int(not is_back))
    if offset < 0 or offset > room or start > limit { continue }
    y = if from_bottom { room - offset } else { offset }
    i = slides.size - nudges + nudge
    slide = recall_or_slide(cloth, piece, i32(start), i32(y), i32(limit), earlier, i, moved)
    slides[i] = slide
    if slide.has_fit() { (best_x, best_offset) = (slide.stop, offset) }
  }

  Pixel { x: best_x, y: if from_bottom { room - best_offset } else { best_offset } }
}

inline fn recall_or_slide(
  cloth: Spread,
  piece: Stencil,
  start: Place,
  y: Place,
  last: Place,
  earlier: [Slide],
  i: Size,
  moved: Boxes,
) -> Slide {
  if i < earlier.size and would_repeat(earlier[i], moved, piece, start, y, last) {
    return earlier[i]
  }

  cloth.slide(piece, start, y, last)
}
