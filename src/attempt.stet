// One attempt to lay all the pieces in a new order, on a Spread. It finds the spots that a Layout
// would, and counts as many trials.
import cpu/simd512
import ./bitmap { Pixel }
import ./boxes { Place, max_place }
import ./cloth { lane_spacing }
import ./kit { Kit }
import ./layout { Choice, Step, first_column }
import ./spot_model { nudges }
import ./spread { Slide, Spread }
import ./stencil { Stencil }
import ./trail { Precedent, Trail }

pub type Outcome = unfinished | kept | dropped

pub type Attempt {
  choices: List<Choice>,
  goal: Int,

  // The area that may still hang over the goal.
  spare: Int,
  pub readonly trail: Trail,
  pub readonly trials: Int = 0,
  pub readonly outcome: Outcome = :unfinished,

  // If it had been allowed up to this much less, it would have gone just the same way.
  pub readonly slack: Int,
}

// It starts with the steps of `base` whose choices are the same. `allowed` is the area that all the
// steps may have over the goal. It reuses the memory of the `unused` trail.
pub fn Attempt.new(
  kit: Kit,
  base: Trail,
  take choices: List<Choice>,
  goal: Int,
  allowed: Int,
  take unused: Trail = Trail(),
) -> Attempt {
  var same = 0
  while same < base.steps.size and choices[same] == base.steps[same].choice { same += 1 }
  spare = allowed - base.steps[..same].sum(step => step.overhang(kit.job, goal))
  unused.start_like(base, same)
  Attempt { choices, goal, spare, trail: unused, slack: spare }
}

pub fn Attempt.into_trail(take self) -> Trail { @trail }

// Lays up to `count` more pieces. It's dropped as soon as too much would hang over the goal. The
// two trails only save it work, and can be any of the same kit's.
pub fn Attempt.advance(edit self, kit: Kit, count: Int, earlier: Trail, base: Trail) {
  require @outcome is :unfinished

  var cloth = Spread(@choices.size), first_hint = Precedent(), second_hint = Precedent()
  for step in @trail.steps {
    cloth.push(kit.stencil(step.choice), i32(step.at.x), i32(step.at.y))
  }

  for i in @trail.steps.size..min(@trail.steps.size + count, @choices.size) {
    choice = @choices[i]
    (piece, first) = (kit.stencil(choice), first_column(@trail.steps, choice))
    kind = trail.search_kind(kit, choice, first)
    first_hint.find(kit, earlier, @trail, kind)
    second_hint.find(kit, base, @trail, kind)
    slider = Slider { cloth, piece, first_hint, second_hint }
    at = @search(slider, kind, kit.job.fabric.rows, choice.from_bottom, first) else {
      @outcome = :dropped
      return
    }

    cloth.push(piece, i32(at.x), i32(at.y))
    step = Step { choice, at }
    @spare -= step.overhang(kit.job, @goal)
    @trail.add_step(kit, step)
  }

  if @trail.steps.size == @choices.size { @outcome = :kept }
}

// Looks for a spot that there's enough to spare for, and counts the trials.
inline fn Attempt.search(
  edit self,
  slider: Slider,
  kind: Int,
  width: Size,
  from_bottom: Bool,
  first: Int,
) -> Pixel? {
  (columns, rows) = (Int(slider.piece.columns), Int(slider.piece.rows))
  last = min(@goal + @spare / rows - columns, max_place)
  edit slides = @trail.add_search(kind, lanes(width - rows) + nudges)
  spot = slider.find_spot(width - rows, from_bottom, first, last, edit slides)
  var furthest = 0
  for slide in slides {
    @trials += slide.trials
    furthest = max(furthest, slide.tried)
  }

  // With less than this to spare, `last` would have come before a trial that was made.
  needed = if first > last { 0 } else { max(furthest + columns - @goal, 0) * rows }
  @slack = min(@slack, @spare - needed)
  spot
}

fn lanes(room: Int) -> Int { room.ceil_div(lane_spacing) + 1 }

// Slides one piece on the cloth, unless a precedent knows how that would go.
data Slider {
  cloth: read Spread,
  piece: read Stencil,
  first_hint: read Precedent,
  second_hint: read Precedent,
}

// The same as `Cloth.find_spot`, for a piece that leaves `room` rows of the cloth's width. It
// writes each lane's slide and each nudge's in `slides`.
simd fn Slider.find_spot(
  self,
  room: Int,
  from_bottom: Bool,
  first: Int,
  last: Int,
  edit slides: [Slide],
) -> Pixel? {
  simd512.enable()
  var best_x = last + 1, best_offset = 0
  for lane in 0..lanes(room) {
    if best_x <= first { break }
    offset = min(lane * lane_spacing, room)
    y = if from_bottom { room - offset } else { offset }
    slide = @slide(lane, i32(first), i32(y), i32(best_x - 1))
    slides[lane] = slide
    if slide.has_fit() { (best_x, best_offset) = (slide.tried, offset) }
  }

  if best_x > last { return none }
  var center = best_offset
  for nudge in 0..nudges {
    step = (lane_spacing / 2) >> (nudge / 2)
    is_back = nudge % 2 == 0
    if is_back { center = best_offset }
    offset = if is_back { center - step } else { center + step }
    (start, limit) = (max(best_x - 4 * step - 16, 0), best_x - Int(not is_back))
    if offset < 0 or offset > room or start > limit { continue }
    y = if from_bottom { room - offset } else { offset }
    i = slides.size - nudges + nudge
    slide = @slide(i, i32(start), i32(y), i32(limit))
    slides[i] = slide
    if slide.has_fit() { (best_x, best_offset) = (slide.tried, offset) }
  }

  Pixel { x: best_x, y: if from_bottom { room - best_offset } else { best_offset } }
}

inline fn Slider.slide(self, i: Size, start: Place, y: Place, last: Place) -> Slide {
  @first_hint.recall(i, @piece, start, y, last)
    else @second_hint.recall(i, @piece, start, y, last)
    else @cloth.slide(@piece, start, y, last)
}
