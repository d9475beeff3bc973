// One attempt to lay all the pieces in a new order, on a Spread. It finds the spots that a Layout
// would, and counts as many trials.
part proofs/attempt

import cpu/simd512
import ./bitmap { Pixel }
import ./boxes { Place, max_place }
import ./cloth { lane_spacing }
import ./kit { Kit }
import ./layout { Choice, Step, first_column, unchanged }
import ./search_model { Tried, end_for, lying, picture_of }
import ./spot_model { Best, Found, Hunt, found, nudges }
import ./spread { Slide, Spread }
import ./stencil { Stencil, max_columns, max_rows }
import ./trail { Precedent, Trail, are_models, no_slide, picture_for }
import ./annealing

pub type Outcome = unfinished | kept | dropped

pub type Attempt {
  choices: List<Choice>,
  goal: Int,

  // The area that may still hang over the goal.
  spare: Int,
  pub readonly trail: Trail,
  pub readonly trials: Int = 0,
  pub readonly outcome: Outcome = :unfinished,

  // If it had been allowed up to this much less, it would have gone just the same way.
  pub readonly slack: Int,
}

pub spec fn Attempt.is_of(self, kit: Kit) -> Bool {
  @trail.is_of(kit) and match @outcome {
    :unfinished => @trail.steps.size <= @choices.size and not @trail.is_searched()
    :kept => @trail.steps.size == @choices.size
    :dropped => @trail.steps.size < @choices.size
  }
}

pub spec fn Attempt.pieces(self) -> Int { @choices.size }

// Whether it has gone the same way so far as it would have with this much less allowed.
pub spec fn Attempt.can_spare(self, excess: Int) -> Bool { excess == 0 or 0 <= excess <= @slack }

// What the model makes of the rest of it, with that much less allowed.
pub spec fn Attempt.forecast(self, kit: Kit, excess: Int) -> Tried {
  if @outcome is not :unfinished { return Tried { order: @trail.order(kit), trials: @trials } }
  @trail.order(kit).lay_rest(kit.job, @choices, @goal, @spare - excess).after(@trials)
}

// Whether it's still bound to come to what the earlier one was.
pub spec fn Attempt.goes_on_from(self, earlier: Attempt, kit: Kit) -> Bool {
  @is_of(kit) and @pieces() == earlier.pieces() and @slack <= earlier.slack and every excess: Int {
    if @can_spare(excess) { @forecast(kit, excess) == earlier.forecast(kit, excess) }
  }
}

// It starts with the steps of `base` whose choices are the same. `allowed` is the area that all the
// steps may have over the goal. It reuses the memory of the `unused` trail.
pub fn Attempt.new(
  kit: Kit,
  base: Trail,
  take choices: List<Choice>,
  goal: Int,
  allowed: Int,
  take unused: Trail = Trail(),
) -> Attempt {
  claim result.is_of(kit) or not base.is_of(kit)
  claim result.outcome is :unfinished
    and result.pieces() == choices.size
    and result.trail.steps.size <= base.steps.size
  claim every excess: Int {
    result.forecast(kit, excess)
      == base.order(kit).attempt(kit.job, choices, goal, allowed - excess)
  }

  same = unchanged(base.steps, choices)
  spare = allowed - annealing.overhang(kit.job, base.steps[..same], goal)
  proof search_model.order_of_start(kit.job, base.steps, same)
  unused.start_like(base, same)
  Attempt { choices, goal, spare, trail: unused, slack: spare }
}

pub fn Attempt.into_trail(take self) -> Trail { @trail }

// Lays up to `count` more pieces. It's dropped as soon as too much would hang over the goal. The
// two trails only save it work, and can be any of the same kit's.
pub fn Attempt.advance(edit self, kit: Kit, count: Int, earlier: Trail, base: Trail) {
  require @outcome is :unfinished
  spec are_true = (old self).is_of(kit) and earlier.is_of(kit) and base.is_of(kit)
  claim if are_true { @goes_on_from(old self, kit) }
  claim @trail.steps.size <= (old @trail).steps.size + max(count, 0)

  var cloth = Spread(@choices.size), first_hint = Precedent(), second_hint = Precedent()
  for step in @trail.steps {
    cloth.push(kit.stencil(step.choice), i32(step.at.x), i32(step.at.y))
  }

  for i in @trail.steps.size..min(@trail.steps.size + count, @choices.size) {
    invariant @trail.steps.size == i
      and @outcome is :unfinished
      and cloth.table() == @trail.order(kit).table
    invariant if are_true { @goes_on_from(old self, kit) }

    spec before = self
    choice = @choices[i]
    (piece, first) = (kit.stencil(choice), first_column(@trail.steps, choice))
    kind = trail.search_kind(kit, choice, first)
    first_hint.find(kit, earlier, @trail, kind)
    second_hint.find(kit, base, @trail, kind)
    slider = Slider { cloth, piece, first_hint, second_hint }
    at = @search(kit, slider, kind, choice.room(kit.job), choice.from_bottom, first) else {
      @outcome = :dropped
      proof if are_true { drop_goes_on(self, before, old self, kit) }
      return
    }

    cloth.push(piece, i32(at.x), i32(at.y))
    step = Step { choice, at }
    @spare -= step.overhang(kit.job, @goal)
    proof search_model.order_of_more(kit.job, @trail.steps, step)
    proof if are_true { step_is_free(before, kit, step) }
    @trail.add_step(kit, step)
    proof if are_true { step_goes_on(self, before, old self, kit, step) }
  }

  if @trail.steps.size == @choices.size { @outcome = :kept }
}

// Looks for a spot that there's enough to spare for, and counts the trials.
inline fn Attempt.search(
  edit self,
  kit: Kit,
  slider: Slider,
  kind: Int,
  room: Int,
  from_bottom: Bool,
  first: Int,
) -> Pixel? {
  proved require room <= max_rows
  spec piece = slider.piece.picture
  spec table = slider.cloth.table()
  spec hunt = Hunt { table, piece, room, from_bottom, first, last: 0 }

  spec is_true = slider.is_true() and first <= table.length() <= max_place
  claim @choices == old @choices
    and @goal == old @goal
    and @spare == old @spare
    and @outcome == old @outcome
  claim @trail.steps == (old @trail).steps and @slack <= old @slack
  claim if is_true
      and (old @trail).is_of(kit)
      and not (old @trail).is_searched()
      and table == (old @trail).order(kit).table
      and picture_for(kit, kind) == piece {
    @trail.is_of(kit) and @trail.is_searched()
  }

  claim every excess: Int {
    last = end_for(piece, @goal, @spare - excess) - piece.columns
    if is_true and @can_spare(excess) {
      Hunt { ..hunt, last }.outcome() == found(piece, result, @trials - old @trials)
    }
  }

  (columns, rows) = (Int(slider.piece.columns), Int(slider.piece.rows))
  last = min(@goal + @spare / rows - columns, max_place)
  edit slides = @trail.add_search(kind, lanes(room) + nudges)
  spot = slider.find_spot(room, from_bottom, first, last, edit slides)
  spec made = slides
  var furthest = 0
  for done, slide in slides {
    invariant @trials == old @trials + trials_of(slides[..done])
      and end_by(slides[..done], furthest)
    invariant 0 <= furthest <= max(last, 0) or not is_true

    @trials += slide.trials
    furthest = max(furthest, slide.tried)
  }

  // With less than this to spare, `last` would have come before a trial that was made.
  needed = if first > last { 0 } else { max(furthest + columns - @goal, 0) * rows }
  @slack = min(@slack, @spare - needed)
  proof if is_true
      and (old @trail).is_of(kit)
      and not (old @trail).is_searched()
      and table == (old @trail).order(kit).table
      and picture_for(kit, kind) == piece {
    trail.search_is_added(@trail, old @trail, kit, kind, made)
  }

  prove every excess: Int {
    limit = end_for(piece, @goal, @spare - excess) - columns
    if is_true and @can_spare(excess) {
      Hunt { ..hunt, last: limit }.outcome() == found(piece, spot, trials_of(made))
    }
  } by {
    less_to_spare(@spare, excess, rows, max(furthest + columns - @goal, 0))
    limit_is_covered(
      Hunt { ..hunt, last },
      made,
      spot,
      furthest,
      end_for(piece, @goal, @spare - excess) - columns,
    )
  }

  spot
}

fn lanes(room: Int) -> Int { room.ceil_div(lane_spacing) + 1 }

// Slides one piece on the cloth, unless a precedent knows how that would go.
data Slider {
  cloth: read Spread,
  piece: read Stencil,
  first_hint: read Precedent,
  second_hint: read Precedent,
}

// The same as `Cloth.find_spot`. It writes each lane's slide and each nudge's in `slides`.
simd fn Slider.find_spot(
  self,
  room: Int,
  from_bottom: Bool,
  first: Int,
  last: Int,
  edit slides: [Slide],
) -> Pixel? {
  require room >= 0, first >= 0, slides.size == lanes(room) + nudges
  proved require room <= max_rows, every slide in slides { slide == no_slide }
  spec hunt = Hunt { table: @cloth.table(), piece: @piece.picture, room, from_bottom, first, last }
  claim slides.size == (old slides).size
  claim if @is_true() { is_hunt(hunt, slides, result) }

  simd512.enable()
  var best_x = last + 1, best_offset = 0
  for lane in 0..lanes(room) {
    invariant if @is_true() {
      are_made(hunt, slides)
        and (lane > 0 or trials_of(slides) == 0)
        and (lane == 0 or slides[0].tried >= first)
    }

    invariant every tighter: Int {
      if @is_true() and is_limit(hunt, slides, tighter) {
        Hunt { ..hunt, last: tighter }.after_lanes(lane)
          == best_of(hunt, slides, best_x, best_offset)
      }
    }

    if best_x <= first {
      prove every tighter: Int {
        if @is_true() and is_limit(hunt, slides, tighter) {
          Hunt { ..hunt, last: tighter }.after_lanes(hunt.lanes())
            == best_of(hunt, slides, best_x, best_offset)
        }
      } by {
        spot_model.lanes_stop(Hunt { ..hunt, last: tighter }, lane, hunt.lanes())
      }

      break
    }

    offset = min(lane * lane_spacing, room)
    y = if from_bottom { room - offset } else { offset }
    slide = @slide(lane, i32(first), i32(y), i32(best_x - 1))
    spec before = slides
    slides[lane] = slide
    proof if @is_true() {
      slide_is_added(hunt, before, slides, lane, best_x, best_offset, offset, first, best_x - 1)
    }

    if slide.has_fit() { (best_x, best_offset) = (slide.tried, offset) }
  }

  prove every tighter: Int {
    if @is_true() and is_limit(hunt, slides, tighter) and best_x > last {
      Hunt { ..hunt, last: tighter }.outcome() == found(hunt.piece, none, trials_of(slides))
    }
  }

  if best_x > last { return none }
  var center = best_offset
  for nudge in 0..nudges {
    invariant slides.size == (old slides).size
      and best_x <= last
      and 0 <= best_offset <= room
      and first <= last
    invariant if @is_true() { are_made(hunt, slides) and slides[0].tried >= first }
    invariant every tighter: Int {
      if @is_true() and is_limit(hunt, slides, tighter) {
        Hunt { ..hunt, last: tighter }.after_nudges(nudge)
            == best_of(hunt, slides, best_x, best_offset)
          and (nudge % 2 == 0
            or Hunt { ..hunt, last: tighter }.after_nudges(nudge - 1).offset == center)
      }
    }

    step = (lane_spacing / 2) >> (nudge / 2)
    is_back = nudge % 2 == 0
    if is_back { center = best_offset }
    offset = if is_back { center - step } else { center + step }
    (start, limit) = (max(best_x - 4 * step - 16, 0), best_x - Int(not is_back))
    if offset < 0 or offset > room or start > limit { continue }
    y = if from_bottom { room - offset } else { offset }
    i = slides.size - nudges + nudge
    slide = @slide(i, i32(start), i32(y), i32(limit))
    spec before = slides
    slides[i] = slide
    proof if @is_true() {
      slide_is_added(hunt, before, slides, i, best_x, best_offset, offset, start, limit)
    }

    if slide.has_fit() { (best_x, best_offset) = (slide.tried, offset) }
  }

  Pixel { x: best_x, y: if from_bottom { room - best_offset } else { best_offset } }
}

inline fn Slider.slide(self, i: Size, start: Place, y: Place, last: Place) -> Slide {
  proved require start <= last
  claim result.is_for(start, y, last)
  claim if @is_true() and y <= max_rows { result.is_models(@cloth.table(), @piece.picture) }

  @first_hint.recall(i, @piece, start, y, last)
    else @second_hint.recall(i, @piece, start, y, last)
    else @cloth.slide(@piece, start, y, last)
}
