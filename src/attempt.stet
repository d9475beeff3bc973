// One attempt to lay all the pieces in a new order, on a Spread. It finds the spots that a Layout
// would, in as many trials.
import ./bitmap { Pixel }
import ./cloth { lane_spacing }
import ./kit { Kit }
import ./layout { Choice, Step }
import ./spread { Place, Spread, max_place }
import ./stencil { Stencil }

pub type Attempt {
  choices: List<Choice>,
  goal: Int,

  // The area that may still hang over the goal.
  spare: Int,
  pub readonly steps: List<Step>,
  pub readonly trials: Int = 0,
}

// It starts with the steps of `base` whose choices are the same. The rest may add `allowed` to the
// area that hangs over the goal, less what those do.
pub fn Attempt.new(
  kit: Kit,
  base: [Step],
  take choices: List<Choice>,
  goal: Int,
  allowed: Int,
) -> Attempt {
  var same = 0
  while same < base.size and choices[same] == base[same].choice { same += 1 }
  spare = allowed - base[..same].sum(step => step.overhang(kit.job, goal))
  Attempt { choices, goal, spare, steps: base[..same] }
}

// Lays the rest of the pieces, and returns false as soon as too much would hang over the goal.
pub fn Attempt.run(edit self, kit: Kit) -> Bool {
  var cloth = Spread()
  for step in @steps {
    cloth.push(kit.stencil(step.choice), i32(step.at.x), i32(step.at.y))
  }

  while @steps.size < @choices.size {
    choice = @choices[@steps.size]
    piece = kit.stencil(choice)
    twin = @steps.last_where(step => {
      step.choice.shape == choice.shape and step.choice.is_turned == choice.is_turned
    })

    last = min(@goal + @spare / piece.rows - piece.columns, max_place)
    room = kit.job.fabric.rows - piece.rows
    at = @find_spot(cloth, piece, room, choice.from_bottom, twin?.at.x else 0, last)
      else return false
    cloth.push(piece, i32(at.x), i32(at.y))
    step = Step { choice, at }
    @spare -= step.overhang(kit.job, @goal)
    @steps.push(step)
  }

  true
}

// The same as `Cloth.find_spot`. The piece leaves `room` rows of the cloth's width.
fn Attempt.find_spot(
  edit self,
  cloth: Spread,
  piece: Stencil,
  room: Int,
  from_bottom: Bool,
  first: Int,
  last: Int,
) -> Pixel? {
  var best_x = last + 1, best_offset = 0
  for lane in 0..=room.ceil_div(lane_spacing) {
    offset = min(lane * lane_spacing, room)
    y = if from_bottom { room - offset } else { offset }
    if @slide(cloth, piece, first, y, best_x - 1) is some(x) { (best_x, best_offset) = (x, offset) }
  }

  if best_x > last { return none }
  var step = lane_spacing / 2
  while step > 0 {
    for offset in [best_offset - step, best_offset + step] {
      if offset < 0 or offset > room { continue }
      y = if from_bottom { room - offset } else { offset }
      limit = if offset < best_offset { best_x } else { best_x - 1 }
      if @slide(cloth, piece, max(best_x - 4 * step - 16, 0), y, limit) is some(x) {
        (best_x, best_offset) = (x, offset)
      }
    }

    step /= 2
  }

  Pixel { x: best_x, y: if from_bottom { room - best_offset } else { best_offset } }
}

inline fn Attempt.slide(
  edit self,
  cloth: Spread,
  piece: Stencil,
  start: Int,
  y: Int,
  last: Int,
) -> Int? {
  if start > last { return none }
  slide = cloth.slide(piece, i32(start), i32(y), i32(last))
  @trials += slide.trials
  if slide.has_fit() { slide.stop } else { none }
}
