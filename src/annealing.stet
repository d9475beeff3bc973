// The rules of the search for a good order in which to lay the pieces, by simulated annealing.
//
// Most changes leave a layout's length alone, so length is a poor guide. The search sets a goal
// that's a little shorter than its best layout, and works on the area that hangs over that goal.
import random
import ./job { Job }
import ./layout { Choice, Step }
import ./search_model { order_of }

// These were tuned on examples/shirt-dress.txt. The first two are in pixels along the cloth.
pub const goal_lead = 40
const first_temperature = 12.0
const nearby_places = 3

// An attempt is charged at least this many trials, since it also has to lift and lay pieces.
// A half takes as long to lay as any piece but needs hardly any trials, so many halves cost more.
pub fn least_charge(job: Job) -> Int {
  max(least_trials_an_attempt, least_trials_a_half * job.half_count)
}

const least_trials_an_attempt = 200
const least_trials_a_half = 10

// The seed is fixed, so that the same job always gets the same plan.
pub fn dice() -> random.Rng { random.new(1) }

// No plan can be shorter than this.
pub fn longest_piece(job: Job) -> Int {
  job.shapes.map(shape => shape.upright.silhouette.columns).max() else 0
}

pub fn length(job: Job, steps: [Step]) -> Int {
  claim result == order_of(job, steps).table.length()

  var furthest = 0
  for i, step in steps {
    invariant furthest == order_of(job, steps).table.first(i).length()

    furthest = max(furthest, step.end(job))
  }

  furthest
}

pub fn overhang(job: Job, steps: [Step], goal: Int) -> Int {
  claim result == search_model.overhang(order_of(job, steps).table, goal)

  steps.sum(step => step.overhang(job, goal))
}

// All that's left to chance in one attempt. It can't depend on how earlier attempts turned out, so
// the quick search can roll ahead.
pub data Roll { luck: F64, changes: List<Change>, dice_after: random.Rng }

// The numbers are positions in the order of the pieces.
pub type Change = swap(Int, Int) | move(Int, Int) | other_edge(Int) | turn(Int)

pub fn Roll.new(dice: random.Rng, pieces: Int, has_nap: Bool) -> Roll {
  require pieces > 0

  var rng = copy dice, changes = List<Change>()
  luck = rng.float()
  loop {
    i = rng.below(pieces)
    j = if rng.chance(0.5) {
      rng.below(pieces)
    } else {
      rng.between(max(i - nearby_places, 0), min(i + nearby_places, pieces - 1))
    }

    changes.push(match rng.below(if has_nap { 3 } else { 4 }) {
      0 => :swap(i, j)
      1 => :move(i, j)
      2 => :other_edge(i)
      else => :turn(i)
    })

    if rng.chance(0.8) { return Roll { luck, changes, dice_after: rng } }
  }
}

// How much worse an attempt may be and still be kept. Drawing this first lets a bad one stop early.
pub fn Roll.tolerance(self, spent: Int, trials: Int, rows: Size) -> Int {
  temperature = first_temperature * (1.0 - F64(spent) / F64(trials))
  area = -(1.0 - @luck).ln() * temperature * F64(rows)
  area.to_int() else panic("the logarithm is of a number above 0")
}

// These choices, with a small change or two.
pub fn Roll.vary(self, take choices: List<Choice>) -> List<Choice> {
  claim result.size == (old choices).size

  for change in @changes {
    match change {
      :swap(i, j) => choices.swap(i, j)
      :move(i, j) => {
        moved = choices.remove(i)
        choices.insert(j, moved)
      }
      :other_edge(i) => choices[i].from_bottom = not choices[i].from_bottom
      :turn(i) => choices[i].is_turned = not choices[i].is_turned
    }
  }

  choices
}

pub fn choices_of(steps: [Step]) -> List<Choice> { steps.map(step => step.choice) }

pub fn largest_first(job: Job) -> List<Choice> {
  var choices = List<Choice>()
  for i, shape in job.shapes { choices.grow_by(shape.cut.count, Choice { shape: i }) }
  choices.sort_by(choice => {
    picture = job.shapes[choice.shape].upright.silhouette
    -picture.columns * picture.rows
  })

  choices
}
