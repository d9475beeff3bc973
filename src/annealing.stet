// The rules of the search for a good order in which to lay the pieces, by simulated annealing.
//
// Most changes leave a layout's length alone, so length is a poor guide. The search sets a goal
// that's a little shorter than its best layout, and works on the area that hangs over that goal.
import random
import ./job { Job }
import ./layout { Choice, Step }

// These were tuned on examples/shirt-dress.txt. The first two are in pixels along the cloth.
pub const goal_lead = 40
const first_temperature = 12.0
const nearby_places = 3

// An attempt is charged at least this many trials, since it also has to lift and lay pieces.
pub const least_trials_an_attempt = 200

// The seed is fixed, so that the same job always gets the same plan.
pub fn dice() -> random.Rng { random.new(1) }

// No plan can be shorter than this.
pub fn longest_piece(job: Job) -> Int {
  job.shapes.map(shape => shape.upright.silhouette.columns).max() else 0
}

pub fn length(job: Job, steps: [Step]) -> Int { steps.map(step => step.end(job)).max() else 0 }

pub fn overhang(job: Job, steps: [Step], goal: Int) -> Int {
  steps.sum(step => step.overhang(job, goal))
}

// How much worse an attempt may be and still be kept. Drawing this first lets a bad one stop early.
pub fn tolerance(edit rng: random.Rng, spent: Int, trials: Int, rows: Size) -> Int {
  temperature = first_temperature * (1.0 - F64(spent) / F64(trials))
  area = -(1.0 - rng.float()).ln() * temperature * F64(rows)
  area.to_int() else panic("the logarithm is of a number above 0")
}

// The choices behind these steps, with a small change or two.
pub fn varied(edit rng: random.Rng, steps: [Step], has_nap: Bool) -> List<Choice> {
  var choices = steps.map(step => step.choice)
  loop {
    i = rng.below(choices.size)
    j = if rng.chance(0.5) {
      rng.below(choices.size)
    } else {
      rng.between(max(i - nearby_places, 0), min(i + nearby_places, choices.size - 1))
    }

    match rng.below(if has_nap { 3 } else { 4 }) {
      0 => choices.swap(i, j)
      1 => {
        moved = choices.remove(i)
        choices.insert(j, moved)
      }
      2 => choices[i].from_bottom = not choices[i].from_bottom
      else => choices[i].is_turned = not choices[i].is_turned
    }

    if rng.chance(0.8) { return choices }
  }
}

pub fn largest_first(job: Job) -> List<Choice> {
  var choices = List<Choice>()
  for i, shape in job.shapes { choices.grow_by(shape.count, Choice { shape: i }) }
  choices.sort_by(choice => {
    picture = job.shapes[choice.shape].upright.silhouette
    -picture.columns * picture.rows
  })

  choices
}
