// Searches for a good order in which to lay the pieces, by simulated annealing.
//
// Most changes leave a layout's length alone, so length is a poor guide. The search sets a goal
// that's a little shorter than its best layout, and works on the area that hangs over that goal.
import random
import ./job { Job }
import ./layout { Choice, Layout, Step }
import ./plan { Plan }

// These were tuned on examples/shirt-dress.txt. The first two are in pixels along the cloth.
const goal_lead = 40
const first_temperature = 12.0
const nearby_places = 3

// An attempt is charged at least this many trials, since it also has to lift and lay pieces.
const least_trials_an_attempt = 200

// Stops after about this many trial placements, but always finishes its first layout.
pub fn arrange(take job: Job, trials: Size) -> Plan {
  require not job.shapes.is_empty()

  placements = search(job, trials).map(step => step.placement())
  Plan(job, placements) catch fault { panic("the search broke a rule: {fault}") }
}

fn search(job: Job, trials: Size) -> List<Step> {
  var layout = Layout(job)
  for choice in largest_first(job) {
    if not layout.lay(job, choice, end: Int.max_value()) { panic("there's room at the end") }
  }

  // The seed is fixed, so that the same job always gets the same plan.
  var rng = random.new(1), current = copy layout.steps, best = copy layout.steps
  var spent = layout.trials()
  longest_piece = job.shapes.map(shape => shape.upright.silhouette.columns).max() else 0
  while spent < trials and length(job, best) > longest_piece {
    goal = length(job, best) - goal_lead
    temperature = first_temperature * (1.0 - F64(spent) / F64(trials))
    allowed = overhang(job, current, goal) + tolerance(edit rng, temperature, job.fabric.rows)
    choices = varied(edit rng, current, job.fabric.has_nap)
    before = layout.trials()
    if attempt(edit layout, job, current, choices, goal, allowed) {
      current = copy layout.steps
      if length(job, current) < length(job, best) { best = copy current }
    }

    spent += max(layout.trials() - before, least_trials_an_attempt)
  }

  best
}

fn length(job: Job, steps: [Step]) -> Int { steps.map(step => step.end(job)).max() else 0 }

fn overhang(job: Job, steps: [Step], goal: Int) -> Int {
  steps.sum(step => step.overhang(job, goal))
}

// How much worse an attempt may be and still be kept. Drawing this first lets a bad one stop early.
fn tolerance(edit rng: random.Rng, temperature: F64, rows: Size) -> Int {
  area = -(1.0 - rng.float()).ln() * temperature * F64(rows)
  area.to_int() else panic("the logarithm is of a number above 0")
}

// Lays out `choices`, and returns false as soon as more than `allowed` would hang over the goal.
fn attempt(
  edit layout: Layout,
  job: Job,
  current: [Step],
  choices: [Choice],
  goal: Int,
  allowed: Int,
) -> Bool {
  var same = 0
  while same < choices.size and choices[same] == current[same].choice { same += 1 }
  layout.restore(job, current[..same])

  var spare = allowed - overhang(job, layout.steps, goal)
  for choice in choices[same..] {
    if not layout.lay(job, choice, end: goal + spare / choice.silhouette(job).rows) { return false }
    spare -= layout.steps[layout.steps.size - 1].overhang(job, goal)
  }

  true
}

// The choices behind these steps, with a small change or two.
fn varied(edit rng: random.Rng, steps: [Step], has_nap: Bool) -> List<Choice> {
  var choices = steps.map(step => step.choice)
  loop {
    i = rng.below(choices.size)
    j = if rng.chance(0.5) {
      rng.below(choices.size)
    } else {
      rng.between(max(i - nearby_places, 0), min(i + nearby_places, choices.size - 1))
    }

    match rng.below(if has_nap { 3 } else { 4 }) {
      0 => choices.swap(i, j)
      1 => {
        moved = choices.remove(i)
        choices.insert(j, moved)
      }
      2 => choices[i].from_bottom = not choices[i].from_bottom
      else => choices[i].is_turned = not choices[i].is_turned
    }

    if rng.chance(0.8) { return choices }
  }
}

fn largest_first(job: Job) -> List<Choice> {
  var choices = List<Choice>()
  for i, shape in job.shapes { choices.grow_by(shape.count, Choice { shape: i }) }
  choices.sort_by(choice => {
    picture = job.shapes[choice.shape].upright.silhouette
    -picture.columns * picture.rows
  })

  choices
}
