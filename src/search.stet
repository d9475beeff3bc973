// Searches for a good order in which to lay the pieces, by the rules in annealing.stet.
import ./annealing {
  Roll, choices_of, goal_lead, largest_first, least_trials_an_attempt, length, overhang,
}
import ./kit { Kit }
import ./job { Job }
import ./layout { Choice, Layout, Step }
import ./plan { Plan }
import ./quick_search

// Stops after about this many trial placements, but always finishes its first layout. The plan
// doesn't depend on how many cores there are.
pub fn arrange(take job: Job, trials: Size, cores: Int = 1) -> Plan {
  require not job.shapes.is_empty()
  claim identical(result.job, job)

  placements = search(job, trials, cores).map(step => step.placement())
  Plan(job, placements) catch fault { panic("the search broke a rule: {fault}") }
}

fn search(job: Job, trials: Size, cores: Int) -> List<Step> {
  if Kit.of(job) is some(kit) and kit.is_worthwhile() {
    quick_search.search(kit, trials, cores)
  } else {
    plain_search(job, trials)
  }
}

// This works for a job of any size, on a picture of the whole cloth.
fn plain_search(job: Job, trials: Size) -> List<Step> {
  var layout = Layout(job)
  for choice in largest_first(job) {
    if not layout.lay(job, choice, end: Int.max_value()) { panic("there's room at the end") }
  }

  var dice = annealing.dice(), current = copy layout.steps, best = copy layout.steps
  var spent = layout.trials()
  longest_piece = annealing.longest_piece(job)
  while spent < trials and length(job, best) > longest_piece {
    goal = length(job, best) - goal_lead
    roll = Roll(dice, current.size, job.fabric.has_nap)
    dice = roll.dice_after
    allowed = overhang(job, current, goal) + roll.tolerance(spent, trials, job.fabric.rows)
    choices = roll.vary(choices_of(current))
    before = layout.trials()
    if lay_out(edit layout, job, current, choices, goal, allowed) {
      current = copy layout.steps
      if length(job, current) < length(job, best) { best = copy current }
    }

    spent += max(layout.trials() - before, least_trials_an_attempt)
  }

  best
}

// Lays out `choices`, and returns false as soon as more than `allowed` would hang over the goal.
fn lay_out(
  edit layout: Layout,
  job: Job,
  current: [Step],
  choices: [Choice],
  goal: Int,
  allowed: Int,
) -> Bool {
  var same = 0
  while same < choices.size and choices[same] == current[same].choice { same += 1 }
  layout.restore(job, current[..same])

  var spare = allowed - overhang(job, layout.steps, goal)
  for choice in choices[same..] {
    if not layout.lay(job, choice, end: goal + spare / choice.silhouette(job).rows) { return false }
    spare -= layout.steps[layout.steps.size - 1].overhang(job, goal)
  }

  true
}
