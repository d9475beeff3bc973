// The search for a job that has a Kit. It gives just the steps that `search.plain_search` does.
import ./annealing { goal_lead, least_trials_an_attempt, length, overhang, tolerance, varied }
import ./attempt { Attempt }
import ./kit { Kit }
import ./layout { Step }
import ./trail { Trail }
import ./boxes { max_place }

pub fn search(kit: Kit, trials: Size) -> List<Step> {
  job = kit.job
  var first = Attempt(kit, Trail(), annealing.largest_first(job), goal: max_place, allowed: 0)
  if not first.run(kit, Trail()) { panic("there's room at the end") }

  var rng = annealing.dice(), current = copy first.trail, best = copy first.trail.steps
  var spent = first.trials
  longest_piece = annealing.longest_piece(job)
  while spent < trials and length(job, best) > longest_piece {
    goal = length(job, best) - goal_lead
    allowed =
      overhang(job, current.steps, goal) + tolerance(edit rng, spent, trials, job.fabric.rows)
    var next =
      Attempt(kit, current, varied(edit rng, current.steps, job.fabric.has_nap), goal, allowed)
    if next.run(kit, current) {
      current = copy next.trail
      if length(job, current.steps) < length(job, best) { best = copy current.steps }
    }

    spent += max(next.trials, least_trials_an_attempt)
  }

  best
}
