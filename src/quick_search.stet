// The search for a job that has a Kit. It gives just the steps that `search.plain_search` does.
import ./annealing { goal_lead, least_trials_an_attempt, length, overhang, tolerance, varied }
import ./attempt { Attempt }
import ./kit { Kit }
import ./layout { Step }
import ./spread { max_place }

pub fn search(kit: Kit, trials: Size) -> List<Step> {
  job = kit.job
  var first = Attempt(kit, [], annealing.largest_first(job), goal: max_place, allowed: 0)
  if not first.run(kit) { panic("there's room at the end") }

  var rng = annealing.dice(), current = copy first.steps, best = copy first.steps
  var spent = first.trials
  longest_piece = annealing.longest_piece(job)
  while spent < trials and length(job, best) > longest_piece {
    goal = length(job, best) - goal_lead
    allowed = overhang(job, current, goal) + tolerance(edit rng, spent, trials, job.fabric.rows)
    var next = Attempt(kit, current, varied(edit rng, current, job.fabric.has_nap), goal, allowed)
    if next.run(kit) {
      current = copy next.steps
      if length(job, current) < length(job, best) { best = copy current }
    }

    spent += max(next.trials, least_trials_an_attempt)
  }

  best
}
