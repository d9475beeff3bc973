import sim
import ./annealing { Roll, choices_of, largest_first, length }
import ./layout { Layout }
import ./samples { any_job }

fn made(
  kit: Kit,
  base: Trail,
  earlier: Trail,
  choices: [Choice],
  goal: Int,
  allowed: Int,
) -> Attempt {
  var attempt = Attempt(kit, base, choices, goal, allowed)
  while attempt.outcome is :unfinished { attempt.advance(kit, 1 + Sim.below(5), earlier, base) }
  attempt
}

test "an attempt lays what a Layout does, in as many trials, whatever it recalls" (size: u8) {
  job = any_job(pieces: 1 + Int(size) % 6)
  kit = Kit.of(job) else panic("the job is small")
  var base = copy made(kit, Trail(), Trail(), largest_first(job), max_place, 0).trail
  var earlier = Trail(), dice = annealing.dice(), layout = Layout(job)
  for _ in 0..8 {
    roll = Roll(dice, base.steps.size, job.fabric.has_nap)
    dice = roll.dice_after
    choices = roll.vary(choices_of(base.steps))
    goal = length(job, base.steps) - Sim.below(40)
    allowed = annealing.overhang(job, base.steps, goal) + Sim.below(2000)
    attempt = made(kit, base, earlier, choices, goal, allowed)

    layout.restore(job, Attempt(kit, base, choices, goal, allowed).trail.steps)
    before = layout.trials()
    for choice in choices[layout.steps.size..] {
      spare = allowed - annealing.overhang(job, layout.steps, goal)
      if not layout.lay(job, choice, end: goal + spare / choice.silhouette(job).rows) { break }
    }

    expect attempt.trail.steps == layout.steps and attempt.trials == layout.trials() - before
    expect (attempt.outcome is :kept) == (layout.steps.size == choices.size)

    tight = made(kit, base, Trail(), choices, goal, allowed - attempt.slack)
    expect tight.trail.steps == attempt.trail.steps and tight.trials == attempt.trials

    if attempt.outcome is :kept { base = copy attempt.trail } else { earlier = copy attempt.trail }
  }
}
