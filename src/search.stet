// Searches for a good order in which to lay the pieces, by the rules in annealing.stet.
import ./annealing { Roll, choices_of, goal_lead, largest_first, least_charge, length, overhang }
import ./kit { Kit }
import ./job { Job }
import ./layout { Choice, Layout, Step, unchanged }
import ./plan { Plan }
import ./quick_search
import ./search_model { Order, State, Tried, dice_at, order_of }

// Stops after about this many trial placements, but always finishes its first layout. The plan
// doesn't depend on how many cores there are.
pub fn arrange(take job: Job, trials: Size, cores: Int = 1) -> Plan {
  require not job.shapes.is_empty()
  claim identical(result.job, job)

  placements = search(job, trials, cores).map(step => step.placement())
  Plan(job, placements) catch fault { panic("the search broke a rule: {fault}") }
}

fn search(job: Job, trials: Size, cores: Int) -> List<Step> {
  claim if cores == 1 { order_of(job, result) == search_model.outcome(job, trials) }

  if Kit.of(job) is some(kit) and kit.is_worthwhile() {
    quick_search.search(kit, trials, cores)
  } else {
    plain_search(job, trials)
  }
}

// So any search that follows the model, as the quick one does, gives just the plain one's steps.
pub proof fn searches_agree(job: Job, trials: Size, steps: [Step]) {
  require order_of(job, steps) == search_model.outcome(job, trials)
  claim if plain_search(job, trials) returns plain { steps == plain }
}

// This works for a job of any size, on a picture of the whole cloth.
fn plain_search(job: Job, trials: Size) -> List<Step> {
  claim order_of(job, result) == search_model.outcome(job, trials)

  var layout = Layout(job)
  first_choices = largest_first(job)
  spec first = Order {}.lay_rest(job, first_choices, Int.max_value(), 0)
  for i, choice in first_choices {
    invariant layout.is_of(job) and layout.steps.size == i
    invariant first
      == order_of(job, layout.steps)
        .lay_rest(job, first_choices, Int.max_value(), 0)
        .after(layout.trials())

    proof unfold order_of(job, layout.steps).lay_rest(job, first_choices, Int.max_value(), 0)
    if not layout.lay(job, choice, end: Int.max_value()) { panic("there's room at the end") }
  }

  proof unfold order_of(job, layout.steps).lay_rest(job, first_choices, Int.max_value(), 0)
  var dice = annealing.dice(), current = copy layout.steps, best = copy layout.steps
  var spent = layout.trials()
  longest_piece = annealing.longest_piece(job)
  spec var count = 0
  while spent < trials and length(job, best) > longest_piece {
    spec state = State { count, spent, current: order_of(job, current), best: order_of(job, best) }

    invariant layout.is_of(job) and order_of(job, current).table.are_apart()
    invariant count >= 0 and identical(some(dice), dice_at(count, current.size, job.fabric.has_nap))
    invariant state.outcome(job, trials) == search_model.outcome(job, trials)

    proof unfold State {
      count,
      spent,
      current: order_of(job, current),
      best: order_of(job, best),
    }.outcome(job, trials)

    prove choices_of(current) == order_of(job, current).choices
    goal = length(job, best) - goal_lead
    roll = Roll(dice, current.size, job.fabric.has_nap)
    dice = roll.dice_after
    allowed = overhang(job, current, goal) + roll.tolerance(spent, trials, job.fabric.rows)
    choices = roll.vary(choices_of(current))
    before = layout.trials()
    if lay_out(edit layout, job, current, choices, goal, allowed) {
      current = copy layout.steps
      if length(job, current) < length(job, best) { best = copy current }
    }

    spent += max(layout.trials() - before, least_charge(job))
    spec count += 1
  }

  proof unfold State {
    count,
    spent,
    current: order_of(job, current),
    best: order_of(job, best),
  }.outcome(job, trials)

  best
}

// Lays out `choices`, and returns false as soon as more than `allowed` would hang over the goal.
fn lay_out(
  edit layout: Layout,
  job: Job,
  current: [Step],
  choices: [Choice],
  goal: Int,
  allowed: Int,
) -> Bool {
  spec tried = order_of(job, current).attempt(job, choices, goal, allowed)
  proved require layout.is_of(job),
    order_of(job, current).table.are_apart(),
    choices.size == current.size
  claim layout.is_of(job)
    and result == (layout.steps.size == choices.size)
    and layout.steps.size <= choices.size
  claim tried
    == Tried { order: order_of(job, layout.steps), trials: layout.trials() - (old layout).trials() }

  same = unchanged(current, choices)
  proof search_model.order_of_start(job, current, same)
  layout.restore(job, current[..same])

  var spare = allowed - overhang(job, layout.steps, goal)
  for i in same..choices.size {
    invariant layout.is_of(job) and layout.steps.size == i
    invariant tried == order_of(job, layout.steps)
      .lay_rest(job, choices, goal, spare)
      .after(layout.trials() - (old layout).trials())

    choice = choices[i]
    if not layout.lay(job, choice, end: goal + spare / choice.silhouette(job).rows) { return false }
    spare -= layout.steps[i].overhang(job, goal)
  }

  true
}
