// The terms and lemmas that show the quick search follows the model, in whatever order tasks
// finish.
part of quick_search

import ../spot_model

// What the attempts that have been counted come to.
spec fn Agenda.state(self, kit: Kit) -> State {
  State {
    count: @counted,
    spent: @spent,
    current: @current.trail.order(kit),
    best: order_of(kit.job, @best),
  }
}

// Whether the search is on its way to the model's outcome, and all that it holds is true.
spec fn Agenda.is_of(self, kit: Kit, trials: Size) -> Bool {
  @trials == trials
    and @longest_piece == search_model.longest_piece(kit.job)
    and @counted >= 0
    and @state(kit).outcome(kit.job, trials) == search_model.outcome(kit.job, trials)
    and @knows(@current, kit)
    and @current.shortest == @state(kit).best.table.length()
    and identical(some(@dice), dice_at(@counted + @turns.size, @best.size, kit.job.fabric.has_nap))
    and (every i in 0..@turns.size { @has_turn(@turns[i], @counted + i, kit) })
    and (every work in @leftovers { work.is_of(kit) and work.base_id is none })
    and every id: Int { id <= @last_id or not @bases.has(id) }
}

// Whether this is a true layout, and the only one with its id.
spec fn Agenda.knows(self, base: Base, kit: Kit) -> Bool {
  @bases.get(base.id) == base and base.is_of(kit) and base.trail.steps.size == @best.size
}

spec fn Agenda.has_turn(self, turn: Turn, number: Int, kit: Kit) -> Bool {
  if not identical(some(turn.roll), roll_at(number, @best.size, kit.job.fabric.has_nap)) {
    return false
  }

  work = turn.work else return true
  if work.base_id is none { return work.is_of(kit) }
  work.is_of(kit)
    and work.number == number
    and @knows(work.base, kit)
    and if work.kept is some(kept) { @knows(kept, kit) } else { true }
}

spec fn Agenda.has_same_bases(self, before: Agenda) -> Bool {
  @trials == before.trials and @bases == before.bases and @best == before.best
}

spec fn Agenda.is_unused(self, id: Int) -> Bool { id <= @last_id and not @bases.has(id) }

spec fn Agenda.is_waiting_for(self, task: Task, kit: Kit) -> Bool {
  task.is_of(kit) and @knows(task.base, kit) and @is_unused(task.id)
}

spec fn Agenda.expects(self, work: Work, kit: Kit) -> Bool {
  work.is_of(kit)
    and @knows(work.base, kit)
    and if work.kept is some(kept) { @is_unused(kept.id) } else { true }
}

// An attempt whose guess was right is the model's next.
proof fn attempt_counts(agenda: Agenda, work: Work, kit: Kit, roll: Roll, excess: Int) {
  require identical(some(roll), roll_at(agenda.counted, agenda.best.size, kit.job.fabric.has_nap))

  require agenda.is_of(kit, agenda.trials), not agenda.is_done()
  require work.follows_guess(kit),
    work.is_on(agenda.current, agenda.counted),
    work.attempt.outcome is not :unfinished
  require work.tolerance - excess
      == search_model.tolerance_of(roll, agenda.spent, agenda.trials, kit.job.fabric.rows),
    work.attempt.can_spare(excess)

  spec tried = search_model.Tried {
    order: work.attempt.trail.order(kit),
    trials: work.attempt.trials,
  }

  claim agenda.state(kit).counting(kit.job, tried).outcome(kit.job, agenda.trials)
    == search_model.outcome(kit.job, agenda.trials)

  unfold work.follows_guess(kit)
  unfold agenda.state(kit).outcome(kit.job, agenda.trials)
}

// A kit's pieces all fit by `max_place`, so that's as good a goal as none.
proof fn first_layout_is_models(kit: Kit, order: Order, choices: [Choice]) {
  require choices.size <= max_pieces,
    order.table.pieces.size == order.size(),
    order.table.is_compact(max_columns)
  decreases max(choices.size - order.size(), 0)
  claim order.lay_rest(kit.job, choices, max_place, 0)
    == order.lay_rest(kit.job, choices, Int.max_value(), 0)

  unfold order.lay_rest(kit.job, choices, Int.max_value(), 0)
  if choices.get(order.size()) is some(choice) {
    pieces_are_short(kit)
    hunt = order.hunt(kit.job, choice, max_place)
    spot_model.far_limits_are_alike(hunt, Int.max_value() - hunt.piece.columns)
    if hunt.outcome().piece is some(piece) {
      first_layout_is_models(kit, order.adding(choice, piece), choices)
    }
  }
}
