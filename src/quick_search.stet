// The search for a job that has a Kit. It gives just the steps that `search.plain_search` does, on
// any number of cores.
//
// Each attempt starts from the last layout that was kept, and most are dropped. So other cores work
// on the next few attempts, guessing that the unfinished ones before them will be dropped. An
// attempt only counts once all before it have, and if its guess was wrong, it's made again.
part proofs/quick_search

import parallel
import random
import ./annealing { Roll, least_charge }
import ./attempt { Attempt }
import ./boxes { max_pieces, max_place }
import ./kit { Kit, pieces_are_short }
import ./layout { Choice, Step }
import ./search_model { Order, State, dice_at, order_of, roll_at }
import ./stencil { max_columns }
import ./task { Base, Task, Work }
import ./trail { Trail }

// Guesses that go further ahead than this are seldom right.
const most_cores = 6
const most_turns = 24

pub fn search(kit: Kit, trials: Size, cores: Int) -> List<Step> {
  require cores > 0
  claim if cores == 1 {
    order_of(kit.job, result) == search_model.outcome(kit.job, trials)
  }

  start = Agenda(kit, trials)

  // If a whole layout takes only a few trials, handing attempts around costs more than making them.
  is_slight = start.spent < least_charge(kit.job)
  if cores == 1 or is_slight or start.is_done() {
    return start.work_in_order(kit, trials, picks: [])
  }

  // The prover can't see into this call, so `work_in_order` stands for it.
  end = parallel.work_through(
    start,
    at_once: min(cores, most_cores),
    next: (edit agenda) => agenda.next(kit),
    run: (take task) => task.run(kit, trials),
    finish: (edit agenda, take work) => agenda.finish(kit, work),
  )

  end.into_best()
}

// Does on one core what any number might, in any order. Each pick is the position of the running
// task that finishes next, or if there's no such task, another is started. After those, each is 0.
fn Agenda.work_in_order(take self, kit: Kit, trials: Size, picks: [Size]) -> List<Step> {
  proved require @is_of(kit, trials)
  claim order_of(kit.job, result) == search_model.outcome(kit.job, trials)

  var running = List<Task>(), picked = 0
  loop {
    invariant @is_of(kit, trials) and every task in running { @is_waiting_for(task, kit) }
    invariant every j in 0..running.size, i in 0..j { running[i].id != running[j].id }

    pick = picks.get(picked) else 0
    picked += 1
    if pick < running.size {
      task = running.swap_remove(pick)
      @finish(kit, task.run(kit, trials))
    } else if @next(kit) is some(task) {
      running.push(task)
    } else if running.is_empty() {
      return @into_best()
    }
  }
}

// An attempt that hasn't been counted yet. While it's running, its task has its work.
data Turn { roll: Roll, is_running: Bool = false, work: Work? = none }

type Agenda {
  trials: Size,
  longest_piece: Int,

  // What the attempts that have been counted come to.
  counted: Int = 0,
  spent: Int,
  current: Frozen<Base>,
  best: List<Step>,

  // The attempts after those, and the dice for the one after them.
  turns: Deque<Turn> = Deque.of([]),
  dice: random.Rng,
  last_id: Int = 0,

  // New turns take over the work of counted ones, to use its memory again.
  leftovers: List<Work> = [],

  // Every layout that has been a base, or could have been, by its id.
  bases: ProofOnly<SpecMap<Int, Base>>,
}

fn Agenda.new(kit: Kit, trials: Size) -> Agenda {
  claim result.is_of(kit, trials)

  var first = Attempt(kit, Trail(), annealing.largest_first(kit.job), goal: max_place, allowed: 0)
  first.advance(kit, max_pieces, Trail(), Trail())
  if first.outcome is not :kept { panic("there's room at the end") }
  proof first_layout_is_models(kit, Order {}, annealing.largest_first(kit.job))
  prove first.forecast(kit, 0)
    == Order {}.lay_rest(kit.job, annealing.largest_first(kit.job), max_place, 0)
  (spent, best) = (first.trials, copy first.trail.steps)
  base = Base(kit, id: 0, first.into_trail(), shortest_before: max_place)
  Agenda {
    trials,
    longest_piece: annealing.longest_piece(kit.job),
    spent,
    best,
    bases: proof_only(SpecMap<Int, Base>().with_entry(0, base)),
    current: Frozen.of(base),
    dice: annealing.dice(),
  }
}

fn Agenda.is_done(self) -> Bool { @spent >= @trials or @current.shortest <= @longest_piece }

fn Agenda.into_best(take self) -> List<Step> {
  claim (old self).is_done() and result == old @best

  if not @is_done() { panic("the search stopped early") }
  @best
}

// Takes the first turn that has something left to do, on the best guess that there is now.
fn Agenda.next(edit self, kit: Kit) -> Task? {
  spec is_true = (old self).is_of(kit, old @trials)
  claim @has_same_bases(old self) and @last_id >= old @last_id
  claim if is_true { @is_of(kit, @trials) }
  claim if is_true and result is some(task) {
    @is_waiting_for(task, kit) and task.id > old @last_id
  }

  if @is_done() { return none }
  var base = copy @current, i = 0
  for turn in @turns {
    invariant if is_true { @knows(base, kit) }

    if turn.work is some(work) and work.has_ended_on(base) {
      if work.kept is some(kept) { base = copy kept }
    } else if not turn.is_running {
      break
    }

    i += 1
  }

  if i == most_turns { return none }
  if i == @turns.size { @add_turn(kit) }
  edit turn = @turns[i]
  turn.is_running = true
  @last_id += 1
  spent = min(@spent + i * least_charge(kit.job), @trials)
  Task { id: @last_id, number: @counted + i, roll: turn.roll, base, spent, work: turn.work.take() }
}

fn Agenda.add_turn(edit self, kit: Kit) {
  claim @has_same_bases(old self)
    and @last_id == old @last_id
    and @turns.size == (old @turns).size + 1
  claim if (old self).is_of(kit, @trials) { @is_of(kit, @trials) }

  roll = Roll(@dice, @best.size, kit.job.fabric.has_nap)
  @dice = roll.dice_after
  @turns.push_back(Turn { roll, work: @leftovers.pop() })
}

fn Agenda.finish(edit self, kit: Kit, take work: Work) {
  spec is_true = (old self).is_of(kit, old @trials) and (old self).expects(old work, kit)
  spec bases = if (old work).kept is some(kept) {
    (old @bases).with_entry(kept.id, kept)
  } else {
    old @bases
  }

  claim @trials == old @trials and @last_id == old @last_id and @bases == bases
  claim if is_true { @is_of(kit, @trials) and @best.size == (old @best).size }

  @bases = proof_only(bases)
  edit turn = @turns[work.number - @counted]
  (turn.is_running, turn.work) = (false, work)
  while not @is_done() {
    invariant if is_true { @is_of(kit, @trials) and @best.size == (old @best).size }

    if not @count_first(kit) { break }
  }
}

// Counts the first turn, if it has ended and its guess was right.
fn Agenda.count_first(edit self, kit: Kit) -> Bool {
  spec is_true = (old self).is_of(kit, old @trials) and not (old self).is_done()
  claim @trials == old @trials and @last_id == old @last_id and @bases == old @bases
  claim if is_true { @is_of(kit, @trials) and @best.size == (old @best).size }

  edit turn = @turns.first() else return false
  edit work = turn.work else return false
  if not work.has_ended_on(@current) { return false }

  excess = work.tolerance - turn.roll.tolerance(@spent, @trials, kit.job.fabric.rows)
  proof if is_true and 0 <= excess <= work.attempt.slack {
    attempt_counts(old self, work, kit, turn.roll, excess)
  }

  work.base_id = none
  if excess < 0 or excess > work.attempt.slack { return false }

  @spent += max(work.attempt.trials, least_charge(kit.job))
  if work.kept.take() is some(kept) {
    if kept.shortest < @current.shortest { @best = kept.trail.steps }
    @current = kept
  }

  if turn.work.take() is some(leftover) { @leftovers.push(leftover) }
  @turns.pop_front()
  @counted += 1
  true
}
