// The search for a job that has a Kit. It gives just the steps that `search.plain_search` does, on
// any number of cores.
//
// Each attempt starts from the last layout that was kept, and most are dropped. So other cores work
// on the next few attempts, guessing that the unfinished ones before them will be dropped. An
// attempt only counts once all before it have, and if its guess was wrong, it's made again.
import parallel
import random
import ./annealing { Roll, least_trials_an_attempt }
import ./attempt { Attempt }
import ./boxes { max_pieces, max_place }
import ./kit { Kit }
import ./layout { Step }
import ./task { Base, Task, Work }
import ./trail { Trail }

// Guesses that go further ahead than this are seldom right.
const most_cores = 6
const most_turns = 24

pub fn search(kit: Kit, trials: Size, cores: Int) -> List<Step> {
  require cores > 0

  start = Agenda(kit, trials)
  if start.is_done() { return start.best }

  // If a whole layout takes only a few trials, handing attempts around costs more than making them.
  is_slight = start.spent < least_trials_an_attempt
  end = parallel.work_through(
    start,
    at_once: if is_slight { 1 } else { min(cores, most_cores) },
    next: (edit agenda) => agenda.next(kit),
    run: (take task) => task.run(kit, trials),
    finish: (edit agenda, take work) => agenda.finish(kit, work),
  )

  end.best
}

// An attempt that hasn't been counted yet. While it's running, its task has its work.
data Turn { roll: Roll, is_running: Bool = false, work: Work? = none }

type Agenda {
  trials: Size,
  longest_piece: Int,

  // What the attempts that have been counted come to.
  counted: Int = 0,
  spent: Int,
  current: Frozen<Base>,
  best: List<Step>,

  // The attempts after those, and the dice for the one after them.
  turns: Deque<Turn> = Deque.of([]),
  dice: random.Rng,
  last_id: Int = 0,

  // New turns take over the work of counted ones, to use its memory again.
  leftovers: List<Work> = [],
}

fn Agenda.new(kit: Kit, trials: Size) -> Agenda {
  var first = Attempt(kit, Trail(), annealing.largest_first(kit.job), goal: max_place, allowed: 0)
  first.advance(kit, max_pieces, Trail(), Trail())
  if first.outcome is not :kept { panic("there's room at the end") }
  Agenda {
    trials,
    longest_piece: annealing.longest_piece(kit.job),
    spent: first.trials,
    best: first.trail.steps,
    current: Frozen.of(Base(kit, id: 0, first.into_trail(), shortest_before: max_place)),
    dice: annealing.dice(),
  }
}

fn Agenda.is_done(self) -> Bool { @spent >= @trials or @current.shortest <= @longest_piece }

// Takes the first turn that has something left to do, on the best guess that there is now.
fn Agenda.next(edit self, kit: Kit) -> Task? {
  if @is_done() { return none }
  var base = copy @current, i = 0
  for turn in @turns {
    if turn.work is some(work) and work.has_ended_on(base) {
      if work.kept is some(kept) { base = copy kept }
    } else if not turn.is_running {
      break
    }

    i += 1
  }

  if i == most_turns { return none }
  if i == @turns.size { @add_turn(kit) }
  edit turn = @turns[i]
  turn.is_running = true
  @last_id += 1
  spent = min(@spent + i * least_trials_an_attempt, @trials)
  Task { id: @last_id, number: @counted + i, roll: turn.roll, base, spent, work: turn.work.take() }
}

fn Agenda.add_turn(edit self, kit: Kit) {
  roll = Roll(@dice, @best.size, kit.job.fabric.has_nap)
  @dice = roll.dice_after
  @turns.push_back(Turn { roll, work: @leftovers.pop() })
}

fn Agenda.finish(edit self, kit: Kit, take work: Work) {
  edit turn = @turns[work.number - @counted]
  (turn.is_running, turn.work) = (false, work)
  while not @is_done() and @count_first(kit) {}
}

// Counts the first turn, if it has ended and its guess was right.
fn Agenda.count_first(edit self, kit: Kit) -> Bool {
  edit turn = @turns.first() else return false
  edit work = turn.work else return false
  if not work.has_ended_on(@current) { return false }

  excess = work.tolerance - turn.roll.tolerance(@spent, @trials, kit.job.fabric.rows)
  work.base_id = none
  if excess < 0 or excess > work.attempt.slack { return false }

  @spent += max(work.attempt.trials, least_trials_an_attempt)
  if work.kept.take() is some(kept) {
    if kept.shortest < @current.shortest { @best = kept.trail.steps }
    @current = kept
  }

  if turn.work.take() is some(leftover) { @leftovers.push(leftover) }
  @turns.pop_front()
  @counted += 1
  true
}
