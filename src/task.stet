// The part of the quick search that runs on any core: a few pieces of one attempt, on a guess at
// how the attempts before it will turn out.
import ./annealing { Roll, choices_of, goal_lead, length, overhang }
import ./attempt { Attempt }
import ./kit { Kit }
import ./trail { Trail }

// A core lays this many pieces before it asks whether its guess still holds.
const pieces_a_task = 4

// A layout that attempts can start from. No other has its `id`. `shortest` is the length of the
// best layout up to this one, and `overhang` is this one's area over the goal which that sets.
pub data Base { id: Int, trail: Trail, shortest: Int, overhang: Int }

pub fn Base.new(kit: Kit, id: Int, take trail: Trail, shortest_before: Int) -> Base {
  shortest = min(length(kit.job, trail.steps), shortest_before)
  Base { id, shortest, overhang: overhang(kit.job, trail.steps, shortest - goal_lead), trail }
}

// What has been done for the attempt with this number.
pub data Work {
  number: Int,

  // The guess. It has no base once it's been counted, or is known to be wrong.
  base_id: Int?,
  tolerance: Int,
  attempt: Attempt,

  // The attempt's layout, if it was kept.
  kept: Frozen<Base>? = none,

  // What was done on the guess before this one.
  earlier: Trail,
}

// `spent` is no more than it will be when the attempt's turn comes.
pub data Task { id: Int, number: Int, roll: Roll, base: Frozen<Base>, spent: Int, work: Work? }

pub fn Task.run(take self, kit: Kit, trials: Size) -> Work {
  var work = match @work.take() {
    some(begun) => if begun.base_id == @base.id {
      begun
    } else {
      Work { attempt, earlier, .. } = take begun
      @begin(kit, trials, earlier: attempt.into_trail(), unused: earlier)
    }
    none => @begin(kit, trials, earlier: Trail(), unused: Trail())
  }

  work.attempt.advance(kit, pieces_a_task, work.earlier, @base.trail)
  if work.attempt.outcome is :kept {
    work.kept = Frozen.of(Base(kit, @id, work.attempt.trail, @base.shortest))
  }

  work
}

fn Task.begin(self, kit: Kit, trials: Size, take earlier: Trail, take unused: Trail) -> Work {
  tolerance = @roll.tolerance(@spent, trials, kit.job.fabric.rows)
  choices = @roll.vary(choices_of(@base.trail.steps))
  attempt = Attempt(
    kit,
    @base.trail,
    choices,
    @base.shortest - goal_lead,
    @base.overhang + tolerance,
    unused,
  )
  Work { number: @number, base_id: @base.id, tolerance, attempt, earlier }
}

pub fn Work.has_ended_on(self, base: Base) -> Bool {
  @base_id == base.id and @attempt.outcome is not :unfinished
}
