// The part of the quick search that runs on any core: a few pieces of one attempt, on a guess at
// how the attempts before it will turn out.
import ./annealing { Roll, choices_of, goal_lead, length, overhang }
import ./attempt { Attempt }
import ./kit { Kit }
import ./search_model { roll_at }
import ./trail { Trail }

// A core lays this many pieces before it asks whether its guess still holds.
const pieces_a_task = 4

// A layout that attempts can start from. No other has its `id`. `shortest` is the length of the
// best layout up to this one, and `overhang` is this one's area over the goal which that sets.
pub data Base { id: Int, trail: Trail, shortest: Int, overhang: Int }

pub spec fn Base.is_of(self, kit: Kit) -> Bool {
  @trail.is_of(kit)
    and @overhang == search_model.overhang(@trail.order(kit).table, @shortest - goal_lead)
}

pub fn Base.new(kit: Kit, id: Int, take trail: Trail, shortest_before: Int) -> Base {
  claim result.id == id and result.trail == trail and result.is_of(kit) == trail.is_of(kit)
  claim result.shortest == min(trail.order(kit).table.length(), shortest_before)

  shortest = min(length(kit.job, trail.steps), shortest_before)
  Base { id, shortest, overhang: overhang(kit.job, trail.steps, shortest - goal_lead), trail }
}

// What has been done for the attempt with this number.
pub data Work {
  number: Int,

  // The guess. It has no base once it's been counted, or is known to be wrong.
  base_id: Int?,
  base: ProofOnly<Base>,
  tolerance: Int,
  attempt: Attempt,

  // The attempt's layout, if it was kept.
  kept: Frozen<Base>? = none,

  // What was done on the guess before this one.
  earlier: Trail,
}

// Whether its trails are true, and its attempt is the model's for the guess, if it still has one.
pub spec fn Work.is_of(self, kit: Kit) -> Bool {
  @attempt.trail.is_of(kit)
    and @earlier.is_of(kit)
    and (@base_id is none or (@follows_guess(kit) and @has_its_layout(kit)))
}

pub spec fn Work.follows_guess(self, kit: Kit) -> Bool {
  opaque

  claim if result {
    @base_id == @base.id and @attempt.is_of(kit) and @attempt.pieces() == @base.trail.steps.size
  }

  roll = roll_at(@number, @base.trail.steps.size, kit.job.fabric.has_nap) else return false
  @base_id == @base.id
    and @attempt.is_of(kit)
    and @attempt.pieces() == @base.trail.steps.size
    and every excess: Int {
      if @attempt.can_spare(excess) {
        @attempt.forecast(kit, excess)
          == @base.trail.order(kit).rolled(kit.job, roll, @base.shortest, @tolerance - excess)
      }
    }
}

pub spec fn Work.has_its_layout(self, kit: Kit) -> Bool {
  kept = @kept else return @attempt.outcome is not :kept
  @attempt.outcome is :kept
    and kept.is_of(kit)
    and kept.trail.steps == @attempt.trail.steps
    and kept.shortest == min(kept.trail.order(kit).table.length(), @base.shortest)
}

// `spent` is no more than it will be when the attempt's turn comes.
pub data Task { id: Int, number: Int, roll: Roll, base: Frozen<Base>, spent: Int, work: Work? }

pub spec fn Task.is_of(self, kit: Kit) -> Bool {
  opaque

  @base.is_of(kit)
    and identical(some(@roll), roll_at(@number, @base.trail.steps.size, kit.job.fabric.has_nap))
    and if @work is some(work) {
      work.is_of(kit) and (work.base_id != @base.id or work.is_on(@base, @number))
    } else {
      true
    }
}

pub spec fn Work.is_on(self, base: Base, number: Int) -> Bool {
  @base_id == base.id and @base == base and @number == number
}

pub fn Task.run(take self, kit: Kit, trials: Size) -> Work {
  claim if (old self).is_of(kit) {
    result.is_of(kit)
      and result.is_on(old @base, old @number)
      and (result.kept is none or result.kept?.id == old @id)
  }

  var work = match @work.take() {
    some(begun) => if begun.base_id == @base.id {
      begun
    } else {
      Work { attempt, earlier, .. } = take begun
      @begin(kit, trials, earlier: attempt.into_trail(), unused: earlier)
    }
    none => @begin(kit, trials, earlier: Trail(), unused: Trail())
  }

  work.attempt.advance(kit, pieces_a_task, work.earlier, @base.trail)
  if work.attempt.outcome is :kept {
    work.kept = Frozen.of(Base(kit, @id, work.attempt.trail, @base.shortest))
  }

  proof unfold work.follows_guess(kit)
  work
}

fn Task.begin(self, kit: Kit, trials: Size, take earlier: Trail, take unused: Trail) -> Work {
  claim result.is_on(@base, @number)
  claim if @is_of(kit) and earlier.is_of(kit) { result.is_of(kit) }

  prove choices_of(@base.trail.steps) == @base.trail.order(kit).choices
  tolerance = @roll.tolerance(@spent, trials, kit.job.fabric.rows)
  choices = @roll.vary(choices_of(@base.trail.steps))
  attempt = Attempt(
    kit,
    @base.trail,
    choices,
    @base.shortest - goal_lead,
    @base.overhang + tolerance,
    unused,
  )
  Work { number: @number, base_id: @base.id, base: proof_only(@base), tolerance, attempt, earlier }
}

pub fn Work.has_ended_on(self, base: Base) -> Bool {
  @base_id == base.id and @attempt.outcome is not :unfinished
}
