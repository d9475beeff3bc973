// Lays pieces on the cloth one after another. Two orders that begin alike share that part's work.
import ./bitmap { Bitmap, Pixel }
import ./cloth { Cloth }
import ./job { Job }
import ./plan { Placement }
import ./search_model { order_of }
import ./slide_model
import ./spot_model

// The next piece to lay, which way up, and which edge of the cloth it should keep to.
pub data Choice { shape: Size, is_turned: Bool = false, from_bottom: Bool = false }

// A choice, and where it led.
pub data Step { choice: Choice, at: Pixel }

pub fn Step.placement(self) -> Placement {
  Placement { shape: @choice.shape, is_turned: @choice.is_turned, at: @at }
}

pub fn Choice.is_same_pose(self, other: Choice) -> Bool {
  @shape == other.shape and @is_turned == other.is_turned
}

pub fn Choice.silhouette(self, job: Job) -> read Bitmap {
  job.shapes[@shape].pose(@is_turned).silhouette
}

// How many rows the piece can move across the cloth. A half has to stay on the fold, at row 0.
pub fn Choice.room(self, job: Job) -> Int {
  claim result == search_model.room_of(job, self)

  pose = job.shapes[@shape].pose(@is_turned)
  if pose.is_on_fold { 0 } else { job.fabric.rows - pose.silhouette.rows }
}

pub fn Step.end(self, job: Job) -> Int { @at.x + @choice.silhouette(job).columns }

// The area of the piece's box that's beyond column `goal`.
pub fn Step.overhang(self, job: Job, goal: Int) -> Int {
  max(@end(job) - goal, 0) * @choice.silhouette(job).rows
}

pub type Layout { cloth: Cloth, pub readonly steps: List<Step> = [] }

// Whether the cloth has just the pieces of these steps on it, and no two of them overlap.
pub spec fn Layout.is_of(self, job: Job) -> Bool {
  table = order_of(job, @steps).table
  @cloth.rows() == job.fabric.rows and @cloth.shows(table) and table.are_apart()
}

pub fn Layout.new(job: Job) -> Layout {
  claim result.is_of(job) and result.steps.is_empty() and result.trials() == 0

  Layout { cloth: Cloth(job.fabric.rows) }
}

pub fn Layout.trials(self) -> Int { @cloth.trials }

// Leaves just these steps on the cloth. They have to be the start of an earlier layout.
pub fn Layout.restore(edit self, job: Job, steps: [Step]) {
  proved require @is_of(job), order_of(job, steps).table.are_apart()
  claim @is_of(job) and @steps == steps and @trials() == (old self).trials()

  var same = 0
  while same < min(steps.size, @steps.size) and steps[same] == @steps[same] { same += 1 }

  while @steps.size > same {
    invariant @steps.size >= same and @steps[..same] == steps[..same]

    @pop(job)
  }

  for i in same..steps.size {
    invariant @is_of(job) and @steps == steps[..i] and @trials() == (old self).trials()

    proof search_model.start_is_apart(job, steps, i + 1)
    @push(job, steps[i])
  }
}

fn Layout.push(edit self, job: Job, step: Step) {
  proved require @is_of(job), order_of(job, @steps + [step]).table.are_apart()
  claim @is_of(job) and @steps == old @steps + [step] and @trials() == (old self).trials()

  proof search_model.order_of_more(job, @steps, step)
  @cloth.toggle(step.choice.silhouette(job), step.at)
  @steps.push(step)
}

fn Layout.pop(edit self, job: Job) {
  proved require @is_of(job), @steps.size > 0
  claim @is_of(job)
    and @steps == (old @steps)[..(old @steps).size - 1]
    and @trials() == (old self).trials()

  proof search_model.start_is_apart(job, @steps, @steps.size - 1)
  step = @steps.pop() else panic("there's a step")
  @cloth.toggle(step.choice.silhouette(job), step.at)
}

// Lays one more piece, unless there's no spot in which it ends by column `end`.
pub fn Layout.lay(edit self, job: Job, choice: Choice, end: Int) -> Bool {
  spec before = order_of(job, old @steps)
  spec found = before.hunt(job, choice, end).outcome()
  proved require @is_of(job)
  claim @is_of(job)
    and @trials() == (old self).trials() + found.trials
    and result == (found.piece is not none)
  claim order_of(job, @steps)
    == if found.piece is some(piece) { before.adding(choice, piece) } else { before }

  piece = choice.silhouette(job)
  first = first_column(@steps, choice)
  proof spot_model.spot_is_free(before.hunt(job, choice, end))
  at = @cloth.find_spot(piece, choice.room(job), choice.from_bottom, first, end - piece.columns)
    else return false
  proof search_model.order_of_more(job, @steps, Step { choice, at })
  @push(job, Step { choice, at })
  true
}

// The cloth has only filled up since this pose was last laid, so it won't fit any sooner now.
pub fn first_column(steps: [Step], choice: Choice) -> Int {
  claim every job: Job { result == order_of(job, steps).first_column(choice) }

  twin = steps.find_last_where(step => step.choice.is_same_pose(choice)) else return 0
  steps[twin].at.x
}

// How many steps there are before the first whose choice has changed.
pub fn unchanged(steps: [Step], choices: [Choice]) -> Size {
  claim result <= min(steps.size, choices.size)
  claim every job: Job {
    result == search_model.same_start(order_of(job, steps).choices, choices)
  }

  var same: Size = 0
  while same < steps.size and choices[same] == steps[same].choice { same += 1 }

  same
}
