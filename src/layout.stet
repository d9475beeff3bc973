// Lays pieces on the cloth one after another. Two orders that begin alike share that part's work.
import ./bitmap { Bitmap, Pixel }
import ./cloth { Cloth }
import ./job { Job }
import ./plan { Placement }

// The next piece to lay, which way up, and which edge of the cloth it should keep to.
pub data Choice { shape: Size, is_turned: Bool = false, from_bottom: Bool = false }

// A choice, and where it led.
pub data Step { choice: Choice, at: Pixel }

pub fn Step.placement(self) -> Placement {
  Placement { shape: @choice.shape, is_turned: @choice.is_turned, at: @at }
}

pub fn Choice.silhouette(self, job: Job) -> read Bitmap {
  job.shapes[@shape].pose(@is_turned).silhouette
}

pub fn Step.end(self, job: Job) -> Int { @at.x + @choice.silhouette(job).columns }

// The area of the piece's box that's beyond column `goal`.
pub fn Step.overhang(self, job: Job, goal: Int) -> Int {
  max(@end(job) - goal, 0) * @choice.silhouette(job).rows
}

pub type Layout { cloth: Cloth, pub readonly steps: List<Step> = [] }

pub fn Layout.new(job: Job) -> Layout { Layout { cloth: Cloth(job.fabric.rows) } }

pub fn Layout.trials(self) -> Int { @cloth.trials }

// Leaves just these steps on the cloth. They have to be the start of an earlier layout.
pub fn Layout.restore(edit self, job: Job, steps: [Step]) {
  var same = 0
  while same < min(steps.size, @steps.size) and steps[same] == @steps[same] { same += 1 }
  for step in @steps.split_off(same) { @cloth.toggle(step.choice.silhouette(job), step.at) }
  for step in steps[same..] { @push(job, step) }
}

fn Layout.push(edit self, job: Job, step: Step) {
  @cloth.toggle(step.choice.silhouette(job), step.at)
  @steps.push(step)
}

// Lays one more piece, unless there's no spot in which it ends by column `end`.
pub fn Layout.lay(edit self, job: Job, choice: Choice, end: Int) -> Bool {
  // The cloth has only filled up since this pose was last laid, so it won't fit any sooner now.
  twin = @steps.last_where(step => {
    step.choice.shape == choice.shape and step.choice.is_turned == choice.is_turned
  })

  first = twin?.at.x else 0
  piece = choice.silhouette(job)
  at = @cloth.find_spot(piece, choice.from_bottom, first, end - piece.columns) else return false
  @push(job, Step { choice, at })
  true
}
