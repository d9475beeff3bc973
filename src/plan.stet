// A finished plan. The search only proposes placements, and they become a Plan by passing the plain
// checks here, which use none of the vector code.
import ./bitmap { Bitmap, Pixel }
import ./job { Job, Pose }
import ./measure { eighths_of_yard, pixel, tenths_of_meter }
import ./outline { Point }

// `shape` is a position in the job's shapes, and `at` is the top left corner of its silhouette.
pub data Placement { shape: Size, is_turned: Bool, at: Pixel }

// `columns` is the length of cloth that's used.
pub type Plan {
  pub readonly job: Job,
  pub readonly placements: List<Placement>,
  pub readonly columns: Size,
}
  claim every each in @placements { each.shape < @job.shapes.size }

  // Each shape is cut as many times as the job asks.
  claim every i, shape in @job.shapes {
    @placements.count(each => each.shape == i) == shape.cut.count
  }

  // On a cloth with a nap, no piece is turned.
  claim every each in @placements { not (@job.fabric.has_nap and each.is_turned) }

  // A half has its fold on the cloth's, which is the top edge.
  claim every each in @placements { not each.is_off_fold(@job) }

  // No piece has a pixel off the cloth.
  claim every each in @placements {
    every x: Int, y: Int {
      if covers(@job, each, x, y) { 0 <= x < @columns and 0 <= y < @job.fabric.rows }
    }
  }

  // Nor does any silhouette's box stick out.
  claim every each in @placements { is_boxed_in(@job, each, @columns) }

  // The plan is no longer than its pieces make it.
  claim @columns == 0 or any each in @placements { ends_at(@job, each, @columns) }

  // No pixel belongs to two pieces.
  claim every i in 0..@placements.size, j in 0..i {
    are_apart(@job, @placements[i], @placements[j])
  }

spec fn covers(job: Job, placement: Placement, x: Int, y: Int) -> Bool {
  placement.shape < job.shapes.size
    and placement.silhouette(job).has_pixel(x - placement.at.x, y - placement.at.y)
}

spec fn is_boxed_in(job: Job, placement: Placement, columns: Int) -> Bool {
  placement.shape < job.shapes.size
    and 0 <= placement.at.x <= columns - placement.silhouette(job).columns
    and 0 <= placement.at.y <= job.fabric.rows - placement.silhouette(job).rows
}

spec fn ends_at(job: Job, placement: Placement, column: Int) -> Bool {
  placement.shape < job.shapes.size and placement.at.x + placement.silhouette(job).columns == column
}

spec fn are_apart(job: Job, a: Placement, b: Placement) -> Bool {
  every x: Int, y: Int { not (covers(job, a, x, y) and covers(job, b, x, y)) }
}

// A pixel fit is a real fit. These two are about the outlines themselves, allowances included, and
// `ours` and `theirs` are points of them, in micrometers.
pub proof fn pieces_share_no_cloth(plan: Plan, i: Int, j: Int, ours: Point, theirs: Point) {
  require plan.is_in_piece(i, ours), plan.is_in_piece(j, theirs), i != j
  claim plan.on_cloth(i, ours) != plan.on_cloth(j, theirs)
}

pub proof fn pieces_are_on_cloth_to_buy(plan: Plan, i: Int, ours: Point) {
  require plan.is_in_piece(i, ours)
  claim 0 < plan.on_cloth(i, ours).across < plan.job.fabric.rows * pixel
  claim 0 < plan.on_cloth(i, ours).along < tenths_of_meter(plan.columns) * 100_000
  claim plan.on_cloth(i, ours).along < plan.columns * pixel
  claim plan.on_cloth(i, ours).along < eighths_of_yard(plan.columns) * 114_300
}

// Each corner of a half is as far from the cloth's fold as it is from its own.
pub proof fn halves_are_on_fold(plan: Plan, i: Int, corner: Point) {
  require plan.placements.get(i) is some(each) and each.pose(plan.job).is_on_fold
  claim plan.on_cloth(i, corner).across == corner.y
}

// Two pieces may touch along a line between pixels, so this leaves those out. On folded cloth, it's
// about the top layer, and all that's cut from the bottom one is directly beneath a piece there.
pub spec fn Plan.is_in_piece(self, i: Int, point: Point) -> Bool {
  @placements.get(i) is some(each)
    and each.pose(@job).outline.has_cloth(point.x, point.y)
    and (point.y > 0 or not each.pose(@job).is_on_fold)
    and point.x % pixel != 0
    and point.y % pixel != 0
}

pub spec data Position { along: Int, across: Int }

pub spec fn Plan.on_cloth(self, i: Int, point: Point) -> Position {
  require 0 <= i < @placements.size

  at = @placements[i].at
  Position { along: at.x * pixel + point.x, across: at.y * pixel + point.y }
}

fn Placement.pose(self, job: Job) -> read Pose {
  require @shape < job.shapes.size

  job.shapes[@shape].pose(@is_turned)
}

fn Placement.is_off_fold(self, job: Job) -> Bool {
  @shape < job.shapes.size and @pose(job).is_on_fold and @at.y != 0
}

pub fn Placement.silhouette(self, job: Job) -> read Bitmap {
  require @shape < job.shapes.size

  @pose(job).silhouette
}

pub type Fault = wrong_pieces | against_nap | off_fold | off_cloth | overlap

pub fn Plan.new(take job: Job, take placements: List<Placement>) -> Plan {
  claim if succeeds {
    identical(result.job, job) and result.placements == placements
  }

  if placements.any(each => each.shape >= job.shapes.size) { fail Fault.wrong_pieces }
  for i, shape in job.shapes {
    if placements.count(each => each.shape == i) != shape.cut.count { fail Fault.wrong_pieces }
  }

  if job.fabric.has_nap and placements.any(each => each.is_turned) { fail Fault.against_nap }
  if placements.any(each => each.is_off_fold(job)) { fail Fault.off_fold }

  var columns: Size = 0
  for placement in placements {
    (picture, at) = (placement.silhouette(job), placement.at)
    if at.x < 0 or at.y < 0 or at.y > job.fabric.rows - picture.rows { fail Fault.off_cloth }
    columns = max(columns, at.x + picture.columns)
  }

  for i in 0..placements.size {
    for j in 0..i {
      if share_pixel(job, placements[i], placements[j]) { fail Fault.overlap }
    }
  }

  Plan { job, placements, columns }
}

// Looks at each pixel that's in both pieces' boxes, 64 at a time.
fn share_pixel(job: Job, a: Placement, b: Placement) -> Bool {
  require a.shape < job.shapes.size, b.shape < job.shapes.size
  claim if not result { are_apart(job, a, b) }

  (first, second) = (a.silhouette(job), b.silhouette(job))
  (left, right) = (max(a.at.x, b.at.x), min(a.at.x + first.columns, b.at.x + second.columns))
  if left >= right { return false }
  for y in max(a.at.y, b.at.y)..min(a.at.y + first.rows, b.at.y + second.rows) {
    var x = left
    while x < right {
      invariant every column: Int {
        if column < x {
          not (covers(job, a, column, y) and covers(job, b, column, y))
        }
      }

      (ours, theirs) = (first.strip(x - a.at.x, y - a.at.y), second.strip(x - b.at.x, y - b.at.y))
      if ours & theirs != 0 { return true }
      x += 64
    }
  }

  false
}
