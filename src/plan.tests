import sim
import ./job { Fabric }
import ./pattern
import ./samples { any_job }

// Two wedges whose silhouettes are ###, ##. and #.., on a cloth that's 4 pixels wide.
fn wedges(has_nap: Bool) -> Job {
  text = "units mm\nallowance 0\npiece Wedge\ncut 2\ngrain 0,0 1,0\nline 0,0 3,0 0,3"
  Job(pattern.parse(text), Fabric { rows: 4, has_nap })
}

fn upright(x: Int, y: Int) -> Placement {
  Placement { shape: 0, is_turned: false, at: Pixel { x, y } }
}

fn turned(x: Int, y: Int) -> Placement { Placement { ..upright(x, y), is_turned: true } }

expect Plan(wedges(false), [upright(0, 0), turned(0, 1)]).columns == 3
expect Plan(wedges(false), [turned(1, 0), upright(0, 0)]).columns == 4
expect Plan(wedges(true), [upright(0, 0), upright(2, 1)]).columns == 5

expect Plan(wedges(false), [upright(0, 0), turned(0, 0)]) fails :overlap
expect Plan(wedges(false), [upright(0, 0), upright(2, 0)]) fails :overlap
expect Plan(wedges(true), [upright(0, 0), turned(0, 1)]) fails :against_nap
expect Plan(wedges(false), [upright(5, 0), upright(-1, 0)]) fails :off_cloth
expect Plan(wedges(false), [upright(5, 0), upright(0, each(-1, 2))]) fails :off_cloth
expect Plan(wedges(false), [upright(0, 0)]) fails :wrong_pieces
expect Plan(wedges(false), [upright(0, 0), upright(3, 0), upright(6, 0)]) fails :wrong_pieces

expect Plan(wedges(false), [
  upright(0, 0),
  upright(3, 0),
  Placement { ..upright(6, 0), shape: 1 },
]) fails :wrong_pieces

test "a half has to be on the fold, and not over it" {
  text = "units mm\nallowance 0\npiece Wedge\nfold 0,0 1,0\nline 0,0 3,0 0,3"
  job = Job.folded(pattern.parse(text), Fabric { rows: 4, has_nap: false })
  expect Plan(job, [each(upright(2, 0), turned(2, 0))]).columns == 5
  expect Plan(job, [each(upright(2, 1), turned(2, 1), upright(2, -1))]) fails :off_fold
}

test "two pieces overlap just if a pixel-by-pixel check says so" (size: u8) {
  job = any_job(pieces: 1 + Int(size) % 3)
  for _ in 0..10 {
    (a, b) = (anywhere(job), anywhere(job))
    var is_shared = false
    for y in 0..a.silhouette(job).rows {
      for x in 0..a.silhouette(job).columns {
        is_shared |= a.silhouette(job).is_set(x, y)
          and b.silhouette(job).is_set(a.at.x + x - b.at.x, a.at.y + y - b.at.y)
      }
    }

    expect share_pixel(job, a, b) == is_shared
  }
}

fn anywhere(job: Job) -> Placement {
  shape = Sim.below(job.shapes.size)
  picture = job.shapes[shape].upright.silhouette
  at = Pixel { x: Sim.below(picture.columns), y: Sim.below(picture.rows) }
  Placement { shape, is_turned: Sim.below(2) == 1, at }
}
