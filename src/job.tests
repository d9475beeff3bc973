import ./pattern

const wedges = """
  units mm
  allowance 0
  piece Wedge
    cut 3 pairs
    grain 0,0 1,0
    line 0,0 30,0 0,20
  """

fn corners(pose: Pose) -> List<(Int, Int)> {
  pose.outline.corners.map(corner => (corner.x / pixel, corner.y / pixel))
}

test "a pair is a shape and its mirror image, and each can be turned end for end" {
  job = Job(pattern.parse(wedges), Fabric { rows: 20, has_nap: false })
  expect job.shapes.map(shape => (shape.is_mirrored, shape.count)) == [(false, 3), (true, 3)]
  expect corners(job.shapes[0].pose(false)) == [(0, 0), (30, 0), (0, 20)]
  expect corners(job.shapes[0].pose(true)) == [(30, 20), (0, 20), (30, 0)]
  expect corners(job.shapes[1].pose(false)) == [(0, 20), (30, 20), (0, 0)]
  expect corners(job.shapes[1].pose(true)) == [(30, 0), (0, 0), (30, 20)]
}

test "a piece that would only fit across the grain is refused" {
  pieces = pattern.parse(wedges.replace("0,0 1,0", "0,0 0,1"))
  expect Job(pieces, Fabric { rows: 29, has_nap: false }) fails TooWide { name: "Wedge", rows: 30 }
}

test "with a nap, no shape has a turned pose" {
  job = Job(pattern.parse(wedges), Fabric { rows: 20, has_nap: true })
  expect job.shapes.all(shape => shape.turned is none)
}
