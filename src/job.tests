import sim
import ./pattern

const wedges = """
  units mm
  allowance 0
  piece Wedge
    cut 3 pairs
    grain 0,0 1,0
    line 0,0 30,0 0,20
  """

fn corners(pose: Pose) -> List<(Int, Int)> {
  pose.outline.corners.map(corner => (corner.x / pixel, corner.y / pixel))
}

test "a pair is a shape and its mirror image, and each can be turned end for end" {
  job = Job(pattern.parse(wedges), Fabric { rows: 20, has_nap: false })
  expect job.shapes.map(shape => (shape.cut.is_mirrored, shape.cut.count))
    == [(false, 3), (true, 3)]
  expect corners(job.shapes[0].pose(false)) == [(0, 0), (30, 0), (0, 20)]
  expect corners(job.shapes[0].pose(true)) == [(30, 20), (0, 20), (30, 0)]
  expect corners(job.shapes[1].pose(false)) == [(0, 20), (30, 20), (0, 0)]
  expect corners(job.shapes[1].pose(true)) == [(30, 0), (0, 0), (30, 20)]
}

test "a piece that would only fit across the grain is refused" {
  pieces = pattern.parse(wedges.replace("0,0 1,0", "0,0 0,1"))
  expect Job(pieces, Fabric { rows: 29, has_nap: false }) fails TooWide { name: "Wedge", rows: 30 }
}

test "with a nap, no shape has a turned pose" {
  job = Job(pattern.parse(wedges), Fabric { rows: 20, has_nap: true })
  expect job.shapes.all(shape => shape.turned is none)
}

test "on folded cloth, a pair is cut through both layers, and a lopsided piece from the top one" {
  (cut, layers) = each(("3 pairs", Layers.both_layers), ("3", Layers.top_layer))
  job = Job.folded(pattern.parse(wedges.replace("3 pairs", cut)), Fabric {
    rows: 20,
    has_nap: false,
  })

  expect job.shapes.map(shape => (shape.cut.layers, shape.cut.count)) == [(layers, 3)]
  expect corners(job.shapes[0].pose(false)) == [(0, 0), (30, 0), (0, 20)]
}

test "a symmetrical piece is cut two at a time, and an odd one from the top layer" {
  (cut, expected) = each(
    ("1", "1 top_layer"),
    ("2", "1 both_layers"),
    ("5", "2 both_layers, 1 top_layer"),
    ("10000", "5000 both_layers"),
    ("3 pairs", "3 both_layers"),
  )
  pieces = pattern.parse(wedges.replace("3 pairs", cut).replace("30,0", "30,10"))
  job = Job.folded(pieces, Fabric { rows: 20, has_nap: each(false, true) })
  expect job.shapes.map(shape => "{shape.cut.count} {shape.cut.layers.name}").join(", ") == expected
}

test "a half goes on the fold once for each whole piece, and stays there when it's turned" {
  pieces = pattern.parse(wedges.replace("grain", "fold").replace("allowance 0", "allowance 2"))
  expect folded_rows(pieces[0]) == 22
  job = Job.folded(pieces, Fabric { rows: 22, has_nap: false })
  expect job.shapes.map(shape => (shape.cut.layers, shape.cut.count)) == [(:on_fold, 6)]
    and job.half_count == 6
  expect corners(job.shapes[0].pose(false)) == [(32, 0), (2, 20), (2, 0)]
  expect corners(job.shapes[0].pose(true)) == [(2, 0), (32, 20), (32, 0)]
  expect job.shapes[0].pose(each(false, true)).silhouette.rows == 22
}

test "a curve that stays at one point doesn't make a piece larger" {
  pieces = pattern.parse(wedges + "\ncurve 0,20 0,20 0,20")
  expect Job(pieces, Fabric { rows: 20, has_nap: true }).shapes[0].upright.silhouette.columns == 30
}

// The lines of a seam line, each with the point where it ends. It often touches x = 0 or runs along
// it, and is usually the same on both sides of y = 0.
fn any_seam() -> List<(Text, Text)> {
  side = List.filled_by(2 + Sim.below(4), _ => (sim.one_of([0, 0, 1, 2, 3]), Sim.below(9) - 4))
  corners = side + side.reversed().map(((x, y)) => (x, if Sim.below(20) == 0 { 5 } else { -y }))
  (step, start) = (sim.one_of([4.0, 2.5, 3.217]), Sim.below(corners.size))
  points = (corners[start..] + corners[..start]).map(((x, y)) => "{F64(x) * step},{F64(y) * step}")
  List.filled_by(points.size, i => {
    is_curve = i > 0 and Sim.below(20) == 0
    (if is_curve { "curve 1,2 3,4 {points[i]}\n" } else { "line {points[i]}\n" }, copy points[i])
  })
}

// All that decides where a piece's outlines go on folded cloth and on one layer, and their layers.
fn cutting(text: Str, has_nap: Bool) -> List<(Layers, Int, Bitmap, Bitmap)>? {
  pieces = pattern.parse(text) catch _ { return none }
  fabric = Fabric { rows: 100, has_nap }
  (Job.folded(pieces, fabric).shapes + Job(pieces, fabric).shapes).map(shape => {
    (shape.cut.layers, shape.cut.count, shape.pose(false).silhouette, shape.pose(true).silhouette)
  })
}

test "repeating a point never changes how a piece is cut" (has_nap: Bool) {
  for _ in 0..10 {
    var plain = "units mm\nallowance {Sim.below(2)}\npiece A\ncut 2\n"
    plain += "grain 0,0 {sim.one_of(["1,0", "1,0", "0,1", "2,1"])}\n"
    plain += sim.one_of(["fold 0,0 0,1\n", "fold 0,0 0,1\n", ""])
    var repeating = copy plain
    seam = any_seam()
    for (line, end) in seam {
      plain += line
      repeating += line
      if Sim.below(4) == 0 {
        repeating += sim.one_of(["line {end}\n", "line {end} {end}\n", "curve {end} {end} {end}\n"])
      }
    }

    if Sim.below(2) == 0 { repeating += seam[0].0 }
    trace(repeating)
    expect cutting(repeating, has_nap) == cutting(plain, has_nap)
  }
}
