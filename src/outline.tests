import sim
import ./geometry { distance, distance_to_edge, winds_around }
import ./samples { Given, polygon }

// De Casteljau's way to find a point of a curve.
fn on_curve(a: Int, b: Int, c: Int, d: Int, t: F64) -> F64 {
  var values = [F64(a), F64(b), F64(c), F64(d)]
  for count in reverse 1..4 {
    for i in 0..count { values[i] += t * (values[i + 1] - values[i]) }
  }

  values[0]
}

test "a curve is within the stated error of its edges" (a: Given, b: Given, c: Given, d: Given) {
  var outline = Outline { corners: [a.point()] }
  outline.add_curve(b.point(), c.point(), d.point())
  expect outline.corners.last() == d.point()
  steps = outline.corners.size - 1
  for step in 0..steps {
    // An S-shaped step is on its chord in the middle, and strays on either side of that.
    for fraction in [0.0, 0.2, 0.5, 0.8] {
      t = (F64(step) + fraction) / F64(steps)
      (x, y) = (on_curve(a.x, b.x, c.x, d.x, t), on_curve(a.y, b.y, c.y, d.y, t))
      gap = distance_to_edge(x, y, outline.corners[step], outline.corners[step + 1])
      expect gap <= F64(outline.error)
    }
  }

  expect outline.error <= 51
}

test "any grain line ends up along x, and the piece keeps its size and its side" (
  tail: Given,
  head: Given,
  other: Given,
) {
  if tail == head { return }
  before = [tail.point(), head.point(), other.point()]
  outline = Outline { corners: before }.on_grain(Line { tail: before[0], head: before[1] })
  after = outline.corners
  slack = 2.0 * F64(outline.error) + 0.001
  length = distance(before[0], before[1])
  expect F64(after[1].x - after[0].x).is_near(length, slack)
  expect F64(after[1].y - after[0].y).is_near(0.0, slack)

  // The third point is as far along the grain line as it was, and as far to the same side.
  (dx, dy, x, y) = (head.x - tail.x, head.y - tail.y, other.x - tail.x, other.y - tail.y)
  expect F64(after[2].x - after[0].x).is_near(F64(dx * x + dy * y) / length, slack)
  expect F64(after[2].y - after[0].y).is_near(F64(dx * y - dy * x) / length, slack)
}

test "mirroring, turning and moving to the origin" {
  outline = polygon([(0, 0), (30, 0), (0, 10)])
  expect outline.mirrored() == polygon([(0, 0), (30, 0), (0, -10)])
  expect outline.turned().at_origin() == polygon([(30, 10), (0, 10), (30, 0)])
  expect Outline { ..outline, allowance: 4, error: 1 }.at_origin().bounds()
    == (Point { x: 0, y: 0 }, Point { x: 40, y: 20 })
}

expect polygon([]).is_flat()
expect polygon([(1, 1), (1, 1), (2, 3), (3, 5)]).is_flat()
expect not polygon([(1, 1), (1, 1), (2, 3), (3, 4)]).is_flat()

// A line that turns a corner and comes back the same way, with or without the same stops.
expect polygon([(0, 0), (10, 0), (10, 10), (10, 0)]).is_flat()
expect polygon([(0, 0), (6, 3), (6, 10), (6, 3), (2, 1)]).is_flat()

// A figure eight, whose halves wind opposite ways, and a triangle with a tail.
expect not polygon([(0, 0), (10, 10), (10, 0), (0, 10)]).is_flat()
expect not polygon([(0, 0), (5, 0), (9, 0), (5, 4), (5, 0)]).is_flat()

test "an outline is flat just if it winds around no point" (count: u8) {
  // On so small a grid, edges often go back over each other.
  for _ in 0..20 {
    outline =
      polygon(List.filled_by(Int(count) % 7, _ => (1000 * Sim.below(3), 1000 * Sim.below(2))))
    var has_inside = false
    for x in 7..2000 by 100 {
      for y in 31..1000 by 100 { has_inside |= winds_around(outline.edges(), Point { x, y }) }
    }

    expect outline.is_flat() == not has_inside
  }
}
