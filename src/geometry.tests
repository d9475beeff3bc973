// Plain geometry in floats, which tests compare the program's answers with.
import ./outline { Point }

pub fn distance(a: Point, b: Point) -> F64 { F64(a.x - b.x).hypot(F64(a.y - b.y)) }

pub fn distance_to_edge(x: F64, y: F64, a: Point, b: Point) -> F64 {
  (dx, dy, px, py) = (F64(b.x - a.x), F64(b.y - a.y), x - F64(a.x), y - F64(a.y))
  t = if a == b { 0.0 } else { ((px * dx + py * dy) / (dx * dx + dy * dy)).clamp(0.0, 1.0) }
  (px - t * dx).hypot(py - t * dy)
}

fn side(a: Point, b: Point, c: Point) -> Int {
  ((b.x - a.x) * (c.y - a.y) - (b.y - a.y) * (c.x - a.x)).sign()
}

// Whether each edge passes from one side of the other to the opposite side.
pub fn edges_cross(a: Point, b: Point, c: Point, d: Point) -> Bool {
  side(a, b, c) * side(a, b, d) < 0 and side(c, d, a) * side(c, d, b) < 0
}

pub fn distance_between_edges(a: Point, b: Point, c: Point, d: Point) -> F64 {
  if edges_cross(a, b, c, d) { return 0.0 }
  min(min(to_edge(a, c, d), to_edge(b, c, d)), min(to_edge(c, a, b), to_edge(d, a, b)))
}

fn to_edge(point: Point, a: Point, b: Point) -> F64 {
  distance_to_edge(F64(point.x), F64(point.y), a, b)
}

// Adds up the angles that the edges take up, as seen from a point that isn't on one of them.
pub fn winds_around(edges: [(Point, Point)], point: Point) -> Bool {
  var angle = 0.0
  for (a, b) in edges {
    (ax, ay, bx, by) = (a.x - point.x, a.y - point.y, b.x - point.x, b.y - point.y)
    angle += F64(ax * by - ay * bx).atan2(F64(ax * bx + ay * by))
  }

  angle.abs() > 3.0
}
