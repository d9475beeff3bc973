// The geometry of a piece, in whole micrometers. On the cloth, x runs along the grain.
import ./band
import ./line { Line }
import ./roots { divided_by_root, is_near_quotient }

pub data Point { x: Int, y: Int }

// A curve is replaced by straight edges that stray no more than this from it.
const curve_tolerance = 50

// Rounding a point to whole micrometers moves it by less than this.
pub const rounding_error = 1

// A piece's cloth is all that's inside its seam line, or within `allowance` of it.
pub data Outline {
  // The last corner is joined to the first.
  corners: List<Point> = [],
  allowance: Size = 0,

  // How far the true seam line may be from these edges. A silhouette is made larger by this much.
  error: Size = 0,

  // The edges that lie along a fold, and so are neither cut nor sewn. Each is given by the position
  // of its first corner, in order.
  folds: List<Int> = [],
}

// How far beyond its edges a piece's cloth may go.
pub fn Outline.reach(self) -> Int { @allowance + @error }

// Whether x,y is within `reach` of the edge from a to b.
pub spec fn is_near_edge(a: Point, b: Point, reach: Int, x: Int, y: Int) -> Bool {
  band.is_within(b.x - a.x, b.y - a.y, reach, x - a.x, y - a.y)
}

// Whether the piece may have cloth at x,y: the edges wind around it, or it's within their reach.
pub spec fn Outline.has_cloth(self, x: Int, y: Int) -> Bool {
  winding(@edge_list(), x, y) != 0
    or @edge_list().any(((a, b)) => is_near_edge(a, b, @allowance + @error, x, y))
}

// How many times the edges go around x,y.
pub spec fn winding(edges: [(Point, Point)], x: Int, y: Int) -> Int {
  edges.sum(edge => crossing(edge.0, edge.1, x, y))
}

// It's 1 if the edge from a to b passes to the left of x,y on its way down, -1 if it does so on its
// way up, and otherwise 0.
pub spec fn crossing(a: Point, b: Point, x: Int, y: Int) -> Int {
  side = (x - a.x) * (b.y - a.y) - (y - a.y) * (b.x - a.x)
  if a.y <= y < b.y and side > 0 { 1 } else if b.y <= y < a.y and side < 0 { -1 } else { 0 }
}

pub spec fn Outline.edge_list(self) -> [(Point, Point)] {
  opaque

  claim result.size == @corners.size
  claim every i, edge in result {
    edge.0 == @corners[i] and edge.1 == @corners[if i + 1 == result.size { 0 } else { i + 1 }]
  }

  range_list(0, @corners.size)
    .map(i => (@corners[i], @corners[if i + 1 == @corners.size { 0 } else { i + 1 }]))
}

pub fn Outline.edges(self) -> List<(Point, Point)> {
  claim result == @edge_list()

  List.filled_by(@corners.size, i => (@corners[i], @corners[(i + 1) % @corners.size]))
}

// The same outline, with no edge that goes nowhere.
pub fn Outline.without_repeats(take self) -> Outline {
  require @folds.is_empty()

  @corners.dedup()
  if @corners.last() == @corners.first() { _ = @corners.pop() }
  self
}

// The stretches of the seam line that go from each fold to the next.
pub fn Outline.between_folds(self) -> List<List<Point>> {
  List.filled_by(@folds.size, i => {
    (start, end) = (@folds[i] + 1, @folds[(i + 1) % @folds.size] + 1)
    if start < end { copy @corners[start..end] } else { @corners[start..] + @corners[..end] }
  })
}

// The closed seam lines of a whole piece: one around it, and one around each hole of an opened
// half.
pub fn Outline.rings(self) -> List<List<Point>> {
  if @folds.is_empty() { return [@corners] }

  // The last stretch and the middle one cross the fold, and so are closed already. Each of the
  // others is closed by its mirror image.
  stretches = @between_folds()
  (middle, last) = (stretches.size / 2 - 1, stretches.size - 1)
  List.filled_by(middle, i => stretches[i] + stretches[last - 1 - i])
    + [stretches[middle], stretches[last]]
}

// Adds a cubic Bézier curve, which starts at the last corner.
pub fn Outline.add_curve(edit self, first_handle: Point, second_handle: Point, end: Point) {
  require not @corners.is_empty()

  start = @corners[@corners.size - 1]

  // With n equal steps, a chord is within |B''| / 8n² of its arc, and |B''| is at most 6 * `bend`.
  bend = max(bend_at(start, first_handle, second_handle), bend_at(first_handle, second_handle, end))
  steps = nearest((0.75 * bend / F64(curve_tolerance)).sqrt()) + 1
  for step in 1..=steps {
    t = F64(step) / F64(steps)
    x = bezier(start.x, first_handle.x, second_handle.x, end.x, t)
    y = bezier(start.y, first_handle.y, second_handle.y, end.y, t)
    @corners.push(Point { x, y })
  }

  @error = max(@error, curve_tolerance + rounding_error)
}

fn bend_at(before: Point, at: Point, after: Point) -> F64 {
  F64(before.x - 2 * at.x + after.x).hypot(F64(before.y - 2 * at.y + after.y))
}

fn bezier(a: Int, b: Int, c: Int, d: Int, t: F64) -> Int {
  s = 1.0 - t
  nearest(s * s * s * F64(a) + 3.0 * s * t * (s * F64(b) + t * F64(c)) + t * t * t * F64(d))
}

pub fn nearest(number: F64) -> Int { number.round().to_int() else panic("measures are finite") }

// Whether the edges wind around nothing, because they go back over each stretch as often as
// forward.
pub fn Outline.is_flat(self) -> Bool {
  edges = @edges()

  // This is twice the area, but the two halves of a figure eight can cancel out.
  if edges.sum(((a, b)) => i128(a.x * b.y - a.y * b.x)) != 0 { return false }

  // Along each line through a corner, count the edges that leave it less those that arrive.
  var balances = Map<(Point, Point), Int>()
  for (a, b) in edges {
    if a == b { continue }
    balances.get_or_insert((a, slope(a, b)), 0) += 1
    balances.get_or_insert((b, slope(a, b)), 0) -= 1
  }

  balances.all((_, balance) => balance == 0)
}

pub fn are_in_line(points: [Point]) -> Bool {
  slopes = points.filter(point => point != points[0]).map(point => slope(points[0], point))
  slopes.all(each => each == slopes[0])
}

// The same for any two points of one line, in either order.
fn slope(a: Point, b: Point) -> Point {
  (dx, dy) = (b.x - a.x, b.y - a.y)
  divisor = if (dx, dy) < (0, 0) { -dx.gcd(dy) } else { dx.gcd(dy) }
  Point { x: dx / divisor, y: dy / divisor }
}

// Rotates the outline so that its grain line points along x.
pub fn Outline.on_grain(self, grain: Line<Point>) -> Outline {
  claim result.is_on_grain(self, grain)

  (dx, dy) = (grain.head.x - grain.tail.x, grain.head.y - grain.tail.y)
  corners = @corners.map(corner => rotated(corner, dx, dy))

  // Quarter turns are exact.
  is_exact = dx == 0 or dy == 0
  Outline { ..self, corners, error: if is_exact { @error } else { @error + rounding_error } }
}

// Whether this is `drawn`, turned so that its grain line points along x. Neither of a corner's
// numbers is out by over half of what was added to the error, so that covers both.
pub spec fn Outline.is_on_grain(self, drawn: Outline, grain: Line<Point>) -> Bool {
  (dx, dy) = (grain.head.x - grain.tail.x, grain.head.y - grain.tail.y)
  added = @error - drawn.error
  @allowance == drawn.allowance
    and 0 <= added <= rounding_error
    and @corners.size == drawn.corners.size
    and every i, corner in drawn.corners { is_rotated(@corners[i], corner, dx, dy, added) }
}

// Whether `after` has how far `before` is along the direction dx, dy, and how far to its side, to
// within this many halves of a micrometer.
spec fn is_rotated(after: Point, before: Point, dx: Int, dy: Int, halves: Int) -> Bool {
  is_near_quotient(after.x, halves, before.x * dx + before.y * dy, dx * dx + dy * dy)
    and is_near_quotient(after.y, halves, before.y * dx - before.x * dy, dx * dx + dy * dy)
}

fn rotated(point: Point, dx: Int, dy: Int) -> Point {
  require dx != 0 or dy != 0
  claim is_rotated(result, point, dx, dy, if dx == 0 or dy == 0 { 0 } else { 1 })

  length_squared = dx * dx + dy * dy
  x = divided_by_root(point.x * dx + point.y * dy, length_squared)
  y = divided_by_root(point.y * dx - point.x * dy, length_squared)
  proof if dx == 0 or dy == 0 {
    roots.whole_quotient_is_exact(x, point.x * dx.sign() + point.y * dy.sign(), dx.abs() + dy.abs())
    roots.whole_quotient_is_exact(y, point.y * dx.sign() - point.x * dy.sign(), dx.abs() + dy.abs())
  }

  Point { x, y }
}

// Whether this is `original`, moved but not rotated. It's been reversed along the grain if `along`
// is -1 and not 1, and likewise `across` it.
pub spec fn Outline.is_copy(self, original: Outline, along: Int, across: Int) -> Bool {
  @allowance == original.allowance
    and @error == original.error
    and @corners.size == original.corners.size
    and every i, corner in original.corners {
      @corners[i].x - @corners[0].x == along * (corner.x - original.corners[0].x)
        and @corners[i].y - @corners[0].y == across * (corner.y - original.corners[0].y)
    }
}

// The other piece of a pair. It's reflected in the grain line, so its nap runs the same way.
pub fn Outline.mirrored(self) -> Outline {
  claim result.is_copy(self, along: 1, across: -1)

  Outline { ..self, corners: @corners.map(corner => Point { x: corner.x, y: -corner.y }) }
}

// The same piece, turned end for end.
pub fn Outline.turned(self) -> Outline {
  claim result.is_copy(self, along: -1, across: -1)

  Outline { ..self, corners: @corners.map(corner => Point { x: -corner.x, y: -corner.y }) }
}

// The top left and bottom right of the smallest box that holds all of the piece's cloth.
pub fn Outline.bounds(self) -> (Point, Point) {
  require not @corners.is_empty()
  spec margin = @allowance + @error
  claim every corner in @corners {
    result.0.x + margin <= corner.x <= result.1.x - margin
      and result.0.y + margin <= corner.y <= result.1.y - margin
  }

  var low = @corners[0], high = @corners[0]
  for corner in @corners {
    low = Point { x: min(low.x, corner.x), y: min(low.y, corner.y) }
    high = Point { x: max(high.x, corner.x), y: max(high.y, corner.y) }
  }

  reach = @reach()
  (Point { x: low.x - reach, y: low.y - reach }, Point { x: high.x + reach, y: high.y + reach })
}

// Moves the outline so that its box starts at 0,0.
pub fn Outline.at_origin(self) -> Outline {
  claim result.is_copy(self, along: 1, across: 1)

  (low, _) = @bounds()
  @measured_from(low)
}

// Moves the outline so that `origin` comes to 0,0.
pub fn Outline.measured_from(self, origin: Point) -> Outline {
  claim result.is_measured_from(origin.x, origin.y, self)

  corners = @corners.map(corner => Point { x: corner.x - origin.x, y: corner.y - origin.y })
  Outline { ..self, corners }
}

// Whether each corner is at least its reach above `bottom`.
pub spec fn Outline.ends_by(self, bottom: Int) -> Bool {
  every corner in @corners { corner.y + @allowance + @error <= bottom }
}

pub proof fn cloth_ends_by(outline: Outline, bottom: Int, x: Int, y: Int) {
  require outline.ends_by(bottom), outline.has_cloth(x, y)
  claim y <= bottom

  reach = outline.allowance + outline.error
  if y > bottom {
    prove every (a, b) in outline.edge_list() {
      crossing(a, b, x, y) == 0 and not is_near_edge(a, b, reach, x, y)
    } by {
      if is_near_edge(a, b, reach, x, y) {
        band.is_in_box(b.x - a.x, b.y - a.y, reach, x - a.x, y - a.y)
      }
    }
  }
}

// Moving an outline moves its cloth.
pub proof fn cloth_moves_too(
  moved: Outline,
  left: Int,
  top: Int,
  original: Outline,
  x: Int,
  y: Int,
) {
  require moved.is_measured_from(left, top, original), original.has_cloth(x, y)
  claim moved.has_cloth(x - left, y - top)

  (after, before) = (moved.edge_list(), original.edge_list())
  prove every i, (a, b) in before {
    crossing(after[i].0, after[i].1, x - left, y - top) == crossing(a, b, x, y)
  }

  prove winding(after, x - left, y - top) == winding(before, x, y)
}

pub spec fn Outline.is_measured_from(self, left: Int, top: Int, original: Outline) -> Bool {
  @allowance == original.allowance
    and @error == original.error
    and @corners.size == original.corners.size
    and every i, corner in original.corners {
      @corners[i].x == corner.x - left and @corners[i].y == corner.y - top
    }
}
