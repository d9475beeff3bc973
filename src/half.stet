// Half of a piece, which its mirror image in a fold makes whole.
import ./line { Line, are_parallel, is_on, side }
import ./outline { Outline, Point, rounding_error }
import ./roots { is_near_quotient }
import ./seam { Stretch, flattened, start_of }

// Whether the stretch at position `i` lies wholly on the fold.
fn is_along(fold: Line<Point>, seam: [Stretch<Point>], i: Int) -> Bool {
  is_on(fold, start_of(seam, i)) and seam[i].all(point => is_on(fold, point))
}

pub fn has_edge_on(fold: Line<Point>, seam: [Stretch<Point>]) -> Bool {
  any i, stretch in seam { start_of(seam, i) != stretch.end and is_along(fold, seam, i) }
}

// Whether there are points or handles on both sides of the fold.
pub fn divides(fold: Line<Point>, seam: [Stretch<Point>]) -> Bool {
  seam.any(stretch => stretch.any(point => side(fold, point) < 0))
    and seam.any(stretch => stretch.any(point => side(fold, point) > 0))
}

// The seam line leaves the fold at its first corner, and comes back to it at its last.
pub type Half { pub readonly fold: Line<Point>, pub readonly outline: Outline }
  where outline.corners.size >= 3,
    is_on(fold, outline.corners[0]),
    is_on(fold, outline.corners[outline.corners.size - 1])

// Returns none unless the seam line both runs along the fold and leaves it. `error` is how far its
// points may be out already.
pub fn Half.of(
  fold: Line<Point>,
  seam: [Stretch<Point>],
  allowance: Size,
  error: Size = 0,
) -> Half? {
  claim if result is some(half) { half.fold == fold and half.outline.allowance == allowance }

  // The corners of a flattened curve are rounded, which could take them off a slanted fold.
  straightened = List.filled_by(seam.size, i => {
    if is_along(fold, seam, i) { Stretch { end: seam[i].end } } else { seam[i] }
  })

  // A point that's repeated where the seam line touches the fold would pass for an edge along it.
  drawn = flattened(straightened).without_repeats()

  // Edges that follow each other along the fold become one.
  edges = drawn.edges()
  is_folded = edges.map(((a, b)) => is_on(fold, a) and is_on(fold, b))
  var corners = List<Point>(), start: Int? = none
  for i, corner in drawn.corners {
    arrives_folded = is_folded[(i - 1).floor_mod(edges.size)]
    if arrives_folded and is_folded[i] { continue }
    if arrives_folded and start is none { start = corners.size }
    corners.push(corner)
  }

  first = try start
  var outline = Outline {
    corners: corners[first..] + corners[..first],
    allowance,
    error: drawn.error + error,
  }

  for i, (a, b) in outline.edges() {
    if is_on(fold, a) and is_on(fold, b) { outline.folds.push(i) }
  }

  Half { fold, outline }
}

// The half as it lies on folded cloth, with its grain line pointing along x, its fold along y = 0
// and the rest of it below. Returns none if it can't lie like that.
pub fn Half.folded(self, grain: Line<Point>) -> Outline? {
  spec dx = grain.head.x - grain.tail.x
  spec dy = grain.head.y - grain.tail.y
  claim (result is not none) == is_parallel(@fold, dx, dy)
  claim if result is some(lying) { @folds_to(lying, dx, dy) }

  // However the corners are rounded, none is over the fold, and none that was on it comes off.
  claim if result is some(lying) {
    every i, corner in @outline.corners {
      lying.corners[i].y >= 0 and (lying.corners[i].y == 0 or not is_on(@fold, corner))
    }
  }

  if not are_parallel(@fold, grain) { return none }

  // A half that comes out above the fold gives way to its mirror image, which is the other half.
  on_grain = @outline.measured_from(@fold.tail).on_grain(grain)
  spec added = on_grain.error - @outline.error
  prove every i, corner in @outline.corners {
    (x, y) = (corner.x - @fold.tail.x, corner.y - @fold.tail.y)
    is_near_quotient(on_grain.corners[i].x, added, x * dx + y * dy, dx * dx + dy * dy)
      and is_near_quotient(
        on_grain.corners[i].y.abs(),
        added,
        (y * dx - x * dy).abs(),
        dx * dx + dy * dy,
      )
      and (on_grain.corners[i].y == 0 or side(@fold, corner) != 0)
  } by {
    aside = (corner.y - @fold.tail.y) * dx - (corner.x - @fold.tail.x) * dy
    roots.quotient_keeps_size(on_grain.corners[i].y, added, aside, dx * dx + dy * dy)
    parallel_lines_agree(@fold, corner, dx, dy)
  }

  Outline { ..on_grain, corners: on_grain.corners.map(at => Point { x: at.x, y: at.y.abs() }) }
}

spec fn is_parallel(fold: Line<Point>, dx: Int, dy: Int) -> Bool {
  (fold.head.x - fold.tail.x) * dy == (fold.head.y - fold.tail.y) * dx
}

proof fn parallel_lines_agree(fold: Line<Point>, point: Point, dx: Int, dy: Int) {
  require is_parallel(fold, dx, dy)

  spec (x, y) = (point.x - fold.tail.x, point.y - fold.tail.y)
  claim if is_parallel(fold, x, y) { y * dx == x * dy }
}

// Whether each corner of `lying` has how far the half's is along the direction dx, dy, and how far
// from the fold. Neither number is out by over half of what was added to the error.
spec fn Half.folds_to(self, lying: Outline, dx: Int, dy: Int) -> Bool {
  (added, square) = (lying.error - @outline.error, dx * dx + dy * dy)
  lying.allowance == @outline.allowance
    and 0 <= added <= rounding_error
    and lying.corners.size == @outline.corners.size
    and every i, corner in @outline.corners {
      (x, y) = (corner.x - @fold.tail.x, corner.y - @fold.tail.y)
      is_near_quotient(lying.corners[i].x, added, x * dx + y * dy, square)
        and is_near_quotient(lying.corners[i].y, added, (y * dx - x * dy).abs(), square)
    }
}

// The whole piece. Its seam line follows the half's, and comes back by the mirror image.
pub fn Half.opened(self) -> Outline {
  claim @opens_to(result)

  corners = @outline.corners
  images = corners.map(corner => image(@fold, corner))
  is_exact = corners.all(corner => has_exact_image(@fold, corner))

  // Any edge on the fold but the last leads to a hole, and the mirror image comes back along it.
  folds = @outline.folds.filter(i => i < corners.size - 1)
  Outline {
    ..@outline,
    folds: folds + folds.reversed().map(i => 2 * corners.size - 3 - i),
    corners: corners + List.filled_by(corners.size - 2, i => images[corners.size - 2 - i]),
    error: if is_exact { @outline.error } else { @outline.error + rounding_error },
  }
}

// Neither of an image's numbers is out by over half of what was added to the error.
spec fn Half.opens_to(self, whole: Outline) -> Bool {
  (given, added) = (@outline.corners, whole.error - @outline.error)
  whole.allowance == @outline.allowance
    and 0 <= added <= rounding_error
    and whole.corners.size == 2 * given.size - 2
    and (every i, corner in given { whole.corners[i] == corner })
    and every i in 1..given.size - 1 {
      is_image(@fold, whole.corners[whole.corners.size - i], given[i], added)
    }
}

// Whether `image` is as far along the fold as `point`, and as far to the other side of it, to
// within this many halves of a micrometer.
spec fn is_image(fold: Line<Point>, image: Point, point: Point, halves: Int) -> Bool {
  (dx, dy) = (fold.head.x - fold.tail.x, fold.head.y - fold.tail.y)
  (x, y) = (point.x - fold.tail.x, point.y - fold.tail.y)
  (along, aside, square) = (x * dx + y * dy, y * dx - x * dy, dx * dx + dy * dy)
  2 * ((image.x - fold.tail.x) * square - (along * dx + aside * dy)).abs() <= halves * square
    and 2 * ((image.y - fold.tail.y) * square - (along * dy - aside * dx)).abs() <= halves * square
}

// How far it is from a point to its mirror image in x and in y, and what both are to be divided by.
fn way_to_image(fold: Line<Point>, point: Point) -> (i128, i128, i128) {
  (dx, dy) = (i128(fold.head.x - fold.tail.x), i128(fold.head.y - fold.tail.y))
  (2 * side(fold, point) * dy, -2 * side(fold, point) * dx, dx * dx + dy * dy)
}

fn has_exact_image(fold: Line<Point>, point: Point) -> Bool {
  (x, y, divisor) = way_to_image(fold, point)
  x % divisor == 0 and y % divisor == 0
}

fn image(fold: Line<Point>, point: Point) -> Point {
  claim is_image(fold, result, point, if has_exact_image(fold, point) { 0 } else { 1 })

  (x, y, divisor) = way_to_image(fold, point)
  Point { x: point.x + nearest_quotient(x, divisor), y: point.y + nearest_quotient(y, divisor) }
}

fn nearest_quotient(n: i128, divisor: i128) -> Int {
  require divisor > 0
  claim 2 * (result * divisor - n).abs() <= divisor
  claim if n % divisor == 0 { result * divisor == n }

  Int((2 * n + n.sign() * divisor) / (2 * divisor))
}
