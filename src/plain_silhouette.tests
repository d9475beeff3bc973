// The plain way to render a silhouette, which the tuned one has to agree with to the pixel.
import ./bitmap { Bitmap }
import ./measure { pixel }
import ./outline { Outline, Point }

// The outline's box has to start at 0,0.
pub fn plain_render(outline: Outline) -> Bitmap {
  (low, high) = outline.bounds()
  if low != (Point { x: 0, y: 0 }) { panic("the outline should be at the origin") }

  var picture = Bitmap(high.x.ceil_div(pixel), high.y.ceil_div(pixel))
  edges = outline.edges()
  for (a, b) in edges { draw_band(edit picture, a, b, outline.reach()) }
  for row in 0..picture.rows { fill_inside(edit picture, edges, row) }
  for (a, b) in edges { keep_tail(edit picture, a, b) }
  picture
}

// Sets each clear pixel whose bottom or right side the edge runs along, unless the pixel beyond
// that side is set. On the picture's own top and left sides, it's the pixel inside.
fn keep_tail(edit picture: Bitmap, a: Point, b: Point) {
  if a.y == b.y and a.y % pixel == 0 and picture.rows > 0 {
    line = a.y / pixel
    for x in 0..picture.columns {
      is_beside = min(a.x, b.x) < (x + 1) * pixel and x * pixel < max(a.x, b.x)
      if is_beside and not picture.is_set(x, line) { picture.set_run(max(line - 1, 0), x, x + 1) }
    }
  }

  if a.x == b.x and a.x % pixel == 0 and picture.columns > 0 {
    line = a.x / pixel
    for y in 0..picture.rows {
      is_beside = min(a.y, b.y) < (y + 1) * pixel and y * pixel < max(a.y, b.y)
      if is_beside and not picture.is_set(line, y) {
        picture.set_run(y, max(line - 1, 0), max(line, 1))
      }
    }
  }
}

// Sets the pixels whose centers the seam line winds around. Any other pixel that's partly inside
// has an edge running through it, and so belongs to a band.
fn fill_inside(edit picture: Bitmap, edges: [(Point, Point)], row: Int) {
  y = row * pixel + pixel / 2
  var crossings = List<(Int, Int)>()
  for (a, b) in edges {
    if (a.y <= y) == (b.y <= y) { continue }
    x = a.x + (b.x - a.x) * (y - a.y) / (b.y - a.y)
    crossings.push(((x + pixel / 2) / pixel, (b.y - a.y).sign()))
  }

  crossings.sort()
  var winding = 0, start = 0
  for (column, direction) in crossings {
    if winding != 0 { picture.set_run(row, start, column) }
    winding += direction
    start = column
  }
}

// Sets the pixels that come within `reach` of the edge from a to b.
fn draw_band(edit picture: Bitmap, a: Point, b: Point, reach: Int) {
  (upper, lower) = if a.y <= b.y { (a, b) } else { (b, a) }
  for row in (upper.y - reach) / pixel..(lower.y + reach).ceil_div(pixel) {
    left = -furthest_right(flipped(upper), flipped(lower), reach, row)
    right = furthest_right(upper, lower, reach, row)
    picture.set_run(row, left / pixel, right.ceil_div(pixel))
  }
}

fn flipped(point: Point) -> Point { Point { x: -point.x, y: point.y } }

// The greatest x that a band has in a row of pixels, rounded up.
fn furthest_right(upper: Point, lower: Point, reach: Int, row: Int) -> Int {
  // A band is convex, so it goes furthest at the y that's nearest to that of its right-hand end.
  right_end = if upper.x >= lower.x { upper } else { lower }
  y = right_end.y.clamp(row * pixel, (row + 1) * pixel)
  if upper.y == lower.y { return right_of_circle(right_end, reach, y) }

  // The band's straight side is the edge moved by reach * (dy, -dx) / length. Above and below it
  // are the round ends. Comparing squares avoids taking the root for the length.
  (dx, dy) = (lower.x - upper.x, lower.y - upper.y)
  length_squared = i128(dx * dx + dy * dy)
  drop = signed_square(-reach * dx)
  if signed_square(y - upper.y) * length_squared < drop { return right_of_circle(upper, reach, y) }
  if signed_square(y - lower.y) * length_squared > drop { return right_of_circle(lower, reach, y) }
  upper.x + (dx * (y - upper.y) + root_rounded_up(length_squared * reach * reach)).ceil_div(dy)
}

fn right_of_circle(center: Point, radius: Int, y: Int) -> Int {
  center.x + root_rounded_up(radius * radius - (y - center.y) * (y - center.y))
}

// Unlike a plain square, this keeps numbers in their order.
fn signed_square(n: Int) -> i128 { i128(n) * n.abs() }

fn root_rounded_up(square: i128) -> Int {
  require square >= 0

  var root = F64(square).sqrt().to_int(0) else panic("the root of an i128 is finite")
  while i128(root) * root < square { root += 1 }
  root
}
