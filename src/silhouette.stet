// Renders an outline as a one-bit silhouette. A pixel is set if any of the piece's cloth is inside
// it. The arithmetic is exact, so no rounding can leave out a sliver.
//
// That cloth is the inside of the seam line, and a band with round ends along each of its edges.
// A stretch of the seam line with no cloth beside it gets pixels too, since it's still cut along.
part proofs/silhouette, proofs/inside

import ./band { is_above_straight_side }
import ./bitmap { Bitmap, Pixel }
import ./measure { pixel }
import ./outline { Outline, Point, crossing, is_near_edge, winding }
import ./roots { root_rounded_up, signed_square, squared_with_sign }

// Whether each point of the piece's cloth, to the micrometer, is in a set pixel. That leaves out
// the lines between pixels, along which two pieces may touch.
pub spec fn covers(picture: Bitmap, outline: Outline) -> Bool {
  every x: Int, y: Int {
    if x % pixel != 0 and y % pixel != 0 and outline.has_cloth(x, y) {
      x > 0 and y > 0 and picture.has_pixel(x / pixel, y / pixel)
    }
  }
}

// The same for a half whose fold is along y = 0. It has no cloth above that.
pub spec fn covers_below_fold(picture: Bitmap, half: Outline) -> Bool {
  every x: Int, y: Int {
    if y > 0 and x % pixel != 0 and y % pixel != 0 and half.has_cloth(x, y) {
      x > 0 and picture.has_pixel(x / pixel, y / pixel)
    }
  }
}

// The half is rendered with an allowance all around, and then cut off at its fold. What's left of
// the band along the fold is within the whole piece's cloth, so the fold gets no allowance.
pub fn render_below_fold(half: Outline) -> Bitmap {
  claim covers_below_fold(result, half)

  rows_above = half.reach().ceil_div(pixel)
  lowered = half.measured_from(Point { x: 0, y: -rows_above * pixel })
  picture = render(lowered)
  below = picture.rows_from(rows_above)
  proof rows_below_cover(below, picture, rows_above, lowered, half)
  below
}

// The outline's box has to start in the pixel at 0,0.
pub fn render(outline: Outline) -> Bitmap {
  claim covers(result, outline)

  // `covers` only speaks of points whose numbers fit in an Int. `render_below_fold` moves its half
  // down, and so has to know that this takes none of its cloth beyond those.
  claim outline.ends_by(Int.max_value())

  (low, high) = outline.bounds()
  if not (0 <= low.x < pixel and 0 <= low.y < pixel) {
    panic("the outline should be at the origin")
  }

  var picture = Bitmap(high.x.ceil_div(pixel), high.y.ceil_div(pixel))
  var edges = outline.edges()
  reach = outline.reach()
  for i, (a, b) in edges {
    spec before = picture
    draw_band(edit picture, a, b, reach)
    proof bands_stay(picture, before, edges[..i], reach)
  }

  spec bands = picture
  fill_inside(edit picture, edit edges)
  proof bands_stay(picture, bands, outline.edge_list(), reach)
  proof bands_and_inside_cover(picture, outline)
  keep_tails(edit picture, outline.edges())
  picture
}

// With no reach, an edge that runs along a line between pixels comes into none of them. Where it
// has none on either side, it takes those on one, so that no other piece is laid over it.
fn keep_tails(edit picture: Bitmap, edges: [(Point, Point)]) {
  claim has_all_of(picture, old picture)

  if picture.columns == 0 or picture.rows == 0 { return }
  for (a, b) in edges {
    (left, right) = (min(a.x, b.x) / pixel, max(a.x, b.x).ceil_div(pixel))
    (top, bottom) = (min(a.y, b.y) / pixel, max(a.y, b.y).ceil_div(pixel))
    if top == bottom {
      for x in left..right {
        set_either(edit picture, Pixel { x, y: top - 1 }, Pixel { x, y: top })
      }
    } else if left == right {
      for y in top..bottom {
        set_either(edit picture, Pixel { x: left - 1, y }, Pixel { x: left, y })
      }
    }
  }
}

// The pixels are neighbors, and one of them may be off the picture.
fn set_either(edit picture: Bitmap, before: Pixel, after: Pixel) {
  claim has_all_of(picture, old picture)

  if picture.is_set(before.x, before.y) or picture.is_set(after.x, after.y) { return }
  at = if before.x < 0 or before.y < 0 { after } else { before }
  picture.set_run(at.y, at.x, at.x + 1)
}

// Sets the pixels whose centers the seam line winds around. Any other pixel that's partly inside
// has an edge running through it, and so belongs to a band.
fn fill_inside(edit picture: Bitmap, edit edges: [(Point, Point)]) {
  claim has_all_of(picture, old picture)
  claim every row in 0..picture.rows { is_filled(picture, old edges, row) }

  edges.sort_by_int(((a, b)) => min(a.y, b.y))

  // The edges from `first` up to `end` have begun above the row, and hadn't ended at the last one.
  var first = 0, end = 0, crossings = List<(Int, Int)>()
  for row in 0..picture.rows {
    invariant every done in 0..row { is_filled(picture, old edges, done) }

    y = row * pixel + pixel / 2
    while end < edges.size and min(edges[end].0.y, edges[end].1.y) <= y {
      invariant are_in_three_parts(edges, first, end, y)

      end += 1
    }

    crossings.clear()
    proof skips_first_part(edges, old edges, first, y)
    for i in first..end {
      invariant first <= i
        and is_permutation(edges, old edges)
        and are_in_three_parts(edges, first, end, y)
      invariant every later in end..edges.size { top_of(edges[later]) > y }

      // No edge that crosses the row is lost, however they're swapped.
      invariant adds_up(crossings, edges[i..], old edges, y)

      (a, b) = edges[i]
      proof takes_edge(crossings, edges[i..], old edges, y)
      if max(a.y, b.y) <= y {
        edges.swap(i, first)
        first += 1
        continue
      }

      x = a.x + (b.x - a.x) * (y - a.y) / (b.y - a.y)
      spec found = crossings
      crossings.push(((x + pixel / 2) / pixel, (b.y - a.y).sign()))
      proof adds_crossing(found, crossings, edges[i..], old edges, y)
    }

    spec unsorted = crossings
    crossings.sort()
    fill_row(edit picture, row, crossings)
    proof row_was_filled(picture, crossings, unsorted, edges[end..], old edges, row)
  }
}

// Each crossing is a column, and the direction in which the seam line passes just left of its
// center.
inline fn fill_row(edit picture: Bitmap, row: Int, crossings: [(Int, Int)]) {
  proved require every j in 0..crossings.size, i in 0..j { crossings[i].0 <= crossings[j].0 }
  claim has_all_of(picture, old picture)
  claim every column: Int {
    picture.has_pixel(column, row)
      or turns_up_to(crossings, column) == 0
      or turns_up_to(crossings, column) == turns(crossings)
  }

  var wound = 0, start = 0
  for i, (column, direction) in crossings {
    invariant has_all_of(picture, old picture) and wound == turns(crossings[..i])
    invariant i == 0 or start == crossings[i - 1].0
    invariant i == 0 or every x: Int {
      x >= start or picture.has_pixel(x, row) or turns_up_to(crossings, x) == 0
    }

    if wound != 0 { picture.set_run(row, start, column) }
    wound += direction
    start = column
  }

  proof turns_between(crossings, crossings.size)
}

// Sets the pixels that come within `reach` of the edge from a to b.
simd fn draw_band(edit picture: Bitmap, a: Point, b: Point, reach: Int) {
  require reach >= 0
  claim has_all_of(picture, old picture)
  claim if min(a.x, b.x) >= reach and min(a.y, b.y) >= reach { has_band(picture, a, b, reach) }

  (upper, lower) = if a.y <= b.y { (a, b) } else { (b, a) }
  (left, right) = (Side(flipped(upper), flipped(lower), reach), Side(upper, lower, reach))
  (first, end) = ((upper.y - reach) / pixel, (lower.y + reach).ceil_div(pixel))
  for row in first..end {
    invariant every done in first..row { has_band_row(picture, upper, lower, reach, done) }

    (leftmost, rightmost) = (-left.furthest(row), right.furthest(row))
    picture.set_run(row, leftmost / pixel, rightmost.ceil_div(pixel))
    proof row_holds_band(picture, left, right, upper, lower, reach, row, leftmost, rightmost)
  }

  proof if min(a.x, b.x) >= reach and min(a.y, b.y) >= reach {
    rows_make_band(picture, a, b, reach)
  }
}

fn flipped(point: Point) -> Point { Point { x: -point.x, y: point.y } }

// The right-hand side of a band. It's straight from y = `top` to `bottom`, where it's the edge
// moved by reach * (dy, -dx) / length. Above and below that are the round ends.
data Side {
  upper: Point,
  lower: Point,
  reach: Int,
  top: Int,
  bottom: Int,

  // A band is convex, so it goes furthest at the y that's nearest to that of its right-hand end.
  peak: Int,

  // reach * length, rounded up.
  offset: Int,
}

fn Side.new(upper: Point, lower: Point, reach: Int) -> Side {
  proved require upper.y <= lower.y
  claim result.is_of(upper, lower, reach)

  if upper.y == lower.y {
    // It's all one round end.
    end = if upper.x >= lower.x { upper } else { lower }
    return Side { upper: end, lower: end, reach, top: 1, bottom: 0, peak: end.y, offset: 0 }
  }

  (dx, dy) = (lower.x - upper.x, lower.y - upper.y)
  length_squared = i128(dx * dx + dy * dy)

  // This rounds -reach * dx / length up. Comparing squares makes the estimate exact.
  square = signed_square(-reach * dx)
  var drop =
    (F64(-reach * dx) / F64(dx * dx + dy * dy).sqrt()).to_int() else panic("the edge has a length")
  while signed_square(drop) * length_squared < square { drop += 1 }
  while signed_square(drop - 1) * length_squared >= square {
    invariant squared_with_sign(drop) * length_squared >= square

    drop -= 1
  }

  proof drop_divides_levels(dx, dy, reach, drop)
  is_whole = signed_square(drop) * length_squared == square
  Side {
    upper,
    lower,
    reach,
    top: upper.y + drop,
    bottom: lower.y + drop - Int(not is_whole),
    peak: if dx <= 0 { upper.y } else { lower.y },
    offset: root_rounded_up(length_squared * reach * reach),
  }
}

// The greatest x that the band has in a row of pixels, rounded up.
inline fn Side.furthest(self, row: Int) -> Int {
  claim @is_furthest(row, result)

  y = @peak.clamp(row * pixel, (row + 1) * pixel)
  if y < @top { return right_of_circle(@upper, @reach, y) }
  if y > @bottom { return right_of_circle(@lower, @reach, y) }
  @upper.x + ((@lower.x - @upper.x) * (y - @upper.y) + @offset).ceil_div(@lower.y - @upper.y)
}

// A radius is a Measure, so the float's root is out by less than 1, and the loop is short.
inline fn right_of_circle(center: Point, radius: Int, y: Int) -> Int {
  claim is_right_of_circle(center, radius, result, y)

  square = radius * radius - (y - center.y) * (y - center.y)
  var root = F64(square).sqrt().to_int(0) else panic("the row is within the circle")
  while root * root < square { root += 1 }
  center.x + root
}
