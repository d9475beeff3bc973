// The terms and lemmas that show a silhouette has the band along each edge.
part of silhouette

// Whether a position is inside this row or column of pixels, and not on its border.
spec fn is_in_pixel(n: Int, pixel_number: Int) -> Bool {
  pixel_number * pixel < n < (pixel_number + 1) * pixel
}

spec fn has_all_of(picture: Bitmap, before: Bitmap) -> Bool {
  picture.columns == before.columns
    and picture.rows == before.rows
    and every x: Int, y: Int { picture.has_pixel(x, y) or not before.has_pixel(x, y) }
}

// The sides of a band

spec fn Side.is_of(self, upper: Point, lower: Point, reach: Int) -> Bool {
  (dx, dy) = (lower.x - upper.x, lower.y - upper.y)
  if @reach != reach or dy < 0 { return false }
  if dy == 0 {
    return @upper == (if dx <= 0 { upper } else { lower })
      and @lower == @upper
      and @top > @bottom
      and @peak == upper.y
  }

  @upper == upper
    and @lower == lower
    and @peak == (if dx <= 0 { upper.y } else { lower.y })
    and @offset >= 0
    and @offset * @offset >= (dx * dx + dy * dy) * reach * reach
    and is_first_straight(dx, dy, reach, @top - upper.y)
    and is_first_straight(-dx, dy, reach, lower.y - @bottom)
}

spec fn is_first_straight(dx: Int, dy: Int, reach: Int, level: Int) -> Bool {
  is_above_straight_side(dx, dy, reach, level - 1)
    and not is_above_straight_side(dx, dy, reach, level)
}

proof fn drop_divides_levels(dx: Int, dy: Int, reach: Int, drop: Int) {
  spec is_whole = squared_with_sign(drop) * (dx * dx + dy * dy) == squared_with_sign(-reach * dx)

  require dy > 0, is_first_straight(dx, dy, reach, drop)

  claim is_first_straight(-dx, dy, reach, if is_whole { -drop } else { 1 - drop })

  levels_keep_order(drop, drop + 1, dx * dx + dy * dy)
}

proof fn levels_keep_order(a: Int, b: Int, factor: Int) {
  require factor > 0
  claim (a < b) == (squared_with_sign(a) * factor < squared_with_sign(b) * factor)
}

proof fn is_above_first_straight(dx: Int, dy: Int, reach: Int, first: Int, level: Int) {
  require dy > 0, reach >= 0, is_first_straight(dx, dy, reach, first)
  claim (level < first) == is_above_straight_side(dx, dy, reach, level)
  claim if dx < 0 and reach > 0 { first > 0 } else { first <= 0 }
  claim dx > 0 or first >= 0

  length = dx * dx + dy * dy
  levels_keep_order(first - 1, level, length)
  levels_keep_order(level, first, length)
}

spec fn is_right_of_circle(center: Point, radius: Int, x: Int, y: Int) -> Bool {
  x >= center.x
    and (x - center.x) * (x - center.x) + (y - center.y) * (y - center.y) >= radius * radius
}

spec fn Side.level(self, row: Int) -> Int { min(max(@peak, row * pixel), (row + 1) * pixel) }

spec fn Side.is_furthest(self, row: Int, x: Int) -> Bool {
  y = @level(row)
  if y < @top { return is_right_of_circle(@upper, @reach, x, y) }
  if y > @bottom { return is_right_of_circle(@lower, @reach, x, y) }
  (x - @upper.x) * (@lower.y - @upper.y) >= (@lower.x - @upper.x) * (y - @upper.y) + @offset
}

proof fn band_ends_at_side(
  side: Side,
  upper: Point,
  lower: Point,
  reach: Int,
  row: Int,
  furthest: Int,
  x: Int,
  y: Int,
) {
  require side.is_of(upper, lower, reach), side.is_furthest(row, furthest), reach >= 0
  require is_in_pixel(y, row), is_near_edge(upper, lower, reach, x, y)
  claim x <= furthest

  (dx, dy, level) = (lower.x - upper.x, lower.y - upper.y, side.level(row))
  if dy > 0 {
    is_above_first_straight(dx, dy, reach, side.top - upper.y, level - upper.y)
    is_above_first_straight(-dx, dy, reach, lower.y - side.bottom, lower.y - level)
  }

  if (dy == 0 and dx <= 0) or (dy > 0 and level < side.top) {
    band.is_inside_round_end(
      dx,
      dy,
      reach,
      x - upper.x,
      y - upper.y,
      level - upper.y,
      furthest - upper.x,
    )
  } else if dy == 0 or level > side.bottom {
    band.is_inside_round_end(
      -dx,
      dy,
      reach,
      x - lower.x,
      lower.y - y,
      lower.y - level,
      furthest - lower.x,
    )
  } else {
    band.is_in_box(dx, dy, reach, x - upper.x, y - upper.y)
    band.is_inside_straight_side(dx, dy, reach, x - upper.x, y - upper.y, side.offset)
    prove dx * (y - level) <= 0
    prove (x - furthest) * dy <= 0
  }
}

// Whether all of the edge that's inside this row of pixels is at `limit` or to its left. With a
// `side` of -1 and not 1, it's to its right.
spec fn keeps_to_side(upper: Point, lower: Point, row: Int, limit: Int, side: Int) -> Bool {
  (not is_in_pixel(upper.y, row) or side * upper.x <= side * limit)
    and (not is_in_pixel(lower.y, row) or side * lower.x <= side * limit)
    and every y in upper.y..lower.y {
      not is_in_pixel(y, row) or is_beside_at(upper, lower, y, limit, side)
    }
}

spec fn is_beside_at(upper: Point, lower: Point, y: Int, limit: Int, side: Int) -> Bool {
  past = (limit - upper.x) * (lower.y - upper.y) - (y - upper.y) * (lower.x - upper.x)
  if side > 0 { past >= 0 } else { past <= 0 }
}

proof fn edge_ends_at_side(
  side: Side,
  upper: Point,
  lower: Point,
  reach: Int,
  row: Int,
  furthest: Int,
  limit: Int,
) {
  require side.is_of(upper, lower, reach),
    side.is_furthest(row, furthest),
    reach >= 0,
    limit >= furthest
  claim keeps_to_side(upper, lower, row, limit, 1)

  (dx, dy, level) = (lower.x - upper.x, lower.y - upper.y, side.level(row))
  band.has_its_ends(dx, dy, reach)
  if is_in_pixel(upper.y, row) {
    band_ends_at_side(side, upper, lower, reach, row, furthest, upper.x, upper.y)
  }

  if is_in_pixel(lower.y, row) {
    band_ends_at_side(side, upper, lower, reach, row, furthest, lower.x, lower.y)
  }

  if dy > 0 {
    is_above_first_straight(dx, dy, reach, side.top - upper.y, level - upper.y)
    is_above_first_straight(-dx, dy, reach, lower.y - side.bottom, lower.y - level)
    prove every y in upper.y..lower.y {
      not is_in_pixel(y, row) or is_beside_at(upper, lower, y, limit, 1)
    } by {
      prove (limit - furthest) * dy >= 0
      if side.top <= level <= side.bottom { prove dx * (y - level) <= 0 }
    }
  }
}

// Whether the edge stays out of this pixel.
spec fn passes_by(upper: Point, lower: Point, column: Int, row: Int) -> Bool {
  keeps_to_side(upper, lower, row, column * pixel, 1)
    or keeps_to_side(upper, lower, row, (column + 1) * pixel, -1)
}

// A band's pixels

// Whether the picture has each pixel of this row that the band comes into.
spec fn has_band_row(picture: Bitmap, upper: Point, lower: Point, reach: Int, row: Int) -> Bool {
  opaque

  has_points = every x: Int, y: Int {
    if x > 0
        and x % pixel != 0
        and is_in_pixel(y, row)
        and is_near_edge(upper, lower, reach, x, y) {
      picture.has_pixel(x / pixel, row)
    }
  }

  has_points and every column: Size {
    picture.has_pixel(column, row) or passes_by(upper, lower, column, row)
  }
}

proof fn row_holds_band(
  picture: Bitmap,
  left: Side,
  right: Side,
  upper: Point,
  lower: Point,
  reach: Int,
  row: Int,
  leftmost: Int,
  rightmost: Int,
) {
  require upper.x > Int.min_value(), lower.x > Int.min_value(), reach >= 0
  require left.is_of(flipped(upper), flipped(lower), reach), left.is_furthest(row, -leftmost)
  require right.is_of(upper, lower, reach), right.is_furthest(row, rightmost)
  require picture.has_run(row, leftmost / pixel, (rightmost + pixel - 1).floor_div(pixel))
  claim has_band_row(picture, upper, lower, reach, row)

  prove every x: Int, y: Int {
    if is_in_pixel(y, row) and is_near_edge(upper, lower, reach, x, y) {
      leftmost <= x <= rightmost
    }
  } by {
    band_ends_at_side(right, upper, lower, reach, row, rightmost, x, y)
    band_ends_at_side(left, flipped(upper), flipped(lower), reach, row, -leftmost, -x, y)
  }

  prove every column: Size {
    picture.has_pixel(column, row) or passes_by(upper, lower, column, row)
  } by {
    if column * pixel >= rightmost {
      edge_ends_at_side(right, upper, lower, reach, row, rightmost, column * pixel)
    } else {
      edge_ends_at_side(
        left,
        flipped(upper),
        flipped(lower),
        reach,
        row,
        -leftmost,
        -(column + 1) * pixel,
      )
    }
  }
}

spec fn upper_of(a: Point, b: Point) -> Point {
  if a.y <= b.y { a } else { b }
}

spec fn lower_of(a: Point, b: Point) -> Point {
  if a.y <= b.y { b } else { a }
}

// Whether the picture has each point that's in reach of the edge, and each pixel that it enters.
spec fn has_band(picture: Bitmap, a: Point, b: Point, reach: Int) -> Bool {
  opaque

  has_points = every x: Int, y: Int {
    if x % pixel != 0 and y % pixel != 0 and is_near_edge(a, b, reach, x, y) {
      x > 0 and y > 0 and picture.has_pixel(x / pixel, y / pixel)
    }
  }

  has_points and every column: Size, row: Size {
    picture.has_pixel(column, row) or passes_by(upper_of(a, b), lower_of(a, b), column, row)
  }
}

proof fn bands_stay(picture: Bitmap, before: Bitmap, edges: [(Point, Point)], reach: Int) {
  require has_all_of(picture, before),
    every edge in edges { has_band(before, edge.0, edge.1, reach) }
  claim every edge in edges { has_band(picture, edge.0, edge.1, reach) }
}

proof fn rows_make_band(picture: Bitmap, a: Point, b: Point, reach: Int) {
  spec upper = upper_of(a, b)
  spec lower = lower_of(a, b)

  require reach >= 0, min(a.x, b.x) >= reach, min(a.y, b.y) >= reach
  require every row in (upper.y - reach) / pixel..(lower.y + reach + pixel - 1) / pixel {
    has_band_row(picture, upper, lower, reach, row)
  }

  claim has_band(picture, a, b, reach)

  prove every x: Int, y: Int {
    if x % pixel != 0 and y % pixel != 0 and is_near_edge(a, b, reach, x, y) {
      x > 0 and y > 0 and picture.has_pixel(x / pixel, y / pixel)
    }
  } by {
    band.is_symmetrical(b.x - a.x, b.y - a.y, reach, x - a.x, y - a.y)
    band.is_in_box(b.x - a.x, b.y - a.y, reach, x - a.x, y - a.y)
    prove has_band_row(picture, upper, lower, reach, y / pixel)
      and is_near_edge(upper, lower, reach, x, y)
  }
}

// A half on the fold

// `lowered` is the half, moved down by `top` rows.
proof fn rows_below_cover(
  below: Bitmap,
  picture: Bitmap,
  top: Size,
  lowered: Outline,
  half: Outline,
) {
  require top <= picture.rows, covers(picture, lowered), lowered.ends_by(Int.max_value())
  require lowered.is_measured_from(0, -top * pixel, half)
  require below.columns == picture.columns, below.rows == picture.rows - top
  require every y in 0..below.rows, x in 0..below.columns {
    below.has_pixel(x, y) == picture.has_pixel(x, y + top)
  }

  claim covers_below_fold(below, half)

  prove every x: Int, y: Int {
    if y > 0 and x % pixel != 0 and y % pixel != 0 and half.has_cloth(x, y) {
      x > 0 and below.has_pixel(x / pixel, y / pixel)
    }
  } by {
    outline.cloth_moves_too(lowered, 0, -top * pixel, half, x, y)
    row_is_covered(picture, lowered, x, y, top)
  }
}

// `covers` is only about the points whose numbers fit in an Int.
proof fn row_is_covered(picture: Bitmap, lowered: Outline, x: Int, y: Int, top: Size) {
  require covers(picture, lowered), lowered.has_cloth(x, y + top * pixel)
  require lowered.ends_by(Int.max_value()), Int.min_value() <= x <= Int.max_value()
  require y > 0, x % pixel != 0, y % pixel != 0
  claim x > 0 and picture.has_pixel(x / pixel, y / pixel + top)

  outline.cloth_ends_by(lowered, Int.max_value(), x, y + top * pixel)
}
