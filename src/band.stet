// The points that are within some distance of an edge, for claims. The edge goes from 0,0 to dx,dy.
import ./roots { squared_with_sign }

// The nearest point of the edge is one of its ends, or else is square to it from x,y.
pub spec fn is_within(dx: Int, dy: Int, reach: Int, x: Int, y: Int) -> Bool {
  opaque

  (along, aside, length_squared) = (x * dx + y * dy, x * dy - y * dx, dx * dx + dy * dy)
  x * x + y * y <= reach * reach
    or (x - dx) * (x - dx) + (y - dy) * (y - dy) <= reach * reach
    or (0 < along < length_squared and aside * aside <= reach * reach * length_squared)
}

// It's the same from the other end, and in a mirror.
pub proof fn is_symmetrical(dx: Int, dy: Int, reach: Int, x: Int, y: Int) {
  require is_within(dx, dy, reach, x, y)
  claim is_within(-dx, -dy, reach, x - dx, y - dy)
  claim is_within(-dx, dy, reach, -x, y) and is_within(dx, -dy, reach, x, -y)
}

pub proof fn has_its_ends(dx: Int, dy: Int, reach: Int) {
  claim is_within(dx, dy, reach, 0, 0) and is_within(dx, dy, reach, dx, dy)
}

// The Cauchy-Schwarz inequality, for a vector whose length squared is at most `limit`.
proof fn product_is_limited(x: Int, y: Int, u: Int, v: Int, limit: Int) {
  require x * x + y * y <= limit
  claim (x * u + y * v) * (x * u + y * v) <= limit * (u * u + v * v)

  keeps_order(x * x + y * y, limit, u * u + v * v)
}

proof fn keeps_order(low: Int, high: Int, factor: Int) {
  require low <= high, factor >= 0
  claim low * factor <= high * factor
  claim if low < high and factor > 0 { low * factor < high * factor }
}

proof fn squares_keep_order(a: Int, b: Int) {
  require b >= 0
  claim if a >= b { a * a >= b * b }
  claim if a > b { a * a > b * b }
}

// No point of the band is further than `reach` to the side of the edge's line.
proof fn is_near_line(dx: Int, dy: Int, reach: Int, x: Int, y: Int) {
  require is_within(dx, dy, reach, x, y)
  claim (x * dy - y * dx) * (x * dy - y * dx) <= reach * reach * (dx * dx + dy * dy)

  if x * x + y * y <= reach * reach { product_is_limited(x, y, dy, -dx, reach * reach) }
  if (x - dx) * (x - dx) + (y - dy) * (y - dy) <= reach * reach {
    product_is_limited(x - dx, y - dy, dy, -dx, reach * reach)
  }
}

// The same, where `offset` is at least `reach` times the edge's length.
pub proof fn is_inside_straight_side(dx: Int, dy: Int, reach: Int, x: Int, y: Int, offset: Int) {
  require is_within(dx, dy, reach, x, y),
    offset >= 0,
    offset * offset >= (dx * dx + dy * dy) * reach * reach
  claim x * dy - y * dx <= offset

  is_near_line(dx, dy, reach, x, y)
  squares_keep_order(x * dy - y * dx, offset)
}

// Take a point u,v that's out of reach of 0,0, in a direction that doesn't lead along the edge. The
// whole band is on the near side of the line through that point that's square to the direction.
proof fn stops_short(dx: Int, dy: Int, reach: Int, x: Int, y: Int, u: Int, v: Int) {
  require is_within(dx, dy, reach, x, y), u * dx + v * dy <= 0, u * u + v * v > reach * reach
  claim x * u + y * v < u * u + v * v

  far = u * u + v * v
  if x * x + y * y <= reach * reach {
    // The point is in the first round end, or the second, or else the straight part.
    product_is_limited(x, y, u, v, reach * reach)
  } else if (x - dx) * (x - dx) + (y - dy) * (y - dy) <= reach * reach {
    product_is_limited(x - dx, y - dy, u, v, reach * reach)
    squares_keep_order((x - dx) * u + (y - dy) * v, far)
  } else {
    (along, aside, length) = (x * dx + y * dy, x * dy - y * dx, dx * dx + dy * dy)
    turn = u * dy - v * dx
    keeps_order(u * dx + v * dy, 0, along)
    product_is_less(aside, turn, reach * reach, far, length)
  }
}

proof fn product_is_less(a: Int, b: Int, near: Int, far: Int, length: Int) {
  require a * a <= near * length, b * b <= far * length, near < far, length > 0, far > 0
  claim a * b < far * length
}

pub proof fn is_in_box(dx: Int, dy: Int, reach: Int, x: Int, y: Int) {
  require is_within(dx, dy, reach, x, y), reach >= 0
  claim min(dx, 0) - reach <= x <= max(dx, 0) + reach
  claim min(dy, 0) - reach <= y <= max(dy, 0) + reach

  is_in_reach_behind(dx, dy, reach, x, y)
  is_in_reach_behind(-dx, -dy, reach, x - dx, y - dy)
}

proof fn is_in_reach_behind(dx: Int, dy: Int, reach: Int, x: Int, y: Int) {
  require is_within(dx, dy, reach, x, y), reach >= 0
  claim (dx > 0 or x <= reach) and (dx < 0 or x >= -reach)
  claim (dy > 0 or y <= reach) and (dy < 0 or y >= -reach)

  if (dx <= 0 and x > reach) or (dx >= 0 and x < -reach) { stops_short(dx, dy, reach, x, y, x, 0) }
  if (dy <= 0 and y > reach) or (dy >= 0 and y < -reach) { stops_short(dx, dy, reach, x, y, 0, y) }
}

// For an edge that goes down, whether the band's right-hand side is still round at this y.
pub spec fn is_above_straight_side(dx: Int, dy: Int, reach: Int, y: Int) -> Bool {
  squared_with_sign(y) * (dx * dx + dy * dy) < squared_with_sign(-reach * dx)
}

// The circle around 0,0 is at most `width` to the right at `level`. So is the band, wherever it's
// further than that level from the height of its right-hand end.
pub proof fn is_inside_round_end(
  dx: Int,
  dy: Int,
  reach: Int,
  x: Int,
  y: Int,
  level: Int,
  width: Int,
) {
  require is_within(dx, dy, reach, x, y), dy >= 0, reach >= 0
  require width >= 0, width * width + level * level >= reach * reach
  require (dy == 0 and dx <= 0) or is_above_straight_side(dx, dy, reach, level)
  require if level > 0 { y >= level } else { level == 0 or y <= level }
  claim x <= width

  if x > width {
    squares_keep_order(x, width)
    prove level * y >= level * level
    if dx <= 0 {
      prove x * dx <= 0
      if level > 0 and dy > 0 {
        prove level * level * (dx * dx + dy * dy) < reach * reach * (dx * dx)
        keeps_order(reach * reach, x * x + level * level, dx * dx)
      }

      stops_short(dx, dy, reach, x, y, x, level)
    } else {
      is_behind_above(dx, dy, reach, x, y)
    }
  }
}

// Above its straight side, the band of an edge that goes down and right is all behind its start.
proof fn is_behind_above(dx: Int, dy: Int, reach: Int, x: Int, y: Int) {
  require is_within(dx, dy, reach, x, y), dx > 0, dy >= 0, y < 0
  require y * y * (dx * dx + dy * dy) > reach * reach * (dx * dx)
  claim x * dx + y * dy <= 0

  if x * dx + y * dy > 0 {
    (aside, length) = (x * dy - y * dx, dx * dx + dy * dy)
    is_near_line(dx, dy, reach, x, y)
    squares_keep_order(aside * dx, -y * length)
    keeps_order(aside * aside, reach * reach * length, dx * dx)
  }
}
