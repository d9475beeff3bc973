// The terms and lemmas that show a silhouette has all that its seam line winds around.
//
// The fill only looks at each pixel's center. That's enough, since a pixel that no band has set has
// no edge in it, and so is wound around as often at one point as at any other.
part of silhouette

type Edge = (Point, Point)

spec fn center_of(row: Int) -> Int { row * pixel + pixel / 2 }

spec fn top_of(edge: Edge) -> Int { min(edge.0.y, edge.1.y) }

// It's 1 if the edge goes down through y, -1 if it goes up through it, and otherwise 0.
spec fn direction_at(edge: Edge, y: Int) -> Int { Int(edge.1.y > y) - Int(edge.0.y > y) }

// The first column whose center is past the edge at y.
spec fn column_at(edge: Edge, y: Int) -> Int {
  opaque

  (a, b) = edge
  if a.y == b.y {
    0
  } else {
    (a.x + (b.x - a.x) * (y - a.y) / (b.y - a.y) + pixel / 2) / pixel
  }
}

spec fn direction_up_to(edge: Edge, y: Int, column: Int) -> Int {
  if column_at(edge, y) <= column { direction_at(edge, y) } else { 0 }
}

// These add up the directions in a row, either all of them or those up to some column.

spec fn edge_turns(edges: [Edge], y: Int) -> Int { edges.sum(edge => direction_at(edge, y)) }

spec fn edge_turns_up_to(edges: [Edge], y: Int, column: Int) -> Int {
  edges.sum(edge => direction_up_to(edge, y, column))
}

spec fn turns(crossings: [(Int, Int)]) -> Int { crossings.sum(each => each.1) }

spec fn turns_up_to(crossings: [(Int, Int)], column: Int) -> Int {
  crossings.sum(each => if each.0 <= column { each.1 } else { 0 })
}

spec fn is_filled(picture: Bitmap, edges: [Edge], row: Int) -> Bool {
  opaque

  every column: Int {
    wound = edge_turns_up_to(edges, center_of(row), column)
    picture.has_pixel(column, row) or wound == 0 or wound == edge_turns(edges, center_of(row))
  }
}

// Those before `first` have ended by y, those before `end` have begun, and the rest are in order.
spec fn are_in_three_parts(edges: [Edge], first: Int, end: Int, y: Int) -> Bool {
  0 <= first <= end <= edges.size
    and (every i in 0..first { max(edges[i].0.y, edges[i].1.y) <= y })
    and (every i in 0..end { top_of(edges[i]) <= y })
    and every j in end..edges.size, i in end..j { top_of(edges[i]) <= top_of(edges[j]) }
}

// Whether the crossings that were found and the edges that are left come to all the edges.
spec fn adds_up(crossings: [(Int, Int)], left: [Edge], all: [Edge], y: Int) -> Bool {
  opaque

  turns(crossings) + edge_turns(left, y) == edge_turns(all, y) and every column: Int {
    turns_up_to(crossings, column) + edge_turns_up_to(left, y, column)
      == edge_turns_up_to(all, y, column)
  }
}

proof fn add_nothing(edges: [Edge], y: Int) {
  require every edge in edges { direction_at(edge, y) == 0 }
  claim edge_turns(edges, y) == 0
  claim every column: Int { edge_turns_up_to(edges, y, column) == 0 }
}

proof fn skips_first_part(edges: [Edge], all: [Edge], first: Int, y: Int) {
  require is_permutation(edges, all), 0 <= first <= edges.size
  require every edge in edges[..first] { direction_at(edge, y) == 0 }
  claim adds_up([], edges[first..], all, y)
}

proof fn takes_edge(crossings: [(Int, Int)], left: [Edge], all: [Edge], y: Int) {
  require left.size > 0, adds_up(crossings, left, all, y)
  claim if direction_at(left[0], y) == 0 { adds_up(crossings, left[1..], all, y) }
}

proof fn adds_crossing(
  before: [(Int, Int)],
  after: [(Int, Int)],
  left: [Edge],
  all: [Edge],
  y: Int,
) {
  require left.size > 0, adds_up(before, left, all, y)
  require after.size == before.size + 1, after[..before.size] == before
  require after[before.size].0 == column_at(left[0], y),
    after[before.size].1 == direction_at(left[0], y)
  claim adds_up(after, left[1..], all, y)
}

// Between two crossings that are in order, just the earlier ones count.
proof fn turns_between(crossings: [(Int, Int)], at: Int) {
  require 0 <= at <= crossings.size
  require every j in 0..crossings.size, i in 0..j { crossings[i].0 <= crossings[j].0 }
  claim every x: Int {
    if (at == 0 or crossings[at - 1].0 <= x) and (at == crossings.size or x < crossings[at].0) {
      turns_up_to(crossings, x) == turns(crossings[..at])
    }
  }
}

proof fn row_was_filled(
  picture: Bitmap,
  sorted: [(Int, Int)],
  found: [(Int, Int)],
  left: [Edge],
  all: [Edge],
  row: Int,
) {
  require is_permutation(sorted, found), adds_up(found, left, all, center_of(row))
  require every edge in left { direction_at(edge, center_of(row)) == 0 }
  require every column: Int {
    picture.has_pixel(column, row)
      or turns_up_to(sorted, column) == 0
      or turns_up_to(sorted, column) == turns(sorted)
  }

  claim is_filled(picture, all, row)

  add_nothing(left, center_of(row))
}

// A closed line goes up through a row as often as down.
proof fn turns_cancel(outline: Outline, y: Int, count: Int) {
  spec edges = outline.edge_list()

  require 0 < count <= edges.size

  claim edge_turns(edges[..count], y) == Int(edges[count - 1].1.y > y) - Int(edges[0].0.y > y)

  if count > 1 { turns_cancel(outline, y, count - 1) }
}

// For a corner that's left of x, this is how it changes sides between the center of y's row and y.
spec fn shift_at(corner: Point, x: Int, y: Int) -> Int {
  if corner.x < x { Int(corner.y > y) - Int(corner.y > center_of(y / pixel)) } else { 0 }
}

proof fn crossing_is_on_side(a: Point, b: Point, x: Int, y: Int, limit: Int, side: Int) {
  require side == 1 or side == -1, if side > 0 { limit < x } else { x < limit }
  require direction_at((a, b), y) == 0
    or is_beside_at(upper_of(a, b), lower_of(a, b), y, limit, side)
  claim crossing(a, b, x, y) == if side > 0 { direction_at((a, b), y) } else { 0 }
}

proof fn column_is_on_side(a: Point, b: Point, y: Int, column: Int, side: Int) {
  require side == 1 or side == -1, a.y != b.y, column >= 0
  require is_beside_at(upper_of(a, b), lower_of(a, b), y, column * pixel, side)
  claim if side > 0 { column_at((a, b), y) <= column } else { column_at((a, b), y) >= column }

  quotient_is_on_side((b.x - a.x) * (y - a.y), b.y - a.y, column * pixel - a.x)
}

proof fn quotient_is_on_side(n: Int, divisor: Int, limit: Int) {
  require divisor != 0
  claim if (if divisor > 0 { n <= limit * divisor } else { n >= limit * divisor }) {
    n / divisor <= limit
  }

  claim if (if divisor > 0 { n >= limit * divisor } else { n <= limit * divisor }) {
    n / divisor >= limit
  }
}

// An edge that stays out of a pixel counts alike at x,y and at its center, except for its ends.
proof fn edge_counts_alike(a: Point, b: Point, x: Int, y: Int) {
  require x > 0, y > 0, x % pixel != 0, y % pixel != 0
  require passes_by(upper_of(a, b), lower_of(a, b), x / pixel, y / pixel)
  claim crossing(a, b, x, y) - direction_up_to((a, b), center_of(y / pixel), x / pixel)
    == shift_at(b, x, y) - shift_at(a, x, y)

  (column, row) = (x / pixel, y / pixel)
  if keeps_to_side(upper_of(a, b), lower_of(a, b), row, column * pixel, 1) {
    crossing_is_on_side(a, b, x, y, column * pixel, 1)
    if direction_at((a, b), center_of(row)) != 0 {
      column_is_on_side(a, b, center_of(row), column, 1)
    }
  } else {
    crossing_is_on_side(a, b, x, y, (column + 1) * pixel, -1)
    if direction_at((a, b), center_of(row)) != 0 {
      column_is_on_side(a, b, center_of(row), column + 1, -1)
    }
  }
}

// Each edge starts where the last one ended, so those exceptions cancel.
proof fn edges_count_alike(outline: Outline, x: Int, y: Int, count: Int) {
  spec edges = outline.edge_list()

  require 0 < count <= edges.size, x > 0, y > 0, x % pixel != 0, y % pixel != 0
  require every edge in edges {
    passes_by(upper_of(edge.0, edge.1), lower_of(edge.0, edge.1), x / pixel, y / pixel)
  }

  claim winding(edges[..count], x, y)
      - edge_turns_up_to(edges[..count], center_of(y / pixel), x / pixel)
    == shift_at(edges[count - 1].1, x, y) - shift_at(edges[0].0, x, y)

  edge_counts_alike(edges[count - 1].0, edges[count - 1].1, x, y)
  if count > 1 { edges_count_alike(outline, x, y, count - 1) }
}

proof fn inside_is_covered(picture: Bitmap, outline: Outline, x: Int, y: Int) {
  spec edges = outline.edge_list()

  require is_rendered(picture, outline), x % pixel != 0, y % pixel != 0, winding(edges, x, y) != 0

  claim x > 0 and y > 0 and picture.has_pixel(x / pixel, y / pixel)

  if x < 0 or y < 0 or y > picture.rows * pixel {
    prove every edge in edges { crossing(edge.0, edge.1, x, y) == 0 }
  } else if not picture.has_pixel(x / pixel, y / pixel) {
    edges_count_alike(outline, x, y, edges.size)
    turns_cancel(outline, center_of(y / pixel), edges.size)
    prove is_filled(picture, edges, y / pixel)
  }
}

spec fn is_rendered(picture: Bitmap, outline: Outline) -> Bool {
  (every corner in outline.corners { corner.x >= 0 and 0 <= corner.y <= picture.rows * pixel })
    and (every edge in outline.edge_list() {
      has_band(picture, edge.0, edge.1, outline.allowance + outline.error)
    })
    and every row in 0..picture.rows { is_filled(picture, outline.edge_list(), row) }
}

proof fn bands_and_inside_cover(picture: Bitmap, outline: Outline) {
  require is_rendered(picture, outline)
  claim covers(picture, outline)

  prove every x: Int, y: Int {
    if x % pixel != 0 and y % pixel != 0 and outline.has_cloth(x, y) {
      x > 0 and y > 0 and picture.has_pixel(x / pixel, y / pixel)
    }
  } by {
    reach = outline.allowance + outline.error
    if not outline.edge_list().any(((a, b)) => is_near_edge(a, b, reach, x, y)) {
      inside_is_covered(picture, outline, x, y)
    }
  }
}
