// Whether a piece is its own mirror image, so that both layers of folded cloth give the same piece.
import ./outline { Outline, Point, is_near_edge, rounding_error }

// The bottom layer gives the piece's mirror image in its grain line. Without a nap, that may also
// be turned end for end, which makes it the mirror image in a line across the grain.
pub fn is_symmetrical(piece: Outline, has_nap: Bool) -> Bool {
  image = piece.mirrored()
  are_alike(piece.at_origin(), image.at_origin())
    or (not has_nap and are_alike(piece.at_origin(), image.turned().at_origin()))
}

// Either one may stray from the true seam line. The measurements were rounded too, even in a piece
// with no error, since a sixteenth of an inch is 1587.5 micrometers.
fn slack_for(piece: Outline) -> Int { 2 * piece.error + 4 * rounding_error }

fn are_alike(piece: Outline, image: Outline) -> Bool {
  (ours, theirs, slack) = (piece.rings(), image.rings(), slack_for(piece))

  // A mirror image goes around the other way, unless it's a figure eight whose halves change
  // places.
  backward = theirs.map(ring => ring.reversed())
  ours.all(ring => backward.any(other => is_same_ring(ring, other, slack)))
    or ours.all(ring => theirs.any(other => is_same_ring(ring, other, slack)))
}

fn is_same_ring(ours: [Point], theirs: [Point], slack: Int) -> Bool {
  claim if result { stays_near(ours, theirs, slack) }

  for start in 0..theirs.size {
    if keep_together(ours, theirs, start, slack) { return true }
  }

  false
}

// Walks once around both rings, from our first corner and their edge at `start`. Either may have a
// corner where the other goes straight on.
fn keep_together(ours: [Point], theirs: [Point], start: Int, slack: Int) -> Bool {
  require 0 <= start < theirs.size
  claim if result { stays_near(ours, theirs, slack) }

  if not is_near(ours[0], corner(theirs, start), corner(theirs, start + 1), slack) { return false }

  var i = 0, j = start, here = ours[0]
  while i < ours.size or j < start + theirs.size {
    invariant every passed, point in ours { passed > i or is_near_ring(point, theirs, slack) }

    (our_next, their_next) = (corner(ours, i + 1), corner(theirs, j + 1))
    we_can = i < ours.size and is_near(our_next, corner(theirs, j), their_next, slack)
    they_can = j < start + theirs.size and is_near(their_next, corner(ours, i), our_next, slack)

    // The nearer corner goes first, or one walk could get around a sharp tip without the other.
    if we_can and (not they_can or gap_squared(here, our_next) <= gap_squared(here, their_next)) {
      (i, here) = (i + 1, our_next)
    } else if they_can {
      (j, here) = (j + 1, their_next)
    } else {
      return false
    }
  }

  true
}

spec fn stays_near(ours: [Point], theirs: [Point], slack: Int) -> Bool {
  every point in ours { is_near_ring(point, theirs, slack) }
}

spec fn is_near_ring(point: Point, ring: [Point], slack: Int) -> Bool {
  any i, a in ring {
    is_near_edge(a, ring[if i + 1 == ring.size { 0 } else { i + 1 }], slack, point.x, point.y)
  }
}

fn corner(ring: [Point], i: Int) -> Point { ring[i % ring.size] }

fn gap_squared(a: Point, b: Point) -> Int { (b.x - a.x) * (b.x - a.x) + (b.y - a.y) * (b.y - a.y) }

// Whether a point is within `slack` of the edge from a to b.
fn is_near(point: Point, a: Point, b: Point, slack: Int) -> Bool {
  claim result == is_near_edge(a, b, slack, point.x, point.y)

  (dx, dy) = (i128(b.x - a.x), i128(b.y - a.y))
  (x, y) = (i128(point.x - a.x), i128(point.y - a.y))
  (along, aside, length_squared) = (x * dx + y * dy, x * dy - y * dx, dx * dx + dy * dy)
  limit = i128(slack) * slack
  min(x * x + y * y, (x - dx) * (x - dx) + (y - dy) * (y - dy)) <= limit
    or (0 < along < length_squared and aside * aside <= limit * length_squared)
}
