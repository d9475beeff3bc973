// A fold or a grain line.
import ./outline { Point }

// The straight line through two points, which runs from its tail to its head. They're Marks while a
// pattern is being read, and Points after that.
pub data Line<P: Equal> { tail: P, head: P } where tail != head

// The sign tells which side of the line a point is on.
pub fn side(line: Line<Point>, point: Point) -> Int {
  (tail, head) = (line.tail, line.head)
  (point.y - tail.y) * (head.x - tail.x) - (point.x - tail.x) * (head.y - tail.y)
}

pub fn is_on(line: Line<Point>, point: Point) -> Bool { side(line, point) == 0 }

// They may point opposite ways.
pub fn are_parallel(one: Line<Point>, other: Line<Point>) -> Bool {
  (a, b, c, d) = (one.tail, one.head, other.tail, other.head)
  (b.x - a.x) * (d.y - c.y) == (b.y - a.y) * (d.x - c.x)
}
