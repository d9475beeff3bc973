// The room inside a piece's cutting line, in micrometers. A silhouette won't do for this, since it
// rounds outward and closes up slits.
import ./outline { Outline, Point, nearest }

pub data Span { start: Int, end: Int }
pub data Rectangle { left: Int, top: Int, width: Int, height: Int }

// The piece is cut into rows along the cloth, from y = 0 down. Each has its spans in order, and a
// span is inside the cutting line from the top of its row to the bottom.
pub type Room { row_height: Int, rows: List<List<Span>> }

// In a row, an edge lies within `span`, and adds `turn` to the winding on its right.
data Passage { span: Span, turn: Int }

pub fn Room.new(outline: Outline, row_height: Int) -> Room {
  require row_height > 0

  // An edge along a fold isn't cut.
  all = outline.edges()
  var waiting = List.filled_by(all.size, i => Edge(all[i].0, all[i].1, outline.allowance))
  for i in reverse outline.folds { _ = waiting.swap_remove(i) }
  waiting.sort_by_int(edge => -edge.upper.y)

  var near = List<Edge>(), passages = List<Passage>(), spans = List<Span>()

  // The first row is left empty, since it touches the top of the piece, which may be a fold.
  var rows: List<List<Span>> = [[]]
  for row in 1..outline.bounds().1.y / row_height {
    (top, bottom) = (row * row_height, (row + 1) * row_height)
    while waiting.last() is some(edge) and edge.upper.y - edge.allowance <= bottom {
      near.push(edge)
      _ = waiting.pop()
    }

    near.retain(edge => edge.lower.y + edge.allowance >= top)
    passages.clear()
    spans.clear()
    for edge in near {
      if edge.passage(top, bottom) is some(passage) { passages.push(passage) }
      if edge.band(top, bottom) is some(span) { spans.push(span) }
    }

    add_inside(edit spans, edit passages)
    rows.push(joined(edit spans))
  }

  Room { row_height, rows }
}

// Adds the gaps between the edges that the seam line winds around.
fn add_inside(edit spans: List<Span>, edit passages: [Passage]) {
  passages.sort_by(passage => passage.span.start)
  var winding = 0, passed = Int.min_value()
  for passage in passages {
    if winding != 0 and passed < passage.span.start {
      spans.push(Span { start: passed, end: passage.span.start })
    }

    winding += passage.turn
    passed = max(passed, passage.span.end)
  }
}

fn joined(edit spans: [Span]) -> List<Span> {
  spans.sort_by(span => span.start)
  var row = List<Span>()
  for span in spans {
    if edit row.last() is some(last) and span.start <= last.end {
      last.end = max(last.end, span.end)
    } else {
      row.push(span)
    }
  }

  row
}

// An edge of the seam line. The band of allowance along it has round ends and straight sides, and
// its right side begins `drop` below the edge's upper end and `shift` to the right of it.
data Edge {
  upper: Point,
  lower: Point,
  turn: Int,
  allowance: Int,
  slope: F64,
  shift: F64,
  drop: F64,
}

fn Edge.new(a: Point, b: Point, allowance: Int) -> Edge {
  (upper, lower) = if (a.y, a.x) <= (b.y, b.x) { (a, b) } else { (b, a) }
  (dx, dy) = (F64(lower.x - upper.x), F64(lower.y - upper.y))
  scale = if a == b { 0.0 } else { F64(allowance) / (dx * dx + dy * dy).sqrt() }
  Edge {
    upper,
    lower,
    turn: (b.y - a.y).sign(),
    allowance,
    slope: if a.y == b.y { 0.0 } else { dx / dy },
    shift: dy * scale,
    drop: -dx * scale,
  }
}

fn Edge.passage(self, top: Int, bottom: Int) -> Passage? {
  if @lower.y < top or bottom < @upper.y { return none }
  first = @upper.x + nearest(@slope * F64(max(top - @upper.y, 0)))
  last = @lower.x - nearest(@slope * F64(max(@lower.y - bottom, 0)))
  Passage {
    span: Span { start: min(first, last) - 1, end: max(first, last) + 1 },
    turn: if @upper.y <= top < @lower.y { @turn } else { 0 },
  }
}

// A band is convex, so what it has at both the top of a row and the bottom, it has in between.
fn Edge.band(self, top: Int, bottom: Int) -> Span? {
  if top < @upper.y - @allowance or @lower.y + @allowance < bottom { return none }
  start = nearest(max(@side(top, -1.0), @side(bottom, -1.0))) + 1
  end = nearest(min(@side(top, 1.0), @side(bottom, 1.0))) - 1
  if start < end { Span { start, end } } else { none }
}

// Where the band ends at y, on the left if `way` is -1 and on the right if it's 1.
fn Edge.side(self, y: Int, way: F64) -> F64 {
  if @turn == 0 {
    return @round_end(if way < 0.0 { @upper } else { @lower }, y, way)
  }

  down = F64(y - @upper.y) - way * @drop
  if down < 0.0 { return @round_end(@upper, y, way) }
  if down > F64(@lower.y - @upper.y) { return @round_end(@lower, y, way) }
  F64(@upper.x) + way * @shift + @slope * down
}

fn Edge.round_end(self, center: Point, y: Int, way: F64) -> F64 {
  F64(center.x) + way * F64(@allowance * @allowance - (y - center.y) * (y - center.y)).sqrt()
}

// The highest place for a rectangle of this size that's clear of those `taken`, on the left.
pub fn Room.first_place(self, width: Int, height: Int, taken: [Rectangle] = []) -> Rectangle? {
  for row in 0..@rows.size {
    if @spans_below(row, width, height, taken).first() is some(span) {
      return Rectangle { left: span.start, top: row * @row_height, width, height }
    }
  }

  none
}

// The middle of the widest place for a rectangle of this size.
pub fn Room.best_center(self, width: Int, height: Int) -> Point? {
  var widest = 0, centers = List<Point>()
  for row in 0..@rows.size {
    for span in @spans_below(row, max(width, widest), height, []) {
      if span.width() < widest { continue }
      if span.width() > widest { centers.clear() }
      widest = span.width()
      y = row * @row_height + height.round_up(@row_height) / 2
      centers.push(Point { x: span.start + widest / 2, y })
    }
  }

  centers.get(centers.size / 2)
}

// The spans of at least this width that are free for this height, from the top of a row.
fn Room.spans_below(self, first: Int, width: Int, height: Int, taken: [Rectangle]) -> List<Span> {
  (top, last) = (first * @row_height, first + height.ceil_div(@row_height) - 1)
  if last >= @rows.size { return [] }

  // Most places are ruled out by the two outer rows.
  var spans = shared(@rows[first], @rows[last], width)
  for other in taken {
    if other.top < top + height and top < other.top + other.height {
      before = Span { start: Int.min_value(), end: other.left }
      after = Span { start: other.left + other.width, end: Int.max_value() }
      spans = shared(spans, [before, after], width)
    }
  }

  for row in first + 1..last {
    if spans.is_empty() { break }
    spans = shared(spans, @rows[row], width)
  }

  spans
}

fn Span.width(self) -> Int { @end - @start }

// What's in both rows, and at least this wide.
fn shared(ours: [Span], theirs: [Span], width: Int) -> List<Span> {
  var both = List<Span>(), i = 0, j = 0
  while i < ours.size and j < theirs.size {
    span = Span { start: max(ours[i].start, theirs[j].start), end: min(ours[i].end, theirs[j].end) }
    if span.width() >= width { both.push(span) }
    if ours[i].end < theirs[j].end { i += 1 } else { j += 1 }
  }

  both
}
