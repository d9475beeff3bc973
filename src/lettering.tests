// Reads an outline's lettering back from a drawing, and measures it by plain geometry.
import ./geometry { distance_to_edge, edges_cross, winds_around }
import ./job { Pose }
import ./outline { Point }

// In micrometers, from the outline's own origin.
pub data Area { left: Int, top: Int, right: Int, bottom: Int }

// `areas` has one for each line of text, and then the arrow's.
pub data Lettering { size: Int, areas: List<Area>, arrow: List<Point>, stroke: Int }

fn micrometers(number: Str) -> Int {
  number.to_float().map(value => outline.nearest(1000.0 * value)) else panic("it's a number")
}

fn between(text: Str, before: Str, after: Str) -> Str {
  (_, some(rest)) = text.cut_text(before) else panic("the drawing has it")
  rest.cut_text(after).0
}

fn attribute(element: Str, name: Str) -> Int { micrometers(between(element, " {name}=\"", "\"")) }

// Each outline's, in the plan's order.
pub fn read_lettering(svg: Str) -> List<Lettering> {
  svg.split_text("<g transform").list()[1..].map(group => {
    texts = group.split_text("<text").list()[1..].map(text => Text(text))
    line = between(group, "<polyline", "/>")
    arrow = between(line, "points=\"", "\"").words().map(word => {
      (x, some(y)) = word.cut(',') else panic("it's a point")
      Point { x: micrometers(x), y: micrometers(y) }
    })

    stroke = attribute(line, "stroke-width")
    areas = texts.map(text => text_area(text)) + [around(arrow, stroke.ceil_div(2))]
    Lettering { size: attribute(texts[0], "font-size"), areas, arrow, stroke }
  })
}

// A letter is 0.6 of its size wide. It rises by up to its size, and drops by up to a quarter of it.
fn text_area(text: Str) -> Area {
  (x, y, size) = (attribute(text, "x"), attribute(text, "y"), attribute(text, "font-size"))
  half = between(text, "text-anchor=\"middle\">", "<").char_count() * size * 3 / 10
  Area { left: x - half, top: y - size, right: x + half, bottom: y + size / 4 }
}

fn around(points: [Point], margin: Int) -> Area {
  (xs, ys) = (points.map(at => at.x).sorted(), points.map(at => at.y).sorted())
  last = points.size - 1
  Area {
    left: xs[0] - margin,
    top: ys[0] - margin,
    right: xs[last] + margin,
    bottom: ys[last] + margin,
  }
}

pub fn Area.meets(self, other: Area) -> Bool {
  @left < other.right and other.left < @right and @top < other.bottom and other.top < @bottom
}

// An area is sampled on a grid with this many steps each way.
const steps_along = 20
const steps_across = 4

// The grid's columns from coarse to fine: the ends, the middle, the quarters and so on. The order
// only saves time, since most areas that a search tries are ruled out by the first few.
const columns: List<Int> =
  List.filled_by(steps_along + 1, i => i).sorted_by(i => -i.gcd(steps_along))

// Two allowances that overlap by less than `overlap` are taken to have a cut between them.
pub fn Area.is_inside(self, pose: Pose, overlap: Int = 0) -> Bool {
  if pose.is_on_fold and @top < 0 { return false }
  (edges, allowance) = (pose.outline.edges(), pose.outline.allowance)
  for i in columns {
    for j in 0..=steps_across {
      x = @left + (@right - @left) * i / steps_along
      y = @top + (@bottom - @top) * j / steps_across
      if not is_cloth(Point { x, y }, edges, allowance) { return false }
    }
  }

  // Those points may miss a slit. With no allowance it's cut, however thin it is.
  every i in 0..edges.size {
    (a, b) = edges[i]
    pose.outline.folds.has(i)
      or if allowance == 0 {
        not @is_cut_by(a, b)
      } else {
        @points_beside(a, b, allowance + 2).all(at => is_cloth(at, edges, allowance - overlap))
      }
  }
}

fn is_cloth(at: Point, edges: [(Point, Point)], allowance: Int) -> Bool {
  edges.any(((a, b)) => distance_to_edge(F64(at.x), F64(at.y), a, b) <= F64(allowance))
    or winds_around(edges, at)
}

// The area's points at this distance on either side of an edge, about every 0.05 mm along it.
fn Area.points_beside(self, a: Point, b: Point, distance: Int) -> List<Point> {
  var points = List<Point>()
  if a == b or not @meets(around([a, b], distance)) { return points }
  (dx, dy) = (b.x - a.x, b.y - a.y)
  length = F64(dx * dx + dy * dy).sqrt()
  (scale, steps) = (F64(distance) / length, outline.nearest(length / 50.0) + 1)
  (x, y) = (outline.nearest(scale * F64(dy)), outline.nearest(scale * F64(-dx)))
  for i in 0..=steps {
    for way in [-1, 1] {
      at = Point { x: a.x + dx * i / steps + way * x, y: a.y + dy * i / steps + way * y }
      if @has(at) { points.push(at) }
    }
  }

  points
}

fn Area.has(self, at: Point) -> Bool { @left < at.x < @right and @top < at.y < @bottom }

fn Area.is_cut_by(self, a: Point, b: Point) -> Bool {
  @has(a)
    or @has(b)
    or edges_cross(a, b, Point { x: @left, y: @top }, Point { x: @right, y: @bottom })
    or edges_cross(a, b, Point { x: @left, y: @bottom }, Point { x: @right, y: @top })
}
