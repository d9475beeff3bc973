import sim
import ./geometry { distance_between_edges, edges_cross, winds_around }
import ./plain_silhouette { plain_render }
import ./samples { polygon }

fn as_text(picture: Bitmap) -> List<Text> {
  List.filled_by(picture.rows, y => {
    List.filled_by(picture.columns, x => if picture.is_set(x, y) { "#" } else { "." }).join("")
  })
}

fn rendered(corners: [(Int, Int)], allowance: Size = 0) -> List<Text> {
  as_text(render(polygon(corners, allowance).at_origin()))
}

test "a piece that ends on a pixel's border takes no more, and a hair over takes a whole pixel" {
  expect rendered([(0, 0), (3000, 0), (3000, 2000), (0, 2000)]) == ["###", "###"]
  expect rendered([(0, 0), (3001, 0), (3000, 2000), (0, 2000)]) == ["####", "####"]
  expect rendered([(0, 0), (3000, 0), (0, 3000)]) == ["###", "##.", "#.."]
}

test "a sliver that misses every pixel's center is still covered" {
  expect rendered([(0, 0), (4000, 1), (0, 2)]) == ["####"]
}

test "a tail on a pixel's border takes the pixels on one side, and a slit takes none" {
  triangle: List<(Int, Int)> = [(0, 0), (2000, 0), (0, 2000)]
  expect rendered(triangle + [(0, 0), (-2000, 0)]) == ["####", "..#."]
  expect rendered(triangle + [(0, 4000)]) == ["##", "#.", "#.", "#."]
  expect rendered(triangle + [(0, 1000), (1000, 1000), (0, 1000)]) == ["##", "#."]
}

test "the allowance goes around a corner" {
  expect rendered([(0, 0), (1000, 0), (1000, 1000), (0, 1000)], allowance: 4000)
    == [".#######."] + List<Text>.filled(7, "#########") + [".#######."]
}

// Often on a pixel's border or center, or a micrometer from one.
fn any_measure(pixels: Int) -> Int {
  Sim.below(pixels) * pixel + sim.one_of([0, 0, 1, 500, 999, Sim.below(pixel)])
}

// The outlines may be concave, cross themselves and repeat a corner.
test "a pixel is set if the piece's cloth comes into it, and is clear if that stays away" (n: u8) {
  corners = List.filled_by(3 + Int(n) % 5, _ => (any_measure(12), any_measure(12)))
  outline = polygon(corners, sim.one_of([0, any_measure(1), any_measure(5)])).at_origin()
  trace(outline)
  picture = render(outline)
  edges = outline.edges()
  for row in -1..=picture.rows {
    for column in -1..=picture.columns {
      (x, y) = (column * pixel, row * pixel)
      square = polygon([(x, y), (x + pixel, y), (x + pixel, y + pixel), (x, y + pixel)])
      var gap = F64.infinity(), is_entered = false
      for (a, b) in edges {
        is_entered |= x < a.x < x + pixel and y < a.y < y + pixel
        is_entered |= edges_cross(a, b, square.corners[0], square.corners[2])
        is_entered |= edges_cross(a, b, square.corners[1], square.corners[3])
        for (c, d) in square.edges() { gap = min(gap, distance_between_edges(a, b, c, d)) }
      }

      is_inside = winds_around(edges, Point { x: x + pixel / 2, y: y + pixel / 2 })
      if is_entered or is_inside or gap < F64(outline.allowance) - 1e-6 {
        expect picture.is_set(column, row)
      } else if gap > F64(outline.allowance) + 1e-6 {
        expect not picture.is_set(column, row)
      }
    }
  }
}

// Corners are often level with each other, and the outline may go back over some of its edges.
fn any_outline_with_tails() -> Outline {
  var corners: List<(Int, Int)> = [(3000, 3000), (4000, 3000), (3000, 4000)]
  for _ in 0..Sim.below(6) {
    (x, y) = corners[corners.size - 1]
    (far_x, far_y) = (any_measure(8), any_measure(8))
    corners.push(sim.one_of([(far_x, y), (x, far_y), (far_x, far_y)]))
  }

  corners.append(corners.last_items(Sim.below(corners.size - 1)).reversed())
  polygon(corners, sim.one_of([0, 0, 0, 1])).at_origin()
}

// No other piece has this one's pixels, so none can have such a point inside it.
test "every point of a seam line is in a set pixel, or on the border of one" (_n: u8) {
  outline = any_outline_with_tails()
  trace(outline)
  picture = render(outline)
  for (a, b) in outline.edges() {
    // These are in 32nds of a micrometer, so that they're exactly on the edge.
    side = 32 * pixel
    for step in 0..=32 {
      (x, y) = (32 * a.x + step * (b.x - a.x), 32 * a.y + step * (b.y - a.y))
      (columns, rows) = ([(x - 1).floor_div(side), x / side], [(y - 1).floor_div(side), y / side])
      expect columns.any(column => rows.any(row => picture.is_set(column, row)))
    }
  }
}

// Sides of 3, 4 and 5 make the band's straight part end on a whole micrometer.
test "the silhouette is the plain renderer's" (n: u8) {
  scale = sim.one_of([6, 40, 400])
  var corners = List.filled_by(3 + Int(n) % 12, _ => (any_measure(scale), any_measure(scale)))
  (x, y) = corners[corners.size - 1]
  corners.push((x + sim.one_of([-3000, 3000, 0]), y + sim.one_of([-4000, 4000, 0])))
  outline = polygon(corners, sim.one_of([0, 5000, any_measure(1), any_measure(20)])).at_origin()
  trace(outline)
  expect render(outline) == plain_render(outline)
}

test "so it is for an outline with tails" (_n: u8) {
  outline = any_outline_with_tails()
  trace(outline)
  expect render(outline) == plain_render(outline)
}

test "a half has no allowance on its fold" {
  half = polygon([(0, 0), (0, 1000), (1000, 1000), (1000, 0)], 3500)
    .at_origin()
    .measured_from(Point { x: 0, y: 3500 })
  expect as_text(render_below_fold(half)) == List<Text>.filled(4, "########") + [".######."]
}

// The whole piece's box is a whole number of pixels each side of the fold, so the two line up.
test "a half takes just the pixels that its whole piece has below the fold" (n: u8) {
  allowance = sim.one_of([1, any_measure(5) + 1])
  between = List.filled_by(Int(n) % 5, _ => (any_measure(12), any_measure(12) + 1))
    + [(any_measure(12), 20 * pixel - allowance)]
  corners = [(0, 0)] + between + [(any_measure(12) + 1, 0)]
  whole = rendered(corners + between.reversed().map(((x, y)) => (x, -y)), allowance)
  half = polygon(corners, allowance).at_origin().measured_from(Point { x: 0, y: allowance })
  expect as_text(render_below_fold(half)) == whole[20..]
}
