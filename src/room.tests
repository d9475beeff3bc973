import sim
import ./geometry { distance_to_edge, winds_around }
import ./samples { any_job, polygon }

fn room_in(corners: [(Int, Int)], allowance: Size = 0) -> Room {
  Room(polygon(corners, allowance).at_origin(), row_height: 100)
}

test "a rectangle goes in the first place that isn't taken" {
  room = room_in([(0, 0), (30_000, 0), (30_000, 10_000), (0, 10_000)])
  first = room.first_place(20_000, 4000) else panic("there's room")
  expect first == Rectangle { left: 1, top: 100, width: 20_000, height: 4000 }
  expect room.first_place(9000, 4000, [first])?.left == 20_001
  expect room.first_place(11_000, 4000, [first])?.top == 4100
  expect room.first_place(11_000, 6000, [first]) is none
  expect room.best_center(20_000, 4000) == Point { x: 15_000, y: 5000 }
}

test "a slit parts the room, unless the allowance covers it" {
  slit: List<(Int, Int)> = [(30_000, 5000), (1000, 5000), (30_000, 5000)]
  corners = [(0, 0), (30_000, 0)] + slit + [(30_000, 10_000), (0, 10_000)]
  expect room_in(corners).first_place(2000, 5000) is none
  expect room_in(corners, allowance: 500).first_place(30_000, 10_000) is not none
}

test "a row's spans have nothing but cloth, and all of it that isn't near an edge" (_run: u8) {
  outline = any_job(pieces: 1).shapes[0].upright.outline
  (room, edges) = (Room(outline, row_height: sim.one_of([100, 1000, 2345])), outline.edges())
  for _ in 0..300 {
    high = outline.bounds().1
    at = Point { x: Sim.below(high.x), y: Sim.below(high.y) }
    gaps = edges.map(((a, b)) => distance_to_edge(F64(at.x), F64(at.y), a, b))
    gap = gaps.min_by(each => each) else panic("it has edges")
    row = room.rows.get(at.y / room.row_height)
    if row is some(spans) and spans.any(span => span.start <= at.x <= span.end) {
      expect gap <= F64(outline.allowance) or winds_around(edges, at)
    } else {
      slack = F64(room.row_height + 3)
      expect gap > F64(outline.allowance) - slack
      expect gap < slack or not winds_around(edges, at)
    }
  }
}
