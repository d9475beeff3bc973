import sim
import ./jobs { any_job }

test "a label goes in the thick part of a piece, and not in its hollow" {
  var piece = Bitmap(160, 160)
  for y in 0..160 {
    piece.set_run(y, 0, if y < 60 { 160 } else { 10 })
  }

  label = place(piece, letters: 6)
  expect label.center == Pixel { x: 80, y: 30 }
  expect 20.0 < label.size < 24.0
}

// This measures every line a pixel at a time.
fn plain_place(silhouette: Bitmap, letters: Int) -> Label {
  on_grid = plain_best(silhouette, letters, samples + 1, samples + 1)
  if on_grid.size >= legible_size { return on_grid }
  plain_best(silhouette, letters, silhouette.columns + 1, silhouette.rows + 1)
}

// Tries the points that divide the silhouette into this many parts each way.
fn plain_best(silhouette: Bitmap, letters: Int, parts_along: Int, parts_across: Int) -> Label {
  var center = Pixel { x: silhouette.columns / 2, y: silhouette.rows / 2 }, best = (0.0, 0)
  for i in 1..parts_along {
    for j in 1..parts_across {
      at = Pixel { x: silhouette.columns * i / parts_along, y: silhouette.rows * j / parts_across }
      room = plain_room(silhouette, at, 1, 0) * plain_room(silhouette, at, 0, 1)

      // Of the places that allow the same size, the roomiest is best.
      merit = (min(plain_size(silhouette, at, letters), largest_size), room)
      if merit.0 > best.0 or (merit.0 == best.0 and merit.1 > best.1) {
        (center, best) = (at, merit)
      }
    }
  }

  Label { center, size: best.0 }
}

// The size of the largest label that fits at a pixel.
fn plain_size(silhouette: Bitmap, at: Pixel, letters: Int) -> F64 {
  (along, across) = (plain_room(silhouette, at, 1, 0), plain_room(silhouette, at, 0, 1))
  min(F64(along) / (letter_width * F64(max(letters, 4))), F64(across) / height)
}

// About how long a line through `at` can be, if it's centered there and stays in the silhouette.
fn plain_room(silhouette: Bitmap, at: Pixel, dx: Int, dy: Int) -> Int {
  var n = 0
  while silhouette.is_set(at.x + n * dx, at.y + n * dy)
      and silhouette.is_set(at.x - n * dx, at.y - n * dy) {
    n += 1
  }

  2 * n
}

test "a label goes where the plain search puts it" (letters: u8) {
  for shape in any_job(pieces: 2).shapes {
    silhouette = shape.upright.silhouette
    expect place(silhouette, letters) == plain_place(silhouette, letters)
  }
}

// A few bars, which are often thin and along the box's edges, as a facing's or a border's are.
fn any_frame() -> Bitmap {
  var piece = Bitmap(1 + Sim.below(400), 1 + Sim.below(400))
  for _ in 0..=Sim.below(3) {
    thickness = 1 + Sim.below(sim.one_of([3, 30]))
    (columns, rows) = sim.one_of([
      (min(thickness, piece.columns), piece.rows),
      (piece.columns, min(thickness, piece.rows)),
    ])
    (x, y) = (any_offset(piece.columns - columns), any_offset(piece.rows - rows))
    for row in y..y + rows { piece.set_run(row, x, x + columns) }
  }

  piece
}

fn any_offset(room: Int) -> Int { sim.one_of([0, room, Sim.below(room + 1)]) }

test "a label is on its piece, and is under 5 mm only if no pixel has more room" (letters: u8) {
  (piece, count) = (any_frame(), Int(letters) % 30)
  label = place(piece, count)
  expect piece.is_set(label.center.x, label.center.y)
  expect 0.0 < label.size <= plain_size(piece, label.center, count)
  if label.size >= 5.0 { return }
  for y in 0..piece.rows {
    for x in 0..piece.columns {
      expect plain_size(piece, Pixel { x, y }, count) <= label.size
    }
  }
}

test "a second line takes more of a piece's width" {
  var piece = Bitmap(400, 38)
  for y in 0..38 { piece.set_run(y, 0, 400) }
  expect place(piece, letters: 6, lines: 2).size.is_near(10.0, 0.001)
}
