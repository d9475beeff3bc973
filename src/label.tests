import ./jobs { any_job }

test "a label goes in the thick part of a piece, and not in its hollow" {
  var piece = Bitmap(160, 160)
  for y in 0..160 {
    piece.set_run(y, 0, if y < 60 { 160 } else { 10 })
  }

  label = place(piece, letters: 6)
  expect label.center == Pixel { x: 80, y: 30 }
  expect 20.0 < label.size < 24.0
}

// This measures every line a pixel at a time.
fn plain_place(silhouette: Bitmap, letters: Int) -> Label {
  var center = Pixel { x: silhouette.columns / 2, y: silhouette.rows / 2 }, best = (0.0, 0)
  for i in 1..=samples {
    for j in 1..=samples {
      at = Pixel {
        x: silhouette.columns * i / (samples + 1),
        y: silhouette.rows * j / (samples + 1),
      }

      (along, across) = (plain_room(silhouette, at, 1, 0), plain_room(silhouette, at, 0, 1))
      fitting = min(F64(along) / (letter_width * F64(max(letters, 4))), F64(across) / height)

      // Of the places that allow the same size, the roomiest is best.
      merit = (min(fitting, largest_size), along * across)
      if merit.0 > best.0 or (merit.0 == best.0 and merit.1 > best.1) {
        (center, best) = (at, merit)
      }
    }
  }

  Label { center, size: best.0 }
}

// About how long a line through `at` can be, if it's centered there and stays in the silhouette.
fn plain_room(silhouette: Bitmap, at: Pixel, dx: Int, dy: Int) -> Int {
  var n = 0
  while silhouette.is_set(at.x + n * dx, at.y + n * dy)
      and silhouette.is_set(at.x - n * dx, at.y - n * dy) {
    n += 1
  }

  2 * n
}

test "a label goes where the plain search puts it" (letters: u8) {
  for shape in any_job(pieces: 2).shapes {
    silhouette = shape.upright.silhouette
    expect place(silhouette, letters) == plain_place(silhouette, letters)
  }
}
