// Finds the place inside a silhouette where its name can be written largest.
import ./bitmap { Bitmap, Pixel }

// `size` is the height of the letters, in pixels. There's room below them for a grain arrow.
pub data Label { center: Pixel, size: F64 }

const largest_size = 30.0

// A label's height, and the width of each of its letters with some margin, as multiples of its
// size.
const height = 2.6
const letter_width = 0.7

// Tries a grid of this many points each way.
const samples = 15

pub fn place(silhouette: Bitmap, letters: Int) -> Label {
  var center = Pixel { x: silhouette.columns / 2, y: silhouette.rows / 2 }, best = (0.0, 0)
  for i in 1..=samples {
    // The last run that was found down this column goes from `top` up to `bottom`.
    var top = 0, bottom = 0
    for j in 1..=samples {
      at = Pixel {
        x: silhouette.columns * i / (samples + 1),
        y: silhouette.rows * j / (samples + 1),
      }

      if not silhouette.is_set(at.x, at.y) { continue }
      if at.y >= bottom {
        (top, bottom) = (at.y, at.y + 1)
        while silhouette.is_set(at.x, top - 1) { top -= 1 }
        while silhouette.is_set(at.x, bottom) { bottom += 1 }
      }

      along = room(silhouette.run_start(at), at.x, silhouette.run_end(at))
      across = room(top, at.y, bottom)
      fitting = min(F64(along) / (letter_width * F64(max(letters, 4))), F64(across) / height)

      // Of the places that allow the same size, the roomiest is best.
      merit = (min(fitting, largest_size), along * across)
      if merit.0 > best.0 or (merit.0 == best.0 and merit.1 > best.1) {
        (center, best) = (at, merit)
      }
    }
  }

  Label { center, size: best.0 }
}

// About how long a line can be, if it's centered on `at` and stays from `start` up to `end`.
fn room(start: Int, at: Int, end: Int) -> Int { 2 * min(at - start + 1, end - at) }
