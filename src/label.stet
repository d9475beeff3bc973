// Finds a place inside a silhouette where its name can be written large.
import ./bitmap { Bitmap, Pixel }

// `size` is the height of the letters, in pixels. There's room below them for a grain arrow.
pub data Label { center: Pixel, size: F64 }

const largest_size = 30.0

// A label's height, and the width of each of its letters with some margin, as multiples of its
// size.
const height = 2.6
const letter_width = 0.7

// What a second line of text adds to that height.
pub const line_height = 1.2

// Tries a grid of this many points each way. That can miss the arms of a thin piece, so if the
// label would be smaller than `legible_size`, it tries every pixel.
const samples = 15
const legible_size = 5.0

// `letters` is the length of the longest line.
pub fn place(silhouette: Bitmap, letters: Int, lines: Int = 1) -> Label {
  (columns, rows) = (silhouette.columns, silhouette.rows)
  on_grid = best_of(silhouette, letters, lines, grid_lines(columns), grid_lines(rows))
  if on_grid.size >= legible_size { return on_grid }
  best_of(silhouette, letters, lines, List.filled_by(columns, x => x), List.filled_by(rows, y => y))
}

fn grid_lines(size: Int) -> List<Int> {
  List.filled_by(samples, i => size * (i + 1) / (samples + 1))
}

// The best label that's centered in one of these columns and rows, which are in order.
fn best_of(silhouette: Bitmap, letters: Int, lines: Int, columns: [Int], rows: [Int]) -> Label {
  full_height = height + line_height * F64(lines - 1)
  var center = Pixel { x: silhouette.columns / 2, y: silhouette.rows / 2 }, best = (0.0, 0)
  for x in columns {
    // The last run that was found down this column goes from `top` up to `bottom`.
    var top = 0, bottom = 0
    for y in rows {
      at = Pixel { x, y }
      if not silhouette.is_set(at.x, at.y) { continue }
      if at.y >= bottom {
        (top, bottom) = (at.y, at.y + 1)
        while silhouette.is_set(at.x, top - 1) { top -= 1 }
        while silhouette.is_set(at.x, bottom) { bottom += 1 }
      }

      along = room(silhouette.run_start(at), at.x, silhouette.run_end(at))
      across = room(top, at.y, bottom)
      fitting = min(F64(along) / (letter_width * F64(max(letters, 4))), F64(across) / full_height)

      // Of the places that allow the same size, the roomiest is best.
      merit = (min(fitting, largest_size), along * across)
      if merit.0 > best.0 or (merit.0 == best.0 and merit.1 > best.1) {
        (center, best) = (at, merit)
      }
    }
  }

  Label { center, size: best.0 }
}

// About how long a line can be, if it's centered on `at` and stays from `start` up to `end`.
fn room(start: Int, at: Int, end: Int) -> Int { 2 * min(at - start + 1, end - at) }
