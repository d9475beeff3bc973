import ./pictures { Sketch }

type Offset = Int where 0 <= it <= 200

test "a pixel is set just where a run was drawn" (sketch: Sketch) {
  picture = sketch.draw()
  for y in -1..=picture.rows {
    for x in -1..=picture.columns { expect picture.is_set(x, y) == sketch.covers(x, y) }
  }
}

test "toggling lays a piece down, and then lifts it off" (sketch: Sketch, x: Offset, y: Bool) {
  piece = sketch.draw()
  at = Pixel { x, y: Int(y) }
  blank = Bitmap(x + piece.columns, piece.rows + 1)
  var cloth = copy blank
  cloth.toggle(piece, at)
  for row in 0..cloth.rows {
    for column in 0..cloth.columns {
      expect cloth.is_set(column, row) == sketch.covers(column - at.x, row - at.y)
    }
  }

  cloth.toggle(piece, at)
  expect cloth == blank
}

test "the overlap test agrees with a pixel-by-pixel check" (
  taken: Sketch,
  sketch: Sketch,
  x: Offset,
  y: Bool,
  first_row: u8,
) {
  piece = sketch.draw()
  var cloth = Bitmap(max(taken.columns, x + piece.columns), 7)
  cloth.toggle(taken.draw(), Pixel { x: 0, y: 0 })
  at = Pixel { x, y: Int(y) }
  found = cloth.find_overlap(piece, at, Int(first_row) % piece.rows)
  expect (found is not none) == cloth.overlaps_by_pixel(piece, at)
}

test "one shared pixel is found at every shift, on both sides of each word and vector" {
  for columns in [1, 64, 65, 256, 257, 513, 769, 1025] {
    for x in 0..=64 {
      for column in [0, 63, 64, 255, 256, 511, 512, 768, 1024].filter(each => each < columns) {
        var piece = Bitmap(columns, 1), cloth = Bitmap(x + columns, 1)
        piece.set_run(0, column, column + 1)

        // All the cloth is taken but the pixel that the piece needs, and then that is too.
        cloth.set_run(0, 0, x + column)
        cloth.set_run(0, x + column + 1, cloth.columns)
        expect cloth.find_overlap(piece, Pixel { x, y: 0 }, 0) is none
        cloth.set_run(0, x + column, x + column + 1)
        expect cloth.find_overlap(piece, Pixel { x, y: 0 }, 0) == Pixel { x: column, y: 0 }
      }
    }
  }
}

test "no row is skipped, however many there are" {
  columns = each(1, 257, 513, 769, 1025)
  for rows in 1..=60 {
    for y in 0..rows {
      var piece = Bitmap(columns, rows)
      piece.set_run(y, 0, 1)
      expect piece.find_overlap(piece, Pixel { x: 0, y: 0 }, rows / 2) == Pixel { x: 0, y }
    }
  }
}

test "masking two rows agrees with a pixel-by-pixel check" (a: Sketch, b: Sketch, place: u16) {
  (piece, other) = (a.draw(), b.draw())
  x = Int(place) % (piece.columns + other.columns - 1) - (piece.columns - 1)
  (start, end) = (max(-x, 0), min(piece.columns, other.columns - x))
  for y in 0..piece.rows {
    for other_y in 0..other.rows {
      at = Pixel { x, y: other_y }
      shared = List.filled_by(piece.columns, column => column).filter(column => {
        piece.is_set(column, y) and other.is_set(x + column, other_y)
      })

      expect piece.last_shared(y, other, at, start, end) == shared.last()
      for column in start..end by 61 {
        is_near = shared.any(each => 0 <= column / 64 - each / 64 < vector_words)
        expect piece.overlaps_near(y, other, at, column) == is_near
      }
    }
  }
}

test "a row's extent is from its first pixel to its last" (sketch: Sketch) {
  picture = sketch.draw()
  for y in 0..picture.rows {
    set = List.filled_by(picture.columns, x => x).filter(x => sketch.covers(x, y))
    expect picture.extent(y) == set.first().map(first => (first, set[set.size - 1] + 1))
  }
}

test "the rows above a given one can be left out" (sketch: Sketch, rows: u8) {
  top = Int(rows) % (sketch.rows + 1)
  rest = sketch.draw().rows_from(top)
  for y in 0..=sketch.rows {
    for x in 0..=sketch.columns { expect rest.is_set(x, y) == sketch.covers(x, y + top) }
  }
}
