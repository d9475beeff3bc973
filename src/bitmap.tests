import ./pictures { Sketch }

type Offset = Int where 0 <= it <= 200

test "a pixel is set just where a run was drawn" (sketch: Sketch) {
  picture = sketch.draw()
  for y in -1..=picture.rows {
    for x in -1..=picture.columns { expect picture.is_set(x, y) == sketch.covers(x, y) }
  }
}

test "toggling lays a piece down, and then lifts it off" (sketch: Sketch, x: Offset, y: Bool) {
  piece = sketch.draw()
  at = Pixel { x, y: Int(y) }
  blank = Bitmap(x + piece.columns, piece.rows + 1)
  var cloth = copy blank
  cloth.toggle(piece, at)
  for row in 0..cloth.rows {
    for column in 0..cloth.columns {
      expect cloth.is_set(column, row) == sketch.covers(column - at.x, row - at.y)
    }
  }

  cloth.toggle(piece, at)
  expect cloth == blank
}
