import ./pictures { Sketch }

fn block(columns: Size, rows: Size) -> Bitmap {
  var picture = Bitmap(columns, rows)
  for y in 0..rows { picture.set_run(y, 0, columns) }
  picture
}

test "sliding skips no position that fits" (taken: Sketch, sketch: Sketch, start: u8) {
  piece = sketch.draw()
  var cloth = Cloth(6)
  cloth.unroll(1400)
  cloth.toggle(taken.draw(), Pixel { x: 0, y: 0 })
  last = 1400 - piece.columns
  var expected: Int? = none
  for x in reverse Int(start)..=last {
    if cloth.taken.find_overlap(piece, Pixel { x, y: 0 }, 0) is none { expected = x }
  }

  expect cloth.slide(piece, Pixel { x: start, y: 0 }, last) == expected
}

test "a piece goes snugly beside another, from either edge" {
  var cloth = Cloth(100)
  cloth.toggle(block(10, 45), Pixel { x: 0, y: 0 })
  expect cloth.find_spot(block(10, 20), room: 80, from_bottom: false, first: 0, last: 20)
    == Pixel { x: 0, y: 45 }
  expect cloth.find_spot(block(10, 20), room: 80, from_bottom: true, first: 0, last: 20)
    == Pixel { x: 0, y: 80 }
  expect cloth.find_spot(block(10, 55), room: 45, from_bottom: false, first: 0, last: 20)
    == Pixel { x: 0, y: 45 }
  expect cloth.find_spot(block(10, 56), room: 44, from_bottom: false, first: 0, last: 10)
    == Pixel { x: 10, y: 0 }
  expect cloth.find_spot(block(10, 56), room: 44, from_bottom: false, first: 0, last: 9) is none
}
