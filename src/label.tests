fn polygon(corners: [(Int, Int)]) -> Outline {
  Outline { corners: corners.map(((x, y)) => Point { x: x * millimeter, y: y * millimeter }) }
}

fn block(length: Int, width: Int) -> Outline {
  polygon([(0, 0), (length, 0), (length, width), (0, width)])
}

test "a label goes in the thick part of a piece, and not in its hollow" {
  label = place(polygon([(0, 0), (160, 0), (160, 60), (10, 60), (10, 160), (0, 160)]), [6])
  expect label.lines[0].x == 80_000 and label.arrow.center.x == 80_000
  expect 25_000 < label.lines[0].y < 35_000
  expect 22_000 < label.size < 26_000
}

test "a second line takes more of a piece's width" {
  expect place(block(400, 38), [6]).size == 15_700
  expect place(block(400, 38), [6, 7]).size == 9700
}

test "a large piece has letters of 30 mm, even in an arm that a rough measure would miss" {
  expect place(block(900, 600), [6]).size == 30_000
  border = polygon([(0, 0), (9000, 0), (9000, 70), (20, 70), (20, 9000), (0, 9000)])
  expect place(border, [6]).size == 30_000
}

test "on a thin strip, the name, the note and the arrow are side by side" {
  label = place(block(400, 7), [6, 9])
  expect label.size == 5000 and label.arrow.length >= 12_000
  expect label.lines[0].x < label.lines[1].x < label.arrow.center.x
}

test "a short name leaves the only wide place to its note" {
  label = place(polygon([(0, 0), (35, 0), (35, 7), (8, 7), (8, 60), (0, 60)]), [2, 11])
  expect label.size == 5000 and label.lines[1].y < label.lines[0].y
}

test "a piece that's too thin for any label still has one" {
  sliver = polygon([(0, 0), (50, 0)])
  label = place(Outline { corners: sliver.corners + [Point { x: 0, y: 100 }] }, [6])
  expect label.size == 100 and label.arrow.length > 0
}
