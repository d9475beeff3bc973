import ./samples { polygon }

fn block(length: Int, width: Int) -> Outline {
  polygon([(0, 0), (length, 0), (length, width), (0, width)])
}

// An L, with an arm along the cloth and a leg across it.
fn bracket(length: Int, arm: Int, leg: Int, width: Int) -> Outline {
  polygon([(0, 0), (length, 0), (length, arm), (leg, arm), (leg, width), (0, width)])
}

test "a label goes in the thick part of a piece, and not in its hollow" {
  label = Label(bracket(length: 160_000, arm: 60_000, leg: 10_000, width: 160_000), [6])
  expect label.lines[0].x == 80_000 and label.arrow.center.x == 80_000
  expect 25_000 < label.lines[0].y < 35_000
  expect 22_000 < label.size < 26_000
}

test "a second line takes more of a piece's width" {
  expect Label(block(400_000, 38_000), [6]).size == 15_700
  expect Label(block(400_000, 38_000), [6, 7]).size == 9700
}

test "a large piece has letters of 30 mm, even in an arm that a rough measure would miss" {
  expect Label(block(900_000, 600_000), [6]).size == 30_000
  expect Label(bracket(length: 9_000_000, arm: 70_000, leg: 20_000, width: 9_000_000), [6]).size
    == 30_000
}

test "on a thin strip, the name, the note and the arrow are side by side" {
  label = Label(block(400_000, 7000), [6, 9])
  expect label.size == 5000 and label.arrow.length >= 12_000
  expect label.lines[0].x < label.lines[1].x < label.arrow.center.x
}

test "a short name leaves the only wide place to its note" {
  label = Label(bracket(length: 35_000, arm: 7000, leg: 8000, width: 60_000), [2, 11])
  expect label.size == 5000 and label.lines[1].y < label.lines[0].y
}

test "a piece that's too thin for any label still has one" {
  label = Label(polygon([(0, 0), (50_000, 0), (0, 100)]), [6])
  expect label.size == 100 and label.arrow.length > 0
}
