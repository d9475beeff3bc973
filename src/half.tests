import ./geometry { distance }
import ./samples { Given }

test "an opened half is the same on both sides of any fold" (a: Given, b: Given, c: Given) {
  if a == b { return }
  (fold, corner) = (Line { tail: a.point(), head: b.point() }, c.point())
  half = Half.of(fold, [fold.tail, corner, fold.head].map(end => Stretch { end }), allowance: 7)
  expect (half is none) == outline.are_in_line([fold.tail, corner, fold.head])
  whole = half?.opened() else return
  expect whole.corners[..3] == [fold.tail, corner, fold.head] and whole.corners.size == 4
  expect whole.allowance == 7 and whole.error <= 1

  (image, slack) = (whole.corners[3], 0.71 * F64(whole.error) + 0.001)
  for end in [fold.tail, fold.head] {
    expect distance(end, image).is_near(distance(end, corner), slack)
  }

  expect F64(side(fold, image) + side(fold, corner)).abs() <= slack * distance(fold.tail, fold.head)
}

test "a straight curve along a slanted fold stays on it" {
  fold = Line { tail: Point { x: 0, y: 0 }, head: Point { x: 30_000, y: 70_000 } }
  seam = [
    Stretch { end: fold.tail },
    Stretch { handles: [Point { x: 3, y: 7 }, Point { x: 6, y: 14 }], end: fold.head },
    Stretch { end: Point { x: 30_000, y: 0 } },
  ]
  expect Half.of(fold, seam, allowance: 0)?.outline
    == Outline { corners: [fold.head, seam[2].end, fold.tail], folds: [2] }
}
