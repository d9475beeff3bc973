import sim
import ./geometry { winds_around }
import ./pattern

// When a piece can be cut two at a time.
type Verdict = any_cloth | without_nap | no_cloth

fn verdict_on(piece: Outline) -> Verdict {
  match (is_symmetrical(piece, has_nap: true), is_symmetrical(piece, has_nap: false)) {
    (true, true) => :any_cloth
    (false, true) => :without_nap
    (false, false) => :no_cloth
    (true, false) => panic("a nap allows nothing more")
  }
}

fn verdict(lines: Str, grain: Str = "0,0 0,1", units: Str = "cm") -> Verdict {
  text = "units {units}\nallowance 1\npiece A\ngrain {grain}\n{lines}"
  verdict_on(pattern.parse(text)[0].outline)
}

test "it depends on how the piece lies to its grain line, and not on where that's drawn" {
  collar = "line 0,0 46,0 43,8 3,8"
  expect verdict(collar, grain: each("4,2 4,6", "23,9 23,0")) == :any_cloth
  expect verdict(collar, grain: "10,3 30,3") == :without_nap
  expect verdict(collar, grain: "0,0 1,1") == :no_cloth
  expect verdict("line 0,0 9,0 9,9 0,9", grain: "0,0 1,1") == :any_cloth
  expect verdict("line 0,0 7,-3 13,11 6,14", grain: "0,0 3,7") == :any_cloth
}

test "a piece that's only the same after a half turn isn't symmetrical" {
  expect verdict("line 0,0 20,0 25,8 5,8") == :no_cloth
}

test "symmetrical corners aren't enough, if they're joined up differently" {
  expect verdict("line 0,0 3,2 7,2 10,0 10,9 5,5 0,9") == :any_cloth
  expect verdict("line 0,0 10,0 10,9 7,2 5,5 3,2 0,9") == :any_cloth
  expect verdict("line 0,0 3,2 10,0 10,9 7,2 5,5 0,9") == :no_cloth
}

test "it doesn't matter how the seam line is written" {
  expect verdict(
    each(
      "line 0,0 3,0 10,0 10,8 10,8 0,8 0,5 0,0",
      "line 3,0 0,0 0,8 10,8 10,0",
      "line 0,0 10,0\ncurve 10,1 10,2 10,8\nline 0,8",
      "line -8,0\ncurve -8,8 -4,16 0,16\ncurve 2,16 4,14 5.5,11\ncurve 7,8 8,4 8,0",
    )
  ) == :any_cloth
}

test "rounding is overlooked, and nothing more" {
  expect verdict("line 0,0 7.5,0 7.4375,3 0.0625,3", units: "in") == :any_cloth
  expect verdict("line 0,0 10,0 10.001,8 0,8") == :no_cloth

  pocket =
    "line 0,0 18,0 18,16\ncurve 18,19 17,20.05 14,20.05\nline 4,20.05\ncurve 1,20.05 0,19 0,16"
  expect verdict(pocket) == :any_cloth
  expect verdict(pocket.replace("18,0", "18.02,0")) == :no_cloth
  expect verdict(pocket.replace("18,19", "18,18.8")) == :no_cloth
}

test "a tail counts, and a seam line may cross itself" {
  expect verdict("line 0,0 5,0 5,-3 5,0 10,0 10,8 0,8") == :any_cloth
  expect verdict("line 0,0 5,0 5,-1 5,-3 5,0 10,0 10,8 0,8") == :any_cloth
  expect verdict("line 0,0 4,0 4,-3 4,0 10,0 10,8 0,8") == :no_cloth
  expect verdict("line 0,0 9,8 10,0 1,8") == :any_cloth
}

test "the two sides of a piece may come to a sharp tip by different curves" {
  scrawl = """
    line 9.05053,26.32566
    curve 16.18890,27.18352 21.08173,30.46466 -7.25948,17.54863
    line -5.51873,19.51791 -15.06477,17.90186
    curve -8.73034,24.37400 21.19027,18.59683 9.21690,33.06805
    line 9.21690,-14.15786
    curve 16.11947,-5.81530 9.09879,-4.20218 0.70051,-3.09213
    curve -5.46907,-2.27665 -12.38210,-1.73267 -15.06477,1.00832
    line -5.51873,-0.60773 -7.25948,1.36155
    curve 7.93633,-5.56369 13.57795,-7.83252 14.44194,-8.31512
    curve 15.18936,-8.73261 12.36149,-7.81338 9.05053,-7.41548
    curve -16.53540,0.19590 -21.54167,2.94985 -17.88850,3.41590
    curve -15.36520,3.73781 -8.71059,2.96820 -1.85277,1.95379
    line -1.85277,16.95639
    curve -4.26537,16.59952 -6.65281,16.27295 -8.84408,16.01354
    curve -21.89921,14.46803 -27.99075,15.30652 9.05053,26.32566
    """
  expect verdict(scrawl, grain: "0,0 1,0", units: "mm") == :any_cloth
}

test "an opened half is judged as its whole piece" {
  expect verdict("fold 0,0 8,0\nline 0,0 0,40 8,40 8,0") == :any_cloth
  expect verdict("fold 0,0 8,0\nline 0,0 0,40 8,35 8,0") == :without_nap
  expect verdict("fold 0,0 9,9\nline 0,0 9,0 9,9") == :any_cloth
  expect verdict("fold 0,0 9,9\nline 0,0 30,0 9,9") == :no_cloth
}

test "an opened half's holes count, but the fold that leads to them doesn't" {
  (holes, expected) = each(
    ("50,0 45,5 40,0", Verdict.any_cloth),
    ("60,0 55,5 50,0", Verdict.without_nap),
    ("80,0 80,5 70,0 20,0 10,5 10,0", Verdict.any_cloth),
    ("80,0 80,5 70,0 20,0 20,5 10,0", Verdict.without_nap),
    ("80,0 80,5 70,0 50,0 45,9 40,0 20,0 10,5 10,0", Verdict.any_cloth),
    ("80,0 80,5 70,0 50,0 44,9 40,0 20,0 10,5 10,0", Verdict.without_nap),
  )
  expect verdict("fold 0,0 1,0\nline 0,0 0,30 90,30 90,0 {holes}") == expected
}

// On so coarse a grid, many lines touch, cross or go back over themselves.
fn any_corners(count: Int) -> List<Point> {
  List.filled_by(count, _ => Point { x: 12_000 * Sim.below(4), y: 12_000 * (Sim.below(5) - 2) })
}

fn any_symmetrical_corners() -> List<Point> {
  side = any_corners(2 + Sim.below(5))
  side + side.reversed().map(at => Point { x: at.x, y: -at.y })
}

// The same line, with extra points along its edges and another start.
fn rewritten(corners: [Point]) -> Outline {
  var points = List<Point>()
  for (a, b) in Outline { corners }.edges() {
    points.push(a)
    for part in 0..4 {
      if Sim.below(4) > 0 { continue }
      points.push(Point { x: a.x + (b.x - a.x) * part / 4, y: a.y + (b.y - a.y) * part / 4 })
    }
  }

  start = Sim.below(points.size)
  Outline { corners: points[start..] + points[..start] }
}

test "any line that's joined to its mirror image is symmetrical" (is_across: Bool) {
  for _ in 0..20 {
    corners =
      any_symmetrical_corners().map(at => if is_across { Point { x: at.y, y: at.x } } else { at })
    expect is_symmetrical(rewritten(corners), has_nap: not is_across)
  }
}

test "a symmetrical piece has cloth just where its mirror image does" (changes: u8) {
  for _ in 0..20 {
    var corners = any_symmetrical_corners()
    for _ in 0..1 + changes % 2 {
      corners.swap(Sim.below(corners.size), Sim.below(corners.size))
    }

    piece = rewritten(corners)
    if not is_symmetrical(piece, has_nap: true) { continue }

    // None of these points is on an edge.
    (top, bottom) = (piece.at_origin().edges(), piece.mirrored().at_origin().edges())
    for x in 101..36_000 by 3000 {
      for y in 1013..48_000 by 3000 {
        expect winds_around(top, Point { x, y }) == winds_around(bottom, Point { x, y })
      }
    }
  }
}
