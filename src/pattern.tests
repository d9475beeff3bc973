import sim

const triangle = "grain 0,0 1,0\nline 0,0 3,0 0,2\n"
const heading = "units cm\nallowance 1\n"

fn corners(piece: Piece) -> List<(Int, Int)> {
  piece.outline.corners.map(corner => (corner.x, corner.y))
}

fn mistake_in(text: Str) -> (Int, Problem)? {
  _ = parse(text) catch mistake { return (mistake.line, mistake.problem) }
  none
}

test "a pattern with every kind of line" {
  pieces = parse("""
    # A comment.
    units in
    allowance 0.625

    piece Sleeve #2, für Zoë
      cut 2 pairs
      grain 0,0 0,5
      line 0,0 1,0
      line 1,2
    piece Pocket
      allowance 0
      grain 0,0 5,0
      line 0,0
      curve 0,1 1,1 1,0
    """)
  expect pieces.map(piece => copy piece.name) == ["Sleeve #2, für Zoë", "Pocket"]
  expect pieces.map(piece => piece.quantity) == [Quantity { count: 2, is_pairs: true }, Quantity {}]
  expect pieces.map(piece => piece.outline.allowance) == [15_875, 0]
  expect corners(pieces[0]) == [(0, 0), (0, -25_400), (50_800, -25_400)]
  expect corners(pieces[1]).size > 10 and corners(pieces[1]).last() == (25_400, 0)
}

test "a file that was saved on Windows" {
  text = "{heading}piece A\n{triangle}"
  expect parse("\u{feff}" + text.replace("\n", "\r\n")) == parse(text)
}

expect mistake_in("") == (1, :no_pieces)
expect mistake_in("piece A") == (1, :no_units)
expect mistake_in("units cubits") == (1, :bad_units)
expect mistake_in("{heading}{each("units mm", "allowance 2")}") == (3, :repeated)
expect mistake_in("{heading}sew 2") == (3, :unknown_word)
expect mistake_in("{heading}{each("cut 2", "line 0,0")}") == (3, :outside_piece)
expect mistake_in("{heading}piece {each("", "a\u{1b}b", "\u{ffff}")}") == (3, :bad_name)
expect mistake_in("{heading}piece A\nallowance {each("-1", "", "1 2")}") == (4, :bad_allowance)
expect mistake_in("{heading}piece A\ncut {each("0", "10001", "2 sets", "")}") == (4, :bad_cut)
expect mistake_in("{heading}piece A\ngrain {each("0,0", "1,1 1,1")}") == (4, :bad_grain)
expect mistake_in("{heading}piece A\nline {each("", "1 2")}") == (4, :bad_point)
expect mistake_in("{heading}piece A\nline {each("x,1", "1,2001", "1,2,3")}") == (4, :bad_number)
expect mistake_in("{heading}piece A\ncurve 0,0 1,1 2,0") == (4, :bad_curve)
expect mistake_in("{heading}piece A\nline 0,0\ncurve 1,1 2,0") == (5, :bad_curve)
expect mistake_in("{heading}piece A\n{triangle}grain 0,0 0,1") == (6, :repeated)
expect mistake_in("units cm\npiece A\n{triangle}") == (2, :no_allowance)
expect mistake_in("{heading}piece A\nline 0,0 3,0 0,2") == (3, :no_grain)
expect mistake_in("{heading}piece A\ngrain 0,0 1,0\nline 0,0 1,1 2,2") == (3, :no_area)
expect mistake_in("{heading}piece A\ngrain 0,0 1,0\nline 0,0 9,0 9,9 9,0") == (3, :no_area)

test "a curve that's straight, or that's followed back, has no area" {
  seam = each(
    "line 0,0\ncurve 1,3 2,6 10,30",
    "line 25,18\ncurve 29,30 20,11 25,15\ncurve 20,11 29,30 25,18",
  )
  expect mistake_in("{heading}piece A\ngrain 0,0 1,0\n{seam}") == (3, :no_area)
}

// A point on the line from `start` in the direction `step`, which may be behind `start`.
fn any_along(start: Point, step: Point) -> Point {
  steps = Sim.below(12) - 4
  Point { x: start.x + steps * step.x, y: start.y + steps * step.y }
}

fn any_point() -> Point { Point { x: Sim.below(31), y: Sim.below(31) } }

fn written(keyword: Str, points: [Point]) -> Text {
  "{keyword} {points.map(point => "{point.x},{point.y}").join(" ")}\n"
}

// It goes out from 0,0 by lines and curves, and comes back the same way. A straight curve may be
// followed back by a line.
fn any_retraced_seam(stretches: Int) -> Text {
  var at = Point { x: 0, y: 0 }, out = "line 0,0\n", back = ""
  for _ in 0..stretches {
    step = Point { x: Sim.below(7) - 3, y: Sim.below(7) - 3 }
    is_straight = Sim.below(2) == 0
    points = List.filled_by(3, _ => if is_straight { any_along(at, step) } else { any_point() })
    out += written("curve", points)
    back = if is_straight and Sim.below(2) == 0 {
      written("line", [at]) + back
    } else {
      written("curve", [points[1], points[0], at]) + back
    }

    at = points[2]
  }

  out + back
}

test "a seam line that's followed back is refused, unless it also goes around some cloth" (n: u8) {
  piece = "{heading}piece A\ngrain 0,0 1,0\n{any_retraced_seam(Int(n) % 4)}"
  trace(piece)
  expect mistake_in(piece) == (3, :no_area)

  // A triangle, a loop, a lens, an S whose halves cancel out, and a curve inside its own handles.
  for more in [
    "line 3,0 0,2",
    "curve 9,0 0,9 0,0",
    "curve 1,2 8,2 9,0\ncurve 8,3 1,3 0,0",
    "curve 3,3 6,-3 9,0",
    "curve 9,0 9,9 0,9\nline 9,9 9,0",
  ] {
    expect mistake_in(piece + more) is none
  }
}

// One piece's allowance isn't passed on to the next.
expect mistake_in("units cm\npiece A\nallowance 1\n{triangle}piece B\n{triangle}")
  == (6, :no_allowance)

// Its place is what's wrong with it, even if the piece above has one already.
expect mistake_in("{heading}piece A\nallowance 1\n{triangle}allowance 2\npiece B\n{triangle}")
  == (7, :stray_allowance)

fn any_indent() -> Text {
  List.filled_by(Sim.below(4), _ => sim.one_of([" ", "\t"])).join("")
}

fn any_gap() -> List<Text> {
  List.filled_by(Sim.below(3), _ => any_indent() + sim.one_of(["", "# note", "#piece X"]))
}

test "an allowance goes to the piece that it's inside, or is refused by its line" (_run: u8) {
  // The usual allowance is just above the first piece, and may have any indent.
  var lines: List<Text> = ["units mm", "{any_indent()}allowance 9"]
  var allowances = List<Int>(), unclear: Int? = none

  // The number and the indent of an allowance line that ends the piece above.
  var ending: (Int, Int)? = none
  for i in 0..3 {
    (indent, own_indent, position) = (any_indent(), any_indent(), Sim.below(4))
    if ending is some((line, depth)) and depth <= indent.size { unclear = unclear else line }
    lines.append(any_gap() + ["{indent}piece{sim.one_of([" ", "\t"])}A"])

    var body: List<Text> = ["{any_indent()}grain 0,0 1,0", "{any_indent()}line 0,0 3,0 0,2"]
    if position <= 2 { body.insert(position, "{own_indent}allowance {i}") }
    allowances.push(1000 * if position <= 2 { i } else { 9 })
    for line in body { lines.append(any_gap() + [line]) }
    ending = if position == 2 { (lines.size, own_indent.size) } else { none }
  }

  text = (lines + any_gap()).join(sim.one_of(["\n", "\r\n"]))
  expect mistake_in(text).map(mistake => mistake.0) == unclear
  if unclear is none {
    expect parse(text).map(piece => Int(piece.outline.allowance)) == allowances
  }
}

// The corners of a piece that's drawn in millimeters, once it's on its grain.
fn whole(lines: Str) -> List<(Int, Int)> {
  piece = parse("units mm\nallowance 1\npiece A\n{lines}")[0]
  corners(piece).map(((x, y)) => (x / 1000, y / 1000))
}

test "a half is opened out, on either side of its fold, which is its grain line" {
  expect whole("fold 0,0 9,0\nline 0,0 1,4 7,0") == [(0, 0), (1, 4), (7, 0), (1, -4)]
  expect whole("line 0,0 1,-4 7,0\nfold 8,0 9,0") == [(0, 0), (1, -4), (7, 0), (1, 4)]
  expect whole("fold 9,0 0,0\nline 0,0 1,4 7,0") == [(0, 0), (-1, -4), (-7, 0), (-1, 4)]
}

test "with a grain line, the whole piece has the given half's grain" {
  expect whole("fold 0,0 5,5\ngrain 0,0 1,0\nline 0,0 30,0 10,10")
    == [(0, 0), (30, 0), (10, 10), (0, 30)]
}

test "the edge along a fold may be in several stretches, anywhere in the seam line" {
  seam = each(
    "line 1,4 7,0 0,0",
    "line 0,0 1,4 7,0 0,0",
    "line 3,0 0,0 1,4 7,0 5,0",
    "line 0,0 1,4 7,0 20,0",
    "line 7,0\ncurve 5,0 2,0 0,0\nline 1,4",
  )
  expect whole("fold 0,0 9,0\n{seam}") == [(0, 0), (1, 4), (7, 0), (1, -4)]
}

const with_fold = "{heading}piece A\nfold 0,0 0,9\n"

expect mistake_in(
  "{heading}piece A\nfold {each("", "0,0", "1,1 1,1", "0,0 1,1 2,2", "0,0 x,1", "0,0 0,2001")}"
) == (4, :bad_fold)

expect mistake_in("{heading}fold 0,0 0,9") == (3, :stray_fold)
expect mistake_in("{with_fold}fold 0,0 0,9") == (5, :stray_fold)
expect mistake_in("{with_fold}line 0,0 0,5 {each("", "4,5 0,5")}") == (3, :no_area)

test "a half needs a straight edge along its fold" {
  seam = each(
    "",
    "line 1,0 5,0 1,9",
    "line 0,0 0,0 5,0 5,9",
    "line 0,0 5,0 0.0001,9",
    "line 0,0 5,0 0,9 1,4",
    "line 0,0 5,0 0,9\ncurve 1,6 0,3 0,0",
  )
  expect mistake_in(with_fold + seam) == (3, :no_fold_edge)
}

test "no point or handle of a half may be across its fold" {
  seam = each(
    "line 0,0 5,0 -0.0001,12 0,9",
    "line 0,0\ncurve 9,0 -0.1,5 4,9\nline 0,9",
    "line 0,0\ncurve 1,0 -9,5 -4,9\nline 0,9",
  )
  expect mistake_in(with_fold + seam) == (3, :across_fold)
}

expect each(Problem.bad_fold, :stray_fold, :no_fold_edge, :across_fold).message.contains("fold")

fn on_fold(lines: Str) -> List<(Int, Int)>? {
  half = try parse("units mm\nallowance 1\npiece A\n{lines}")[0].half
  half.corners.map(corner => (corner.x, corner.y))
}

test "a half lies below the cloth's fold, pointing along its grain, from whichever side" {
  seam = "line 5,2 {each(9, 1)},3 5,8"
  expect on_fold("fold 5,2 5,3\n{seam}") == [(0, 0), (1000, 4000), (6000, 0)]
  expect on_fold("fold 5,2 5,3\ngrain 7,9 7,1\n{seam}") == [(0, 0), (-1000, 4000), (-6000, 0)]
}

test "only a fold that's exactly parallel to the grain line can lie on the cloth's" {
  seam = "fold 1,1 2,4\nline 2,4 9,4 4,10"
  expect on_fold("grain 0,0 100,300\n{seam}") == [(3162, 0), (5376, 6641), (9487, 0)]
  expect on_fold("grain 0,0 {each("100,300.001", "3,-1")}\n{seam}") is none
  expect on_fold(triangle) is none
}

const sixteenths = "units in\nallowance 0\npiece A\nfold 0,0 8,24\nline 0,0 10,0 18,24 8,24"

test "a near miss at a slanted fold is still a miss" {
  expect mistake_in("{sixteenths} 4.0625,12.1875 1,3.0001") == (3, :across_fold)
  expect parse("{sixteenths} 4.0625,12.1875 1,2.9999")[0].half is some(half)
    and half.corners.size == 6
  expect parse("{sixteenths} 4.0625,12.1875\ngrain 0,0 4.0625,12.1876")[0].half is none
}

test "what's exact once it's rounded is on the fold, or parallel to it, too" {
  piece = parse("{sixteenths} {each("", "4.0625,12.1875")} 1,3.00001\ngrain 0,0 1,3.00001")[0]
  expect piece.half is some(half) and half.corners.size == 4
}

// The proofs leave out these halves. The first grain line is parallel only as it's written, the
// second only once it's rounded, and the extra point is one that rounding takes off the fold.
test "a half points the way its grain line does, whatever rounding does to either" {
  (far, extra) = (each("4.0625,12.1875", "1,3.00001"), each("", "4.0625,12.1875"))
  for (grain, way) in [("0,0 {far}", 1), ("{far} 0,0", -1)] {
    half = parse("{sixteenths} {extra}\ngrain {grain}")[0].half else panic("it's on the fold")
    expect half.corners[half.corners.size - 1].x.sign() == way
  }
}

// Squared paper that lies at any angle. Its numbers count parts of the unit, with `places` digits.
data Paper { unit: Unit, places: Int, origin: Point, step: Point }

// A square is from a few micrometers to 3 cm across.
fn any_paper() -> Paper {
  (unit, places) = (sim.one_of(Unit.all), 4 + Sim.below(9))
  parts = 10.pow(places) * 1000 / unit.micrometers
  size = max(parts * sim.one_of([1, 200, 2000]) / 100, 1)
  step = Point {
    x: sim.one_of([-1, 0, 1]) * (size - Sim.below(size / 2 + 1)),
    y: size - Sim.below(size / 2 + 1),
  }

  origin = Point { x: Sim.below(parts * 99) * sim.one_of([0, 1, -190]), y: Sim.below(parts * 99) }
  Paper { unit, places, origin, step }
}

fn Paper.number(self, parts: Int) -> Text {
  (sign, one) = (if parts < 0 { "-" } else { sim.one_of(["", "+"]) }, 10.pow(@places))
  if Sim.below(4) == 0 {
    return "{sign}{parts.abs()}{sim.one_of(["e", "E"])}-{@places}"
  }

  digits = "{sign}{parts.abs() / one}.{(parts.abs() % one).zero_pad(@places)}"
  if Sim.below(2) == 0 { digits } else { digits.without_trailing_zeros() }
}

// Each point is so many squares along the paper, and so many to the side.
fn Paper.line(self, keyword: Str, points: [(Int, Int)]) -> Text {
  words = points.map(((along, aside)) => {
    x = @origin.x + along * @step.x - aside * @step.y
    y = @origin.y + along * @step.y + aside * @step.x
    "{@number(x)},{@number(y)}"
  })

  "{keyword} {words.join(" ")}\n"
}

// A square's side, in micrometers.
fn Paper.square(self) -> F64 {
  F64(@step.x).hypot(F64(@step.y)) * F64(@unit.micrometers) / F64(10.pow(@places))
}

test "a half that's exact as it's written lies on the fold, whole and true to size" (_run: u8) {
  (paper, side, way) = (any_paper(), sim.one_of([1, -1]), sim.one_of([1, -1]))
  corners = [(0, 0), (Sim.below(9), 9 * side), (9 + Sim.below(9), 5 * side), (20, 0)]
  stops = List.filled_by(3, _ => (Sim.below(21), 0))
  var text = "units {paper.unit.word}\nallowance 0\npiece A\n" + paper.line("line", corners)
  text += sim.one_of(["", paper.line("line", stops), paper.line("curve", stops)])

  (start, length, aside) = (Sim.below(9), 1 + Sim.below(20), Sim.below(9))
  grain = sim.one_of([none, some([(2, aside), (3 + Sim.below(20), aside)])])
  fold_way = if grain is none { way } else { sim.one_of([1, -1]) }
  text += paper.line("fold", [(start, 0), (start + fold_way * length, 0)])
  if grain is some(ends) {
    text += paper.line("grain", ends.map(end => (way * end.0, end.1)))
  }

  trace(text)
  piece = parse(text)[0]
  expect piece.outline.corners.size == 6 and piece.outline.folds.is_empty()
  half = piece.half else panic("the half should lie on the fold")
  expect half.between_folds() == [half.corners] and half.corners.size == 4
  expect half.corners[0].y == 0 and half.corners[3].y == 0
  for i, (along, across) in corners {
    at = half.corners[i]
    expect F64(at.x - half.corners[0].x).is_near(F64(way * along) * paper.square(), 3.0)
    expect F64(at.y).is_near(F64(across.abs()) * paper.square(), 3.0)
  }
}
