// A seam line as its pattern gives it, which is a list of straight and curved stretches.
import ./outline { Outline, Point, are_in_line }

// It starts where the one before it ends, and the first one closes the seam line. Only a curve has
// handles. Like a Line, it has Marks while a pattern is being read, and Points after that.
pub data Stretch<P> { handles: List<P> = [], end: P }

// These two look at its handles and its end.
pub fn Stretch.any(self, test: fn(P) -> Bool) -> Bool { @handles.any(test) or test(@end) }
pub fn Stretch.all(self, test: fn(P) -> Bool) -> Bool { @handles.all(test) and test(@end) }

pub fn Stretch.map<P, Q>(self, convert: fn(P) -> Q) -> Stretch<Q> {
  Stretch { handles: @handles.map(convert), end: convert(@end) }
}

// Where the stretch at position `i` starts.
pub fn start_of(seam: [Stretch<Point>], i: Int) -> Point { seam[(i - 1).floor_mod(seam.size)].end }

// The seam line with each curve replaced by short straight edges.
pub fn flattened(seam: [Stretch<Point>]) -> Outline {
  var outline = Outline {}
  for stretch in seam {
    if stretch.handles is [first, second] {
      outline.add_curve(first, second, stretch.end)
    } else {
      outline.corners.push(stretch.end)
    }
  }

  outline
}

// The same, or none if it encloses no cloth.
pub fn enclosed_by(seam: [Stretch<Point>]) -> Outline? {
  outline = flattened(seam)
  if outline.is_flat() or is_retraced(seam) { none } else { outline }
}

// Whether it only goes back over itself. A curve's edges have rounded corners, which can enclose a
// hair of cloth where the curve doesn't, so this looks at the curves themselves.
fn is_retraced(seam: [Stretch<Point>]) -> Bool {
  chords = Outline { corners: seam.map(stretch => stretch.end) }
  if not chords.is_flat() { return false }

  // For each curve that bends, how many more times it's followed forward than back.
  var balances = Map<List<Point>, Int>()
  for i, stretch in seam {
    points = [start_of(seam, i)] + stretch.handles + [stretch.end]
    if are_in_line(points) { continue }
    balances.get_or_insert(points, 0) += 1
    balances.get_or_insert(points.reversed(), 0) -= 1
  }

  balances.all((_, balance) => balance == 0)
}
