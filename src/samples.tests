// Points, outlines and jobs for other files' tests. It has no tests of its own.
import sim
import ./job { Fabric, Job }
import ./measure { Measure }
import ./outline { Outline, Point }
import ./pattern { Piece, Quantity }

// A point that a pattern could give, for a test to take as its parameter.
pub data Given { x: Measure, y: Measure }

pub fn Given.point(self) -> Point { Point { x: @x, y: @y } }

// It's in micrometers.
pub fn polygon(corners: [(Int, Int)], allowance: Size = 0) -> Outline {
  Outline { corners: corners.map(((x, y)) => Point { x, y }), allowance }
}

// Boxes touch along their edges, arches have hollows, and scraps may cross themselves.
fn any_outline(length: Int, width: Int) -> Outline {
  (x, y) = (3000 + 1000 * Sim.below(length), 3000 + 1000 * Sim.below(width))
  corners: List<(Int, Int)> = match Sim.below(4) {
    0 => [(0, 0), (x, 0), (x, y), (0, y)]
    1 => [(0, 0), (x, 0), (x, y), (x - 1000, y), (x - 1000, 1000), (1000, 1000), (1000, y), (0, y)]
    else => [(0, 0), (x, y)] + List.filled_by(1 + Sim.below(4), _ => (Sim.below(x), Sim.below(y)))
  }

  polygon(corners, allowance: sim.one_of([0, 0, 1000, Sim.below(2000)]))
}

// The cloth has up to five lanes. If it's folded, about half of the pieces are halves, and some of
// those look just like a piece that's free of the fold.
pub fn any_job(pieces: Int, is_folded: Bool = false) -> Job {
  (length, width) = (sim.one_of([10, 40, 300]), sim.one_of([10, 60]))
  var outline = any_outline(length, width)
  all = List.filled_by(pieces, _ => {
    is_repeated = is_folded and Sim.below(3) == 0
    if not is_repeated { outline = any_outline(length, width) }
    is_half = is_folded and Sim.below(2) == 0
    quantity = Quantity { count: 1 + Sim.below(sim.one_of([1, 2, 5])), is_pairs: Sim.below(2) == 1 }
    Piece { name: "Scrap", outline, quantity, half: if is_half { outline } else { none } }
  })

  rows = width + 8 + Sim.below(sim.one_of([20, 200]))
  fabric = Fabric { rows, has_nap: Sim.below(2) == 1 }
  if is_folded { Job.folded(all, fabric) } else { Job(all, fabric) }
}
