// Generated jobs for tests.
import sim
import ./job { Fabric, Job }
import ./outline { Outline, Point }
import ./pattern { Piece, Quantity }

// Boxes touch along their edges, arches have hollows, and scraps may cross themselves.
fn any_outline(length: Int, width: Int) -> Outline {
  (x, y) = (3000 + 1000 * Sim.below(length), 3000 + 1000 * Sim.below(width))
  corners: List<(Int, Int)> = match Sim.below(4) {
    0 => [(0, 0), (x, 0), (x, y), (0, y)]
    1 => [(0, 0), (x, 0), (x, y), (x - 1000, y), (x - 1000, 1000), (1000, 1000), (1000, y), (0, y)]
    else => [(0, 0), (x, y)] + List.filled_by(1 + Sim.below(4), _ => (Sim.below(x), Sim.below(y)))
  }

  allowance = sim.one_of([0, 0, 1000, Sim.below(2000)])
  Outline { corners: corners.map(at => Point { x: at.0, y: at.1 }), allowance }
}

// The cloth has up to five lanes.
pub fn any_job(pieces: Int) -> Job {
  (length, width) = (sim.one_of([10, 40, 300]), sim.one_of([10, 60]))
  all = List.filled_by(pieces, _ => Piece {
    name: "Scrap",
    outline: any_outline(length, width),
    quantity: Quantity { count: 1 + Sim.below(sim.one_of([1, 2, 5])), is_pairs: Sim.below(2) == 1 },
  })

  Job(all, Fabric {
    rows: width + 8 + Sim.below(sim.one_of([20, 200])),
    has_nap: Sim.below(2) == 1,
  })
}

// About half of the pieces are halves. Some look just like a piece that's free of the fold.
pub fn any_folded_job(pieces: Int) -> Job {
  (length, width) = (sim.one_of([10, 40, 300]), sim.one_of([10, 60]))
  var outline = any_outline(length, width)
  all = List.filled_by(pieces, _ => {
    if Sim.below(3) > 0 { outline = any_outline(length, width) }
    quantity = Quantity { count: 1 + Sim.below(sim.one_of([1, 2, 5])), is_pairs: Sim.below(2) == 1 }
    Piece { name: "Scrap", outline, quantity, half: if Sim.below(2) == 0 { outline } else { none } }
  })

  Job.folded(all, Fabric {
    rows: width + 8 + Sim.below(sim.one_of([20, 200])),
    has_nap: Sim.below(2) == 1,
  })
}
