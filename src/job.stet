// What's to be cut, and from what: each of a pattern's shapes, in the ways that it can lie.
import parallel
import ./bitmap { Bitmap }
import ./measure { pixel }
import ./outline { Outline }
import ./pattern { Count, Piece }
import ./silhouette

pub data Fabric { rows: Size, has_nap: Bool }

// The outline and the silhouette have the same origin.
pub data Pose { outline: Outline, silhouette: Bitmap }

// A pair makes two shapes. Both poses keep the grain line along the cloth, and there are no others.
// On a cloth with a nap, it can't be turned.
pub data Shape { name: Text, is_mirrored: Bool, count: Count, upright: Pose, turned: Pose? }

pub type Job { pub readonly fabric: Fabric, pub readonly shapes: List<Shape> }

// `rows` is the width that the piece needs.
pub data TooWide { name: Text, rows: Int }

pub fn Job.new(pieces: [Piece], fabric: Fabric) -> Job {
  var wanted = List<(Int, Bool)>()
  for i, piece in pieces {
    (low, high) = piece.outline.bounds()
    rows = (high.y - low.y).ceil_div(pixel)
    if rows > fabric.rows { fail TooWide { name: piece.name, rows } }
    wanted.push((i, false))
    if piece.quantity.is_pairs { wanted.push((i, true)) }
  }

  shapes = parallel.map(wanted, ((i, is_mirrored)) => Shape(pieces[i], is_mirrored, fabric.has_nap))
  Job { fabric, shapes }
}

fn Shape.new(piece: Piece, is_mirrored: Bool, has_nap: Bool) -> Shape {
  outline = if is_mirrored { piece.outline.mirrored() } else { piece.outline }
  Shape {
    name: piece.name,
    is_mirrored,
    count: piece.quantity.count,
    upright: Pose(outline),
    turned: if has_nap { none } else { Pose(outline.turned()) },
  }
}

fn Pose.new(outline: Outline) -> Pose {
  moved = outline.at_origin()
  Pose { silhouette: silhouette.render(moved), outline: moved }
}

pub fn Shape.pose(self, is_turned: Bool) -> read Pose {
  if is_turned and @turned is some(pose) { pose } else { @upright }
}
