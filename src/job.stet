// What's to be cut, and from what: each of a pattern's shapes, in the ways that it can lie.
import ./bitmap { Bitmap }
import ./measure { pixel }
import ./outline { Outline }
import ./pattern { Count, Piece }
import ./silhouette

pub data Fabric { rows: Size, has_nap: Bool }

// The outline and the silhouette have the same origin.
pub data Pose { outline: Outline, silhouette: Bitmap }

// A pair makes two shapes. Both poses keep the grain line along the cloth, and there are no others.
pub data Shape { name: Text, is_mirrored: Bool, count: Count, upright: Pose, turned: Pose }

pub type Job { pub readonly fabric: Fabric, pub readonly shapes: List<Shape> }

// `rows` is the width that the piece needs.
pub data TooWide { name: Text, rows: Int }

pub fn Job.new(pieces: [Piece], fabric: Fabric) -> Job {
  var shapes = List<Shape>()
  for piece in pieces {
    (low, high) = piece.outline.bounds()
    rows = (high.y - low.y).ceil_div(pixel)
    if rows > fabric.rows { fail TooWide { name: piece.name, rows } }
    shapes.push(Shape(piece, is_mirrored: false))
    if piece.quantity.is_pairs { shapes.push(Shape(piece, is_mirrored: true)) }
  }

  Job { fabric, shapes }
}

fn Shape.new(piece: Piece, is_mirrored: Bool) -> Shape {
  outline = if is_mirrored { piece.outline.mirrored() } else { piece.outline }
  Shape {
    name: piece.name,
    is_mirrored,
    count: piece.quantity.count,
    upright: Pose(outline),
    turned: Pose(outline.turned()),
  }
}

fn Pose.new(outline: Outline) -> Pose {
  moved = outline.at_origin()
  Pose { silhouette: silhouette.render(moved), outline: moved }
}

pub fn Shape.pose(self, is_turned: Bool) -> read Pose {
  if is_turned { @turned } else { @upright }
}
