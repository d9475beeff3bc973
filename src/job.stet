// What's to be cut, and from what: each of a pattern's shapes, in the ways that it can lie.
import parallel
import ./bitmap { Bitmap }
import ./measure { pixel }
import ./outline { Outline }
import ./pattern { Count, Piece }
import ./silhouette { covers }

pub data Fabric { rows: Size, has_nap: Bool }

// The outline and the silhouette have the same origin.
pub type Pose { pub readonly outline: Outline, pub readonly silhouette: Bitmap }
  claim covers(@silhouette, @outline)

// A pair makes two shapes. Both poses keep the grain line along the cloth, and there are no others.
// On a cloth with a nap, it can't be turned.
pub data Shape { name: Text, is_mirrored: Bool, count: Count, upright: Pose, turned: Pose? }

pub type Job { pub readonly fabric: Fabric, pub readonly shapes: List<Shape> }
  claim every shape in @shapes { (shape.turned is none) == @fabric.has_nap }

// `rows` is the width that the piece needs.
pub data TooWide { name: Text, rows: Int }

pub fn Job.new(pieces: [Piece], fabric: Fabric) -> Job {
  // There's a shape for each piece, then its mirror image if it's a pair, and no other.
  claim if succeeds {
    result.fabric == fabric and result.shapes.size == shape_count(pieces)
  }

  claim if succeeds {
    every i, piece in pieces {
      at = shape_count(pieces[..i])
      result.shapes[at].is_cut_from(piece, is_mirrored: false)
        and (not piece.quantity.is_pairs
          or result.shapes[at + 1].is_cut_from(piece, is_mirrored: true))
    }
  }

  var wanted = List<(Int, Bool)>()
  for i, piece in pieces {
    invariant wanted.size == shape_count(pieces[..i])
    invariant every done in 0..i {
      at = shape_count(pieces[..done])
      wanted.get(at) == (done, false)
        and (not pieces[done].quantity.is_pairs or wanted.get(at + 1) == (done, true))
    }

    (low, high) = piece.outline.bounds()
    rows = (high.y - low.y).ceil_div(pixel)
    if rows > fabric.rows { fail TooWide { name: piece.name, rows } }
    wanted.push((i, false))
    if piece.quantity.is_pairs { wanted.push((i, true)) }
  }

  shapes = parallel.map(wanted, ((i, is_mirrored)) => Shape(pieces[i], is_mirrored, fabric.has_nap))
  Job { fabric, shapes }
}

spec fn shape_count(pieces: [Piece]) -> Int {
  pieces.size + pieces.count(piece => piece.quantity.is_pairs)
}

// Whether both poses keep the piece's grain line along the cloth, pointing forward when it's
// upright. A half turn reverses both directions, so only a mirror image is ever the other way over.
spec fn Shape.is_cut_from(self, piece: Piece, is_mirrored: Bool) -> Bool {
  across = if is_mirrored { -1 } else { 1 }
  @name == piece.name
    and @count == piece.quantity.count
    and @is_mirrored == is_mirrored
    and @upright.outline.is_copy(piece.outline, along: 1, across)
    and if @turned is some(pose) {
      pose.outline.is_copy(piece.outline, along: -1, across: -across)
    } else {
      true
    }
}

fn Shape.new(piece: Piece, is_mirrored: Bool, has_nap: Bool) -> Shape {
  claim result.is_cut_from(piece, is_mirrored) and (result.turned is none) == has_nap

  outline = if is_mirrored { piece.outline.mirrored() } else { piece.outline }
  Shape {
    name: piece.name,
    is_mirrored,
    count: piece.quantity.count,
    upright: Pose(outline),
    turned: if has_nap { none } else { Pose(outline.turned()) },
  }
}

fn Pose.new(outline: Outline) -> Pose {
  claim result.outline.is_copy(outline, along: 1, across: 1)

  moved = outline.at_origin()
  Pose { silhouette: silhouette.render(moved), outline: moved }
}

pub fn Shape.pose(self, is_turned: Bool) -> read Pose {
  if is_turned and @turned is some(pose) { pose } else { @upright }
}

// Whichever pose a plan takes, the grain line runs along the cloth, and with a nap it points
// forward.
pub proof fn poses_keep_grain(
  job: Job,
  shape: Shape,
  piece: Piece,
  is_mirrored: Bool,
  is_turned: Bool,
) {
  require job.shapes.has(shape), shape.is_cut_from(piece, is_mirrored)

  spec along = if is_turned and not job.fabric.has_nap { -1 } else { 1 }
  claim shape.pose(is_turned).outline
    .is_copy(piece.outline, along, across: if is_mirrored { -along } else { along })
}
