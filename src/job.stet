// What's to be cut, and from what: each of a pattern's shapes, in the ways that it can lie.
import parallel
import ./bitmap { Bitmap }
import ./measure { pixel }
import ./outline { Outline, Point }
import ./pattern { Piece, max_count }
import ./silhouette { covers, covers_below_fold }
import ./symmetry { is_symmetrical }

pub data Fabric { rows: Size, has_nap: Bool }

// How an outline is cut, what the drawing says of that, and how many whole pieces it gives.
pub table Layers | note: Str?    | pieces: Int {
  one_layer      | none          | 1
  on_fold        | "on fold"     | 1
  both_layers    | "both layers" | 2
  top_layer      | "top layer"   | 1
}

// The outline and the silhouette have the same origin. If it's a half on the fold, the fold is
// along the top of the silhouette.
pub type Pose {
  pub readonly outline: Outline,
  pub readonly silhouette: Bitmap,
  pub readonly is_on_fold: Bool,
}
  claim if @is_on_fold {
    covers_below_fold(@silhouette, @outline)
  } else {
    covers(@silhouette, @outline)
  }

type OutlineCount = Int where 1 <= it <= 2 * max_count

// Some outlines that are all cut the same way. `piece` is a position among the job's pieces.
data Cut { piece: Size, is_mirrored: Bool = false, layers: Layers, count: OutlineCount }

// A piece makes two shapes if it's a pair on one layer, or is cut two at a time with one left over.
// Both poses keep the grain line along the cloth, and there are no others. On a cloth with a nap,
// it can't be turned.
pub data Shape {
  piece: Size,
  name: Text,
  is_mirrored: Bool,
  layers: Layers,
  count: OutlineCount,
  upright: Pose,
  turned: Pose?,
}

pub type Job {
  pub readonly fabric: Fabric,
  pub readonly shapes: List<Shape>,

  // How many outlines lie on the fold.
  pub readonly on_fold: Size = 0,
}
  claim every shape in @shapes { (shape.turned is none) == @fabric.has_nap }

// `rows` is the width that the piece needs.
pub data TooWide { name: Text, rows: Int }

pub fn Job.new(pieces: [Piece], fabric: Fabric) -> Job {
  claim if succeeds { result.fabric == fabric and result.is_one_layer_of(pieces) }

  var wanted = List<(Int, Bool)>()
  for i, piece in pieces {
    invariant wanted.size == shape_count(pieces[..i])
    invariant every done in 0..i {
      at = shape_count(pieces[..done])
      wanted.get(at) == (done, false)
        and (not pieces[done].quantity.is_pairs or wanted.get(at + 1) == (done, true))
    }

    rows = rows_of(piece.outline)
    if rows > fabric.rows { fail TooWide { name: piece.name, rows } }
    wanted.push((i, false))
    if piece.quantity.is_pairs { wanted.push((i, true)) }
  }

  shapes = parallel.map(wanted, ((i, is_mirrored)) => {
    cut = Cut { piece: i, is_mirrored, layers: :one_layer, count: pieces[i].quantity.count }
    Shape(pieces[i], cut, fabric.has_nap)
  })

  Job { fabric, shapes }
}

// The job for folded cloth. `fabric` has the folded width, which all the pieces have to fit.
pub fn Job.folded(pieces: [Piece], fabric: Fabric) -> Job {
  require pieces.all(piece => folded_rows(piece) <= fabric.rows)
  claim result.fabric == fabric and result.is_folded_of(pieces)

  var cuts = List<Cut>()
  for i, piece in pieces {
    invariant every cut in cuts {
      cut.piece < i and cut.suits(pieces[cut.piece], fabric.has_nap)
    }

    invariant every j, each in pieces {
      cuts.sum(cut => cut.gives(j)) == if j < i { asked_for(each) } else { 0 }
    }

    cuts.append(folded_cuts(i, piece, fabric.has_nap))
  }

  shapes =
    parallel.filled_by(cuts.size, i => Shape.folded(pieces[cuts[i].piece], cuts[i], fabric.has_nap))

  // The shapes give the same pieces as their cuts, which the loop has counted.
  prove every i in 0..pieces.size {
    shapes.sum(shape => shape.cut().gives(i)) == cuts.sum(cut => cut.gives(i))
  }

  on_fold = shapes.sum(shape => if shape.layers is :on_fold { shape.count } else { 0 })
  Job { fabric, shapes, on_fold }
}

// How to cut the piece at position `i` from folded cloth.
fn folded_cuts(i: Size, piece: Piece, has_nap: Bool) -> List<Cut> {
  claim every cut in result { cut.piece == i and cut.suits(piece, has_nap) }
  claim every other: Int {
    result.sum(cut => cut.gives(other)) == if other == i { asked_for(piece) } else { 0 }
  }

  // Only the odd one of a symmetrical piece is left for the top layer.
  claim if is_symmetrical(piece.outline, has_nap) {
    result.sum(cut => if cut.layers is :top_layer { cut.count } else { 0 }) <= asked_for(piece) % 2
  }

  (count, is_pairs) = (piece.quantity.count, piece.quantity.is_pairs)
  if piece.half is not none {
    return [Cut { piece: i, layers: :on_fold, count: if is_pairs { 2 * count } else { count } }]
  }

  if is_pairs { return [Cut { piece: i, layers: :both_layers, count }] }

  // The bottom layer gives a mirror image, which won't do for a lopsided piece.
  if count == 1 or not is_symmetrical(piece.outline, has_nap) {
    return [Cut { piece: i, layers: :top_layer, count }]
  }

  twos = Cut { piece: i, layers: :both_layers, count: count / 2 }
  if count % 2 == 0 { [twos] } else { [twos, Cut { piece: i, layers: :top_layer, count: 1 }] }
}

fn rows_of(outline: Outline) -> Int {
  (low, high) = outline.bounds()
  (high.y - low.y).ceil_div(pixel)
}

// The width that a piece needs on folded cloth.
pub fn folded_rows(piece: Piece) -> Int {
  if piece.half is some(half) { half.bounds().1.y.ceil_div(pixel) } else { rows_of(piece.outline) }
}

// There's a shape for each piece, then its mirror image if it's a pair, and no other.
pub spec fn Job.is_one_layer_of(self, pieces: [Piece]) -> Bool {
  @shapes.size == shape_count(pieces)
    and (every shape in @shapes { shape.layers is :one_layer })
    and every i, piece in pieces {
      at = shape_count(pieces[..i])
      @shapes[at].is_cut_singly_from(i, piece, is_mirrored: false)
        and (not piece.quantity.is_pairs
          or @shapes[at + 1].is_cut_singly_from(i, piece, is_mirrored: true))
    }
}

spec fn Shape.is_cut_singly_from(self, i: Int, piece: Piece, is_mirrored: Bool) -> Bool {
  @piece == i and @count == piece.quantity.count and @is_cut_from(piece, is_mirrored)
}

// Each shape is one of the pieces. However they're cut, no whole piece is lost or gained.
pub spec fn Job.is_folded_of(self, pieces: [Piece]) -> Bool {
  (every shape in @shapes {
    pieces.get(shape.piece) is some(piece) and shape.is_cut_folded_from(piece, @fabric.has_nap)
  })
    and every i, piece in pieces {
      @shapes.sum(shape => shape.cut().gives(i)) == asked_for(piece)
    }
}

spec fn Shape.cut(self) -> Cut {
  Cut { piece: @piece, is_mirrored: @is_mirrored, layers: @layers, count: @count }
}

// How many whole pieces this gives of the one at position `i`.
spec fn Cut.gives(self, i: Int) -> Int {
  if @piece == i { @count * @layers.pieces } else { 0 }
}

spec fn asked_for(piece: Piece) -> Int { piece.quantity.count * (1 + Int(piece.quantity.is_pairs)) }

// The bottom layer gives the mirror image of what's drawn, in the grain line. That has to be the
// rest of a half, the other piece of a pair, or the same piece again.
spec fn Cut.suits(self, piece: Piece, has_nap: Bool) -> Bool {
  not @is_mirrored and match @layers {
    :one_layer => false
    :on_fold => piece.half is not none
    :both_layers =>
      piece.half is none and (piece.quantity.is_pairs or is_symmetrical(piece.outline, has_nap))
    :top_layer => piece.half is none and not piece.quantity.is_pairs
  }
}

spec fn shape_count(pieces: [Piece]) -> Int {
  pieces.size + pieces.count(piece => piece.quantity.is_pairs)
}

// Whether both poses keep the piece's grain line along the cloth, pointing forward when it's
// upright. A half turn reverses both directions, so only a mirror image is ever the other way over.
spec fn Shape.is_cut_from(self, piece: Piece, is_mirrored: Bool) -> Bool {
  across = if is_mirrored { -1 } else { 1 }
  @name == piece.name
    and @is_mirrored == is_mirrored
    and not @upright.is_on_fold
    and @upright.outline.is_copy(piece.outline, along: 1, across)
    and if @turned is some(pose) {
      not pose.is_on_fold and pose.outline.is_copy(piece.outline, along: -1, across: -across)
    } else {
      true
    }
}

// Whether cutting the shape from folded cloth gives the piece.
spec fn Shape.is_cut_folded_from(self, piece: Piece, has_nap: Bool) -> Bool {
  @cut().suits(piece, has_nap) and @lies_folded_as(piece)
}

spec fn Shape.lies_folded_as(self, piece: Piece) -> Bool {
  half = piece.half else return @is_cut_from(piece, @is_mirrored)
  @name == piece.name
    and @upright.is_half(half, along: 1)
    and if @turned is some(pose) { pose.is_half(half, along: -1) } else { true }
}

// Whether this is the half, with each corner just as far from the fold as it was.
spec fn Pose.is_half(self, half: Outline, along: Int) -> Bool {
  @is_on_fold
    and @outline.is_copy(half, along, across: 1)
    and every i, corner in half.corners { @outline.corners[i].y == corner.y }
}

fn Shape.folded(piece: Piece, cut: Cut, has_nap: Bool) -> Shape {
  claim result.lies_folded_as(piece) and (result.turned is none) == has_nap
  claim result.cut() == cut

  half = piece.half else return Shape(piece, cut, has_nap)

  // The whole piece is its own mirror image. When it's turned, its other half is on the top layer.
  Shape {
    piece: cut.piece,
    name: piece.name,
    is_mirrored: cut.is_mirrored,
    layers: cut.layers,
    count: cut.count,
    upright: Pose.on_fold(half),
    turned: if has_nap { none } else { Pose.on_fold(half.turned().mirrored()) },
  }
}

fn Shape.new(piece: Piece, cut: Cut, has_nap: Bool) -> Shape {
  claim result.is_cut_from(piece, cut.is_mirrored) and (result.turned is none) == has_nap
  claim result.cut() == cut

  outline = if cut.is_mirrored { piece.outline.mirrored() } else { piece.outline }
  Shape {
    piece: cut.piece,
    name: piece.name,
    is_mirrored: cut.is_mirrored,
    layers: cut.layers,
    count: cut.count,
    upright: Pose(outline),
    turned: if has_nap { none } else { Pose(outline.turned()) },
  }
}

fn Pose.new(outline: Outline) -> Pose {
  claim result.outline.is_copy(outline, along: 1, across: 1) and not result.is_on_fold

  moved = outline.at_origin()
  Pose { silhouette: silhouette.render(moved), outline: moved, is_on_fold: false }
}

fn Pose.on_fold(half: Outline) -> Pose {
  claim result.is_half(half, along: 1)

  moved = half.measured_from(Point { x: half.bounds().0.x, y: 0 })
  Pose { silhouette: silhouette.render_below_fold(moved), outline: moved, is_on_fold: true }
}

pub fn Shape.pose(self, is_turned: Bool) -> read Pose {
  if is_turned and @turned is some(pose) { pose } else { @upright }
}

// Whichever pose a plan takes, the grain line runs along the cloth, and with a nap it points
// forward.
pub proof fn poses_keep_grain(
  job: Job,
  shape: Shape,
  piece: Piece,
  is_mirrored: Bool,
  is_turned: Bool,
) {
  require job.shapes.has(shape), shape.is_cut_from(piece, is_mirrored)

  spec along = if is_turned and not job.fabric.has_nap { -1 } else { 1 }
  claim shape.pose(is_turned).outline
    .is_copy(piece.outline, along, across: if is_mirrored { -along } else { along })
}
