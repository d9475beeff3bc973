// What's to be cut, and from what: each of a pattern's shapes, in the ways that it can lie.
import parallel
import ./bitmap { Bitmap }
import ./measure { pixel }
import ./outline { Outline, Point }
import ./pattern { Piece, max_count }
import ./silhouette { covers, covers_below_fold }
import ./symmetry { is_symmetrical }

pub data Fabric { rows: Size, has_nap: Bool }

// How an outline is cut, what the drawing says of that, and how many whole pieces it gives.
pub table Layers | note: Str?    | pieces: Int {
  one_layer      | none          | 1
  on_fold        | "on fold"     | 1
  both_layers    | "both layers" | 2
  top_layer      | "top layer"   | 1
}

// The outline and the silhouette have the same origin. If it's a half on the fold, the fold is
// along the top of the silhouette.
pub type Pose {
  pub readonly outline: Outline,
  pub readonly silhouette: Bitmap,
  pub readonly is_on_fold: Bool,
}
  claim if @is_on_fold {
    covers_below_fold(@silhouette, @outline)
  } else {
    covers(@silhouette, @outline)
  }

type OutlineCount = Int where 1 <= it <= 2 * max_count

// Some outlines that are all cut the same way. `piece` is a position among the job's pieces.
pub data Cut { piece: Size, is_mirrored: Bool = false, layers: Layers, count: OutlineCount }

// A piece makes two shapes if it's a pair on one layer, or is cut two at a time with one left over.
// Both poses keep the grain line along the cloth, and there are no others. On a cloth with a nap,
// it can't be turned.
pub data Shape { cut: Cut, name: Text, upright: Pose, turned: Pose? }

pub type Job {
  pub readonly fabric: Fabric,
  pub readonly shapes: List<Shape>,

  // How many of the outlines are halves on the fold.
  pub readonly half_count: Size = 0,
}
  claim every shape in @shapes { (shape.turned is none) == @fabric.has_nap }

// `rows` is the width that the piece needs.
pub data TooWide { name: Text, rows: Int }

pub fn Job.new(pieces: [Piece], fabric: Fabric) -> Job {
  claim if succeeds { result.fabric == fabric and result.is_one_layer_of(pieces) }

  var cuts = List<Cut>()
  for i, piece in pieces {
    invariant cuts.size == shape_count(pieces[..i])
    invariant every cut in cuts { cut.layers is :one_layer }
    invariant every done in 0..i {
      at = shape_count(pieces[..done])
      at + Int(pieces[done].quantity.is_pairs) < cuts.size
        and cuts[at].is_single(done, pieces[done], is_mirrored: false)
        and (not pieces[done].quantity.is_pairs
          or cuts[at + 1].is_single(done, pieces[done], is_mirrored: true))
    }

    rows = rows_of(piece.outline)
    if rows > fabric.rows { fail TooWide { name: piece.name, rows } }
    cut = Cut { piece: i, layers: :one_layer, count: piece.quantity.count }
    cuts.push(cut)
    if piece.quantity.is_pairs { cuts.push(Cut { ..cut, is_mirrored: true }) }
  }

  Job.of_cuts(pieces, cuts, fabric)
}

// The job for folded cloth. `fabric` has the folded width, which all the pieces have to fit.
pub fn Job.folded(pieces: [Piece], fabric: Fabric) -> Job {
  require pieces.all(piece => folded_rows(piece) <= fabric.rows)
  claim result.fabric == fabric and result.is_folded_of(pieces)

  var cuts = List<Cut>()
  for i, piece in pieces {
    invariant every cut in cuts {
      cut.piece < i and cut.suits(pieces[cut.piece], fabric.has_nap)
    }

    invariant every j, each in pieces {
      cuts.sum(cut => cut.gives(j)) == if j < i { asked_for(each) } else { 0 }
    }

    cuts.append(folded_cuts(i, piece, fabric.has_nap))
  }

  job = Job.of_cuts(pieces, cuts, fabric)

  // The shapes give the same pieces as their cuts, which the loop has counted.
  prove every i in 0..pieces.size {
    job.shapes.sum(shape => shape.cut.gives(i)) == cuts.sum(cut => cut.gives(i))
  }

  job
}

// It has a shape for each cut.
fn Job.of_cuts(pieces: [Piece], cuts: [Cut], fabric: Fabric) -> Job {
  claim result.fabric == fabric and result.shapes.size == cuts.size
  claim every i, shape in result.shapes {
    shape.cut == cuts[i] and pieces.get(shape.cut.piece) is some(piece) and shape.lies_as(piece)
  }

  shapes = parallel.map(cuts, cut => Shape(pieces[cut.piece], cut, fabric.has_nap))
  half_count = cuts.sum(cut => if cut.layers is :on_fold { cut.count } else { 0 })
  Job { fabric, shapes, half_count }
}

// How to cut the piece at position `i` from folded cloth.
fn folded_cuts(i: Size, piece: Piece, has_nap: Bool) -> List<Cut> {
  claim every cut in result { cut.piece == i and cut.suits(piece, has_nap) }
  claim every other: Int {
    result.sum(cut => cut.gives(other)) == if other == i { asked_for(piece) } else { 0 }
  }

  // Only the odd one of a symmetrical piece is left for the top layer.
  claim if is_symmetrical(piece.outline, has_nap) {
    result.sum(cut => if cut.layers is :top_layer { cut.count } else { 0 }) <= asked_for(piece) % 2
  }

  (count, is_pairs) = (piece.quantity.count, piece.quantity.is_pairs)
  if piece.half is not none {
    return [Cut { piece: i, layers: :on_fold, count: if is_pairs { 2 * count } else { count } }]
  }

  if is_pairs { return [Cut { piece: i, layers: :both_layers, count }] }

  // The bottom layer gives a mirror image, which won't do for a lopsided piece.
  if count == 1 or not is_symmetrical(piece.outline, has_nap) {
    return [Cut { piece: i, layers: :top_layer, count }]
  }

  twos = Cut { piece: i, layers: :both_layers, count: count / 2 }
  if count % 2 == 0 { [twos] } else { [twos, Cut { piece: i, layers: :top_layer, count: 1 }] }
}

fn rows_of(outline: Outline) -> Int {
  (low, high) = outline.bounds()
  (high.y - low.y).ceil_div(pixel)
}

// The width that a piece needs on folded cloth.
pub fn folded_rows(piece: Piece) -> Int {
  if piece.half is some(half) { half.bounds().1.y.ceil_div(pixel) } else { rows_of(piece.outline) }
}

// There's a shape for each piece, then its mirror image if it's a pair, and no other.
pub spec fn Job.is_one_layer_of(self, pieces: [Piece]) -> Bool {
  @shapes.size == shape_count(pieces)
    and (every shape in @shapes { shape.cut.layers is :one_layer })
    and every i, piece in pieces {
      at = shape_count(pieces[..i])
      @shapes[at].is_cut_singly_from(i, piece, is_mirrored: false)
        and (not piece.quantity.is_pairs
          or @shapes[at + 1].is_cut_singly_from(i, piece, is_mirrored: true))
    }
}

spec fn Shape.is_cut_singly_from(self, i: Int, piece: Piece, is_mirrored: Bool) -> Bool {
  @cut.is_single(i, piece, is_mirrored) and @is_cut_from(piece, is_mirrored)
}

spec fn Cut.is_single(self, i: Int, piece: Piece, is_mirrored: Bool) -> Bool {
  @piece == i and @count == piece.quantity.count and @is_mirrored == is_mirrored
}

// Each shape is one of the pieces. However they're cut, no whole piece is lost or gained.
pub spec fn Job.is_folded_of(self, pieces: [Piece]) -> Bool {
  (every shape in @shapes {
    pieces.get(shape.cut.piece) is some(piece) and shape.is_cut_folded_from(piece, @fabric.has_nap)
  }) and every i, piece in pieces { @shapes.sum(shape => shape.cut.gives(i)) == asked_for(piece) }
}

// How many whole pieces this gives of the one at position `i`.
spec fn Cut.gives(self, i: Int) -> Int {
  if @piece == i { @count * @layers.pieces } else { 0 }
}

spec fn asked_for(piece: Piece) -> Int { piece.quantity.count * (1 + Int(piece.quantity.is_pairs)) }

// The bottom layer gives the mirror image of what's drawn, in the grain line. That has to be the
// rest of a half, the other piece of a pair, or the same piece again.
spec fn Cut.suits(self, piece: Piece, has_nap: Bool) -> Bool {
  not @is_mirrored and match @layers {
    :one_layer => false
    :on_fold => piece.half is not none
    :both_layers =>
      piece.half is none and (piece.quantity.is_pairs or is_symmetrical(piece.outline, has_nap))
    :top_layer => piece.half is none and not piece.quantity.is_pairs
  }
}

spec fn shape_count(pieces: [Piece]) -> Int {
  pieces.size + pieces.count(piece => piece.quantity.is_pairs)
}

// Whether both poses keep the piece's grain line along the cloth, pointing forward when it's
// upright. A half turn reverses both directions, so only a mirror image is ever the other way over.
spec fn Shape.is_cut_from(self, piece: Piece, is_mirrored: Bool) -> Bool {
  across = if is_mirrored { -1 } else { 1 }
  @name == piece.name
    and @cut.is_mirrored == is_mirrored
    and not @upright.is_on_fold
    and @upright.outline.is_copy(piece.outline, along: 1, across)
    and if @turned is some(pose) {
      not pose.is_on_fold and pose.outline.is_copy(piece.outline, along: -1, across: -across)
    } else {
      true
    }
}

// Whether cutting the shape from folded cloth gives the piece.
spec fn Shape.is_cut_folded_from(self, piece: Piece, has_nap: Bool) -> Bool {
  @cut.suits(piece, has_nap) and @lies_as(piece)
}

// Whether its poses are of the piece's half if it's cut on the fold, and otherwise of all of it.
spec fn Shape.lies_as(self, piece: Piece) -> Bool {
  if @cut.layers is not :on_fold { return @is_cut_from(piece, @cut.is_mirrored) }
  half = piece.half else return false
  @name == piece.name
    and @upright.is_half(half, along: 1)
    and if @turned is some(pose) { pose.is_half(half, along: -1) } else { true }
}

// Whether this is the half, with each corner just as far from the fold as it was.
spec fn Pose.is_half(self, half: Outline, along: Int) -> Bool {
  @is_on_fold
    and @outline.is_copy(half, along, across: 1)
    and every i, corner in half.corners { @outline.corners[i].y == corner.y }
}

fn Shape.new(piece: Piece, cut: Cut, has_nap: Bool) -> Shape {
  claim result.cut == cut and result.lies_as(piece) and (result.turned is none) == has_nap

  if cut.layers is :on_fold {
    half = piece.half else panic("only a half is cut on the fold")

    // The whole piece is its own mirror image. When it's turned, its other half is on the top
    // layer.
    turned: Pose? = if has_nap { none } else { Pose.of_half(half.turned().mirrored()) }
    return Shape { cut, name: piece.name, upright: Pose.of_half(half), turned }
  }

  outline = if cut.is_mirrored { piece.outline.mirrored() } else { piece.outline }
  turned: Pose? = if has_nap { none } else { Pose(outline.turned()) }
  Shape { cut, name: piece.name, upright: Pose(outline), turned }
}

fn Pose.new(outline: Outline) -> Pose {
  claim result.outline.is_copy(outline, along: 1, across: 1) and not result.is_on_fold

  moved = outline.at_origin()
  Pose { silhouette: silhouette.render(moved), outline: moved, is_on_fold: false }
}

fn Pose.of_half(half: Outline) -> Pose {
  claim result.is_half(half, along: 1)

  moved = half.measured_from(Point { x: half.bounds().0.x, y: 0 })
  Pose { silhouette: silhouette.render_below_fold(moved), outline: moved, is_on_fold: true }
}

pub fn Shape.pose(self, is_turned: Bool) -> read Pose {
  if is_turned and @turned is some(pose) { pose } else { @upright }
}

// Whichever pose a plan takes, the grain line runs along the cloth, and with a nap it points
// forward.
pub proof fn poses_keep_grain(
  job: Job,
  shape: Shape,
  piece: Piece,
  is_mirrored: Bool,
  is_turned: Bool,
) {
  require job.shapes.has(shape), shape.is_cut_from(piece, is_mirrored)

  spec along = if is_turned and not job.fabric.has_nap { -1 } else { 1 }
  claim shape.pose(is_turned).outline
    .is_copy(piece.outline, along, across: if is_mirrored { -along } else { along })
}
