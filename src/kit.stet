// A job whose pieces are few and short enough for a Spread, with a stencil for each of its poses.
import ./job { Job }
import ./layout { Choice }
import ./boxes { max_pieces }
import ./stencil { Stencil }

pub type Kit {
  pub readonly job: read Job,

  // Poses that look the same, as those of a symmetrical piece do, share a stencil.
  pub readonly stencils: List<Stencil>,

  // The stencil of each shape when it's upright, and then when it's turned.
  numbers: List<u8>,
}

pub fn Kit.of(job: Job) -> Kit? {
  if job.shapes.sum(shape => shape.count) > max_pieces or job.fabric.rows > stencil.max_rows {
    return none
  }

  var stencils = List<Stencil>(), numbers = List<u8>()
  for shape in job.shapes {
    for is_turned in [false, true] {
      picture = shape.pose(is_turned).silhouette
      if not stencil.is_possible(picture) { return none }
      number = stencils.find_where(each => each.picture == picture) else stencils.size
      if number == stencils.size { stencils.push(Stencil(picture)) }
      numbers.push(u8(number))
    }
  }

  Kit { job, stencils, numbers }
}

pub fn Kit.number(self, choice: Choice) -> u8 { @numbers[2 * choice.shape + Int(choice.is_turned)] }

pub fn Kit.stencil(self, choice: Choice) -> read Stencil { @stencils[@number(choice)] }

// Whether the quick search is likely to be the quicker one. Extents don't tell where a row's gaps
// are, so rings and combs are better off without them, and so are pieces with hardly any rows.
pub fn Kit.is_worthwhile(self) -> Bool {
  rows = @stencils.sum(each => Int(each.rows))
  rows >= 8 * @stencils.size and 2 * @stencils.sum(each => each.rows_with_gaps()) <= rows
}
