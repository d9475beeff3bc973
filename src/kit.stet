// A job whose pieces are few and short enough for a Spread, with a stencil for each of its poses.
import ./job { Job }
import ./layout { Choice }
import ./boxes { max_pieces }
import ./search_model { picture_of }
import ./stencil { Stencil }

pub type Kit {
  pub readonly job: read Job,

  // Poses that look the same, as those of a symmetrical piece do, share a stencil.
  pub readonly stencils: List<Stencil>,

  // The stencil of each shape when it's upright, and then when it's turned.
  numbers: List<u8>,
}
  claim @job.fabric.rows <= stencil.max_rows and @numbers.size == 2 * @job.shapes.size
  claim every i, number in @numbers { is_stencil_of(@stencils, number, @job, i) }

spec fn is_stencil_of(stencils: [Stencil], number: Int, job: Job, pose: Int) -> Bool {
  stencils.get(number) is some(each)
    and job.shapes.get(pose / 2) is some(shape)
    and each.picture == shape.pose(pose % 2 == 1).silhouette
}

pub fn Kit.of(job: Job) -> Kit? {
  claim if result is some(kit) { identical(kit.job, job) }

  if job.shapes.sum(shape => shape.cut.count) > max_pieces or job.fabric.rows > stencil.max_rows {
    return none
  }

  var stencils = List<Stencil>(), numbers = List<u8>()
  for done, shape in job.shapes {
    invariant numbers.size == 2 * done
      and every i, number in numbers { is_stencil_of(stencils, number, job, i) }

    for side, is_turned in [false, true] {
      invariant numbers.size == 2 * done + side
        and every i, number in numbers { is_stencil_of(stencils, number, job, i) }

      picture = shape.pose(is_turned).silhouette
      if not stencil.is_possible(picture) { return none }
      number = stencils.find_where(each => each.picture == picture) else stencils.size
      if number == stencils.size { stencils.push(Stencil(picture)) }
      numbers.push(u8(number))
    }
  }

  Kit { job, stencils, numbers }
}

pub fn Kit.number(self, choice: Choice) -> u8 {
  claim @stencils.get(result) is some(each) and each.picture == picture_of(@job, choice)

  @numbers[2 * choice.shape + Int(choice.is_turned)]
}

pub fn Kit.stencil(self, choice: Choice) -> read Stencil { @stencils[@number(choice)] }

pub proof fn pieces_are_short(kit: Kit) {
  claim every choice: Choice { picture_of(kit.job, choice).columns <= stencil.max_columns } by {
    if choice.shape < kit.job.shapes.size {
      pose = 2 * choice.shape + Int(choice.is_turned)
      prove is_stencil_of(kit.stencils, kit.numbers[pose], kit.job, pose)
    }
  }
}

// Whether the quick search is likely to be the quicker one. Extents don't tell where a row's gaps
// are, so rings and combs are better off without them, and so are pieces with hardly any rows.
pub fn Kit.is_worthwhile(self) -> Bool {
  rows = @stencils.sum(each => Int(each.rows))
  rows >= 8 * @stencils.size and 2 * @stencils.sum(each => each.rows_with_gaps()) <= rows
}
