// Chooses the order in which pieces are laid on the cloth.
import ./cloth { Cloth }
import ./job { Job }
import ./plan { Placement, Plan }

pub fn arrange(take job: Job) -> Plan {
  // The pieces would fit on this much cloth even if they were laid end to end.
  end = job.shapes.sum(shape => shape.count * shape.upright.silhouette.columns)
  var cloth = Cloth(end, job.fabric.rows), placements = List<Placement>()
  for shape in largest_first(job) {
    piece = job.shapes[shape].upright.silhouette
    at = cloth.find_spot(piece, from_bottom: false, end) else panic("there's room at the end")
    cloth.toggle(piece, at)
    placements.push(Placement { shape, is_turned: false, at })
  }

  Plan(job, placements) catch fault { panic("the search broke a rule: {fault}") }
}

// Each shape's position in the job, as many times as it's cut.
fn largest_first(job: Job) -> List<Size> {
  var shapes = List<Size>()
  for i, shape in job.shapes { shapes.grow_by(shape.count, i) }
  shapes.sort_by(i => {
    picture = job.shapes[i].upright.silhouette
    -picture.columns * picture.rows
  })

  shapes
}
