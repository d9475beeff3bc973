// Chooses the order in which pieces are laid on the cloth.
import ./job { Job }
import ./layout { Choice, Layout }
import ./plan { Plan }

pub fn arrange(take job: Job) -> Plan {
  var layout = Layout(job)
  for choice in largest_first(job) {
    if not layout.lay(job, choice, end: Int.max_value()) { panic("there's room at the end") }
  }

  placements = layout.steps.map(step => step.placement())
  Plan(job, placements) catch fault { panic("the search broke a rule: {fault}") }
}

fn largest_first(job: Job) -> List<Choice> {
  var choices = List<Choice>()
  for i, shape in job.shapes { choices.grow_by(shape.count, Choice { shape: i }) }
  choices.sort_by(choice => {
    picture = job.shapes[choice.shape].upright.silhouette
    -picture.columns * picture.rows
  })

  choices
}
