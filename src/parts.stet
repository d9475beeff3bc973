// The cloth's two parts. The first is folded in half along its length, and the second is one layer
// of the whole width. Each is planned by itself, so nothing crosses between them.
import ./job { Fabric, Job, folded_rows }
import ./pattern { Piece }
import ./plan { Plan }
import ./search

// Either part may have no pieces.
pub data Jobs { folded: Job, opened: Job }
pub data Plans { folded: Plan, opened: Plan }

// `fabric` has the whole width. Unless `is_folded`, all of it is one layer.
pub fn Jobs.new(pieces: [Piece], fabric: Fabric, is_folded: Bool) -> Jobs {
  folded = Fabric { ..fabric, rows: fabric.rows / 2 }
  narrow = pieces.filter(piece => is_folded and folded_rows(piece) <= folded.rows)
  rest = pieces.filter(piece => not (is_folded and folded_rows(piece) <= folded.rows))
  opened = Job(rest, fabric)
  Jobs { folded: Job.folded(narrow, folded), opened }
}

// The parts share the trials, in proportion to their outlines.
pub fn Jobs.arrange(take self, trials: Size, cores: Int) -> Plans {
  claim identical(result.folded.job, old @folded) and identical(result.opened.job, old @opened)

  outlines = outline_count(@folded) + outline_count(@opened)
  share = Size(i128(trials) * outline_count(@folded) / outlines)
  Plans {
    folded: arrange_part(@folded, share, cores),
    opened: arrange_part(@opened, trials - share, cores),
  }
}

fn outline_count(job: Job) -> Int { job.shapes.sum(shape => shape.count) }

fn arrange_part(take job: Job, trials: Size, cores: Int) -> Plan {
  claim identical(result.job, job)

  if not job.shapes.is_empty() { return search.arrange(job, trials, cores) }
  Plan(job, []) catch fault { panic("an empty plan broke a rule: {fault}") }
}

// The length of cloth that both parts use.
pub fn Plans.columns(self) -> Size { @folded.columns + @opened.columns }

pub fn Plans.whole_pieces(self) -> Int { whole_pieces(@folded) + whole_pieces(@opened) }

fn whole_pieces(plan: Plan) -> Int {
  plan.placements.sum(each => plan.job.shapes[each.shape].layers.pieces)
}
