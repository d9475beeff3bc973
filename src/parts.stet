// The cloth's two parts. The first is folded in half along its length, and the second is one layer
// of the whole width. Each is planned by itself, so nothing crosses between them.
import ./job { Fabric, Job, folded_rows }
import ./measure { eighths_of_yard, pixel, tenths_of_meter }
import ./outline { Point }
import ./pattern { Piece }
import ./plan { Plan }
import ./search

// Either part may have no pieces.
pub data Jobs { folded: Job, opened: Job }
pub data Plans { folded: Plan, opened: Plan }

// `fabric` has the whole width. Unless `is_folded`, all of it is one layer.
pub fn Jobs.new(pieces: [Piece], fabric: Fabric, is_folded: Bool) -> Jobs {
  claim if succeeds {
    result.opened.fabric == fabric
      and result.folded.fabric == Fabric { rows: fabric.rows / 2, has_nap: fabric.has_nap }
  }

  // Each piece is in just one of the parts.
  claim if succeeds {
    result.folded.is_folded_of(pieces.filter(piece => is_folded and fits_folded(piece, fabric)))
      and result.opened.is_one_layer_of(
        pieces.filter(piece => not (is_folded and fits_folded(piece, fabric)))
      )
  }

  narrow = pieces.filter(piece => is_folded and fits_folded(piece, fabric))
  opened = Job(pieces.filter(piece => not (is_folded and fits_folded(piece, fabric))), fabric)
  Jobs { folded: Job.folded(narrow, Fabric { ..fabric, rows: fabric.rows / 2 }), opened }
}

fn fits_folded(piece: Piece, fabric: Fabric) -> Bool { folded_rows(piece) <= fabric.rows / 2 }

// The parts share the trials, in proportion to their outlines.
pub fn Jobs.arrange(take self, trials: Size, cores: Int) -> Plans {
  claim identical(result.folded.job, old @folded) and identical(result.opened.job, old @opened)

  outlines = outline_count(@folded) + outline_count(@opened)
  share = Size(i128(trials) * outline_count(@folded) / outlines)
  Plans {
    folded: arrange_part(@folded, share, cores),
    opened: arrange_part(@opened, trials - share, cores),
  }
}

fn outline_count(job: Job) -> Int { job.shapes.sum(shape => shape.cut.count) }

fn arrange_part(take job: Job, trials: Size, cores: Int) -> Plan {
  claim identical(result.job, job)

  if not job.shapes.is_empty() { return search.arrange(job, trials, cores) }
  Plan(job, []) catch fault { panic("an empty plan broke a rule: {fault}") }
}

// The length of cloth that both parts use.
pub fn Plans.columns(self) -> Size { @folded.columns + @opened.columns }

// The opened part begins where the folded one ends. No piece crosses that line, or leaves the cloth
// to buy.
pub proof fn parts_are_on_cloth_to_buy(plans: Plans, i: Int, point: Point) {
  spec boundary = plans.folded.columns * pixel
  claim if plans.folded.is_in_piece(i, point) {
    0 < plans.folded.on_cloth(i, point).along < boundary
  }

  claim if plans.opened.is_in_piece(i, point) {
    boundary < boundary + plans.opened.on_cloth(i, point).along < plans.columns() * pixel
  }

  claim if plans.columns() returns columns {
    boundary
      <= columns * pixel
      <= min(tenths_of_meter(columns) * 100_000, eighths_of_yard(columns) * 114_300)
  }

  // Each part's pieces are within its own length.
  if plans.folded.is_in_piece(i, point) { plan.pieces_are_on_cloth_to_buy(plans.folded, i, point) }
  if plans.opened.is_in_piece(i, point) { plan.pieces_are_on_cloth_to_buy(plans.opened, i, point) }
}

pub fn Plans.whole_pieces(self) -> Int { whole_pieces(@folded) + whole_pieces(@opened) }

fn whole_pieces(plan: Plan) -> Int {
  plan.placements.sum(each => plan.job.shapes[each.shape].cut.layers.pieces)
}
