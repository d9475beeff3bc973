import ./job { TooWide }
import ./pattern

// Each is 10 mm long. The back is 40 mm wide when it's whole, and the collar is 30 mm.
const garment = """
  units mm
  allowance 0
  piece Back
    fold 0,0 1,0
    line 0,0 10,0 10,20 0,20
  piece Sleeve
    cut 1 pair
    grain 0,0 1,0
    line 0,0 10,0 10,21 0,21
  piece Collar
    fold 0,0 0,1
    grain 0,0 1,0
    line 0,0 5,0 5,30 0,30
  """

fn jobs_for(rows: Size, is_folded: Bool = true) -> Jobs {
  Jobs(pattern.parse(garment), Fabric { rows, has_nap: false }, is_folded)
}

fn cuts(job: Job) -> Text {
  job.shapes.map(shape => "{shape.name} {shape.cut.layers.name}").join(", ")
}

test "only a piece that's too wide for the folded width goes on the opened part" {
  (rows, folded, opened) = each(
    (60, "Back on_fold, Sleeve both_layers, Collar top_layer", ""),
    (59, "Back on_fold, Sleeve both_layers", "Collar one_layer"),
    (41, "Back on_fold", "Sleeve one_layer, Sleeve one_layer, Collar one_layer"),
  )
  jobs = jobs_for(rows)
  expect cuts(jobs.folded) == folded and cuts(jobs.opened) == opened
  expect jobs.arrange(trials: 1000, cores: 1).whole_pieces() == 4
}

expect jobs_for(39) fails TooWide { name: "Back", rows: 40 }
expect jobs_for(1000, is_folded: false).folded.shapes.is_empty()

test "the length is the sum of the parts'" {
  plans = jobs_for(41).arrange(trials: 1000, cores: 1)
  expect (plans.folded.columns, plans.opened.columns, plans.columns()) == (10, 30, 40)
}
