import sim
import ./geometry { distance_between_edges, winds_around }
import ./job { Fabric }
import ./measure { pixel }
import ./outline { Outline, Point }
import ./pattern { Piece, Quantity }
import ./samples { any_job }

fn job_for(pieces: Str, rows: Size, has_nap: Bool = false) -> Job {
  Job(pattern.parse("units mm\nallowance 0\n{pieces}"), Fabric { rows, has_nap })
}

test "squares fill the cloth with no waste" {
  job = job_for("piece Square\ncut 12\ngrain 0,0 1,0\nline 0,0 10,0 10,10 0,10", rows: 40)
  expect arrange(job, trials: 0).columns == 30
}

test "a small piece goes in the hollow of a large one" {
  pieces = """
    piece Square
      grain 0,0 1,0
      line 0,0 10,0 10,10 0,10
    piece Arch
      grain 0,0 1,0
      line 0,0 30,0 30,70 0,70 0,50 20,50 20,20 0,20
    """
  expect arrange(job_for(pieces, rows: 70), trials: 0).columns == 30
}

test "a piece isn't laid over another's tail, such as a notch that's drawn as a tick" {
  pieces = """
    piece Notched
      grain 0,0 1,0
      line 0,0 20,0 20,5 25,5 20,5 20,10 0,10
    piece Square
      grain 0,0 1,0
      line 0,0 10,0 10,10 0,10
    """
  expect arrange(job_for(pieces, rows: 10), trials: 0).columns == 35
}

const wedges = "piece Wedge\ncut 2\ngrain 0,0 1,0\nline 0,0 40,0 0,20"

test "two wedges nest head to toe, unless the cloth has a nap" {
  expect arrange(job_for(wedges, rows: 21), trials: 5000).columns == 40
  with_nap = arrange(job_for(wedges, rows: 21, has_nap: true), trials: 5000)
  expect with_nap.columns == 78 and with_nap.placements.all(each => not each.is_turned)
}

test "the search stops once the plan is as short as its longest piece" {
  expect arrange(job_for(wedges, rows: 21), trials: 1 << 50).columns == 40
}

test "the search finds a better order than largest first" {
  // These fill two strips of 60 mm, as 30 + 30 and 20 + 20 + 20.
  pieces = """
    piece Long
      cut 2
      grain 0,0 1,0
      line 0,0 30,0 30,5 0,5
    piece Short
      cut 3
      grain 0,0 1,0
      line 0,0 20,0 20,5 0,5
    """
  expect arrange(job_for(pieces, rows: 10), trials: 0).columns == 70
  expect arrange(job_for(pieces, rows: 10), trials: 20_000).columns == 60
}

test "halves follow each other along the fold, and other pieces go beside them" {
  text = """
    units mm
    allowance 0
    piece Square
      grain 0,0 1,0
      line 0,0 20,0 20,20 0,20
    piece Half
      cut 2
      fold 0,0 1,0
      line 0,0 10,0 10,10 0,10
    """
  job = Job.folded(pattern.parse(text), Fabric { rows: each(30, 100), has_nap: true })
  expect arrange(job, trials: 20_000).columns == 20
}

fn any_piece() -> Piece {
  corners =
    List.filled_by(3 + Sim.below(3), _ => Point { x: Sim.below(15_000), y: Sim.below(15_000) })
  outline = Outline { corners, allowance: sim.one_of([1, 1000, 1 + Sim.below(2000)]) }
  quantity = Quantity { count: 1 + Sim.below(2), is_pairs: Sim.below(2) == 1 }
  Piece { name: "Scrap", outline, quantity }
}

fn on_the_cloth(plan: Plan, placement: plan.Placement) -> Outline {
  outline = plan.job.shapes[placement.shape].pose(placement.is_turned).outline
  (x, y) = (placement.at.x * pixel, placement.at.y * pixel)
  Outline {
    ..outline,
    corners: outline.corners.map(each => Point { x: each.x + x, y: each.y + y }),
  }
}

// This measures the outlines themselves, and looks at no silhouette.
test "a pixel fit is a real fit" (size: u8, has_nap: Bool) {
  pieces = List.filled_by(1 + Int(size) % 3, _ => any_piece())
  rows = 19 + Sim.below(50)
  plan = arrange(Job(pieces, Fabric { rows, has_nap }), trials: 2000)
  outlines = plan.placements.map(placement => on_the_cloth(plan, placement))
  for i, outline in outlines {
    for corner in outline.corners {
      expect outline.allowance <= corner.x <= plan.columns * pixel - outline.allowance
      expect outline.allowance <= corner.y <= rows * pixel - outline.allowance
    }

    for other in outlines[..i] {
      expect not winds_around(other.edges(), outline.corners[0])
      expect not winds_around(outline.edges(), other.corners[0])
      needed = F64(outline.allowance + other.allowance) - 1e-6
      for (a, b) in outline.edges() {
        for (c, d) in other.edges() { expect distance_between_edges(a, b, c, d) >= needed }
      }
    }
  }
}

test "the quick search gives the plain one's steps" (size: u8) {
  job = any_job(pieces: 1 + Int(size) % 6)
  trials = sim.one_of([0, 1000, 10_000])
  expect Kit.of(job) is some(kit)
    and quick_search.search(kit, trials, 4) == plain_search(job, trials)
}

test "so it does on folded cloth, where both keep the halves on the fold" (size: u8) {
  job = any_job(pieces: 1 + Int(size) % 6, is_folded: true)
  trials = sim.one_of([0, 1000, 10_000])
  steps = plain_search(job, trials)
  expect Kit.of(job) is some(kit) and quick_search.search(kit, trials, 4) == steps
  expect steps.all(
    step => step.at.y == 0 or job.shapes[step.choice.shape].cut.layers is not :on_fold
  )
}

test "so it does for a real garment" {
  set_time_limit(120s)
  job = Job(pattern.parse(shirt_dress.utf8() else ""), Fabric {
    rows: 1400,
    has_nap: each(false, true),
  })

  expect Kit.of(job) is some(kit)
    and quick_search.search(kit, 10_000, 4) == plain_search(job, 10_000)
}

const shirt_dress: [u8] = embed "../examples/shirt-dress.txt"

test "a job is planned the same on both sides of the quick search's limits" {
  (count, length, is_quick) =
    each((64, 10, true), (65, 10, false), (3, 8000, true), (3, 8001, false))
  job = job_for("piece Wedge\ncut {count}\ngrain 0,0 1,0\nline 0,0 {length},0 0,8", rows: 12)
  expect (Kit.of(job) is some(kit) and kit.is_worthwhile()) == is_quick
  expect search(job, 3000, 4) == plain_search(job, 3000)
}

test "the plain search is kept for arches, and for slivers" {
  outline = each("0,0 30,0 30,30 25,30 25,5 5,5 5,30 0,30", "0,0 50,0 0,1")
  job = job_for("piece Odd\ngrain 0,0 1,0\nline {outline}", rows: 40)
  expect Kit.of(job) is some(kit) and not kit.is_worthwhile()
}
