import sim
import ./bitmap { Bitmap }
import ./cloth { Cloth }

const width = 90

// Rows are often blank, in several runs or the same as the one before, so that pieces touch along
// their edges and fit in each other's hollows.
fn any_picture() -> Bitmap {
  columns = 1 + Sim.below(sim.one_of([3, 20, 700]))
  var picture = Bitmap(columns, 1 + Sim.below(sim.one_of([3, 20, 80])))
  var runs: List<(Int, Int)> = [(0, columns)]
  for y in 0..picture.rows {
    if Sim.below(4) == 0 {
      runs = List.filled_by(sim.one_of([1, 1, 1, 0, 2, 3]), _ => {
        start = Sim.below(columns)
        (start, start + 1 + Sim.below(sim.one_of([1, columns - start])))
      })
    }

    for (start, end) in runs { picture.set_run(y, start, end) }
  }

  picture
}

test "a slide makes the same trials as on a plain cloth" (count: u8) {
  pictures = List.filled_by(1 + Sim.below(5), _ => any_picture())
  stencils = pictures.map(picture => Stencil(picture))
  var spread = Spread(), cloth = Cloth(width), furthest = 0
  for _ in 0..=Int(count) % max_pieces {
    piece = stencils[Sim.below(stencils.size)]
    y = Sim.below(width - piece.picture.rows + 1)
    start = sim.one_of([0, 0, Sim.below(furthest + 1)])
    cloth.unroll(furthest + piece.picture.columns)
    for last in [start + Sim.below(furthest - start + 1), furthest] {
      before = cloth.trials
      fit = cloth.slide(piece.picture, Pixel { x: start, y }, last)
      slide = spread.slide(piece, i32(start), i32(y), i32(last))
      expect (if slide.has_fit() { Int(slide.tried) } else { none }) == fit
      expect Int(slide.trials) == cloth.trials - before
    }

    x = spread.slide(piece, i32(start), i32(y), i32(furthest)).tried
    spread.push(piece, x, i32(y))
    cloth.toggle(piece.picture, Pixel { x, y })
    furthest = max(furthest, Int(x) + piece.picture.columns)
  }
}

test "pieces that touch are skipped in one trial, at the greatest length and number" {
  var bar = Bitmap(max_columns, 1)
  bar.set_run(0, 0, max_columns)
  piece = Stencil(bar)
  var spread = Spread()
  for i in 0..max_pieces { spread.push(piece, i32(i * max_columns), 0) }
  end = i32(max_pieces * max_columns)
  expect spread.slide(piece, each(0, 1, max_columns - 1), 0, end)
      is Slide { tried, skip: 0, trials: 2, .. }
    and tried == end
}
