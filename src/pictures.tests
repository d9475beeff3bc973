// Generated bitmaps for tests.
import ./bitmap { Bitmap }

// Up to five vectors long.
type Columns = Int where 1 <= it <= 1100
type Rows = Int where 1 <= it <= 6

pub data Stroke { y: u8, start: u16, length: u8 }
pub data Sketch { columns: Columns, rows: Rows, strokes: List<Stroke> }

// Where a stroke falls: its row, its first column and the column after its last.
fn Sketch.locate(self, stroke: Stroke) -> (Int, Int, Int) {
  start = Int(stroke.start) % @columns
  (Int(stroke.y) % @rows, start, min(start + stroke.length, @columns))
}

pub fn Sketch.draw(self) -> Bitmap {
  var picture = Bitmap(@columns, @rows)
  for stroke in @strokes {
    (y, start, end) = @locate(stroke)
    picture.set_run(y, start, end)
  }

  picture
}

pub fn Sketch.covers(self, x: Int, y: Int) -> Bool {
  @strokes.any(stroke => {
    (row, start, end) = @locate(stroke)
    y == row and start <= x < end
  })
}
