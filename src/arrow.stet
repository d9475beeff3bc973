// The shape of a grain arrow. Lengths are in micrometers.
import ./outline { Point }

// All of its ink is within `length` along the cloth, and `arrow_height` across it.
pub data Arrow { center: Point, length: Int }

// These are measured from its center, in hundredths of its length. The tip stops short of 50, and
// the barbs of `half_height`, to leave room for the line's own width.
const tip = 47
const barb_along = 32
const barb_across = 10
const half_height = barb_across + 5

// An arrow is this many times as long as its line is wide.
const slenderness = 36

pub fn arrow_height(length: Int) -> Int { length * 2 * half_height / 100 }

pub fn Arrow.line_width(self) -> Int { @length.ceil_div(slenderness) }

// From the tail to the tip, and out to each barb. It points the way that the pattern's grain line
// does.
pub fn Arrow.points(self, is_turned: Bool) -> List<Point> {
  // The line's width is rounded up, so it could overflow an arrow of a few micrometers.
  claim if @length >= slenderness {
    every point in result {
      2 * (point.x - @center.x).abs() + @line_width() <= @length
        and 2 * (point.y - @center.y).abs() + @line_width() <= arrow_height(@length)
    }
  }

  forward = if is_turned { -@length } else { @length }
  shape = [(-tip, 0), (tip, 0), (barb_along, -barb_across), (tip, 0), (barb_along, barb_across)]
  shape.map(((along, across)) => Point {
    x: @center.x + along * forward / 100,
    y: @center.y + across * @length / 100,
  })
}
