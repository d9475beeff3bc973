// A half as its pattern gives it. Rounding to micrometers can take a point off a slanted fold, or
// tilt a grain line, so what's on the fold or parallel to it is judged before that.
import ./exact { Exact, add_up_to_zero }
import ./half { Fold, Stretch }
import ./measure { Unit }
import ./outline { Point, nearest, rounding_error }

// A point to the nearest micrometer, and its numbers as they were written.
pub data Mark { at: Point, unit: Unit, x: Text, y: Text }

pub data Line { tail: Mark, head: Mark } where tail.at != head.at

// A half in whole micrometers. `error` is how far its points may have moved since they were read.
pub data Reading { fold: Fold, grain: (Point, Point), seam: List<Stretch>, error: Size = 0 }

const origin = Point { x: 0, y: 0 }

// Each stretch of the seam line is its handles, if it has any, and then its end.
pub fn Reading.new(fold: Line, grain: Line?, seam: [List<Mark>]) -> Reading {
  // With no grain line, a half's is its fold. A parallel one only says which way that points.
  claim {
    (tail, head) = (result.fold.tail, result.fold.head)
    match grain {
      none => result.grain == (tail, head)
      some(given) if fold.is_parallel(given) =>
        result.grain == (tail, head) or result.grain == (head, tail)
      some(given) => result.error > 0 or result.grain == (given.tail.at, given.head.at)
    }
  }

  // Unless it's been turned, a half has the points that were read.
  claim result.error > 0 or (result.fold.tail == fold.tail.at and result.fold.head == fold.head.at)
  claim result.seam.size == seam.size
  claim result.error > 0
    or every i, marks in seam { result.seam[i].end == marks[marks.size - 1].at }

  // No rounding takes a point off a level fold. So if one has come off this fold, the half is read
  // again, as if its paper had been turned to make the fold level.
  rounded = Fold { tail: fold.tail.at, head: fold.head.at }
  is_turned = seam.any(marks => marks.any(mark => not rounded.has(mark.at) and fold.has(mark)))
  (tail, head) = if is_turned {
    (origin, Point { x: 1, y: 0 })
  } else {
    (rounded.tail, rounded.head)
  }

  Reading {
    fold: Fold { tail, head },
    grain: match grain {
      none => (tail, head)
      some(given) if fold.is_parallel(given) => if fold.resolve(given.direction()).0 > 0.0 {
        (tail, head)
      } else {
        (head, tail)
      }
      some(given) if is_turned => (origin, fold.bearing_of(given))
      some(given) => (given.tail.at, given.head.at)
    },
    seam: seam.map(marks => {
      points = marks.map(mark => if is_turned { fold.locate(mark) } else { mark.at })
      Stretch { handles: points[..points.size - 1], end: points[points.size - 1] }
    }),
    error: if is_turned { rounding_error } else { 0 },
  }
}

// It's enough for them to be parallel either as they were written or as they were read.
fn Line.is_parallel(self, other: Line) -> Bool {
  (a, b, c, d) = (@tail.at, @head.at, other.tail.at, other.head.at)
  (b.x - a.x) * (d.y - c.y) == (b.y - a.y) * (d.x - c.x) or @runs_like(other.tail, other.head)
}

fn Line.has(self, mark: Mark) -> Bool { @runs_like(@tail, mark) }

// Whether the way from one mark to another is exactly parallel to this line, as all were written.
fn Line.runs_like(self, from: Mark, to: Mark) -> Bool {
  add_up_to_zero(
    products(difference(@head.x, @tail.x), difference(to.y, from.y))
      + products(difference(@head.y, @tail.y), difference(from.x, to.x))
  )
}

// The two terms of a - b.
fn difference(a: Str, b: Str) -> List<Exact> { [exactly(a), exactly(b).negated()] }

fn exactly(number: Str) -> Exact { Exact.parse(number) else panic("it was read as a number") }

fn products(these: [Exact], those: [Exact]) -> List<Exact> {
  these.flat_map(one => those.map(other => one.times(other)))
}

// How far a mark is along this line from its tail, and how far to its side.
fn Line.locate(self, mark: Mark) -> Point {
  claim if @has(mark) { result.y == 0 }

  (along, aside) = @resolve(@tail.way_to(mark))
  Point { x: nearest(along), y: if @has(mark) { 0 } else { nearest(aside) } }
}

// The same for the way that another line runs, at a length at which rounding hardly turns it.
fn Line.bearing_of(self, other: Line) -> Point {
  (along, aside) = @resolve(other.direction())
  length = F64(measure.max_measure)
  Point { x: nearest(length * along), y: nearest(length * aside) }
}

fn Line.resolve(self, way: (F64, F64)) -> (F64, F64) {
  (dx, dy) = @direction()
  (way.0 * dx + way.1 * dy, way.1 * dx - way.0 * dy)
}

// Its length is 1.
fn Line.direction(self) -> (F64, F64) {
  (dx, dy) = @tail.way_to(@head)
  (dx / dx.hypot(dy), dy / dx.hypot(dy))
}

// In micrometers, with their fractions.
fn Mark.way_to(self, other: Mark) -> (F64, F64) {
  (other.unrounded(other.x) - @unrounded(@x), other.unrounded(other.y) - @unrounded(@y))
}

fn Mark.unrounded(self, number: Str) -> F64 {
  @unit.read_unrounded(number) else panic("it was read as a number")
}
