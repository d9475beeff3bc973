// A half as its pattern gives it. Rounding to micrometers can take a point off a slanted fold, or
// tilt a grain line, so what's on the fold or parallel to it is judged before that.
import ./exact { Exact, add_up_to_zero }
import ./line { Line, are_parallel, is_on }
import ./measure { Unit }
import ./outline { Point, nearest, rounding_error }
import ./seam { Stretch }

// A point to the nearest micrometer, and its numbers as they were written.
pub data Mark { at: Point, unit: Unit, x: Text, y: Text }

pub fn rounded(line: Line<Mark>) -> Line<Point> { Line { tail: line.tail.at, head: line.head.at } }

pub fn rounded_seam(seam: [Stretch<Mark>]) -> List<Stretch<Point>> {
  seam.map(stretch => stretch.map(mark => mark.at))
}

// A half in whole micrometers. `error` is how far its points may have moved since they were read.
pub data Reading {
  fold: Line<Point>,
  grain: Line<Point>,
  seam: List<Stretch<Point>>,
  error: Size = 0,
}

const origin = Point { x: 0, y: 0 }

pub fn Reading.new(fold: Line<Mark>, grain: Line<Mark>?, seam: [Stretch<Mark>]) -> Reading {
  // With no grain line, a half's is its fold. A parallel one only says which way that points.
  claim {
    (tail, head) = (result.fold.tail, result.fold.head)
    match grain {
      none => result.grain == Line { tail, head }
      some(given) if is_parallel(fold, given) => result.grain == Line { tail, head }
        or result.grain == Line { tail: head, head: tail }
      some(given) => result.error > 0 or result.grain == rounded(given)
    }
  }

  // Unless it's been turned, a half has the points that were read.
  claim result.error > 0 or (result.fold.tail == fold.tail.at and result.fold.head == fold.head.at)
  claim result.seam.size == seam.size
  claim result.error > 0 or every i, stretch in seam { result.seam[i].end == stretch.end.at }

  // No rounding takes a point off a level fold. So if one has come off this fold, the half is read
  // again, as if its paper had been turned to make the fold level.
  is_turned = seam.any(
    stretch => stretch.any(mark => not is_on(rounded(fold), mark.at) and is_written_on(fold, mark))
  )
  (tail, head) = if is_turned {
    (origin, Point { x: 1, y: 0 })
  } else {
    (fold.tail.at, fold.head.at)
  }

  Reading {
    fold: Line { tail, head },
    grain: match grain {
      none => Line { tail, head }
      some(given) if is_parallel(fold, given) => if resolve(fold, direction(given)).0 > 0.0 {
        Line { tail, head }
      } else {
        Line { tail: head, head: tail }
      }
      some(given) if is_turned => Line { tail: origin, head: bearing_of(fold, given) }
      some(given) => rounded(given)
    },
    seam: seam.map(stretch => stretch.map(mark => if is_turned {
      locate(fold, mark)
    } else {
      mark.at
    })),
    error: if is_turned { rounding_error } else { 0 },
  }
}

// It's enough for them to be parallel either as they were written or as they were read.
fn is_parallel(line: Line<Mark>, other: Line<Mark>) -> Bool {
  are_parallel(rounded(line), rounded(other)) or runs_like(line, other.tail, other.head)
}

fn is_written_on(line: Line<Mark>, mark: Mark) -> Bool { runs_like(line, line.tail, mark) }

// Whether the way from one mark to another is exactly parallel to the line, as all were written.
fn runs_like(line: Line<Mark>, from: Mark, to: Mark) -> Bool {
  add_up_to_zero(
    products(difference(line.head.x, line.tail.x), difference(to.y, from.y))
      + products(difference(line.head.y, line.tail.y), difference(from.x, to.x))
  )
}

// The two terms of a - b.
fn difference(a: Str, b: Str) -> List<Exact> { [exactly(a), exactly(b).negated()] }

fn exactly(number: Str) -> Exact { Exact.parse(number) else panic("it was read as a number") }

fn products(these: [Exact], those: [Exact]) -> List<Exact> {
  these.flat_map(one => those.map(other => one.times(other)))
}

// How far a mark is along the line from its tail, and how far to its side.
fn locate(line: Line<Mark>, mark: Mark) -> Point {
  claim if is_written_on(line, mark) { result.y == 0 }

  (along, aside) = resolve(line, line.tail.way_to(mark))
  Point { x: nearest(along), y: if is_written_on(line, mark) { 0 } else { nearest(aside) } }
}

// The same for the way that another line runs, at a length at which rounding hardly turns it.
fn bearing_of(line: Line<Mark>, other: Line<Mark>) -> Point {
  (along, aside) = resolve(line, direction(other))
  length = F64(measure.max_measure)
  Point { x: nearest(length * along), y: nearest(length * aside) }
}

fn resolve(line: Line<Mark>, way: (F64, F64)) -> (F64, F64) {
  (dx, dy) = direction(line)
  (way.0 * dx + way.1 * dy, way.1 * dx - way.0 * dy)
}

// Its length is 1.
fn direction(line: Line<Mark>) -> (F64, F64) {
  (dx, dy) = line.tail.way_to(line.head)
  (dx / dx.hypot(dy), dy / dx.hypot(dy))
}

// In micrometers, with their fractions.
fn Mark.way_to(self, other: Mark) -> (F64, F64) {
  (other.unrounded(other.x) - @unrounded(@x), other.unrounded(other.y) - @unrounded(@y))
}

fn Mark.unrounded(self, number: Str) -> F64 {
  @unit.read_unrounded(number) else panic("it was read as a number")
}
