// A half as its pattern gives it. Rounding to micrometers can take a point off a slanted fold, or
// tilt a grain line, so what's on the fold or parallel to it is judged before that.
import ./exact { Exact, add_up_to_zero }
import ./line { Line, are_parallel, is_on, side }
import ./measure { Unit }
import ./outline { Point, nearest, rounding_error }
import ./seam { Stretch }

// A point to the nearest micrometer, and its numbers as they were written.
pub data Mark { at: Point, unit: Unit, x: Text, y: Text }

pub fn rounded(line: Line<Mark>) -> Line<Point> {
  claim result.tail == line.tail.at and result.head == line.head.at

  Line { tail: line.tail.at, head: line.head.at }
}

pub fn rounded_seam(seam: [Stretch<Mark>]) -> List<Stretch<Point>> {
  claim result.size == seam.size
  claim every i, stretch in seam {
    result[i].end == stretch.end.at and result[i].handles == stretch.handles.map(mark => mark.at)
  }

  seam.map(stretch => stretch.map(mark => mark.at))
}

// A half in whole micrometers. `error` is how far its points may have moved since they were read.
pub data Reading {
  fold: Line<Point>,
  grain: Line<Point>,
  seam: List<Stretch<Point>>,
  error: Size = 0,
}

pub fn Reading.new(fold: Line<Mark>, grain: Line<Mark>?, seam: [Stretch<Mark>]) -> Reading {
  // With no grain line, a half's is its fold. One that's parallel to the fold stays so.
  claim if grain is none { result.grain == result.fold }
  claim if grain is some(given) and is_parallel(fold, given) {
    are_parallel(result.fold, result.grain)
  }

  // Where rounding does no harm, a half has just what was read, and so points along its grain line.
  claim if not loses_point(fold, seam) {
    result.fold == rounded(fold) and result.seam == rounded_seam(seam)
  }

  claim if not loses_point(fold, seam) and grain is some(given) and not is_tilted(fold, given) {
    result.grain == rounded(given)
  }

  claim result.error == if loses_point(fold, seam) { rounding_error } else { 0 }
  claim result.seam.size == seam.size

  if loses_point(fold, seam) { return Reading.leveled(fold, grain, seam) }
  Reading {
    fold: rounded(fold),
    grain: match grain {
      none => rounded(fold)
      some(given) if is_tilted(fold, given) => pointed_like(given, fold, rounded(fold))
      some(given) => rounded(given)
    },
    seam: rounded_seam(seam),
  }
}

// No rounding takes a point off a level fold. So this reads the half again, as if its paper had
// been rotated to make the fold level.
fn Reading.leveled(fold: Line<Mark>, grain: Line<Mark>?, seam: [Stretch<Mark>]) -> Reading {
  level = Line { tail: Point { x: 0, y: 0 }, head: Point { x: 1, y: 0 } }
  Reading {
    fold: level,
    grain: match grain {
      none => level
      some(given) if is_parallel(fold, given) => pointed_like(given, fold, level)
      some(given) => Line { ..level, head: bearing_of(fold, given) }
    },
    seam: seam.map(stretch => stretch.map(mark => locate(fold, mark))),
    error: rounding_error,
  }
}

// Whether rounding takes any point or handle off the fold.
pub fn loses_point(fold: Line<Mark>, seam: [Stretch<Mark>]) -> Bool {
  // The claims that leave out such a half leave out no other.
  claim if result {
    any stretch in seam {
      any mark in stretch.handles + [stretch.end] {
        not is_on(rounded(fold), mark.at) and is_written_on(fold, mark)
      }
    }
  }

  seam.any(stretch => {
    stretch.any(mark => not is_on(rounded(fold), mark.at) and is_written_on(fold, mark))
  })
}

// Whether rounding changes whether the grain line is parallel to the fold.
pub fn is_tilted(fold: Line<Mark>, grain: Line<Mark>) -> Bool {
  are_parallel(rounded(fold), rounded(grain)) != runs_like(fold, grain.tail, grain.head)
}

// It's enough for them to be parallel either as they were written or as they were read.
fn is_parallel(fold: Line<Mark>, grain: Line<Mark>) -> Bool {
  are_parallel(rounded(fold), rounded(grain)) or runs_like(fold, grain.tail, grain.head)
}

// `line` stands for the fold. It's reversed if the grain line was written pointing the other way.
fn pointed_like(grain: Line<Mark>, fold: Line<Mark>, line: Line<Point>) -> Line<Point> {
  (along, _) = resolve(fold, direction(grain))
  if along > 0.0 { line } else { Line { tail: line.head, head: line.tail } }
}

fn is_written_on(line: Line<Mark>, mark: Mark) -> Bool {
  // The exact test is slow, and most marks are plainly off the line.
  is_within_rounding(rounded(line), mark.at) and runs_like(line, line.tail, mark)
}

// Whether the point could have been on the line before they were rounded. That changes each of the
// four lengths that `side` multiplies by up to 1, and so its result by up to their sum and 2 more.
fn is_within_rounding(line: Line<Point>, point: Point) -> Bool {
  lengths = [line.head, point].sum(at => (at.x - line.tail.x).abs() + (at.y - line.tail.y).abs())

  // Twice that leaves room for the floats that the numbers are read through.
  side(line, point).abs() <= 2 * (lengths + 2)
}

// Whether the way from one mark to another is exactly parallel to the line, as all were written.
fn runs_like(line: Line<Mark>, from: Mark, to: Mark) -> Bool {
  add_up_to_zero(
    products(difference(line.head.x, line.tail.x), difference(to.y, from.y))
      + products(difference(line.head.y, line.tail.y), difference(from.x, to.x))
  )
}

// The two terms of a - b.
fn difference(a: Str, b: Str) -> List<Exact> { [exactly(a), exactly(b).negated()] }

fn exactly(number: Str) -> Exact { Exact.parse(number) else panic("it was read as a number") }

fn products(these: [Exact], those: [Exact]) -> List<Exact> {
  these.flat_map(one => those.map(other => one.times(other)))
}

// How far a mark is along the line from its tail, and how far to its side.
fn locate(line: Line<Mark>, mark: Mark) -> Point {
  claim if is_written_on(line, mark) { result.y == 0 }

  (along, aside) = resolve(line, line.tail.way_to(mark))
  Point { x: nearest(along), y: if is_written_on(line, mark) { 0 } else { nearest(aside) } }
}

// The same for the way that another line runs, at a length at which rounding hardly turns it.
fn bearing_of(line: Line<Mark>, other: Line<Mark>) -> Point {
  (along, aside) = resolve(line, direction(other))
  length = F64(measure.max_measure)
  Point { x: nearest(length * along), y: nearest(length * aside) }
}

// How much of a way is along the line, and how much is to its side.
fn resolve(line: Line<Mark>, way: (F64, F64)) -> (F64, F64) {
  (dx, dy) = direction(line)
  (way.0 * dx + way.1 * dy, way.1 * dx - way.0 * dy)
}

// Its length is 1.
fn direction(line: Line<Mark>) -> (F64, F64) {
  (dx, dy) = line.tail.way_to(line.head)
  (dx / dx.hypot(dy), dy / dx.hypot(dy))
}

// In micrometers, with their fractions.
fn Mark.way_to(self, other: Mark) -> (F64, F64) {
  (other.unrounded(other.x) - @unrounded(@x), other.unrounded(other.y) - @unrounded(@y))
}

fn Mark.unrounded(self, number: Str) -> F64 {
  @unit.read_unrounded(number) else panic("it was read as a number")
}
