// The order in which an overlap test takes a picture's rows: it moves on by a fixed step, and wraps
// around. The lemmas show that this takes each row just once.

// Neighboring rows are much alike, so an overlap is found soonest by trying rows that are far
// apart. A step near the golden ratio spreads them evenly, and it reaches every row because it
// shares no factor with their number.
pub fn scattering_step(rows: Size) -> Size {
  claim rows == 0 or (result <= rows and result.gcd(rows) == 1)

  var step = rows * 618 / 1000
  while step.gcd(rows) > 1 { step += 1 }
  step
}

// The row that's `count` steps after `first`.
pub spec fn row_after(first: Int, count: Int, step: Int, rows: Int) -> Int {
  opaque

  require rows > 0
  claim 0 <= result < rows

  (first + count * step).floor_mod(rows)
}

// How many steps it is from `first` to `row`.
pub spec fn steps_between(first: Int, row: Int, step: Int, rows: Int) -> Int {
  opaque

  require rows > 0, step >= 0
  claim 0 <= result < rows

  ((row - first) * euclid(step, rows).of_a).floor_mod(rows)
}

pub proof fn starts_at_first(first: Int, step: Int, rows: Int) {
  require 0 <= first < rows
  claim row_after(first, 0, step, rows) == first
}

pub proof fn moves_on_by_step(first: Int, count: Int, step: Int, rows: Int) {
  require rows > 0, 0 <= step <= rows

  spec next = row_after(first, count, step, rows) + step
  claim row_after(first, count + 1, step, rows) == if next >= rows { next - rows } else { next }
}

pub proof fn reaches_row(first: Int, row: Int, step: Size, rows: Size) {
  require 0 <= row < rows, step.gcd(rows) == 1
  claim row_after(first, steps_between(first, row, step, rows), step, rows) == row

  count = steps_between(first, row, step, rows)
  has_inverse(step, rows)
  (u, v) = (euclid(step, rows).of_a, euclid(step, rows).of_b)
  laps = ((row - first) * u).floor_div(rows)
  is_remainder(first + count * step, rows, -(row - first) * v - laps * step, row)
}

pub proof fn repeats_no_row(first: Int, count: Int, step: Size, rows: Size) {
  require 0 <= count < rows, step.gcd(rows) == 1
  claim steps_between(first, row_after(first, count, step, rows), step, rows) == count

  row = row_after(first, count, step, rows)
  has_inverse(step, rows)
  (u, v) = (euclid(step, rows).of_a, euclid(step, rows).of_b)
  laps = (first + count * step).floor_div(rows)
  is_remainder((row - first) * u, rows, -count * v - laps * u, count)
}

// The order is the same wherever it starts.
pub proof fn steps_subtract(first: Int, row: Int, step: Size, rows: Size) {
  require rows > 0

  spec steps = steps_between(0, row, step, rows) - steps_between(0, first, step, rows)
  claim steps_between(first, row, step, rows) == if steps < 0 { steps + rows } else { steps }

  inverse = euclid(step, rows).of_a
  laps = (row * inverse).floor_div(rows) - (first * inverse).floor_div(rows)
  if steps < 0 {
    is_remainder((row - first) * inverse, rows, laps - 1, steps + rows)
  } else {
    is_remainder((row - first) * inverse, rows, laps, steps)
  }
}

proof fn is_remainder(n: Int, divisor: Int, quotient: Int, rest: Int) {
  require 0 <= rest < divisor, n == quotient * divisor + rest
  claim n.floor_mod(divisor) == rest
}

// A common divisor of a and b, which is the sum of a multiple of each.
spec data Divisor { value: Int, of_a: Int, of_b: Int, in_a: Int, in_b: Int }

spec fn euclid(a: Int, b: Int) -> Divisor {
  require a >= 0, b >= 0
  decreases b
  claim result.value >= 0 and result.value == result.of_a * a + result.of_b * b
  claim a == result.in_a * result.value and b == result.in_b * result.value

  if b == 0 {
    return Divisor { value: a, of_a: 1, of_b: 0, in_a: 1, in_b: 0 }
  }

  next = euclid(b, a % b)
  Divisor {
    value: next.value,
    of_a: next.of_b,
    of_b: next.of_a - a / b * next.of_b,
    in_a: a / b * next.in_a + next.in_b,
    in_b: next.in_a,
  }
}

proof fn has_inverse(step: Size, rows: Size) {
  require rows > 0, step.gcd(rows) == 1
  claim euclid(step, rows).of_a * step + euclid(step, rows).of_b * rows == 1

  divisor = euclid(step, rows)
  is_remainder(step, divisor.value, divisor.in_a, 0)
}
