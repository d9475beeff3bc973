// Exact arithmetic with square roots. A float gives an estimate, and comparing squares corrects it.

// Unlike a plain square, this keeps numbers in their order.
pub fn signed_square(n: Int) -> i128 {
  claim result == squared_with_sign(n)

  i128(n) * n.abs()
}

pub spec fn squared_with_sign(n: Int) -> Int {
  if n < 0 { -n * n } else { n * n }
}

pub fn root_rounded_up(square: i128) -> Int {
  require square >= 0
  claim result >= 0 and result * result >= square

  var root = F64(square).sqrt().to_int(0) else panic("the root of an i128 is finite")
  while i128(root) * root < square { root += 1 }
  root
}

// Whether `quotient` is within this many halves of n / √square.
pub spec fn is_near_quotient(quotient: Int, halves: Int, n: Int, square: Int) -> Bool {
  squared_with_sign(2 * quotient - halves) * square <= squared_with_sign(2 * n)
    and squared_with_sign(2 * n) <= squared_with_sign(2 * quotient + halves) * square
}

// The whole number that's nearest to n / √square.
pub fn divided_by_root(n: Int, square: Int) -> Int {
  require square > 0
  claim is_near_quotient(result, 1, n, square)

  var quotient = (F64(n) / F64(square).sqrt()).round().to_int() else panic("the root isn't 0")
  target = signed_square(2 * n)
  while signed_square(2 * quotient + 1) * square < target { quotient += 1 }
  while signed_square(2 * quotient - 1) * square > target { quotient -= 1 }

  quotient
}

// A whole quotient isn't rounded.
pub proof fn whole_quotient_is_exact(quotient: Int, whole: Int, root: Int) {
  require root > 0, is_near_quotient(quotient, 1, whole * root, root * root)
  claim quotient == whole and is_near_quotient(quotient, 0, whole * root, root * root)

  prove squared_with_sign(2 * whole * root) == squared_with_sign(2 * whole) * (root * root)
  prove squared_with_sign(2 * quotient - 1) <= squared_with_sign(2 * whole)
  prove squared_with_sign(2 * whole) <= squared_with_sign(2 * quotient + 1)
}

// Taking the sign off a number takes it off the quotient, and 0 stays 0.
pub proof fn quotient_keeps_size(quotient: Int, halves: Int, n: Int, square: Int) {
  require square > 0, 0 <= halves <= 1, is_near_quotient(quotient, halves, n, square)
  claim is_near_quotient(quotient.abs(), halves, n.abs(), square)
  claim n != 0 or quotient == 0
}

expect divided_by_root(each(7, 8, 9), 16) == 2
expect divided_by_root(-10, 2) == -7

// These are a hair under a half and over it, and a float can't tell them apart.
expect divided_by_root(1 << 29, (1 << 60) + 1) == 0
expect divided_by_root(1 << 29, (1 << 60) - 1) == 1
