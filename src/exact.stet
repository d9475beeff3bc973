// Decimal numbers with all of their digits, however many a pattern gives.
import big { Integer }

// It's digits * 10^exponent.
pub type Exact { digits: Integer, exponent: Integer }

// Reads the forms that `to_float` does, such as 2, -.5 and +1.e-3.
pub fn Exact.parse(text: Str) -> Exact? {
  lowered = text.lower_ascii()
  (mantissa, exponent) = lowered.cut('e')
  (whole, point_on) = mantissa.cut('.')
  fraction = point_on else ""
  Exact {
    digits: try parse_integer("{whole}{fraction}"),
    exponent: (try parse_integer(exponent else "0")).sub_int(fraction.size),
  }
}

fn parse_integer(text: Str) -> Integer? {
  Integer.parse_decimal(text.trim_prefix("+"), max_digits: text.size)
}

pub fn Exact.times(self, other: Exact) -> Exact {
  Exact { digits: @digits.mul(other.digits), exponent: @exponent.add(other.exponent) }
}

pub fn Exact.negated(self) -> Exact { Exact { ..self, digits: @digits.neg() } }

// It carries upward from the smallest term, so that one such as 1e-999999999 needs no more digits
// than it was written with.
pub fn add_up_to_zero(take terms: List<Exact>) -> Bool {
  terms.sort_with((a, b) => a.exponent.compare(b.exponent) < 0)
  var total = Integer.from_int(0)
  for i, term in terms {
    if not total.is_zero() {
      places = term.exponent.sub(terms[i - 1].exponent)
      total = without_last_zeros(total, places) else return false
    }

    total = total.add(term.digits)
  }

  total.is_zero()
}

// Returns none unless the number, which isn't 0, ends in that many zeros.
fn without_last_zeros(number: Integer, count: Integer) -> Integer? {
  zeros = try count.to_int()
  if zeros > number.magnitude.bit_length() { return none }
  division = try number.div_rem_truncated(Integer.from_int(10).pow(zeros))
  if division.remainder.is_zero() { division.quotient } else { none }
}
