fn exact(text: Str) -> Exact { Exact.parse(text) else panic("it's a number") }

fn cancel(numbers: Str) -> Bool { add_up_to_zero(numbers.words().map(word => exact(word))) }

expect cancel("{each("1.5", "+1.50", "15e-1", ".15E+1", "0015.e-01", "0.00015e4")} -1.5")
expect cancel("0.1 0.2 -.3") and not cancel("0.1 0.2 -0.30000000000000004")
expect cancel("-0 0e99999999999999999999 +0.0")
expect cancel("1 1e-999999999 -1 -10e-1000000000") and not cancel("1 1e-999999999 -1")
expect not cancel("1 1e-99999999999999999999999 -1")
expect cancel("0.{"9".repeat(6000)} 1e-6000 -1")

test "whatever can be read as a float can be read exactly" (picks: List<u8>) {
  for size in 0..=min(picks.size, 8) {
    text = picks[..size].map(pick => ["0", "7", "1", ".", "e", "E", "+", "-"][pick % 8]).join("")
    expect text.to_float() is none or Exact.parse(text) is not none
  }
}

test "a product cancels with just its own value" (a: i32, b: i32, places: u8, off: i8) {
  product = exact("{a}e-{places}").times(exact("{b}.000"))
  terms: List<Exact> = [product.negated(), exact("{Int(a) * b + off}e-{places}")]
  expect add_up_to_zero(terms) == (off == 0)
}
