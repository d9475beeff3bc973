import sim

fn mark(x: Int, y: Int) -> Mark {
  (across, down) = ("{x}e-6", "{y}e-6")
  read = [across, down].map(number => Unit.millimeters.read(number) else panic("it's in range"))
  Mark { at: Point { x: read[0], y: read[1] }, unit: :millimeters, x: across, y: down }
}

fn any_nanometers(limit: Int) -> Int { Sim.below(2 * limit + 1) - limit }

test "a mark that's written on a line is found, however far rounding takes it off" (_run: u8) {
  for _ in 0..50 {
    size = sim.one_of([500, 3000, 10_000_000])
    [x, y, dx, dy] = List.filled_by(4, _ => any_nanometers(size)) else panic("there are four")
    [tail, head, other] = [0, 1 + Sim.below(5), Sim.below(2000) - 1000].map(steps => {
      mark(x + steps * dx, y + steps * dy)
    }) else panic("there are three")

    if tail.at != head.at { expect is_written_on(Line { tail, head }, other) }
  }
}
