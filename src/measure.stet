// Lengths. Geometry is done in whole micrometers, and cloth is counted in pixels of 1 mm.

pub const millimeter = 1000
pub const pixel = millimeter

// The largest number that a user can give. It keeps the products in the geometry well inside an
// i128.
pub const max_meters = 20
pub const max_measure = max_meters * 1000 * millimeter

pub type Measure = Int where -max_measure <= it <= max_measure

pub table Unit | word: Str | micrometers: Int {
  millimeters  | "mm"      | 1000
  centimeters  | "cm"      | 10_000
  meters       | "m"       | 1_000_000
  inches       | "in"      | 25_400
}

pub fn Unit.parse(word: Str) -> Unit? { Unit.all.first_where(unit => unit.word == word) }

// Reads a number of this unit, to the nearest micrometer. Returns none if it's out of range.
pub fn Unit.read(self, number: Str) -> Measure? {
  Measure.of(try (try @read_unrounded(number)).round().to_int())
}

pub fn Unit.read_unrounded(self, number: Str) -> F64? {
  (try number.to_float()) * F64(@micrometers)
}

// Reads a number with its unit, such as "140cm".
pub fn parse(text: Str) -> Measure? {
  for unit in Unit.all {
    if text.strip_suffix(unit.word) is some(number) { return unit.read(number.trim_end()) }
  }

  none
}

// The rows of pixels that a cloth has. Unlike a silhouette, it's rounded inward.
pub fn rows_across(width: Measure) -> Size {
  require width >= 0
  claim result * pixel <= width < (result + 1) * pixel

  width / pixel
}

// Shops sell by the tenth of a meter. This is the fewest tenths that hold `columns` pixels.
pub fn tenths_of_meter(columns: Size) -> Size {
  claim (result - 1) * 100_000 < columns * pixel <= result * 100_000

  columns.ceil_div(100)
}

// The same for shops that sell by the eighth of a yard, which is 114.3 mm.
pub fn eighths_of_yard(columns: Size) -> Size {
  claim (result - 1) * 914_400 < 8 * columns * pixel <= result * 914_400

  (columns * 10).ceil_div(1143)
}

// What to ask for in a shop, as in "2.9 m (3 1/8 yd)".
pub fn length_to_buy(columns: Size) -> Text {
  tenths = tenths_of_meter(columns)
  "{tenths / 10}.{tenths % 10} m ({yards(eighths_of_yard(columns))} yd)"
}

fn yards(eighths: Size) -> Text {
  (whole, part) = (eighths / 8, eighths % 8)
  if part == 0 { return "{whole}" }
  common = part.gcd(8)
  fraction = "{part / common}/{8 / common}"
  if whole == 0 { fraction } else { "{whole} {fraction}" }
}

// A length in millimeters, with all of its digits and no unit.
pub fn in_millimeters(micrometers: Int) -> Text {
  var text = ""
  add_millimeters(edit text, micrometers)
  text
}

pub fn add_millimeters(edit text: Text, micrometers: Int) {
  if micrometers < 0 { text.push('-') }
  text.add_int(micrometers.abs() / millimeter)
  var rest = micrometers.abs() % millimeter
  if rest > 0 { text.push('.') }
  while rest > 0 {
    text.add_int(rest / 100)
    rest = rest % 100 * 10
  }
}
