// Reads a pattern file. README.md describes the format.
import ./half { Half }
import ./line { Line }
import ./measure { Unit }
import ./outline { Outline, Point }
import ./seam { Stretch, enclosed_by, flattened }
import ./written { Mark, Reading, is_tilted, loses_point, rounded, rounded_seam }

pub const max_count = 10_000

pub type Count = Int where 1 <= it <= max_count

// How many of a piece to cut. Each pair is the piece and its mirror image.
pub data Quantity { count: Count = 1, is_pairs: Bool = false }

// The outline is the whole piece's. It has been rotated so that its grain line points along x.
pub data Piece {
  name: Text,
  outline: Outline,
  quantity: Quantity,

  // The half to lay on a cloth's fold, if the piece has a fold that's parallel to its grain line.
  half: Outline? = none,
}

pub table Problem | message: Str {
  unknown_word    | "a line begins with units, allowance, piece, cut, grain, fold, line or curve"
  no_units        | "give the units first, as in: units cm"
  bad_units       | "the units can be mm, cm, m or in"
  bad_name        | "a piece needs a name, with no control characters"
  outside_piece   | "this belongs after a piece line"
  repeated        | "this has been given already"
  bad_number      | "expected a number, such as 12.5, that's within 20 m of 0"
  bad_allowance   | "expected one allowance, which can't be negative"
  stray_allowance | "this allowance is between two pieces, so indent it inside the piece that it's for"
  bad_point       | "expected points, such as 0,12.5"
  bad_cut         | "expected a count from 1 to 10000, as in: cut 2, or cut 1 pair"
  bad_grain       | "a grain line is two different points"
  bad_fold        | "a fold is two different points, within 20 m of 0"
  stray_fold      | "a piece can have one fold, which comes after its piece line"
  bad_curve       | "a curve is two handles and an end point, and comes after a line"
  no_allowance    | "this piece has no seam allowance. If it needs none, write: allowance 0"
  no_grain        | "this piece has no grain line"
  no_fold_edge    | "this piece has no straight edge along its fold"
  across_fold     | "this piece has points or handles on both sides of its fold"
  no_area         | "this piece's outline encloses no cloth"
  no_pieces       | "the pattern has no pieces"
}

pub data Mistake { line: Int, problem: Problem }

// A piece that's still being read.
type Draft {
  name: Text,
  line: Int,
  seam: List<Stretch<Mark>> = [],
  allowance: Size? = none,
  grain: Line<Mark>? = none,
  fold: Line<Mark>? = none,
  quantity: Quantity? = none,
}

type Reader { unit: Unit? = none, allowance: Size? = none, drafts: List<Draft> = [] }

pub fn parse(text: Str) -> List<Piece> {
  var reader = Reader {}
  lines = text.trim_prefix("\u{feff}").lines()
  for index, line in lines {
    if not reader.drafts.is_empty() and is_stray_allowance(line, lines[index + 1..]) {
      fail Mistake { line: index + 1, problem: :stray_allowance }
    }

    reader.read_line(line.trim(), index + 1) catch problem {
      fail Mistake { line: index + 1, problem }
    }
  }

  if reader.drafts.is_empty() { fail Mistake { line: 1, problem: :no_pieces } }
  reader.drafts.map(draft => {
    draft.finish(reader.allowance) catch problem { fail Mistake { line: draft.line, problem } }
  })
}

// A blank line or a comment has none.
fn keyword_of(line: Str) -> Str? {
  word = try line.words().first()
  if word.starts_with("#") { none } else { word }
}

const indenting = ascii_set(" \t")

// Whether it's an allowance that could be meant for the piece below as well as the one above.
fn is_stray_allowance(line: Str, later: [Str]) -> Bool {
  if keyword_of(line) != "allowance" { return false }
  next = later.first_where(each => keyword_of(each) is not none) else return false
  keyword_of(next) == "piece" and line.skip(0, indenting) <= next.skip(0, indenting)
}

fn Reader.read_line(edit self, line: Str, line_number: Int) {
  keyword = keyword_of(line) else return
  rest = line.trim_prefix(keyword).trim()
  if keyword == "units" {
    set_once(edit @unit, Unit.parse(rest) else fail Problem.bad_units)
    return
  }

  unit = @unit else fail Problem.no_units
  match keyword {
    "piece" => @drafts.push(Draft { name: parse_name(rest), line: line_number })
    "allowance" if @drafts.is_empty() => set_once(edit @allowance, parse_allowance(rest, unit))
    "allowance" => set_once(edit @current().allowance, parse_allowance(rest, unit))
    "cut" => set_once(edit @current().quantity, parse_quantity(rest))
    "grain" => set_once(edit @current().grain, parse_grain(rest, unit))
    "fold" if @drafts.is_empty() or @current().fold is not none => fail Problem.stray_fold
    "fold" => @current().fold = parse_fold(rest, unit)
    "line" => @current().add_line(parse_points(rest, unit))
    "curve" => @current().add_curve(parse_points(rest, unit))
    else => fail Problem.unknown_word
  }
}

fn Reader.current(self) -> edit Draft fails Problem {
  if @drafts.is_empty() { fail Problem.outside_piece }
  @drafts[@drafts.size - 1]
}

fn set_once<T>(edit setting: T?, take value: T) {
  if setting is not none { fail Problem.repeated }
  setting = value
}

fn Draft.add_line(edit self, take marks: List<Mark>) {
  for end in take marks { @seam.push(Stretch { end }) }
}

fn Draft.add_curve(edit self, marks: [Mark]) {
  [first_handle, second_handle, end] = marks else fail Problem.bad_curve
  start = @seam.last()?.end.at else fail Problem.bad_curve

  // One that goes nowhere is no curve, and mustn't give its piece a curve's margin.
  if marks.all(mark => mark.at == start) { return }
  @seam.push(Stretch { handles: [first_handle, second_handle], end })
}

fn Draft.half(self, reading: Reading, allowance: Size) -> Half {
  claim if succeeds {
    result.fold == reading.fold and result.outline.allowance == allowance
  }

  if not half.has_edge_on(reading.fold, reading.seam) { fail Problem.no_fold_edge }
  if half.divides(reading.fold, reading.seam) { fail Problem.across_fold }

  // Area is judged on the points as they were read, just as it is for a whole piece.
  if enclosed_by(rounded_seam(@seam)) is none { fail Problem.no_area }
  Half.of(reading.fold, reading.seam, allowance, reading.error) else fail Problem.no_area
}

// A missing allowance or grain line is refused, since a guess could spoil the cloth.
fn Draft.finish(self, usual_allowance: Size?) -> Piece {
  claim if succeeds and @fold is none and flattened(rounded_seam(@seam)) returns drawn {
    (@allowance else usual_allowance) is some(allowance)
      and @grain is some(grain)
      and result.outline.is_on_grain(Outline { ..drawn, allowance }, rounded(grain))
  }

  claim if succeeds and @fold is some(fold) and Reading(fold, @grain, @seam) returns reading {
    (@allowance else usual_allowance) is some(allowance)
      and @half(reading, allowance) returns half
      and result.outline.is_on_grain(half.opened(), reading.grain)
      and result.half == half.folded(reading.grain)
  }

  // Unless rounding takes a point off its fold or tilts its grain line, a half has the fold and the
  // grain line that were read, direction included. With no grain line, that's its fold.
  claim if succeeds and @fold is some(fold) and Reading(fold, @grain, @seam) returns reading {
    if not loses_point(fold, @seam) and not (@grain is some(given) and is_tilted(fold, given)) {
      grain = rounded(@grain else fold)
      (@allowance else usual_allowance) is some(allowance)
        and @half(reading, allowance) returns half
        and half.fold == rounded(fold)
        and result.outline.is_on_grain(half.opened(), grain)
        and result.half == half.folded(grain)
    }
  }

  claim if succeeds and @fold is none { result.half is none }
  claim if succeeds {
    result.name == @name and result.quantity == (@quantity else Quantity {})
  }

  allowance = @allowance else usual_allowance else fail Problem.no_allowance
  quantity = @quantity else Quantity {}
  if @fold is some(fold) {
    reading = Reading(fold, @grain, @seam)
    return Piece.of_half(@name, @half(reading, allowance), reading.grain, quantity)
  }

  grain = @grain else fail Problem.no_grain
  drawn = enclosed_by(rounded_seam(@seam)) else fail Problem.no_area
  Piece { name: @name, outline: Outline { ..drawn, allowance }.on_grain(rounded(grain)), quantity }
}

fn Piece.of_half(name: Str, half: Half, grain: Line<Point>, quantity: Quantity) -> Piece {
  claim result.name == name and result.quantity == quantity
  claim result.outline.is_on_grain(half.opened(), grain)
  claim result.half == half.folded(grain)

  Piece { name, outline: half.opened().on_grain(grain), quantity, half: half.folded(grain) }
}

// A name goes into messages and an XML file, which can't hold U+FFFE or U+FFFF either.
fn parse_name(text: Str) -> Text {
  is_unfit = text.char_list().any(c => c.is_unsafe_to_print() or Int(c) is 0xfffe | 0xffff)
  if text.is_empty() or is_unfit { fail Problem.bad_name }
  text
}

fn parse_allowance(text: Str, unit: Unit) -> Size {
  [number] = text.words().list() else fail Problem.bad_allowance
  Size.of(unit.read(number) else fail Problem.bad_number) else fail Problem.bad_allowance
}

fn parse_quantity(text: Str) -> Quantity {
  (digits, is_pairs) = match text.words().list() {
    [number] => (number, false)
    [number, "pair" | "pairs"] => (number, true)
    else => fail Problem.bad_cut
  }

  count = Count.of(digits.parse_digits(10) else fail Problem.bad_cut) else fail Problem.bad_cut
  Quantity { count, is_pairs }
}

fn parse_grain(text: Str, unit: Unit) -> Line<Mark> {
  line_through(parse_points(text, unit)) else fail Problem.bad_grain
}

fn parse_fold(text: Str, unit: Unit) -> Line<Mark> {
  marks = parse_points(text, unit) catch _ { fail Problem.bad_fold }
  line_through(marks) else fail Problem.bad_fold
}

// Returns none unless there are two, which are still apart once they're rounded.
fn line_through(marks: [Mark]) -> Line<Mark>? {
  claim if result is some(found) { found.tail.at != found.head.at }

  [tail, head] = marks else return none
  if tail.at == head.at { none } else { Line { tail, head } }
}

fn parse_points(text: Str, unit: Unit) -> List<Mark> {
  if text.is_empty() { fail Problem.bad_point }
  text.words().map(word => {
    (x, some(y)) = word.cut(',') else fail Problem.bad_point
    at = Point {
      x: unit.read(x) else fail Problem.bad_number,
      y: unit.read(y) else fail Problem.bad_number,
    }

    Mark { at, unit, x, y }
  })
}
