// Finds places inside a piece's cutting line for its lines of text and its grain arrow. Lengths are
// in micrometers.
import ./arrow { Arrow, arrow_height }
import ./measure { millimeter }
import ./outline { Outline, Point }
import ./room { Rectangle, Room }

// `size` is the size of the letters, and each of `lines` is the middle of a line's baseline.
pub data Label { size: Int, lines: List<Point>, arrow: Arrow }

// Sizes go up in steps of the smallest.
const smallest_size = millimeter / 10
const legible_size = 5 * millimeter
const largest_size = 30 * millimeter

// A piece is first measured in about this many rows, so that a large one takes no longer than a
// small one. That's few enough to be quick, and loses only about 2% of its width at each side.
const rough_rows = 48

// The widest that a cutting line is drawn, inside its piece.
pub const rim = 2 * millimeter

// A letter rises by up to its size, and drops by up to a quarter of it.
fn line_height(size: Int) -> Int { size * 5 / 4 }
fn line_width(size: Int, letters: Int) -> Int { size * letters * 6 / 10 }
fn arrow_length(size: Int) -> Int { size * 26 / 10 }

// `letters` has the length of each line.
pub fn Label.new(outline: Outline, letters: [Int]) -> Label {
  require not letters.is_empty()

  // A rough measure does for most pieces, and a finer one takes longer.
  rough = max(outline.bounds().1.y / rough_rows, millimeter)
  if in_one_stack(Room(outline, row_height: rough), letters) is some(label) { return label }
  room = Room(outline, row_height: millimeter)
  if in_one_stack(room, letters) is some(label) { return label }
  if squeezed(room, letters) is some(label) and label.size == legible_size { return label }

  // A piece that's too thin for any label has the smallest at its first corner.
  squeezed(Room(outline, row_height: finest_row(outline.allowance)), letters)
    else stacked(outline.corners[0], smallest_size, letters.size)
}

// An allowance is only seen to close a slit if it's higher than a row.
fn finest_row(allowance: Int) -> Int {
  if allowance == 0 { return smallest_size }
  (allowance / 2).clamp(smallest_size / 10, smallest_size)
}

// The largest size from `low` to `high` that fits.
fn largest(low: Int, high: Int, fits: fn(Int) -> Bool) -> Int? {
  if not fits(low) { return none }
  var good = low / smallest_size, bad = high / smallest_size + 1
  while bad - good > 1 {
    middle = (good + bad) / 2
    if fits(middle * smallest_size) { good = middle } else { bad = middle }
  }

  good * smallest_size
}

// The lines and the arrow one beneath another, in the roomiest part of the piece, with space around
// them. Returns none unless that has legible letters.
fn in_one_stack(room: Room, letters: [Int]) -> Label? {
  size = try largest(legible_size, 2 * largest_size, each => {
    (width, height) = space_for_stack(each, letters)
    room.first_place(width, height) is not none
  })

  (width, height) = space_for_stack(size, letters)
  center = room.best_center(width, height) else panic("this size was found to fit")
  stacked(center, min(size, largest_size), letters.size)
}

// It allows for letters that are a sixth wider than usual.
fn space_for_stack(size: Int, letters: [Int]) -> (Int, Int) {
  longest = letters.max() else panic("a label has a name")
  width = max(line_width(size, longest) * 7 / 6, arrow_length(size))
  (width + 2 * rim, stack_height(size, letters.size) + 2 * rim)
}

fn stack_height(size: Int, lines: Int) -> Int {
  lines * line_height(size) + arrow_height(arrow_length(size))
}

fn stacked(center: Point, size: Int, lines: Int) -> Label {
  (top, length) = (center.y - stack_height(size, lines) / 2, arrow_length(size))
  below = top + lines * line_height(size)
  Label {
    size,
    lines: List.filled_by(lines, i => Point { ..center, y: top + i * line_height(size) + size }),
    arrow: Arrow { center: Point { ..center, y: below + arrow_height(length) / 2 }, length },
  }
}

// Each line and the arrow wherever there's room, as along a strip. Letters are no larger than is
// legible, and any more room keeps them off the cutting line.
fn squeezed(room: Room, letters: [Int]) -> Label? {
  space = try largest(smallest_size, legible_size + 2 * rim, each => {
    places_for_lines(room, each, letters) is not none
  })

  size = min(space, legible_size)
  places = places_for_lines(room, space, letters) else panic("this size was found to fit")

  // The arrow has whatever is left, and may be larger than the letters would call for.
  shortest = shortest_arrow(space, letters)
  longest = arrow_length(max(space, legible_size))
  length = largest(shortest.round_up(smallest_size), longest, each => {
    place_for_arrow(room, each, places) is not none
  }) else shortest

  arrow = place_for_arrow(room, length, places) else panic("this length was found to fit")
  Label {
    size,
    lines: places.map(at => Point { ..middle(at), y: middle(at).y - line_height(size) / 2 + size }),
    arrow: Arrow { center: middle(arrow), length: length * size / space },
  }
}

fn shortest_arrow(size: Int, letters: [Int]) -> Int { line_width(size, min(letters[0], 2)) }

// Returns none unless they leave room for an arrow.
fn places_for_lines(room: Room, size: Int, letters: [Int]) -> List<Rectangle>? {
  if places_in_order(room, size, letters, shortest_arrow(size, letters)) is some(places) {
    return places
  }

  // A short name may have taken the only place for a longer note.
  if letters[0] >= letters[letters.size - 1] { return none }
  (try places_in_order(room, size, letters.reversed(), shortest_arrow(size, letters))).reversed()
}

fn places_in_order(room: Room, size: Int, letters: [Int], arrow: Int) -> List<Rectangle>? {
  var places = List<Rectangle>()
  for count in letters {
    places.push(try room.first_place(line_width(size, count), line_height(size), places))
  }

  if place_for_arrow(room, arrow, places) is none { none } else { places }
}

fn place_for_arrow(room: Room, length: Int, taken: [Rectangle]) -> Rectangle? {
  room.first_place(length, arrow_height(length), taken)
}

fn middle(place: Rectangle) -> Point {
  Point { x: place.left + place.width / 2, y: place.top + place.height / 2 }
}
