import sim
import ./bitmap { Pixel }
import ./job { Fabric, Job }
import ./lettering { Area, Lettering, read_lettering }
import ./parts { Jobs }
import ./pattern
import ./plan { Placement }

fn one_wedge(name: Str, allowance: Str, is_turned: Bool) -> Text {
  text = "units mm\nallowance {allowance}\npiece {name}\ngrain 0,0 1,0\nline 0,0 60,0 0,40"
  job = Job(pattern.parse(text), Fabric { rows: 90, has_nap: false })
  draw(Plan(job, [Placement { shape: 0, is_turned, at: Pixel { x: 50, y: 7 } }]))
}

test "a piece is drawn where it was placed, with its allowance, on the cloth to buy" {
  svg = one_wedge("Wedge", "2.5", is_turned: true)
  expect svg.contains(`<rect id="cloth" width="200" height="90"`)
  expect svg.contains(`<g transform="translate(50 7)">`)
  expect svg.contains(`points="62.5,42.5 2.5,42.5 62.5,2.5" stroke="#33302b" stroke-width="5"`)
}

test "a piece with no allowance has no seam line" {
  expect one_wedge("Wedge", "0", is_turned: false).count("<polygon") == 1
}

test "a name can't break the file" {
  expect one_wedge("<Cuff> & tab", "1", is_turned: false).contains(">&lt;Cuff&gt; &amp; tab</text>")
}

test "a long, thin corner piece has its name and its grain arrow" {
  text = """
    units cm
    allowance 1
    piece Border
      grain 0,0 1,0
      line 0,0 100,0 100,4 4,4 4,100 0,100
    """
  job = Job(pattern.parse(text), Fabric { rows: 1400, has_nap: true })
  svg = draw(Plan(job, [Placement { shape: 0, is_turned: false, at: Pixel { x: 0, y: 0 } }]))
  expect svg.contains(">Border</text>") and svg.contains("<polyline")
  expect not svg.contains(`font-size="0.`) and not svg.contains(`stroke-width="0.0"`)
}

test "an opened half with a hole has no line along its fold" {
  text = """
    units mm
    allowance 0
    piece Poncho
      fold 0,0 1,0
      line 0,0 0,30 90,30 90,0 60,0 50,10 40,0
    """
  job = Job(pattern.parse(text), Fabric { rows: 60, has_nap: true })
  svg = draw(Plan(job, [Placement { shape: 0, is_turned: false, at: Pixel { x: 0, y: 0 } }]))
  (_, some(piece)) = svg.cut_text("<g ") else panic("the piece is drawn")
  expect piece.count(" stroke=") == 2 and piece.contains("<polyline")
  expect piece.contains(
    `<path d="M60,30 50,40 40,30 50,20 60,30 M90,30 90,0 0,0 0,30 0,60 90,60 90,30" fill="none" stroke=`
  )
}

// On folded cloth, the first is cut on the fold, the next through both layers and the last singly.
const garment = """
  units mm
  allowance 5
  piece Back
    fold 0,0 1,0
    line 0,0 0,95 200,95 200,0
  piece Sleeve
    cut 1 pair
    grain 0,0 1,0
    line 0,0 100,0 100,90 0,90
  piece Band
    grain 0,0 1,0
    line 0,0 40,0 40,120 0,120
  """

fn folded(text: Str, rows: Size) -> Text {
  draw_folded(Jobs(pattern.parse(text), Fabric { rows, has_nap: true }, true).arrange(0, cores: 1))
}

test "folded cloth is drawn at its own width, and each outline says how it's cut" {
  svg = folded(garment, rows: 261)
  expect svg.contains(`<rect id="folded" width="400" height="130"`) and not svg.contains("pened")
  expect svg.contains("of cloth 261 mm wide")
  expect svg.count(">{each("Fold", "Selvages", "on fold", "both layers", "top layer")}</text>") == 1
}

test "all of a piece's outlines have its name and its color" {
  text = garment.replace("cut 1 pair", "cut 5").replace("piece Band", "piece Band\ncut 3")
  groups = folded(text, rows: 261).split_text("<g transform").map(group => Text(group))
  (name, color, note, count) = each(
    ("Sleeve", colors[1], "both layers", 2),
    ("Sleeve", colors[1], "top layer", 1),
    ("Band", colors[2], "both layers", 1),
    ("Band", colors[2], "top layer", 1),
  )
  marks = [">{name}</text>", ">{note}</text>", "fill=\"{color}\""]
  expect groups.count(group => marks.all(mark => group.contains(mark))) == count
}

test "a half has no line along the fold, and no allowance over it" {
  svg = folded(garment, rows: 261)
  expect svg.contains(
    `<g clip-path="url(#below-fold)"><path d="M5,0 5,95 205,95 205,0" fill="none"`
  )
  expect svg.contains(`<polygon points="5,0 5,95 205,95 205,0" fill="#f2b5a7"/>`)
}

test "the opened part begins where the folded one ends" {
  svg = folded(garment, rows: 200)
  expect svg.contains(`<rect id="folded" width="320" height="100"`)
  expect svg.contains(`<rect id="opened" x="320" width="80" height="200"`)
  expect svg.contains("<g transform=\"translate(320 0)\">\n<title>Band<")
  expect svg.contains("Fold the first 320 mm") and not svg.contains("top layer")
}

test "a folded part with no pieces is left out" {
  svg = folded("units mm\nallowance 0\npiece A\ngrain 0,0 1,0\nline 0,0 9,0 9,60", rows: 100)
  expect svg.contains(`<rect id="opened" x="0" width="100" height="100"`)
  expect not svg.contains("Fold") and not svg.contains("Selvages")
}

// Plans a pattern and draws it, and checks that each outline's lettering is on it and can be read.
fn checked_lettering(text: Str, is_folded: Bool = false) -> List<Lettering> {
  fabric = Fabric { rows: 1400, has_nap: false }
  plans = Jobs(pattern.parse(text), fabric, is_folded).arrange(0, cores: 1)
  all = read_lettering(if is_folded { draw_folded(plans) } else { draw(plans.opened) })
  var drawn = 0
  for plan in [plans.folded, plans.opened] {
    for placement in plan.placements {
      (found, shape) = (all[drawn], plan.job.shapes[placement.shape])
      drawn += 1
      expect found.size > 0 and found.stroke > 0
      (tail, head) = (found.arrow[0], found.arrow[1])
      expect tail.y == head.y
        and (head.x - tail.x).sign() == if placement.is_turned { -1 } else { 1 }
      for i, area in found.areas {
        expect area.is_inside(shape.pose(placement.is_turned))
        expect not found.areas[..i].any(other => other.meets(area))
      }
    }
  }

  all
}

test "an L-shaped facing has all of its name and its arrow" {
  text = """
    units cm
    allowance 1
    piece Facing
      cut 6
      grain 0,0 1,0
      line 0,0 6,0 6,20 15,20 15,26 0,26
    """
  expect checked_lettering(text).count(found => found.size >= 15_000) == 6
}

test "a narrow piece with a long name has a grain arrow that can be seen" {
  text = """
    units cm
    allowance 0
    piece Crossgrain binding for the neck and armholes
      grain 0,0 0,1
      line 0,0 60,0 60,2 0,2
    """
  found = checked_lettering(text)[0]
  expect found.size == 700 and found.stroke >= 300
}

test "a note keeps clear of the fold" {
  text = """
    units mm
    allowance 0
    piece x
      fold 0,0 1,0
      line 0,0 0,9 4,9 4,4 13,4 13,0
    """
  expect checked_lettering(text, is_folded: true)[0].size >= 2900
}

test "a name may lie across a slit that the slightest allowance closes" {
  for (name, grain, slit) in [
    ("x", "1,1", "13,9 13,4 4,4 13,4"),
    ("xxx", "1,0", "6,9 6,4 6,9 13,9"),
  ] {
    text = "units mm\nallowance 0.05\npiece {name}\ngrain 0,0 {grain}\nline 0,0 0,9"
    whole = checked_lettering("{text} 13,9 13,0")[0]
    expect checked_lettering("{text} {slit} 13,0")[0].size == whole.size
  }
}

// In millimeters. Each has some part that's 4 mm thick, and begins and ends on y = 0.
fn any_shape(largest: Int) -> Text {
  thick = 4 + Sim.below(sim.one_of([8, largest / 4]))
  (x, y) = (3 * thick + 1 + Sim.below(largest), 2 * thick + 1 + Sim.below(largest))
  (right, low, stem) = (x - thick, y - thick, Sim.below(x - thick))
  scrap = List.filled_by(1 + Sim.below(5), _ => "{thick + Sim.below(x)},{1 + Sim.below(y)}")
  "line 0,0 " + sim.one_of([
    "0,{y} {thick},{y} {thick},{thick} {x},{thick} {x},0",
    "0,{thick} {stem},{thick} {stem},{y} {stem + thick},{y} {stem + thick},{thick} {x},{thick} {x},0",
    "0,{y} {x},{y} {x},0 {right},0 {right},{low} {thick},{low} {thick},0",
    "0,{y} {x},{y} {x},{y / 2} {thick},{y / 2} {x},{y / 2}.{Sim.below(9)} {x},0",
    "0,{y} {x / 2},{y} {x / 2},{thick} {x / 2}.{Sim.below(9)},{y} {x},{y} {x},0",
    "0,{thick} {thick},{thick} {scrap.join(" ")} {thick},0",
    "\ncurve 0,{y} {x},{y} {x},0\nline {right},0\ncurve {right},{low} {thick},{low} {thick},0",
  ])
}

fn any_piece(largest: Int) -> Text {
  allowance = sim.one_of(["0", "0", "0.05", "1", "{Sim.below(largest / 10)}.5"])
  grain = sim.one_of(["1,0", "1,0", "0,1", "1,1", "{Sim.below(19) - 9},7"])
  """
    units mm
    allowance {allowance}
    piece {sim.one_of(["x", "é"]).repeat(1 + Sim.below(24))}
    grain 0,0 {grain}
    {sim.one_of(["", "fold 0,0 1,0"])}
    {any_shape(largest)}

    """
}

test "an outline's lettering is inside its cutting line, whatever its shape" (is_folded: Bool) {
  text = any_piece(sim.one_of([30, 200])) + sim.one_of(["", "cut 2", "cut 1 pair"])
  trace(text)
  _ = checked_lettering(text, is_folded)
}

test "letters are under 5 mm only if a plain search finds no room for larger ones" (_run: u8) {
  text = any_piece(largest: 30)
  trace(text)
  found = checked_lettering(text)[0]
  if found.size >= 5000 { return }

  // This has room for a name that's a little larger, and an arrow beneath it.
  shape = Job(pattern.parse(text), Fabric { rows: 1400, has_nap: true }).shapes[0]
  size = found.size + 100
  (width, height) = (shape.name.char_count() * size * 6 / 10 + 100, size * 17 / 10 + 400)
  for left in 0..1000 * shape.upright.silhouette.columns - width by 1300 {
    for top in 0..1000 * shape.upright.silhouette.rows - height by 1300 {
      area = Area { left, top, right: left + width, bottom: top + height }
      expect not area.is_inside(shape.upright, overlap: 100)
    }
  }
}

test "a strip has letters as large as its name alone could have, up to 5 mm" (is_folded: Bool) {
  (letters, tenths) = (8 + Sim.below(20), 1 + Sim.below(50))
  (width, height) = (0.06 * F64(letters * tenths), 0.125 * F64(tenths))

  // "top layer" has nine letters.
  widest = if is_folded { max(width, 0.54 * F64(tenths)) } else { width }
  (grain, thickness) = sim.one_of([
    ("1,0", height + 0.3),
    ("0,1", widest + 0.1),
    ("1,1", (widest + height + 0.3) * 0.7072),
    ("4,-3", 0.6 * widest + 0.8 * height + 0.3),
  ])

  // Some of it may be allowance.
  allowance = sim.one_of([0.0, 0.45 * thickness])
  seam = thickness - 2.0 * allowance
  text = "units mm\nallowance {allowance}\npiece {"x".repeat(letters)}\ngrain 0,0 {grain}\n"
  strip = "{text}line 0,0 300,0 300,{seam} 0,{seam}"
  trace(strip)
  expect checked_lettering(strip, is_folded)[0].size >= 100 * tenths
}

test "the least piece that README.md promises a label has one" (is_folded: Bool) {
  letters = 1 + Sim.below(40)
  length = 0.06 * F64(if is_folded { max(letters, "top layer".size) } else { letters }) + 0.1
  text = "units mm\nallowance 0\npiece {"x".repeat(letters)}\ngrain 0,0 1,0\n"
  _ = checked_lettering("{text}line 0,0 {length},0 {length},1 0,1", is_folded)
}
