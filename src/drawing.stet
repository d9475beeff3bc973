// Draws a plan as SVG. One unit is a millimeter of cloth, and 0,0 is the cloth's top left corner.
import markup
import ./job { Pose, Shape }
import ./label { Label }
import ./measure { add_millimeters, in_millimeters }
import ./outline { Outline, Point }
import ./plan { Placement, Plan }

const ink = "#33302b"

const colors = [
  "#f2b5a7", "#a9d3c4", "#f5d98b", "#b3c7ea", "#d9b8dd", "#c8dc9c", "#f6c396", "#a5d8e2", "#eeb4cb",
  "#cfc6ae",
]

// The space around the cloth.
const margin = 50
const heading_height = 130
const ruler_height = 90
const heading_width = 1300

pub fn draw(plan: Plan) -> Text {
  length = 100 * measure.tenths_of_meter(plan.columns)
  width = plan.job.fabric.rows
  page_width = max(length, heading_width) + 2 * margin
  page_height = heading_height + width + ruler_height
  title = "Buy {measure.length_to_buy(plan.columns)} of cloth {width} mm wide"
  nap = if plan.job.fabric.has_nap { "With nap" } else { "Without nap" }
  page: Html = """
    <svg xmlns="http://www.w3.org/2000/svg" viewBox="{-margin} {-heading_height} {page_width} {page_height}" font-family="sans-serif" fill="{ink}">
    <title>{title}</title>
    <rect x="{-margin}" y="{-heading_height}" width="{page_width}" height="{page_height}" fill="white"/>
    <text x="0" y="-70" font-size="44">{title}</text>
    <text x="0" y="-25" font-size="26">{nap}. One layer, right side up. Cut on the solid lines, and sew on the dashed ones.</text>
    <rect id="cloth" width="{length}" height="{width}" fill="#ebe7df"/>
    {ruler(length, width)}</svg>
    """

  // The pieces are most of the file, so they're added one by one, and not copied into the page.
  var svg: Text = page.xml().trim_suffix("</svg>")
  add_pieces(edit svg, plan)
  svg.add("</svg>\n")
  svg
}

// A mark every 10 cm along the cloth's bottom edge, with a number at each half meter and at the
// end.
fn ruler(length: Int, y: Int) -> List<Html> {
  var marks = List<Html>()
  for x in 0..=length by 100 {
    is_numbered = x % 500 == 0 or x == length
    end = y + if is_numbered { 28 } else { 14 }
    marks.push("""
      <line x1="{x}" y1="{y}" x2="{x}" y2="{end}" stroke="{ink}" stroke-width="2"/>

      """)
    if is_numbered {
      marks.push("""
        <text x="{x}" y="{y + 60}" font-size="26" text-anchor="middle">{x / 1000}.{x % 1000 / 100} m</text>

        """)
    }
  }

  marks
}

fn add_pieces(edit svg: Text, plan: Plan) {
  // A mirror image comes right after its original, and has the same color.
  var shades = List<Str>(), originals = 0
  for shape in plan.job.shapes {
    if not shape.is_mirrored { originals += 1 }
    shades.push(colors[(originals - 1) % colors.size])
  }

  // Placing a label can take a look at every pixel, so a pose's copies share one.
  var labels = Map<(Int, Bool), Label>()
  for each in plan.placements {
    shape = plan.job.shapes[each.shape]
    place = labels.get_or_insert_by((each.shape, each.is_turned), () => {
      label.place(each.silhouette(plan.job), caption(shape).char_count())
    })

    svg.add(piece(shape, each, shades[each.shape], place).xml())
  }
}

fn caption(shape: Shape) -> Text {
  if shape.is_mirrored { "{shape.name} (mirror)" } else { shape.name }
}

fn piece(shape: Shape, placement: Placement, color: Str, place: Label) -> Html {
  pose = shape.pose(placement.is_turned)
  name = caption(shape)
  """
    <g transform="translate({placement.at.x} {placement.at.y})">
    <title>{name}</title>
    {lines(pose, color)}
    <text x="{place.center.x}" y="{place.center.y}" font-size="{place.size.to_fixed(1)}" text-anchor="middle">{name}</text>
    {grain_arrow(place, placement.is_turned)}
    </g>

    """
}

// A stroke with round joins covers just what's within half its width of a line. So the first one
// is the piece with its allowance, and the second leaves only its rim showing, as the cutting line.
fn lines(pose: Pose, color: Str) -> Html {
  if not pose.outline.folds.is_empty() { return lines_between_folds(pose.outline, color) }
  points = written(pose.outline.corners)
  allowance = pose.outline.allowance
  if allowance == 0 {
    return """
      <polygon points="{points}" fill="{color}" stroke="{ink}"/>
      """
  }

  (outer, inner) = stroke_widths(allowance)
  """
    <polygon points="{points}" stroke="{ink}" stroke-width="{outer}" stroke-linejoin="round"/>
    <polygon points="{points}" fill="{color}" stroke="{color}" stroke-width="{inner}" stroke-linejoin="round"/>
    <polygon points="{points}" fill="none" stroke="{ink}" stroke-dasharray="8 6"/>
    """
}

// The same, with no stroke along a fold.
fn lines_between_folds(outline: Outline, color: Str) -> Html {
  points = written(outline.corners)
  seam = outline.between_folds().map(stretch => "M{written(stretch)}").join(" ")
  if outline.allowance == 0 {
    return """
      <polygon points="{points}" fill="{color}"/>
      <path d="{seam}" fill="none" stroke="{ink}"/>
      """
  }

  (outer, inner) = stroke_widths(outline.allowance)
  """
    <path d="{seam}" fill="none" stroke="{ink}" stroke-width="{outer}" stroke-linejoin="round" stroke-linecap="round"/>
    <polygon points="{points}" fill="{color}"/>
    <path d="{seam}" fill="none" stroke="{color}" stroke-width="{inner}" stroke-linejoin="round" stroke-linecap="round"/>
    <path d="{seam}" fill="none" stroke="{ink}" stroke-dasharray="8 6"/>
    """
}

fn stroke_widths(allowance: Size) -> (Text, Text) {
  rim = min(2 * measure.millimeter, allowance / 2)
  (in_millimeters(2 * allowance), in_millimeters(2 * (allowance - rim)))
}

fn written(corners: [Point]) -> Text {
  var points = ""
  for i, corner in corners {
    if i > 0 { points.push(' ') }
    add_millimeters(edit points, corner.x)
    points.push(',')
    add_millimeters(edit points, corner.y)
  }

  points
}

// It points the way that the pattern's grain line does.
fn grain_arrow(place: Label, is_turned: Bool) -> Html {
  unit = if is_turned { -place.size } else { place.size }
  points = [(-1.3, 0.0), (1.3, 0.0), (0.9, -0.25), (1.3, 0.0), (0.9, 0.25)].map(
    ((along, across)) => {
      x = F64(place.center.x) + along * unit
      y = F64(place.center.y) + (0.6 + across) * place.size
      "{x.to_fixed(1)},{y.to_fixed(1)}"
    }
  )

  """
    <polyline points="{points.join(" ")}" fill="none" stroke="{ink}" stroke-width="{(place.size / 14.0).to_fixed(1)}" stroke-linejoin="round"/>
    """
}
