// Draws a plan as SVG. One unit is a millimeter of cloth, and 0,0 is the cloth's top left corner.
import markup
import ./arrow { Arrow }
import ./job { Pose, Shape }
import ./label { Label, rim }
import ./measure { add_millimeters, in_millimeters }
import ./outline { Outline, Point }
import ./parts { Plans }
import ./plan { Plan }

// Every drawing begins with this, and no pattern can.
pub const signature = "<svg"

const ink = "#33302b"
const cloth_color = "#ebe7df"

const colors = [
  "#f2b5a7", "#a9d3c4", "#f5d98b", "#b3c7ea", "#d9b8dd", "#c8dc9c", "#f6c396", "#a5d8e2", "#eeb4cb",
  "#cfc6ae",
]

// The space around the cloth.
const margin = 50
const heading_height = 130
const ruler_height = 90
const heading_width = 1300

// Folded cloth has more to say above it, and labels for its edges, which may reach to the left.
const folded_heading_height = 280
const edge_label_width = 130
const edge_label_height = 45
const opened_label_width = 400

const line_key = "Cut on the solid lines, and sew on the dashed ones."

// A plan for one layer.
pub fn draw(plan: Plan) -> Text {
  length = 100 * measure.tenths_of_meter(plan.columns)
  width = plan.job.fabric.rows
  page = Page { left: margin, top: heading_height, right: length, bottom: width }
  var svg = page.start(plan.columns, width, """
    <text x="0" y="-25" font-size="26">{nap(plan)}. One layer, right side up. {line_key}</text>
    <rect id="cloth" width="{length}" height="{width}" fill="{cloth_color}"/>
    {ruler(length, width)}
    """)

  add_pieces(edit svg, plan, start: 0)
  svg.add("</svg>\n")
  svg
}

// The folded part, and to its right the opened one. The last of them runs on to the length to buy.
pub fn draw_folded(plans: Plans) -> Text {
  (folded, opened) = (plans.folded, plans.opened)
  length = 100 * measure.tenths_of_meter(plans.columns())
  (width, folded_width) = (opened.job.fabric.rows, folded.job.fabric.rows)
  boundary = if opened.placements.is_empty() { length } else { folded.columns }
  var cloth = List<Html>(), right = length, bottom = 0
  if boundary > 0 {
    cloth.push(folded_part(boundary, folded_width))
    bottom = folded_width + edge_label_height
  }

  if boundary < length {
    cloth.push(opened_part(boundary, length, width))
    (right, bottom) = (max(right, boundary + opened_label_width), max(bottom, width))
  }

  page = Page { left: edge_label_width, top: folded_heading_height, right, bottom }
  var svg = page.start(plans.columns(), width, """
    {directions(plans)}{cloth}{ruler(length, bottom)}
    """)

  add_pieces(edit svg, folded, start: 0)
  add_pieces(edit svg, opened, start: boundary)
  svg.add("</svg>\n")
  svg
}

// The space to the left of the cloth and above it, where the cloth ends, and where its ruler
// begins.
data Page { left: Int, top: Int, right: Int, bottom: Int }

// All but the pieces and the end tag. The pieces are most of the file, so they're added one by one,
// and not copied into the page.
fn Page.start(self, columns: Size, rows: Size, body: Html) -> Text {
  page_width = @left + max(@right, heading_width) + margin
  page_height = @top + @bottom + ruler_height
  title = "Buy {measure.length_to_buy(columns)} of cloth {rows} mm wide"
  page: Html = """
    <svg xmlns="http://www.w3.org/2000/svg" viewBox="{-@left} {-@top} {page_width} {page_height}" font-family="sans-serif" fill="{ink}">
    <title>{title}</title>
    <rect x="{-@left}" y="{-@top}" width="{page_width}" height="{page_height}" fill="white"/>
    <text x="0" y="{60 - @top}" font-size="44">{title}</text>
    {body}</svg>
    """

  page.xml().trim_suffix("</svg>")
}

fn nap(plan: Plan) -> Str {
  if plan.job.fabric.has_nap { "With nap" } else { "Without nap" }
}

fn directions(plans: Plans) -> List<Html> {
  (has_folded, has_opened) = (plans.folded.columns > 0, plans.opened.columns > 0)
  var lines: List<Text> = ["{nap(plans.folded)}. {line_key}"]
  if has_folded {
    part = if has_opened { "the first {plans.folded.columns} mm" } else { "the cloth" }
    lines.push("Fold {part} in half along its length, right side out.")
    lines.push("Cut through the layers named. Cut a half through both, and never along its fold.")
  }

  if has_opened {
    part = if has_folded { "Cut across there, and open the rest" } else { "Open all of the cloth" }
    lines.push("{part} out to one layer, right side up.")
  }

  List.filled_by(lines.size, i => """
    <text x="0" y="{105 + 35 * i - folded_heading_height}" font-size="26">{lines[i]}</text>

    """)
}

// The fold has no line, which could be taken for one to cut along.
fn folded_part(length: Int, width: Int) -> Html {
  middle = min(length / 2, length - edge_label_width / 2)
  """
    <rect id="folded" width="{length}" height="{width}" fill="{cloth_color}"/>
    <clipPath id="below-fold"><rect x="{-margin}" width="{length + 2 * margin}" height="{width + margin}"/></clipPath>
    <text x="{middle}" y="-12" font-size="26" text-anchor="middle">Fold</text>
    <text x="{middle}" y="{width + 30}" font-size="26" text-anchor="middle">Selvages</text>

    """
}

fn opened_part(start: Int, end: Int, width: Int) -> Html {
  """
    <rect id="opened" x="{start}" width="{end - start}" height="{width}" fill="{cloth_color}"/>
    <line x1="{start}" y1="-35" x2="{start}" y2="{width}" stroke="{ink}"/>
    <text x="{start + 10}" y="-12" font-size="26">Opened out from {start} mm</text>

    """
}

// A mark every 10 cm along the cloth's bottom edge, with a number at each half meter and at the
// end.
fn ruler(length: Int, y: Int) -> List<Html> {
  var marks = List<Html>()
  for x in 0..=length by 100 {
    is_numbered = x % 500 == 0 or x == length
    end = y + if is_numbered { 28 } else { 14 }
    marks.push("""
      <line x1="{x}" y1="{y}" x2="{x}" y2="{end}" stroke="{ink}" stroke-width="2"/>

      """)
    if is_numbered {
      marks.push("""
        <text x="{x}" y="{y + 60}" font-size="26" text-anchor="middle">{x / 1000}.{x % 1000 / 100} m</text>

        """)
    }
  }

  marks
}

// The plan's part of the cloth begins at `start`.
fn add_pieces(edit svg: Text, plan: Plan, start: Int) {
  // A pose's copies differ only in where they are.
  var drawn = Map<(Int, Bool), Text>()
  for each in plan.placements {
    key = (each.shape, each.is_turned)
    svg.add("<g transform=\"translate({start + each.at.x} {each.at.y})\">\n")
    svg.add(
      drawn.get_or_insert_by(key, () => piece(plan.job.shapes[each.shape], each.is_turned).xml())
    )
    svg.add("</g>\n")
  }
}

fn caption(shape: Shape) -> Text {
  if shape.cut.is_mirrored { "{shape.name} (mirror)" } else { shape.name }
}

fn label_text(shape: Shape) -> List<Text> {
  if shape.cut.layers.note is some(note) { [caption(shape), note] } else { [caption(shape)] }
}

fn piece(shape: Shape, is_turned: Bool) -> Html {
  (pose, text) = (shape.pose(is_turned), label_text(shape))
  label = Label(pose.outline, text.map(line => line.char_count()))
  """
    <title>{caption(shape)}</title>
    {clipped_lines(pose, colors[shape.cut.piece % colors.size])}
    {writing(text, label, is_turned)}

    """
}

// A half on the fold has no allowance over it.
fn clipped_lines(pose: Pose, color: Str) -> Html {
  all = lines(pose.outline, color)
  if not pose.is_on_fold { return all }
  """
    <g clip-path="url(#below-fold)">{all}</g>
    """
}

// A stroke with round joins covers just what's within half its width of a line. So the first one
// is the piece with its allowance, and the second leaves only its rim showing, as the cutting line.
fn lines(outline: Outline, color: Str) -> Html {
  tracing = Tracing(outline)
  if outline.allowance == 0 { return tracing.painted(Paint { fill: color, stroke: ink }) }
  (outer, inner) = stroke_widths(outline.allowance)
  """
    {tracing.painted(Paint { stroke: ink, width: outer })}
    {tracing.painted(Paint { fill: color, stroke: color, width: inner })}
    {tracing.painted(Paint { fill: no_fill, stroke: ink, dashes: "8 6" })}
    """
}

// An attribute that's none is left out.
data Paint { fill: Str? = none, stroke: Str, width: Str? = none, dashes: Str? = none }

const no_fill = "none"

// An outline's corners as they're written. If it has folds, `path` is the rest of its seam line.
data Tracing { points: Text, path: Text? }

fn Tracing.new(outline: Outline) -> Tracing {
  path = outline.between_folds().map(stretch => "M{written(stretch)}").join(" ")
  Tracing {
    points: written(outline.corners),
    path: if outline.folds.is_empty() { none } else { path },
  }
}

// A fold gets no stroke, so an outline that has one is filled and stroked separately.
fn Tracing.painted(self, paint: Paint) -> Html {
  round: Str? = if paint.width is none { none } else { "round" }
  path = @path else return """
    <polygon points="{@points}" fill="{paint.fill}" stroke="{paint.stroke}" stroke-width="{paint.width}" stroke-linejoin="{round}" stroke-dasharray="{paint.dashes}"/>
    """

  stroke: Html = """
    <path d="{path}" fill="none" stroke="{paint.stroke}" stroke-width="{paint.width}" stroke-linejoin="{round}" stroke-linecap="{round}" stroke-dasharray="{paint.dashes}"/>
    """

  if paint.fill is none or paint.fill == no_fill { return stroke }
  """
    <polygon points="{@points}" fill="{paint.fill}"/>
    {stroke}
    """
}

fn stroke_widths(allowance: Size) -> (Text, Text) {
  within_rim = allowance - min(rim, allowance / 2)
  (in_millimeters(2 * allowance), in_millimeters(2 * within_rim))
}

fn written(corners: [Point]) -> Text {
  var points = ""
  for i, corner in corners {
    if i > 0 { points.push(' ') }
    add_millimeters(edit points, corner.x)
    points.push(',')
    add_millimeters(edit points, corner.y)
  }

  points
}

// Lines of text, and a grain arrow.
fn writing(text: [Text], label: Label, is_turned: Bool) -> Html {
  lines = List<Html>.filled_by(text.size, i => {
    (x, y) = (in_millimeters(label.lines[i].x), in_millimeters(label.lines[i].y))
    """
      <text x="{x}" y="{y}" font-size="{in_millimeters(label.size)}" text-anchor="middle">{text[i]}</text>

      """
  })

  """
    {lines}{grain_arrow(label.arrow, is_turned)}
    """
}

fn grain_arrow(arrow: Arrow, is_turned: Bool) -> Html {
  (points, width) = (written(arrow.points(is_turned)), in_millimeters(arrow.line_width()))
  """
    <polyline points="{points}" fill="none" stroke="{ink}" stroke-width="{width}" stroke-linejoin="round"/>
    """
}
