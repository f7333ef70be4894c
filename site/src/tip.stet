// Draws the brush close up, a hair at a time: from the side on the left, and end on at the right.
import browser
import math { tau }
import vectors { vec2 }
import ./brush { Brush, belly }
import ./curves { Point, curve, mix, turned }
import ./hairs { hairs }
import ./ink { Ink, Percent }
import ./loads { HairId, hair_count }

pub const width = 288.0
pub const height = 230.0

// The canvas has this many pixels for each of the page's, so that single hairs are sharp.
pub const sharpness = 2.0

const ferrule = vec2(82.0, 26.0)  // Where the hairs leave the handle.
const handle_radius = 25.0
const hair_length = 184.0
const end_middle = vec2(222.0, 106.0)
const end_radius = 56.0
const dry_color = "#d3ac6b"

pub fn draw(pen: CanvasRenderingContext2D, brush: Brush, depth: Percent) {
  pen.set_transform(sharpness, 0, 0, sharpness, 0, 0)
  pen.fill_style = "#efe9da"
  pen.fill_rect(0, 0, width, height)
  pen.line_cap = :round
  (rightward, scale) = (side_axis(brush), zoom(brush, 3.0) * 76.0)
  for id in back_to_front(brush, rightward) { draw_hair(pen, brush, id, rightward, scale) }
  draw_handle(pen)
  draw_depth(pen, depth)
  draw_end(pen, brush)
}

// The side view is turned so that a darker side shows at its left or right, and isn't hidden. A
// flat brush is always seen from the front, where its breadth shows its turn.
fn side_axis(brush: Brush) -> Point {
  if brush.shape == :flat { return vec2(1.0, 0.0) }
  var lean = vec2(0.0, 0.0)
  for id, ink in brush.loads.inks { lean += brush.root(id) * ink.darkness() }
  if lean.y.abs() > lean.x.abs() + 4.0 { vec2(0.0, 1.0) } else { vec2(1.0, 0.0) }
}

fn back_to_front(brush: Brush, rightward: Point) -> List<HairId> {
  ids = List.filled_by(hair_count, id => HairId(id))
  ids.sorted_by(id => (rightward.cross(brush.root(id)) * 1000.0).to_int_clamped())
}

// The view zooms in part of the way as the tips gather, so that a point and a fan both show well.
// `most` is the zoom for tips that are all in one place.
fn zoom(brush: Brush, most: F64) -> F64 {
  var widest = 0.0
  for tip in brush.tips { widest = max(widest, tip.length()) }
  most / (1.0 + most * widest * 0.92)
}

// A hair is bare at the top, and inked from its tip up to the depth that would hold what it has.
fn draw_hair(
  pen: CanvasRenderingContext2D,
  brush: Brush,
  id: HairId,
  rightward: Point,
  scale: F64,
) {
  (hair, ink) = (hairs[id], brush.loads.inks[id])
  (across, length) = (brush.root(id).dot(rightward), hair.length * hair_length)
  out = brush.tips[id].dot(rightward) * scale
  path = (
    ferrule + vec2(across * handle_radius, 0.0),
    ferrule + vec2(across * handle_radius * 1.5 + out * 0.2, length * 0.5),
    ferrule + vec2(out, length),
  )

  pen.line_width = 0.8
  pen.stroke_style = "hsl(37 50% {mix(74.0, 50.0, F64(id % 7) / 6.0)}%)"
  stroke_from(pen, path, 0.0)
  if ink.units() == 0 { return }
  pen.line_width = mix(1.0, 1.7, ink.wetness())
  pen.stroke_style = ink_color(ink, sheen: F64(id % 5) * 2.5)
  stroke_from(pen, path, 1.0 - ink.wetness().pow(1.0 / belly))
}

// Draws the part of a curve that comes after a share of it.
fn stroke_from(pen: CanvasRenderingContext2D, path: (Point, Point, Point), share: F64) {
  (root, bend, end) = path
  (from, via) = (curve(root, bend, end, share), bend.mix(end, share))
  pen.begin_path()
  pen.move_to(from.x, from.y)
  pen.quadratic_curve_to(via.x, via.y, end.x, end.y)
  pen.stroke()
}

// Clear water is a light blue, and a little soot goes a long way.
fn ink_color(ink: Ink, sheen: F64 = 0.0) -> Text {
  light = (-ink.darkness().sqrt() * 2.3).exp()
  "hsl(212 {mix(6.0, 28.0, light.powi(6))}% {mix(-2.0, 80.0, light) + sheen}%)"
}

fn draw_handle(pen: CanvasRenderingContext2D) {
  (left, wide) = (ferrule.x - handle_radius - 2.0, 2.0 * handle_radius + 4.0)
  lacquer = pen.create_linear_gradient(left, 0, left + wide, 0)
  lacquer.add_color_stop(0, "#3a1710")
  lacquer.add_color_stop(0.3, "#a4482f")
  lacquer.add_color_stop(1, "#2a100b")
  pen.fill_style = lacquer
  pen.fill_rect(left, 0, wide, ferrule.y + 1.0)
  pen.fill_style = "#0007"
  pen.fill_rect(left, ferrule.y - 6.0, wide, 7)
}

// A dashed line marks how deep the next dip will go.
fn draw_depth(pen: CanvasRenderingContext2D, depth: Percent) {
  y = ferrule.y + hair_length * (1.0 - F64(depth) / 100.0) + 2.0
  pen.stroke_style = "#c4492f"
  pen.line_width = 1
  pen.set_line_dash([3, 4])
  pen.begin_path()
  pen.move_to(8, y)
  pen.line_to(2.0 * ferrule.x - 8.0, y)
  pen.stroke()
  pen.set_line_dash(List<Int>())
}

// The tips, as they'd lie on the paper. A wet one is a bead of ink, and a dry one is a speck.
fn draw_end(pen: CanvasRenderingContext2D, brush: Brush) {
  pen.fill_style = "#faf6ec"
  fill_circle(pen, end_middle, end_radius + 2.0)

  // A red dot on the rim goes round with the handle.
  pen.fill_style = "#c4492f"
  fill_circle(pen, end_middle + turned(vec2(0.0, -end_radius - 2.0), brush.angle), 3.0)

  scale = zoom(brush, 14.0) * end_radius * 0.88
  for id, ink in brush.loads.inks {
    pen.fill_style = if ink.units() == 0 { dry_color } else { ink_color(ink) }
    at = end_middle + brush.tips[id] * scale
    fill_circle(pen, at, mix(1.0, 3.4, ink.wetness().sqrt()))
  }

  pen.fill_style = "#6b6558"
  pen.font = "11px sans-serif"
  pen.text_align = :center
  pen.fill_text("end on", end_middle.x, end_middle.y + end_radius + 20.0)
}

fn fill_circle(pen: CanvasRenderingContext2D, middle: Point, radius: F64) {
  pen.begin_path()
  pen.arc(middle.x, middle.y, radius, 0, tau)
  pen.fill()
}
