// Small strokes that all the painting shares. The pen works in the world's millimeters, with y up.
import browser
import math { tau }
import ../rules/vector { Vector, at }
import ./area { Area }
import ./lens { Lens }

pub type Pen = CanvasRenderingContext2D

pub const gold = "#ffd45e"
pub const shade = "rgb(7 26 36 / 0.68)"

// Makes the canvas so many pixels wide, and returns a pen that's set up to paint the world on it.
pub fn pen_for(canvas: HTMLCanvasElement, pixels: Int) -> Pen? {
  scale = F64(pixels) / lens.width
  rows = (lens.height * scale).round().to_int_clamped(1, 9999)
  if canvas.width != pixels or canvas.height != rows {
    canvas.width = pixels
    canvas.height = rows
  }

  pen = try canvas.get_context("2d")
  pen.set_transform(scale, 0, 0, -scale, -lens.left * scale, lens.top * scale)
  pen.line_cap = :round
  pen.line_join = :round
  pen
}

pub fn trace(pen: Pen, points: [Vector]) {
  pen.begin_path()
  for point in points { pen.line_to(point.x, point.y) }
}

pub fn fill_shape(pen: Pen, points: [Vector], color: Str) {
  trace(pen, points)
  pen.fill_style = color
  pen.fill()
}

pub fn stroke_line(pen: Pen, points: [Vector], color: Str, width: F64) {
  trace(pen, points)
  pen.stroke_style = color
  pen.line_width = width
  pen.stroke()
}

pub fn fill_oval(pen: Pen, center: Vector, radii: Vector, color: Str, turn: F64 = 0.0) {
  pen.begin_path()
  pen.ellipse(center.x, center.y, radii.x, radii.y, turn, 0, tau)
  pen.fill_style = color
  pen.fill()
}

pub fn fill_disc(pen: Pen, center: Vector, radius: F64, color: Str) {
  fill_oval(pen, center, at(radius, radius), color)
}

// Fills a disc whose color fades from `inner` at its center to `outer` at its edge.
pub fn fill_glow(pen: Pen, center: Vector, radius: F64, inner: Str, outer: Str) {
  glow = pen.create_radial_gradient(center.x, center.y, 0, center.x, center.y, radius)
  glow.add_color_stop(0, inner)
  glow.add_color_stop(1, outer)
  pen.fill_style = glow
  pen.fill_rect(center.x - radius, center.y - radius, radius * 2.0, radius * 2.0)
}

// Has `paint` draw something small about the origin, which is then moved to where `place` is seen,
// and is squashed and slanted as the lens is there.
pub fn through(pen: Pen, lens: Lens, place: Vector, paint: fn()) {
  claim any Lens.see(_, point) returned _ { identical(point, place) }

  center = lens.see(place)
  across = (lens.see(place + at(10.0, 0.0)) - center) / 10.0
  up = (lens.see(place + at(0.0, 10.0)) - center) / 10.0
  pen.save()
  pen.transform(across.x, across.y, up.x, up.y, center.x, center.y)
  paint()
  pen.restore()
}

// A number from `low` to `high` that looks random, but is always the same for one seed.
pub fn scatter(seed: Int, low: F64, high: F64) -> F64 {
  low + (high - low) * ((F64(seed) * 12.9898).sin() * 43758.5453).floor_mod(1.0)
}

pub fn stroke_dots(pen: Pen, points: [Vector], color: Str, width: F64) {
  pen.set_line_dash([0.0, 16.0])
  stroke_line(pen, points, color, width)
  pen.set_line_dash(List<F64>())
}

// Dots with a pale rim, which show against both day and night.
pub fn stroke_trail(pen: Pen, points: [Vector], color: Str) {
  stroke_dots(pen, points, "rgb(255 255 255 / 0.7)", 8.0)
  stroke_dots(pen, points, color, 5.0)
}

// How many millimeters high writing has to be, to be read on a canvas of so many pixels.
pub fn text_height(canvas_width: Int) -> F64 {
  max(20.0, 10.0 * lens.width / F64(max(canvas_width, 200)))
}

// Writes on a dark tag, which is kept on the canvas, and is large enough to read on a small one.
pub fn label(pen: Pen, words: Str, center: Vector, color: Str, size: F64 = 1.0) {
  height = size * text_height(pen.canvas.client_width)
  write_in(pen, label_area(pen, words, center, height), words, color, height)
}

pub fn label_area(pen: Pen, words: Str, center: Vector, height: F64) -> Area {
  set_font(pen, height)
  half = at(pen.measure_text(words).width / 2.0 + height * 0.45, height * 0.72)
  Area {
    center: at(
      center.x.clamp(lens.left + half.x, -lens.left - half.x),
      center.y.clamp(lens.bottom + height, lens.top - height),
    ),
    half,
  }
}

// What's behind some words. Its corners' radius is so many times the height of the writing.
pub data Frame { fill: Literal = shade, rim: Literal? = none, corner: F64 = 1.0 }

// Fills the area with a tag, and keeps the words inside it in any font.
pub fn write_in(
  pen: Pen,
  area: Area,
  words: Str,
  color: Str,
  height: F64,
  frame: Frame = Frame {},
) {
  pen.save()
  pen.translate(area.center.x, area.center.y)
  pen.scale(1, -1)
  pen.begin_path()
  Vector { x, y } = area.half
  pen.round_rect(-x, -y, x * 2.0, y * 2.0, height * frame.corner)
  pen.fill_style = frame.fill
  pen.fill()
  if frame.rim is some(rim) {
    pen.stroke_style = rim
    pen.line_width = height * 0.13
    pen.stroke()
  }

  set_font(pen, height)
  pen.text_align = :center
  pen.fill_style = color
  pen.fill_text(words, 0, height * 0.34, area.half.x * 2.0 - height * 0.5)
  pen.restore()
}

fn set_font(pen: Pen, height: F64) { pen.font = "600 {height.round()}px system-ui, sans-serif" }
