// Short ways to make the marks that all the pictures are built from.
import browser
import math { tau }
import ../rules/vector { Vector }

pub type Pen = CanvasRenderingContext2D

pub fn at(x: F64, y: F64) -> Vector { Vector { x, y } }

pub fn disc(pen: Pen, center: Vector, radius: F64, color: Str) {
  oval(pen, center, radius, radius, color)
}

pub fn oval(pen: Pen, center: Vector, across: F64, down: F64, color: Str, tilt: F64 = 0.0) {
  pen.fill_style = color
  pen.begin_path()
  pen.ellipse(center.x, center.y, across, down, tilt, 0, tau)
  pen.fill()
}

pub fn ring(pen: Pen, center: Vector, radius: F64, width: F64, color: Str) {
  pen.begin_path()
  pen.arc(center.x, center.y, radius, 0, tau)
  stroke(pen, width, color)
}

pub fn slab(pen: Pen, center: Vector, width: F64, height: F64, color: Str, corner: F64 = 0.0) {
  pen.fill_style = color
  pen.begin_path()
  pen.round_rect(center.x - width / 2.0, center.y - height / 2.0, width, height, corner)
  pen.fill()
}

pub fn polygon(pen: Pen, points: [Vector], color: Str) {
  trace_path(pen, points)
  pen.fill_style = color
  pen.fill()
}

pub fn line(pen: Pen, points: [Vector], width: F64, color: Str) {
  trace_path(pen, points)
  stroke(pen, width, color)
}

pub fn curve(pen: Pen, from: Vector, pull: Vector, to: Vector, width: F64, color: Str) {
  pen.begin_path()
  pen.move_to(from.x, from.y)
  pen.quadratic_curve_to(pull.x, pull.y, to.x, to.y)
  stroke(pen, width, color)
}

// A curve that's one width at its start and another at its end.
pub fn taper(pen: Pen, from: Vector, pull: Vector, to: Vector, start: F64, end: F64, color: Str) {
  var last = from
  for step in 1..=12 {
    along = F64(step) / 12.0
    next = from * (1.0 - along).powi(2) + pull * (2.0 * along * (1.0 - along)) + to * along.powi(2)
    line(pen, [last, next], blend(start, end, along), color)
    last = next
  }
}

pub fn trace_path(pen: Pen, points: [Vector]) {
  pen.begin_path()
  for point in points { pen.line_to(point.x, point.y) }
}

pub fn stroke(pen: Pen, width: F64, color: Str) {
  pen.line_width = width
  pen.line_cap = :round
  pen.line_join = :round
  pen.stroke_style = color
  pen.stroke()
}

// Browsers draw very small fonts badly, so the text is set large and scaled down.
pub fn label(pen: Pen, text: Str, center: Vector, size: F64, color: Str) {
  pen.save()
  pen.translate(center.x, center.y)
  pen.scale(size / 20.0, size / 20.0)
  pen.font = "700 20px system-ui, sans-serif"
  pen.text_align = :center
  pen.fill_style = color
  pen.fill_text(text, 0, 7)
  pen.restore()
}

// Draws something in its own frame, which is moved to `origin` and turned by `angle`.
pub fn placed(pen: Pen, origin: Vector, angle: F64, draw: fn()) {
  pen.save()
  pen.translate(origin.x, origin.y)
  pen.rotate(angle)
  draw()
  pen.restore()
}

// A number from 0 to 1 that looks random, but is always the same for the same arguments. It lets
// scenery be scattered afresh on each frame, with nothing stored.
pub fn scatter(a: Int, b: Int = 0) -> F64 {
  mixed =
    (F64(a) * 0.1031 + F64(b) * 0.7193 + 0.37).floor_mod(1.0) * 33.33 + F64(a - 3 * b) * 0.0173
  (mixed * (mixed + 19.19) * 7.13).floor_mod(1.0)
}

pub fn blend(from: F64, to: F64, share: F64) -> F64 { from + (to - from) * share }

// Gives a canvas this size in pixels, times the screen's density, and has its pen measure in those.
pub fn fit(pen: Pen, size: Vector, density: F64) {
  (width, height) = ((size.x * density).to_int_clamped(), (size.y * density).to_int_clamped())
  if pen.canvas.width != width { pen.canvas.width = width }
  if pen.canvas.height != height { pen.canvas.height = height }
  pen.set_transform(density, 0, 0, density, 0, 0)
}

// Runs `paint`, which should loop, for an `on.mount`. When the canvas goes, this frees its pixels.
// Otherwise they'd last for as long as anything remembers its element.
pub fn paint_while_shown(canvas: HTMLCanvasElement, paint: fn(Pen)) {
  pen = canvas.get_context("2d") else return
  on_exit(() => canvas.width = 0)
  await paint(pen)
}
