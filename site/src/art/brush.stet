// A few flat shapes, from which the whole picture is cut. Up is negative, as on the canvas.
import browser
import math { pi, tau }

pub const ink = "#2b1d2e"
pub const paper = "#fff6e3"
pub const red = "#d63a2b"
pub const dark_red = "#9e2420"
pub const gold = "#ffc53d"
pub const jade = "#2f9c7c"
pub const wood = "#8a5a3b"

pub type Point = (F64, F64)

pub data Brush { pen: CanvasRenderingContext2D }

pub fn Brush.box(self, x: F64, y: F64, width: F64, height: F64, color: Str, corner: F64 = 0.0) {
  @pen.begin_path()
  @pen.round_rect(x, y, width, height, corner)
  @fill(color)
}

pub fn Brush.disc(self, x: F64, y: F64, radius: F64, color: Str) {
  @oval(x, y, radius, radius, color)
}

pub fn Brush.oval(self, x: F64, y: F64, across: F64, down: F64, color: Str, tilt: F64 = 0.0) {
  @pen.begin_path()
  @pen.ellipse(x, y, across, down, tilt, 0, tau)
  @fill(color)
}

// Fills the upper half of an oval.
pub fn Brush.dome(self, x: F64, y: F64, across: F64, up: F64, color: Str) {
  @pen.begin_path()
  @pen.ellipse(x, y, across, up, 0, pi, tau)
  @fill(color)
}

// Fills a round-topped opening that stands on (x, y).
pub fn Brush.arch(self, x: F64, y: F64, width: F64, height: F64, color: Str) {
  @pen.begin_path()
  @pen.arc(x, y - height + width / 2.0, width / 2.0, pi, tau)
  @pen.line_to(x + width / 2.0, y)
  @pen.line_to(x - width / 2.0, y)
  @fill(color)
}

pub fn Brush.shape(self, color: Str, points: [Point]) {
  @trace(points)
  @fill(color)
}

pub fn Brush.line(self, color: Str, width: F64, points: [Point]) {
  @trace(points)
  @stroke(color, width)
}

pub fn Brush.curve(self, color: Str, width: F64, from: Point, toward: Point, to: Point) {
  @trace([from])
  @pen.quadratic_curve_to(toward.0, toward.1, to.0, to.1)
  @stroke(color, width)
}

pub fn Brush.ring(self, x: F64, y: F64, radius: F64, color: Str, width: F64) {
  @pen.begin_path()
  @pen.arc(x, y, radius, 0, tau)
  @stroke(color, width)
}

pub fn Brush.glow(self, x: F64, y: F64, radius: F64, strength: F64) {
  light = @pen.create_radial_gradient(x, y, 0, x, y, radius)
  light.add_color_stop(0, "rgb(255 214 120 / {strength.to_fixed(3)})")
  light.add_color_stop(1, "rgb(255 214 120 / 0)")
  @pen.fill_style = light
  @pen.fill_rect(x - radius, y - radius, 2.0 * radius, 2.0 * radius)
}

// Writes text that's centered on (x, y).
pub fn Brush.write(self, text: Str, x: F64, y: F64, size: F64, color: Str) {
  @set_font(size)
  @pen.text_align = :center
  @pen.text_baseline = :middle
  @pen.fill_style = color
  @pen.fill_text(text, x, y)
}

pub fn Brush.width_of(self, text: Str, size: F64) -> F64 {
  @set_font(size)
  @pen.measure_text(text).width
}

// Writes text on a board that fits it.
pub fn Brush.sign(
  self,
  text: Str,
  x: F64,
  y: F64,
  size: F64,
  board: Str = ink,
  color: Str = paper,
) {
  width = @width_of(text, size) + size * 1.2
  @box(x - width / 2.0, y - size * 0.85, width, size * 1.7, board, corner: size * 0.35)
  @write(text, x, y + 1.0, size, color)
}

// Runs `draw` with the origin moved to (x, y).
pub fn Brush.at(self, x: F64, y: F64, draw: fn(), angle: F64 = 0.0, scale: F64 = 1.0) {
  @pen.save()
  @pen.translate(x, y)
  @pen.rotate(angle)
  @pen.scale(scale, scale)
  draw()
  @pen.restore()
}

fn Brush.set_font(self, size: F64) { @pen.font = "bold {size}px Georgia, serif" }

fn Brush.trace(self, points: [Point]) {
  @pen.begin_path()
  for (x, y) in points { @pen.line_to(x, y) }
}

fn Brush.fill(self, color: Str) {
  @pen.fill_style = color
  @pen.fill()
}

fn Brush.stroke(self, color: Str, width: F64) {
  @pen.stroke_style = color
  @pen.line_width = width
  @pen.line_cap = :round
  @pen.line_join = :round
  @pen.stroke()
}
