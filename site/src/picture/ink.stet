// The few shapes that the whole picture is made from.
import browser
import math { tau }
import ./camera { Camera, Point }
import ./space { Square, Vector }

pub type Pen = CanvasRenderingContext2D

// Matches a canvas to its size on the screen, and wipes it. The pen then draws in CSS pixels.
pub fn fresh_pen(canvas: HTMLCanvasElement) -> Pen? {
  pen = try canvas.get_context("2d")
  ratio = min(window.device_pixel_ratio, 2.0)
  width = (F64(canvas.client_width) * ratio).to_int_clamped(1, 16384)
  height = (F64(canvas.client_height) * ratio).to_int_clamped(1, 16384)
  if canvas.width != width { canvas.width = width }
  if canvas.height != height { canvas.height = height }
  pen.reset_transform()
  pen.clear_rect(0, 0, width, height)
  pen.scale(ratio, ratio)
  pen.line_join = :round
  pen.line_cap = :round
  pen
}

pub fn outline(pen: Pen, points: [Point]) {
  pen.begin_path()
  for point in points { pen.line_to(point.x, point.y) }
}

pub fn polygon(pen: Pen, points: [Point], color: Str) {
  outline(pen, points)
  pen.fill_style = color
  pen.fill()
}

pub fn line(pen: Pen, points: [Point], color: Str, width: F64) {
  outline(pen, points)
  stroke(pen, color, width)
}

pub fn dotted_line(pen: Pen, points: [Point], color: Str, width: F64) {
  pen.save()
  pen.set_line_dash([0.1, width * 2.6])
  line(pen, points, color, width)
  pen.restore()
}

pub fn stroke(pen: Pen, color: Str, width: F64) {
  pen.stroke_style = color
  pen.line_width = width
  pen.stroke()
}

pub fn disc(pen: Pen, center: Point, radius: F64, color: Str) {
  pen.begin_path()
  pen.arc(center.x, center.y, radius, 0, tau)
  pen.fill_style = color
  pen.fill()
}

// A patch of light that fades out at `radius`. `rgb` is three numbers, such as "255 200 0".
pub fn glow(pen: Pen, center: Point, radius: F64, rgb: Str, strength: F64) {
  light = pen.create_radial_gradient(center.x, center.y, 0, center.x, center.y, radius)
  light.add_color_stop(0, "rgb({rgb} / {strength})")
  light.add_color_stop(1, "rgb({rgb} / 0)")
  pen.fill_style = light
  pen.fill_rect(center.x - radius, center.y - radius, radius * 2.0, radius * 2.0)
}

// Runs `draw` with the pen laid on a square in space, which it sees as going from -1 to 1 each way.
pub fn on_square(pen: Pen, camera: Camera, square: Square, draw: fn()) {
  center = camera.project(square.center)
  (across, along) = (camera.offset(square.across), camera.offset(square.along))
  pen.save()
  pen.transform(across.x, across.y, along.x, along.y, center.x, center.y)
  draw()
  pen.restore()
}

// Runs `draw`, which then can't paint inside any of these polygons.
pub fn around(pen: Pen, holes: [List<Point>], draw: fn()) {
  pen.save()
  for hole in holes {
    outline(pen, hole)
    pen.close_path()
    pen.rect(0, 0, pen.canvas.client_width, pen.canvas.client_height)
    pen.clip(:evenodd)
  }

  draw()
  pen.restore()
}

// How well a surface is lit, from about 0 to 1. The light is above the viewer's left shoulder.
pub fn light_on(camera: Camera, normal: Vector) -> F64 {
  0.42 + 0.58 * normal.z - 0.36 * normal.dot(camera.right)
}

pub fn at(x: F64, y: F64) -> Point { Point { x, y } }

// A number from 0 to 1 that looks random, but is always the same for the same arguments.
pub fn noise(index: Int, salt: Int) -> F64 {
  ((F64(index) * 12.9898 + F64(salt) * 78.233).sin() * 43758.5453).floor_mod(1.0)
}
