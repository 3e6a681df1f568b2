// Small things that all the drawing code does with a canvas.
import browser
import math { tau }
import ../camera { Camera }
import ../vector { Vector }

pub type Pen = CanvasRenderingContext2D

// Shapes are drawn in units of which a key has this many, whatever its size on the screen.
pub const units_per_key = 100.0

// Runs `paint` with the origin at a point of the keyboard, and the x axis turned by `angle` from
// the screen's.
pub fn at(pen: Pen, camera: Camera, point: Vector, angle: F64, paint: fn()) {
  place = camera.to_screen(point)
  pen.save()
  pen.translate(place.x, place.y)
  pen.rotate(angle)
  pen.scale(camera.key_size / units_per_key, camera.key_size / units_per_key)
  paint()
  pen.restore()
}

pub fn disc(pen: Pen, x: F64, y: F64, radius: F64, color: Str) {
  pen.fill_style = color
  pen.begin_path()
  pen.arc(x, y, radius, 0, tau)
  pen.fill()
}

// A disc that fades to nothing at its edge. `rgb` is like "255 0 0".
pub fn glow(pen: Pen, x: F64, y: F64, radius: F64, rgb: Str, strength: F64) {
  fade = pen.create_radial_gradient(x, y, 0, x, y, radius)
  fade.add_color_stop(0, "rgb({rgb} / {strength})")
  fade.add_color_stop(0.5, "rgb({rgb} / {strength * 0.55})")
  fade.add_color_stop(1, "rgb({rgb} / 0)")
  pen.fill_style = fade
  pen.fill_rect(x - radius, y - radius, 2.0 * radius, 2.0 * radius)
}

pub fn set_font(pen: Pen, size: F64) {
  pen.font = "700 {size.to_fixed(1)}px ui-rounded, system-ui, sans-serif"
  pen.text_align = :center
  pen.text_baseline = :middle
}

// Text on a pill, which stays upright, on the canvas and large enough to read.
pub fn tag(
  pen: Pen,
  camera: Camera,
  place: Vector,
  text: Str,
  color: Str,
  is_hollow: Bool = false,
) {
  (ground, ink) = if is_hollow { ("#fff", color) } else { (color, "#fff") }
  height = tag_height(camera)
  set_font(pen, height * 0.66)
  width = max(height, pen.measure_text(text).width + height * 0.6)
  middle = camera.keep_in_view(place, Vector { x: width, y: height })
  (left, top) = (middle.x - width / 2.0, middle.y - height / 2.0)
  pen.begin_path()
  pen.round_rect(left, top, width, height, height / 2.0)
  pen.stroke_style = ink
  pen.line_width = 3
  pen.stroke()
  pen.fill_style = ground
  pen.fill()
  pen.fill_style = ink
  pen.fill_text(text, left + width / 2.0, top + height * 0.54)
}

pub fn tag_height(camera: Camera) -> F64 { (camera.key_size * 0.26).clamp(15.0, 22.0) }

// Sizes a canvas for the screen's density, which also wipes it, and returns a pen that counts in
// CSS pixels.
pub fn fresh_pen(canvas: HTMLCanvasElement, size: Vector) -> Pen? {
  density = min(window.device_pixel_ratio, 2.0)
  (width, height) = ((size.x * density).to_int_clamped(), (size.y * density).to_int_clamped())
  if canvas.width != width or canvas.height != height {
    canvas.width = width
    canvas.height = height
  }

  pen = try canvas.get_context("2d")
  pen.set_transform(density, 0, 0, density, 0, 0)
  pen.clear_rect(0, 0, size.x, size.y)
  pen.line_cap = :round
  pen.line_join = :round
  pen
}
