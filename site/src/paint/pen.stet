// Small things that all the drawing code does with a canvas.
import browser
import math { tau }
import ../camera { Camera }
import ../tags { Patch }
import ../vector { Vector }

pub type Pen = CanvasRenderingContext2D

// Shapes are drawn in units of which a key has this many, whatever its size on the screen.
pub const units_per_key = 100.0

// Runs `paint` with the origin at a point of the keyboard, and the x axis turned by `angle` from
// the screen's.
pub fn at(pen: Pen, camera: Camera, point: Vector, angle: F64, paint: fn()) {
  place = camera.to_screen(point)
  pen.save()
  pen.translate(place.x, place.y)
  pen.rotate(angle)
  pen.scale(camera.key_size / units_per_key, camera.key_size / units_per_key)
  paint()
  pen.restore()
}

pub fn disc(pen: Pen, x: F64, y: F64, radius: F64, color: Str) {
  pen.fill_style = color
  pen.begin_path()
  pen.arc(x, y, radius, 0, tau)
  pen.fill()
}

// A disc that fades to nothing at its edge. `rgb` is like "255 0 0".
pub fn glow(pen: Pen, x: F64, y: F64, radius: F64, rgb: Str, strength: F64) {
  fade = pen.create_radial_gradient(x, y, 0, x, y, radius)
  fade.add_color_stop(0, "rgb({rgb} / {strength})")
  fade.add_color_stop(0.5, "rgb({rgb} / {strength * 0.55})")
  fade.add_color_stop(1, "rgb({rgb} / 0)")
  pen.fill_style = fade
  pen.fill_rect(x - radius, y - radius, 2.0 * radius, 2.0 * radius)
}

pub fn set_font(pen: Pen, size: F64) {
  pen.font = "700 {size.to_fixed(1)}px ui-rounded, system-ui, sans-serif"
  pen.text_align = :center
  pen.text_baseline = :middle
}

// Text on a pill that just fills the patch. In a wide font, the text is squeezed to fit.
pub fn paint_tag(pen: Pen, patch: Patch, text: Str, color: Str, is_hollow: Bool = false) {
  (ground, ink) = if is_hollow { ("#fff", color) } else { (color, "#fff") }
  (width, height) = (2.0 * (patch.radius + patch.stretch), 2.0 * patch.radius)
  (left, top) = (patch.middle.x - width / 2.0, patch.middle.y - height / 2.0)
  pen.begin_path()
  pen.round_rect(left, top, width, height, patch.radius)
  pen.stroke_style = ink
  pen.line_width = 3
  pen.stroke()
  pen.fill_style = ground
  pen.fill()
  set_font(pen, height * 0.66)
  pen.fill_style = ink
  pen.fill_text(text, patch.middle.x, top + height * 0.54, max_width: width - height * 0.3)
}

// Sizes a canvas for the screen's density, which also wipes it, and returns a pen that counts in
// CSS pixels.
pub fn fresh_pen(canvas: HTMLCanvasElement, size: Vector) -> Pen? {
  density = min(window.device_pixel_ratio, 2.0)
  (width, height) = ((size.x * density).to_int_clamped(), (size.y * density).to_int_clamped())
  if canvas.width != width or canvas.height != height {
    canvas.width = width
    canvas.height = height
  }

  pen = try canvas.get_context("2d")
  pen.set_transform(density, 0, 0, density, 0, 0)
  pen.clear_rect(0, 0, size.x, size.y)
  pen.line_cap = :round
  pen.line_join = :round
  pen
}
