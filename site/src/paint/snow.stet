// The untouched snow, with the morning's light on it. None of it depends on where the keys are.
import browser
import random
import ../mornings { Morning }
import ../vector { Vector }
import ./pen { Pen, disc, glow }

const sunrises: List<Text> = ["#ffefe6", "#ffedf0", "#fff1ea", "#f8eeff"]

pub fn paint_snow(pen: Pen, size: Vector, morning: Morning) {
  var rng = random.new(morning.number())
  light = pen.create_linear_gradient(0, 0, size.x * 0.8, size.y)
  light.add_color_stop(0, sunrises[Int(morning) % sunrises.size])
  light.add_color_stop(0.45, "#f1f4fc")
  light.add_color_stop(1, "#d5e1f6")
  pen.fill_style = light
  pen.fill_rect(0, 0, size.x, size.y)
  paint_drifts(pen, size, edit rng)
  paint_tree_shadow(pen, size, edit rng)
  paint_grain(pen, size, edit rng)
}

// The sun is at the top left, so each drift has its shade below it.
fn paint_drifts(pen: Pen, size: Vector, edit rng: random.Rng) {
  for _ in 0..34 {
    radius = (0.04 + 0.07 * rng.float()) * max(size.x, size.y)
    pen.save()
    pen.translate(rng.float() * size.x, rng.float() * size.y)
    pen.rotate(-0.45 + 0.25 * rng.float())
    pen.scale(2.4, 0.6)
    glow(pen, 0.0, radius * 0.6, radius, "140 165 220", 0.16)
    glow(pen, 0.0, -radius * 0.2, radius, "255 255 255", 0.6)
    pen.restore()
  }
}

fn paint_grain(pen: Pen, size: Vector, edit rng: random.Rng) {
  for speck in 0..(size.x * size.y / 130.0).to_int_clamped(0, 12_000) {
    color = if speck % 2 == 0 { "rgb(255 255 255 / 0.85)" } else { "rgb(120 145 205 / 0.13)" }
    disc(pen, rng.float() * size.x, rng.float() * size.y, 0.4 + 0.7 * rng.float(), color)
  }
}

// The tree is drawn far above the canvas, so that only its blurred shadow lands there. A shadow's
// offset ignores the pen's scale.
fn paint_tree_shadow(pen: Pen, size: Vector, edit rng: random.Rng) {
  lift = 2.0 * (size.x + size.y)
  density = pen.get_transform().a
  reach = min(size.x, size.y) * 0.24
  pen.save()
  pen.shadow_color = "rgb(104 128 200 / 0.17)"
  pen.shadow_blur = 7.0 * density
  pen.shadow_offset_y = lift * density
  pen.fill_style = "#000"
  pen.begin_path()
  trace_branch(pen, Vector { x: -0.3 * reach, y: -0.25 * reach - lift }, 0.62, reach, 7, edit rng)
  pen.fill()
  pen.restore()
}

fn trace_branch(pen: Pen, from: Vector, angle: F64, length: F64, forks: Int, edit rng: random.Rng) {
  to = from + Vector.toward(angle) * length
  side = Vector.toward(angle + 1.57) * (length * 0.009 * F64(forks + 2))
  pen.move_to(from.x - side.x, from.y - side.y)
  for corner in [to - side * 0.65, to + side * 0.65, from + side] {
    pen.line_to(corner.x, corner.y)
  }

  if forks == 0 { return }
  for turn in [-1.0, 1.0] {
    bend = turn * (0.12 + 0.42 * rng.float())
    trace_branch(pen, to, angle + bend, length * (0.58 + 0.22 * rng.float()), forks - 1, edit rng)
  }
}
