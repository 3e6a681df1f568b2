// The grid's lines, which are fainter than any print.
import browser
import ../grid { Grid }
import ../vector { Vector }
import ./pen { Pen }

// They're stroked as one path, so that they're no darker where they cross.
pub fn paint_grid(pen: Pen, grid: Grid, size: Vector) {
  pen.begin_path()
  for (from, to) in grid.lines(size) {
    pen.move_to(from.x, from.y)
    pen.line_to(to.x, to.y)
  }

  pen.line_width = (grid.square_size * 0.03).clamp(1.1, 1.5)
  pen.stroke_style = "rgb(76 102 168 / 0.25)"
  pen.stroke()
}
