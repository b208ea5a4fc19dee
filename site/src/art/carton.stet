// The cardboard box, seen from above with its flaps open.
import browser
import math { pi }
import ../rules/box { Box, Side }
import ./frame { span_of }
import ./pen { Pen, fill, path_through, placed, stroke, write }
import ./point { point }

// These are parts of the canvas's width, so that every size of box has the same flaps.
const wall_depth = 0.022
const flap_depth = 0.075

table shades(side: Side) -> (Str, Str) {
  :top    => ("#8a6238", "#d9ac72")
  :right  => ("#b0834e", "#cfa065")
  :bottom => ("#bd9059", "#c6965b")
  :left   => ("#9a7040", "#d4a66c")
}

pub fn draw_carton(pen: Pen, box: Box) {
  (width, height) = (F64(box.width), F64(box.height))
  span = span_of(box)
  middle = point(width, height) / 2.0
  for side in Side.all {
    (length, reach) = if side is :top | :bottom { (width, height) } else { (height, width) }
    placed(pen, middle, angle: F64(Int(side)) * pi / 2.0, () => {
      placed(
        pen,
        point(0.0, -reach / 2.0),
        scale: span,
        () => draw_side(pen, side, length / span / 2.0),
      )
    })
  }

  draw_floor(pen, box)
}

// Draws a wall and its flap as if they were the top ones, with the origin at the foot of the wall.
fn draw_side(pen: Pen, side: Side, half: F64) {
  (wall_color, flap_color) = shades(side)
  (brim, fold, tip) = (half + wall_depth, -wall_depth, -wall_depth - flap_depth)
  wall = path_through([
    point(-half, 0.01),
    point(-half, 0.0),
    point(-brim, fold),
    point(brim, fold),
    point(half, 0.0),
    point(half, 0.01),
  ])
  flap = path_through([
    point(-brim, fold),
    point(0.02 - brim, tip),
    point(brim - 0.02, tip),
    point(brim, fold),
  ])

  stroke(pen, flap, "rgb(0 0 0 / 0.12)", 0.02)
  fill(pen, flap, flap_color)
  stroke(pen, flap, flap_color, 0.006)
  fill(pen, wall, wall_color)
  stroke(pen, corrugation(brim - 0.03, fold, tip), "rgb(110 70 25 / 0.09)", 0.004)
  stroke(pen, path_through([point(-brim, fold), point(brim, fold)]), "#edc995", 0.005)

  label = side.name.upper_ascii().chars.list().map(letter => "{letter}").join(" ")
  angle = if side == :bottom { pi } else { 0.0 }
  write(pen, label, point(0.0, (fold + tip) / 2.0), 0.03, "#6b451d", angle: angle)
  if side == :top { draw_arrows(pen, half - 0.08, fold - 0.018) }
}

fn corrugation(half: F64, from: F64, to: F64) -> Path2D {
  ribs = Path2D()
  var x = -half
  while x < half {
    ribs.move_to(x, from - 0.004)
    ribs.line_to(x, to + 0.004)
    x += 0.014
  }

  ribs
}

// The "this way up" stamp.
fn draw_arrows(pen: Pen, x: F64, y: F64) {
  stamp = Path2D("M0 0h13 M3 -3v-10m-2.5 3l2.5 -3l2.5 3 M10 -3v-10m-2.5 3l2.5 -3l2.5 3")
  placed(pen, point(x, y), scale: 0.003, () => stroke(pen, stamp, "#a8432c", 1.5))
}

fn draw_floor(pen: Pen, box: Box) {
  (width, height) = (F64(box.width), F64(box.height))
  for square in 0..box.size {
    (column, row) = (box.column(square), box.row(square))
    pen.fill_style = if (column + row) % 2 == 0 { "#cba36d" } else { "#c59c65" }
    pen.fill_rect(column, row, min(1.02, width - F64(column)), min(1.02, height - F64(row)))
  }

  // The light comes from the top left, so those walls shade the floor.
  for (x, y) in [(0.0, 0.4), (0.25, 0.0)] {
    shade = pen.create_linear_gradient(0, 0, x, y)
    shade.add_color_stop(0, "rgb(70 40 10 / 0.25)")
    shade.add_color_stop(1, "rgb(70 40 10 / 0)")
    pen.fill_style = shade
    pen.fill_rect(0, 0, width, height)
  }

  stroke(pen, grid_lines(box), "rgb(95 60 20 / 0.3)", 0.018)
}

pub fn grid_lines(box: Box) -> Path2D {
  lines = Path2D()
  for column in 1..box.width {
    lines.move_to(column, 0)
    lines.line_to(column, box.height)
  }

  for row in 1..box.height {
    lines.move_to(0, row)
    lines.line_to(box.width, row)
  }

  lines
}
