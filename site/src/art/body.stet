// Draws a cat's body, from a flat puddle of paint to a furry animal.
import browser
import ../rules/box { Box }
import ./carton { grid_lines }
import ./coats { Coat, coat_of }
import ./figure { Figure }
import ./limbs { draw_paws, draw_tail }
import ./outline { around, inward }
import ./pen { Pen, faded, fill, oval, path_through, stroke }
import ./point { Point, corner_of, heading, point, scatter }

const hairs_per_square = 16
const spots_per_square = 5

pub fn draw_body(pen: Pen, box: Box, figure: Figure, time: F64) {
  coat = coat_of(figure.cat)
  furriness = figure.furriness()
  outlines = figure.outlines(time)
  shape = Path2D()
  for curve in outlines { shape.add_path(tufted(curve, furriness, time)) }

  faded(pen, furriness, () => stroke(pen, shape, "rgb(50 25 5 / 0.22)", 0.1))
  stroke(pen, shape, coat.dark, 0.035)
  fill(pen, shape, coat.fur)

  pen.save()
  pen.clip(shape, :nonzero)
  faded(pen, 0.45 * (1.0 - furriness), () => stroke(pen, grid_lines(box), coat.dark, 0.018))
  if furriness > 0.0 { draw_fur(pen, box, figure, outlines, time) }
  pen.restore()

  faded(pen, furriness, () => {
    draw_tail(pen, coat, figure, outlines[0], time)
    draw_paws(pen, coat, figure, time)
  })
}

// Paint that isn't joined to its face is thin, and has a broken outline.
pub fn draw_strays(pen: Pen, figure: Figure) {
  coat = coat_of(figure.cat)
  shape = Path2D()
  for curve in figure.strays { shape.add_path(path_through(curve + [curve[0]])) }

  pen.save()
  faded(pen, 0.8, () => fill(pen, shape, coat.fur))
  pen.set_line_dash([0.09, 0.09])
  stroke(pen, shape, coat.dark, 0.035)
  pen.restore()
}

// A curve with a tuft at each point. With no furriness, it's smooth.
fn tufted(curve: [Point], furriness: F64, time: F64) -> Path2D {
  path = Path2D()
  for i, here in curve {
    (start, end) = (here.toward(around(curve, i - 1), 0.5), here.toward(around(curve, i + 1), 0.5))
    outward = inward(curve, i) * -furriness
    sway = outward.turned() * 0.025 * (time * 1.3 + F64(i)).sin()
    tip = end + sway + outward * (0.02 + 0.055 * scatter(i, 1))
    bend = here + outward * 0.045
    path.line_to(start.x, start.y)
    path.quadratic_curve_to(bend.x, bend.y, tip.x, tip.y)
  }

  path.close_path()
  path
}

fn draw_fur(pen: Pen, box: Box, figure: Figure, outlines: [List<Point>], time: F64) {
  coat = coat_of(figure.cat)
  furriness = figure.furriness()
  faded(pen, furriness * (0.3 + 0.1 * figure.breath(time)), () => light_up(pen, box, coat))
  for curve in outlines { shade_edge(pen, coat, curve, furriness) }

  faded(pen, furriness * 0.75, () => match coat.pattern {
    :striped => for curve in outlines { fill(pen, stripes(curve), coat.dark) }
    :spotted => fill(pen, spots(box, figure), coat.dark)
    :plain => {}
  })

  pen.line_cap = :butt
  faded(pen, furriness * 0.55, () => stroke(pen, hairs(box, figure, 0, time), coat.light, 0.014))
  faded(pen, furriness * 0.4, () => stroke(pen, hairs(box, figure, 1, time), coat.dark, 0.014))
}

// The whole back catches the light, and a little more on each breath in.
fn light_up(pen: Pen, box: Box, coat: Coat) {
  pen.fill_style = coat.light
  pen.fill_rect(0, 0, box.width, box.height)
}

// Faint bands of different widths add up to a soft shadow, which makes the body look round.
fn shade_edge(pen: Pen, coat: Coat, curve: [Point], furriness: F64) {
  // Wide lines are costly, and every other point is enough for them.
  edge = path_through(List.filled_by(curve.size / 2, i => curve[2 * i]))
  edge.close_path()
  for width in [0.62, 0.5, 0.38] {
    faded(pen, furriness * 0.3, () => stroke(pen, edge, coat.fur, width))
  }

  for width in [0.32, 0.22, 0.13] {
    faded(pen, furriness * 0.11, () => stroke(pen, edge, coat.dark, width))
  }
}

// A tabby's stripes taper inward from its edge.
fn stripes(curve: [Point]) -> Path2D {
  path = Path2D()
  for i in 0..curve.size by 3 {
    (here, into) = (curve[i], inward(curve, i))
    along = into.turned() * 0.06
    reach = into * (0.2 + 0.16 * scatter(i, 2))
    (left, right) = (here + along - into * 0.08, here - along - into * 0.08)
    (tip, waist) = (here + reach + along, here + reach * 0.6)
    path.move_to(left.x, left.y)
    path.quadratic_curve_to(waist.x + along.x * 0.5, waist.y + along.y * 0.5, tip.x, tip.y)
    path.quadratic_curve_to(waist.x - along.x, waist.y - along.y, right.x, right.y)
  }

  path
}

fn spots(box: Box, figure: Figure) -> Path2D {
  path = Path2D()
  for square in figure.squares {
    for i in 0..spots_per_square {
      place = sprinkle(box, square, i, spots_per_square, 3)
      size = 0.04 + 0.035 * scatter(square, i)
      path.add_path(oval(place.x, place.y, size * 1.35, size, 3.0 * scatter(square + i, 4)))
    }
  }

  path
}

// Little strokes that lie away from the head.
fn hairs(box: Box, figure: Figure, layer: Int, time: F64) -> Path2D {
  path = Path2D()
  for square in figure.squares {
    for i in 0..hairs_per_square {
      root = sprinkle(box, square, i, hairs_per_square, 5 + layer)
      stir = heading(7.0 * scatter(square, i) + 0.5 * figure.breath(time)) * 0.35
      lie = ((root - figure.head).unit() + stir) * 0.09
      (bend, tip) = (root + lie * 0.5 + lie.turned() * 0.25, root + lie)
      path.move_to(root.x, root.y)
      path.quadratic_curve_to(bend.x, bend.y, tip.x, tip.y)
    }
  }

  path
}

// One of `count` places that are spread evenly, but not regularly, over a square.
fn sprinkle(box: Box, square: Int, index: Int, count: Int, salt: Int) -> Point {
  across = scatter(square, salt) + 0.618 * F64(index)
  down = (F64(index) + scatter(square + index, salt)) / F64(count)
  corner_of(box, square) + point(across - across.floor(), down)
}
