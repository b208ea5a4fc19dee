// Puts the whole picture together.
import browser
import ../rules/cats { Cat }
import ../play/game { Game }
import ./carton { draw_carton, grid_lines }
import ./coats { coat_of }
import ./face { Pose, draw_head }
import ./frame { margin_of, span_of }
import ./outline { boundaries, inward, points_along, rounded }
import ./pen { clean_pen, fill, path_through, placed, stroke }
import ./point { center_of }

pub fn draw_scene(canvas: HTMLCanvasElement, game: Game) {
  riddle = game.puzzle.riddle
  box = riddle.box
  pixels = (F64(canvas.client_width) * window.device_pixel_ratio).to_int_clamped(1, 2048)
  pen = clean_pen(canvas, pixels, span_of(box)) else return
  pen.translate(margin_of(box).x, margin_of(box).y)
  draw_carton(pen, box)

  for cat in Cat.all {
    shape = Path2D()
    for boundary in boundaries(box, game.painting().map(owner => owner == cat)) {
      curve = rounded(points_along(box, boundary), 2)
      shape.add_path(
        path_through(List.filled_by(curve.size, i => curve[i] + inward(curve, i) * 0.04))
      )
    }

    fill(pen, shape, coat_of(cat).fur)
    placed(pen, center_of(box, riddle.face(cat)), () => draw_head(pen, coat_of(cat), Pose {}))
  }
}
