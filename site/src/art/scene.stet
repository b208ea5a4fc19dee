// Puts the whole picture together.
import browser
import ../hints/hint { Hint }
import ../play/game { Game }
import ../rules/box { Square }
import ../rules/cats { Cat }
import ../rules/contact { Border }
import ./body { draw_body, draw_strays }
import ./borders { draw_quarrels, draw_spotlight }
import ./bubbles { draw_trial }
import ./carton { draw_carton }
import ./coats { coat_of }
import ./dreams { draw_hearts, draw_snore }
import ./face { Pose, draw_head, expression_for }
import ./figure { Figure }
import ./frame { margin_of, span_of }
import ./pen { Pen, clean_pen, faded, placed, write }
import ./pencil { draw_crosses }
import ./point { Point, center_of, point }
import ./pointing { draw_dead_end, draw_frame, draw_hint }
import ./stage { Stage }

// What the player is attending to.
pub data Attention {
  pointer: Point?,
  spotlight: Border?,
  hint: Hint?,
  dead_end: Square?,
  cursor: Square?,
  petted: Cat?,
}

pub fn draw_scene(canvas: HTMLCanvasElement, game: Game, stage: Stage, attention: Attention) {
  box = game.puzzle.riddle.box
  pixels = (F64(canvas.client_width) * window.device_pixel_ratio).to_int_clamped(1, 2048)
  pen = clean_pen(canvas, pixels, span_of(box)) else return
  pen.translate(margin_of(box).x, margin_of(box).y)

  draw_carton(pen, box)
  draw_crosses(pen, game)
  for figure in stage.figures {
    draw_strays(pen, figure)
    draw_body(pen, box, figure, stage.time)
  }

  for figure in stage.figures { draw_face(pen, figure, stage.time, attention.pointer) }
  if game.is_solved() {
    for figure in stage.figures {
      if attention.petted == figure.cat {
        draw_hearts(pen, figure, stage.time)
      } else {
        draw_snore(pen, figure, stage.time)
      }
    }
  }

  if attention.dead_end is some(square) { draw_dead_end(pen, center_of(box, square)) }
  draw_trial(pen, game)
  draw_quarrels(pen, game.puzzle.riddle, game.painting())
  if attention.hint is some(hint) { draw_hint(pen, game, hint) }
  if attention.cursor is some(square) { draw_frame(pen, center_of(box, square), "white") }
  if attention.spotlight is some(border) { draw_spotlight(pen, box, game.painting(), border) }
}

fn draw_face(pen: Pen, figure: Figure, time: F64, pointer: Point?) {
  coat = coat_of(figure.cat)
  furriness = figure.furriness()
  nod = point(0.0, -0.015 * figure.breath(time) - 0.04 * (1.0 - furriness))
  tilt = furriness * (0.09 * F64(Int(figure.cat)) - 0.18)
  placed(pen, figure.head + nod, angle: tilt, scale: 0.92 + 0.12 * furriness, () => {
    draw_head(pen, coat, pose_of(figure, time, pointer))
  })

  faded(pen, 1.0 - furriness, () => {
    write(pen, figure.cat.label, figure.head + point(0.0, 0.345), 0.15, coat.ink)
  })
}

// A cat watches the pointer, and now and then blinks or flicks an ear.
fn pose_of(figure: Figure, time: F64, pointer: Point?) -> Pose {
  own_time = time + 1.0 + 1.9 * F64(Int(figure.cat))
  is_blinking = figure.mood == :restless and own_time % 5.3 < 0.13
  away = (pointer else figure.head) - figure.head
  Pose {
    expression: if is_blinking { :blissful } else { expression_for(figure.mood) },
    gaze: away / max(away.length(), 1.0),
    twitch: if own_time % 7.9 < 0.3 { 0.25 * (own_time * 40.0).sin() } else { 0.0 },
  }
}
