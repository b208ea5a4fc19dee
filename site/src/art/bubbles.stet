// Whatever is only supposed is drawn in a thought bubble.
import browser
import math { tau }
import ../play/game { Game }
import ../rules/cats { Cat }
import ./coats { coat_of }
import ./pen { Pen, fill, ink, placed, stroke, write }
import ./pencil { draw_blank_head, draw_crossed_cat, place_in_square }
import ./point { Point, center_of, heading, point }

pub const thought = "#d9f0ff"

// This goes over the cats, so that no fur can hide it. A trial's paint has a small, empty bubble.
pub fn draw_trial(pen: Pen, game: Game) {
  trial = game.work.trial else return
  for square, owner in game.painting() {
    center = center_of(game.puzzle.riddle.box, square)
    added = game.work.added_by_trial(square)
    if square == trial.square {
      draw_supposed_cat(pen, trial.cat, center)
    } else if added.cat is not none {
      draw_bubble(pen, center, 0.18)
    } else if owner is none {
      for cat in added.crossed.list() { draw_bubble(pen, center + place_in_square(cat), 0.22) }
      for cat in added.crossed.list() { draw_crossed_cat(pen, cat, center + place_in_square(cat)) }
    }
  }
}

// The supposed cat has a question mark for a face.
pub fn draw_supposed_cat(pen: Pen, cat: Cat, center: Point) {
  coat = coat_of(cat)
  draw_bubble(pen, center, 0.32)
  placed(pen, center, scale: 0.014, () => draw_blank_head(pen, coat))
  write(pen, "?", center + point(0.0, 0.025), 0.3, coat.ink)
}

// This is one path of nine puffs, since a trial can have over a hundred bubbles.
fn draw_bubble(pen: Pen, center: Point, radius: F64) {
  bubble = Path2D()
  for puff in 0..9 {
    angle = tau * F64(puff) / 9.0
    at = center + heading(angle) * (radius * 22.0 / 32.0)
    bubble.arc(at.x, at.y, radius * 10.0 / 32.0, angle - 1.2, angle + 1.2)
  }

  bubble.close_path()
  stroke(pen, bubble, ink, 0.035)
  fill(pen, bubble, thought)
}
