// Whatever is only supposed is drawn in a thought bubble.
import browser
import math { tau }
import ../play/game { Game }
import ../rules/cats { Cat }
import ./coats { coat_of }
import ./pen { Pen, fill, ink, oval, placed, stroke, write }
import ./pencil { draw_blank_head, draw_crossed_cat, place_in_square }
import ./point { Point, center_of, heading, point }

pub const thought = "#d9f0ff"

// This goes over the cats, so that no fur can hide it. A trial's paint has a small, empty bubble.
pub fn draw_trial(pen: Pen, game: Game) {
  trial = game.work.trial else return
  for square, owner in game.painting() {
    center = center_of(game.puzzle.riddle.box, square)
    added = game.work.added_by_trial(square)
    if square == trial.square {
      draw_supposed_cat(pen, trial.cat, center)
    } else if added.cat is not none {
      draw_bubble(pen, center, 0.18)
    } else if owner is none {
      for cat in added.crossed.list() { draw_bubble(pen, center + place_in_square(cat), 0.22) }
      for cat in added.crossed.list() { draw_crossed_cat(pen, cat, center + place_in_square(cat)) }
    }
  }
}

// The supposed cat has a question mark for a face.
pub fn draw_supposed_cat(pen: Pen, cat: Cat, center: Point) {
  coat = coat_of(cat)
  draw_bubble(pen, center, 0.32)
  placed(pen, center, scale: 0.014, () => draw_blank_head(pen, coat))
  write(pen, "?", center + point(0.0, 0.025), 0.3, coat.ink)
}

fn draw_bubble(pen: Pen, center: Point, radius: F64) {
  placed(pen, center, scale: radius / 32.0, () => {
    puffs = List.filled_by(9, index => heading(tau * F64(index) / 9.0) * 22.0)
    bubble = puffs.map(at => oval(at.x, at.y, 10.0, 10.0)) + [oval(0.0, 0.0, 22.0, 22.0)]
    for part in bubble { stroke(pen, part, ink, 1.12 / radius) }
    for part in bubble { fill(pen, part, thought) }
  })
}
