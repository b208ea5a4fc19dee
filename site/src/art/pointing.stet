// Shows a hint in the box.
import browser
import math { tau }
import ../hints/hint { Hint }
import ../hints/remarks { remarks_of }
import ../play/game { Game }
import ../rules/cats { Cat }
import ./coats { coat_of }
import ./face { Pose, draw_head }
import ./pen { Pen, fill, highlight, ink, oval, placed, stroke, write }
import ./pencil { draw_blank_head, draw_crossed_cat, place_in_square }
import ./point { Point, center_of, heading, point }

const thought = "#d9f0ff"

pub fn draw_hint(pen: Pen, game: Game, hint: Hint) {
  riddle = game.puzzle.riddle
  for remark in remarks_of(hint, riddle, game.work.marks) {
    center = center_of(riddle.box, remark.square)

    // A what-if's words speak of one marked square, which is the supposed one.
    if remark.verdict is not :would_be_ruled_out(_) { draw_frame(pen, center, highlight) }
    match remark.verdict {
      :goes_to(cat) => placed(pen, center, scale: 0.55, () => draw_head(pen, coat_of(cat), Pose {}))
      :ruled_out(cats) | :would_be_ruled_out(cats) => {
        for cat in cats.list() { draw_ringed_cross(pen, cat, center) }
      }
      :supposed(cat) => draw_supposed_cat(pen, cat, center)
      :wrong_paint(_) | :wrong_cross(_) => {}
    }
  }
}

// A cat that's only supposed is in a thought bubble, with a question mark for a face.
fn draw_supposed_cat(pen: Pen, cat: Cat, center: Point) {
  coat = coat_of(cat)
  placed(pen, center, scale: 0.01, () => {
    puffs = List.filled_by(9, index => heading(tau * F64(index) / 9.0) * 22.0)
    bubble = puffs.map(at => oval(at.x, at.y, 10.0, 10.0)) + [oval(0.0, 0.0, 22.0, 22.0)]
    for part in bubble { stroke(pen, part, ink, 3.5) }
    for part in bubble { fill(pen, part, thought) }
  })

  placed(pen, center, scale: 0.014, () => draw_blank_head(pen, coat))
  write(pen, "?", center + point(0.0, 0.025), 0.3, coat.ink)
}

fn draw_ringed_cross(pen: Pen, cat: Cat, center: Point) {
  place = center + place_in_square(cat)
  fill(pen, oval(place.x, place.y, 0.19, 0.19), highlight)
  draw_crossed_cat(pen, cat, place)
}

pub fn draw_frame(pen: Pen, center: Point, color: Str) {
  frame = Path2D()
  frame.round_rect(center.x - 0.47, center.y - 0.47, 0.94, 0.94, 0.12)
  stroke(pen, frame, ink, 0.085)
  stroke(pen, frame, color, 0.05)
}
