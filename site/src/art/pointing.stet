// Shows a hint or a dead end in the box.
import browser
import ../hints/hint { Hint }
import ../hints/remarks { remarks_of }
import ../play/game { Game }
import ../rules/cats { Cat }
import ./bubbles { draw_supposed_cat }
import ./coats { coat_of }
import ./face { Pose, draw_head }
import ./pen { Pen, fill, highlight, ink, oval, placed, stroke }
import ./pencil { draw_crossed_cat, place_in_square }
import ./point { Point, center_of }

pub fn draw_hint(pen: Pen, game: Game, hint: Hint) {
  riddle = game.puzzle.riddle
  for remark in remarks_of(hint, riddle, game.work.marks) {
    center = center_of(riddle.box, remark.square)

    // A what-if's words speak of one marked square, which is the supposed one.
    if remark.verdict is not :would_be_ruled_out(_) { draw_frame(pen, center, highlight) }
    match remark.verdict {
      :goes_to(cat) => placed(pen, center, scale: 0.55, () => draw_head(pen, coat_of(cat), Pose {}))
      :ruled_out(cats) | :would_be_ruled_out(cats) => {
        for cat in cats.list() { draw_ringed_cross(pen, cat, center) }
      }
      :supposed(cat) => draw_supposed_cat(pen, cat, center)
      :wrong_paint(_) | :wrong_cross(_) => {}
    }
  }
}

fn draw_ringed_cross(pen: Pen, cat: Cat, center: Point) {
  place = center + place_in_square(cat)
  fill(pen, oval(place.x, place.y, 0.19, 0.19), highlight)
  draw_crossed_cat(pen, cat, place)
}

// This is mostly outside the square, so that it hides no cross, and the cursor doesn't hide it.
pub fn draw_dead_end(pen: Pen, center: Point) {
  frame = Path2D()
  frame.round_rect(center.x - 0.52, center.y - 0.52, 1.04, 1.04, 0.16)
  stroke(pen, frame, "#fff3df", 0.17)
  stroke(pen, frame, "#d62f22", 0.125)
}

pub fn draw_frame(pen: Pen, center: Point, color: Str) {
  frame = Path2D()
  frame.round_rect(center.x - 0.47, center.y - 0.47, 0.94, 0.94, 0.12)
  stroke(pen, frame, ink, 0.085)
  stroke(pen, frame, color, 0.05)
}
