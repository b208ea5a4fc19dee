// Shows a hint in the box.
import browser
import ../hints/hint { Hint }
import ../play/game { Game }
import ../play/marks { notes_from }
import ../rules/cats { Cat }
import ../rules/deduction { Deduction }
import ./coats { coat_of }
import ./face { Pose, draw_head }
import ./pen { Pen, fill, highlight, ink, oval, placed, stroke }
import ./pencil { draw_crossed_cat, place_in_square }
import ./point { Point, center_of }

pub fn draw_hint(pen: Pen, game: Game, hint: Hint) {
  box = game.puzzle.riddle.box
  if hint.reason is :deduced([one]) and not one.consequences.is_empty() {
    draw_frame(pen, center_of(box, one.square), highlight)
    draw_consequences(pen, game, one)
    return
  }

  for square, mark in hint.marks {
    before = game.marks[square]
    if mark == before { continue }

    center = center_of(box, square)
    draw_frame(pen, center, highlight)
    if mark.cat is some(cat) {
      placed(pen, center, scale: 0.55, () => draw_head(pen, coat_of(cat), Pose {}))
    } else {
      for cat in mark.crossed.without(before.crossed).list() { draw_ringed_cross(pen, cat, center) }
    }
  }
}

// The crosses that would follow from a what-if.
fn draw_consequences(pen: Pen, game: Game, what_if: Deduction) {
  riddle = game.puzzle.riddle
  notes = notes_from(riddle, game.marks)
  for it in what_if.consequences {
    for cat in it.ruled_out.within(notes[it.square]).list() {
      draw_ringed_cross(pen, cat, center_of(riddle.box, it.square))
    }
  }
}

fn draw_ringed_cross(pen: Pen, cat: Cat, center: Point) {
  place = center + place_in_square(cat)
  fill(pen, oval(place.x, place.y, 0.19, 0.19), highlight)
  draw_crossed_cat(pen, cat, place)
}

pub fn draw_frame(pen: Pen, center: Point, color: Str) {
  frame = Path2D()
  frame.round_rect(center.x - 0.47, center.y - 0.47, 0.94, 0.94, 0.12)
  stroke(pen, frame, ink, 0.085)
  stroke(pen, frame, color, 0.05)
}
