// The player's notes on the floor of the box.
import browser
import ../play/game { Game }
import ../rules/cats { Cat }
import ./coats { Coat, coat_of }
import ./pen { Pen, fill, ink, placed, stroke }
import ./point { Point, center_of, point }

// Each cat has its own place in a square, like the pips on a die.
pub fn place_in_square(cat: Cat) -> Point {
  match cat {
    :mango => point(-0.27, -0.26)
    :soot => point(0.27, -0.26)
    :tofu => point(0.0, 0.0)
    :earl => point(-0.27, 0.27)
    :cocoa => point(0.27, 0.27)
  }
}

pub fn draw_crosses(pen: Pen, game: Game) {
  box = game.puzzle.riddle.box
  for square, owner in game.painting() {
    if owner is not none { continue }
    for cat in game.work.marks[square].crossed.list() {
      draw_crossed_cat(pen, cat, center_of(box, square) + place_in_square(cat))
    }
  }
}

// A little head that has been struck through.
pub fn draw_crossed_cat(pen: Pen, cat: Cat, center: Point) {
  coat = coat_of(cat)
  placed(pen, center, scale: 0.01, () => {
    draw_blank_head(pen, coat)
    stroke(pen, Path2D("M-5 -3l10 10M5 -3l-10 10"), coat.ink, 3.0)
  })
}

// A head with no face, about 28 units wide.
pub fn draw_blank_head(pen: Pen, coat: Coat) {
  head = Path2D("M-12 -13l7 5h10l7 -5q3 8 2 15q-2 10 -14 10t-14 -10q-1 -7 2 -15Z")
  stroke(pen, head, ink, 2.5)
  fill(pen, head, coat.fur)
}
