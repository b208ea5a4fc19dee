// A cat's shape, and how far along its animations are.
import ../play/mood { Mood, mood_of }
import ../rules/box { Box, Square }
import ../rules/cats { Cat }
import ../rules/riddle { Riddle }
import ./outline { boundaries, inward, points_along, rounded }
import ./point { Point, center_of }

const fluffing_seconds = 0.8
const jiggling_seconds = 0.5

// One boundary in two states, point for point, so that it can ease from one to the other.
data Contour { poured: List<Point>, plump: List<Point> }

pub data Figure {
  cat: Cat,
  mood: Mood,
  head: Point,
  // The squares that are joined to the face.
  squares: List<Square>,
  // The first of these is the outer one, and any others go round holes.
  contours: List<Contour>,
  // The outlines of paint that isn't joined to the face.
  strays: List<List<Point>>,
  // This goes from 0 for a puddle of paint to 1 for a furry animal.
  fluff: F64 = 0.0,
  // This is 1 just after the shape has changed, and dies away.
  jiggle: F64 = 0.0,
}

pub fn Figure.new(riddle: Riddle, painting: [Cat?], cat: Cat) -> Figure {
  box = riddle.box
  body = riddle.body(painting, cat)
  is_stray = List.filled_by(box.size, square => painting[square] == cat and not body[square])
  Figure {
    cat,
    mood: mood_of(riddle, painting, cat),
    head: center_of(box, riddle.face(cat)),
    squares: box.squares_where(square => body[square]),
    contours: curves_round(box, body)
      .map(curve => Contour { poured: rounded(curve, 2), plump: rounded(curve, 17) }),
    strays: curves_round(box, is_stray).map(curve => shrunk(rounded(curve, 3), _ => 0.1)),
  }
}

// Takes a new painting's shape, and keeps the animations going.
pub fn Figure.reshape(edit self, riddle: Riddle, painting: [Cat?]) {
  next = Figure(riddle, painting, @cat)
  self = Figure {
    ..next,
    fluff: @fluff,
    jiggle: if next.squares == @squares { @jiggle } else { 1.0 },
  }
}

pub fn Figure.advance(edit self, seconds: F64) {
  rate = if @mood == :finished { 1.0 } else { -4.0 }
  @fluff = (@fluff + rate * seconds / fluffing_seconds).clamp(0.0, 1.0)
  @jiggle = max(0.0, @jiggle - seconds / jiggling_seconds)
}

// The fluff, eased so that it starts and stops gently.
pub fn Figure.furriness(self) -> F64 { @fluff * @fluff * (3.0 - 2.0 * @fluff) }

// From -1 for a breath out to 1 for a breath in. Each cat has its own pace.
pub fn Figure.breath(self, time: F64) -> F64 {
  number = F64(Int(@cat))
  (time * (1.5 + 0.13 * number) + 2.4 * number).sin() * @furriness()
}

// The body's boundaries at a moment.
pub fn Figure.outlines(self, time: F64) -> List<List<Point>> {
  (furriness, breath) = (@furriness(), @breath(time))
  gap = 0.04 + 0.02 * furriness - 0.026 * breath
  @contours.map(contour => {
    curve = List.filled_by(
      contour.poured.size,
      i => contour.poured[i].toward(contour.plump[i], furriness),
    )
    shrunk(curve, place => gap + 0.035 * @jiggle * ((place.x + place.y) * 4.0 - time * 18.0).sin())
  })
}

fn curves_round(box: Box, is_inside: [Bool]) -> List<List<Point>> {
  boundaries(box, is_inside).map(boundary => points_along(box, boundary))
}

fn shrunk(curve: [Point], depth_at: fn(Point) -> F64) -> List<Point> {
  List.filled_by(curve.size, i => curve[i] + inward(curve, i) * depth_at(curve[i]))
}

// The point of the outer boundary that's farthest from the head.
pub fn Figure.rump(self) -> Int {
  curve = @contours[0].plump
  List.filled_by(curve.size, i => i).max_by(i => (curve[i] - @head).length()) else 0
}
