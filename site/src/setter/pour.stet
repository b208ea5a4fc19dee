// Pours five cats into a box at random, and lets them fidget.
import random { Rng }
import ../rules/box { Box, Square }
import ../rules/cats { Cat, Painting }
import ../rules/contact { Clue, all_borders, contact }
import ../rules/riddle { Riddle }

// A full box, and its riddle with every entry of the table shown.
pub data Pouring { painting: Painting, riddle: Riddle }

fn Pouring.new(box: Box, take painting: Painting, faces: [Square; 5]) -> Pouring {
  clues = all_borders().map(border => Clue { border, length: contact(box, painting, border) })
  Pouring { painting, riddle: Riddle(box, faces, clues) }
}

pub fn pour(box: Box, edit rng: Rng) -> Pouring {
  loop {
    painting = fill(box, edit rng)
    if not has_room_for_all(box, painting) { continue }

    var faces: [Square; 5] = [0; 5]
    for cat in Cat.all {
      body = box.squares_where(square => painting[square] == cat)
      faces[Int(cat)] = body[rng.below(body.size)]
    }

    return Pouring(box, painting, faces)
  }
}

// Changes one square. Either its cat's face moves there, or a cat beside it takes it over. This is
// none if that would break a cat in two, squash it or cover its face.
pub fn Pouring.fidget(self, square: Square, edit rng: Rng) -> Pouring? {
  box = @riddle.box
  var painting = copy @painting, faces = @riddle.faces
  if rng.chance(0.3) {
    faces[Int(try painting[square])] = square
  } else {
    painting[square] = @painting[try rng.choice(box.neighbors[square])]
    if painting == @painting or not has_room_for_all(box, painting) { return none }
  }

  moved = Pouring(box, painting, faces)
  if moved.riddle.is_solved_by(moved.painting) { moved } else { none }
}

fn every_square(box: Box) -> List<Square> { box.squares_where(_ => true) }

// Whether each cat has at least half of a fair share.
fn has_room_for_all(box: Box, painting: [Cat?]) -> Bool {
  least = box.size.ceil_div(2 * Cat.all.size)
  Cat.all.all(cat => painting.count(owner => owner == cat) >= least)
}

fn fill(box: Box, edit rng: Rng) -> Painting {
  var painting: Painting = List.filled(box.size, none)
  for index, start in rng.sample(every_square(box), Cat.all.size) {
    painting[start] = Cat.all[index]
  }

  while painting.any(owner => owner is none) {
    for cat in Cat.all {
      appeals = every_square(box).map(square => appeal(box, painting, cat, square))
      if rng.weighted(appeals) is some(square) { painting[square] = cat }
    }
  }

  painting
}

// How much a cat would like to spread to a square. It prefers to stretch out, since a cat with
// limbs makes a better riddle than a round one.
fn appeal(box: Box, painting: [Cat?], cat: Cat, square: Square) -> F64 {
  if painting[square] is not none { return 0.0 }

  match box.neighbors[square].count(neighbor => painting[neighbor] == cat) {
    0 => 0.0
    1 => 3.0
    else => 1.0
  }
}
