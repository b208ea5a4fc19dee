// Helpers for tests, which write a painting as rows of initials, such as "Mm. / Sst". A capital
// marks a face, and a dot is a bare square.
import ./box { Box, Square }
import ./cats { Cat, Painting }
import ./contact { Clue, all_borders, contact }
import ./riddle { Riddle }

fn letters(sketch: Str) -> List<u8> { sketch.bytes.filter(letter => letter is not (' ' | '/')) }

pub fn painting_of(sketch: Str) -> Painting {
  letters(sketch.lower_ascii()).map(letter => Cat.all.first_where(cat => cat.name[0] == letter))
}

pub fn box_of(sketch: Str) -> Box {
  height = sketch.split('/').list().size
  Box(letters(sketch).size / height, height)
}

// The riddle whose table gives every border of a sketch.
pub fn riddle_of(sketch: Str) -> Riddle {
  (box, painting) = (box_of(sketch), painting_of(sketch))
  var faces: [Square; 5] = [0; 5]
  for cat in Cat.all {
    faces[Int(cat)] = letters(sketch).find(cat.label[0]) else panic("{cat.label} has no face")
  }

  clues = all_borders().map(border => Clue { border, length: contact(box, painting, border) })
  Riddle { box, faces, clues }
}

pub fn sketch_of(riddle: Riddle, painting: [Cat?]) -> Text {
  var sketch = ""
  for square, owner in painting {
    if square > 0 and riddle.box.column(square) == 0 { sketch.add(" / ") }
    name = if riddle.face_at(square) is none { owner?.name } else { owner?.label }
    sketch.add((name else ".")[..1])
  }

  sketch
}
