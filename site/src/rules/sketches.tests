// Helpers for tests, which write a painting as rows of initials, such as "Mm. / Sst". A capital
// marks a face, and a dot is a bare square.
import ./box { Box, Side, Square }
import ./cats { Cat, Painting }
import ./contact { Border, Clue, all_borders, contact }
import ./riddle { Riddle }

fn letters(sketch: Str) -> List<u8> { sketch.bytes.filter(letter => letter is not (' ' | '/')) }

pub fn painting_of(sketch: Str) -> Painting {
  letters(sketch.lower_ascii()).map(letter => Cat.all.first_where(cat => cat.name[0] == letter))
}

pub fn box_of(sketch: Str) -> Box {
  height = sketch.split('/').list().size
  Box(letters(sketch).size / height, height)
}

// The riddle whose table gives every border of a sketch.
pub fn riddle_of(sketch: Str) -> Riddle {
  (box, painting) = (box_of(sketch), painting_of(sketch))
  var faces: [Square; 5] = [0; 5]
  for cat in Cat.all {
    faces[Int(cat)] = letters(sketch).find(cat.label[0]) else panic("{cat.label} has no face")
  }

  clues = all_borders().map(border => Clue { border, length: contact(box, painting, border) })
  Riddle(box, faces, clues)
}

pub fn sketch_of(riddle: Riddle, painting: [Cat?]) -> Text {
  var sketch = ""
  for square, owner in painting {
    if square > 0 and riddle.box.column(square) == 0 { sketch.add(" / ") }
    name = if riddle.face_at(square) is none { owner?.name } else { owner?.label }
    sketch.add((name else ".")[..1])
  }

  sketch
}

// The entries that are shown, with a row for each cat, and columns for the cats and then the sides.
// This looks them up by itself, so that it can check how the page does.
pub fn table_of(riddle: Riddle) -> List<Text> {
  Cat.all.map(cat => {
    cats = Cat.all.map(other => {
      if other == cat { return "-" }
      cell_of(riddle, [:between(cat, other), :between(other, cat)])
    })

    (cats + Side.all.map(side => cell_of(riddle, [:along(cat, side)]))).join(" ")
  })
}

fn cell_of(riddle: Riddle, spellings: [Border]) -> Text {
  clues = riddle.clues.filter(clue => spellings.has(clue.border))
  if clues.is_empty() { "?" } else { clues.map(clue => "{clue.length}").join(",") }
}
