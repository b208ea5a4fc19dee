// How much a cat touches another cat or the cardboard, in whole cell edges.
import ./box { Box, Side }
import ./cats { Cat }

// Something that the table can give a length for.
pub type Border = between(Cat, Cat) | along(Cat, Side)

// An entry of the table.
pub data Clue { border: Border, length: Int }

// Every border once: ten between two cats, and twenty between a cat and a side.
pub fn all_borders() -> List<Border> {
  var borders = List<Border>()
  for cat in Cat.all {
    for other in Cat.all {
      if Int(cat) < Int(other) { borders.push(:between(cat, other)) }
    }

    for side in Side.all { borders.push(:along(cat, side)) }
  }

  borders
}

// The border between two cats, which is the same whichever is named first.
pub fn between(a: Cat, b: Cat) -> Border {
  if Int(a) < Int(b) { :between(a, b) } else { :between(b, a) }
}

pub fn Border.involves(self, cat: Cat) -> Bool {
  match self {
    :between(a, b) => cat == a or cat == b
    :along(a, _) => cat == a
  }
}

// Whether the two squares at a seam hold these two cats, either way round.
pub fn are_pair(first: Cat?, second: Cat?, a: Cat, b: Cat) -> Bool {
  (first == a and second == b) or (first == b and second == a)
}

// The length of a border in a painting. Bare squares add nothing to it.
pub fn contact(box: Box, painting: [Cat?], border: Border) -> Int {
  require painting.size == box.size

  match border {
    :between(a, b) =>
      box.seams.count(seam => are_pair(painting[seam.first], painting[seam.second], a, b))
    :along(cat, side) => box.rim(side).count(square => painting[square] == cat)
  }
}
