// How much a cat touches another cat or the cardboard, in whole cell edges.
import ./box { Box, Seam, Side, Square, share_an_edge }
import ./cats { Cat }

part proofs/contact

// Something that the table can give a length for.
pub type Border = between(Cat, Cat) | along(Cat, Side)

// An entry of the table.
pub data Clue { border: Border, length: Size }

// Whether the table has a cell for a border. No cat borders itself, and the table only looks for a
// pair of cats in the order that `between` gives.
pub spec fn Border.has_cell(self) -> Bool {
  if self is :between(a, b) { Int(a) < Int(b) } else { true }
}

// Where a border first comes in the table, whose rows have a cell for each cat and then each side.
pub spec fn Border.first_cell(self) -> Int {
  match self {
    :between(a, b) => 9 * min(Int(a), Int(b)) + max(Int(a), Int(b))
    :along(cat, side) => 9 * Int(cat) + 5 + Int(side)
  }
}

// Every border once: ten between two cats, and twenty between a cat and a side.
pub fn all_borders() -> List<Border> {
  claim every border: Border { result.has(border) == border.has_cell() }
  claim result.all_distinct(border => border)
  claim every later in 0..result.size {
    every earlier in 0..later { result[earlier].first_cell() < result[later].first_cell() }
  }

  var borders = List<Border>()
  for cat in Cat.all {
    for other in Cat.all {
      if Int(cat) < Int(other) { borders.push(:between(cat, other)) }
    }

    for side in Side.all { borders.push(:along(cat, side)) }
  }

  borders
}

// The border between two cats, which is the same whichever is named first.
pub fn between(a: Cat, b: Cat) -> Border {
  claim result == :between(a, b) or result == :between(b, a)
  claim result.has_cell() == (a != b)

  if Int(a) < Int(b) { :between(a, b) } else { :between(b, a) }
}

pub fn Border.involves(self, cat: Cat) -> Bool {
  match self {
    :between(a, b) => cat == a or cat == b
    :along(a, _) => cat == a
  }
}

// Whether the two squares at a seam hold these two cats, either way round.
pub fn are_pair(first: Cat?, second: Cat?, a: Cat, b: Cat) -> Bool {
  (first == a and second == b) or (first == b and second == a)
}

// The length of a border in a painting. Bare squares add nothing to it.
pub fn contact(box: Box, painting: [Cat?], border: Border) -> Int {
  require painting.size == box.size

  match border {
    :between(a, b) =>
      box.seams.count(seam => are_pair(painting[seam.first], painting[seam.second], a, b))
    :along(cat, side) => box.rim(side).count(square => painting[square] == cat)
  }
}

// For each of one cat's squares, how many of the other's share an edge with it, all added up.
pub spec fn edges_between(box: Box, painting: [Cat?], a: Cat, b: Cat) -> Int {
  squares = range_list(0, painting.size)
  squares.sum(mine => squares.count(theirs => {
    painting[mine] == a and painting[theirs] == b and box.are_beside(mine, theirs)
  }))
}

// How many of a cat's squares are against a side.
pub spec fn edges_along(box: Box, painting: [Cat?], cat: Cat, side: Side) -> Int {
  range_list(0, painting.size)
    .count(square => painting[square] == cat and box.is_along(square, side))
}

// Contact is the brief's count of whole cell edges, which owes nothing to a box's seams or rims.
pub proof fn contact_counts_edges(box: Box, painting: [Cat?], border: Border) {
  require painting.size == box.size
  claim match border {
    :between(a, b) => a == b or contact(box, painting, border) == edges_between(box, painting, a, b)
    :along(cat, side) => contact(box, painting, border) == edges_along(box, painting, cat, side)
  }

  match border {
    :between(a, b) => if a != b { seams_count_edges(box, painting, a, b) }
    :along(cat, side) => rim_counts_edges(box, painting, cat, side)
  }
}

// A zero is never met by two cats that touch, and never broken by two that don't.
pub proof fn zero_means_apart(box: Box, painting: [Cat?], a: Cat, b: Cat) {
  require painting.size == box.size
  claim (contact(box, painting, between(a, b)) == 0) == every mine in 0..box.size {
    every theirs in 0..box.size {
      not (painting[mine] == a and painting[theirs] == b and share_an_edge(box.width, mine, theirs))
    }
  }
}
