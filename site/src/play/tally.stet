// How a painting stands against the table.
import ../rules/box { Side }
import ../rules/cats { Cat }
import ../rules/contact {
  Border, Clue, between, contact, contact_counts_edges, edges_along, edges_between,
}
import ../rules/puzzle { Puzzle }
import ../rules/riddle { Riddle }

// One cell of the table. `wanted` is none if the entry is hidden.
pub data Entry { made: Size, wanted: Size? }

pub type Standing = hidden | owing(Int) | met | over(Int)

pub fn entry_for(riddle: Riddle, painting: [Cat?], border: Border) -> Entry {
  require painting.size == riddle.box.size

  Entry { made: contact(riddle.box, painting, border), wanted: riddle.length_of(border) }
}

// The cell in one cat's row and another's column counts their edges, and shows their entry alone.
pub proof fn cell_for_cats(riddle: Riddle, painting: [Cat?], row: Cat, column: Cat) {
  require painting.size == riddle.box.size and row != column

  spec cell = entry_for(riddle, painting, between(row, column))
  claim cell.made == edges_between(riddle.box, painting, row, column)
  claim every length: Size {
    (cell.wanted == length)
      == (riddle.clues.has(Clue { border: :between(row, column), length })
        or riddle.clues.has(Clue { border: :between(column, row), length }))
  }

  contact_counts_edges(riddle.box, painting, :between(row, column))
}

// So does the cell in a cat's row and a side's column.
pub proof fn cell_for_side(riddle: Riddle, painting: [Cat?], row: Cat, column: Side) {
  require painting.size == riddle.box.size

  spec cell = entry_for(riddle, painting, :along(row, column))
  claim cell.made == edges_along(riddle.box, painting, row, column)
  claim every length: Size {
    (cell.wanted == length) == riddle.clues.has(Clue { border: :along(row, column), length })
  }

  contact_counts_edges(riddle.box, painting, :along(row, column))
}

// Whether no cell in a cat's row is owing or over.
pub spec fn is_row_settled(riddle: Riddle, painting: [Cat?], cat: Cat) -> Bool {
  (every other: Cat {
    other == cat or entry_for(riddle, painting, between(cat, other)).is_settled()
  }) and every side: Side { entry_for(riddle, painting, :along(cat, side)).is_settled() }
}

// Whether some cell in a cat's row is over.
pub spec fn is_row_over(riddle: Riddle, painting: [Cat?], cat: Cat) -> Bool {
  (any other: Cat {
    other != cat and entry_for(riddle, painting, between(cat, other)).is_over()
  }) or any side: Side { entry_for(riddle, painting, :along(cat, side)).is_over() }
}

spec fn Entry.is_settled(self) -> Bool { @wanted is none or @wanted == @made }
spec fn Entry.is_over(self) -> Bool { @wanted is some(wanted) and @made > wanted }

// Nobody loses to an entry that they weren't shown, or wins while the table has a complaint.
pub proof fn table_tells_all(riddle: Riddle, painting: [Cat?]) {
  require painting.size == riddle.box.size and every owner in painting { owner is not none }
  require every cat: Cat { riddle.is_one_region(painting, cat) }
  claim riddle.is_solution(painting) == every cat: Cat { is_row_settled(riddle, painting, cat) }
}

pub fn Entry.standing(self) -> Standing {
  claim never panics
  claim match result {
    :hidden => @wanted is none
    :owing(edges) => edges > 0 and @wanted == @made + edges
    :met => @wanted == @made
    :over(edges) => edges > 0 and @wanted == @made - edges
  }

  wanted = @wanted else return :hidden
  if @made < wanted { return :owing(wanted - @made) }
  if @made > wanted { :over(@made - wanted) } else { :met }
}

// A player whose paint is all right so far is never told that a border is too long.
pub proof fn right_paint_is_never_over(puzzle: Puzzle, painting: [Cat?], border: Border) {
  require painting.size == puzzle.answer.size
  require every square, owner in painting { owner is none or owner == puzzle.answer[square] }
  claim entry_for(puzzle.riddle, painting, border).standing() is not :over(_)
}
