// What the player is given, and what it takes to solve it.
import ./box { Box, Square }
import ./cats { Cat, Painting }
import ./contact { Border, Clue, contact }
import ./reach { flood, is_reachable }

// A box, the square of each cat's face, and the entries of the table that are shown.
pub type Riddle {
  pub readonly box: Box,
  pub readonly faces: [Square; 5],
  pub readonly clues: List<Clue>,
} where faces.all(face => face < box.size)
  claim fit_the_table(@clues)

// Whether a border has one entry at most, and each entry has a cell to be shown in.
pub spec fn fit_the_table(clues: [Clue]) -> Bool {
  clues.all_distinct(clue => clue.border) and every clue in clues { clue.border.has_cell() }
}

pub fn Riddle.new(take box: Box, faces: [Square; 5], take clues: List<Clue>) -> Riddle {
  require faces.all(face => face < box.size)
  proved require fit_the_table(clues)

  Riddle { box, faces, clues }
}

// The same box and faces, with other entries shown.
pub fn Riddle.with_clues(self, take clues: List<Clue>) -> Riddle {
  proved require fit_the_table(clues)

  Riddle { ..self, clues }
}

pub fn Riddle.face(self, cat: Cat) -> Square { @faces[Int(cat)] }

// The cat whose face is on a square, if any.
pub fn Riddle.face_at(self, square: Square) -> Cat? {
  Cat.all.first_where(cat => @face(cat) == square)
}

// The length that the table gives for a border, or none if that entry is hidden.
pub fn Riddle.length_of(self, border: Border) -> Int? {
  claim every clue in @clues {
    if clue.border == border { result == clue.length }
  }

  claim (result is none) == every clue in @clues { clue.border != border }

  @clues.first_where(clue => clue.border == border)?.length
}

// The brief's rules. Every square has a cat, every cat is one connected region that contains its
// face, and every entry that's shown is the length of its border.
pub spec fn Riddle.is_solution(self, painting: [Cat?]) -> Bool {
  painting.size == @box.size
    and (every owner in painting { owner is not none })
    and (every cat: Cat { @is_one_region(painting, cat) })
    and (every clue in @clues { contact(@box, painting, clue.border) == clue.length })
}

pub spec fn Riddle.is_one_region(self, painting: [Cat?], cat: Cat) -> Bool {
  painting[@face(cat)] == cat and every square, owner in painting {
    if owner == cat {
      is_reachable(@box, painting.map(other => other == cat), @face(cat), square)
    }
  }
}

// For each square, whether it's this cat's and joined to its face.
pub fn Riddle.body(self, painting: [Cat?], cat: Cat) -> List<Bool> {
  require painting.size == @box.size

  flood(@box, painting.map(owner => owner == cat), @face(cat))
}

pub fn Riddle.is_in_one_piece(self, painting: [Cat?], cat: Cat) -> Bool {
  require painting.size == @box.size
  claim result == @is_one_region(painting, cat)

  body = @body(painting, cat)
  painting[@face(cat)] == cat and every at in 0..@box.size { painting[at] != cat or body[at] }
}

pub fn Riddle.is_met(self, painting: [Cat?], clue: Clue) -> Bool {
  require painting.size == @box.size

  contact(@box, painting, clue.border) == clue.length
}

pub fn Riddle.is_solved_by(self, painting: [Cat?]) -> Bool {
  claim result == @is_solution(painting)

  painting.size == @box.size
    and painting.all(owner => owner is not none)
    and Cat.all.all(cat => @is_in_one_piece(painting, cat))
    and @clues.all(clue => @is_met(painting, clue))
}

// The box as the player first sees it, with only the faces.
pub fn Riddle.faces_only(self) -> Painting { List.filled_by(@box.size, square => @face_at(square)) }
