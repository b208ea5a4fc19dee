// How each cat feels about a painting, which decides its face and its fur.
import ../rules/cats { Cat }
import ../rules/contact { Border, contact }
import ../rules/puzzle { Puzzle }
import ../rules/riddle { Riddle }
import ./tally { is_row_over, is_row_settled }

pub type Mood = restless | annoyed | finished

// A cat is annoyed while one of its borders is too long. It's finished once it's in one piece, owes
// nothing and has no bare square beside it. That goes by what the player can see, so it gives
// nothing away, and a finished cat may yet have to move.
pub fn mood_of(riddle: Riddle, painting: [Cat?], cat: Cat) -> Mood {
  require painting.size == riddle.box.size
  claim never panics
  claim terminates
  claim if riddle.is_solution(painting) { result == :finished }
  claim (result == :annoyed) == is_row_over(riddle, painting, cat)
  claim (result == :finished)
    == (riddle.is_one_region(painting, cat)
      and is_row_settled(riddle, painting, cat)
      and not is_beside_bare(riddle, painting, cat))

  clues = riddle.clues.filter(clue => clue.border.involves(cat))
  if clues.any(clue => contact(riddle.box, painting, clue.border) > clue.length) { return :annoyed }

  is_finished = riddle.is_in_one_piece(painting, cat)
    and clues.all(clue => riddle.is_met(painting, clue))
    and not has_room(riddle, painting, cat)
  if is_finished { :finished } else { :restless }
}

spec fn is_beside_bare(riddle: Riddle, painting: [Cat?], cat: Cat) -> Bool {
  any mine, owner in painting {
    owner == cat
      and any bare, other in painting { other is none and riddle.box.are_beside(mine, bare) }
  }
}

fn has_room(riddle: Riddle, painting: [Cat?], cat: Cat) -> Bool {
  require painting.size == riddle.box.size
  claim result == is_beside_bare(riddle, painting, cat)

  riddle.box.seams.any(seam => {
    (first, second) = (painting[seam.first], painting[seam.second])
    (first == cat and second is none) or (second == cat and first is none)
  })
}

// No cat is annoyed with a player whose paint is all right so far.
pub proof fn right_paint_upsets_nobody(puzzle: Puzzle, painting: [Cat?], cat: Cat) {
  require painting.size == puzzle.answer.size
  require every square, owner in painting { owner is none or owner == puzzle.answer[square] }
  claim mood_of(puzzle.riddle, painting, cat) != :annoyed
}

// Two riddles that show the same face and the same row for a cat give it the same mood, however
// their other entries and their answers differ.
pub proof fn fur_gives_nothing_away(one: Riddle, other: Riddle, painting: [Cat?], cat: Cat) {
  require painting.size == one.box.size and identical(one.box, other.box)
  require one.face(cat) == other.face(cat)
  require every border: Border {
    if border.involves(cat) { one.length_of(border) == other.length_of(border) }
  }

  claim mood_of(one, painting, cat) == mood_of(other, painting, cat)
}
