// A riddle that's fit to be set. The page only ever shows one of these.
import ./cats { Cat, Painting }
import ./deduction { Deduction, apply_all }
import ./notes { first_notes }
import ./riddle { Riddle }

pub type Puzzle { pub readonly riddle: Riddle, pub readonly answer: Painting }
  // Nobody is given a box that can't be filled.
  claim @riddle.is_solution(@answer)
  // Nobody has to guess between two answers.
  claim every painting: List<Cat?> {
    if @riddle.is_solution(painting) { painting == @answer }
  }

// This is the only way to make a Puzzle. It's none unless the deductions hold, and assign every
// square.
pub fn Puzzle.deduced(riddle: Riddle, deductions: [Deduction]) -> Puzzle? {
  claim if result is some(puzzle) { puzzle.riddle == riddle }

  var notes = first_notes(riddle)
  if not apply_all(riddle, edit notes, deductions) { return none }

  answer = notes.map(cats => cats.single())
  if riddle.is_solved_by(answer) { Puzzle { riddle, answer } } else { none }
}
