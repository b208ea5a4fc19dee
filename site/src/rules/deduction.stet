// The check that every deduction has to pass. The solver only proposes them, so a mistake there
// can't rule out a cat that belongs.
import ./box { Square }
import ./cats { Cat, CatSet }
import ./notes { Conflict, Notes, allows, has_conflict, solutions_have_no_conflict }
import ./riddle { Riddle }

// "This square isn't any of these cats. For if it were, these consequences would follow, and then
// there would be this conflict."
pub data Deduction {
  square: Square,
  ruled_out: CatSet,
  consequences: List<Deduction> = [],
  conflict: Conflict,
}

// Takes the cats out of the notes if the argument holds, and returns whether it did.
pub fn apply(riddle: Riddle, edit notes: Notes, deduction: Deduction) -> Bool {
  require notes.size == riddle.box.size
  claim notes.size == riddle.box.size

  claim every at in 0..notes.size { notes[at].without((old notes)[at]).is_empty() }

  // No deduction loses a solution.
  claim every painting: List<Cat?> {
    if riddle.is_solution(painting) and allows(old notes, painting) { allows(notes, painting) }
  }

  square = deduction.square
  if square >= notes.size { return false }

  var supposed = copy notes
  supposed[square] = notes[square].within(deduction.ruled_out)
  if not supposed[square].is_empty() {
    if not apply_all(riddle, edit supposed, deduction.consequences) { return false }
    if not has_conflict(riddle, supposed, deduction.conflict) { return false }
    prove every painting: List<Cat?> {
      if riddle.is_solution(painting) and allows(supposed, painting) { false }
    } by {
      solutions_have_no_conflict(riddle, supposed, painting, deduction.conflict)
    }
  }

  notes[square] = notes[square].without(deduction.ruled_out)
  true
}

// Applies deductions in order, and returns false at the first whose argument doesn't hold.
pub fn apply_all(riddle: Riddle, edit notes: Notes, deductions: [Deduction]) -> Bool {
  require notes.size == riddle.box.size
  claim notes.size == riddle.box.size
  claim every at in 0..notes.size { notes[at].without((old notes)[at]).is_empty() }
  claim every painting: List<Cat?> {
    if riddle.is_solution(painting) and allows(old notes, painting) { allows(notes, painting) }
  }

  for deduction in deductions {
    if not apply(riddle, edit notes, deduction) { return false }
  }

  true
}
