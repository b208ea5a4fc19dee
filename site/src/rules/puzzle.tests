import ./cats { all_but, only }
import ./contact { Clue, between }
import ./deduction { apply }
import ./sketches { painting_of, riddle_of }

// Only the square at the top right, number 2, is in doubt. It's beside Soot and Cocoa.
const sample = riddle_of("MSs / TEC")
const soot_on_top = Clue { border: :along(:soot, :top), length: 2 }

const soot_needs_it = Deduction {
  square: 2,
  ruled_out: all_but(:soot),
  conflict: :too_little(soot_on_top),
}

fn holds(deduction: Deduction) -> Bool {
  var notes = first_notes(sample)
  is_applied = apply(sample, edit notes, deduction)
  expect is_applied == (notes != first_notes(sample))
  is_applied
}

test "deductions that assign every square make a puzzle" {
  expect Puzzle.deduced(sample, [soot_needs_it])?.answer == painting_of("MSs / TEC")
}

test "there's no puzzle while a square is in doubt" { expect Puzzle.deduced(sample, []) is none }

test "a deduction can't use an entry that's hidden" {
  expect Puzzle.deduced(sample.with_clues([]), [soot_needs_it]) is none
}

test "a cat is ruled out of a square that it can't reach, or where it would touch too much" {
  expect holds(Deduction { square: 2, ruled_out: only(:tofu), conflict: :cut_off(:tofu, 2) })
  expect not holds(Deduction { square: 2, ruled_out: only(:cocoa), conflict: :cut_off(:cocoa, 2) })

  refusal = Clue { border: between(:mango, :cocoa), length: 0 }
  expect holds(Deduction { square: 2, ruled_out: only(:mango), conflict: :too_much(refusal) })
  expect not holds(Deduction {
    square: 2,
    ruled_out: only(:soot),
    conflict: :too_much(soot_on_top),
  })
}

test "a false consequence spoils the argument" {
  nonsense = Deduction { square: 0, ruled_out: only(:mango), conflict: :deserted(1) }
  expect not holds(Deduction {
    square: 2,
    ruled_out: only(:soot),
    consequences: [nonsense],
    conflict: :deserted(0),
  })
}
