// A hint is the next thing that a careful player would do, and why.
import ../play/marks { Mark, notes_from, painting_from }
import ../rules/box { Square }
import ../rules/cats { Cat, every_cat, only }
import ../rules/contact { Border }
import ../rules/deduction { Deduction, apply_all }
import ../rules/notes { allows }
import ../rules/puzzle { Puzzle }
import ./plan { next_step }

pub type Reason =
  | wrong_paint(Cat)
  | wrong_cross(Cat)
  // All the other cats have been crossed out.
  | last_cat(Cat)
  | deduced(List<Deduction>)

// `marks` is how the whole box would be if the player took the hint.
pub data Hint { reason: Reason, marks: List<Mark> }

// Mistakes come first, since nothing that's deduced from one can be trusted. This is none once the
// box is solved.
pub fn hint_for(puzzle: Puzzle, marks: [Mark]) -> Hint? {
  require marks.size == puzzle.riddle.box.size

  // A player is told of a mistake exactly when there is one, and told the truth about it.
  claim if is_right(puzzle, marks) {
    result?.reason is not some(:wrong_paint(_) | :wrong_cross(_))
  } else {
    result is some(hint) and any square in 0..marks.size { corrects(puzzle, marks, square, hint) }
  }

  // Whatever the player has done, no hint spoils a square that's right, or lifts its paint.
  claim if result is some(hint) {
    hint.marks.size == marks.size and every square, mark in marks {
      if fits(puzzle, square, mark) {
        fits(puzzle, square, hint.marks[square])
          and (mark.cat is none or hint.marks[square].cat == mark.cat)
      }
    }
  }

  // The cat that's said to be the last one for a square is painted there, and is the answer's.
  claim if result is some(hint) and hint.reason is :last_cat(cat) {
    any square, mark in marks {
      mark.cat is none
        and mark.options().is_only(cat)
        and puzzle.answer[square] == cat
        and hint.marks == marks.with_item_at(square, Mark { ..mark, cat })
    }
  }

  if first_correction(puzzle, marks) is some(correction) { return correction }

  notes = notes_from(puzzle.riddle, marks)
  for square, owner in painting_from(puzzle.riddle, marks) {
    if owner is none and notes[square].single() is some(cat) {
      return Hint {
        reason: :last_cat(cat),
        marks: with_mark(marks, square, Mark { ..marks[square], cat }),
      }
    }
  }

  step = next_step(puzzle.riddle, notes)
  if step.is_empty() { return none }
  Hint { reason: :deduced(step), marks: marks_after(puzzle, marks, step) }
}

// Whether a mark has neither the wrong cat painted, nor the right one crossed out. One that's under
// a face doesn't count.
spec fn fits(puzzle: Puzzle, square: Int, mark: Mark) -> Bool {
  0 <= square < puzzle.answer.size
    and puzzle.answer[square] is some(right)
    and (puzzle.riddle.face_at(square) is not none or match mark.cat {
      some(cat) => cat == right
      none => not mark.crossed.has(right)
    })
}

spec fn is_right(puzzle: Puzzle, marks: [Mark]) -> Bool {
  marks.size == puzzle.answer.size and every square, mark in marks { fits(puzzle, square, mark) }
}

// Whether a hint names a square's mistake, takes that back, and changes nothing else.
spec fn corrects(puzzle: Puzzle, marks: [Mark], square: Int, hint: Hint) -> Bool {
  mark = marks.get(square) else return false
  not fits(puzzle, square, mark) and match hint.reason {
    :wrong_paint(cat) =>
      mark.cat == cat and hint.marks == marks.with_item_at(square, Mark { ..mark, cat: none })
    :wrong_cross(cat) => mark.cat is none
      and puzzle.answer[square] == cat
      and hint.marks
        == marks.with_item_at(square, Mark { crossed: mark.crossed.without(only(cat)) })
    else => false
  }
}

// The hint's one deduction, if that tries a cat to see what would follow.
pub fn Hint.what_if(self) -> Deduction? {
  if @reason is :deduced([one]) and not one.consequences.is_empty() { one } else { none }
}

// Whether a hint rests on an entry of the table. A what-if can rest on several.
pub fn Hint.cites(self, border: Border) -> Bool {
  :deduced([first, ..]) = @reason else return false
  first.conflict.border() == border or first.consequences.any(it => it.conflict.border() == border)
}

fn first_correction(puzzle: Puzzle, marks: [Mark]) -> Hint? {
  require marks.size == puzzle.riddle.box.size
  claim (result is none) == is_right(puzzle, marks)
  claim if result is some(hint) {
    any square in 0..marks.size { corrects(puzzle, marks, square, hint) }
  }

  for square, mark in marks {
    right = puzzle.answer[square] else continue
    if puzzle.riddle.face_at(square) is not none or mark.options().has(right) { continue }

    return match mark.cat {
      some(cat) => Hint {
        reason: :wrong_paint(cat),
        marks: with_mark(marks, square, mark.edited(:lift)),
      }
      none => Hint {
        reason: :wrong_cross(right),
        marks: with_mark(marks, square, mark.edited(:uncross(right))),
      }
    }
  }

  none
}

fn with_mark(marks: [Mark], square: Square, mark: Mark) -> List<Mark> {
  var changed: List<Mark> = copy marks
  changed[square] = mark
  changed
}

// Crosses out what some deductions rule out, and paints each square that they leave one cat for.
fn marks_after(puzzle: Puzzle, marks: [Mark], deductions: [Deduction]) -> List<Mark> {
  require marks.size == puzzle.riddle.box.size

  // Taking a deduction never leads a player who was right astray.
  claim if is_right(puzzle, marks) { is_right(puzzle, result) }
  claim if is_right(puzzle, marks) {
    every square, mark in marks { mark.cat is none or result[square].cat == mark.cat }
  }

  before = notes_from(puzzle.riddle, marks)
  prove if is_right(puzzle, marks) { allows(before, puzzle.answer) }
  var after = copy before
  if not apply_all(puzzle.riddle, edit after, deductions) { panic("a hint's argument is wrong") }

  List.filled_by(marks.size, square => {
    if after[square] == before[square] { return marks[square] }
    match after[square].single() {
      some(cat) => Mark { ..marks[square], cat }
      none => Mark { crossed: every_cat.without(after[square]) }
    }
  })
}
