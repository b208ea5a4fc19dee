// Whether the marks on screen can all be right. This is given the riddle and never its answer, so
// it can't give anything away.
import ../rules/cats { Cat }
import ../rules/contact { Border, Clue, all_borders }
import ../rules/notes { Conflict, has_conflict, solutions_have_no_conflict }
import ../rules/riddle { Riddle }
import ./marks { Mark, notes_from, painting_from }

// The solver has a search like this, but its order decides the puzzles, so it can't be shared.
pub fn first_dead_end(riddle: Riddle, marks: [Mark]) -> Conflict? {
  require marks.size == riddle.box.size

  // What it reports is so, and nothing that's so comes before it.
  claim if result is some(found) { has_conflict(riddle, notes_from(riddle, marks), found) }
  claim every other: Conflict {
    if has_conflict(riddle, notes_from(riddle, marks), other) {
      result is some(found) and rank(found) <= rank(other)
    }
  }

  notes = notes_from(riddle, marks)
  if notes.find_where(cats => cats.is_empty()) is some(square) { return :deserted(square) }

  borders = all_borders()
  for at, border in borders {
    invariant every clue in riddle.clues {
      if borders[..at].has(clue.border) { not has_conflict(riddle, notes, :too_much(clue)) }
    }

    proof borders_are_in_reading_order(at)
    too_much = Conflict.too_much(Clue { border, length: riddle.length_of(border) else continue })
    if has_conflict(riddle, notes, too_much) { return too_much }
  }

  for at, border in borders {
    invariant every clue in riddle.clues {
      if borders[..at].has(clue.border) { not has_conflict(riddle, notes, :too_little(clue)) }
    }

    proof borders_are_in_reading_order(at)
    too_little =
      Conflict.too_little(Clue { border, length: riddle.length_of(border) else continue })
    if has_conflict(riddle, notes, too_little) { return too_little }
  }

  for square, cats in notes {
    cut_off = Conflict.cut_off(cats.single() else continue, square)
    if has_conflict(riddle, notes, cut_off) { return cut_off }
  }

  none
}

// Which of the four kinds a dead end is, and then its place in the box or the table.
spec fn rank(conflict: Conflict) -> Int {
  match conflict {
    :deserted(square) => 100 + square
    :too_much(clue) => 200 + clue.border.first_cell()
    :too_little(clue) => 300 + clue.border.first_cell()
    :cut_off(_, square) => 400 + square
  }
}

proof fn borders_are_in_reading_order(at: Int) {
  require 0 <= at < all_borders().size
  claim every other: Border {
    if other.has_cell() and other.first_cell() < all_borders()[at].first_cell() {
      all_borders()[..at].has(other)
    }
  }
}

// Paint and crosses that agree with any solution of what's on screen are never called a dead end.
pub proof fn right_marks_are_no_dead_end(riddle: Riddle, marks: [Mark], solution: [Cat?]) {
  require marks.size == riddle.box.size and riddle.is_solution(solution)
  require every square, mark in marks {
    solution[square] is some(right) and (mark.cat == right or mark.is_open_to(right))
  }

  claim first_dead_end(riddle, marks) is none

  if first_dead_end(riddle, marks) is some(found) {
    solutions_have_no_conflict(riddle, notes_from(riddle, marks), solution, found)
  }
}

// What can't be seen, which is a cross under paint or a mark under a face, makes no difference.
pub proof fn dead_ends_go_by_the_screen(riddle: Riddle, marks: [Mark], others: [Mark]) {
  require marks.size == riddle.box.size and others.size == marks.size
  require painting_from(riddle, marks) == painting_from(riddle, others)
  require every square, owner in painting_from(riddle, marks) {
    owner is not none or marks[square].crossed == others[square].crossed
  }

  claim first_dead_end(riddle, marks) == first_dead_end(riddle, others)
}
