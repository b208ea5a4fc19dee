// Whether the marks on screen can all be right. This is given the riddle and never its answer, so
// it can't give anything away.
import ../rules/contact { Clue, all_borders }
import ../rules/notes { Conflict, has_conflict }
import ../rules/riddle { Riddle }
import ./marks { Mark, notes_from }

// The solver has a search like this, but its order decides the puzzles, so it can't be shared.
pub fn first_dead_end(riddle: Riddle, marks: [Mark]) -> Conflict? {
  require marks.size == riddle.box.size

  notes = notes_from(riddle, marks)
  if notes.find_where(cats => cats.is_empty()) is some(square) { return :deserted(square) }

  // The borders are in the table's reading order.
  for border in all_borders() {
    too_much = Conflict.too_much(Clue { border, length: riddle.length_of(border) else continue })
    if has_conflict(riddle, notes, too_much) { return too_much }
  }

  for border in all_borders() {
    too_little =
      Conflict.too_little(Clue { border, length: riddle.length_of(border) else continue })
    if has_conflict(riddle, notes, too_little) { return too_little }
  }

  for square, cats in notes {
    cut_off = Conflict.cut_off(cats.single() else continue, square)
    if has_conflict(riddle, notes, cut_off) { return cut_off }
  }

  none
}
