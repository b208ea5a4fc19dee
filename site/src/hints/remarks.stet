// What a hint says of each square that it marks. The picture and the words for a screen reader are
// both made from this list, so neither can have a square or a cat that the other lacks.
import ../play/marks { Mark, notes_from }
import ../rules/box { Square }
import ../rules/cats { Cat, CatSet }
import ../rules/deduction { Deduction }
import ../rules/puzzle { Puzzle }
import ../rules/riddle { Riddle }
import ./hint { Hint, hint_for }

pub type Verdict =
  | goes_to(Cat)
  | ruled_out(CatSet)
  | wrong_paint(Cat)
  | wrong_cross(Cat)
  // These two are a what-if's.
  | supposed(Cat)
  | would_be_ruled_out(CatSet)

pub data Remark { square: Square, verdict: Verdict }

// `marks` are the player's, before the hint. The squares are in reading order, except that a
// supposed one comes first.
pub fn remarks_of(hint: Hint, riddle: Riddle, marks: [Mark]) -> List<Remark> {
  require marks.size == riddle.box.size and hint.marks.size == marks.size

  // Outside a what-if, it speaks of just the squares that taking the hint would change.
  claim if hint.what_if() is none {
    every remark in result { is_of_a_change(remark, hint, marks) }
  }

  claim if hint.what_if() is none {
    every square, after in hint.marks {
      after == marks[square] or any remark in result { remark.square == square }
    }
  }

  if hint.what_if() is some(what_if) { return suppose(what_if, notes_from(riddle, marks)) }

  var remarks = List<Remark>()
  for square, after in hint.marks {
    if after == marks[square] { continue }
    remarks.push(Remark {
      square,
      verdict: match (hint.reason, after.cat) {
        (:wrong_paint(cat), _) => :wrong_paint(cat)
        (:wrong_cross(cat), _) => :wrong_cross(cat)
        (_, some(cat)) => :goes_to(cat)
        (_, none) => :ruled_out(after.crossed.without(marks[square].crossed))
      },
    })
  }

  remarks
}

spec fn is_of_a_change(remark: Remark, hint: Hint, marks: [Mark]) -> Bool {
  (some(before), some(after)) =
    (marks.get(remark.square), hint.marks.get(remark.square)) else return false
  before != after and match remark.verdict {
    :goes_to(cat) => after.cat == cat and hint.reason is :last_cat(_) | :deduced(_)
    :ruled_out(cats) => after.cat is none
      and hint.reason is :last_cat(_) | :deduced(_)
      and cats == after.crossed.without(before.crossed)
    :wrong_paint(cat) => hint.reason == :wrong_paint(cat)
    :wrong_cross(cat) => hint.reason == :wrong_cross(cat)
    :supposed(_) | :would_be_ruled_out(_) => false
  }
}

// Outside a what-if, whatever a hint says of a square that has no face is so in the answer.
pub proof fn remarks_are_true(puzzle: Puzzle, marks: [Mark], hint: Hint, remark: Remark) {
  require marks.size == puzzle.riddle.box.size and hint_for(puzzle, marks) == hint
  require hint.what_if() is none and remarks_of(hint, puzzle.riddle, marks).has(remark)
  require puzzle.riddle.face_at(remark.square) is none
  claim puzzle.answer.get(remark.square) is some(some(right)) and match remark.verdict {
    :goes_to(cat) | :wrong_cross(cat) => cat == right
    :wrong_paint(cat) => cat != right
    :ruled_out(cats) => not cats.has(right)
    :supposed(_) | :would_be_ruled_out(_) => false
  }
}

fn suppose(what_if: Deduction, notes: [CatSet]) -> List<Remark> {
  cat = what_if.ruled_out.single() else panic("a what-if tries one cat")
  var left: List<CatSet> = copy notes
  for it in what_if.consequences { left[it.square] = left[it.square].without(it.ruled_out) }

  var remarks: List<Remark> = [Remark { square: what_if.square, verdict: :supposed(cat) }]
  for square, cats in notes {
    lost = cats.without(left[square])
    if not lost.is_empty() {
      remarks.push(Remark { square, verdict: :would_be_ruled_out(lost) })
    }
  }

  remarks
}
