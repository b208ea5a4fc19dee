// What a hint says of each square that it marks. The picture and the words for a screen reader are
// both made from this list, so neither can have a square or a cat that the other lacks.
import ../play/marks { Mark, notes_from }
import ../rules/box { Square }
import ../rules/cats { Cat, CatSet }
import ../rules/deduction { Deduction }
import ../rules/riddle { Riddle }
import ./hint { Hint }

pub type Verdict =
  | goes_to(Cat)
  | ruled_out(CatSet)
  | wrong_paint(Cat)
  | wrong_cross(Cat)
  // These two are a what-if's.
  | supposed(Cat)
  | would_be_ruled_out(CatSet)

pub data Remark { square: Square, verdict: Verdict }

// `marks` are the player's, before the hint. The squares are in reading order, except that a
// supposed one comes first.
pub fn remarks_of(hint: Hint, riddle: Riddle, marks: [Mark]) -> List<Remark> {
  if hint.what_if() is some(what_if) { return suppose(what_if, notes_from(riddle, marks)) }

  var remarks = List<Remark>()
  for square, after in hint.marks {
    if after == marks[square] { continue }
    remarks.push(Remark {
      square,
      verdict: match (hint.reason, after.cat) {
        (:wrong_paint(cat), _) => :wrong_paint(cat)
        (:wrong_cross(cat), _) => :wrong_cross(cat)
        (_, some(cat)) => :goes_to(cat)
        (_, none) => :ruled_out(after.crossed.without(marks[square].crossed))
      },
    })
  }

  remarks
}

fn suppose(what_if: Deduction, notes: [CatSet]) -> List<Remark> {
  cat = what_if.ruled_out.single() else panic("a what-if tries one cat")
  var left: List<CatSet> = copy notes
  for it in what_if.consequences { left[it.square] = left[it.square].without(it.ruled_out) }

  var remarks: List<Remark> = [Remark { square: what_if.square, verdict: :supposed(cat) }]
  for square, cats in notes {
    lost = cats.without(left[square])
    if not lost.is_empty() {
      remarks.push(Remark { square, verdict: :would_be_ruled_out(lost) })
    }
  }

  remarks
}
