// The marks in a box, and the trial that some of them may belong to.
import ../rules/box { Square }
import ../rules/cats { Cat }
import ./marks { Edit, Mark }

// A cat that's supposed in a square, and the marks from before that.
pub data Trial { square: Square, cat: Cat, before: List<Mark> }

pub table Ending | label: Str {
  keep           | "Keep it"
  take_back      | "Take it back"
  rule_out       | "It can't be"
}

pub type Work { pub readonly marks: List<Mark>, pub readonly trial: Trial? = none }
  claim if @trial is some(trial) { trial.could_lead_to(@marks) }

// Whether some marks have the supposed cat, in a square that was open to it, and still have all the
// earlier paint and crosses.
fn Trial.could_lead_to(self, marks: [Mark]) -> Bool {
  marks.size == @before.size
    and @square < marks.size
    and @before[@square].is_open_to(@cat)
    and marks[@square] == Mark { ..@before[@square], cat: @cat }
    and every at in 0..marks.size {
      if @before[at].cat is none {
        @before[at].crossed.without(marks[at].crossed).is_empty()
      } else {
        marks[at] == @before[at]
      }
    }
}

pub fn Work.new(take marks: List<Mark>) -> Work { Work { marks } }

// This is none unless the trial could have led to the marks.
pub fn Work.in_trial(take marks: List<Mark>, take trial: Trial) -> Work? {
  if trial.could_lead_to(marks) { Work { marks, trial } } else { none }
}

// The marks that belong to no trial.
pub fn Work.sure_marks(self) -> List<Mark> { @trial?.before else @marks }

// The paint and the crosses in a square that belong to the trial.
pub fn Work.added_by_trial(self, square: Square) -> Mark {
  trial = @trial else return Mark {}
  (mark, earlier) = (@marks[square], trial.before[square])
  if earlier.cat is none {
    Mark { ..mark, crossed: mark.crossed.without(earlier.crossed) }
  } else {
    Mark {}
  }
}

pub fn Work.suppose(edit self, square: Square, cat: Cat) {
  require @trial is none and square < @marks.size and @marks[square].is_open_to(cat)
  claim @trial == Trial { square, cat, before: old @marks }
  claim @marks == (old @marks).with_item_at(square, Mark { ..(old @marks)[square], cat })

  @trial = Trial { square, cat, before: @marks }
  @marks[square].cat = cat
}

// In a trial, this leaves the supposed square and all the earlier marks as they are.
pub fn Work.mark(edit self, square: Square, change: Edit) {
  require square < @marks.size
  claim @trial == old @trial
  claim @marks == (old @marks).with_item_at(square, @marks[square])

  // Apart from that, an edit does what it would outside a trial.
  spec usual = (old @marks)[square].edited(change)
  claim match @trial {
    none => @marks[square] == usual
    some(it) => square == it.square
      or it.before[square].cat is not none
      or @marks[square]
        == Mark { ..usual, crossed: usual.crossed.along_with(it.before[square].crossed) }
  }

  var mark = @marks[square].edited(change)
  if @trial is some(trial) {
    earlier = trial.before[square]
    if square == trial.square or earlier.cat is not none { return }
    mark.crossed = mark.crossed.along_with(earlier.crossed)
  }

  @marks[square] = mark
}

pub fn Work.end_trial(edit self, ending: Ending) {
  claim @trial is none
  claim @marks == match (old @trial, ending) {
    (none, _) | (_, :keep) => old @marks
    (some(it), :take_back) => it.before
    (some(it), :rule_out) =>
      it.before.with_item_at(it.square, Mark { crossed: it.before[it.square].crossed.plus(it.cat) })
  }

  trial = @trial.take() else return
  if ending != :keep { @marks = trial.before }
  if ending == :rule_out { @mark(trial.square, :cross(trial.cat)) }
}
