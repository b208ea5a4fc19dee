import ../rules/cats { only }

type Place = Int where 0 <= it < 4

// Soot is painted over a cross, and Earl is crossed out of the next two squares.
const earlier: List<Mark> = [
  Mark { cat: :soot, crossed: only(:tofu) },
  Mark { crossed: only(:earl) },
  Mark { crossed: only(:earl) },
  Mark {},
]

fn supposing_mango() -> Work {
  var work = Work(earlier)
  work.suppose(1, :mango)
  work
}

fn ended(take work: Work, ending: Ending) -> Work {
  work.end_trial(ending)
  work
}

test "no edits change the supposed square or an earlier mark, or what an ending gives" (
  edits: List<(Place, Edit)>,
) {
  var work = supposing_mango(), outside = Work(earlier)
  for (square, change) in edits {
    work.mark(square, change)
    outside.mark(square, change)
  }

  expect work.marks[..2] == [earlier[0], Mark { cat: :mango, crossed: only(:earl) }]
  expect work.marks[2] == Mark { ..outside.marks[2], crossed: outside.marks[2].crossed.plus(:earl) }
  expect work.marks[3] == outside.marks[3]

  expect ended(work, :keep) == Work(work.marks) and ended(work, :take_back) == Work(earlier)
  expect ended(work, :rule_out)
    == Work([earlier[0], Mark { crossed: only(:earl).plus(:mango) }, earlier[2], earlier[3]])
}

test "marks that a trial couldn't have led to are refused" {
  work = supposing_mango()
  trial = work.trial else panic("it has none")
  expect Work.in_trial(work.marks, trial) == work

  (square, mark) = each(
    (0, Mark { crossed: only(:tofu) }),
    (1, Mark { cat: :soot, crossed: only(:earl) }),
    (2, Mark {}),
  )

  var marks = copy work.marks
  marks[square] = mark
  expect Work.in_trial(marks, trial) is none and Work.in_trial(work.marks[..3], trial) is none
  expect Work.in_trial(work.marks, Trial { ..trial, square: 4 }) is none
}
