import random
import ../rules/box { Box }
import ../rules/deduction { apply_all }
import ../rules/notes { has_conflict }
import ../rules/sketches { painting_of, riddle_of }
import ./glance { Glance }
import ./pour { pour }

fn answer_of(riddle: Riddle, effort: Effort) -> List<Cat?> {
  solve(riddle, effort).notes.map(cats => cats.single())
}

test "glances are enough for a small box" {
  sketch = "esSs / estc / ETtC / emmM"
  expect answer_of(riddle_of(sketch), :glances) == painting_of(sketch)
}

test "with no table, it assigns no square that two cats can reach" {
  riddle = riddle_of("mmMSs / mmmTs / mmmEC").with_clues([])
  expect answer_of(riddle, :what_ifs) == painting_of("..ms. / ...t. / ...ec")
}

test "a cat takes the only way to a square that's known to be its own" {
  riddle = riddle_of("Mmm / STm / ECm")
  var notes = first_notes(riddle)
  notes[8] = only(:mango)
  expect Glance.bottleneck(:mango).deductions(riddle, notes).map(it => it.square) == [1, 2, 5]
}

test "the check accepts every deduction, and none rules out the cats as poured" (seed: u32) {
  var rng = random.new(seed)
  pouring = pour(Box(rng.between(4, 5), 4), edit rng)
  riddle = pouring.riddle.with_clues(rng.sample(pouring.riddle.clues, 15 + rng.below(16)))
  working = solve(riddle, :what_ifs)

  var notes = first_notes(riddle)
  expect apply_all(riddle, edit notes, working.deductions) and notes == working.notes
  for square, owner in pouring.painting { expect owner is some(cat) and notes[square].has(cat) }
}

test "a glance at an entry finds every cat that would break it at once" (seed: u32) {
  var rng = random.new(seed)
  pouring = pour(Box(4, 4), edit rng)
  riddle = pouring.riddle
  notes =
    pouring.painting.map(owner => CatSet(rng.below(32) * rng.below(2)).plus(owner else :mango))

  for clue in riddle.clues {
    var found = copy notes
    _ = note_down(edit found, Glance.entry(clue).deductions(riddle, notes))
    for square, cats in notes {
      for cat in cats.list() {
        var supposed = copy notes
        supposed[square] = only(cat)
        breaks = has_conflict(riddle, supposed, :too_much(clue))
          or has_conflict(riddle, supposed, :too_little(clue))
        expect found[square].has(cat) == not breaks
      }
    }
  }
}
