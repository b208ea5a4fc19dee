// What's kept in the browser between visits.
import json { Json }
import ../rules/puzzle { Puzzle }
import ../setter/levels { Label, Level }
import ./marks { Mark, blank_marks }

pub data SavedGame is Json { label: Label, marks: List<Mark> }

// `games` has the unfinished ones, with the most recently played last.
pub data Progress is Json {
  latest: Label = Label { level: :tissues, number: 1 },
  solved: List<Label> = [],
  games: List<SavedGame> = [],
}

// A solved box needs no marks saved, since it can only be filled in one way.
pub fn Progress.record(edit self, label: Label, marks: [Mark], is_solved: Bool) {
  // Playing one box never loses the work in another, or the credit for any.
  claim every game in old @games { game.label == label or @games.has(game) }
  claim every other: Label {
    @solved.has(other) == (old @solved.has(other) or (is_solved and other == label))
  }

  @games.retain(game => game.label != label)
  if not is_solved {
    @games.push(SavedGame { label, marks })
  } else if not @solved.has(label) {
    @solved.push(label)
  }
}

// The marks that a box had when it was left.
pub fn Progress.marks_for(self, label: Label, puzzle: Puzzle) -> List<Mark> {
  if @games.first_where(game => game.label == label) is some(game) { return game.marks }
  if @solved.has(label) { return puzzle.answer.map(cat => Mark { cat }) }
  blank_marks(puzzle.riddle)
}

pub fn Progress.solved_count(self, level: Level) -> Int {
  @solved.count(label => label.level == level)
}

// Where to pick a level up: its latest unsolved game, or else its first box that isn't solved.
pub fn Progress.resume(self, level: Level) -> Label {
  for game in reverse @games {
    if game.label.level == level and not @solved.has(game.label) { return game.label }
  }

  @first_unsolved(Label { level, number: 1 })
}

// The first box from this one on that isn't solved.
pub fn Progress.first_unsolved(self, from: Label) -> Label {
  var label = from
  while @solved.has(label) { label = label.moved(1) else break }
  label
}
