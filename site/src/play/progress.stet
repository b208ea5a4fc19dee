// What's kept in the browser between visits.
import json { Json }
import ../rules/puzzle { Puzzle }
import ../setter/levels { Label, Level }
import ./game { Game }
import ./marks { Mark }

pub data SavedGame is Json { label: Label, marks: List<Mark> }

// `games` has the unfinished ones, with the most recently played last.
pub data Progress is Json {
  latest: Label = Label { level: :tissues, number: 1 },
  solved: List<Label> = [],
  games: List<SavedGame> = [],
}

// A solved box needs no marks saved, since it can only be filled in one way.
pub fn Progress.record(edit self, label: Label, game: Game) {
  // The box opens again as it was left, apart from a stroke that's still under way.
  claim if game.is_solved() {
    @game_for(label, game.puzzle).is_solved()
  } else {
    @game_for(label, game.puzzle).marks == game.kept_marks()
  }

  // Playing one box never loses the work in another, or the credit for any.
  claim every saved in old @games { saved.label == label or @games.has(saved) }
  claim every other: Label { other == label or @marks_of(other) == old @marks_of(other) }
  claim every other: Label {
    @solved.has(other) == (old @solved.has(other) or (game.is_solved() and other == label))
  }

  @games.retain(saved => saved.label != label)
  if not game.is_solved() {
    @games.push(SavedGame { label, marks: game.kept_marks() })
  } else if not @solved.has(label) {
    @solved.push(label)
  }
}

fn Progress.marks_of(self, label: Label) -> List<Mark>? {
  @games.first_where(saved => saved.label == label)?.marks
}

// A box as it was left.
pub fn Progress.game_for(self, label: Label, take puzzle: Puzzle) -> Game {
  // No box is given another's paint, or its answer before it's been solved.
  claim if not @solved.has(label) and every saved in @games { saved.label != label } {
    result.is_blank()
  }

  if @marks_of(label) is some(marks) { return Game(puzzle, marks) }
  if @solved.has(label) { return Game(puzzle, puzzle.answer.map(cat => Mark { cat })) }
  Game(puzzle)
}

pub fn Progress.solved_count(self, level: Level) -> Int {
  @solved.count(label => label.level == level)
}

// Where to pick a level up: its latest unsolved game, or else its first box that isn't solved.
pub fn Progress.resume(self, level: Level) -> Label {
  for game in reverse @games {
    if game.label.level == level and not @solved.has(game.label) { return game.label }
  }

  @first_unsolved(Label { level, number: 1 })
}

// The first box from this one on that isn't solved.
pub fn Progress.first_unsolved(self, from: Label) -> Label {
  var label = from
  while @solved.has(label) { label = label.moved(1) else break }
  label
}
