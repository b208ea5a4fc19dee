import ../play/mood { mood_of }
import ../rules/sketches { painting_of, riddle_of }

const answer = "sEeM / Seem / sTtm / Cctm"

type Place = Int where 0 <= it < 16

// A cat's mood can change while its own squares don't, as when a square beside it is cleared.
test "just the finished cats have fur, whichever squares have changed" (
  changes: List<(Place, Cat?)>,
  is_still: Bool,
) {
  riddle = riddle_of(answer)
  var painting = painting_of(answer)
  var stage = Stage(riddle, painting)
  for (square, owner) in changes.filter(((square, _)) => riddle.face_at(square) is none) {
    for next in [owner, painting_of(answer)[square]] {
      painting[square] = next
      stage.advance(riddle, painting, 1.0, is_still)
      expect stage.figures.map(figure => figure.furriness())
        == Cat.all.map(cat => if mood_of(riddle, painting, cat) == :finished { 1.0 } else { 0.0 })
    }
  }
}
