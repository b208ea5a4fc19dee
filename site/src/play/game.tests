import ../rules/cats { only }
import ../rules/sketches { riddle_of, sketch_of }
import ../setter/setter { deduce }

const answer = "sEeM / Seem / sTtm / Cctm"
const untouched = ".E.M / S... / .T.. / C..."

fn new_game() -> Game {
  Game(deduce(riddle_of(answer), :glances) else panic("it has no answer"))
}

fn shown(game: Game) -> Text { sketch_of(game.puzzle.riddle, game.painting()) }

fn sweep(edit game: Game, squares: [Square], tool: Tool = :paint) {
  game.press(squares[0], tool)
  for square in squares { game.drag_to(square) }
  game.release()
}

test "a tap gives a square to the chosen cat, and a second tap lifts it" {
  var game = new_game()
  sweep(edit game, [5])
  expect shown(game) == ".E.M / Sm.. / .T.. / C..."
  game.choose(:earl)
  sweep(edit game, [5])
  expect shown(game) == ".E.M / Se.. / .T.. / C..."
  sweep(edit game, [5])
  expect shown(game) == untouched
}

test "a tap on a face chooses its cat, and is no step to undo" {
  var game = new_game()
  sweep(edit game, [9])
  expect game.chosen == :tofu and shown(game) == untouched and not game.can_undo()
}

test "a drag spreads the cat that it starts on, over other cats but not their faces" {
  var game = new_game()
  sweep(edit game, [4, 5])
  sweep(edit game, [3, 7])
  sweep(edit game, [5, 7, 3])
  expect shown(game) == ".E.M / Ssss / .T.. / C..." and game.chosen == :soot
}

test "a fast diagonal drag leaves no gaps" {
  var game = new_game()
  sweep(edit game, [3, 13])
  expect shown(game) == ".E.M / S.mm / .Tm. / Cm.."
}

test "crosses go on bare squares, come off the same way, and last under paint" {
  var game = new_game()
  sweep(edit game, [6])
  game.choose(:soot)
  sweep(edit game, [5, 7], tool: :cross)
  expect game.work.marks[5..8].map(mark => mark.crossed) == [only(:soot), 0, only(:soot)]
  sweep(edit game, [7], tool: :cross)
  sweep(edit game, [5])
  sweep(edit game, [5])
  expect game.work.marks[5..8].map(mark => mark.crossed) == [only(:soot), 0, 0]
  sweep(edit game, [5, 7], tool: :erase)
  expect game.is_blank()
}

test "a stroke is one step, and an undo in the middle of one only takes that back" {
  var game = new_game()
  sweep(edit game, [3, 15])
  game.press(4, :paint)
  game.drag_to(6)
  game.undo()
  game.drag_to(2)
  game.release()
  expect shown(game) == ".E.M / S..m / .T.m / C..m"
  game.undo()
  expect shown(game) == untouched and not game.can_undo()
  game.redo()
  game.start_over()
  game.undo()
  expect shown(game) == ".E.M / S..m / .T.m / C..m"
}

test "the stroke that solves the box stops there, and no other can spoil it" {
  var game = new_game()
  for squares in [[3, 15, 15], [4, 0, 8], [1, 2, 2], [1, 5, 6], [9, 10, 14]] {
    sweep(edit game, squares.map(square => Square(square)))
  }

  expect not game.is_solved()
  sweep(edit game, [12, 15])
  sweep(edit game, [5], tool: :erase)
  expect game.is_solved() and shown(game) == answer
}

type Place = Int where 0 <= it < 16
type Move = press(Place, Tool) | drag(Place) | release | cancel | undo | redo | choose(Cat) | clear

fn make(edit game: Game, move: Move) {
  match move {
    :press(square, tool) => game.press(square, tool)
    :drag(square) => game.drag_to(square)
    :release => game.release()
    :cancel => game.cancel()
    :undo => game.undo()
    :redo => game.redo()
    :choose(cat) => game.choose(cat)
    :clear => game.start_over()
  }
}

test "after any moves, undoing them all leaves the box as it began" (moves: List<Move>) {
  var game = new_game()
  for move in moves {
    make(edit game, move)
    for cat in Cat.all { expect game.painting()[game.puzzle.riddle.face(cat)] == cat }
  }

  game.release()
  while game.can_undo() { game.undo() }
  expect game.is_blank()
}

// The model is every version of the work that a finished move has left, and a place among them.
test "Undo and Redo go through the finished moves one at a time" (moves: List<Move>) {
  var game = new_game()
  var versions: List<Work> = [game.work], at = 0, is_held = false
  for move in moves {
    // A press ends the stroke before it, which is a step of its own.
    steps: List<Move> = if move is :press(_, _) { [:release, move] } else { [move] }
    for step in steps {
      make(edit game, step)
      if step == :undo and not is_held { at = max(at - 1, 0) }
      if step == :redo { at = min(at + 1, versions.size - 1) }

      is_held = not game.is_solved() and match step {
        :press(_, _) => true
        :drag(_) | :choose(_) => is_held
        else => false
      }

      if not is_held and step is not (:undo | :redo | :cancel) and game.work != versions[at] {
        versions.truncate(at + 1)
        versions.push(game.work)
        at += 1
      }

      expect game.kept_work() == versions[at] and (is_held or game.work == versions[at])
      expect (game.can_undo(), game.can_redo()) == (at > 0, at < versions.size - 1)
    }
  }
}

test "a tap that solves the box is kept, however its stroke ends" {
  var game = new_game()
  game.replace_marks(game.puzzle.answer.map(cat => Mark { cat }))
  game.replace_marks(game.work.marks[..15] + [Mark {}])
  game.press(15, :paint)
  make(
    edit game,
    each(Move.release, :cancel, :drag(14), :press(15, :paint), :press(0, :erase), :redo),
  )
  expect shown(game) == answer and game.kept_work() == game.work
  game.undo()
  expect shown(game) == "sEeM / Seem / sTtm / Cct."
}

test "a press in the middle of a stroke ends that stroke, as a step of its own" {
  var game = new_game()
  game.press(5, :paint)
  game.press(6, :paint)
  game.release()
  game.undo()
  expect shown(game) == ".E.M / Sm.. / .T.. / C..."
}
