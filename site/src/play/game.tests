import ../rules/cats { only }
import ../rules/sketches { riddle_of, sketch_of }
import ../setter/setter { deduce }

const answer = "sEeM / Seem / sTtm / Cctm"
const untouched = ".E.M / S... / .T.. / C..."

fn new_game() -> Game {
  Game(deduce(riddle_of(answer), :glances) else panic("it has no answer"))
}

fn shown(game: Game) -> Text { sketch_of(game.puzzle.riddle, game.painting()) }

fn sweep(edit game: Game, squares: [Square], tool: Tool = :paint) {
  game.press(squares[0], tool)
  for square in squares { game.drag_to(square) }
  game.release()
}

test "a tap gives a square to the chosen cat, and a second tap lifts it" {
  var game = new_game()
  sweep(edit game, [5])
  expect shown(game) == ".E.M / Sm.. / .T.. / C..."
  game.choose(:earl)
  sweep(edit game, [5])
  expect shown(game) == ".E.M / Se.. / .T.. / C..."
  sweep(edit game, [5])
  expect shown(game) == untouched
}

test "a tap on a face chooses its cat, and is no step to undo" {
  var game = new_game()
  sweep(edit game, [9])
  expect game.chosen == :tofu and shown(game) == untouched and not game.can_undo()
}

test "a drag spreads the cat that it starts on, over other cats but not their faces" {
  var game = new_game()
  sweep(edit game, [4, 5])
  sweep(edit game, [3, 7])
  sweep(edit game, [5, 7, 3])
  expect shown(game) == ".E.M / Ssss / .T.. / C..." and game.chosen == :soot
}

test "a fast diagonal drag leaves no gaps" {
  var game = new_game()
  sweep(edit game, [3, 13])
  expect shown(game) == ".E.M / S.mm / .Tm. / Cm.."
}

test "crosses go on bare squares, come off the same way, and last under paint" {
  var game = new_game()
  sweep(edit game, [6])
  game.choose(:soot)
  sweep(edit game, [5, 7], tool: :cross)
  expect game.work.marks[5..8].map(mark => mark.crossed) == [only(:soot), 0, only(:soot)]
  sweep(edit game, [7], tool: :cross)
  sweep(edit game, [5])
  sweep(edit game, [5])
  expect game.work.marks[5..8].map(mark => mark.crossed) == [only(:soot), 0, 0]
  sweep(edit game, [5, 7], tool: :erase)
  expect game.is_blank()
}

test "a stroke is one step, and an undo in the middle of one only takes that back" {
  var game = new_game()
  sweep(edit game, [3, 15])
  game.press(4, :paint)
  game.drag_to(6)
  game.undo()
  game.drag_to(2)
  game.release()
  expect shown(game) == ".E.M / S..m / .T.m / C..m"
  game.undo()
  expect shown(game) == untouched and not game.can_undo()
  game.redo()
  game.start_over()
  game.undo()
  expect shown(game) == ".E.M / S..m / .T.m / C..m"
}

test "the stroke that solves the box stops there, and no other can spoil it" {
  var game = new_game()
  for squares in [[3, 15, 15], [4, 0, 8], [1, 2, 2], [1, 5, 6], [9, 10, 14]] {
    sweep(edit game, squares.map(square => Square(square)))
  }

  expect not game.is_solved()
  sweep(edit game, [12, 15])
  sweep(edit game, [5], tool: :erase)
  expect game.is_solved() and shown(game) == answer
}

type Place = Int where 0 <= it < 16

type Move =
  | press(Place, Tool)
  | drag(Place)
  | release
  | cancel
  | undo
  | redo
  | choose(Cat)
  | clear
  | end(Ending)

fn make(edit game: Game, move: Move) {
  match move {
    :press(square, tool) => game.press(square, tool)
    :drag(square) => game.drag_to(square)
    :release => game.release()
    :cancel => game.cancel()
    :undo => game.undo()
    :redo => game.redo()
    :choose(cat) => game.choose(cat)
    :clear => game.start_over()
    :end(ending) => game.end_trial(ending)
  }
}

test "after any moves, undoing them all leaves the box as it began" (moves: List<Move>) {
  var game = new_game()
  for move in moves {
    make(edit game, move)
    for cat in Cat.all { expect game.painting()[game.puzzle.riddle.face(cat)] == cat }
  }

  game.release()
  while game.can_undo() { game.undo() }
  expect game.is_blank()
}

// The model is every version of the work that a finished move has left, and a place among them.
test "Undo and Redo go through the finished moves one at a time" (moves: List<Move>) {
  var game = new_game()
  var versions: List<Work> = [game.work], at = 0, is_held = false
  for move in moves {
    // A press ends the stroke before it, which is a step of its own.
    steps: List<Move> = if move is :press(_, _) { [:release, move] } else { [move] }
    for step in steps {
      var is_refused = false
      if step is :press(square, tool) {
        is_refused = game.press(square, tool) is not none
      } else {
        make(edit game, step)
      }

      if step == :undo and not is_held { at = max(at - 1, 0) }
      if step == :redo { at = min(at + 1, versions.size - 1) }

      is_held = not game.is_solved() and match step {
        :press(_, _) => not is_refused
        :drag(_) | :choose(_) => is_held
        else => false
      }

      if not is_held and step is not (:undo | :redo | :cancel) and game.work != versions[at] {
        versions.truncate(at + 1)
        versions.push(game.work)
        at += 1
      }

      expect game.kept_work() == versions[at] and (is_held or game.work == versions[at])
      expect (game.can_undo(), game.can_redo()) == (at > 0, at < versions.size - 1)
    }
  }
}

test "a tap that solves the box is kept, however its stroke ends" {
  var game = new_game()
  game.replace_marks(game.puzzle.answer.map(cat => Mark { cat }))
  game.replace_marks(game.work.marks[..15] + [Mark {}])
  game.press(15, :paint)
  make(
    edit game,
    each(Move.release, :cancel, :drag(14), :press(15, :paint), :press(0, :erase), :redo),
  )
  expect shown(game) == answer and game.kept_work() == game.work
  game.undo()
  expect shown(game) == "sEeM / Seem / sTtm / Cct."
}

test "a press in the middle of a stroke ends that stroke, as a step of its own" {
  var game = new_game()
  game.press(5, :paint)
  game.press(6, :paint)
  game.release()
  game.undo()
  expect shown(game) == ".E.M / Sm.. / .T.. / C..."
}

fn suppose(edit game: Game, square: Square, cat: Cat) {
  game.choose(cat)
  sweep(edit game, [square], tool: :suppose)
}

test "Suppose says why it can't start a trial, and then changes nothing" {
  var game = new_game()
  sweep(edit game, [4, 0])
  game.choose(:earl)
  sweep(edit game, [8], tool: :cross)
  (square, refusal) = each(
    (8, Refusal.crossed_out(8, :earl)),
    (0, Refusal.taken(0, :soot)),
    (9, Refusal.taken(9, :tofu)),
    (6, Refusal.in_trial),
  )

  if refusal == :in_trial { suppose(edit game, 5, :earl) }
  before = copy game.work
  expect game.press(square, :suppose) == refusal
  game.drag_to(10)
  game.release()
  expect game.work == before
}

test "Suppose places just one cat however it's dragged, and none if it's interrupted" {
  var game = new_game()
  game.press(5, :suppose)
  game.cancel()
  expect game.work == new_game().work and not game.can_undo()
  sweep(edit game, [5, 6, 10], tool: :suppose)
  expect shown(game) == ".E.M / Sm.. / .T.. / C..." and game.work.trial?.square == 5
}

test "whatever happens in a trial, each ending gives what it should, and Undo reopens it" (
  earlier: List<(Place, Cat, Bool)>,
  moves: List<Move>,
  ending: Ending,
) {
  var game = new_game()
  for (square, cat, is_paint) in earlier {
    game.choose(cat)
    if square != 6 {
      sweep(edit game, [square], tool: if is_paint { :paint } else { :cross })
    }
  }

  before = copy game.work.marks
  suppose(edit game, 6, :tofu)
  for move in moves {
    var next = copy game
    make(edit next, move)

    // A move that would end the trial is left out, so that the rest all happen in it.
    if next.kept_work().trial is none { continue }
    game = next
    expect game.painting()[6] == :tofu
    for square, mark in before {
      expect mark.cat is none or game.work.marks[square] == mark
      expect mark.crossed.without(game.work.marks[square].crossed).is_empty()
    }
  }

  during = game.kept_work()
  after = Work(match ending {
    :keep => during.marks
    :take_back => before
    :rule_out => before[..6] + [Mark { crossed: only(:tofu) }] + before[7..]
  })

  game.end_trial(ending)
  expect game.work == after
  game.undo()
  expect game.work == during
  game.redo()
  expect game.work == after
}

test "a trial is kept by whichever move solves the box, even its first" {
  var game = new_game()
  solved = Work(game.puzzle.answer.map(cat => Mark { cat }))
  last_move = each("suppose", "tap", "drag", "tap over another cat")
  game.replace_marks(
    solved.marks[..14] + [if last_move == "suppose" { solved.marks[14] } else { Mark {} }, Mark {}]
  )
  if last_move != "suppose" { suppose(edit game, 14, :tofu) }
  if last_move == "tap over another cat" { sweep(edit game, [15]) }

  before = copy game.work
  game.choose(:mango)
  match last_move {
    "suppose" => suppose(edit game, 15, :mango)
    "drag" => sweep(edit game, [11, 15])
    else => sweep(edit game, [15])
  }

  expect game.work == solved
  game.undo()
  expect game.work == before
}

// The work that another tab leaves, by some moves of its own.
fn played_elsewhere(from: Work, moves: [Move]) -> Work {
  var other = Game(new_game().puzzle, from)
  for move in moves { make(edit other, move) }
  other.kept_work()
}

test "Undo reaches work that was given up, whatever either tab does next, and Redo returns" (
  earlier: List<Move>,
  turns: List<(Bool, List<Move>)>,
) {
  var game = Game(new_game().puzzle, played_elsewhere(new_game().work, earlier))
  own = copy game.work
  game.start_over()
  if game.work == own { return }

  for (is_here, moves) in turns {
    if is_here {
      for move in moves { make(edit game, move) }
    } else {
      game.follow(played_elsewhere(game.kept_work(), moves))
    }
  }

  game.cancel()
  before = copy game.work
  var presses = 0
  while game.can_undo() {
    game.undo()
    presses += 1
  }

  expect game.work == own
  for _ in 0..presses { game.redo() }
  expect game.work == before
}

test "another tab's move takes away the steps to undo, if no work has been given up" {
  var game = new_game()
  game.give_up_work_for(played_elsewhere(game.work, [:press(5, :paint), :release]).marks)
  sweep(edit game, [6])
  game.follow(played_elsewhere(game.work, [:press(7, :paint), :release]))
  expect shown(game) == ".E.M / Smmm / .T.. / C..." and not game.can_undo()
}

test "Undo keeps a thousand steps, counting another tab's" {
  var game = new_game()
  sweep(edit game, [3, 15])
  own = copy game.work
  game.start_over()
  later_steps = each(999, 1000)
  for _ in 0..later_steps {
    var other = Game(game.puzzle, game.work)
    sweep(edit other, [5])
    game.follow(other.work)
  }

  while game.can_undo() { game.undo() }
  expect (game.work == own) == (later_steps == 999)
}
