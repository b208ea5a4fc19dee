// Sets a puzzle. It finds a boxful of cats that the whole table gives away, and then hides what it
// can of the table.
import random { Rng }
import ../rules/box { Box, Square }
import ../rules/puzzle { Puzzle }
import ../rules/riddle { Riddle }
import ./levels { Label, Level }
import ./pour { Pouring, pour }
import ./solver { Effort, solve }

// After this many fidgets with no progress, it's quicker to tip the cats out and start again.
const patience = 30

pub fn set_puzzle(label: Label) -> Puzzle {
  // However much is hidden, the level's deductions still assign every square.
  claim deduce(result.riddle, label.level.effort) is not none

  // And a level that promises what-ifs needs one.
  claim label.level.effort == :glances or deduce(result.riddle, :glances) is none

  level = label.level
  box = Box(level.width, level.height)
  var rng = random.stream(label.number, Int(level))
  loop {
    pouring = settle(pour(box, edit rng), edit rng)
    open = deduce(pouring.riddle, level.effort) else continue
    puzzle = hide_entries(open, level, edit rng)
    if level.effort == :glances or deduce(puzzle.riddle, :glances) is none { return puzzle }
  }
}

// The puzzle that a riddle makes, if the solver's deductions assign every square.
pub fn deduce(riddle: Riddle, effort: Effort) -> Puzzle? {
  Puzzle.deduced(riddle, solve(riddle, effort).deductions)
}

// Tries hiding each entry in turn. It stays hidden only if every square can still be deduced.
fn hide_entries(take open: Puzzle, level: Level, edit rng: Rng) -> Puzzle {
  proved require deduce(open.riddle, level.effort) is not none
  claim deduce(result.riddle, level.effort) is not none

  var clues = copy open.riddle.clues
  rng.shuffle(edit clues)

  var puzzle = open
  for clue in clues {
    if puzzle.riddle.clues.size <= level.fewest_clues { break }
    fewer = puzzle.riddle.with_clues(puzzle.riddle.clues.filter(other => other != clue))
    if deduce(fewer, level.effort) is some(harder) { puzzle = harder }
  }

  puzzle
}

// Few pourings can be deduced as they fall. So the cats fidget where the solver got stuck, and keep
// each change that leaves it at most one square worse off.
fn settle(take first: Pouring, edit rng: Rng) -> Pouring {
  var pouring = first, tries_left = patience
  var doubts = doubtful_squares(pouring.riddle)
  var fewest_doubts = doubts.size
  while tries_left > 0 {
    tries_left -= 1
    square = rng.choice(doubts) else break
    moved = pouring.fidget(square, edit rng) else continue
    new_doubts = doubtful_squares(moved.riddle)
    if new_doubts.size < fewest_doubts { (fewest_doubts, tries_left) = (new_doubts.size, patience) }
    if new_doubts.size <= doubts.size + 1 { (pouring, doubts) = (moved, new_doubts) }
  }

  pouring
}

fn doubtful_squares(riddle: Riddle) -> List<Square> {
  notes = solve(riddle, :glances).notes
  riddle.box.squares_where(square => notes[square].has_several())
}
