import ./sketches { painting_of, riddle_of }

const answer = "MmSs / mtTs / EeCc"

test "a box is solved by its answer, and not while a square is bare" {
  expect riddle_of(answer).is_solved_by(painting_of(answer))
  expect not riddle_of(answer).is_solved_by(painting_of("MmSs / m.Ts / EeCc"))
  expect not riddle_of(answer).is_solved_by([])
}

test "a wrong length only matters if the table shows it" {
  other = painting_of("MmSs / mmTs / EeCc")
  expect not riddle_of(answer).is_solved_by(other)
  expect riddle_of(answer).with_clues([]).is_solved_by(other)
}

test "a cat can't be joined by a corner, or lose its face" {
  riddle = riddle_of(answer).with_clues([])
  expect not riddle.is_solved_by(painting_of("MsSs / emTs / EeCc"))
  expect not riddle.is_solved_by(painting_of("MmSs / mmms / EeCc"))
}

test "a cat may wind back on itself" {
  sketch = "mmmmm / mSTEm / mcmmm / mCccc / mmmmM"
  expect riddle_of(sketch).is_in_one_piece(painting_of(sketch), :mango)
}

test "a new box has only the faces" {
  expect riddle_of(answer).faces_only() == painting_of("M.S. / ..T. / E.C.")
}
