fn shoebox(number: Int) -> Label { Label { level: :shoebox, number } }

test "a level picks up at its latest unfinished box, or else its first unsolved one" {
  var progress = Progress {}
  for number in [1, 2, 4] { progress.record(shoebox(number), [], true) }
  expect progress.resume(:shoebox) == shoebox(3) and progress.resume(:crate).number == 1
  expect progress.first_unsolved(shoebox(4)) == shoebox(5)

  for number in [7, 9, 7, 1] { progress.record(shoebox(number), [], false) }
  expect progress.resume(:shoebox) == shoebox(7) and progress.solved_count(:shoebox) == 3
}

test "the search for an unsolved box stops at the last number" {
  expect Progress { solved: [shoebox(99_999)] }.first_unsolved(shoebox(99_999)) == shoebox(99_999)
}
