import ../rules/cats { Cat, Painting }
import ../rules/contact { contact }
import ../rules/sketches { sketch_of }

// Links and saved games depend on these, so a change to the setter mustn't alter them by accident.
test "a label always gives the same puzzle" {
  (level, sketch, clues) = each(
    (Level.tissues, "sEeM / Seem / sTtm / Cctm", 22),
    (Level.shoebox, "Smeee / smeec / sMeEc / smTCc / smttt", 19),
    (Level.parcel, "Cccccc / mmMstt / mSssTt / msssst / mEeeee", 14),
    (Level.crate, "smmmme / SsmmEe / csMmme / csssse / ctttTt / cCtttt", 15),
  )

  puzzle = set_puzzle(Label { level, number: 1 })
  expect (sketch_of(puzzle.riddle, puzzle.answer), puzzle.riddle.clues.size) == (sketch, clues)
}

test "entries are hidden until the level's limit, or until no more can go" {
  set_time_limit(120s)
  level = each(Level.all)
  riddle = set_puzzle(Label { level, number: each(2, 3, 99_999) }).riddle
  expect level.fewest_clues <= riddle.clues.size < 30
  expect deduce(riddle, level.effort) is not none
  expect (deduce(riddle, :glances) is none) == (level == :crate)

  if riddle.clues.size == level.fewest_clues { return }
  for clue in riddle.clues {
    fewer = Riddle { ..riddle, clues: riddle.clues.filter(other => other != clue) }
    expect deduce(fewer, level.effort) is none
  }
}

// Tries every cat in every bare square, and shares nothing with the solver.
fn count_solutions(riddle: Riddle, edit painting: Painting) -> Int {
  if riddle.clues.any(clue => contact(riddle.box, painting, clue.border) > clue.length) { return 0 }
  square =
    painting.find_where(owner => owner is none) else return Int(riddle.is_solved_by(painting))

  var count = 0
  for cat in Cat.all {
    painting[square] = cat
    count += count_solutions(riddle, edit painting)
  }

  painting[square] = none
  count
}

test "a search finds just one solution" {
  riddle = set_puzzle(Label { level: :tissues, number: each(1..=12) }).riddle
  var painting = riddle.faces_only()
  expect count_solutions(riddle, edit painting) == 1
}
