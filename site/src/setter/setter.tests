import codec
import sha256 { sha256 }
import ../rules/cats { Cat, Painting }
import ../rules/contact { contact }
import ../rules/sketches { sketch_of, table_of }
import ./known { first_box }

// Links and saved games depend on these, so a change to the setter mustn't alter them by accident.
test "a label always gives the same puzzle" {
  level = each(Level.all)
  puzzle = set_puzzle(Label { level, number: 1 })
  expect sketch_of(puzzle.riddle, puzzle.answer) == first_box(level).answer
  expect table_of(puzzle.riddle) == first_box(level).rows
}

// A change to a path that the setter seldom takes could leave No. 1 alone.
test "forty more puzzles of each size are the same as ever" {
  set_time_limit(120s)
  (level, fingerprint) = each(
    (Level.tissues, "df5c2015184b86ee"),
    (Level.shoebox, "355a54d3d96bc321"),
    (Level.parcel, "c581c139db9e3fa7"),
    (Level.crate, "ce10bcb0d986a551"),
  )

  var printed = ""
  for number in List.filled_by(36, i => i + 2) + [256, 1000, 65_537, 99_999] {
    puzzle = set_puzzle(Label { level, number })
    printed.add(
      "{sketch_of(puzzle.riddle, puzzle.answer)}: {table_of(puzzle.riddle).join(" / ")}\n"
    )
  }

  expect codec.hex(sha256(printed))[..16] == fingerprint
}

test "entries are hidden until the level's limit, or until no more can go" {
  set_time_limit(120s)
  level = each(Level.all)
  riddle = set_puzzle(Label { level, number: each(2, 3, 99_999) }).riddle
  expect level.fewest_clues <= riddle.clues.size < 30
  expect deduce(riddle, level.effort) is not none
  expect (deduce(riddle, :glances) is none) == (level == :crate)

  if riddle.clues.size == level.fewest_clues { return }
  for clue in riddle.clues {
    fewer = riddle.with_clues(riddle.clues.filter(other => other != clue))
    expect deduce(fewer, level.effort) is none
  }
}

// Tries every cat in every bare square, and shares nothing with the solver.
fn count_solutions(riddle: Riddle, edit painting: Painting) -> Int {
  if riddle.clues.any(clue => contact(riddle.box, painting, clue.border) > clue.length) { return 0 }
  square =
    painting.find_where(owner => owner is none) else return Int(riddle.is_solved_by(painting))

  var count = 0
  for cat in Cat.all {
    painting[square] = cat
    count += count_solutions(riddle, edit painting)
  }

  painting[square] = none
  count
}

test "a search finds just one solution" {
  riddle = set_puzzle(Label { level: :tissues, number: each(1..=12) }).riddle
  var painting = riddle.faces_only()
  expect count_solutions(riddle, edit painting) == 1
}
