import random
import ../play/marks { blank_marks }
import ../play/words { demand, parties }
import ../rules/box { Side }
import ../rules/cats { CatSet, all_but }
import ../rules/contact { all_borders }
import ../setter/levels { BoxNumber, Label, Level }
import ../setter/setter { set_puzzle }
import ./explain { explain }
import ./remarks { Remark, remarks_of }

// Takes hints until there are none, and returns what they said.
fn follow_hints(puzzle: Puzzle, edit marks: List<Mark>) -> List<Text> {
  var said = List<Text>()
  while hint_for(puzzle, marks) is some(hint) {
    expect hint.marks != marks and said.size < 300
    expect_true_remarks(puzzle, marks, hint)
    said.push(explain(hint, puzzle.riddle, marks))
    marks = hint.marks
  }

  said
}

test "hints alone solve a box, and never have to correct themselves" {
  set_time_limit(120s)
  puzzle = set_puzzle(Label { level: each(Level.all), number: each(1..=4) })
  var marks = blank_marks(puzzle.riddle)
  said = follow_hints(puzzle, edit marks)
  expect painting_from(puzzle.riddle, marks) == puzzle.answer
  expect not said.any(words => words.contains("isn't") or words.contains("shouldn't"))
}

test "hints lead out of any muddle" {
  set_time_limit(120s)
  puzzle = set_puzzle(Label { level: each(Level.shoebox, Level.crate), number: 2 })
  var rng = random.new(1)
  for _ in 0..12 {
    var marks = puzzle.answer.map(right => match rng.below(12) {
      0 => Mark { cat: right }
      1 | 2 => Mark { cat: rng.choice(Cat.all), crossed: u8(rng.below(32)) }
      3 => Mark { crossed: u8(rng.below(32)) }
      else => Mark {}
    })

    _ = follow_hints(puzzle, edit marks)
    expect painting_from(puzzle.riddle, marks) == puzzle.answer
  }
}

// The answer to this crate has Tofu at the right of the fifth row, and Earl just above.
test "a hint names the right cats" {
  set_time_limit(120s)
  puzzle = set_puzzle(Label { level: :crate, number: 1 })
  var marks = blank_marks(puzzle.riddle)
  said = follow_hints(puzzle, edit marks)
  expect said[1] == "Cocoa and the right side never touch. So the marked squares can't be Cocoa's."
  expect said[8]
    == "What if the marked square were Tofu's? The ringed crosses would follow, "
      + "because Earl and the right side share 4 edges. Then Tofu and Earl would touch too much. "
      + "So it's Earl's."
}

// Only Soot is left for the square that this hint marks, so the box shows Soot's head there.
test "a hint doesn't rule out the cat that it gives a square to" {
  puzzle = set_puzzle(Label { level: :shoebox, number: 3 })
  var marks = blank_marks(puzzle.riddle)
  expect follow_hints(puzzle, edit marks)[24]
    == "Soot and Earl share 6 edges, and only 8 could still be theirs. "
      + "So the marked square must be Soot's."
}

test "a wrong cross is pointed out, and so is a square with one cat left" {
  puzzle = set_puzzle(Label { level: :tissues, number: 1 })
  (crossed, words) = each(
    (only(:soot), "Soot shouldn't be ruled out of the marked square."),
    (all_but(:soot), "Only Soot is left for the marked square."),
  )

  var marks = blank_marks(puzzle.riddle)
  marks[0].crossed = crossed
  expect follow_hints(puzzle, edit marks)[0] == words
}

// How many edges could still be part of a border, counted square by square.
fn room_for(puzzle: Puzzle, marks: [Mark], border: Border) -> Int {
  (box, notes) = (puzzle.riddle.box, notes_from(puzzle.riddle, marks))
  var edges = Set<(Int, Int)>()
  for square in 0..box.size {
    for side in Side.all {
      match (border, box.beside(square, side)) {
        (:along(cat, wall), none) if wall == side and notes[square].has(cat) =>
          edges.add((square, square))
        (:between(a, b), some(next)) if notes[square].has(a) and notes[next].has(b) =>
          edges.add((min(square, next), max(square, next)))
        else => {}
      }
    }
  }

  edges.size
}

// What a hint's last sentence says of the marked squares has to be so in the answer, and has to be
// what taking the hint does.
fn expect_true_words(puzzle: Puzzle, marks: [Mark], hint: Hint) {
  words = explain(hint, puzzle.riddle, marks)
  marked = puzzle.riddle.box.squares_where(square => hint.marks[square] != marks[square])
  expect not marked.is_empty() and marked.all(square => puzzle.riddle.face_at(square) is none)

  if Cat.all.first_where(cat => words.ends_with(" {cat.label}'s.")) is some(cat) {
    is_denial = words.ends_with("can't be {cat.label}'s.")
    expect words.contains("marked squares") == (marked.size > 1)
    for square in marked {
      expect (puzzle.answer[square] == cat) == not is_denial
      options = hint.marks[square].options()
      expect options
        == if is_denial { marks[square].options().without(only(cat)) } else { only(cat) }
    }
  } else if hint.reason is :deduced(_) {
    // With no one cat to name, the words send the player to the box. That shows the cat who gets a
    // square if there is one, and otherwise crosses.
    expect words.contains("rules out") == marked.any(square => hint.marks[square].cat is none)
    expect words.contains("goes to") == marked.any(square => hint.marks[square].cat is not none)
  }

  // The entries that light up are just those that the words cite, and each is one that's shown.
  for border in all_borders() {
    expect hint.cites(border) == words.contains(parties(border))
    if hint.cites(border) {
      length = puzzle.riddle.length_of(border) else panic("a hidden entry is lit")
      expect words.starts_with(demand(border, length)) or words.starts_with("What if")
      if words.contains("could still be") {
        expect words.contains("only {room_for(puzzle, marks, border)} could still be theirs")
      }
    }
  }
}

// What a hint says of each square has to be so in the answer, has to be what taking the hint does,
// and has to fit its words.
fn expect_true_remarks(puzzle: Puzzle, marks: [Mark], hint: Hint) {
  notes = notes_from(puzzle.riddle, marks)
  words = explain(hint, puzzle.riddle, marks)
  remarks = remarks_of(hint, puzzle.riddle, marks)
  changed = puzzle.riddle.box.squares_where(square => hint.marks[square] != marks[square])
  expect remarks.filter(it => it.verdict is not :would_be_ruled_out(_)).map(it => it.square)
    == changed
  expect Set.of(remarks.map(it => it.square)).size == remarks.size
  expect words.contains("ringed crosses") == remarks.any(it => it.verdict is :would_be_ruled_out(_))

  var rings = List<(Square, Cat)>()
  for Remark { square, verdict } in remarks {
    right = puzzle.answer[square] else panic("it's bare")
    (before, after) = (marks[square], hint.marks[square])
    match verdict {
      :goes_to(cat) => expect cat == right and before.cat is none and after.cat == cat
      :ruled_out(cats) => expect not cats.is_empty()
        and not cats.has(right)
        and after.cat is none
        and cats == before.options().without(after.options())
      :wrong_paint(cat) =>
        expect cat != right and before.cat == cat and words.ends_with("isn't {cat.label}'s.")
      :wrong_cross(cat) => expect cat == right
        and before.crossed.has(cat)
        and words.starts_with("{cat.label} shouldn't")
      :supposed(cat) => expect cat != right
        and square == remarks[0].square
        and words.starts_with("What if the marked square were {cat.label}'s?")
      :would_be_ruled_out(cats) => rings.append(cats.list().map(cat => (square, cat)))
    }
  }

  // The ringed crosses are all that the argument uses, and none of them is there already.
  steps = hint.what_if()?.consequences else []
  for square, cats in notes {
    for cat in Cat.all {
      is_used = steps.any(it => it.square == square and it.ruled_out.has(cat))
      expect rings.has((square, cat)) == (is_used and cats.has(cat))
    }
  }
}

test "from any right start in any box, hints tell the truth and lead to the answer" (
  level: Level,
  number: BoxNumber,
  seed: u32,
) {
  set_time_limit(120s)
  puzzle = set_puzzle(Label { level, number })
  var rng = random.new(seed)
  rarity = 4 + rng.below(40)
  var marks = puzzle.answer.map(right => match rng.below(rarity) {
    0 => Mark { cat: right }
    1 | 2 => Mark { crossed: CatSet(rng.below(32)).without(only(right else panic("it's bare"))) }
    else => Mark {}
  })

  for _ in 0..Cat.all.size * marks.size {
    hint = hint_for(puzzle, marks) else break
    expect_true_words(puzzle, marks, hint)
    expect_true_remarks(puzzle, marks, hint)
    marks = hint.marks
  }

  expect painting_from(puzzle.riddle, marks) == puzzle.answer and hint_for(puzzle, marks) is none
}
