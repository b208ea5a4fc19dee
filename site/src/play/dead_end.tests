import random { Rng }
import ../hints/hint { hint_for }
import ../hints/remarks { Remark, remarks_of }
import ../rules/box { Side }
import ../rules/cats { Cat, CatSet, only }
import ../rules/puzzle { Puzzle }
import ../setter/levels { BoxNumber, Label, Level }
import ../setter/setter { set_puzzle }
import ./game { Game }
import ./marks { blank_marks }
import ./words { describe_dead_end }
import ./work { Work }

// The model follows README.md's rule for dead ends, and counts everything afresh from rows and
// columns. It lists every dead end, in the order that they're to be reported.
fn all_dead_ends(riddle: Riddle, marks: [Mark]) -> List<Text> {
  (width, height) = (Int(riddle.box.width), Int(riddle.box.height))
  may_be = List.filled_by(marks.size, at => Cat.all.filter(cat => {
    if (riddle.face_at(at) else marks[at].cat) is some(owner) {
      cat == owner
    } else {
      not marks[at].crossed.has(cat)
    }
  }))

  var pairs = List<(Int, Int)>()
  for at in 0..marks.size {
    if at % width < width - 1 { pairs.push((at, at + 1)) }
    if at / width < height - 1 { pairs.push((at, at + width)) }
  }

  // Each cell of the table has its name, its entry, the edges that it has and those that it could.
  var cells = List<(Text, Int?, Int, Int)>()
  for cat in Cat.all {
    for other in Cat.all.filter(it => Int(it) > Int(cat)) {
      could = pairs.filter(((a, b)) => {
        (may_be[a].has(cat) and may_be[b].has(other))
          or (may_be[b].has(cat) and may_be[a].has(other))
      })

      has = could.count(((a, b)) => may_be[a].size == 1 and may_be[b].size == 1)
      cells.push(
        ("{cat.label} and {other.label}", riddle.length_of(:between(cat, other)), has, could.size)
      )
    }

    for side in Side.all {
      could = riddle.box.squares_where(
        at => may_be[at].has(cat) and match side {
          :top => at < width
          :right => at % width == width - 1
          :bottom => at / width == height - 1
          :left => at % width == 0
        }
      )

      name = "{cat.label} and the {side.name}{if side is :left | :right { " side" } else { "" }}"
      has = could.count(at => may_be[at].size == 1)
      cells.push((name, riddle.length_of(:along(cat, side)), has, could.size))
    }
  }

  var found = List<Text>()
  for at, cats in may_be {
    if cats.is_empty() {
      found.push("Row {at / width + 1}, column {at % width + 1} has no cat left.")
    }
  }

  for (name, entry, has, _) in cells {
    if entry is some(length) and has > length {
      found.push("{name} have {has.with_noun("edge", "edges")} where the entry is {length}.")
    }
  }

  for (name, entry, _, could) in cells {
    if entry is some(length) and could < length {
      found.push("{name} need {length.with_noun("edge", "edges")} and can have only {could}.")
    }
  }

  for at, cats in may_be {
    [cat] = cats else continue
    var reached = Set.of([at])
    for _ in marks {
      for (a, b) in pairs {
        if reached.has(a) and may_be[b].has(cat) { reached.add(b) }
        if reached.has(b) and may_be[a].has(cat) { reached.add(a) }
      }
    }

    if not reached.has(riddle.face(cat)) {
      found.push("{cat.label} is cut off at row {at / width + 1}, column {at % width + 1}.")
    }
  }

  found
}

// Some paint and crosses that agree with the answer. The more rare they are, the fewer.
fn right_marks(puzzle: Puzzle, edit rng: Rng, rarity: Int) -> List<Mark> {
  puzzle.answer.map(right => match rng.below(rarity) {
    0 => Mark { cat: right, crossed: CatSet(rng.below(32)) }
    1 | 2 => Mark { crossed: CatSet(rng.below(32)).without(only(right else panic("it's bare"))) }
    else => Mark {}
  })
}

test "the dead end that's told is the model's first, and right marks have none" {
  set_time_limit(120s)
  puzzle = set_puzzle(Label { level: each(Level.all), number: each(1, 2) })
  var rng = random.new(1), kinds = Set<Int>()
  for _ in 0..400 {
    rarity = 3 + rng.below(20)
    var marks = right_marks(puzzle, edit rng, rarity)
    expect first_dead_end(puzzle.riddle, marks) is none

    for _ in 0..=rng.below(4) {
      mark = if rng.below(3) == 0 {
        Mark { cat: rng.choice(Cat.all) }
      } else {
        Mark { crossed: CatSet(rng.below(32)) }
      }

      marks[rng.below(marks.size)] = mark
    }

    found = first_dead_end(puzzle.riddle, marks)
    expect found.map(it => describe_dead_end(puzzle.riddle, marks, it))
      == all_dead_ends(puzzle.riddle, marks).first()
    kinds.add(match found {
      none => 0
      some(:deserted(_)) => 1
      some(:too_much(_)) => 2
      some(:too_little(_)) => 3
      some(:cut_off(_, _)) => 4
    })
  }

  expect kinds.size == 5
}

test "of two squares that are cut off, the first in the box is told, whichever cat's it is" {
  riddle = set_puzzle(Label { level: :tissues, number: 1 }).riddle.with_clues([])
  var marks = blank_marks(riddle)
  for (square, cat) in [(0, Cat.cocoa), (8, :mango)] { marks[square].cat = cat }
  expect first_dead_end(riddle, marks) == :cut_off(:cocoa, 0)
  marks[0].cat = none
  expect first_dead_end(riddle, marks) == :cut_off(:mango, 8)
}

// Follows the hints, acts out each what-if with the player's own tools, and returns how many it
// met.
fn act_out_what_ifs(puzzle: Puzzle, take marks: List<Mark>) -> Int {
  var count = 0
  while hint_for(puzzle, marks) is some(hint) {
    if hint.what_if() is not none {
      var game = Game(puzzle, Work(marks))
      for Remark { square, verdict } in remarks_of(hint, puzzle.riddle, marks) {
        for cat in Cat.all {
          game.choose(cat)
          if verdict == :supposed(cat) { game.press(square, :suppose) }
          if verdict is :would_be_ruled_out(cats) and cats.has(cat) { game.press(square, :cross) }
          game.release()
        }
      }

      expect game.dead_end() is not none
      game.end_trial(:keep)
      expect game.dead_end() is none
      count += 1
    }

    marks = hint.marks
  }

  count
}

test "a what-if's cat and its ringed crosses make a dead end" {
  set_time_limit(120s)
  puzzle = set_puzzle(Label { level: :crate, number: each(1..=20) })
  expect act_out_what_ifs(puzzle, blank_marks(puzzle.riddle)) > 0
}

test "so they do in any crate, from any right start" (number: BoxNumber, seed: u32) {
  set_time_limit(120s)
  puzzle = set_puzzle(Label { level: :crate, number })
  var rng = random.new(seed)
  _ = act_out_what_ifs(puzzle, right_marks(puzzle, edit rng, 40))
}
