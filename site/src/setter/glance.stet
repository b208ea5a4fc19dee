// The deductions that can be seen at a glance, each from one entry of the table or one cat's need
// to be in one piece.
import ../rules/box { Square }
import ../rules/cats { Cat, CatSet, all_but, only }
import ../rules/contact { Clue }
import ../rules/deduction { Deduction }
import ../rules/notes { Conflict, least_contact, may_be_pair, most_contact, range_of }
import ../rules/reach { flood }
import ../rules/riddle { Riddle }

// A square has four edges, so settling it can't move a border's length by more.
const edges_of_a_square = 4

// Something to look at.
pub type Glance = entry(Clue) | range(Cat) | bottleneck(Cat)

// Every glance there is, with the easiest first.
pub fn all_glances(riddle: Riddle) -> List<Glance> {
  riddle.clues.map(clue => Glance.entry(clue))
    + Cat.all.map(cat => Glance.range(cat))
    + Cat.all.map(cat => Glance.bottleneck(cat))
}

// What a glance shows. Each of these deductions stands without the others.
pub fn Glance.deductions(self, riddle: Riddle, notes: [CatSet]) -> List<Deduction> {
  match self {
    :entry(clue) => from_clue(riddle, notes, clue)
    :range(cat) => out_of_range(riddle, notes, cat)
    :bottleneck(cat) => bottlenecks(riddle, notes, cat)
  }
}

// The plainest thing that's wrong with the notes, if anything is.
pub fn find_conflict(riddle: Riddle, notes: [CatSet]) -> Conflict? {
  if notes.find_where(cats => cats.is_empty()) is some(square) { return :deserted(square) }

  for clue in riddle.clues {
    if least_contact(riddle, notes, clue.border) > clue.length { return :too_much(clue) }
    if most_contact(riddle, notes, clue.border) < clue.length { return :too_little(clue) }
  }

  for cat in Cat.all {
    if first_stray(notes, cat, range_of(riddle, notes, cat)) is some(square) {
      return :cut_off(cat, square)
    }
  }

  none
}

// A square that's certainly the cat's, and isn't among those that it has reached.
fn first_stray(notes: [CatSet], cat: Cat, reached: [Bool]) -> Square? {
  for square, cats in notes {
    if cats.is_only(cat) and not reached[square] { return square }
  }

  none
}

fn from_clue(riddle: Riddle, notes: [CatSet], clue: Clue) -> List<Deduction> {
  owed = clue.length - least_contact(riddle, notes, clue.border)
  spare = most_contact(riddle, notes, clue.border) - clue.length
  if owed + spare == 0 { return [] }

  match clue.border {
    :along(cat, side) => {
      open = riddle.box.rim(side).filter(at => notes[at].has(cat) and notes[at].has_several())
      if owed == 0 {
        open.map(square => Deduction { square, ruled_out: only(cat), conflict: :too_much(clue) })
      } else if spare == 0 {
        open.map(square => Deduction {
          square,
          ruled_out: all_but(cat),
          conflict: :too_little(clue),
        })
      } else {
        []
      }
    }
    :between(a, b) => from_pair(riddle, notes, clue, a, b, owed, spare)
  }
}

// Rules out each cat that would make more edges than are owed, or waste more than can be spared.
fn from_pair(
  riddle: Riddle,
  notes: [CatSet],
  clue: Clue,
  a: Cat,
  b: Cat,
  owed: Int,
  spare: Int,
) -> List<Deduction> {
  var found = List<Deduction>()
  if min(owed, spare) >= edges_of_a_square { return found }

  for square, cats in notes {
    if not cats.has_several() or not (cats.has(a) or cats.has(b)) { continue }

    neighbors = riddle.box.neighbors[square]
    chances = neighbors.count(at => may_be_pair(cats, notes[at], a, b))
    for (cat, partner) in [(a, b), (b, a)] {
      if not cats.has(cat) { continue }
      if neighbors.count(at => notes[at].is_only(partner)) > owed {
        found.push(Deduction { square, ruled_out: only(cat), conflict: :too_much(clue) })
      } else if chances - neighbors.count(at => notes[at].has(partner)) > spare {
        found.push(Deduction { square, ruled_out: only(cat), conflict: :too_little(clue) })
      }
    }

    // Any third cat would waste every chance that the square has.
    others = cats.without(only(a).plus(b))
    if chances > spare and not others.is_empty() {
      found.push(Deduction { square, ruled_out: others, conflict: :too_little(clue) })
    }
  }

  found
}

fn out_of_range(riddle: Riddle, notes: [CatSet], cat: Cat) -> List<Deduction> {
  range = range_of(riddle, notes, cat)
  var found = List<Deduction>()
  for square, cats in notes {
    if cats.has(cat) and not range[square] {
      found.push(Deduction { square, ruled_out: only(cat), conflict: :cut_off(cat, square) })
    }
  }

  found
}

// The squares that a cat can't do without, if it's to join up with the rest of itself.
fn bottlenecks(riddle: Riddle, notes: [CatSet], cat: Cat) -> List<Deduction> {
  var found = List<Deduction>()
  body = flood(riddle.box, notes.map(cats => cats.is_only(cat)), riddle.face(cat))
  if first_stray(notes, cat, body) is none { return found }

  var is_open = notes.map(cats => cats.has(cat))
  for square, cats in notes {
    if not cats.has(cat) or not cats.has_several() { continue }

    is_open[square] = false
    if first_stray(notes, cat, flood(riddle.box, is_open, riddle.face(cat))) is some(stray) {
      found.push(Deduction { square, ruled_out: all_but(cat), conflict: :cut_off(cat, stray) })
    }

    is_open[square] = true
  }

  found
}
