// What's known partway through a solve, and the ways in which it can be plainly impossible.
import ./box { Square }
import ./cats { Cat, CatSet, every_cat, only }
import ./contact { Border, Clue, contact }
import ./reach { flood, reach_widens }
import ./riddle { Riddle }

// For each square, the cats that might still have it.
pub type Notes = List<CatSet>

// Whether each of a painting's cats is among the notes for its square.
pub spec fn allows(notes: [CatSet], painting: [Cat?]) -> Bool {
  notes.size == painting.size
    and every at in 0..notes.size { painting[at] is some(cat) and notes[at].has(cat) }
}

// What's known before any deduction, which is only that each cat has its face.
pub fn first_notes(riddle: Riddle) -> Notes {
  claim result.size == riddle.box.size
  claim every painting: List<Cat?> {
    if riddle.is_solution(painting) { allows(result, painting) }
  }

  riddle.faces_only().map(owner => if owner is some(cat) { only(cat) } else { every_cat })
}

pub fn are_surely_pair(first: CatSet, second: CatSet, a: Cat, b: Cat) -> Bool {
  (first.is_only(a) and second.is_only(b)) or (first.is_only(b) and second.is_only(a))
}

pub fn may_be_pair(first: CatSet, second: CatSet, a: Cat, b: Cat) -> Bool {
  (first.has(a) and second.has(b)) or (first.has(b) and second.has(a))
}

// How much of a border is already certain.
pub fn least_contact(riddle: Riddle, notes: [CatSet], border: Border) -> Int {
  require notes.size == riddle.box.size

  match border {
    :between(a, b) =>
      riddle.box.seams.count(seam => are_surely_pair(notes[seam.first], notes[seam.second], a, b))
    :along(cat, side) => riddle.box.rim(side).count(square => notes[square].is_only(cat))
  }
}

// How many edges could still be part of a border.
pub fn most_contact(riddle: Riddle, notes: [CatSet], border: Border) -> Int {
  require notes.size == riddle.box.size

  match border {
    :between(a, b) =>
      riddle.box.seams.count(seam => may_be_pair(notes[seam.first], notes[seam.second], a, b))
    :along(cat, side) => riddle.box.rim(side).count(square => notes[square].has(cat))
  }
}

// For each square, whether a cat could still get there from its face.
pub fn range_of(riddle: Riddle, notes: [CatSet], cat: Cat) -> List<Bool> {
  require notes.size == riddle.box.size

  flood(riddle.box, notes.map(cats => cats.has(cat)), riddle.face(cat))
}

// Something that no solution can survive.
pub type Conflict =
  | too_much(Clue)
  | too_little(Clue)
  // The cat has this square, and no way to join it to its face.
  | cut_off(Cat, Square)
  // No cat is left for this square.
  | deserted(Square)

// The entry of the table that a conflict breaks, if it's one.
pub fn Conflict.border(self) -> Border? {
  if self is :too_much(clue) | :too_little(clue) { clue.border } else { none }
}

// The square that a conflict is in, if it's in one.
pub fn Conflict.square(self) -> Square? {
  if self is :cut_off(_, square) | :deserted(square) { square } else { none }
}

pub fn has_conflict(riddle: Riddle, notes: [CatSet], conflict: Conflict) -> Bool {
  require notes.size == riddle.box.size
  claim never panics
  claim terminates

  match conflict {
    :too_much(clue) =>
      riddle.clues.has(clue) and least_contact(riddle, notes, clue.border) > clue.length
    :too_little(clue) =>
      riddle.clues.has(clue) and most_contact(riddle, notes, clue.border) < clue.length
    :cut_off(cat, at) =>
      at < notes.size and notes[at].is_only(cat) and not range_of(riddle, notes, cat)[at]
    :deserted(at) => at < notes.size and notes[at].is_empty()
  }
}

// The notes of a solution never have a conflict.
pub proof fn solutions_have_no_conflict(
  riddle: Riddle,
  notes: [CatSet],
  painting: [Cat?],
  conflict: Conflict,
) {
  require riddle.is_solution(painting) and allows(notes, painting)
  claim not has_conflict(riddle, notes, conflict)

  match conflict {
    :too_much(clue) | :too_little(clue) => contact_is_bounded(riddle, notes, painting, clue.border)
    :cut_off(cat, at) => reach_widens(
      riddle.box,
      painting.map(owner => owner == cat),
      notes.map(cats => cats.has(cat)),
      riddle.face(cat),
      at,
    )
    :deserted(_) => {}
  }
}

proof fn contact_is_bounded(riddle: Riddle, notes: [CatSet], painting: [Cat?], border: Border) {
  require painting.size == riddle.box.size and allows(notes, painting)
  claim least_contact(riddle, notes, border) <= contact(riddle.box, painting, border)
  claim contact(riddle.box, painting, border) <= most_contact(riddle, notes, border)
}
