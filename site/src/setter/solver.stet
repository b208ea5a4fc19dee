// Solves a riddle as a person would, by deductions alone. It never searches or backtracks.
import ../rules/box { Square }
import ../rules/cats { Cat, CatSet, only }
import ../rules/deduction { Deduction }
import ../rules/notes { Notes, first_notes }
import ../rules/riddle { Riddle }
import ./glance { all_glances, find_conflict }

// How hard the solver thinks. With `what_ifs`, it also takes a square that's down to two cats,
// tries one of them, and looks one move ahead for a conflict.
pub type Effort = glances | what_ifs

// The deductions in the order that they were made, and the notes that they led to.
pub data Working { deductions: List<Deduction>, notes: Notes }

// Goes on until nothing more follows.
pub fn solve(riddle: Riddle, effort: Effort) -> Working {
  glances = all_glances(riddle)
  var notes = first_notes(riddle), deductions = List<Deduction>()
  while notes.any(cats => cats.has_several()) {
    known = deductions.size
    for look in glances {
      // Bottlenecks are slow to look for, so they wait until nothing else helps.
      if look is :bottleneck(_) and deductions.size > known { break }
      deductions.append(note_down(edit notes, look.deductions(riddle, notes)))
    }

    if deductions.size > known { continue }
    if effort == :glances { break }
    found = first_what_if(riddle, notes) else break
    deductions.append(note_down(edit notes, [found]))
  }

  Working { deductions, notes }
}

pub fn first_what_if(riddle: Riddle, notes: [CatSet]) -> Deduction? {
  for square in riddle.box.squares_where(at => notes[at].size() == 2) {
    for cat in notes[square].list() {
      if what_if(riddle, notes, square, cat) is some(found) { return found }
    }
  }

  none
}

// Takes the deductions on trust, and returns those that changed the notes.
pub fn note_down(edit notes: Notes, deductions: [Deduction]) -> List<Deduction> {
  var useful = List<Deduction>()
  for deduction in deductions {
    left = notes[deduction.square].without(deduction.ruled_out)
    if left != notes[deduction.square] { useful.push(deduction) }
    notes[deduction.square] = left
  }

  useful
}

// Supposes that a square is a cat's, and looks for a conflict in what follows at a glance.
pub fn what_if(riddle: Riddle, notes: [CatSet], square: Square, cat: Cat) -> Deduction? {
  var supposed: Notes = copy notes
  supposed[square] = only(cat)
  seen = all_glances(riddle).flat_map(look => look.deductions(riddle, supposed))
  consequences = note_down(edit supposed, seen)
  conflict = try find_conflict(riddle, supposed)
  Deduction { square, ruled_out: only(cat), consequences, conflict }
}
