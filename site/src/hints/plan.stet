// Chooses which deduction to show next. Many are true but lead nowhere, so this looks ahead to the
// next square that can be painted, and keeps only the steps that it needs.
import ../rules/cats { CatSet }
import ../rules/deduction { Deduction, apply }
import ../rules/notes { Notes }
import ../rules/riddle { Riddle }
import ../setter/glance { Glance, all_glances }
import ../setter/solver { first_what_if, note_down, what_if }

// Some deductions that share one reason. There are none only if the solver is stuck or done.
pub fn next_step(riddle: Riddle, notes: [CatSet]) -> List<Deduction> {
  for look in all_glances(riddle) {
    for group in by_reason(look.deductions(riddle, notes)) {
      if group.any(it => not notes[it.square].without(it.ruled_out).has_several()) { return group }
    }
  }

  (glances, reached) = look_ahead(riddle, notes)
  if doubts(reached) < doubts(notes) {
    return first_needed(riddle, notes, glances, later => doubts(later) < doubts(notes))
  }

  goal = first_what_if(riddle, reached) else return []
  cat = goal.ruled_out.single() else panic("a what-if tries one cat")
  works = first_needed(riddle, notes, glances, later => {
    later[goal.square].size() == 2 and what_if(riddle, later, goal.square, cat) is not none
  })

  if not works.is_empty() { return works }
  [trimmed(riddle, notes, what_if(riddle, notes, goal.square, cat) else panic("it just worked"))]
}

fn doubts(notes: [CatSet]) -> Int { notes.count(cats => cats.has_several()) }

// The useful glances, in order, until a square is settled or nothing more can be seen.
fn look_ahead(riddle: Riddle, notes: [CatSet]) -> (List<Glance>, Notes) {
  var glances = List<Glance>(), later: Notes = copy notes
  loop {
    known = glances.size
    for look in all_glances(riddle) {
      if not note_down(edit later, look.deductions(riddle, later)).is_empty() { glances.push(look) }
      if doubts(later) < doubts(notes) { return (glances, later) }
    }

    if glances.size == known { return (glances, later) }
  }
}

// Drops each glance that the goal can do without, and returns what the first that's left shows.
fn first_needed(
  riddle: Riddle,
  notes: [CatSet],
  glances: [Glance],
  is_enough: fn([CatSet]) -> Bool,
) -> List<Deduction> {
  var needed: List<Glance> = copy glances
  for index in reverse 0..glances.size {
    fewer = needed[..index] + needed[index + 1..]
    var later: Notes = copy notes
    for look in fewer { _ = note_down(edit later, look.deductions(riddle, later)) }
    if is_enough(later) { needed = fewer }
  }

  first = needed.first() else return []
  by_reason(first.deductions(riddle, notes)).first() else []
}

// A glance at an entry can find both too much contact and too little, which read differently.
fn by_reason(deductions: [Deduction]) -> List<List<Deduction>> {
  too_much = deductions.filter(it => it.conflict is :too_much(_))
  others = deductions.filter(it => it.conflict is not :too_much(_))
  [too_much, others].filter(group => not group.is_empty())
}

// The same what-if, with only the consequences that its conflict needs.
fn trimmed(riddle: Riddle, notes: [CatSet], take whole: Deduction) -> Deduction {
  var shortest = whole
  for index in reverse 0..shortest.consequences.size {
    var shorter = copy shortest, scratch: Notes = copy notes
    _ = shorter.consequences.remove(index)
    if apply(riddle, edit scratch, shorter) { shortest = shorter }
  }

  shortest
}
