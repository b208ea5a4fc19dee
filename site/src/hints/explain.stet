// Puts a hint into words.
import ../play/marks { Mark, notes_from }
import ../play/words { capitalized, demand, parties, row_and_column }
import ../rules/box { Box }
import ../rules/cats { Cat, CatSet }
import ../rules/deduction { Deduction }
import ../rules/notes { Conflict, most_contact }
import ../rules/riddle { Riddle }
import ./hint { Hint }
import ./remarks { Remark }

// `marks` are the player's, before the hint.
pub fn explain(hint: Hint, riddle: Riddle, marks: [Mark]) -> Text {
  notes = notes_from(riddle, marks)
  if hint.what_if() is some(what_if) { return explain_what_if(what_if, notes) }

  match hint.reason {
    :wrong_paint(cat) => "The marked square isn't {cat.label}'s."
    :wrong_cross(cat) => "{cat.label} shouldn't be ruled out of the marked square."
    :last_cat(cat) => "Only {cat.label} is left for the marked square."
    :deduced(step) => "{premise(step, riddle, notes)}. {conclusion(step, notes, hint.marks)}"
  }
}

// What a screen reader is told in place of the picture.
pub fn describe_remark(box: Box, remark: Remark) -> Text {
  place = row_and_column(box, remark.square)
  match remark.verdict {
    :goes_to(cat) => "{capitalized(place)} goes to {cat.label}."
    :ruled_out(cats) if cats.has_several() => "{all_names(cats)} are ruled out of {place}."
    :ruled_out(cats) => "{all_names(cats)} is ruled out of {place}."
    :wrong_paint(cat) => "{capitalized(place)} isn't {cat.label}'s."
    :wrong_cross(cat) => "{cat.label} shouldn't be ruled out of {place}."
    :supposed(cat) => "Suppose that {place} were {cat.label}'s."
    :would_be_ruled_out(cats) => "{all_names(cats)} would be ruled out of {place}."
  }
}

// "Mango", or "Mango, Soot and Tofu".
fn all_names(cats: CatSet) -> Text {
  var labels: List<Text> = cats.list().map(cat => Text(cat.label))
  last = labels.pop() else panic("a remark names a cat")
  if labels.is_empty() { last } else { "{labels.join(", ")} and {last}" }
}

fn premise(step: [Deduction], riddle: Riddle, notes: [CatSet]) -> Text {
  match step[0].conflict {
    :too_much(clue) if clue.length == 0 => demand(clue.border, 0)
    :too_much(clue) => "{demand(clue.border, clue.length)}, and no more"
    :too_little(clue) => {
      room = most_contact(riddle, notes, clue.border)
      "{demand(clue.border, clue.length)}, and only {room} could still be theirs"
    }
    :cut_off(cat, _) if step[0].ruled_out.has(cat) =>
      "{cat.label} is walled off from part of the box"
    :cut_off(cat, _) => "{cat.label} has no other way to join up"
    :deserted(_) => "Every square needs a cat"
  }
}

// This goes by the hint's marks, as the picture does. That shows the cat who gets a square if there
// is one, and otherwise the new crosses.
fn conclusion(step: [Deduction], notes: [CatSet], marks: [Mark]) -> Text {
  is_one = step.all(it => it.square == step[0].square)
  squares = if is_one { "the marked square" } else { "the marked squares" }
  owners = step.map(it => marks[it.square].cat)
  if owners[0] is some(cat) and owners.all(owner => owner == cat) {
    return "So {squares} must be {cat.label}'s."
  }

  ruled_out = Cat.all.filter(cat => step.any(it => it.ruled_out.within(notes[it.square]).has(cat)))
  if ruled_out is [cat] { return "So {squares} can't be {cat.label}'s." }
  if owners.all(owner => owner is none) { return "That rules out the cats shown in {squares}." }
  if not owners.has(none) { return "So each marked square goes to the cat shown in it." }
  "That rules out the ringed cats, and each other marked square goes to the cat shown in it."
}

fn explain_what_if(deduction: Deduction, notes: [CatSet]) -> Text {
  tried = names(deduction.ruled_out)
  other = names(notes[deduction.square].without(deduction.ruled_out))
  var grounds = List<Text>()
  for consequence in deduction.consequences {
    ground = rule_behind(consequence.conflict)
    if not grounds.has(ground) { grounds.push(ground) }
  }

  "What if the marked square were {tried}'s? The ringed crosses would follow, because "
    + "{grounds.join("; ")}. Then {trouble(deduction.conflict)}. So it's {other}'s."
}

fn names(cats: CatSet) -> Text { cats.list().map(cat => cat.label).join(" or ") }

fn rule_behind(conflict: Conflict) -> Text {
  match conflict {
    :too_much(clue) | :too_little(clue) => demand(clue.border, clue.length)
    :cut_off(cat, _) => "{cat.label} is in one piece"
    :deserted(_) => "every square needs a cat"
  }
}

fn trouble(conflict: Conflict) -> Text {
  match conflict {
    :too_much(clue) => "{parties(clue.border)} would touch too much"
    :too_little(clue) => "{parties(clue.border)} couldn't touch enough"
    :cut_off(cat, _) => "{cat.label} would be cut in two"
    :deserted(_) => "a square would have no cat left"
  }
}
