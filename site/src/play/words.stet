// The sentences that the page says about the table and the box.
import ../rules/box { Box, Square }
import ../rules/cats { Cat }
import ../rules/contact { Border }
import ../rules/notes { Conflict, least_contact, most_contact }
import ../rules/riddle { Riddle }
import ./game { Game, Refusal, Tool }
import ./marks { Mark, notes_from }
import ./tally { Entry }

pub fn edges(count: Int) -> Text { count.with_noun("edge", "edges") }

// "Mango and Soot", or "Mango and the top".
pub fn parties(border: Border) -> Text {
  match border {
    :between(a, b) => "{a.label} and {b.label}"
    :along(cat, :top) => "{cat.label} and the top"
    :along(cat, :bottom) => "{cat.label} and the bottom"
    :along(cat, side) => "{cat.label} and the {side.name} side"
  }
}

// What the table demands, as in "Mango and Soot share 3 edges".
pub fn demand(border: Border, length: Int) -> Text {
  match (border, length) {
    (:between(_, _), 0) => "{parties(border)} refuse to touch"
    (:along(_, _), 0) => "{parties(border)} never touch"
    else => "{parties(border)} share {edges(length)}"
  }
}

pub fn describe_entry(border: Border, entry: Entry) -> Text {
  wanted = entry.wanted else return "{parties(border)} may share any length: {entry.made} made."
  progress = match entry.standing() {
    :owing(count) => ": {entry.made} made, {count} owed"
    :over(count) => ": {entry.made} made, {count} too many"
    else => if wanted == 0 { "" } else { ": all made" }
  }

  "{demand(border, wanted)}{progress}."
}

// What there is left to do in a box that isn't solved.
pub fn describe_progress(riddle: Riddle, painting: [Cat?]) -> Text {
  bare = painting.count(owner => owner is none)
  if bare > 0 { return "{bare.with_noun("square", "squares")} left to fill." }

  if Cat.all.first_where(cat => not riddle.is_in_one_piece(painting, cat)) is some(cat) {
    return "The box is full, but {cat.label} is in pieces."
  }

  wrong = riddle.clues.count(clue => not riddle.is_met(painting, clue))
  "The box is full, but {wrong.with_noun("entry is", "entries are")} off."
}

pub fn row_and_column(box: Box, square: Square) -> Text {
  "row {box.row(square) + 1}, column {box.column(square) + 1}"
}

pub fn capitalized(words: Str) -> Text { words[..1].upper_ascii() + words[1..] }

// What a screen reader says of the square that the cursor is on.
pub fn describe_square(game: Game, square: Square) -> Text {
  riddle = game.puzzle.riddle
  (trial, added) = (game.work.trial, game.work.added_by_trial(square))
  contents = match game.painting()[square] {
    some(cat) if riddle.face(cat) == square => "{cat.label}'s face"
    some(cat) if trial is none => "{cat.label}"
    some(cat) if trial?.square == square => "{cat.label}, supposed"
    some(cat) => "{cat.label}, {origin(added.cat == cat)}"
    none => "bare"
      + game.work.marks[square].crossed.list()
        .map(cat => {
          if trial is none {
            ", not {cat.label}"
          } else {
            ", not {cat.label} {origin(added.crossed.has(cat))}"
          }
        })
        .join("")
  }

  "{capitalized(row_and_column(riddle.box, square))}: {contents}."
}

fn origin(is_added: Bool) -> Str {
  if is_added { "in this trial" } else { "from before the trial" }
}

// What a tool would do, with the cat that's chosen.
pub fn describe_tool(tool: Tool, cat: Cat) -> Text {
  match tool {
    :paint => "Drag out from any cat to spread it, or tap a square to give it to {cat.label}."
    :cross => "Tap or drag over bare squares to note that {cat.label} can't have them."
    :erase => "Tap or drag over squares to clear their paint and crosses."
    :suppose => "Tap a bare square to try {cat.label} there. You can take it all back."
  }
}

pub fn describe_refusal(box: Box, refusal: Refusal) -> Text {
  match refusal {
    :taken(square, cat) =>
      "{capitalized(row_and_column(box, square))} is already taken by {cat.label}."
    :crossed_out(square, cat) =>
      "{cat.label} is already crossed out of {row_and_column(box, square)}."
    :in_trial => "One trial at a time, so end this one first."
  }
}

// What the player would give up for a link's marks.
pub fn describe_loss(game: Game) -> Text {
  if game.is_solved() {
    return "You've solved this box. They would replace your answer, and you'd keep its tick."
  }

  work = if game.work.trial is none { "your own marks" } else { "your own marks and your trial" }
  "They would replace {work} in this box. Undo can bring yours back, until you reload or leave it."
}

pub fn describe_dead_end(riddle: Riddle, marks: [Mark], dead_end: Conflict) -> Text {
  notes = notes_from(riddle, marks)
  match dead_end {
    :deserted(square) => "{capitalized(row_and_column(riddle.box, square))} has no cat left."
    :too_much(clue) => {
      made = least_contact(riddle, notes, clue.border)
      "{parties(clue.border)} have {edges(made)} where the entry is {clue.length}."
    }
    :too_little(clue) => {
      room = most_contact(riddle, notes, clue.border)
      "{parties(clue.border)} need {edges(clue.length)} and can have only {room}."
    }
    :cut_off(cat, square) => "{cat.label} is cut off at {row_and_column(riddle.box, square)}."
  }
}
