// The single-text save, which is the oldest form of save. It has all of a player's progress in one
// text, and is still read but never written.
import json { Json }
import ../setter/levels { Label, first_label }
import ./marks { Mark }

pub data OldGame is Json { label: Label, marks: List<Mark> }

// `games` has the unfinished ones, with the most recently played last.
pub data OldSave is Json {
  latest: Label = first_label,
  solved: List<Label> = [],
  games: List<OldGame> = [],
}

// As much of a save as can be read.
pub fn OldSave.read(text: Str) -> OldSave {
  var save = decode(text) else salvage(text)
  save.games.retain(game => game.marks.size == game.label.squares())
  save
}

// Whether `read` gets all of a save. A sound one never names a box twice in one list.
pub fn is_whole(text: Str) -> Bool {
  save = decode(text) else return false
  save == OldSave.read(text)
    and Set.of(save.solved).size == save.solved.size
    and Set.of(save.games.map(game => game.label)).size == save.games.size
}

const field_names: List<Text> = [
  "latest", "solved", "games", "label", "marks", "level", "number", "cat", "crossed",
]

// The decoder would skip a field whose name is damaged. A strict one wouldn't, but it makes the
// page a fifth larger.
fn decode(text: Str) -> OldSave? {
  pieces = text.split('"').list()
  for at in 1..pieces.size {
    if pieces[at].trim().starts_with(":") and not field_names.has(pieces[at - 1]) { return none }
  }

  json.try_decode<OldSave>(text)
}

// One lost quote or bracket stops a parser from finding any later entry. So this finds each entry
// by the words around it, and parses it alone.
fn salvage(text: Str) -> OldSave {
  var games = List<OldGame>()
  for piece in text.split_text(`"label"`) {
    (fields, some(_)) = piece.cut(']') else continue
    games.push(json.try_decode<OldGame>(`{"label"` + fields + "]}") else continue)
  }

  OldSave {
    latest: labels_under(text, `"latest"`).first() else first_label,
    solved: labels_under(text, `"solved"`),
    games,
  }
}

// The labels that come after a field's name, and before anything that belongs to another field.
fn labels_under(text: Str, name: Str) -> List<Label> {
  var section = text.cut_text(name).1 else return []
  for other in [`"latest"`, `"solved"`, `"games"`, `"label"`] {
    section = section.cut_text(other).0
  }

  section.split('{').list().filter_map(piece => {
    (fields, some(_)) = piece.cut('}') else return none
    json.try_decode<Label>("\{{fields}}")
  })
}
