// The first release kept all its progress in one text, which is still read and never written.
import json { Json }
import ../setter/levels { Label, first_label }
import ./marks { Mark }

pub data OldGame is Json { label: Label, marks: List<Mark> }

// `games` has the unfinished ones, with the most recently played last.
pub data OldSave is Json {
  latest: Label = first_label,
  solved: List<Label> = [],
  games: List<OldGame> = [],
}
