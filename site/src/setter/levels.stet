// The sizes of box, and the name of each puzzle.
import json { Json }
import ../rules/box { Length }
import ./solver { Effort }

// The setter leaves at least `fewest_clues` of the table's thirty entries on show.
pub table Level | label: Str   | width: Length | height: Length | effort: Effort | fewest_clues: Int {
  tissues       | "Tissue box" | 4             | 4              | :glances       | 22
  shoebox       | "Shoebox"    | 5             | 5              | :glances       | 19
  parcel        | "Parcel"     | 6             | 5              | :glances       | 0
  crate         | "Crate"      | 6             | 6              | :what_ifs      | 0
}

Level is Json

pub type BoxNumber = Int where 1 <= it <= 99_999

// The same label gives everyone the same puzzle, so a link to one can be shared.
pub data Label is Json { level: Level, number: BoxNumber }

pub const first_label = Label { level: :tissues, number: 1 }

pub fn Label.read(level: Str, number: Str) -> Label? {
  Label { level: try Level.from_name(level), number: try BoxNumber.of(try number.to_int()) }
}

pub fn Label.squares(self) -> Int { @level.width * @level.height }

// A box of the same level that's some places on, or none if the numbers don't go that far.
pub fn Label.moved(self, places: Int) -> Label? {
  Label { ..self, number: try BoxNumber.of(@number + places) }
}

// A link that's written for a box names that box.
pub proof fn link_reads_back(label: Label) {
  claim Label.read(label.level.name, "{label.number}") == label
}
