// Marks as a link carries them: two hex digits for each square, and then eight that check them.
// Links outlive the page that wrote them, so this has to go on reading as it does.
import codec
import crc
import ../rules/cats { Cat }
import ../rules/riddle { Riddle }
import ../setter/levels { Label }
import ./game { Game }
import ./marks { Mark }

// What a link to a game would carry. This is none if that's nothing, or the box is solved.
pub fn marks_to_send(game: Game) -> List<Mark>? {
  // No trial's guess and no half-made stroke is sent, and every other mark that's on show is.
  spec kept = game.kept_work()
  spec sure = kept.trial?.before else kept.marks
  claim if result is some(marks) {
    fits(game.puzzle.riddle, marks) and every square, mark in sure {
      game.puzzle.riddle.faces.has(square) or marks[square] == mark
    }
  }

  claim (result is none)
    == (game.is_solved()
      or every square, mark in sure { game.puzzle.riddle.faces.has(square) or mark == Mark {} })

  // Only a damaged save has a mark under a face, but a link with one would be refused.
  var marks = game.kept_work().sure_marks()
  for face in game.puzzle.riddle.faces { marks[face] = Mark {} }
  if game.is_solved() or marks.all(mark => mark == Mark {}) { none } else { marks }
}

pub fn write_marks(label: Label, marks: [Mark]) -> Text {
  // A chat message leaves letters and digits alone.
  claim result.size == 2 * marks.size + 8 and codec.is_hex(result)

  codec.hex(sealed(label, marks.map(byte_of)))
}

// This is none if the text is cut short or damaged, or its marks don't fit the box.
pub fn read_marks(label: Label, riddle: Riddle, text: Str) -> List<Mark>? {
  // Anyone can write a link, so no text may break the page.
  claim never panics
  claim if result is some(marks) { fits(riddle, marks) }

  bytes = try codec.from_hex(text)
  size = riddle.box.size
  if bytes.size != size + 4 or bytes != sealed(label, bytes[..size]) { return none }
  if not bytes[..size].all(is_mark) { return none }

  marks = bytes[..size].map(mark_of)
  if Cat.all.all(cat => marks[riddle.face(cat)] == Mark {}) { marks } else { none }
}

// Whether there's a mark for each square, and nothing under a face.
spec fn fits(riddle: Riddle, marks: [Mark]) -> Bool {
  marks.size == riddle.box.size and every cat: Cat { marks[riddle.face(cat)] == Mark {} }
}

// The friend gets exactly the marks that were written, or none at all if the text is cut short.
pub proof fn marks_read_back(label: Label, riddle: Riddle, marks: [Mark], cut: Str) {
  require fits(riddle, marks)
  claim read_marks(label, riddle, write_marks(label, marks)) == marks
  claim if cut.size < write_marks(label, marks).size { read_marks(label, riddle, cut) is none }
}

// The check covers the box's name too, so that no other box of the same size takes these marks.
fn sealed(label: Label, bytes: [u8]) -> List<u8> {
  var all = concat([bytes])
  all.put_be32(crc.crc32(crc.crc32(0, "{label.level.name}-{label.number}"), bytes))
  all
}

// The low five bits are the crosses, and the rest count the cats from 1, with 0 for a bare square.
fn byte_of(mark: Mark) -> u8 {
  paint = if mark.cat is some(cat) { Int(cat) + 1 } else { 0 }
  u8(paint * 32 + mark.crossed)
}

fn is_mark(byte: u8) -> Bool { byte / 32 <= Cat.all.size }

fn mark_of(byte: u8) -> Mark {
  Mark { cat: Cat.all.get(Int(byte / 32) - 1), crossed: byte % 32 }
}
