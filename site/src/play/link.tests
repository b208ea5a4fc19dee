import ../rules/cats { every_cat, only }
import ../setter/levels { Level, first_label }
import ../setter/known { first_box }
import ../rules/sketches { riddle_of }
import ./marks { blank_marks }
import ../helpers/pinned_link { pinned_marks }

fn riddle_for(level: Level) -> Riddle { riddle_of(first_box(level).answer) }

// What the pinned link stands for.
fn first_marks() -> List<Mark> {
  var marks = blank_marks(riddle_for(:tissues))
  marks[0] = Mark { cat: :soot }
  marks[8] = Mark { crossed: only(:tofu).plus(:earl) }
  marks
}

fn read_first(text: Str) -> List<Mark>? { read_marks(first_label, riddle_for(:tissues), text) }

test "a link that has been sent goes on meaning the same marks" {
  expect write_marks(first_label, first_marks()) == pinned_marks
  expect read_first(pinned_marks) == first_marks()
}

test "any marks read back in any size of box, and none do if they're cut short" (
  label: Label,
  drawn: [Mark; 36],
) {
  riddle = riddle_for(label.level)
  marks = List.filled_by(riddle.box.size, square => {
    if riddle.face_at(square) is none { drawn[square] } else { Mark {} }
  })

  text = write_marks(label, marks)
  expect read_marks(label, riddle, text) == marks
  expect text.bytes.all(letter => letter is '0'..='9' | 'a'..='f')
  for size in 0..text.size { expect read_marks(label, riddle, text[..size]) is none }
}

test "marks with a character changed, lost or added can't be read" {
  for at in 0..pinned_marks.size {
    (before, after) = (pinned_marks[..at], pinned_marks[at + 1..])
    expect read_first(before + after) is none
    for other in "0 1 2 3 4 5 6 7 8 9 a b c d e f g % é".split(' ') {
      changed = before + other + after
      expect changed == pinned_marks or read_first(changed) is none
      expect read_first(before + other + pinned_marks[at..]) is none
    }
  }
}

test "marks don't fit another box, even one with room for them" {
  label = each(Label { level: :tissues, number: 2 }, Label { level: :shoebox, number: 1 })
  expect read_marks(label, riddle_for(:tissues), pinned_marks) is none
  expect read_marks(first_label, riddle_for(:shoebox), pinned_marks) is none
}

test "a mark on a face, or a sixth cat, doesn't fit even if its check is right" {
  (square, byte) = each(
    (3, byte_of(Mark { cat: :mango })),
    (12, byte_of(Mark { crossed: every_cat })),
    (0, u8(192)),
    (15, u8(255)),
  )

  var bytes = first_marks().map(byte_of)
  expect read_first(codec.hex(sealed(first_label, bytes))) == first_marks()
  bytes[square] = byte
  expect read_first(codec.hex(sealed(first_label, bytes))) is none
}
