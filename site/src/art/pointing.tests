import test_tabs { BrowserTab, TestColor, wait }
import ../helpers/canvas { Floor, board, floor_of, is_like }
import ../helpers/player { note, open_box, open_hint, spoken }
import ../helpers/saves { store_marks }
import ../hints/explain { describe_remark, explain }
import ../hints/hint { hint_for }
import ../hints/remarks { Remark, Verdict }
import ../play/marks { Mark, blank_marks, painting_from }
import ../rules/box { Box, Square }
import ../rules/cats { all_but, only }
import ../rules/puzzle { Puzzle }
import ../setter/levels { Label, Level, first_label }
import ../setter/setter { set_puzzle }
import ./bubbles { thought }
import ./point { point }

with test_tabs

// The cat whose fur has a color, if any.
fn owner_of(color: TestColor) -> Cat? {
  Cat.all.first_where(cat => is_like(color, coat_of(cat).fur))
}

// Reads a hint off the canvas, as a line for each thing that's drawn in each square. Paint has the
// color of a head, so heads are only looked for where `is_bare` says.
fn picture(tab: BrowserTab, box: Box, is_bare: fn(Int) -> Bool) -> List<Text> {
  wait(200ms)
  floor = floor_of(tab, columns: box.width, rows: box.height)
  var seen = List<Text>()
  for square in 0..box.size {
    center = point(F64(square % box.width) + 0.5, F64(square / box.width) + 0.5)
    place = "{box.row(square) + 1},{box.column(square) + 1}"
    if is_like(color_on(tab, floor, center + point(-0.47, 0.0)), highlight) {
      seen.push("{place} frame")
    }

    if is_bare(square) and owner_of(color_on(tab, floor, center + point(0.172, 0.0))) is some(cat) {
      is_supposed = is_like(color_on(tab, floor, center + point(0.0, -0.26)), thought)
      seen.push("{place} {if is_supposed { "supposed" } else { "head" }} {cat.label}")
    }

    // A ring shows between the ears, and the fur to the left of the cross says whose it is.
    for pip in Cat.all.map(place_in_square) {
      if is_like(color_on(tab, floor, center + pip + point(0.0, -0.14)), highlight) {
        cat = owner_of(color_on(tab, floor, center + pip + point(-0.1, 0.01)))
        seen.push("{place} ring {cat?.label else "nobody"}")
      }
    }
  }

  seen
}

fn color_on(tab: BrowserTab, floor: Floor, place: Point) -> TestColor {
  (x, y) = floor.pixel(place.x, place.y)
  tab.color_at(board(), x, y)
}

test "a what-if shows its cat as supposed, and rings just the crosses that would follow" {
  set_time_limit(120s)
  tab = open_hint("/?box=crate&number=7", 10)

  // The top row has two squares of Mango's paint, and the others are faces.
  expect picture(tab, Box(6, 6), square => square is not 0 | 1 | 7 | 8 | 20 | 22 | 26) == [
    "1,3 frame", "1,3 supposed Mango", "1,4 ring Mango", "1,4 ring Soot", "1,4 ring Tofu",
    "1,4 ring Earl",
  ]
}

test "a hint draws the head of the cat that gets each square, and marks no other" {
  set_time_limit(120s)
  expect picture(open_hint("/", 2), Box(4, 4), square => square is 0 | 2 | 5 | 6 | 8 | 10 | 13 | 14)
    == ["1,1 frame", "1,1 head Soot", "3,1 frame", "3,1 head Soot"]
}

// What has to be seen in a remark's square.
fn picture_for(box: Box, remark: Remark) -> List<Text> {
  things: List<Text> = match remark.verdict {
    :goes_to(cat) => ["frame", "head {cat.label}"]
    :ruled_out(cats) => [Text("frame")] + cats.list().map(cat => "ring {cat.label}")
    :wrong_paint(_) | :wrong_cross(_) => ["frame"]
    :supposed(cat) => ["frame", "supposed {cat.label}"]
    :would_be_ruled_out(cats) => cats.list().map(cat => "ring {cat.label}")
  }

  things.map(thing => "{box.row(remark.square) + 1},{box.column(remark.square) + 1} {thing}")
}

// Opens a box with some marks in it, and checks that its hint's words, its picture and what it
// tells a screen reader are all of the same remarks, which it returns.
fn check_hint(tab: BrowserTab, label: Label, puzzle: Puzzle, marks: [Mark]) -> List<Remark> {
  store_marks(tab, "{label.level.name}-{label.number}", marks)
  address = "/?box={label.level.name}&number={label.number}"
  if tab.address() != address { tab.visit(address) }

  // Paint that has been lifted takes a moment to drain away.
  wait(1s)
  tab.click("Hint")

  riddle = puzzle.riddle
  hint = hint_for(puzzle, marks) else panic("there's no hint")
  remarks = remarks_of(hint, riddle, marks)
  painting = painting_from(riddle, marks)
  expect picture(tab, riddle.box, square => painting[square] is none).sorted()
    == remarks.flat_map(it => picture_for(riddle.box, it)).sorted()
  expect note(tab) == explain(hint, riddle, marks)
  expect spoken(tab) == remarks.map(it => describe_remark(riddle.box, it)).join(" ")
  remarks
}

test "each cat's mistake, and each cat's being the last one left, is drawn as it's told" {
  set_time_limit(120s)
  kind = each("wrong paint", "wrong cross", "last cat")
  (tab, puzzle) = (open_box("/"), set_puzzle(first_label))
  for (cat, own, others) in [
    (Cat.mango, 7, 0),
    (:soot, 0, 2),
    (:tofu, 10, 5),
    (:earl, 5, 15),
    (:cocoa, 13, 10),
  ] {
    (square, mark, verdict) = match kind {
      "wrong paint" => (others, Mark { cat }, Verdict.wrong_paint(cat))
      "wrong cross" => (own, Mark { crossed: only(cat) }, Verdict.wrong_cross(cat))
      else => (own, Mark { crossed: all_but(cat) }, Verdict.goes_to(cat))
    }

    var marks = blank_marks(puzzle.riddle)
    marks[square] = mark
    expect check_hint(tab, first_label, puzzle, marks)
      == [Remark { square: Square(square), verdict }]
  }
}

// Each cat that a deduction's remark is about, with how it's drawn.
fn roles_in(remark: Remark) -> List<(Text, Cat)> {
  match remark.verdict {
    :goes_to(cat) => [("gets a square", cat)]
    :ruled_out(cats) => cats.list().map(cat => (Text("is ruled out"), cat))
    :supposed(cat) => [("is supposed", cat)]
    :would_be_ruled_out(cats) => cats.list().map(cat => (Text("would be ruled out"), cat))
    :wrong_paint(_) | :wrong_cross(_) => []
  }
}

// This follows the hints through some boxes, and looks at each that has a cat in a new role.
test "every cat is drawn as it's told, in each role that a deduction can give it" {
  set_time_limit(120s)
  (level, roles) = each(
    (Level.tissues, ["gets a square", "is ruled out"]),
    (Level.crate, ["is supposed", "would be ruled out"]),
  )

  tab = open_box("/")
  var unseen = roles.flat_map(role => Cat.all.map(cat => (Text(role), cat)))
  for number in 1..=20 {
    if unseen.is_empty() { break }

    label = Label { level, number }
    puzzle = set_puzzle(label)
    var marks = blank_marks(puzzle.riddle)
    while hint_for(puzzle, marks) is some(hint) {
      if remarks_of(hint, puzzle.riddle, marks).flat_map(roles_in).any(it => unseen.has(it)) {
        seen = check_hint(tab, label, puzzle, marks).flat_map(roles_in)
        unseen.retain(it => not seen.has(it))
      }

      marks = hint.marks
    }
  }

  expect unseen.is_empty()
}
