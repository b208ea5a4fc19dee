// What the player has put on the squares.
import json { Json }
import ../rules/cats { Cat, CatSet, Painting, every_cat, only }
import ../rules/notes { Notes }
import ../rules/riddle { Riddle }

// A square keeps its crosses under the paint, so that lifting a cat brings them back.
pub data Mark is Json { cat: Cat? = none, crossed: CatSet = 0 }

pub type Edit = paint(Cat) | lift | cross(Cat) | uncross(Cat) | erase | leave

pub fn blank_marks(riddle: Riddle) -> List<Mark> { List.filled(riddle.box.size, Mark {}) }

// The faces are laid over the marks, so that no stroke, undo or saved game can cover one.
pub fn painting_from(riddle: Riddle, marks: [Mark]) -> Painting {
  require marks.size == riddle.box.size
  claim result.size == marks.size
  claim every at in 0..marks.size { result[at] == (riddle.face_at(at) else marks[at].cat) }

  List.filled_by(marks.size, square => {
    if riddle.face_at(square) is some(cat) { cat } else { marks[square].cat }
  })
}

// What the marks say about which cats each square might have.
pub fn notes_from(riddle: Riddle, marks: [Mark]) -> Notes {
  require marks.size == riddle.box.size

  List.filled_by(marks.size, square => {
    if riddle.face_at(square) is some(cat) { only(cat) } else { marks[square].options() }
  })
}

pub fn Mark.options(self) -> CatSet {
  if @cat is some(cat) { only(cat) } else { every_cat.without(@crossed) }
}

pub fn Mark.is_open_to(self, cat: Cat) -> Bool { @cat is none and not @crossed.has(cat) }

pub fn Mark.edited(self, change: Edit) -> Mark {
  match change {
    :paint(cat) => Mark { ..self, cat }
    :lift => Mark { ..self, cat: none }
    :cross(_) | :uncross(_) if @cat is not none => self
    :cross(cat) => Mark { crossed: @crossed.plus(cat) }
    :uncross(cat) => Mark { crossed: @crossed.without(only(cat)) }
    :erase => Mark {}
    :leave => self
  }
}
