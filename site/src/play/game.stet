// One puzzle being played: the marks, the stroke that's under way, and the steps that can be
// undone.
import extra/undo { History }
import ../rules/box { Box, Square }
import ../rules/cats { Cat, Painting }
import ../rules/puzzle { Puzzle }
import ./marks { Edit, Mark, blank_marks, painting_from }

pub table Tool | label: Str {
  paint        | "Paint"
  cross        | "Rule out"
  erase        | "Erase"
}

data Stroke {
  // What it does to each square that it enters.
  change: Edit,
  // What it does to its first square, if it ends without having left it.
  tap: Edit,
  square: Square,
  has_moved: Bool = false,
  before: List<Mark>,
}

pub type Game {
  pub readonly puzzle: Puzzle,
  pub readonly marks: List<Mark>,
  pub readonly chosen: Cat = :mango,
  stroke: Stroke? = none,
  history: History<List<Mark>> = History<List<Mark>>.new(),
}
  claim @marks.size == @puzzle.riddle.box.size
  claim if @stroke is some(stroke) { stroke.before.size == @marks.size }

// Saved marks that don't fit the box are dropped.
pub fn Game.new(take puzzle: Puzzle, saved: [Mark] = []) -> Game {
  claim identical(result.puzzle, old puzzle)
  claim if saved.size == result.marks.size { result.marks == saved } else { result.is_blank() }

  marks: List<Mark> = if saved.size == puzzle.riddle.box.size {
    saved
  } else {
    blank_marks(puzzle.riddle)
  }

  Game { puzzle, marks }
}

pub fn Game.painting(self) -> Painting {
  claim never panics
  claim result.size == @marks.size

  // Each cat has its face, and every other square has what the player put there.
  claim every cat: Cat { result[@puzzle.riddle.face(cat)] == cat }
  claim every square, mark in @marks {
    result[square] == mark.cat or any cat: Cat { @puzzle.riddle.face(cat) == square }
  }

  painting_from(@puzzle.riddle, @marks)
}

// The win is judged by the rules, and never by a peek at the answer.
pub fn Game.is_solved(self) -> Bool {
  claim never panics
  claim terminates
  claim result == (@painting() == @puzzle.answer)

  @puzzle.riddle.is_solved_by(@painting())
}

// The marks without the stroke that's under way, which may yet be taken back.
pub fn Game.kept_marks(self) -> List<Mark> { @stroke?.before else @marks }

pub fn Game.is_blank(self) -> Bool { @marks.all(mark => mark == Mark {}) }
pub fn Game.can_undo(self) -> Bool { @history.can_undo() }
pub fn Game.can_redo(self) -> Bool { @history.can_redo() }

pub fn Game.choose(edit self, cat: Cat) { @chosen = cat }

// Begins a stroke, which ends by itself if it solves the box. Pressing a face chooses its cat, and
// a stroke that's dragged out of any part of a cat spreads that cat.
pub fn Game.press(edit self, square: Square, tool: Tool) {
  // A win is never left in a stroke that could be taken back, and no press spoils one.
  claim if @is_solved() { @stroke is none }
  claim if old (@is_solved() and @stroke is none) { @marks == old @marks }

  @release()
  if @is_solved() { return }
  if @puzzle.riddle.face_at(square) is some(cat) { @chosen = cat }

  owner = @painting()[square]
  (change, tap): (Edit, Edit) = match (tool, owner) {
    (:paint, some(cat)) => (:paint(cat), if cat == @chosen { :lift } else { :paint(@chosen) })
    (:paint, none) => (:paint(@chosen), :paint(@chosen))
    (:cross, none) if @marks[square].crossed.has(@chosen) => (:uncross(@chosen), :uncross(@chosen))
    (:cross, _) => (:cross(@chosen), :cross(@chosen))
    (:erase, _) => (:erase, :erase)
  }

  @stroke = Stroke { change, tap, square, before: @marks }
  @mark(square, change)
  if @is_solved() { @release() }
}

// Carries the stroke on to a square, through those on the way, since a fast pointer skips some.
pub fn Game.drag_to(edit self, goal: Square) {
  // Nothing that a drag does is kept until the stroke ends, which a win makes it do.
  claim if @is_solved() { @stroke is none }
  claim @stroke is none or @kept_marks() == old @kept_marks()

  var stroke = @stroke else return
  while stroke.square != goal and not @is_solved() {
    stroke.square = step_toward(@puzzle.riddle.box, stroke.square, goal)
    stroke.has_moved = true
    if stroke.change is :paint(cat) { @chosen = cat }
    @mark(stroke.square, stroke.change)
  }

  @stroke = stroke
  if @is_solved() { @release() }
}

// Ends the stroke, which becomes one step to undo.
pub fn Game.release(edit self) {
  stroke = @stroke.take() else return
  if not stroke.has_moved { @mark(stroke.square, stroke.tap) }
  if @marks != stroke.before { @history.record(stroke.before) }
}

// Takes back a stroke that was interrupted, and returns whether there was one.
pub fn Game.cancel(edit self) -> ignorable Bool {
  claim @marks == old @kept_marks() and @stroke is none

  stroke = @stroke.take() else return false
  @marks = stroke.before
  true
}

pub fn Game.undo(edit self) {
  if @cancel() { return }
  var marks = copy @marks
  @history.undo(edit marks)
  @restore(marks)
}

pub fn Game.redo(edit self) {
  @cancel()
  var marks = copy @marks
  @history.redo(edit marks)
  @restore(marks)
}

// No proof can see what the history holds, so the size of what it gives back is checked here.
fn Game.restore(edit self, take marks: List<Mark>) {
  require marks.size == @marks.size

  @marks = marks
}

// Puts other marks in place of these, as one step.
pub fn Game.replace_marks(edit self, take marks: List<Mark>) {
  require marks.size == @puzzle.riddle.box.size
  claim @marks == old marks and @kept_marks() == @marks

  @cancel()
  if marks != @marks { @history.record(replace(edit @marks, marks)) }
}

pub fn Game.start_over(edit self) { @replace_marks(blank_marks(@puzzle.riddle)) }

fn Game.mark(edit self, square: Square, change: Edit) {
  if @puzzle.riddle.face_at(square) is none { @marks[square] = @marks[square].edited(change) }
}

// One step along a row or a column, so that what a stroke paints is joined by edges.
fn step_toward(box: Box, from: Square, goal: Square) -> Square {
  claim if from != goal and from < box.size and goal < box.size { box.are_beside(from, result) }

  across = box.column(goal) - box.column(from)
  down = box.row(goal) - box.row(from)
  if across.abs() >= down.abs() {
    from + across.clamp(-1, 1)
  } else {
    from + down.clamp(-1, 1) * box.width
  }
}
