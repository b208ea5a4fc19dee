// One puzzle being played: the work so far, the stroke that's under way, and the steps that can be
// undone.
import extra/undo { History }
import ../rules/box { Box, Square }
import ../rules/cats { Cat, Painting }
import ../rules/notes { Conflict }
import ../rules/puzzle { Puzzle }
import ./dead_end { first_dead_end }
import ./marks { Edit, Mark, blank_marks, painting_from }
import ./work { Ending, Trial, Work }

pub table Tool | label: Str {
  paint        | "Paint"
  cross        | "Rule out"
  erase        | "Erase"
  suppose      | "Suppose"
}

// Why a trial couldn't start.
pub type Refusal = taken(Square, Cat) | crossed_out(Square, Cat) | in_trial

data Stroke {
  // What it does to each square that it enters.
  change: Edit,
  // What it does to its first square, if it ends without having left it.
  tap: Edit,
  square: Square,
  has_moved: Bool = false,
  before: Work,
}

pub type Game {
  pub readonly puzzle: Puzzle,
  pub readonly work: Work,
  pub readonly chosen: Cat = :mango,
  stroke: Stroke? = none,
  history: History<Work> = History<Work>.new(),
  // Whether the player has given up work on the word that Undo can bring it back.
  is_undo_promised: Bool = false,
}
  claim @work.marks.size == @puzzle.riddle.box.size
  claim if @stroke is some(stroke) { stroke.before.marks.size == @work.marks.size }

// Saved work that doesn't fit the box is dropped.
pub fn Game.new(take puzzle: Puzzle, saved: Work = Work([])) -> Game {
  claim identical(result.puzzle, old puzzle)
  claim if saved.marks.size == result.work.marks.size {
    result.work == saved
  } else {
    result.is_blank()
  }

  work = if saved.marks.size == puzzle.riddle.box.size {
    saved
  } else {
    Work(blank_marks(puzzle.riddle))
  }

  Game { puzzle, work }
}

pub fn Game.painting(self) -> Painting {
  claim never panics
  claim result.size == @work.marks.size

  // Each cat has its face, and every other square has what the player put there.
  claim every cat: Cat { result[@puzzle.riddle.face(cat)] == cat }
  claim every square, mark in @work.marks {
    result[square] == mark.cat or any cat: Cat { @puzzle.riddle.face(cat) == square }
  }

  painting_from(@puzzle.riddle, @work.marks)
}

// The win is judged by the rules, and never by a peek at the answer.
pub fn Game.is_solved(self) -> Bool {
  claim never panics
  claim terminates
  claim result == (@painting() == @puzzle.answer)

  @puzzle.riddle.is_solved_by(@painting())
}

// Outside a trial, the player isn't told.
pub fn Game.dead_end(self) -> Conflict? {
  if @work.trial is none { none } else { first_dead_end(@puzzle.riddle, @work.marks) }
}

// The work without the stroke that's under way, which may yet be taken back.
pub fn Game.kept_work(self) -> Work { @stroke?.before else @work }

pub fn Game.is_blank(self) -> Bool { @work.marks.all(mark => mark == Mark {}) }
pub fn Game.can_undo(self) -> Bool { @history.can_undo() }
pub fn Game.can_redo(self) -> Bool { @history.can_redo() }

pub fn Game.choose(edit self, cat: Cat) { @chosen = cat }

// Begins a stroke, which ends by itself if it solves the box. Pressing a face chooses its cat, and
// a stroke that's dragged out of any part of a cat spreads that cat. Suppose acts on this one
// square, or says why it can't.
pub fn Game.press(edit self, square: Square, tool: Tool) -> ignorable Refusal? {
  // A win is never left in a stroke that could be taken back, and no press spoils one.
  claim if @is_solved() { @stroke is none }
  claim if old (@is_solved() and @stroke is none) { @work == old @work }

  // An open trial stays as it is, and there's never a second. A new one has the marks from before.
  claim if @is_solved() {
    old @is_solved() or @work.trial is none
  } else if old @work.trial is not none {
    @work.trial == old @work.trial
  }

  claim if old @stroke is none and result is not none { @work == old @work }
  claim if old (@stroke is none and @work.trial is none) and not @is_solved() {
    @work.trial
      == if tool == :suppose
          and old (@painting()[square] is none and @work.marks[square].is_open_to(@chosen)) {
            some(Trial { square, cat: old @chosen, before: old @work.marks })
          } else {
            none
          }
  }

  @release()
  if @is_solved() { return none }
  if @puzzle.riddle.face_at(square) is some(cat) { @chosen = cat }

  owner = @painting()[square]
  (change, tap): (Edit, Edit) = match (tool, owner) {
    (:paint, some(cat)) => (:paint(cat), if cat == @chosen { :lift } else { :paint(@chosen) })
    (:paint, none) => (:paint(@chosen), :paint(@chosen))
    (:cross, none) if @work.marks[square].crossed.has(@chosen) =>
      (:uncross(@chosen), :uncross(@chosen))
    (:cross, _) => (:cross(@chosen), :cross(@chosen))
    (:erase, _) => (:erase, :erase)
    (:suppose, _) if @work.trial is not none => return :in_trial
    (:suppose, some(cat)) => return :taken(square, cat)
    (:suppose, none) if @work.marks[square].crossed.has(@chosen) =>
      return :crossed_out(square, @chosen)
    (:suppose, none) => (:leave, :leave)
  }

  @stroke = Stroke { change, tap, square, before: @work }
  if tool == :suppose { @work.suppose(square, @chosen) } else { @mark(square, change) }
  if @is_solved() { @release() }
  none
}

// Carries the stroke on to a square, through those on the way, since a fast pointer skips some.
pub fn Game.drag_to(edit self, goal: Square) {
  // Nothing that a drag does is kept until the stroke ends, which a win makes it do.
  claim if @is_solved() { @stroke is none }
  claim @stroke is none or @kept_work() == old @kept_work()
  claim @is_solved() or @work.trial == old @work.trial

  var stroke = @stroke else return
  while stroke.square != goal and not @is_solved() {
    stroke.square = step_toward(@puzzle.riddle.box, stroke.square, goal)
    stroke.has_moved = true
    if stroke.change is :paint(cat) { @chosen = cat }
    @mark(stroke.square, stroke.change)
  }

  @stroke = stroke
  if @is_solved() { @release() }
}

// Ends the stroke, which becomes one step to undo. If it has solved the box, any trial is kept.
pub fn Game.release(edit self) {
  claim @work.trial == if @is_solved() and old @stroke is not none { none } else { old @work.trial }

  stroke = @stroke.take() else return
  if not stroke.has_moved { @mark(stroke.square, stroke.tap) }
  if @is_solved() { @work.end_trial(:keep) }
  if @work != stroke.before { @history.record(stroke.before) }
}

// Takes back a stroke that was interrupted, and returns whether there was one.
pub fn Game.cancel(edit self) -> ignorable Bool {
  claim @work == old @kept_work() and @stroke is none

  stroke = @stroke.take() else return false
  @work = stroke.before
  true
}

pub fn Game.undo(edit self) {
  if @cancel() { return }
  var work = copy @work
  @history.undo(edit work)
  @restore(work)
}

pub fn Game.redo(edit self) {
  @cancel()
  var work = copy @work
  @history.redo(edit work)
  @restore(work)
}

// No proof can see what the history holds, so the size of what it gives back is checked here.
fn Game.restore(edit self, take work: Work) {
  require work.marks.size == @work.marks.size

  @work = work
}

// Puts other marks in place of these and any trial, as one step.
pub fn Game.replace_marks(edit self, take marks: List<Mark>) {
  require marks.size == @puzzle.riddle.box.size
  claim @work == Work(old marks) and @kept_work() == @work

  @step_to(Work(marks))
}

pub fn Game.end_trial(edit self, ending: Ending) {
  claim @work.trial is none and @stroke is none
  claim if ending == :take_back and old @kept_work().trial is some(trial) {
    @work.marks == trial.before
  }

  claim if ending == :keep { @work.marks == old @kept_work().marks }

  var work = @kept_work()
  work.end_trial(ending)
  @step_to(work)
}

fn Game.step_to(edit self, take work: Work) {
  require work.marks.size == @work.marks.size

  @cancel()
  if work != @work { @history.record(replace(edit @work, work)) }
}

// Replaces all of the player's work, which Undo then reaches whatever another tab does.
pub fn Game.give_up_work_for(edit self, take marks: List<Mark>) {
  require marks.size == @puzzle.riddle.box.size
  claim @work == Work(old marks) and @kept_work() == @work

  if not @is_blank() { @is_undo_promised = true }
  @replace_marks(marks)
}

pub fn Game.start_over(edit self) { @give_up_work_for(blank_marks(@puzzle.riddle)) }

// Takes on the work that another tab has left. The steps to undo go, since they'd erase that work,
// unless they've been promised. Then this is one more of them.
pub fn Game.follow(edit self, take work: Work) {
  require work.marks.size == @work.marks.size
  claim @work == old work and @kept_work() == @work

  @step_to(work)
  if not @is_undo_promised { @history.clear() }
}

fn Game.mark(edit self, square: Square, change: Edit) {
  if @puzzle.riddle.face_at(square) is none { @work.mark(square, change) }
}

// One step along a row or a column, so that what a stroke paints is joined by edges.
fn step_toward(box: Box, from: Square, goal: Square) -> Square {
  claim if from != goal and from < box.size and goal < box.size { box.are_beside(from, result) }

  across = box.column(goal) - box.column(from)
  down = box.row(goal) - box.row(from)
  if across.abs() >= down.abs() {
    from + across.clamp(-1, 1)
  } else {
    from + down.clamp(-1, 1) * box.width
  }
}
