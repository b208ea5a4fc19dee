// The page's state, and all that changes it.
import ./play/game { Game, Tool }
import ./rules/box { Square }
import ./rules/cats { Cat }
import ./rules/contact { Border }
import ./setter/levels { Label }
import ./setter/setter { set_puzzle }

pub var current: Game? = Game(set_puzzle(Label { level: :tissues, number: 1 }))
pub var tool = Tool.paint

// The entry of the table that the pointer is on.
pub var spotlight: Border? = none

pub fn pick_up(new_tool: Tool) { @tool = new_tool }
pub fn point_out(border: Border?) { @spotlight = border }

pub fn choose(cat: Cat) { play(it => it.choose(cat)) }
pub fn undo() { play(it => it.undo()) }
pub fn redo() { play(it => it.redo()) }
pub fn start_over() { play(it => it.start_over()) }
pub fn press(square: Square, with_tool: Tool) { play(it => it.press(square, with_tool)) }
pub fn drag_to(square: Square) { play(it => it.drag_to(square)) }
pub fn release() { play(it => it.release()) }
pub fn cancel() { play(it => it.cancel()) }

fn play(move: fn(edit Game)) {
  if edit @current is some(playing) { move(edit playing) }
}
