// The page's state, and all that changes it.
import ./play/game { Game, Tool }
import ./rules/box { Square }
import ./setter/levels { Label }
import ./setter/setter { set_puzzle }

pub var current: Game? = Game(set_puzzle(Label { level: :tissues, number: 1 }))
pub var tool = Tool.paint

pub fn press(square: Square) { play(it => it.press(square, @tool)) }
pub fn drag_to(square: Square) { play(it => it.drag_to(square)) }
pub fn release() { play(it => it.release()) }
pub fn cancel() { play(it => it.cancel()) }

fn play(move: fn(edit Game)) {
  if edit @current is some(playing) { move(edit playing) }
}
