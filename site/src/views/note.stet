// The note under the table, which says whatever matters most just now.
import ../play/game { Game }
import ../play/tally { entry_for }
import ../play/words { describe_entry, describe_progress }
import ../session

pub view Note(game: Game) {
  riddle = game.puzzle.riddle

  <div class="note" role="status">
    if game.is_solved() {
      <h2>"They fit!"</h2>
    } else if session.spotlight is some(border) {
      <p>{describe_entry(border, entry_for(riddle, game.painting(), border))}</p>
    } else if game.is_blank() {
      <p>
        "Drag out from a face to pour that cat. Fill every square, so that each cat is in one piece "
        "and shares just as many edges as the table says."
      </p>
    } else {
      <p>{describe_progress(riddle, game.painting())}</p>
    }
  </div>
}
