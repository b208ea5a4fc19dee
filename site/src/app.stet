import ./session
import ./views/board { Board }

view Page() {
  <main>
    <h1>"Too Many Cats, One Box"</h1>
    if session.current is some(game) { <Board box={game.puzzle.riddle.box}/> }
  </main>
}
