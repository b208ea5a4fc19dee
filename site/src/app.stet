import ./session
import ./views/board { Board }
import ./views/note { Note }
import ./views/slip { Slip }
import ./views/toolbar { Toolbar }

view Page() {
  <div class="page">
    <header class="masthead">
      <h1>"Too Many Cats, " <em>"One Box"</em></h1>
    </header>
    if session.current is some(game) {
      <main>
        <Board box={game.puzzle.riddle.box}/>
        <section class="slip light" aria-label="Packing slip">
          <Slip game={game}/>
          <Toolbar game={game}/>
          <Note game={game}/>
        </section>
      </main>
    }
  </div>
}
