import icons { Icon }
import widgets/dialog { Dialog }
import widgets/shortcuts
import ./commands { commands }

pub view Help() {
  var is_open = false

  <button
    class="plain round"
    aria-label="How to play"
    data-tip="How to play"
    on.click={@is_open = true}
  >
    <Icon name={icons.circle_question_mark}/>
  </button>
  if @is_open {
    <Dialog class="help light" aria-label="How to play" on.close={@is_open = false}>
      <header>
        <h2>"How to play"</h2>
        <button class="primary" on.click={@is_open = false}>"Back to the cats"</button>
      </header>
      <Rules/>
      <Controls/>
    </Dialog>
  }
}

view Rules() {
  <p>"Five cats have poured themselves into one box. Work out which cat has each square."</p>
  <ul>
    <li>
      <b>"Every square has a cat, "</b>"and each cat is one connected piece with its face in it."
    </li>
    <li>
      <b>"The table counts edges. "</b>
      "It says how many each cat shares with each other cat, and with each side of the box. "
      "“1/3” is one made, out of three. Point at an entry to see the edges that it counts."
    </li>
    <li>
      <b>"A zero "</b>"means no touching, and " <b>"a question mark "</b>"could be any number."
    </li>
    <li><b>"Corners never count, "</b>"either as touching or for joining a cat up."</li>
  </ul>
  <p>
    "Each box has one answer, and you never need to guess. Start with the zeros and the sides. "
    "In a crate, you'll also have to try one of a square's last two cats, and see what goes wrong."
  </p>
}

view Trials() {
  <h3>"Trials"</h3>
  <ul>
    <li>
      <b>"Suppose "</b>"tries the chosen cat in a bare square, and so does a what-if's "
      <b>"Let me try it. "</b>
      "Then mark what would follow. The trial's marks have thought bubbles, "
      "your earlier marks can't be lost, and there are no hints."
    </li>
    <li>
      <b>"A dead end "</b>"means that the marks can't all be right. It goes only by what's on "
      "screen, so a wrong cat may show none."
    </li>
    <li>
      <b>"Keep it "</b>"makes the trial's marks ordinary. "
      <b>"Take it back "</b>"removes them all. "
      <b>"It can't be "</b>"does that too, and crosses the supposed cat out of its square."
    </li>
  </ul>
}

view Controls() {
  <h3>"Painting"</h3>
  <ul>
    <li>"Drag out from any part of a cat to spread it."</li>
    <li>
      "Tap a face, or a name at the left of the table, to choose a cat. Tap a square to paint it, and again to clear it."
    </li>
    <li>"To note where the chosen cat can't go, use Rule out, or right-click."</li>
    <li>
      "With the focus on the box, the arrows move, Space taps, and Shift with an arrow drags."
    </li>
    <li>"From a name in the table, the arrows point at its entries."</li>
  </ul>
  <Trials/>
  <h3>"Showing a friend"</h3>
  <p>
    <b>"Copy a link with my marks "</b>
    "lets a friend, or you on another device, carry on from your paint and crosses as they are now. "
    "An open trial is left out."
  </p>
  <h3>"Keys"</h3>
  <shortcuts.Sheet commands={commands}/>
}
