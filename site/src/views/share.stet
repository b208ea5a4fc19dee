// The button that copies a link with the player's marks. What it did is said beside it, since a
// toast would cover a trial's buttons on a phone.
import browser
import icons { Icon }
import widgets/dialog { Dialog }
import ../play/game { Game }
import ../play/link { marks_to_send, write_marks }
import ../session
import ../shelf

pub view Share(game: Game) {
  var is_copied = false
  var left_out_trial = false

  // A link that the browser wouldn't copy.
  var refused: Text? = none

  live kept = game.kept_work()

  // A link is a snapshot, so it's no longer true to say that these marks were copied.
  task forget {
    restart on @kept

    @is_copied = false
  }

  // The button can be pressed while it's half out of the window.
  task show_answer {
    restart on @is_copied

    if @is_copied { Window.scroll_into_view("share") }
  }

  fn copy_link() {
    (some(label), some(marks)) = (session.current_label, marks_to_send(game)) else return
    address = shelf.address_of(label, marks: write_marks(label, marks))
    link = "{window.location.origin}{window.location.pathname}{address}"
    (@is_copied, @left_out_trial) = (false, @kept.trial is not none)
    if await Clipboard.write(link) { @is_copied = true } else { @refused = link }
  }

  trial_words = if @left_out_trial { " Your trial was left out." } else { "" }

  <div id="share" class="share">
    <button class="ghost" disabled={marks_to_send(game) is none} on.click={await copy_link()}>
      <Icon name={icons.link}/>
      "Copy a link with my marks"
    </button>
    <small role="status">
      if @is_copied { "Link copied.{trial_words}" }
    </small>
  </div>
  if @refused is some(link) {
    <Dialog class="by-hand stack light" aria-label="Your link" on.close={@refused = none}>
      <p>"This browser wouldn't copy the link, so copy it from here.{trial_words}"</p>
      <textarea
        aria-label="Link with my marks"
        readonly
        autofocus
        rows="4"
        value={link}
        on.mount={element.select()}
      ></textarea>
      <button class="primary" on.click={@refused = none}>"Back to the cats"</button>
    </Dialog>
  }
}
