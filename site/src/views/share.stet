// The two buttons that copy a link.
import browser
import icons { Icon }
import widgets/dialog { Dialog }
import widgets/toasts
import ../address
import ../play/game { Game }
import ../play/link { marks_to_send, write_marks }
import ../session
import ./scrolling { ShowShareRow }

// This is offered once a box is solved, and its link has no marks.
pub view ShareBox() {
  fn copy_address() {
    if await Clipboard.write(address.as_typed()) {
      toasts.show("Copied. Whoever opens it gets the same box, unsolved.")
    } else {
      toasts.show("This browser wouldn't copy it. The link is in the address bar.", kind: :error)
    }
  }

  <button on.click={await copy_address()}>
    <Icon name={icons.link}/>
    "Copy a link to this box"
  </button>
}

// What this did is said beside it, since a toast would cover a trial's buttons on a phone.
pub view ShareMarks(game: Game) {
  var is_copied = false
  var left_out_trial = false

  // A link that the browser wouldn't copy.
  var refused: Text? = none

  live kept = game.kept_work()

  // A link is a snapshot, so it's no longer true to say that these marks were copied.
  task forget {
    restart on @kept

    @is_copied = false
  }

  fn copy_marks() {
    (some(label), some(marks)) = (session.current_label, marks_to_send(game)) else return
    link = address.with_marks(label, write_marks(label, marks))
    (@is_copied, @left_out_trial) = (false, @kept.trial is not none)
    if await Clipboard.write(link) { @is_copied = true } else { @refused = link }
  }

  trial_words = if @left_out_trial { " Your trial was left out." } else { "" }

  <div id="share" class="share">
    <button class="ghost" disabled={marks_to_send(game) is none} on.click={await copy_marks()}>
      <Icon name={icons.link}/>
      "Copy a link with my marks"
    </button>
    <small role="status">
      if @is_copied {
        "Link copied.{trial_words}"
        <ShowShareRow/>
      }
    </small>
  </div>
  if @refused is some(link) {
    <Dialog class="by-hand stack light" aria-label="Your link" on.close={@refused = none}>
      <p>"This browser wouldn't copy the link, so copy it from here.{trial_words}"</p>
      <textarea
        aria-label="Link with my marks"
        readonly
        autofocus
        rows="4"
        value={link}
        on.mount={element.select()}
      ></textarea>
      <button class="primary" on.click={@refused = none}>"Back to the cats"</button>
    </Dialog>
  }
}
