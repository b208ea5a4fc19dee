// The page's address, which names the box that's wanted and may carry a link's marks.
import browser
import router
import ./setter/levels { Label }
import ./shelf

live named = Label.read(router.query("box") else "", router.query("number") else "1")

// Whether the address was meant to name a box and doesn't, until the player has been told.
pub live is_box_unreadable =
  @named is none and (router.query("box") is not none or router.query("number") is not none)

// The box that the address names, or else the one that was open last.
pub live wanted = @named else shelf.progress.latest()

// The marks that the address carries, until they've been used or refused.
pub live linked_marks = router.query("marks")

// The address always names the box, so that it can be shared, and no other tab can change it.
task follow_address {
  run while shelf.is_ready
  restart on @named

  label = @wanted
  if @named is none and not @is_box_unreadable {
    router.replace(query_for(label, marks: @linked_marks))
  }

  shelf.remember_opening(label)
}

fn query_for(label: Label, marks: Str? = none) -> Href {
  text = marks else return "?box={label.level.name}&number={label.number}"
  "?box={label.level.name}&number={label.number}&marks={text}"
}

// Leaves just the box's name. A reload or Back would otherwise bring a link's marks back over later
// moves.
pub fn finish_with_link() { router.replace(query_for(@wanted)) }

pub fn open(label: Label) {
  if label != @wanted { router.push(query_for(label)) }
}

// What's in the address bar, just as it was typed. That's a link to the open box, without marks.
pub fn as_typed() -> Text { window.location.href }

// A link with marks is written afresh, so it has nothing else that was typed.
pub fn with_marks(label: Label, marks: Str) -> Text {
  "{window.location.origin}{window.location.pathname}{query_for(label, marks: marks)}"
}
