// Which box is wanted, and what has been saved of all of them.
import router
import storage
import ./play/game { Game }
import ./play/progress { Progress }
import ./setter/levels { Label }

live saved = storage.slot("too-many-cats", Progress {}, on.outside_change: @outside_changes += 1)

pub live progress = @saved.value

// How many times another tab has saved.
pub var outside_changes = 0

live addressed = Label.read(router.query("box") else "", router.query("number") else "1")

// The box that the address names, or else the one that was open last.
pub live wanted = @addressed else @progress.latest

// The address always names the box, so that it can be shared, and no other tab can change it.
task follow_address {
  restart on @addressed

  label = @wanted
  if @addressed is none { router.replace(address_of(label)) }
  if label != @progress.latest { @saved.change(it => it.latest = label) }
}

pub fn address_of(label: Label) -> Href { "?box={label.level.name}&number={label.number}" }

pub fn open(label: Label) {
  if label != @wanted { router.push(address_of(label)) }
}

pub fn save(label: Label, game: Game) { @saved.change(it => it.record(label, game)) }
