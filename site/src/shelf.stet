// Which box is wanted, and what has been saved of all of them.
import json
import router
import storage
import ./play/game { Game }
import ./play/old_save { OldSave }
import ./play/progress { Progress }
import ./setter/levels { Label }
import ./vault

pub var progress = Progress {}

// No box is opened until the progress has been read.
pub var is_ready = false

// How many times the progress has been read, as it is again whenever another tab saves.
pub var readings = 0

live old_save = storage.slot("too-many-cats", OldSave {}, on.outside_change: read_progress())
live other_tabs = storage.watch(vault.prefix, on.outside_change: read_progress())

task start {
  await vault.open()
  @is_ready = true
  read_progress()
}

fn read_progress() {
  if not @is_ready { return }

  @progress = Progress.read(vault.read())
  inherited = copy @old_save.value
  change(it => it.take_in(inherited))
  @readings += 1
}

live addressed = Label.read(router.query("box") else "", router.query("number") else "1")

// The box that the address names, or else the one that was open last.
pub live wanted = @addressed else @progress.latest()

// The address always names the box, so that it can be shared, and no other tab can change it.
task follow_address {
  run while @is_ready
  restart on @addressed

  label = @wanted
  if @addressed is none { router.replace(address_of(label)) }
  change(it => it.open(label))
}

pub fn address_of(label: Label) -> Href { "?box={label.level.name}&number={label.number}" }

pub fn open(label: Label) {
  if label != @wanted { router.push(address_of(label)) }
}

pub fn save(label: Label, game: Game) { change(it => it.record(label, game)) }

// Only the records that differ are written, so another tab's work in other boxes is safe.
fn change(make_change: fn(edit Progress)) {
  before = copy @progress
  make_change(edit @progress)
  changed = @progress.records.filter((key, record) => before.records.get(key) != record)
  vault.write(changed.map((key, record) => (key.name(), json.encode(record))))
}
