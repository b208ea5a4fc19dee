// What has been saved of all the boxes.
import json
import storage
import ./damage
import ./database
import ./play/game { Game }
import ./play/old_save { OldSave }
import ./play/progress { Progress }
import ./setter/levels { Label }
import ./vault

pub var progress = Progress {}

// No box is opened until the progress has been read.
pub var is_ready = false

// How many times the progress has been read, as it is again whenever another tab saves.
pub var readings = 0

const old_key = "too-many-cats"

live old_save =
  storage.slot(old_key, OldSave {}, from_text: read_old_save, on.outside_change: read_progress())

live other_tabs = storage.watch(vault.prefix, on.outside_change: read_progress())

fn read_old_save(text: Str) -> OldSave? { OldSave.read(text) }

task start {
  run while database.is_wait_over

  @is_ready = true
  read_progress()
  database.warn_if_missing()
}

fn read_progress() {
  if not @is_ready { return }

  stored = vault.read()
  @progress = Progress.read(stored)
  found_damage = [damage.set_records_aside(stored), damage.set_old_save_aside(old_key)].has(true)
  inherited = copy @old_save.value
  change(it => it.take_in(inherited))
  @readings += 1
  if found_damage { damage.warn(@progress) }
}

pub fn remember_opening(label: Label) { change(it => it.open(label)) }
pub fn save(label: Label, game: Game) { change(it => it.record(label, game)) }

// Only the records that differ are written, so another tab's work in other boxes is safe.
fn change(make_change: fn(edit Progress)) {
  before = copy @progress
  make_change(edit @progress)
  changed = @progress.records.filter((key, record) => before.records.get(key) != record)
  vault.write(changed.map((key, record) => (key.name(), json.encode(record))))
}
