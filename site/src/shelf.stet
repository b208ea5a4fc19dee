// What has been saved of all the boxes.
import json
import storage
import widgets/toasts
import ./play/game { Game }
import ./play/old_save { OldSave, is_whole }
import ./play/progress { Progress }
import ./play/record { Record }
import ./setter/levels { Label }
import ./vault

pub var progress = Progress {}

// No box is opened until the progress has been read.
pub var is_ready = false

// How many times the progress has been read, as it is again whenever another tab saves.
pub var readings = 0

const old_key = "too-many-cats"

live old_save =
  storage.slot(old_key, OldSave {}, from_text: read_old_save, on.outside_change: read_progress())

live other_tabs = storage.watch(vault.prefix, on.outside_change: read_progress())

fn read_old_save(text: Str) -> OldSave? { OldSave.read(text) }

// After a crash, only the browser's database has the last moves, and a new one would replace them.
task start { begin(has_database: await vault.open()) }

// It may never answer. If it's only slower than this, what it puts back is heard later.
task start_anyway {
  run while not @is_ready

  await sleep(12s)
  begin(has_database: false)
}

fn begin(has_database: Bool) {
  if @is_ready { return }
  @is_ready = true
  read_progress()
  if not has_database {
    toasts.show(
      "This browser's database isn't answering. After a crash, old or new moves may be lost.",
      kind: :warning,
      duration: 0s,
    )
  }
}

fn read_progress() {
  if not @is_ready { return }

  stored = vault.read()
  @progress = Progress.read(stored)
  found_damage = [set_records_aside(stored), set_old_save_aside()].has(true)
  inherited = copy @old_save.value
  change(it => it.take_in(inherited))
  @readings += 1
  if found_damage { warn_of_damage() }
}

// Returns whether any record was damaged. Each that was is emptied, so it's only found once.
fn set_records_aside(stored: Map<Text, Text>) -> Bool {
  var found_damage = false
  for name, text in stored {
    if Record.read(name, text) is not none { continue }
    found_damage = true
    if vault.set_aside(name, text) { vault.write([(name, json.encode(Record.empty))]) }
  }

  found_damage
}

// Returns whether the old save has damage that hasn't been found before.
fn set_old_save_aside() -> Bool {
  text = Storage.get(:local, old_key) else return false
  if vault.has_set_aside("old-save", text) or is_whole(text) { return false }

  // The second copy is where the first release put it.
  vault.set_aside("old-save", text)
  _ = Storage.set(:local, "{old_key}.unread", text)
  true
}

// This is only said once, so it stays until it's dismissed.
fn warn_of_damage() {
  words = if @progress.is_blank() {
    "Your saved progress couldn't be read, so you're starting afresh."
  } else {
    "Some saved progress couldn't be read."
  }

  toasts.show(words, kind: :warning, duration: 0s)
}

pub fn remember_opening(label: Label) { change(it => it.open(label)) }
pub fn save(label: Label, game: Game) { change(it => it.record(label, game)) }

// Only the records that differ are written, so another tab's work in other boxes is safe.
fn change(make_change: fn(edit Progress)) {
  before = copy @progress
  make_change(edit @progress)
  changed = @progress.records.filter((key, record) => before.records.get(key) != record)
  vault.write(changed.map((key, record) => (key.name(), json.encode(record))))
}
