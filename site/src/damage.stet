// Saves that can't be read. Each one's text is kept aside, and the player is told once.
import json
import widgets/toasts
import ./play/old_save { is_whole }
import ./play/progress { Progress }
import ./play/record { Record }
import ./vault

// Returns whether any record was damaged. Each that was is emptied, so it's only found once.
pub fn set_records_aside(stored: Map<Text, Text>) -> Bool {
  var found_damage = false
  for name, text in stored {
    if Record.read(name, text) is not none { continue }
    found_damage = true
    if vault.set_aside(name, text) { vault.write([(name, json.encode(Record.empty))]) }
  }

  found_damage
}

// Returns whether the single-text save has damage that hasn't been found before.
pub fn set_old_save_aside(key: Str) -> Bool {
  text = Storage.get(:local, key) else return false
  if vault.has_set_aside("old-save", text) or is_whole(text) { return false }

  // The second copy is where the page that wrote such saves would have put it.
  vault.set_aside("old-save", text)
  _ = Storage.set(:local, "{key}.unread", text)
  true
}

// This is only said once, so it stays until it's dismissed.
pub fn warn(salvaged: Progress) {
  words = if salvaged.is_blank() {
    "Your saved progress couldn't be read, so you're starting afresh."
  } else {
    "Some saved progress couldn't be read."
  }

  toasts.show(words, kind: :warning, duration: 0s)
}
