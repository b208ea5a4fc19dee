// What's in the browser's storage, for the page tests.
import json
import test_tabs { BrowserTab, wait }
import ../play/marks { Mark }
import ../play/record { Record, SavedGame }
import ../play/work { Work }

// A box is named as in "crate-7".
pub fn game_key(box: Str) -> Text { "too-many-cats/game-{box}" }

// The work that's saved for a box. This is none if it has none, or is solved.
pub fn saved_work(tab: BrowserTab, box: Str) -> Work? {
  text = try tab.stored(:unsent, game_key(box))
  if json.try_decode<Record>(text) is some(:game(saved)) { saved.work() } else { none }
}

// Saves marks for a box, as another tab would.
pub fn store_marks(tab: BrowserTab, box: Str, marks: [Mark]) {
  tab.store(:unsent, game_key(box), json.encode(Record.game(SavedGame { marks, turn: 1 })))
}

// A killed browser can lose any text that was stored in :local in its last minute.
// test/built_site.py kills a real one.
pub fn crash(tab: BrowserTab, texts_on_disk: Map<Text, Text?>) {
  wait(3s)
  for key in tab.stored_keys(:local) {
    tab.store(:local, key, texts_on_disk.get(key) else none, is_heard: false)
  }

  tab.visit("/")
}

pub fn texts_stored(tab: BrowserTab) -> Map<Text, Text?> {
  Map.of(tab.stored_keys(:local), key => (key, tab.stored(:local, key)))
}
