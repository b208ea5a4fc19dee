// Named texts that outlast both a reload and a crash. The area :unsent takes a text at once, and
// copies it to disk a moment later. `storage.records` only does the second, so it would lose a move
// that's made just before the page is left.
import widgets/toasts

pub const prefix = "too-many-cats/"

// A text that the browser wouldn't take, and what it was to replace.
data Refused { text: Text, replaces: Text? }

var refused = Map<Text, Refused>()

// Returns whether the browser's database could be read.
pub fn open() -> Bool {
  // What a crash took is put back from a file as the page opens, and files are read in turn.
  files = await Storage.files(prefix)

  // The last page may have been left before its copy was made. Any write makes another.
  _ = Storage.set(:unsent, "too-many-cats.opened", "")
  files is not none
}

// A text that was refused stands in for the stored one, until another tab changes that.
pub fn read() -> Map<Text, Text> {
  var texts = Map<Text, Text>()
  for key in Storage.keys(:unsent) {
    name = key.strip_prefix(prefix) else continue
    texts[name] = Storage.get(:unsent, key) else continue
  }

  @refused.retain((name, it) => texts.get(name) == it.replaces)
  for name, it in @refused { texts[name] = it.text }
  texts
}

fn aside(name: Str) -> Text { "too-many-cats.unread/{name}" }

// Keeps a text that couldn't be read, and returns whether there was room.
pub fn set_aside(name: Str, text: Str) -> ignorable Bool { Storage.set(:unsent, aside(name), text) }

pub fn has_set_aside(name: Str, text: Str) -> Bool { Storage.get(:unsent, aside(name)) == text }

// This also tries again with any that were refused before.
pub fn write(texts: [(Text, Text)]) {
  was_failing = not @refused.is_empty()
  for (name, text) in texts {
    @refused[name] = Refused { text, replaces: Storage.get(:unsent, prefix + name) }
  }

  @refused.retain((name, it) => not Storage.set(:unsent, prefix + name, it.text))
  if not was_failing and not @refused.is_empty() {
    toasts.show("Your changes couldn't be saved on this device.", kind: :error, duration: 0s)
  }
}
