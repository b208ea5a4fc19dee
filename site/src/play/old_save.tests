import ../rules/cats { Cat }
import ../setter/levels { Level }

fn label(level: Level, number: Int) -> Label {
  Label.read(level.name, "{number}") else panic("no box")
}

fn game(box: Label, cat: Cat) -> OldGame {
  OldGame {
    label: box,
    marks: List.filled_by(box.squares(), at => Mark { cat: if at < 2 { cat } else { none } }),
  }
}

const sample = OldSave {
  latest: label(:crate, 7),
  solved: [label(:tissues, 11), label(:shoebox, 22), label(:tissues, 33)],
  games: [
    game(label(:tissues, 44), :soot), game(label(:shoebox, 22), :earl),
    game(label(:tissues, 55), :tofu),
  ],
}

test "a sound save is whole, and salvage would miss nothing in it" {
  text = each(json.encode(sample), json.pretty(json.encode(sample)))
  expect is_whole(text) and OldSave.read(text) == sample and salvage(text) == sample
}

test "a save that's cut short keeps each entry before the cut, and gains none" {
  text = json.encode(sample)
  for end in 0..text.size {
    left = text[..end]
    save = OldSave.read(left)
    expect not is_whole(left)
    expect save.solved == sample.solved.filter(
      tick => text.cut_text(json.encode(tick)).0.size + json.encode(tick).size <= end
    )
    expect save.games == sample.games.filter(it => (left + "}").contains(json.encode(it)))
  }
}

// Whether a change at some place in the sample's text is clear of an entry.
fn spares(text: Str, at: Int, entry: Str) -> Bool {
  start = text.cut_text(entry).0.size
  not (start <= at < start + entry.size)
}

test "whichever character is lost or changed, every other entry is read, and no tick is made up" {
  set_time_limit(120s)
  text = json.encode(sample)
  junk = each("", "x", `"`, "\{", "}", "[", "]", ",")
  for at in 0..text.size {
    changed = "{text[..at]}{junk}{text[at + 1..]}"
    save = OldSave.read(changed)
    for it in sample.games {
      expect save.games.has(it) or not spares(text, at, json.encode(it))
    }

    // Without their list's name, the ticks are only labels.
    for tick in sample.solved {
      expect save.solved.has(tick)
        or not (spares(text, at, json.encode(tick)) and spares(text, at, `"solved"`))
    }

    // A number that loses a digit names another box, and nothing can tell.
    if not text[at].is_digit() {
      expect save.solved.all(tick => sample.solved.has(tick))
      expect save == sample or not is_whole(changed)
    }
  }
}

test "a box that's named twice is a sign of damage" {
  (number, twin) = each(("33", "11"), ("55", "44"))
  expect not is_whole(json.encode(sample).replace(number, twin))
}
