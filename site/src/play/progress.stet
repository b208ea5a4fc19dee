// What's kept in the browser between visits.
import ../rules/puzzle { Puzzle }
import ../setter/levels { Label, Level, first_label }
import ./game { Game }
import ./marks { Mark }
import ./old_save { OldSave }
import ./record { Key, Record, SavedGame, name_reads_back }
import ./work { Work }

pub data Progress { records: Map<Key, Record> = Map() }

// `stored` has the records' texts, by their keys' names. One that's damaged counts as empty.
pub fn Progress.read(stored: Map<Text, Text>) -> Progress {
  claim every key: Key { result.records.get(key) == record_in(stored, key) }

  var records = Map<Key, Record>()
  prove every key: Key { Key.read(key.name()) == key } by { name_reads_back(key) }
  for name, text in stored {
    invariant every key: Key {
      records.get(key) == if _rest.has(key.name()) { none } else { record_in(stored, key) }
    }

    if Key.read(name) is some(key) { records[key] = Record.read(name, text) else :empty }
  }

  Progress { records }
}

spec fn record_in(stored: Map<Text, Text>, key: Key) -> Record? {
  Record.read(key.name(), try stored.get(key.name())) else Record.empty
}

// Whatever becomes of the text that's stored for one key, every other box keeps its work and tick.
pub proof fn damage_costs_no_other_box(
  sound: Map<Text, Text>,
  damaged: Map<Text, Text>,
  key: Key,
  other: Label,
) {
  require every name: Text { name == key.name() or damaged.get(name) == sound.get(name) }
  require key != :tick(other) and key != :game(other) and key != :old_game(other)
  claim Progress.read(damaged).keeps(Progress.read(sound), other)
}

// The box that was open last.
pub fn Progress.latest(self) -> Label {
  if @records.get(:latest) is some(:latest(label)) { label } else { first_label }
}

pub fn Progress.has_solved(self, label: Label) -> Bool { @records.get(:tick(label)) == :tick }

fn Progress.work_of(self, label: Label) -> Work? {
  record = @records.get(:game(label)) else try @records.get(:old_game(label))
  if record is :game(saved) { saved.work() } else { none }
}

pub fn Progress.open(edit self, label: Label) {
  claim @latest() == label
  claim every other: Label { @keeps(old self, other) }

  if label != @latest() { @records[:latest] = :latest(label) }
}

// Whether a box has the same paint, crosses, trial and tick as it has in some other progress.
spec fn Progress.keeps(self, other: Progress, label: Label) -> Bool {
  @work_of(label) == other.work_of(label) and @has_solved(label) == other.has_solved(label)
}

// A solved box needs no marks saved, since it can only be filled in one way.
pub fn Progress.record(edit self, label: Label, game: Game) {
  // The box opens again as it was left, apart from a stroke that's still under way.
  claim if game.is_solved() {
    @game_for(label, game.puzzle).is_solved()
  } else {
    @game_for(label, game.puzzle).work == game.kept_work()
  }

  // Playing one box never loses the work in another, or the credit for any.
  claim every other: Label { other == label or @keeps(old self, other) }
  claim @has_solved(label) == (old @has_solved(label) or game.is_solved())

  // From now on, no old save has a say in this box's paint.
  claim @records.has(:game(label))

  if game.is_solved() {
    @records[:tick(label)] = :tick
    @records[:game(label)] = :empty
  } else {
    @records[:game(label)] = :game(SavedGame(game.kept_work(), @next_turn()))
  }
}

// Only a turn that was edited by hand can be too high to follow, and then the two games tie.
fn Progress.next_turn(self) -> Int {
  var last = 0
  for _, record in @records {
    if record is :game(saved) { last = max(last, saved.turn) }
  }

  last.checked_add(1) else last
}

// This can be done any number of times, since a tab with an old page may still be writing the save.
pub fn Progress.take_in(edit self, save: OldSave) {
  // It never comes back over newer play, and costs no tick.
  claim every label: Label {
    if old @records.has(:game(label)) { @work_of(label) == old @work_of(label) }
  }

  claim every label: Label {
    @has_solved(label) == (old @has_solved(label) or save.solved.has(label))
  }

  // Each of its games opens as it was left, in a box that hasn't been played since.
  claim every label: Label {
    if save.games.first_where(game => game.label == label) is some(game) {
      @records.has(:game(label)) or @work_of(label) == Work(game.marks)
    }
  }

  if not @records.has(:latest) { @open(save.latest) }
  for at, label in save.solved {
    invariant every box: Label { @records.get(:game(box)) == (old @records).get(:game(box)) }
    invariant every box: Label {
      @has_solved(box) == (old @has_solved(box) or save.solved[..at].has(box))
    }

    @records[:tick(label)] = :tick
    if @records.has(:old_game(label)) { @records[:old_game(label)] = :empty }
  }

  // Their turns are below zero, so that they all count as older than any newer play.
  for index, game in reverse save.games {
    invariant every box: Label { @records.get(:game(box)) == (old @records).get(:game(box)) }
    invariant every box: Label {
      @has_solved(box) == (old @has_solved(box) or save.solved.has(box))
    }

    saved = SavedGame { marks: game.marks, turn: index - save.games.size }
    @records[:old_game(game.label)] = :game(saved)
  }
}

// A box as it was left.
pub fn Progress.game_for(self, label: Label, take puzzle: Puzzle) -> Game {
  // No box is given another's paint, or its answer before it's been solved.
  spec keys = [Key.tick(label), :game(label), :old_game(label)]
  claim if keys.all(key => @records.get(key) is none | some(:empty)) { result.is_blank() }

  if @work_of(label) is some(work) { return Game(puzzle, work) }
  if @has_solved(label) {
    return Game(puzzle, Work(puzzle.answer.map(cat => Mark { cat })))
  }

  Game(puzzle)
}

pub fn Progress.solved_count(self, level: Level) -> Int {
  @records.count((key, record) => key is :tick(label) and label.level == level and record == :tick)
}

pub fn Progress.has_solved_any(self) -> Bool { @records.any((_, record) => record == :tick) }

pub fn Progress.is_blank(self) -> Bool {
  @records.all((_, record) => record is :latest(_) | :empty)
}

// Where to pick a level up: its latest unsolved game, or else its first box that isn't solved.
pub fn Progress.resume(self, level: Level) -> Label {
  var unfinished = List<(Label, Int)>()
  for key, record in @records {
    (:game(label) | :old_game(label), :game(saved)) = (key, record) else continue
    if label.level == level and not @has_solved(label) and @work_of(label) is not none {
      unfinished.push((label, saved.turn))
    }
  }

  unfinished.max_by(game => game.1)?.0 else @first_unsolved(Label { level, number: 1 })
}

// The first box from this one on that isn't solved.
pub fn Progress.first_unsolved(self, from: Label) -> Label {
  var label = from
  while @has_solved(label) { label = label.moved(1) else break }
  label
}
