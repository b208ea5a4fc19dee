// The records that progress is kept in. Each holds one thing about one box, and the box is named
// only in its key, so nothing that a record holds can bear on another box.
import json { Json }
import ../rules/box { Square }
import ../rules/cats { Cat }
import ../setter/levels { Label }
import ./marks { Mark }
import ./work { Trial, Work }

// A game from the single-text save has a key of its own, so it can't be written over a newer one.
pub type Key = latest | tick(Label) | game(Label) | old_game(Label)

// A game that was played later has a higher turn. Its own marks are those from before any trial, so
// a page from before there were trials, which skips that field, can't take guesses for sure work.
pub data SavedGame is Json { marks: List<Mark>, turn: Int, trial: SavedTrial? = none }

pub data SavedTrial is Json { square: Square, cat: Cat, marks: List<Mark> }

pub fn SavedGame.new(work: Work, turn: Int) -> SavedGame {
  claim result.work() == work

  SavedGame {
    marks: work.sure_marks(),
    turn,
    trial: work.trial.map(it => SavedTrial { square: it.square, cat: it.cat, marks: work.marks }),
  }
}

// This is none if the trial doesn't fit the marks from before it.
pub fn SavedGame.work(self) -> Work? {
  trial = @trial else return Work(@marks)
  Work.in_trial(trial.marks, Trial { square: trial.square, cat: trial.cat, before: @marks })
}

// A record is emptied and never removed, so that an old game can't show through the gap.
pub type Record = latest(Label) | tick | game(SavedGame) | empty
pub Record is Json { is_saved = true }

pub fn Key.name(self) -> Text {
  match self {
    :latest => "latest"
    :tick(label) => "tick-{label.level.name}-{label.number}"
    :game(label) => "game-{label.level.name}-{label.number}"
    :old_game(label) => "old_game-{label.level.name}-{label.number}"
  }
}

// Each key has just one name.
pub fn Key.read(name: Str) -> Key? {
  claim if result is some(key) { key.name() == name }

  if name == "latest" { return :latest }

  (_, some(box)) = name.cut('-') else return none
  (level, some(number)) = box.cut('-') else return none
  label = try Label.read(level, number)
  [Key.tick(label), :game(label), :old_game(label)].first_where(key => key.name() == name)
}

pub proof fn name_reads_back(key: Key) { claim Key.read(key.name()) == key }

// This is none if the text is damaged, or isn't what belongs under that name.
pub fn Record.read(name: Str, text: Str) -> Record? {
  record = try json.try_decode<Record>(text)
  belongs = match (Key.read(name), record) {
    (_, :empty) | (some(:latest), :latest(_)) | (some(:tick(_)), :tick) => true
    (some(:game(label) | :old_game(label)), :game(saved)) =>
      saved.marks.size == label.squares() and saved.work() is not none
    else => false
  }

  if belongs { record } else { none }
}
