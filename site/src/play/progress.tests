import json
import ./old_save { OldGame }
import ../rules/cats { only }
import ../setter/setter { set_puzzle }

const sample = set_puzzle(Label { level: :tissues, number: 1 })

fn solved_game() -> Game { Game(sample, Work(sample.answer.map(cat => Mark { cat }))) }

fn shoebox(number: Int) -> Label { Label { level: :shoebox, number } }

test "a level picks up at its latest unfinished box, or else its first unsolved one" {
  var progress = Progress {}
  for number in [1, 2, 4] { progress.record(shoebox(number), solved_game()) }
  expect progress.resume(:shoebox) == shoebox(3) and progress.resume(:crate).number == 1
  expect progress.first_unsolved(shoebox(4)) == shoebox(5)

  for number in [7, 9, 7, 1] { progress.record(shoebox(number), Game(sample)) }
  expect progress.resume(:shoebox) == shoebox(7) and progress.solved_count(:shoebox) == 3
}

test "the search for an unsolved box stops at the last number" {
  var progress = Progress {}
  progress.record(shoebox(99_999), solved_game())
  expect progress.first_unsolved(shoebox(99_999)) == shoebox(99_999)
}

test "a level picks up at the old save's latest game, until another is played" {
  var progress = Progress {}
  games =
    [8, 5, 6].map(number => OldGame { label: shoebox(number), marks: Game(sample).work.marks })
  save = OldSave { latest: shoebox(6), solved: [shoebox(6)], games }
  progress.take_in(save)
  expect progress.resume(:shoebox) == shoebox(5) and progress.latest() == shoebox(6)

  progress.open(shoebox(2))
  progress.record(shoebox(2), Game(sample))
  progress.take_in(save)
  expect progress.resume(:shoebox) == shoebox(2) and progress.latest() == shoebox(2)
}

test "a box that's later solved in the single-text save opens solved" {
  var progress = Progress {}
  progress.take_in(OldSave {
    games: [OldGame { label: first_label, marks: Game(sample).work.marks }],
  })

  progress.take_in(OldSave { solved: [first_label] })
  expect progress.game_for(first_label, sample).is_solved()
}

test "progress reads back as it was written" (moves: List<(Label, Mark?)>) {
  var progress = Progress {}
  for (box, mark) in moves {
    label = Label { ..box, level: :tissues }
    progress.open(box)
    progress.record(
      label,
      if mark is some(it) { Game(sample, Work(List.filled(16, it))) } else { solved_game() },
    )
    progress.take_in(OldSave {
      games: [OldGame { label: box, marks: List.filled(box.squares(), mark else Mark {}) }],
    })
  }

  var stored = Map<Text, Text>()
  for key, record in progress.records { stored[key.name()] = json.encode(record) }
  expect Progress.read(stored) == progress
}

// Players have this in their browsers, so neither its names nor the cats' bits may change.
test "a single-text save means what it did" {
  text = `{"latest":{"level":"crate","number":7},"solved":[{"level":"shoebox","number":2}],`
    + `"games":[{"label":{"level":"parcel","number":3},"marks":[{"cat":"earl","crossed":1},`
    + `{"cat":null,"crossed":2},{"crossed":4},{"crossed":8},{"crossed":16}]}]}`
  var progress = Progress {}
  progress.take_in(json.decode<OldSave>(text))
  expect progress.latest() == Label { level: :crate, number: 7 } and progress.has_solved(shoebox(2))
  expect Level.all.map(level => progress.solved_count(level)) == [0, 1, 0, 0]
  expect progress.work_of(Label { level: :parcel, number: 3 }) == Work([
    Mark { cat: :earl, crossed: only(:mango) },
    Mark { crossed: only(:soot) },
    Mark { crossed: only(:tofu) },
    Mark { crossed: only(:earl) },
    Mark { crossed: only(:cocoa) },
  ])
}

// Players have these in their browsers too.
test "records mean what they did" {
  marks = List.filled(25, `{"cat":"earl","crossed":1}`).join(",")
  progress = Progress.read(
    Map.of(
      [
        ("latest", `{"latest":{"level":"crate","number":7}}`),
        ("tick-shoebox-2", `"tick"`),
        ("game-shoebox-3", `{"game":{"marks":[` + marks + `],"turn":1}}`),
        ("old_game-shoebox-4", `{"game":{"marks":[` + marks + `],"turn":-1}}`),
        ("game-shoebox-5", `"empty"`),
        ("old_game-shoebox-5", `{"game":{"marks":[` + marks + `],"turn":-2}}`),
      ],
      pair => (Text(pair.0), Text(pair.1)),
    )
  )

  earl = Work(List.filled(25, Mark { cat: :earl, crossed: only(:mango) }))
  expect progress.latest() == Label { level: :crate, number: 7 } and progress.has_solved(shoebox(2))
  expect [3, 4, 5].map(number => progress.work_of(shoebox(number)) == earl) == [true, true, false]
}

// Soot was painted in the corner, and then Earl was supposed in the next square but one.
fn trial_text() -> Text {
  rest = List.filled(13, `,{"crossed":0}`).join("")
  `{"game":{"marks":[{"cat":"soot","crossed":0},{"crossed":0},{"crossed":1}`
    + rest
    + `],"turn":1,"trial":{"square":2,"cat":"earl",`
    + `"marks":[{"cat":"soot","crossed":0},{"crossed":0},{"cat":"earl","crossed":1}`
    + rest
    + "]}}}"
}

test "a trial is saved beside the marks from before it, and opens as it was left" {
  var work =
    Work([Mark { cat: :soot }, Mark {}, Mark { crossed: only(:mango) }] + List.filled(13, Mark {}))
  work.suppose(2, :earl)
  var progress = Progress {}
  progress.record(first_label, Game(sample, work))
  expect progress.records.values().map(record => json.encode(record)) == [trial_text()]

  stored = Map.of([trial_text()], text => (Text("game-tissues-1"), text))
  expect Progress.read(stored).game_for(first_label, sample).work == work
}

test "a trial that doesn't fit the marks from before it is damage" {
  (from, to) = each(
    (`"square":2`, `"square":3`),
    (`"square":2`, `"square":16`),
    (`"square":2`, `"squire":2`),
    (`"cat":"earl","marks"`, `"cat":"tofu","marks"`),
    (`"earl","marks":[{"cat":"soot",`, `"earl","marks":[{`),
    (`{"cat":"earl","crossed":1}`, `{"cat":"earl","crossed":0}`),
    (`,{"crossed":0}]}}}`, "]}}}"),
  )

  expect Record.read("game-tissues-1", trial_text()) is not none
  expect Record.read("game-tissues-1", trial_text().replace(from, to)) is none
}
