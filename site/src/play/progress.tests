import json
import ../rules/cats { only }
import ../setter/setter { set_puzzle }

const sample = set_puzzle(Label { level: :tissues, number: 1 })

fn solved_game() -> Game { Game(sample, sample.answer.map(cat => Mark { cat })) }

fn shoebox(number: Int) -> Label { Label { level: :shoebox, number } }

test "a level picks up at its latest unfinished box, or else its first unsolved one" {
  var progress = Progress {}
  for number in [1, 2, 4] { progress.record(shoebox(number), solved_game()) }
  expect progress.resume(:shoebox) == shoebox(3) and progress.resume(:crate).number == 1
  expect progress.first_unsolved(shoebox(4)) == shoebox(5)

  for number in [7, 9, 7, 1] { progress.record(shoebox(number), Game(sample)) }
  expect progress.resume(:shoebox) == shoebox(7) and progress.solved_count(:shoebox) == 3
}

test "the search for an unsolved box stops at the last number" {
  expect Progress { solved: [shoebox(99_999)] }.first_unsolved(shoebox(99_999)) == shoebox(99_999)
}

test "progress reads back as it was written" (progress: Progress) {
  expect json.try_decode<Progress>(json.encode(progress)) == progress
}

// Players have this in their browsers, so neither its names nor the cats' bits may change.
test "a save from the first release means what it did" {
  text = `{"latest":{"level":"crate","number":7},"solved":[{"level":"shoebox","number":2}],`
    + `"games":[{"label":{"level":"parcel","number":3},"marks":[{"cat":"earl","crossed":1},`
    + `{"cat":null,"crossed":2},{"crossed":4},{"crossed":8},{"crossed":16}]}]}`
  progress = json.decode<Progress>(text)
  expect progress.latest == Label { level: :crate, number: 7 } and progress.solved == [shoebox(2)]
  expect progress.marks_of(Label { level: :parcel, number: 3 }) == [
    Mark { cat: :earl, crossed: only(:mango) },
    Mark { crossed: only(:soot) },
    Mark { crossed: only(:tofu) },
    Mark { crossed: only(:earl) },
    Mark { crossed: only(:cocoa) },
  ]
}
