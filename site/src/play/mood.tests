import ../rules/sketches { painting_of, riddle_of }

const answer = "sEeM / Seem / sTtm / Cctm"

fn moods(sketch: Str) -> Text {
  Cat.all.map(cat => mood_of(riddle_of(answer), painting_of(sketch), cat).name).join(" ")
}

test "a cat is finished only when nothing bare is beside it" {
  expect moods("sEeM / Seem / sT.m / Cc.m") == "restless finished restless restless restless"
  expect moods(answer) == "finished finished finished finished finished"
}

test "both cats are annoyed at a border that's too long" {
  expect moods(".EsM / S... / .T.. / C...") == "annoyed annoyed restless restless restless"
}

test "a cat in pieces isn't finished, though the table has nothing against it" {
  riddle = riddle_of(answer).with_clues([])
  expect mood_of(riddle, painting_of("mEeM / Seem / sTtm / Cctm"), :mango) == :restless
  expect mood_of(riddle, painting_of("mEeM / Seem / sTtm / Cctm"), :soot) == :finished
}
