import ../rules/sketches { painting_of, riddle_of }

const answer = "sEeM / Seem / sTtm / Cctm"

test "only paint that's joined to the face is part of the body" {
  figure = Figure(riddle_of(answer), painting_of(".E.M / S..m / .Tm. / C..."), :mango)
  expect figure.squares == [3, 7] and figure.strays.size == 1
}

test "a finished cat fluffs up, and flattens again when it's disturbed" {
  var figure = Figure(riddle_of(answer), painting_of(answer), :mango)
  figure.advance(1.0)
  expect figure.furriness() == 1.0 and figure.outlines(0.0) != figure.outlines(1.0)

  figure.reshape(riddle_of(answer), painting_of("sEeM / Seem / sTtm / Cct."))
  figure.advance(1.0)
  expect figure.furriness() == 0.0 and figure.outlines(0.0) == figure.outlines(1.0)
}
