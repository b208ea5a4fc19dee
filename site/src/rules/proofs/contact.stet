// The lemmas that turn a count over a list of seams or of squares into a count over the whole box.
part of contact

spec fn is_listed(squares: [Square], square: Int) -> Bool {
  any other in squares { other == square }
}

proof fn rim_counts_edges(box: Box, painting: [Cat?], cat: Cat, side: Side) {
  require painting.size == box.size
  claim contact(box, painting, :along(cat, side)) == edges_along(box, painting, cat, side)

  rim = box.rim(side)
  squares_count_once(rim, painting, cat)
  count_same(
    range_list(0, painting.size),
    square => painting[square] == cat and is_listed(rim, square),
    square => painting[square] == cat and box.is_along(square, side),
  )
}

proof fn squares_count_once(squares: [Square], painting: [Cat?], cat: Cat) {
  require squares.all_distinct(square => square)
    and every square in squares { square < painting.size }
  claim squares.count(square => painting[square] == cat) == range_list(0, painting.size)
    .count(square => painting[square] == cat and is_listed(squares, square))

  if squares.last() is some(last) {
    rest = squares[..squares.size - 1]
    squares_count_once(rest, painting, cat)
    count_differs_at(
      range_list(0, painting.size),
      last,
      square => painting[square] == cat and is_listed(squares, square),
      square => painting[square] == cat and is_listed(rest, square),
    )
  }
}

spec fn are_joined(seams: [Seam], x: Int, y: Int) -> Bool {
  any seam in seams {
    (seam.first == x and seam.second == y) or (seam.first == y and seam.second == x)
  }
}

// How many of b's squares these seams join to one square, if it's a's.
spec fn joins_at(seams: [Seam], painting: [Cat?], a: Cat, b: Cat, mine: Int) -> Int {
  range_list(0, painting.size).count(theirs => {
    painting.get(mine) == some(some(a))
      and painting[theirs] == b
      and are_joined(seams, mine, theirs)
  })
}

proof fn seams_count_edges(box: Box, painting: [Cat?], a: Cat, b: Cat) {
  require painting.size == box.size and a != b
  claim contact(box, painting, :between(a, b)) == edges_between(box, painting, a, b)

  squares = range_list(0, painting.size)
  seams_count_once(box.seams, painting, a, b)
  prove every mine in 0..box.size {
    joins_at(box.seams, painting, a, b, mine) == squares.count(theirs => {
      painting[mine] == a and painting[theirs] == b and box.are_beside(mine, theirs)
    })
  } by {
    prove every theirs in 0..box.size {
      are_joined(box.seams, mine, theirs) == box.are_beside(mine, theirs)
    }
  }
}

proof fn seams_count_once(seams: [Seam], painting: [Cat?], a: Cat, b: Cat) {
  require a != b and seams.all_distinct(seam => seam)
  require every seam in seams { seam.first < seam.second < painting.size }
  claim seams.count(seam => are_pair(painting[seam.first], painting[seam.second], a, b))
    == range_list(0, painting.size).sum(mine => joins_at(seams, painting, a, b, mine))

  if seams.last() is some(last) {
    rest = seams[..seams.size - 1]
    seams_count_once(rest, painting, a, b)
    squares = range_list(0, painting.size)
    (x, y) = if painting[last.first] == a {
      (last.first, last.second)
    } else {
      (last.second, last.first)
    }

    prove every mine in 0..painting.size {
      joins_at(seams, painting, a, b, mine)
        == joins_at(rest, painting, a, b, mine)
          + Int(mine == x and painting[x] == a and painting[y] == b)
    } by {
      count_differs_at(
        squares,
        y,
        theirs => painting.get(mine) == some(some(a))
          and painting[theirs] == b
          and are_joined(seams, mine, theirs),
        theirs => painting.get(mine) == some(some(a))
          and painting[theirs] == b
          and are_joined(rest, mine, theirs),
      )
    }

    sum_differs_at(
      squares,
      x,
      mine => joins_at(seams, painting, a, b, mine),
      mine => joins_at(rest, painting, a, b, mine),
    )
  }
}
