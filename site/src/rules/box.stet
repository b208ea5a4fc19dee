// The shape of a box. Its squares are numbered in reading order, from 0 at the top left.

pub type Length = Int where 2 <= it <= 8
pub type Square = Int where 0 <= it < 64
pub type Side = top | right | bottom | left

// The cell edge that two squares share.
pub data Seam { first: Square, second: Square }

pub type Box {
  pub readonly width: Length,
  pub readonly height: Length,
  pub readonly size: Int,
  pub readonly seams: List<Seam>,
  // For each square, those that it shares a seam with.
  pub readonly neighbors: List<List<Square>>,
}
  claim @size == @width * @height and 4 <= @size <= 64
  claim every seam in @seams { seam.first < seam.second < @size }
  // Corners never count, and nor does the wrap from the end of one row to the start of the next.
  claim every seam in @seams { share_an_edge(@width, seam.first, seam.second) }
  // Every shared edge is listed, and only once.
  claim has_seams_before(@width, @size, @seams, @size)
  claim @seams.all_distinct(seam => seam)

// Whether each square before `end` has its seams with all the later squares that it's beside.
spec fn has_seams_before(width: Length, size: Int, seams: [Seam], end: Int) -> Bool {
  every first: Square {
    every second: Square {
      if first < end and first < second < size and share_an_edge(width, first, second) {
        seams.has(Seam { first, second })
      }
    }
  }
}

// Whether two squares are one step apart, along a row or a column.
pub fn share_an_edge(width: Length, a: Square, b: Square) -> Bool {
  // They're next to each other in one row, or one is just above the other.
  claim result == (((a - b).abs() == 1 and a / width == b / width) or (a - b).abs() == width)

  (a % width - b % width).abs() + (a / width - b / width).abs() == 1
}

pub fn Box.new(width: Length, height: Length) -> Box {
  claim result.width == width and result.height == height

  size = width * height
  var seams = List<Seam>()
  for first in 0..size {
    invariant has_seams_before(width, size, seams, first)
    invariant seams.all_distinct(seam => seam) and every seam in seams { seam.first < first }

    for second in first + 1..size {
      invariant has_seams_before(width, size, seams, first)
      invariant every done in first + 1..second {
        if share_an_edge(width, first, done) { seams.has(Seam { first, second: done }) }
      }

      invariant seams.all_distinct(seam => seam) and every seam in seams {
        seam.first < first or (seam.first == first and seam.second < second)
      }

      if share_an_edge(width, first, second) { seams.push(Seam { first, second }) }
    }
  }

  var neighbors = List.filled(size, List<Square>())
  for seam in seams {
    neighbors[seam.first].push(seam.second)
    neighbors[seam.second].push(seam.first)
  }

  Box { width, height, size, seams, neighbors }
}

pub fn Box.column(self, square: Square) -> Int { square % @width }
pub fn Box.row(self, square: Square) -> Int { square / @width }

// The square at a column and a row, or none if that's outside the box.
pub fn Box.square_at(self, column: Int, row: Int) -> Square? {
  if 0 <= column < @width and 0 <= row < @height { row * @width + column } else { none }
}

// The next square toward a side, or none if the cardboard comes first.
pub fn Box.beside(self, square: Square, side: Side) -> Square? {
  claim if square < @size {
    match result {
      none => @is_along(square, side)
      some(next) =>
        not @is_along(square, side) and next < @size and share_an_edge(@width, square, next)
    }
  }

  (column, row) = (@column(square), @row(square))
  match side {
    :top => @square_at(column, row - 1)
    :right => @square_at(column + 1, row)
    :bottom => @square_at(column, row + 1)
    :left => @square_at(column - 1, row)
  }
}

// The squares that pass a test, in reading order.
pub fn Box.squares_where(self, is_wanted: fn(Square) -> Bool) -> List<Square> {
  var squares = List<Square>()
  for square in 0..@size {
    if is_wanted(square) { squares.push(square) }
  }

  squares
}

// Whether two numbers are squares of the box that share an edge.
pub spec fn Box.are_beside(self, a: Int, b: Int) -> Bool {
  0 <= a < @size and 0 <= b < @size and share_an_edge(@width, a, b)
}

// Whether one of a square's edges is against a side.
pub spec fn Box.is_along(self, square: Int, side: Side) -> Bool {
  match side {
    :top => square / @width == 0
    :right => square % @width == @width - 1
    :bottom => square / @width == @height - 1
    :left => square % @width == 0
  }
}

// The squares that lie along a side, each of them once.
pub fn Box.rim(self, side: Side) -> List<Square> {
  claim every square in result { square < @size }
  claim every square in result { @is_along(square, side) }
  claim every square in 0..@size {
    if @is_along(square, side) { result.has(square) }
  }

  claim result.all_distinct(square => square)

  rim: List<Square> = match side {
    :top => List.filled_by(@width, column => column)
    :right => List.filled_by(@height, row => row * @width + @width - 1)
    :bottom => List.filled_by(@width, column => @size - @width + column)
    :left => List.filled_by(@height, row => row * @width)
  }

  prove every square in 0..@size {
    if @is_along(square, side) {
      rim[if side is :top | :bottom { square % @width } else { square / @width }] == square
    }
  }

  rim
}
