import ../rules/box { Box, Square }

// A place or a direction on the floor of the box, measured in squares, with y pointing down.
pub data Point { x: F64 = 0.0, y: F64 = 0.0 }
pub Point is vector

pub fn point(x: F64, y: F64) -> Point { Point { x, y } }
pub fn heading(angle: F64) -> Point { point(angle.cos(), angle.sin()) }

pub fn corner_of(box: Box, square: Square) -> Point {
  point(F64(box.column(square)), F64(box.row(square)))
}

pub fn center_of(box: Box, square: Square) -> Point { corner_of(box, square) + point(0.5, 0.5) }

pub fn Point.length(self) -> F64 { (@x * @x + @y * @y).sqrt() }
pub fn Point.toward(self, other: Point, part: F64) -> Point { self + (other - self) * part }

// A quarter turn clockwise.
pub fn Point.turned(self) -> Point { point(-@y, @x) }

pub fn Point.unit(self) -> Point {
  if @length() == 0.0 { self } else { self / @length() }
}

// A number from 0 to 1 that looks random, but is the same in every frame.
pub fn scatter(seed: Int, salt: Int) -> F64 {
  wild = (F64(seed) * 12.9898 + F64(salt) * 78.233).sin() * 43758.5453
  wild - wild.floor()
}
