import ./box { Length }
import ./sketches { box_of, painting_of }

fn length_in(sketch: Str, border: Border) -> Int {
  contact(box_of(sketch), painting_of(sketch), border)
}

test "contact is counted in whole edges" {
  sketch = "mmms / msss / tt.s"
  expect length_in(sketch, between(:mango, :soot)) == 4
  expect length_in(sketch, between(:tofu, :mango)) == 1
  expect length_in(sketch, between(:soot, :tofu)) == 1
  expect Side.all.map(side => length_in(sketch, :along(:mango, side))) == [3, 0, 0, 2]
  expect Side.all.map(side => length_in(sketch, :along(:soot, side))) == [1, 3, 1, 0]
}

test "corners never count, and a row doesn't wrap round to the next" {
  expect length_in("m. / .s", between(:mango, :soot)) == 0
  expect length_in("..m / s..", between(:mango, :soot)) == 0
}

test "the table has thirty different entries" {
  expect all_borders().size == 30 and Set.of(all_borders()).size == 30
}

// This looks out from each of the cat's squares in all four directions, and uses no seams or rims.
fn length_by_looking(width: Int, height: Int, painting: [Cat?], border: Border) -> Int {
  var length = 0
  for row in 0..height {
    for column in 0..width {
      for (side, dx, dy) in [(Side.top, 0, -1), (:right, 1, 0), (:bottom, 0, 1), (:left, -1, 0)] {
        (x, y) = (column + dx, row + dy)
        is_inside = 0 <= x < width and 0 <= y < height
        here = painting[row * width + column]
        length += Int(match border {
          :between(a, b) => is_inside and here == a and painting[y * width + x] == b
          :along(cat, wanted) => not is_inside and here == cat and side == wanted
        })
      }
    }
  }

  length
}

test "contact matches a plain count" (width: Length, height: Length, owners: [Cat?; 64]) {
  box = Box(width, height)
  painting = owners[..box.size]
  for border in all_borders() {
    expect contact(box, painting, border) == length_by_looking(width, height, painting, border)
  }
}

test "every size of box has each of its inner edges once" {
  (width, height) = (each(2..=8), each(2..=8))
  seams = Box(width, height).seams
  expect seams.size == (width - 1) * height + width * (height - 1)
  expect Set.of(seams).size == seams.size
}
