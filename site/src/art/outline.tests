import ../rules/box { Length }
import ../rules/sketches { box_of, painting_of }

fn boundary_lengths(sketch: Str) -> List<Int> {
  is_inside = painting_of(sketch).map(owner => owner is not none)
  boundaries(box_of(sketch), is_inside).map(boundary => boundary.size)
}

expect boundary_lengths("mm / m.") == [8]
expect boundary_lengths("m. / .m") == [4, 4]
expect boundary_lengths("mmm / m.m / mmm") == [12, 4]
expect boundary_lengths(".. / ..") == []

test "each edge starts where the last one ended" (width: Length, height: Length, bits: [Bool; 64]) {
  box = Box(width, height)
  for boundary in boundaries(box, bits[..box.size]) {
    for i, edge in boundary {
      expect edge.ends(box).1 == boundary[(i + 1) % boundary.size].ends(box).0
    }
  }
}
