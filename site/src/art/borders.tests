import ../rules/box { Length }
import ../rules/contact { all_borders, contact }

test "the edges that are marked are just those that the table counts" (
  width: Length,
  height: Length,
  owners: [Cat?; 64],
) {
  box = Box(width, height)
  painting = owners[..box.size]
  for border in all_borders() {
    edges = edges_of(box, painting, border)
    expect Set.of(edges).size == contact(box, painting, border)
    for edge in edges {
      (inside, beyond) = (painting[edge.square], box.beside(edge.square, edge.side))
      expect match border {
        :between(a, b) => inside == a and beyond is some(square) and painting[square] == b
        :along(cat, side) => inside == cat and edge.side == side and beyond is none
      }
    }
  }
}
