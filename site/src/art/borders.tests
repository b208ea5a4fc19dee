import ../rules/box { Length }
import ../rules/contact { all_borders, contact }

test "as many edges are marked as the table counts" (
  width: Length,
  height: Length,
  owners: [Cat?; 64],
) {
  box = Box(width, height)
  painting = owners[..box.size]
  for border in all_borders() {
    expect Set.of(edges_of(box, painting, border)).size == contact(box, painting, border)
  }
}
