// Marks the edges that make up a border, so that the table's numbers can be seen in the box.
import browser
import ../play/tally { entry_for }
import ../rules/box { Box, Side }
import ../rules/cats { Cat }
import ../rules/contact { Border }
import ../rules/riddle { Riddle }
import ./outline { Edge }
import ./pen { Pen, fill, highlight, ink, oval, path_through, stroke, write }
import ./point { Point }

// The edges that a border has in a painting.
pub fn edges_of(box: Box, painting: [Cat?], border: Border) -> List<Edge> {
  match border {
    :along(cat, side) =>
      box.rim(side).filter(square => painting[square] == cat).map(square => Edge { square, side })
    :between(a, b) => box.squares_where(square => painting[square] == a).flat_map(square => {
      sides = Side.all.filter(side => box.beside(square, side) is some(at) and painting[at] == b)
      sides.map(side => Edge { square, side })
    })
  }
}

// A red zigzag runs along each border that's longer than the table allows.
pub fn draw_quarrels(pen: Pen, riddle: Riddle, painting: [Cat?]) {
  for clue in riddle.clues {
    if entry_for(riddle, painting, clue.border).standing() is not :over(_) { continue }
    for edge in edges_of(riddle.box, painting, clue.border) {
      (from, to) = edge.ends(riddle.box)
      bolt = path_through(zigzag(from, to))
      stroke(pen, bolt, "#fff3df", 0.1)
      stroke(pen, bolt, "#d62f22", 0.055)
    }
  }
}

fn zigzag(from: Point, to: Point) -> List<Point> {
  swing = (to - from).turned() * 0.05
  List.filled_by(
    7,
    i => from.toward(to, 0.14 + 0.12 * F64(i)) + swing * (if i % 2 == 0 { 1.0 } else { -1.0 }),
  )
}

// Lights up a border's edges, and counts them off.
pub fn draw_spotlight(pen: Pen, box: Box, painting: [Cat?], border: Border) {
  for index, edge in edges_of(box, painting, border) {
    (from, to) = edge.ends(box)
    bar = path_through([from.toward(to, 0.12), from.toward(to, 0.88)])
    middle = from.toward(to, 0.5)
    badge = oval(middle.x, middle.y, 0.14, 0.14)
    stroke(pen, bar, ink, 0.13)
    stroke(pen, badge, ink, 0.05)
    stroke(pen, bar, highlight, 0.08)
    fill(pen, badge, highlight)
    write(pen, "{index + 1}", middle, 0.19, ink)
  }
}
