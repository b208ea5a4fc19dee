// Turns a set of squares into smooth closed curves.
import ../rules/box { Box, Side, Square }
import ./point { Point, corner_of, point }

pub const points_per_edge = 8

// One of a square's four edges.
pub data Edge { square: Square, side: Side }

// An edge's two ends, in clockwise order round its square.
pub fn Edge.ends(self, box: Box) -> (Point, Point) {
  corners = [point(0.0, 0.0), point(1.0, 0.0), point(1.0, 1.0), point(0.0, 1.0)]
  origin = corner_of(box, @square)
  (origin + corners[Int(@side)], origin + corners[(Int(@side) + 1) % 4])
}

// Each closed boundary of some squares, as the edges that it runs along, with the squares on its
// right. There's one round each piece, and one round each hole.
pub fn boundaries(box: Box, is_inside: [Bool]) -> List<List<Edge>> {
  var found = List<List<Edge>>(), seen = Set<Edge>()
  for square in box.squares_where(at => is_inside[at]) {
    for side in Side.all {
      var edge = Edge { square, side }
      if inside_beside(box, is_inside, square, side) is not none or seen.has(edge) { continue }

      var boundary = List<Edge>()
      while not seen.has(edge) {
        seen.add(edge)
        boundary.push(edge)
        edge = next_edge(box, is_inside, edge)
      }

      found.push(boundary)
    }
  }

  found
}

// It turns right wherever it can, so squares that only meet at a corner stay apart.
fn next_edge(box: Box, is_inside: [Bool], edge: Edge) -> Edge {
  forward = Side.all[(Int(edge.side) + 1) % 4]
  backward = Side.all[(Int(edge.side) + 3) % 4]
  ahead = inside_beside(box, is_inside, edge.square, forward)
    else return Edge { ..edge, side: forward }

  match inside_beside(box, is_inside, ahead, edge.side) {
    some(square) => Edge { square, side: backward }
    none => Edge { ..edge, square: ahead }
  }
}

fn inside_beside(box: Box, is_inside: [Bool], square: Square, side: Side) -> Square? {
  neighbor = try box.beside(square, side)
  if is_inside[neighbor] { neighbor } else { none }
}

// Evenly spaced points along a boundary.
pub fn points_along(box: Box, boundary: [Edge]) -> List<Point> {
  boundary.flat_map(edge => {
    (from, to) = edge.ends(box)
    List.filled_by(points_per_edge, i => from.toward(to, F64(i) / F64(points_per_edge)))
  })
}

// Each pass pulls every point toward its neighbors. An outer corner draws in just as far as the
// inner corner next to it fills out, so neighboring cats still nestle.
pub fn rounded(curve: [Point], passes: Int) -> List<Point> {
  var points: List<Point> = copy curve
  for _ in 0..passes {
    points = List.filled_by(points.size, i => {
      (around(points, i - 1) + points[i] * 2.0 + around(points, i + 1)) / 4.0
    })
  }

  points
}

// A closed curve's point, for an index that may have run off either end.
pub fn around(curve: [Point], index: Int) -> Point { curve[index.floor_mod(curve.size)] }

// The direction that leads into the shape from a point of its curve.
pub fn inward(curve: [Point], index: Int) -> Point {
  (around(curve, index + 1) - around(curve, index - 1)).unit().turned()
}
