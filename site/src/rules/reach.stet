// Which squares can be walked to from another, crossing only edges and never corners.
import ./box { Box, Seam, Square }

part proofs/reach

// A proof's own numbers have no upper limit, which a walk's length needs.
pub spec data Steps { count: Int }

// Whether a walk of at most `steps` steps leads from `start` to `end`, on open squares alone.
pub spec fn has_walk(box: Box, is_open: [Bool], start: Int, end: Int, steps: Int) -> Bool {
  decreases max(steps, 0)

  if not (0 <= end < is_open.size and is_open[end]) { return false }
  if end == start { return true }
  steps > 0 and any seam in box.seams {
    (seam.first == end and has_walk(box, is_open, start, seam.second, steps - 1))
      or (seam.second == end and has_walk(box, is_open, start, seam.first, steps - 1))
  }
}

pub spec fn is_reachable(box: Box, is_open: [Bool], start: Int, end: Int) -> Bool {
  any steps: Steps { has_walk(box, is_open, start, end, steps.count) }
}

// For each square, whether it can be reached from `start` through open squares.
pub fn flood(box: Box, is_open: [Bool], start: Square) -> List<Bool> {
  require is_open.size == box.size and start < box.size
  claim never panics
  claim terminates
  claim result.size == box.size
  claim every square in 0..box.size { result[square] == is_reachable(box, is_open, start, square) }

  var reached = List.filled(box.size, false)
  reached[start] = is_open[start]
  var is_spreading = true
  while is_spreading {
    decreases reached.count(is_reached => not is_reached) + Int(is_spreading)

    // All that's reached is reachable. Once no seam leaks, the converse holds too.
    invariant every at in 0..box.size {
      if reached[at] { is_reachable(box, is_open, start, at) }
    }

    spec unreached = reached.count(is_reached => not is_reached)
    is_spreading = false
    for seam in box.seams {
      invariant reached.count(is_reached => not is_reached) + Int(is_spreading) <= unreached

      if leaks(seam, is_open, reached) {
        proof reach_crosses(box, is_open, start, seam)
        reached[seam.first] = true
        reached[seam.second] = true
        is_spreading = true
      }
    }
  }

  proof holds_all_reachable(box, is_open, start, reached)
  reached
}

// Whether a seam joins two open squares, of which just one has been reached.
fn leaks(seam: Seam, is_open: [Bool], reached: [Bool]) -> Bool {
  reached[seam.first] != reached[seam.second] and is_open[seam.first] and is_open[seam.second]
}
