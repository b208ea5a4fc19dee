// Which squares can be walked to from another, crossing only edges and never corners.
import ./box { Box, Seam, Square }

// A proof's own numbers have no upper limit, which a walk's length needs.
pub spec data Steps { count: Int }

// Whether a walk of at most `steps` steps leads from `start` to `end`, on open squares alone.
pub spec fn has_walk(box: Box, is_open: [Bool], start: Int, end: Int, steps: Int) -> Bool {
  decreases max(steps, 0)

  if not (0 <= end < is_open.size and is_open[end]) { return false }
  if end == start { return true }
  steps > 0 and any seam in box.seams {
    (seam.first == end and has_walk(box, is_open, start, seam.second, steps - 1))
      or (seam.second == end and has_walk(box, is_open, start, seam.first, steps - 1))
  }
}

pub spec fn is_reachable(box: Box, is_open: [Bool], start: Int, end: Int) -> Bool {
  any steps: Steps { has_walk(box, is_open, start, end, steps.count) }
}

// For each square, whether it can be reached from `start` through open squares.
pub fn flood(box: Box, is_open: [Bool], start: Square) -> List<Bool> {
  require is_open.size == box.size and start < box.size
  claim result.size == box.size
  claim every square in 0..box.size { result[square] == is_reachable(box, is_open, start, square) }

  var reached = List.filled(box.size, false)
  reached[start] = is_open[start]
  proof walk_reaches(box, is_open, start, start, Steps { count: 0 })
  var is_spreading = true
  while is_spreading {
    invariant reached.size == box.size and reached[start] == is_open[start]
    invariant every at in 0..box.size {
      if reached[at] { is_reachable(box, is_open, start, at) }
    }

    invariant is_spreading or every seam in box.seams { not leaks(seam, is_open, reached) }

    is_spreading = false
    for index, seam in box.seams {
      invariant reached.size == box.size and reached[start] == is_open[start]
      invariant every at in 0..box.size {
        if reached[at] { is_reachable(box, is_open, start, at) }
      }

      invariant is_spreading or every i in 0..index { not leaks(box.seams[i], is_open, reached) }

      if leaks(seam, is_open, reached) {
        proof reach_crosses(box, is_open, start, seam)
        reached[seam.first] = true
        reached[seam.second] = true
        is_spreading = true
      }
    }
  }

  proof holds_all_reachable(box, is_open, start, reached)
  reached
}

// Whether a seam joins two open squares, of which just one has been reached.
fn leaks(seam: Seam, is_open: [Bool], reached: [Bool]) -> Bool {
  reached[seam.first] != reached[seam.second] and is_open[seam.first] and is_open[seam.second]
}

proof fn walk_reaches(box: Box, is_open: [Bool], start: Int, end: Int, steps: Steps) {
  claim if has_walk(box, is_open, start, end, steps.count) {
    is_reachable(box, is_open, start, end)
  }
}

proof fn reach_crosses(box: Box, is_open: [Bool], start: Int, seam: Seam) {
  require box.seams.has(seam) and is_open.size == box.size
  require is_open[seam.first] and is_open[seam.second]
  claim is_reachable(box, is_open, start, seam.first)
    == is_reachable(box, is_open, start, seam.second)

  prove every steps: Steps {
    if has_walk(box, is_open, start, seam.first, steps.count) {
      is_reachable(box, is_open, start, seam.second)
    }
  } by {
    walk_reaches(box, is_open, start, seam.second, Steps { count: max(steps.count, 0) + 1 })
  }

  prove every steps: Steps {
    if has_walk(box, is_open, start, seam.second, steps.count) {
      is_reachable(box, is_open, start, seam.first)
    }
  } by {
    walk_reaches(box, is_open, start, seam.first, Steps { count: max(steps.count, 0) + 1 })
  }
}

// No walk gets out of a set of squares that doesn't leak.
proof fn holds_all_reachable(box: Box, is_open: [Bool], start: Square, reached: [Bool]) {
  require is_open.size == box.size and reached.size == box.size and start < box.size
  require reached[start] == is_open[start]
  require every seam in box.seams { not leaks(seam, is_open, reached) }
  claim every end in 0..box.size {
    if is_reachable(box, is_open, start, end) { reached[end] }
  }

  prove every steps: Steps {
    every end in 0..box.size {
      if has_walk(box, is_open, start, end, steps.count) { reached[end] }
    }
  } by {
    holds_all_walks(box, is_open, start, reached, steps.count)
  }
}

proof fn holds_all_walks(box: Box, is_open: [Bool], start: Square, reached: [Bool], steps: Int) {
  require is_open.size == box.size and reached.size == box.size and start < box.size
  require reached[start] == is_open[start]
  require every seam in box.seams { not leaks(seam, is_open, reached) }
  claim every end in 0..box.size {
    if has_walk(box, is_open, start, end, steps) { reached[end] }
  }

  decreases max(steps, 0)

  if steps > 0 { holds_all_walks(box, is_open, start, reached, steps - 1) }
}

// Opening more squares never blocks a walk.
pub proof fn reach_widens(box: Box, narrow: [Bool], wide: [Bool], start: Int, end: Int) {
  require narrow.size == wide.size and every at in 0..narrow.size {
    if narrow[at] { wide[at] }
  }

  claim if is_reachable(box, narrow, start, end) { is_reachable(box, wide, start, end) }

  prove every steps: Steps {
    if has_walk(box, narrow, start, end, steps.count) {
      has_walk(box, wide, start, end, steps.count)
    }
  } by {
    walks_widen(box, narrow, wide, start, steps.count)
  }
}

proof fn walks_widen(box: Box, narrow: [Bool], wide: [Bool], start: Int, steps: Int) {
  require narrow.size == wide.size and every at in 0..narrow.size {
    if narrow[at] { wide[at] }
  }

  claim every end in 0..narrow.size {
    if has_walk(box, narrow, start, end, steps) { has_walk(box, wide, start, end, steps) }
  }

  decreases max(steps, 0)

  if steps > 0 { walks_widen(box, narrow, wide, start, steps - 1) }
}
