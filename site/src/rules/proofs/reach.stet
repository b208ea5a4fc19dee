// The lemmas about walks.
part of reach

proof fn walk_reaches(box: Box, is_open: [Bool], start: Int, end: Int, steps: Steps) {
  claim if has_walk(box, is_open, start, end, steps.count) {
    is_reachable(box, is_open, start, end)
  }
}

proof fn reach_crosses(box: Box, is_open: [Bool], start: Int, seam: Seam) {
  require box.seams.has(seam) and is_open.size == box.size
  require is_open[seam.first] and is_open[seam.second]
  claim is_reachable(box, is_open, start, seam.first)
    == is_reachable(box, is_open, start, seam.second)

  prove every steps: Steps {
    if has_walk(box, is_open, start, seam.first, steps.count) {
      is_reachable(box, is_open, start, seam.second)
    }
  } by {
    walk_reaches(box, is_open, start, seam.second, Steps { count: max(steps.count, 0) + 1 })
  }

  prove every steps: Steps {
    if has_walk(box, is_open, start, seam.second, steps.count) {
      is_reachable(box, is_open, start, seam.first)
    }
  } by {
    walk_reaches(box, is_open, start, seam.first, Steps { count: max(steps.count, 0) + 1 })
  }
}

// No walk gets out of a set of squares that doesn't leak.
proof fn holds_all_reachable(box: Box, is_open: [Bool], start: Square, reached: [Bool]) {
  require is_open.size == box.size and reached.size == box.size and start < box.size
  require reached[start] == is_open[start]
  require every seam in box.seams { not leaks(seam, is_open, reached) }
  claim every end in 0..box.size {
    if is_reachable(box, is_open, start, end) { reached[end] }
  }

  prove every steps: Steps {
    every end in 0..box.size {
      if has_walk(box, is_open, start, end, steps.count) { reached[end] }
    }
  } by {
    holds_all_walks(box, is_open, start, reached, steps.count)
  }
}

proof fn holds_all_walks(box: Box, is_open: [Bool], start: Square, reached: [Bool], steps: Int) {
  require is_open.size == box.size and reached.size == box.size and start < box.size
  require reached[start] == is_open[start]
  require every seam in box.seams { not leaks(seam, is_open, reached) }
  claim every end in 0..box.size {
    if has_walk(box, is_open, start, end, steps) { reached[end] }
  }

  decreases max(steps, 0)

  if steps > 0 { holds_all_walks(box, is_open, start, reached, steps - 1) }
}

// Opening more squares never blocks a walk.
pub proof fn reach_widens(box: Box, narrow: [Bool], wide: [Bool], start: Int, end: Int) {
  require narrow.size == wide.size and every at in 0..narrow.size {
    if narrow[at] { wide[at] }
  }

  claim if is_reachable(box, narrow, start, end) { is_reachable(box, wide, start, end) }

  prove every steps: Steps {
    if has_walk(box, narrow, start, end, steps.count) {
      has_walk(box, wide, start, end, steps.count)
    }
  } by {
    walks_widen(box, narrow, wide, start, steps.count)
  }
}

proof fn walks_widen(box: Box, narrow: [Bool], wide: [Bool], start: Int, steps: Int) {
  require narrow.size == wide.size and every at in 0..narrow.size {
    if narrow[at] { wide[at] }
  }

  claim every end in 0..narrow.size {
    if has_walk(box, narrow, start, end, steps) { has_walk(box, wide, start, end, steps) }
  }

  decreases max(steps, 0)

  if steps > 0 { walks_widen(box, narrow, wide, start, steps - 1) }
}
